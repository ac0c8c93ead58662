// Finds the global moments that could have existed in the logs of several processes that exchange
// messages.

pub module

// Neither line covers a caller's own condition.
must not panic
must terminate

part src/adding, src/crossing, src/earliest, src/latest, src/links, src/loops, src/problems
part src/resuming, src/trimming, src/useless
part src/adding_proof, src/causes_proof, src/trimming_proof, src/useless_proof

import bytes { Bytes }
import json { Json }

// One line of a process's log. A send and a receive with the same id make a message.
pub type Entry = local | checkpoint | send(Text) | receive(Text)

// Names an entry of a process's log. The index counts from the log's true beginning.
pub data Event { process: Size, index: Size }

// These let a caller save the carried messages. A type that's Shown has to ask for each format.
Event is Bytes
Event is Json

// The receive is none if no log has one.
pub data Message { id: Text, send: Event, receive: Event? }

// A message that's in flight across the start of a history.
pub data Carried { id: Text, send: Event }

// How many entries of each log are inside the cut, counting from the log's true beginning.
pub type Cut = List<Size>

// A log for each process, in which every receive has been matched with its send.
pub type History {
  // Where the kept entries begin, which is 0 in every log until a trim.
  pub readonly start: Cut,
  // In the order of their sends, log by log.
  pub readonly carried: List<Carried>,
  // The entries from the start on, so an event is at logs[process][index - start[process]].
  pub readonly logs: List<List<Entry>>,
  links: List<List<Link>>,
  messages: Map<Text, Route>,
}
  claim @start.size == @logs.size
  claim is_start(@start, @carried, @logs.size) and are_carried_in_order(@carried)
  claim could_have_happened(@kept())
  claim are_linked(@kept(), @start, @links) and are_indexed(@kept(), @messages)

// Accepts the logs if they could have happened. A message needn't have been received yet.
pub fn History.new(take logs: List<List<Entry>>) -> History fails Problem {
  spec given = whole(old logs)

  claim succeeds == could_have_happened(given)
  claim if succeeds {
    result.kept() == given and are_matched(given) and has_no_loop(given)
  }

  claim if fails problem { has_problem(given, problem) }
  claim never panics
  claim terminates

  proof timeline_means_no_loop(given)
  prove is_replay(given, given.start, Timeline { events: [] })

  Addition { from, entries, links, messages, .. } =
    Addition.checked(Map(), List.filled(logs.size, Size(0)), logs, proof_only(given))
  History { start: from, carried: [], logs: entries, links, messages }
}

// Returns the position at the end of each log.
pub fn History.ends(self) -> Cut {
  claim result.size == @logs.size
  claim every process, end in result { end == @kept().end(process) }
  claim never panics
  claim terminates

  List.filled_by(@logs.size, process => @end_of(process))
}

// A search that takes a condition can't use claims to prove an index, so it calls these instead.
fn History.start_of(self, process: Size) -> Size {
  proved require process < @logs.size

  @start[process]
}

fn History.end_of(self, process: Size) -> Size {
  proved require process < @logs.size

  @start[process] + @logs[process].size
}

fn History.entry(self, event: Event) -> read Entry {
  proved require has_event(@kept(), event)

  @logs[event.process][event.index - @start[event.process]]
}

// This is the code's form of `includes`. The two are kept apart, so that one slip can't change
// both.
fn Event.is_included_in(self, cut: [Size]) -> Bool {
  proved require @process < cut.size

  @index < cut[@process]
}

// The searches only call a condition through this, so that their claims can say what they ask it.
fn ask(holds: pure fn(Size, Size) -> Bool, process: Size, position: Size) -> Bool {
  holds(process, position)
}

// The claims are written in terms of these definitions, which are never compiled.

// The entries of each log from its start on, and the messages that are carried across that start.
pub spec data Logs { start: Cut, carried: List<Carried>, entries: List<List<Entry>> }
  where start.size == entries.size

pub spec fn Logs.count(self) -> Int { @entries.size }

pub spec fn Logs.end(self, process: Int) -> Int {
  require 0 <= process < @count()

  @start[process] + @entries[process].size
}

pub spec fn Logs.entry(self, event: Event) -> Entry {
  require has_event(self, event)

  @entries[event.process][event.index - @start[event.process]]
}

pub spec fn History.kept(self) -> Logs { Logs { start: @start, carried: @carried, entries: @logs } }

pub spec fn whole(entries: [List<Entry>]) -> Logs {
  Logs { start: entries.map(_ => Size(0)), carried: [], entries }
}

// Every position is a Size. If this or a `proved require` called code, even `Size.largest()`, an
// importer's `must not panic` couldn't be proved.
pub spec fn has_room(logs: Logs) -> Bool {
  every process in 0..logs.count() { logs.end(process) <= 1 << 56 }
}

pub spec fn has_event(logs: Logs, event: Event) -> Bool {
  event.process < logs.count()
    and logs.start[event.process] <= event.index < logs.end(event.process)
}

pub spec fn has_position(logs: Logs, process: Int, position: Int) -> Bool {
  0 <= process < logs.count() and logs.start[process] <= position <= logs.end(process)
}

pub spec fn sends(logs: Logs, event: Event, id: Text) -> Bool {
  (has_event(logs, event) and logs.entry(event) == :send(id))
    or (includes(logs.start, event) and logs.carried.has(Carried { id, send: event }))
}

pub spec fn receives(logs: Logs, event: Event, id: Text) -> Bool {
  has_event(logs, event) and logs.entry(event) == :receive(id)
}

// Whether two events are the send and the receive of one message.
pub spec fn is_message(logs: Logs, send: Event, receive: Event) -> Bool {
  opaque
  has_event(logs, receive) and logs.entry(receive) is :receive(id) and sends(logs, send, id)
}

// The cause is earlier in the same log, or sends what the effect receives.
pub spec fn is_direct_cause(logs: Logs, cause: Event, effect: Event) -> Bool {
  is_message(logs, cause, effect)
    or (has_event(logs, effect) and cause.process == effect.process and cause.index < effect.index)
}

// Each event is a direct cause of the next.
pub spec fn is_causal_chain(logs: Logs, chain: [Event]) -> Bool {
  chain.size > 0 and every at in 1..chain.size { is_direct_cause(logs, chain[at - 1], chain[at]) }
}

// No id is sent twice or received twice, and each one that's received is sent.
pub spec fn are_matched(logs: Logs) -> Bool {
  every id: Text, event: Event {
    (if receives(logs, event, id) {
      any send: Event { sends(logs, send, id) }
    })
      and every other: Event {
        (if sends(logs, event, id) and sends(logs, other, id) { event == other })
          and (if receives(logs, event, id) and receives(logs, other, id) { event == other })
      }
  }
}

// The message has the id of its send, and the receive that the logs have for that, if any.
pub spec fn has_message(logs: Logs, message: Message) -> Bool {
  sends(logs, message.send, message.id) and every event: Event {
    receives(logs, event, message.id) == (message.receive == event)
  }
}

// Each message is received before the next is sent, and the last before the first is sent.
pub spec fn is_loop(logs: Logs, messages: [Message]) -> Bool {
  messages.size > 0
    and (every message in messages { has_message(logs, message) })
    and (every at in 1..messages.size { leads_to(messages[at - 1], messages[at]) })
    and leads_to(messages[messages.size - 1], messages[0])
}

pub spec fn leads_to(earlier: Message, later: Message) -> Bool {
  earlier.receive is some(receive)
    and receive.process == later.send.process
    and receive.index < later.send.index
}

pub spec fn has_no_loop(logs: Logs) -> Bool {
  every messages: List<Message> { not is_loop(logs, messages) }
}

// One way that the events of all the logs might have followed each other.
pub spec data Timeline { events: List<Event> }

// The timeline has each event once, and none before one of its causes.
pub spec fn is_timeline_of(logs: Logs, timeline: Timeline) -> Bool {
  (every event: Event { timeline.events.has(event) == has_event(logs, event) })
    and has_causes_first(logs, timeline.events)
}

pub spec fn has_causes_first(logs: Logs, events: [Event]) -> Bool {
  every later, event in events {
    every earlier in 0..later {
      event != events[earlier] and not is_direct_cause(logs, event, events[earlier])
    }
  }
}

pub spec fn could_have_happened(logs: Logs) -> Bool {
  opaque
  has_room(logs) and are_matched(logs) and any timeline: Timeline { is_timeline_of(logs, timeline) }
}

// The cut has a position in every log, from its start to its end.
pub spec fn fits(logs: Logs, cut: [Size]) -> Bool {
  cut.size == logs.count()
    and every process, position in cut { has_position(logs, process, position) }
}

// The event is inside the cut.
pub spec fn includes(cut: [Size], event: Event) -> Bool {
  event.process < cut.size and event.index < cut[event.process]
}

// Nothing is received before it's sent.
pub spec fn is_consistent_cut(logs: Logs, cut: [Size]) -> Bool {
  fits(logs, cut) and every send: Event, receive: Event {
    if is_message(logs, send, receive) and includes(cut, receive) { includes(cut, send) }
  }
}

// However far back a chain of causes is followed from an event in the cut, it stays in the cut.
pub spec fn has_all_causes(logs: Logs, cut: [Size]) -> Bool {
  every chain: List<Event> {
    if is_causal_chain(logs, chain) and includes(cut, chain[chain.size - 1]) {
      includes(cut, chain[0])
    }
  }
}

// A consistent cut where every process meets the condition.
pub spec fn is_answer(logs: Logs, holds: pure fn(Size, Size) -> Bool, cut: [Size]) -> Bool {
  is_consistent_cut(logs, cut) and every process in 0..logs.count() { holds(process, cut[process]) }
}

pub spec fn is_restorable(logs: Logs, process: Int, position: Int) -> Bool {
  has_position(logs, process, position)
    and (position == logs.start[process]
      or logs.entries[process][position - logs.start[process] - 1] is :checkpoint)
}

// A consistent set of checkpoints.
pub spec fn is_recovery(logs: Logs, cut: [Size]) -> Bool {
  is_consistent_cut(logs, cut)
    and every process, position in cut { is_restorable(logs, process, position) }
}

// A process that's at the end of its log could still take a checkpoint there.
pub spec fn is_stop(logs: Logs, process: Int, position: Int) -> Bool {
  is_restorable(logs, process, position)
    or (has_position(logs, process, position) and position == logs.end(process))
}

// A consistent set of checkpoints, some of which may not have been taken yet.
pub spec fn is_possible_recovery(logs: Logs, cut: [Size]) -> Bool {
  is_consistent_cut(logs, cut)
    and every process, position in cut { is_stop(logs, process, position) }
}

pub spec fn is_useless(logs: Logs, event: Event) -> Bool {
  has_event(logs, event) and logs.entry(event) is :checkpoint and every cut: Cut {
    if is_possible_recovery(logs, cut) { cut[event.process] != event.index + 1 }
  }
}

// The first cut is no later than the second in any log.
pub spec fn is_no_later(inner: [Size], outer: [Size]) -> Bool {
  inner.size == outer.size and every process in 0..inner.size { inner[process] <= outer[process] }
}

pub spec fn is_in_flight(logs: Logs, cut: [Size], message: Message) -> Bool {
  has_message(logs, message)
    and includes(cut, message.send)
    and not (message.receive is some(receive) and includes(cut, receive))
}

// Whether a pass over the logs, one after another, meets the event before logs[process][index].
pub spec fn is_before(event: Event, process: Int, index: Int) -> Bool {
  event.process < process or (event.process == process and event.index < index)
}

// In the order of their sends, log by log, so none comes twice.
pub spec fn are_in_order(messages: [Message]) -> Bool {
  every at in 1..messages.size {
    is_before(messages[at - 1].send, messages[at].send.process, messages[at].send.index)
  }
}

pub spec fn are_carried_in_order(carried: [Carried]) -> Bool {
  opaque
  every later, message in carried {
    every earlier in 0..later {
      is_before(carried[earlier].send, message.send.process, message.send.index)
    }
  }
}

spec fn Logs.total(self) -> Int { @start.sum() + @entries.sum(log => log.size) }

spec fn entries_after(logs: Logs, cut: [Size]) -> Int {
  claim if fits(logs, cut) { result >= 0 }

  logs.total() - cut.sum()
}
