// A slow model, written from the spec's words. It calls none of the package's functions.
import cuts { Cut, Entry, Event, Message, Problem }

pub fn events(logs: [List<Entry>]) -> List<Event> {
  var found = List<Event>()
  for process, log in logs {
    for index in 0..log.size { found.push(Event { process, index }) }
  }

  found
}

// In the order of their sends, log by log.
pub fn messages(logs: [List<Entry>]) -> List<Message> {
  all = events(logs)
  var found = List<Message>()
  for send in all {
    :send(id) = logs[send.process][send.index] else continue
    receive = all.find_where(event => logs[event.process][event.index] == :receive(id))
    found.push(Message { id, send, receive: receive.map(at => all[at]) })
  }

  found
}

fn leads_to(earlier: Message, later: Message) -> Bool {
  receive = earlier.receive else return false
  receive.process == later.send.process and receive.index < later.send.index
}

// Whether some message is among its own causes.
pub fn has_loop(logs: [List<Entry>]) -> Bool {
  all = messages(logs)
  var causes = all.map(earlier => all.map(later => leads_to(earlier, later)))
  for via in 0..all.size {
    for from in 0..all.size {
      for to in 0..all.size {
        if causes[from][via] and causes[via][to] { causes[from][to] = true }
      }
    }
  }

  for at in 0..all.size {
    if causes[at][at] { return true }
  }

  false
}

// Whether the entries can all be run one at a time, each log in order, each receive after its send,
// and no send or receive twice. If any order works, so does running whichever entry is ready.
pub fn can_be_ordered(logs: [List<Entry>]) -> Bool {
  var waiting = copy logs, done = List<Entry>()
  while waiting.find_where(log => is_ready(log, done)) is some(process) {
    done.push(waiting[process].remove(0))
  }

  waiting.all(log => log.is_empty())
}

fn is_ready(log: [Entry], done: [Entry]) -> Bool {
  next = log.first() else return false
  match next {
    :receive(id) => done.has(:send(id)) and not done.has(next)
    :send(_) => not done.has(next)
    :local | :checkpoint => true
  }
}

// The events that lead straight to this one: the entry before it, and the send of what it receives.
fn direct_causes(logs: [List<Entry>], effect: Event) -> List<Event> {
  events(logs).filter(cause => {
    if cause.process == effect.process and cause.index + 1 == effect.index { return true }
    logs[effect.process][effect.index] is :receive(id)
      and logs[cause.process][cause.index] == :send(id)
  })
}

// Follows every chain of causes back from an event.
pub fn causes(logs: [List<Entry>], effect: Event) -> Set<Event> {
  var found = Set<Event>(), to_follow: List<Event> = [effect]
  while to_follow.pop() is some(event) {
    for cause in direct_causes(logs, event) {
      if not found.has(cause) { to_follow.push(cause) }
      found.add(cause)
    }
  }

  found
}

pub fn events_inside(logs: [List<Entry>], cut: Cut) -> Set<Event> {
  Set.of(events(logs).filter(event => event.index < cut[event.process]))
}

pub fn all_cuts(logs: [List<Entry>]) -> List<Cut> {
  var found: List<Cut> = [[]]
  for log in logs {
    found = found.flat_map(cut => List.filled_by(log.size + 1, position => cut + [Size(position)]))
  }

  found
}

fn kept_entries(logs: [List<Entry>], cut: Cut) -> List<Entry> {
  var kept = List<Entry>()
  for process, log in logs { kept.extend(log[..cut[process]]) }
  kept
}

pub fn is_consistent(logs: [List<Entry>], cut: Cut) -> Bool {
  kept = kept_entries(logs, cut)
  kept.all(entry => if entry is :receive(id) { kept.has(:send(id)) } else { true })
}

pub fn in_flight(logs: [List<Entry>], cut: Cut) -> List<Message> {
  kept = kept_entries(logs, cut)
  messages(logs)
    .filter(message => kept.has(:send(message.id)) and not kept.has(:receive(message.id)))
}

// The consistent cuts whose positions are all allowed.
pub fn choices(logs: [List<Entry>], is_allowed: fn(Size, Size) -> Bool) -> List<Cut> {
  all_cuts(logs).filter(cut => {
    for process, position in cut {
      if not is_allowed(process, position) { return false }
    }

    is_consistent(logs, cut)
  })
}

pub fn is_no_later(cut: Cut, other: Cut) -> Bool {
  for process, position in cut {
    if position > other[process] { return false }
  }

  true
}

// The start of the log, and the position after each checkpoint.
pub fn restore_points(log: [Entry]) -> List<Size> {
  var points: List<Size> = [0]
  for index, entry in log {
    if entry is :checkpoint { points.push(index + 1) }
  }

  points
}

// In each log, the position that's so many checkpoints before the line, or the start if it has too
// few.
pub fn counted_back(logs: [List<Entry>], start: Cut, line: Cut, spares: [Size]) -> Cut {
  List.filled_by(logs.size, process => {
    points = restore_points(logs[process]).filter(point => start[process] <= point <= line[process])
    points.reversed().get(spares[process]) else start[process]
  })
}

// The latest consistent set of checkpoints whose positions are all allowed.
pub fn latest_recovery(logs: [List<Entry>], is_allowed: fn(Size, Size) -> Bool) -> Cut? {
  choices(logs, (process, position) => {
    restore_points(logs[process]).has(position) and is_allowed(process, position)
  }).max_by(cut => cut.sum())
}

pub fn rollback_line(logs: [List<Entry>]) -> Cut {
  latest_recovery(logs, (_, _) => true) else panic("there's always a line")
}

// The checkpoints that aren't in any consistent set, even if every process takes one more now.
pub fn useless_checkpoints(logs: [List<Entry>]) -> List<Event> {
  later = logs.map(log => log + [Entry.checkpoint])
  usable = choices(later, (process, position) => restore_points(later[process]).has(position))
  events(logs).filter(event => {
    logs[event.process][event.index] is :checkpoint
      and not usable.any(cut => cut[event.process] == event.index + 1)
  })
}

// Missing lists add nothing, and extra ones are processes that join.
pub fn grown(logs: [List<Entry>], more: [List<Entry>]) -> List<List<Entry>> {
  var all = copy logs
  for process, entries in more {
    if process == all.size { all.push([]) }
    all[process].extend(entries)
  }

  all
}

// Whether the logs really have this problem, at the entries that it names.
pub fn has_problem(logs: [List<Entry>], problem: Problem) -> Bool {
  match problem {
    :sent_twice(id, first, second) => first != second
      and [first, second].all(event => logs[event.process][event.index] == :send(id))
    :received_twice(id, first, second) => first != second
      and [first, second].all(event => logs[event.process][event.index] == :receive(id))
    :never_sent(id, event) =>
      logs[event.process][event.index] == :receive(id) and not logs.any(log => log.has(:send(id)))
    :causal_loop(shown) => not shown.is_empty() and every place, message in shown {
      messages(logs).has(message) and leads_to(message, shown[(place + 1) % shown.size])
    }
    :too_long(_) => false  // Whole logs that fit in memory never are.
  }
}

// Each message that's received inside the start gets an id that nothing else will have.
pub fn with_ids_forgotten(logs: [List<Entry>], start: Cut) -> List<List<Entry>> {
  var renamed = copy logs
  for message in messages(logs) {
    receive = message.receive else continue
    if receive.index >= start[receive.process] { continue }
    id = "forgotten {receive.process} {receive.index}"
    renamed[message.send.process][message.send.index] = :send(id)
    renamed[receive.process][receive.index] = :receive(id)
  }

  renamed
}
