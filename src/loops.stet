// Looks for a causal loop, by replaying the entries that are being added.

part of cuts

// A process that can't get past a receive until the replay has reached the send.
data Wait { send: Event, receive: Event }

// Replays each log in turn. When a receive has to wait, the replay switches to the sender's log, so
// the waits form a chain. There's a loop if the chain comes back to a process that's in it.
fn Addition.find_loop(self) -> List<Message>? {
  proved require can_replay(@grown, @from)
  claim if result is some(messages) {
    is_loop(@grown, messages)
  } else {
    any timeline: Timeline { is_timeline_of(@grown, timeline) }
  }

  claim terminates

  var replayed = copy @from, chain = List<Wait>()
  var place_in_chain: List<Size?> = List.filled(@entries.size, none)
  for first in 0..@entries.size {
    invariant is_no_later(@from, replayed)
      and is_consistent_cut(@grown, replayed)
      and can_replay(@grown, replayed)
    invariant chain.is_empty() and is_chain(@grown, replayed, chain, place_in_chain)

    while replayed[first] < @from[first] + @entries[first].size {
      invariant is_no_later(@from, replayed)
        and is_consistent_cut(@grown, replayed)
        and can_replay(@grown, replayed)
      invariant is_chain(@grown, replayed, chain, place_in_chain)
      invariant chain.is_empty() or chain[0].receive.process == first
      decreases (entries_after(@grown, replayed), place_in_chain.count(place => place is none))

      process = chain.last()?.send.process else first
      if place_in_chain[process] is some(place) { return @loop_of(chain[place..]) }

      next = Event { process, index: replayed[process] }
      link = @links[process][next.index - @from[process]]
      if link is :received_from(send) and not send.is_included_in(replayed) {
        place_in_chain[process] = chain.size
        chain.push(Wait { send, receive: next })
        continue
      }

      spec before = replayed
      replayed[process] += 1
      proof replay_goes_on(@grown, before, next, replayed)
      if chain.last() is some(wait) and wait.send == next {
        place_in_chain[wait.receive.process] = none
        _ = chain.pop()
      }
    }
  }

  // Every log has been replayed to its end.
  proof full_replay_is_timeline(@grown, replayed)

  none
}

// Each wait is caused by the next, so the messages come in the opposite order.
fn Addition.loop_of(self, waits: [Wait]) -> List<Message> {
  proved require is_ring(@grown, waits)
    and every wait in waits { not includes(@from, wait.receive) }
  claim is_loop(@grown, result)

  last = waits.size - 1
  var messages = List<Message>()
  for at in 0..waits.size {
    // Spelling this out saves the prover a long search.
    invariant messages.size == at and every done, message in messages {
      has_message(@grown, message)
        and message.send == waits[last - done].send
        and message.receive == waits[last - done].receive
    }

    Wait { send, receive } = waits[last - at]
    :receive(id) = @entries[receive.process][receive.index - @from[receive.process]] else never
    messages.push(Message { id, send, receive })
  }

  messages
}

spec fn can_replay(logs: Logs, cut: [Size]) -> Bool {
  opaque
  any timeline: Timeline { is_replay(logs, cut, timeline) }
}

// The timeline is one of the events inside the cut.
spec fn is_replay(logs: Logs, cut: [Size], timeline: Timeline) -> Bool {
  (every event: Event {
    timeline.events.has(event) == (has_event(logs, event) and includes(cut, event))
  }) and has_causes_first(logs, timeline.events)
}

proof fn replay_goes_on(logs: Logs, cut: [Size], next: Event, later: [Size]) {
  require can_replay(logs, cut) and is_consistent_cut(logs, cut) and has_event(logs, next)
  require cut[next.process] == next.index and later.size == cut.size
  require every process, position in cut {
    later[process] == position + if process == next.process { 1 } else { 0 }
  }

  claim can_replay(logs, later)

  prove every timeline: Timeline {
    if is_replay(logs, cut, timeline) { can_replay(logs, later) }
  } by {
    prove is_replay(logs, later, Timeline { events: timeline.events + [next] })
  }
}

proof fn full_replay_is_timeline(logs: Logs, cut: [Size]) {
  require can_replay(logs, cut) and cut.size == logs.count()
  require every process, position in cut { position == logs.end(process) }
  claim any timeline: Timeline { is_timeline_of(logs, timeline) }
}

spec fn is_ring(logs: Logs, waits: [Wait]) -> Bool {
  waits.size > 0
    and (every wait in waits { is_message(logs, wait.send, wait.receive) })
    and (every at in 1..waits.size { holds_up(waits[at], waits[at - 1]) })
    and holds_up(waits[0], waits[waits.size - 1])
}

spec fn holds_up(cause: Wait, wait: Wait) -> Bool {
  cause.receive.process == wait.send.process and cause.receive.index < wait.send.index
}

spec fn is_chain(logs: Logs, cut: [Size], chain: [Wait], places: [Size?]) -> Bool {
  places.size == logs.count()
    and (every place, wait in chain {
      is_message(logs, wait.send, wait.receive)
        and not includes(cut, wait.send)
        and cut[wait.receive.process] == wait.receive.index
        and places[wait.receive.process] == place
    })
    and (every place in 1..chain.size {
      chain[place - 1].send.process == chain[place].receive.process
    })
    and every process in 0..logs.count() {
      if places[process] is some(place) {
        place < chain.size and chain[place].receive.process == process
      }
    }
}
