// Finds the earliest consistent cut at which every process meets a condition.

part of cuts

// Returns the consistent cut where `holds(process, position)` is true of every process, and that's
// no later in any log than another such cut. Returns none if there's no such cut.
//
// The condition is about the state after the first `position` entries of that process's log. It may
// become true and then false again. It's only asked about positions that exist, from the
// start to the end of the log, and at most once about each.
pub fn History.earliest_cut(self, holds: pure fn(Size, Size) -> Bool) -> Cut? {
  claim if result is some(cut) { is_answer(@kept(), holds, cut) }
  claim if result is some(cut) { has_all_causes(@kept(), cut) } by {
    if result is some(found) { consistent_means_all_causes(@kept(), found) }
  }

  claim every other: Cut {
    if is_answer(@kept(), holds, other) { result is some(cut) and is_no_later(cut, other) }
  }

  claim before ask(_, process, position) {
    has_position(@kept(), process, position) and ask(_, process, position) never called
  }

  // A position only moves forward, and only when every answer has to be further on. `needed` has
  // the sends of the receives that were passed on the way.
  var cut = copy @start, needed = List<Event>()
  for process in 0..@start.size {
    invariant every done in 0..process { holds(done, cut[done]) }
    invariant every ask(_, asked, position) returned _ {
      asked < process and position <= cut[asked]
    }

    if not @advance(edit cut, edit needed, process, 0, holds) { return none }
  }

  while needed.last() is some(send) {
    // Once nothing is needed, this makes the cut both consistent and the earliest.
    invariant is_lower_bound(@kept(), holds, cut, needed)
    invariant every ask(_, asked, position) returned _ {
      asked < cut.size and position <= cut[asked]
    }

    decreases (entries_after(@kept(), cut), needed.size)

    if send.is_included_in(cut) {
      _ = needed.pop()
    } else if not @advance(edit cut, edit needed, send.process, send.index + 1, holds) {
      return none
    }
  }

  cut
}

// Moves a process to its first position from `least` on where the condition holds, or returns false
// if there's none.
fn History.advance(
  self,
  edit cut: Cut,
  edit needed: List<Event>,
  process: Size,
  least: Int,
  holds: pure fn(Size, Size) -> Bool,
) -> Bool {
  // This isn't a `proved require`, as the indexes have to be safe whatever the condition is.
  require process < cut.size

  // This mustn't mention the condition, or an importer's `must not panic` couldn't be proved.
  proved require lists_needed(@kept(), cut, needed)
  claim if result {
    lists_needed(@kept(), cut, needed)
      and cut == (old cut).with_item_at(process, cut[process])
      and least <= cut[process]
      and holds(process, cut[process])
  }

  claim every other: Cut {
    if is_answer(@kept(), holds, other)
        and is_past(other, old cut, old needed)
        and least <= other[process] {
      result and is_past(other, cut, needed)
    }
  }

  while cut[process] < least or not ask(holds, process, cut[process]) {
    invariant lists_needed(@kept(), cut, needed)
    invariant every other: Cut {
      if is_answer(@kept(), holds, other)
          and is_past(other, old cut, old needed)
          and least <= other[process] {
        is_past(other, cut, needed)
      }
    }

    invariant every ask(_, asked, position) returned _ {
      asked == process and least <= position < cut[process]
    }

    decreases @end_of(process) - cut[process]

    if cut[process] >= @end_of(process) { return false }
    if @link(Event { process, index: cut[process] }) is :received_from(send) { needed.push(send) }
    cut[process] += 1
  }

  true
}

// Every answer includes the cut and the needed sends, and those are all that the cut lacks.
spec fn is_lower_bound(
  logs: Logs,
  holds: pure fn(Size, Size) -> Bool,
  cut: [Size],
  needed: [Event],
) -> Bool {
  lists_needed(logs, cut, needed) and every other: Cut {
    if is_answer(logs, holds, other) { is_past(other, cut, needed) }
  }
}

// Each receive in the cut has its send in the cut too, or among the needed ones.
spec fn lists_needed(logs: Logs, cut: [Size], needed: [Event]) -> Bool {
  fits(logs, cut)
    and (every send in needed {
      send.process < cut.size and send.index < logs.end(send.process)
    })
    and every send: Event, receive: Event {
      if is_message(logs, send, receive) and includes(cut, receive) {
        includes(cut, send) or needed.has(send)
      }
    }
}

// The other cut includes this one and the needed sends.
spec fn is_past(other: [Size], cut: [Size], needed: [Event]) -> Bool {
  is_no_later(cut, other) and every send in needed { includes(other, send) }
}
