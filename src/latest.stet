// Finds the latest consistent cut at which every process meets a condition, such as being at a
// checkpoint. It mirrors the search for the earliest.

part of cuts

// Returns the latest consistent set of checkpoints. Each position is just after a checkpoint, or is
// the start of that log.
pub fn History.rollback_line(self) -> Cut {
  claim is_recovery(@kept(), result) and has_all_causes(@kept(), result)
  claim every other: Cut {
    if is_recovery(@kept(), other) { is_no_later(other, result) }
  }

  claim never panics
  claim terminates

  // The start is always consistent, so the search has an answer.
  prove is_recovery(@kept(), @start)

  @latest_cut((process, position) => @can_restore(process, position)) else never
}

// Whether a position is the start of that process's log, or is just after a checkpoint.
pub fn History.can_restore(self, process: Size, position: Size) -> Bool {
  claim result == is_restorable(@kept(), process, position)
  claim never panics
  claim terminates

  log = @logs.get(process) else return false
  offset = position - @start[process]
  offset == 0 or log.get(offset - 1) is some(:checkpoint)
}

// Returns the consistent cut where `holds(process, position)` is true of every process, and that's
// no earlier in any log than another such cut. Returns none if there's no such cut.
//
// The condition is like that of earliest_cut.
pub fn History.latest_cut(self, holds: pure fn(Size, Size) -> Bool) -> Cut? {
  claim if result is some(cut) { is_answer(@kept(), holds, cut) }
  claim if result is some(cut) { has_all_causes(@kept(), cut) } by {
    if result is some(found) { consistent_means_all_causes(@kept(), found) }
  }

  claim every other: Cut {
    if is_answer(@kept(), holds, other) { result is some(cut) and is_no_later(other, cut) }
  }

  claim before ask(_, process, position) {
    has_position(@kept(), process, position) and ask(_, process, position) never called
  }

  // A position only moves back, and only when every answer has to be further back. `orphans` has
  // the receives of the sends that were undone on the way.
  var cut = @ends(), orphans = List<Event>()
  for process in 0..@logs.size {
    invariant is_upper_bound(@kept(), holds, cut, orphans)
    invariant every done in 0..process { holds(done, cut[done]) }
    invariant every ask(_, asked, position) returned _ {
      asked < process and position >= cut[asked]
    }

    if not @retreat(edit cut, edit orphans, process, @end_of(process), holds) { return none }
  }

  while orphans.last() is some(receive) {
    invariant is_upper_bound(@kept(), holds, cut, orphans)
    invariant every ask(_, asked, position) returned _ {
      asked < cut.size and position >= cut[asked]
    }

    decreases (cut.sum(), orphans.size)

    if not receive.is_included_in(cut) {
      _ = orphans.pop()
    } else if not @retreat(edit cut, edit orphans, receive.process, receive.index, holds) {
      return none
    }
  }

  cut
}

// Moves a process back to its last position up to `most` where the condition holds, or returns
// false if there's none.
fn History.retreat(
  self,
  edit cut: Cut,
  edit orphans: List<Event>,
  process: Size,
  most: Size,
  holds: pure fn(Size, Size) -> Bool,
) -> Bool {
  // This isn't a `proved require`, as the indexes have to be safe whatever the condition is.
  require process < cut.size

  // This mustn't mention the condition, or an importer's `must not panic` couldn't be proved.
  proved require lists_orphans(@kept(), cut, orphans)
  claim if result {
    lists_orphans(@kept(), cut, orphans)
      and cut == (old cut).with_item_at(process, cut[process])
      and cut[process] <= most
      and holds(process, cut[process])
  }

  claim every other: Cut {
    if is_answer(@kept(), holds, other)
        and is_short_of(other, old cut, old orphans)
        and other[process] <= most {
      result and is_short_of(other, cut, orphans)
    }
  }

  while cut[process] > most or not ask(holds, process, cut[process]) {
    invariant lists_orphans(@kept(), cut, orphans)
    invariant every other: Cut {
      if is_answer(@kept(), holds, other)
          and is_short_of(other, old cut, old orphans)
          and other[process] <= most {
        is_short_of(other, cut, orphans)
      }
    }

    invariant every ask(_, asked, position) returned _ {
      asked == process and cut[process] < position <= most
    }

    decreases cut[process]

    if cut[process] <= @start_of(process) { return false }
    cut[process] -= 1
    if @link(Event { process, index: cut[process] }) is :sent_to(receive) { orphans.push(receive) }
  }

  true
}

// Every answer is within the cut and leaves out the orphans, and no other receive lacks its send.
spec fn is_upper_bound(
  logs: Logs,
  holds: pure fn(Size, Size) -> Bool,
  cut: [Size],
  orphans: [Event],
) -> Bool {
  lists_orphans(logs, cut, orphans) and every other: Cut {
    if is_answer(logs, holds, other) { is_short_of(other, cut, orphans) }
  }
}

// Each receive in the cut has its send in the cut too, or is among the orphans.
spec fn lists_orphans(logs: Logs, cut: [Size], orphans: [Event]) -> Bool {
  fits(logs, cut)
    and (every receive in orphans { has_event(logs, receive) })
    and every send: Event, receive: Event {
      if is_message(logs, send, receive) and includes(cut, receive) {
        includes(cut, send) or orphans.has(receive)
      }
    }
}

// The other cut is within this one, and leaves out the orphans.
spec fn is_short_of(other: [Size], cut: [Size], orphans: [Event]) -> Bool {
  is_no_later(other, cut) and every receive in orphans { not includes(other, receive) }
}
