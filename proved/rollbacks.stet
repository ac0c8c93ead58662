// What's left of a history once a rollback has undone some of its entries.

part of proved

// Every process goes back to a consistent set of checkpoints, and the spares before it are kept.
pub fn roll_back_to(crashed: History, cut: Cut) -> History fails BadStart | Problem {
  proved require is_recovery(crashed.kept(), cut)
  claim succeeds and result.start == crashed.start and result.rollback_line() == cut
  claim succeeds and every id: Text, send: Event {
    crosses(result.kept(), cut, id, send) == crosses(crashed.kept(), cut, id, send)
  }

  logs = List.filled_by(cut.size, process => {
    copy crashed.logs[process][..cut[process] - crashed.start[process]]
  })

  proof undoing_keeps_the_rest(crashed.kept(), cut, Logs { ..crashed.kept(), entries: logs })
  History.resume(crashed.start, crashed.carried, logs)
}

// A program that keeps no spares may roll back by a trim, and then drop the entries that are left.
pub fn roll_back(take crashed: History) -> History fails BadStart | Problem {
  claim succeeds and result.start == (old crashed).rollback_line()
  claim succeeds and every id: Text, send: Event {
    result.carried.has(Carried { id, send })
      == crosses((old crashed).kept(), result.start, id, send)
  }

  crashed.trim()
  logs = crashed.logs.map(_ => List<Entry>())
  prove is_timeline_of(Logs { ..crashed.kept(), entries: logs }, Timeline { events: [] })
  History.resume(crashed.start, crashed.carried, logs)
}
