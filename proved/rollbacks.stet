// What's left of a history once a rollback has undone some of its entries.

part of proved

// This is how README.md's `recover` undoes entries. Every process goes back to a consistent set of
// checkpoints, and the start stays where it is, so the spares are kept.
pub fn undoing_entries_keeps_the_start(crashed: History, cut: Cut) -> History
    fails BadStart | Problem {
  proved require is_recovery(crashed.kept(), cut)
  claim succeeds and result.start == crashed.start and result.rollback_line() == cut
  claim succeeds and every id: Text, send: Event {
    crosses(result.kept(), cut, id, send) == crosses(crashed.kept(), cut, id, send)
  }

  logs = List.filled_by(cut.size, process => {
    copy crashed.logs[process][..cut[process] - crashed.start[process]]
  })

  proof undoing_keeps_the_rest(crashed.kept(), cut, Logs { ..crashed.kept(), entries: logs })
  History.resume(crashed.start, crashed.carried, logs)
}

// Don't recover this way. It's accepted, but the trim forgets every spare, and so leaves nothing to
// fall back on if a checkpoint on the line is damaged.
pub fn dropping_all_after_a_trim_is_accepted(take crashed: History) -> History
    fails BadStart | Problem {
  claim succeeds and result.start == (old crashed).rollback_line()
  claim succeeds and every id: Text, send: Event {
    result.carried.has(Carried { id, send })
      == crosses((old crashed).kept(), result.start, id, send)
  }

  crashed.trim()
  logs = crashed.logs.map(_ => List<Entry>())
  prove is_timeline_of(Logs { ..crashed.kept(), entries: logs }, Timeline { events: [] })
  History.resume(crashed.start, crashed.carried, logs)
}
