// A running history gives the same answers as if nothing had been trimmed.
//
// It's compared with a history that has the whole logs. The two are in step while the running one
// is a trimmed form of the whole one. The first rules say that they begin in step, and stay so
// through each trim, addition and resumption. The rest say that they then have the same answers.

part of proved

pub proof fn a_history_begins_in_step(history: History) {
  claim is_trimmed(history.kept(), history.kept())
}

pub fn trims_stay_in_step(whole: History, edit running: History, trim: Trim)
    fails BadSpares | BadCut {
  proved require is_trimmed(whole.kept(), running.kept())
  claim is_trimmed(whole.kept(), running.kept())

  spec before = running.kept()
  trim.run(edit running)
  proof trimming_twice(whole.kept(), before, running.kept())
}

// Returns whether each of them accepted the addition.
pub fn additions_stay_in_step(
  edit whole: History,
  edit running: History,
  more: List<List<Entry>>,
) -> (Bool, Bool) {
  proved require is_trimmed(whole.kept(), running.kept())
  claim if result.0 { result.1 }
  claim if not reuses_id((old whole).kept(), more) { result.0 == result.1 }
  claim if result.0 == result.1 { is_trimmed(whole.kept(), running.kept()) }

  proof growing_both(whole.kept(), running.kept(), more)
  (accepts(edit whole, more), accepts(edit running, more))
}

fn accepts(edit history: History, more: List<List<Entry>>) -> Bool {
  spec logs = grown((old history).kept(), more)

  claim result == could_have_happened(logs)
  claim history.kept() == if result { logs } else { (old history).kept() }

  history.add(more) catch _ { return false }
  true
}

// So `add_from` is the same call of `add` for both, and `additions_stay_in_step` covers it.
pub proof fn add_from_skips_the_same(
  whole: Logs,
  running: Logs,
  from: [Size],
  lists: [List<Entry>],
) {
  require is_trimmed(whole, running)
  claim leaves_no_gap(running, from, lists.size) == leaves_no_gap(whole, from, lists.size)
  claim unseen(running, from, lists) == unseen(whole, from, lists)
}

// What's saved resumes as the same history, whatever order the carried messages come back in.
pub fn resuming_gives_the_same_history(running: History, shuffled: List<Carried>) -> History
    fails BadStart | Problem {
  proved require is_permutation(shuffled, running.carried)
  claim succeeds and result.kept() == running.kept()

  proof carried_order_is_ignored(running.kept(), Logs { ..running.kept(), carried: shuffled })
  resumed = History.resume(running.start, shuffled, running.logs)
  proof permutation_sorted(
    resumed.carried,
    running.carried,
    (a, b) => is_before(a.send, b.send.process, b.send.index),
  )
  resumed
}

pub proof fn trimming_keeps_the_rollback_line(whole: History, running: History) {
  require is_trimmed(whole.kept(), running.kept())
  claim running.rollback_line() == whole.rollback_line()

  same_cuts(whole.kept(), running.kept())

  // The start is a recovery, so the whole logs' line isn't before it.
  prove is_no_later(running.start, whole.rollback_line())

  // So that line is a recovery of what's kept, too.
  prove is_recovery(running.kept(), whole.rollback_line())
}

pub proof fn trimming_keeps_useless_checkpoints(whole: History, running: History) {
  require is_trimmed(whole.kept(), running.kept())
  claim every event: Event {
    running.useless_checkpoints().has(event)
      == (whole.useless_checkpoints().has(event) and not includes(running.start, event))
  }

  same_useless(whole.kept(), running.kept())
}

pub proof fn trimming_keeps_later_cuts(whole: History, running: History, cut: Cut) {
  require is_trimmed(whole.kept(), running.kept())
  require fits(whole.kept(), cut) and is_no_later(running.start, cut)
  claim running.is_consistent(cut) == whole.is_consistent(cut)
  claim every message: Message {
    running.in_flight(cut).has(message) == whole.in_flight(cut).has(message)
  }

  same_cuts(whole.kept(), running.kept())
  same_in_flight(whole.kept(), running.kept(), cut)
}

// A watcher never trims past a position where its condition holds, so it misses nothing. This says
// nothing of the entries after the start, which a rollback may have changed.
pub fn trimming_keeps_the_moment(
  whole: History,
  running: History,
  positions: Set<(Size, Size)>,
) -> (Cut?, Cut?) {
  proved require is_trimmed(whole.kept(), running.kept())
  proved require every (process, position) in positions {
    if has_position(whole.kept(), process, position) { running.start[process] <= position }
  }

  claim result.0 == result.1

  proof same_cuts(whole.kept(), running.kept())
  (
    whole.earliest_cut((process, position) => positions.has((process, position))),
    running.earliest_cut((process, position) => positions.has((process, position))),
  )
}

// Unless a checkpoint at the start is damaged, there's a line without the damaged ones, and it's
// that of the whole logs.
pub fn trimming_keeps_the_fallback(
  whole: History,
  running: History,
  damaged: Set<(Size, Size)>,
) -> (Cut?, Cut?) {
  proved require is_trimmed(whole.kept(), running.kept())
  proved require every process, position in running.start { not damaged.has((process, position)) }
  claim result.0 is not none and result.0 == result.1

  proof same_cuts(whole.kept(), running.kept())
  (line_without(whole, damaged), line_without(running, damaged))
}

fn line_without(history: History, damaged: Set<(Size, Size)>) -> Cut? {
  history.latest_cut((process, position) => {
    history.can_restore(process, position) and not damaged.has((process, position))
  })
}

pub spec fn reuses_id(logs: Logs, more: [List<Entry>]) -> Bool {
  any id: Text, send: Event {
    sends(logs, send, id) and more.any(log => log.has(:send(id)))
  }
}
