// This file is only here for its proofs. The package's users can't import it.

part src/running_proof

import ./cuts {
  BadCut, BadSpares, BadStart, Carried, Cut, Entry, Event, History, Logs, Message, Problem,
  Timeline, are_matched, carried_order_is_ignored, checkpoints_between, could_have_happened,
  crosses, fits, for_each_log, grown, has_causes_first, has_event, has_position, has_room, includes,
  is_consistent_cut, is_counted_back, is_direct_cause, is_in_flight, is_latest_start, is_message,
  is_possible_recovery, is_received_in, is_recovery, is_restorable, is_tail, is_timeline_of,
  is_trimmed, is_useless, is_within, keeps_spares, leaves_no_gap, unseen, receives, sends,
  trimmed_could_have_happened, trimming_keeps_the_rest,
}

// A function that takes a condition is proved for the conditions that the package passes to it.
// Any condition can be written as the set of positions where it holds, so this covers them all.
// A caller's own condition might panic or never end, so the claims that rule those out are here.
pub fn earliest_in(history: History, positions: Set<(Size, Size)>) -> Cut? {
  claim never panics
  claim terminates
  claim before is_listed(_, process, position) { has_position(history.kept(), process, position) }
  claim is_listed.calls.size == cuts.ask.calls.size

  history.earliest_cut((process, position) => is_listed(positions, process, position))
}

pub fn latest_in(history: History, positions: Set<(Size, Size)>) -> Cut? {
  claim never panics
  claim terminates
  claim before is_listed(_, process, position) { has_position(history.kept(), process, position) }
  claim is_listed.calls.size == cuts.ask.calls.size

  history.latest_cut((process, position) => is_listed(positions, process, position))
}

// Claims about this see every call of the condition, even one that a search made without `ask`.
// There are only as many as `ask` has, so the searches' own "at most once" covers them all.
fn is_listed(positions: Set<(Size, Size)>, process: Size, position: Size) -> Bool {
  positions.has((process, position))
}

// The processes have logged more, and others may have joined them.
pub spec fn has_grown(logs: Logs, later: Logs) -> Bool {
  logs.count() <= later.count()
    and logs.start.is_prefix_of(later.start)
    and later.carried == logs.carried
    and every process, log in logs.entries { log.is_prefix_of(later.entries[process]) }
}

pub proof fn useless_checkpoints_stay_useless(now: History, later: History) {
  require has_grown(now.kept(), later.kept())
  claim every event in now.useless_checkpoints() { later.useless_checkpoints().has(event) }

  useless_after_growth(now.kept(), later.kept())
}

// One that isn't listed is in a consistent set if every process's next entry is a checkpoint.
pub proof fn other_checkpoints_can_be_used(now: History, later: Logs, event: Event) {
  require has_event(now.kept(), event) and now.kept().entry(event) is :checkpoint
  require not now.useless_checkpoints().has(event)
  require has_checkpointed(now.kept(), later)
  claim any cut: Cut {
    is_recovery(later, cut) and cut[event.process] == event.index + 1
  }

  prove every cut: Cut {
    if is_possible_recovery(now.kept(), cut) and cut[event.process] == event.index + 1 {
      any other: Cut {
        is_recovery(later, other) and other[event.process] == event.index + 1
      }
    }
  } by {
    spec moved = range_list(0, cut.size).map(process => {
      if is_restorable(now.kept(), process, cut[process]) {
        cut[process]
      } else {
        Size(later.end(process))
      }
    })

    prove is_recovery(later, moved)
  }
}

pub spec fn has_checkpointed(logs: Logs, later: Logs) -> Bool {
  later.start == logs.start
    and later.carried == logs.carried
    and has_room(later)
    and every process, log in logs.entries { later.entries[process] == log + [Entry.checkpoint] }
}

// A later recovery that's cut back to the ends of the earlier logs was a possible one then.
proof fn useless_after_growth(logs: Logs, later: Logs) {
  require has_grown(logs, later)
  claim every event: Event {
    if is_useless(logs, event) { is_useless(later, event) }
  }

  prove every send: Event, receive: Event {
    if is_message(logs, send, receive) { is_message(later, send, receive) }
  }

  prove every cut: Cut, event: Event {
    if is_possible_recovery(later, cut) and is_useless(logs, event) {
      cut[event.process] != event.index + 1
    }
  } by {
    spec earlier =
      range_list(0, logs.count()).map(process => Size(min(cut[process], logs.end(process))))
    prove is_possible_recovery(logs, earlier)
  }
}

// The logs are the same, except that any of these checkpoints may have become a local event.
pub spec fn has_deleted(logs: Logs, checkpoints: [Event], kept: Logs) -> Bool {
  kept.start == logs.start and kept.carried == logs.carried and every process, log in logs.entries {
    kept.entries[process].size == log.size and every offset, entry in log {
      kept.entries[process][offset] == entry
        or (kept.entries[process][offset] is :local
          and checkpoints.any(
            event => event.process == process and event.index == logs.start[process] + offset
          ))
    }
  }
}

// Checkpoints that are useless now are deleted. However the run goes on, even if it doesn't, the
// rollback line is where it would have been. No other checkpoint becomes useless or stops being so.
pub proof fn deleting_costs_nothing(now: History, later: History, kept: History) {
  require has_grown(now.kept(), later.kept())
  require has_deleted(later.kept(), now.useless_checkpoints(), kept.kept())
  claim kept.rollback_line() == later.rollback_line()
  claim every event: Event {
    kept.useless_checkpoints().has(event)
      == (later.useless_checkpoints().has(event) and kept.kept().entry(event) is :checkpoint)
  }

  useless_after_growth(now.kept(), later.kept())
  same_recoveries(later.kept(), now.useless_checkpoints(), kept.kept())
}

// So there always is such a `kept` to ask.
pub proof fn logs_are_accepted_after_deleting(now: History, later: Logs, kept: Logs) {
  require has_grown(now.kept(), later) and could_have_happened(later)
  require has_deleted(later, now.useless_checkpoints(), kept)
  claim could_have_happened(kept)
}

proof fn same_recoveries(logs: Logs, deleted: [Event], kept: Logs) {
  require has_deleted(logs, deleted, kept) and every event in deleted { is_useless(logs, event) }
  claim every cut: Cut { is_recovery(kept, cut) == is_recovery(logs, cut) }
  claim every cut: Cut {
    is_possible_recovery(kept, cut) == is_possible_recovery(logs, cut)
  }
}

// A running history is compared with one that has the whole logs. It begins as a trimmed form of
// that one, and stays so through each trim, addition and resumption. So it has the same answers.
pub proof fn a_history_begins_whole(history: History) {
  claim is_trimmed(history.kept(), history.kept())
}

pub fn trim_one(whole: History, edit running: History, spares: Size) {
  proved require is_trimmed(whole.kept(), running.kept())
  claim is_trimmed(whole.kept(), running.kept())

  spec before = running.kept()
  running.trim(spares)
  proof trimming_twice(whole.kept(), before, running.kept())
}

pub fn trim_one_within(whole: History, edit running: History, limit: Cut, spares: Size)
    fails BadCut {
  proved require is_trimmed(whole.kept(), running.kept())
  claim is_trimmed(whole.kept(), running.kept())

  spec before = running.kept()
  running.trim_within(limit, spares)
  proof trimming_twice(whole.kept(), before, running.kept())
}

pub fn trim_one_per_log(whole: History, edit running: History, spares: [Size], limit: [Size]?)
    fails BadSpares | BadCut {
  proved require is_trimmed(whole.kept(), running.kept())
  claim is_trimmed(whole.kept(), running.kept())

  spec before = running.kept()
  running.trim_per_log(spares, limit)
  proof trimming_twice(whole.kept(), before, running.kept())
}

// So `add_from` is the same call of `add` for both, and `add_to_both` covers it.
pub proof fn both_skip_the_same(whole: Logs, running: Logs, from: [Size], lists: [List<Entry>]) {
  require is_trimmed(whole, running)
  claim leaves_no_gap(running, from, lists.size) == leaves_no_gap(whole, from, lists.size)
  claim unseen(running, from, lists) == unseen(whole, from, lists)
}

// Returns whether each of them accepted the addition.
pub fn add_to_both(
  edit whole: History,
  edit running: History,
  more: List<List<Entry>>,
) -> (Bool, Bool) {
  proved require is_trimmed(whole.kept(), running.kept())
  claim if result.0 { result.1 }
  claim if not reuses_id((old whole).kept(), more) { result.0 == result.1 }
  claim if result.0 == result.1 { is_trimmed(whole.kept(), running.kept()) }

  proof growing_both(whole.kept(), running.kept(), more)
  (accepts(edit whole, more), accepts(edit running, more))
}

fn accepts(edit history: History, more: List<List<Entry>>) -> Bool {
  spec logs = grown((old history).kept(), more)

  claim result == could_have_happened(logs)
  claim history.kept() == if result { logs } else { (old history).kept() }

  history.add(more) catch _ { return false }
  true
}

pub spec fn reuses_id(logs: Logs, more: [List<Entry>]) -> Bool {
  any id: Text, send: Event {
    sends(logs, send, id) and more.any(log => log.has(:send(id)))
  }
}

// What's saved resumes as the same history, whatever order the carried messages come back in.
pub fn resume_saved(running: History, shuffled: List<Carried>) -> History fails BadStart | Problem {
  proved require is_permutation(shuffled, running.carried)
  claim succeeds and result.kept() == running.kept()

  proof carried_order_is_ignored(running.kept(), Logs { ..running.kept(), carried: shuffled })
  resumed = History.resume(running.start, shuffled, running.logs)
  proof permutation_sorted(
    resumed.carried,
    running.carried,
    (a, b) => is_sent_before(a.send, b.send),
  )
  resumed
}

// A program that keeps no spares may roll back by a trim, and then drop the entries that are left.
pub fn roll_back(take crashed: History) -> History fails BadStart | Problem {
  claim succeeds and result.start == (old crashed).rollback_line()
  claim succeeds and every id: Text, send: Event {
    result.carried.has(Carried { id, send })
      == crosses((old crashed).kept(), result.start, id, send)
  }

  crashed.trim()
  logs = crashed.logs.map(_ => List<Entry>())
  prove is_timeline_of(Logs { ..crashed.kept(), entries: logs }, Timeline { events: [] })
  History.resume(crashed.start, crashed.carried, logs)
}

pub proof fn trimming_keeps_the_rollback_line(whole: History, running: History) {
  require is_trimmed(whole.kept(), running.kept())
  claim running.rollback_line() == whole.rollback_line()

  same_cuts(whole.kept(), running.kept())

  // The start is a recovery, so the whole logs' line isn't before it, and is one of what's kept.
  prove is_within(running.start, whole.rollback_line())
  prove is_recovery(running.kept(), whole.rollback_line())
}

pub proof fn trimming_keeps_useless_checkpoints(whole: History, running: History) {
  require is_trimmed(whole.kept(), running.kept())
  claim every event: Event {
    running.useless_checkpoints().has(event)
      == (whole.useless_checkpoints().has(event) and not includes(running.start, event))
  }

  same_useless(whole.kept(), running.kept())
}

pub proof fn trimming_keeps_later_cuts(whole: History, running: History, cut: Cut) {
  require is_trimmed(whole.kept(), running.kept())
  require fits(whole.kept(), cut) and is_within(running.start, cut)
  claim running.is_consistent(cut) == whole.is_consistent(cut)
  claim every message: Message {
    running.in_flight(cut).has(message) == whole.in_flight(cut).has(message)
  }

  same_cuts(whole.kept(), running.kept())
  same_in_flight(whole.kept(), running.kept(), cut)
}

pub fn trim_with_spares(edit history: History, spares: Size) {
  spec logs = (old history).kept()
  spec line = (old history).rollback_line()

  // It starts at the checkpoints that are counted back from the line, whenever they're consistent.
  claim every counted: Cut {
    if is_consistent_cut(logs, counted)
        and are_counted_back(logs, line, for_each_log(logs, spares), counted) {
      history.start == counted
    }
  }

  claim has_kept_spares(logs, line, for_each_log(logs, spares), history.kept())

  history.trim(spares)
  proof latest_start_is_counted(logs, for_each_log(logs, spares), history.start)
  proof spares_are_restorable(logs, line, for_each_log(logs, spares), history.kept())
}

// A trim forgets no spare, and no entry from its limit on.
pub fn trim_with_limit(edit history: History, limit: Cut, spares: Size) fails BadCut {
  spec logs = (old history).kept()
  spec line = (old history).rollback_line()

  claim if succeeds {
    has_kept_spares(logs, line, for_each_log(logs, spares), history.kept())
  }

  claim if succeeds { has_kept_from(logs, limit, history.kept()) }

  history.trim_within(limit, spares)
  proof spares_are_restorable(logs, line, for_each_log(logs, spares), history.kept())
}

pub fn trim_with_own_spares(edit history: History, spares: [Size], limit: [Size]?)
    fails BadSpares | BadCut {
  spec logs = (old history).kept()
  spec line = (old history).rollback_line()

  claim if succeeds { has_kept_spares(logs, line, spares, history.kept()) }
  claim if succeeds and limit is some(cut) { has_kept_from(logs, cut, history.kept()) }

  history.trim_per_log(spares, limit)
  proof spares_are_restorable(logs, line, spares, history.kept())
}

// The checkpoint on the line can still be restored, and so can each log's spares before it.
pub spec fn has_kept_spares(logs: Logs, line: [Size], spares: [Size], kept: Logs) -> Bool {
  spares.size == line.size and every process in 0..line.size, position: Size {
    if is_restorable(logs, process, position)
        and position <= line[process]
        and range_list(position, line[process]).count(at => is_restorable(logs, process, at))
          <= spares[process] {
      is_restorable(kept, process, position)
    }
  }
}

pub spec fn has_kept_from(logs: Logs, limit: [Size], kept: Logs) -> Bool {
  every event: Event {
    if has_event(logs, event) and not includes(limit, event) {
      has_event(kept, event) and kept.entry(event) == logs.entry(event)
    }
  }
}

pub spec fn are_counted_back(logs: Logs, line: [Size], spares: [Size], cut: [Size]) -> Bool {
  cut.size == line.size and spares.size == line.size and every process, position in cut {
    is_counted_back(logs, process, line[process], spares[process], position)
  }
}

// A watcher never trims past a position where its condition holds, so it misses nothing. This says
// nothing of the entries after the start, which a rollback may have changed.
pub fn trimming_keeps_the_moment(
  whole: History,
  running: History,
  positions: Set<(Size, Size)>,
) -> (Cut?, Cut?) {
  proved require is_trimmed(whole.kept(), running.kept())
  proved require every (process, position) in positions {
    if has_position(whole.kept(), process, position) { running.start[process] <= position }
  }

  claim result.0 == result.1

  proof same_cuts(whole.kept(), running.kept())
  (
    whole.earliest_cut((process, position) => positions.has((process, position))),
    running.earliest_cut((process, position) => positions.has((process, position))),
  )
}

// Unless a checkpoint at the start is damaged, there's a line without the damaged ones, and it's
// that of the whole logs.
pub fn trimming_keeps_the_fallback(
  whole: History,
  running: History,
  damaged: Set<(Size, Size)>,
) -> (Cut?, Cut?) {
  proved require is_trimmed(whole.kept(), running.kept())
  proved require every process, position in running.start { not damaged.has((process, position)) }
  claim result.0 is not none and result.0 == result.1

  proof same_cuts(whole.kept(), running.kept())
  (line_without(whole, damaged), line_without(running, damaged))
}

fn line_without(history: History, damaged: Set<(Size, Size)>) -> Cut? {
  history.latest_cut((process, position) => {
    history.can_restore(process, position) and not damaged.has((process, position))
  })
}

// Every process goes back to a consistent set of checkpoints, and the spares before it are kept.
pub fn roll_back_to(crashed: History, cut: Cut) -> History fails BadStart | Problem {
  proved require is_recovery(crashed.kept(), cut)
  claim succeeds and result.start == crashed.start and result.rollback_line() == cut
  claim succeeds and every id: Text, send: Event {
    crosses(result.kept(), cut, id, send) == crosses(crashed.kept(), cut, id, send)
  }

  logs = List.filled_by(cut.size, process => {
    copy crashed.logs[process][..cut[process] - crashed.start[process]]
  })

  proof undoing_keeps_the_rest(crashed.kept(), cut, Logs { ..crashed.kept(), entries: logs })
  History.resume(crashed.start, crashed.carried, logs)
}
