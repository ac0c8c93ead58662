// What a caller may conclude from the list of useless checkpoints.

part of proved

pub proof fn useless_checkpoints_stay_useless(now: History, later: History) {
  require has_grown(now.kept(), later.kept())
  claim every event in now.useless_checkpoints() { later.useless_checkpoints().has(event) }

  useless_after_growth(now.kept(), later.kept())
}

// One that isn't listed is in a consistent set if every process's next entry is a checkpoint.
pub proof fn other_checkpoints_can_be_used(now: History, later: Logs, event: Event) {
  require has_event(now.kept(), event) and now.kept().entry(event) is :checkpoint
  require not now.useless_checkpoints().has(event)
  require has_checkpointed(now.kept(), later)
  claim any cut: Cut {
    is_recovery(later, cut) and cut[event.process] == event.index + 1
  }

  prove every cut: Cut {
    if is_possible_recovery(now.kept(), cut) and cut[event.process] == event.index + 1 {
      any other: Cut {
        is_recovery(later, other) and other[event.process] == event.index + 1
      }
    }
  } by {
    spec moved = range_list(0, cut.size).map(process => {
      if is_restorable(now.kept(), process, cut[process]) {
        cut[process]
      } else {
        Size(later.end(process))
      }
    })

    prove is_recovery(later, moved)
  }
}

// Checkpoints that are useless now are deleted. However the run goes on, even if it doesn't, the
// rollback line is where it would have been. No other checkpoint becomes useless or stops being so.
pub proof fn deleting_costs_nothing(now: History, later: History, kept: History) {
  require has_grown(now.kept(), later.kept())
  require has_deleted(later.kept(), now.useless_checkpoints(), kept.kept())
  claim kept.rollback_line() == later.rollback_line()
  claim every event: Event {
    kept.useless_checkpoints().has(event)
      == (later.useless_checkpoints().has(event) and kept.kept().entry(event) is :checkpoint)
  }

  useless_after_growth(now.kept(), later.kept())
  same_recoveries(later.kept(), now.useless_checkpoints(), kept.kept())
}

// So there always is such a `kept` to ask.
pub proof fn logs_are_accepted_after_deleting(now: History, later: Logs, kept: Logs) {
  require has_grown(now.kept(), later) and could_have_happened(later)
  require has_deleted(later, now.useless_checkpoints(), kept)
  claim could_have_happened(kept)
}

// The processes have logged more, and others may have joined them.
pub spec fn has_grown(logs: Logs, later: Logs) -> Bool {
  logs.count() <= later.count()
    and logs.start.is_prefix_of(later.start)
    and later.carried == logs.carried
    and every process, log in logs.entries { log.is_prefix_of(later.entries[process]) }
}

pub spec fn has_checkpointed(logs: Logs, later: Logs) -> Bool {
  later.start == logs.start
    and later.carried == logs.carried
    and has_room(later)
    and every process, log in logs.entries { later.entries[process] == log + [Entry.checkpoint] }
}

// The logs are the same, except that any of these checkpoints may have become a local event.
pub spec fn has_deleted(logs: Logs, checkpoints: [Event], kept: Logs) -> Bool {
  kept.start == logs.start and kept.carried == logs.carried and every process, log in logs.entries {
    kept.entries[process].size == log.size and every offset, entry in log {
      kept.entries[process][offset] == entry
        or (kept.entries[process][offset] is :local
          and checkpoints.any(
            event => event.process == process and event.index == logs.start[process] + offset
          ))
    }
  }
}
