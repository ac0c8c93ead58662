// What one trim keeps.

part of proved

pub fn trim_with_spares(edit history: History, spares: Size) {
  spec logs = (old history).kept()
  spec line = (old history).rollback_line()

  // It starts at the checkpoints that are counted back from the line, whenever they're consistent.
  claim every counted: Cut {
    if is_consistent_cut(logs, counted)
        and are_counted_back(logs, line, for_each_log(logs, spares), counted) {
      history.start == counted
    }
  }

  claim has_kept_spares(logs, line, for_each_log(logs, spares), history.kept())

  history.trim(spares)
  proof latest_start_is_counted(logs, for_each_log(logs, spares), history.start)
  proof spares_are_restorable(logs, line, for_each_log(logs, spares), history.kept())
}

// A trim forgets no spare, and no entry from its limit on.
pub fn trim_with_limit(edit history: History, limit: Cut, spares: Size) fails BadCut {
  spec logs = (old history).kept()
  spec line = (old history).rollback_line()

  claim if succeeds {
    has_kept_spares(logs, line, for_each_log(logs, spares), history.kept())
  }

  claim if succeeds { has_kept_from(logs, limit, history.kept()) }

  history.trim_within(limit, spares)
  proof spares_are_restorable(logs, line, for_each_log(logs, spares), history.kept())
}

pub fn trim_with_own_spares(edit history: History, spares: [Size], limit: [Size]?)
    fails BadSpares | BadCut {
  spec logs = (old history).kept()
  spec line = (old history).rollback_line()

  claim if succeeds { has_kept_spares(logs, line, spares, history.kept()) }
  claim if succeeds and limit is some(cut) { has_kept_from(logs, cut, history.kept()) }

  history.trim_per_log(spares, limit)
  proof spares_are_restorable(logs, line, spares, history.kept())
}

// The checkpoint on the line can still be restored, and so can each log's spares before it.
pub spec fn has_kept_spares(logs: Logs, line: [Size], spares: [Size], kept: Logs) -> Bool {
  spares.size == line.size and every process in 0..line.size, position: Size {
    if is_restorable(logs, process, position)
        and position <= line[process]
        and range_list(position, line[process]).count(at => is_restorable(logs, process, at))
          <= spares[process] {
      is_restorable(kept, process, position)
    }
  }
}

pub spec fn has_kept_from(logs: Logs, limit: [Size], kept: Logs) -> Bool {
  every event: Event {
    if has_event(logs, event) and not includes(limit, event) {
      has_event(kept, event) and kept.entry(event) == logs.entry(event)
    }
  }
}

pub spec fn are_counted_back(logs: Logs, line: [Size], spares: [Size], cut: [Size]) -> Bool {
  cut.size == line.size and spares.size == line.size and every process, position in cut {
    is_counted_back(logs, process, line[process], spares[process], position)
  }
}
