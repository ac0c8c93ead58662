// What one trim keeps.

part of proved

// A call of any of the three trims, so that each rule is stated once for them all.
pub type Trim = plain(Size) | limited(Cut, Size) | per_log(List<Size>, Cut?)

fn Trim.run(self, edit history: History) fails BadSpares | BadCut {
  match self {
    :plain(spares) => history.trim(spares)
    :limited(limit, spares) => history.trim_within(limit, spares)
    :per_log(spares, limit) => history.trim_per_log(spares, limit)
  }
}

pub fn no_trim_forgets_a_spare(edit history: History, trim: Trim) fails BadSpares | BadCut {
  spec logs = (old history).kept()
  spec line = (old history).rollback_line()

  claim if succeeds {
    has_kept_spares(logs, line, trim.spares(logs), history.kept())
  }

  trim.run(edit history)
  proof spares_are_restorable(logs, line, trim.spares(logs), history.kept())
}

pub fn no_trim_forgets_past_its_limit(edit history: History, trim: Trim) fails BadSpares | BadCut {
  claim if succeeds and trim.limit() is some(limit) {
    has_kept_from((old history).kept(), limit, history.kept())
  }

  trim.run(edit history)
}

// With no limit, the start is the checkpoints that are counted back from the line, whenever they're
// consistent.
pub fn consistent_spares_become_the_start(edit history: History, trim: Trim)
    fails BadSpares | BadCut {
  spec logs = (old history).kept()
  spec line = (old history).rollback_line()

  claim if trim is :plain(_) { succeeds }
  claim if succeeds and trim.limit() is none {
    every counted: Cut {
      if is_consistent_cut(logs, counted)
          and are_counted_back(logs, line, trim.spares(logs), counted) {
        history.start == counted
      }
    }
  }

  trim.run(edit history)
  proof latest_start_is_counted(logs, trim.spares(logs), history.start)
}

pub spec fn Trim.spares(self, logs: Logs) -> [Size] {
  match self {
    :plain(spares) | :limited(_, spares) => uniform_spares(logs, spares)
    :per_log(spares, _) => spares
  }
}

pub spec fn Trim.limit(self) -> Cut? {
  match self {
    :plain(_) => none
    :limited(limit, _) => limit
    :per_log(_, limit) => limit
  }
}

// The checkpoint on the line can still be restored, and so can each log's spares before it.
pub spec fn has_kept_spares(logs: Logs, line: [Size], spares: [Size], kept: Logs) -> Bool {
  spares.size == line.size and every process in 0..line.size, position: Size {
    if is_restorable(logs, process, position)
        and position <= line[process]
        and range_list(position, line[process]).count(at => is_restorable(logs, process, at))
          <= spares[process] {
      is_restorable(kept, process, position)
    }
  }
}

pub spec fn has_kept_from(logs: Logs, limit: [Size], kept: Logs) -> Bool {
  every event: Event {
    if has_event(logs, event) and not includes(limit, event) {
      has_event(kept, event) and kept.entry(event) == logs.entry(event)
    }
  }
}

pub spec fn are_counted_back(logs: Logs, line: [Size], spares: [Size], cut: [Size]) -> Bool {
  cut.size == line.size and spares.size == line.size and every process, position in cut {
    is_counted_back(logs, process, line[process], spares[process], position)
  }
}
