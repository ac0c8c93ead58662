// The lemmas behind trims.stet.

part of proved

proof fn latest_start_is_counted(logs: Logs, spares: [Size], start: [Size]) {
  claim every line: Cut, counted: Cut {
    if is_latest_start(logs, line, spares, none, start)
        and is_consistent_cut(logs, counted)
        and are_counted_back(logs, line, spares, counted) {
      start == counted
    }
  } by {
    // A checkpoint before a counted one is further from the line, so it isn't a spare.
    prove every process in 0..line.size, position in 0..counted[process] {
      if is_restorable(logs, process, position) {
        checkpoints_between(logs, process, position, line[process])
          > checkpoints_between(logs, process, counted[process], line[process])
      }
    }
  }
}

proof fn spares_are_restorable(logs: Logs, line: [Size], spares: [Size], kept: Logs) {
  require is_trimmed(logs, kept) and keeps_spares(logs, line, spares, kept.start)
  claim has_kept_spares(logs, line, spares, kept)
}
