import cuts { Entry }
import random
import ../tests/model
import ../tests/samples { added_since, parse, random_run, three_rounds }

test "a moment is found though a trim came between its positions" {
  var history = History.new(parse(". # | #"))
  expect watch(edit history, 0, is_awaited) is none
  history.add(parse("| ."))
  expect watch(edit history, 0, is_awaited) == [1, 2]
  expect history.start == [0, 1]
}

test "a watcher keeps its spares, and each log from where the condition was first met" {
  logs = parse(three_rounds)
  var never_met = History.new(logs), met_by_one = History.new(logs)
  expect watch(edit never_met, 1, (_, _) => false) is none
  expect never_met.start == [4, 4]
  expect watch(edit met_by_one, 1, (process, _) => process == 0) is none
  expect met_by_one.start == [0, 0]
}

// Rare enough that it's often met late, or never.
fn draw_flags(edit rng: random.Rng, count: Size) -> List<Bool> {
  List.filled_by(count, _ => rng.chance(0.15))
}

fn earliest_of(logs: [List<Entry>], flags: [List<Bool>]) -> Cut? {
  model.choices(logs, (process, position) => flags[process][position]).min_by(cut => cut.sum())
}

test "a watcher finds the earliest cut of the whole logs, as soon as there is one" {
  var rng = random.new(1), found_after_trim = 0
  for seed in 0..300 {
    var earlier = random_run(seed, 2 + seed % 2, 0), history = History.new(earlier)
    flags = earlier.map(_ => draw_flags(edit rng, 25))
    for steps in 0..=24 by 3 {
      logs = random_run(seed, 2 + seed % 2, steps)
      history.add(added_since(earlier, logs))
      found = watch(edit history, rng.below(2), (process, position) => flags[process][position])
      expect found == earliest_of(logs, flags)
      if found is not none and history.start.sum() > 0 { found_after_trim += 1 }
      earlier = logs
    }
  }

  expect found_after_trim > 50
}

test "a watcher misses nothing when rollbacks take the run another way" {
  var rng = random.new(1), found_after_undoing = 0
  for seed in 0..300 {
    logs = random_run(seed, 2, 16)
    var history = History.new(logs), flags = logs.map(log => draw_flags(edit rng, log.size + 1))
    _ = watch(edit history, 0, (process, position) => flags[process][position])

    // Damaged checkpoints may take it all the way back to the start.
    start = copy history.start
    history = History.resume(start, history.carried, parse("|"))
    history.add(parse(". . . | . . ."))
    kept = List.filled_by(2, process => copy logs[process][..start[process]])
    for process, position in start {
      flags[process] = flags[process][..position + 1] + draw_flags(edit rng, 3)
    }

    found = watch(edit history, 0, (process, position) => flags[process][position])
    expect found == earliest_of(model.grown(kept, parse(". . . | . . .")), flags)
    if found is not none and start.sum() > 0 { found_after_undoing += 1 }
  }

  expect found_after_undoing > 10
}

test "without rollbacks, README.md's later limit finds the same cut and frees more" {
  var rng = random.new(1), freed_more = 0
  for seed in 0..150 {
    var earlier = random_run(seed, 2 + seed % 2, 0), history = History.new(earlier)
    var cautious = copy history
    flags = earlier.map(_ => draw_flags(edit rng, 25))
    for steps in 0..=24 by 3 {
      logs = random_run(seed, 2 + seed % 2, steps)
      history.add(added_since(earlier, logs))
      cautious.add(added_since(earlier, logs))
      found = watch(edit cautious, 0, (process, position) => flags[process][position])
      expect history.earliest_cut((process, position) => flags[process][position]) == found

      ends = history.ends()
      limit = history.earliest_cut((process, position) => {
        position == ends[process] or flags[process][position]
      }) else panic("the ends are consistent")

      history.trim_within(limit)
      if found is none and history.start.sum() > cautious.start.sum() { freed_more += 1 }
      earlier = logs
    }
  }

  expect freed_more > 10
}
