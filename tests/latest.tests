import cuts { History }
import ./model
import ./samples { parse, random_flags, small_run }

fn line(text: Str) -> List<Size> { History.new(parse(text)).rollback_line() }

test "the last checkpoints are used if they agree" {
  expect line("# !a # . | # ?a # .") == [3, 3]
  expect line("!a # | # ?a") == [2, 1]  // A message may be in flight.
  expect History.new([]).rollback_line() == []
}

test "a checkpoint that has received an undone message is given up" {
  expect line("# !a | # ?a # | . #") == [1, 1, 2]
}

test "a process with no checkpoint starts over" { expect line(". . | . # |") == [0, 2, 0] }

test "one rollback can cause another, all the way to the start" {
  expect line("!a ?b # !c ?d # !e | ?a # !b ?c # !d ?e #") == [0, 0]
}

test "survivors keep all that doesn't depend on what a crash lost" {
  history = History.new(parse("# !a | . ?a | . . ."))
  expect history.latest_cut((process, position) => {
    has_survived = process != 0 and position == history.logs[process].size
    has_survived or history.can_restore(process, position)
  }) == [1, 0, 3]
}

test "a position that doesn't exist can't be restored" {
  history = History.new(parse(". #"))
  expect history.can_restore(0, 0) and history.can_restore(0, 2)
  expect not history.can_restore(0, 1)
    and not history.can_restore(0, 3)
    and not history.can_restore(1, 0)
}

test "the rollback line keeps as much as any choice that the model finds" {
  logs = small_run(each(0..400))
  choices =
    model.choices(logs, (process, position) => model.restore_points(logs[process]).has(position))
  cut = History.new(logs).rollback_line()
  expect choices.has(cut) and choices.all(other => model.is_no_later(other, cut))
}

test "the latest cut is the last of all that the model finds" {
  var found = 0
  for seed in 0..400 {
    logs = small_run(seed)
    flags = random_flags(seed, logs)
    choices = model.choices(logs, (process, position) => flags[process][position])
    cut = History.new(logs).latest_cut((process, position) => flags[process][position]) else {
      expect choices.is_empty()
      continue
    }

    expect choices.has(cut) and choices.all(other => model.is_no_later(other, cut))
    found += 1
  }

  expect 100 < found < 350  // Both answers came up often.
}
