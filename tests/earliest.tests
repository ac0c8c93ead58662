import cuts { History }
import ./model
import ./samples { parse, random_flags, small_run }

fn earliest(text: Str, positions: [List<Size>]) -> List<Size>? {
  History.new(parse(text)).earliest_cut((process, position) => positions[process].has(position))
}

test "a condition may hold before anything has happened" {
  expect earliest("!a | ?a", [[0, 1], [0, 1]]) == [0, 0]
  expect History.new([]).earliest_cut((_, _) => false) == []
}

test "a condition that ends before another can begin has to come around again" {
  expect earliest(". !a . | ?a", [[1], [1]]) is none
  expect earliest(". !a . | ?a", [[1, 3], [1]]) == [3, 1]
}

test "the causes of causes are included" {
  expect earliest("?b | ?a !b | . !a .", [[1], [0, 1, 2], [0, 1, 2, 3]]) == [1, 2, 2]
}

test "there's no cut if one process never meets its condition" {
  expect earliest(". | .", [[0, 1], []]) is none
}

test "the earliest cut is the first of all that the model finds" {
  var found = 0
  for seed in 0..400 {
    logs = small_run(seed)
    flags = random_flags(seed, logs)
    choices = model.choices(logs, (process, position) => flags[process][position])
    cut = History.new(logs).earliest_cut((process, position) => flags[process][position]) else {
      expect choices.is_empty()
      continue
    }

    expect choices.has(cut) and choices.all(other => model.is_no_later(cut, other))
    found += 1
  }

  expect 100 < found < 350  // Both answers came up often.
}
