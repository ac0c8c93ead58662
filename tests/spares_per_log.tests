// Trims with a number of spares for each log.
import cuts { BadCut, BadSpares, History }
import ./drawn_trims { Request, check_drawn_trims }
import ./samples { parse, three_rounds }

fn trimmed_per_log(text: Str, spares: [Size], limit: [Size]? = none) -> History {
  var history = History.new(parse(text))
  history.trim_per_log(spares, limit)
  history
}

test "each log keeps its own number of spares, with or without a limit" {
  expect trimmed_per_log(three_rounds, [0, 2]).start == [6, 2]
  expect trimmed_per_log(three_rounds, [0, 2]).carried.map(message => message.id) == ["b", "c"]
  expect trimmed_per_log(three_rounds, [0, 2], [5, 6]).start == [4, 2]
  expect trimmed_per_log(three_rounds, [2, 0]).start == [2, 2]
  expect trimmed_per_log(three_rounds, [0, Size.largest()]).start == [6, 0]
}

test "spares of the wrong size are refused before the limit, and a refusal changes nothing" {
  var history = History.new(parse(three_rounds))
  expect history.trim_per_log([1]) fails BadSpares.wrong_size(1, 2)
  expect history.trim_per_log([1, 1, 1], [7]) fails BadSpares.wrong_size(3, 2)
  expect history.trim_per_log([1, 1], [7]) fails BadCut.wrong_size(1, 2)
  expect history.trim_per_log([1, 1], [7, 6]) fails :past_the_end(0)
  expect history.start == [0, 0] and history.logs == parse(three_rounds)
  expect "{BadSpares.wrong_size(1, 2)}" == "the spares have 1 number for 2 logs"
}

test "a finished process that has no spares holds nobody back" {
  var history = History.new(parse("?go | | # # # !go #"))
  for round in 0..100 {
    history.add(parse("!m{round} # | ?m{round} #"))
    history.trim_per_log([1, 1, 0])
  }

  expect history.start == [199, 198, 5] and history.carried == []
  expect history.logs == parse("!m99 # | ?m99 # |")
}

test "each trim frees all that it can, given each log's own spares" {
  checked = check_drawn_trims((edit history, edit rng) => {
    spares: List<Size> = history.logs.map(_ => rng.below(3))
    history.trim_per_log(spares)
    Request { spares }
  })

  uneven = checked.count(trim => {
    trim.request.spares.min() != trim.request.spares.max() and trim.counted != trim.old_start
  })

  expect uneven > 100
}

test "a process that joins needs its own spares, and a place in the limit" {
  var history = History.new(parse(three_rounds))
  history.trim(1)
  history.add(parse("| | # #"))
  expect history.trim_per_log([1, 1]) fails BadSpares.wrong_size(2, 3)
  expect history.trim_per_log([0, 0, 1], [3, 6, 2]) fails :before_the_start(0, 4)
  history.trim_per_log([0, 0, 1], [6, 5, 2])
  expect history.start == [6, 4, 1] and history.carried.map(message => message.id) == ["c"]
}
