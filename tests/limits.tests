// Trims that mustn't pass a limit.
import cuts { Carried, Cut, History }
import ./drawn_trims { Request, check_drawn_trims }
import ./model
import ./samples { at, parse, three_rounds }

test "a trim stops at the latest checkpoints inside its limit" {
  var history = History.new(parse(". # | #"))
  history.trim_within([1, 1])
  expect history.start == [0, 1]
  history.add(parse("| ."))
  expect history.earliest_cut((process, position) => position == process + 1) == [1, 2]
}

test "a limit needn't be consistent" {
  var history = History.new(parse(three_rounds))
  history.trim_within([3, 6])
  expect history.start == [2, 2]
}

test "spares are counted back from the rollback line, and not from the limit" {
  var history = History.new(parse(three_rounds))
  history.trim_within([6, 3], spares: 1)
  expect history.start == [4, 2] and history.carried == [Carried { id: "b", send: at(0, 2) }]
}

test "a limit that doesn't fit the logs is refused, and changes nothing" {
  var history = History.new(parse(three_rounds))
  expect history.trim_within([7, 6]) fails :past_the_end(0)
  expect history.trim_within([6, Size.largest()], Size.largest()) fails :past_the_end(1)
  expect history.trim_within([6]) fails :wrong_size(1, 2)
  expect history.start == [0, 0] and history.logs == parse(three_rounds)

  history.trim(1)
  expect history.trim_within([4, 3]) fails :before_the_start(1, 4)
  history.trim_within(history.start)
  expect history.start == [4, 4] and history.logs == parse("!c # | ?c #")
}

test "each trim starts at the latest consistent checkpoints inside its limit that keep the spares" {
  checked = check_drawn_trims((edit history, edit rng) => {
    ends = history.ends()
    limit: Cut = List.filled_by(ends.size, process => {
      ends[process] - rng.below(history.logs[process].size + 1)
    })

    is_per_log = rng.chance(0.5)
    same = rng.below(2)
    spares: List<Size> = ends.map(_ => if is_per_log { rng.below(3) } else { same })
    if is_per_log { history.trim_per_log(spares, limit) } else { history.trim_within(limit, same) }
    Request { spares, limit }
  })

  held_back = checked.count(trim => {
    trim.request.limit is some(limit) and not model.is_no_later(trim.counted, limit)
  })

  expect held_back > 100
}

test "with no processes, the limit and the list of spares are empty" {
  var history = History.new([])
  history.trim_within([])
  history.trim_per_log([])
  expect history.trim_within([0]) fails :wrong_size(1, 0)
  history.add_from([0], parse("#"))
  expect history.ends() == [1]
}

test "a limit may leave a message to its own sender carried" {
  var history = History.new(parse("!a # ?a #"))
  history.trim_within([3])
  expect history.start == [2] and history.carried == [Carried { id: "a", send: at(0, 0) }]
  history.trim()
  expect history.start == [4] and history.carried == []
}
