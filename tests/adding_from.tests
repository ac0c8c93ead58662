// Additions that say where each list begins.
import cuts { BadAddition, Cut, History, Message }
import random
import ./model
import ./samples { at, parse, random_run }

fn two_rounds() -> History {
  var history = History.new(parse("!a # | ?a #"))
  history.trim()
  history.add_from([1, 0], parse("# !b # | ?a # ?b #"))
  history
}

fn refusal(edit history: History, from: Cut, text: Str) -> Text {
  history.add_from(from, parse(text)) catch problem { return "{problem}" }
  "accepted"
}

test "entries that were trimmed away aren't added again" {
  var history = History.new(parse("!a # | ?a #"))
  history.trim()
  history.add_from([0, 0], parse("!a # | ?a #"))
  expect history.logs == parse("|") and history.rollback_line() == [2, 2]
}

test "only the entries past a log's end are added, and the others aren't compared" {
  var history = two_rounds()
  expect history.logs == parse("!b # | ?b #") and history.rollback_line() == [4, 4]
  history.add_from([1, 0], parse("# !b # | ?a # ?b #"))
  history.add_from([0, 3], parse("?x !b | ?y"))
  history.add_from([0], parse("!a"))
  history.add_from([], [])
  expect history.logs == parse("!b # | ?b #") and history.rollback_line() == [4, 4]
}

test "a process joins from position 0" {
  var history = two_rounds()
  history.add_from([4, 4, 0, 0], parse("| | # |"))
  expect history.ends() == [4, 4, 1, 0]
}

test "an addition is refused for its size, then for its first gap, and then for its entries" {
  var history = two_rounds()
  expect history.add_from([4, 5], parse(". | .")) fails :past_the_end(1, 4)
  expect history.add_from([4, 4, 1], parse("| | #")) fails :past_the_end(2, 0)
  expect history.add_from([4], parse(". | .")) fails :wrong_size(1, 2)
  expect history.add_from([3], parse("# ?x")) fails :never_sent("x", at(0, 4))
  expect history.add_from([Size.largest(), 5], parse("| ?x")) fails :past_the_end(0, 4)
  expect refusal(edit history, [9, 9], "?x") == "the addition has 2 positions for 1 list"
  expect refusal(edit history, [4, 5], "?x |")
    == "the addition begins past the end of log 1, which is at 4"
  expect history.ends() == [4, 4] and history.logs == parse("!b # | ?b #")
}

test "a list may begin at the largest positions" {
  last = Size.largest()
  var history = History.resume([last - 1], [], [[]])
  history.add_from([last - 2], parse(". #"))
  history.add_from([0], parse(". ."))
  expect history.add_from([last], parse(".")) fails :too_long(0)
  expect history.rollback_line() == [last]
}

test "a run that's added in overlapping parts is that of its whole logs" {
  seed = each(0..60)
  var rng = random.new(u64(seed)), history = History.new(random_run(seed, 1 + seed % 4, 0))
  for steps in 0..60 by 5 {
    logs = random_run(seed, 1 + seed % 4, steps)
    from = history.ends().map(end => Size(rng.below(end + 1)))
    history.add_from(
      from,
      List.filled_by(logs.size, process => copy logs[process][from[process]..]),
    )
    history.trim(rng.below(2))

    start = history.start
    expect history.logs
      == List.filled_by(logs.size, process => copy logs[process][start[process]..])
    expect history.in_flight(history.ends()) == model.in_flight(logs, history.ends())
  }
}

test "a loop among the new entries is shown at its true positions" {
  var history = History.new(parse("!a # | ?a #"))
  history.trim()
  expect history.add_from([1, 1], parse("# ?x !y | # ?y !x")) fails :causal_loop([
    Message { id: "y", send: at(0, 3), receive: at(1, 2) },
    Message { id: "x", send: at(1, 3), receive: at(0, 2) },
  ])

  expect history.ends() == [2, 2]
}

test "the receive of a carried message may be given again, but not at a later position" {
  var history = History.new(parse("!a # | #"))
  history.trim()
  expect history.carried.map(message => message.id) == ["a"]
  for _ in 0..2 {
    history.add_from([2, 0], parse("| # ?a"))
    expect history.ends() == [2, 2]
  }

  expect history.add_from([2, 2], parse("| ?a")) fails :received_twice("a", at(1, 1), at(1, 2))
}
