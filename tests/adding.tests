import cuts { History, Message }
import random
import ./model
import ./samples { added_since, at, parse, random_entries, random_run }

test "an addition may receive what was sent before it" {
  var history = History.new(parse("!a !b # | ?a #"))
  history.add(parse("?c # | !c ?b"))
  expect history.logs == parse("!a !b # ?c # | ?a # !c ?b")
  expect history.rollback_line() == [3, 2]
  expect history.in_flight([3, 2]) == [Message { id: "b", send: at(0, 1), receive: at(1, 3) }]
}

test "missing lists add nothing, and extra ones join even if they're empty" {
  var history = History.new(parse("!a | ."))
  history.add([])
  history.add(parse("#"))
  expect history.ends() == [2, 1]
  history.add(parse("| | ?a |"))
  expect history.ends() == [2, 1, 1, 0] and history.start == [0, 0, 0, 0]
}

test "a repeated send or receive is named after the one that the history has" {
  var history = History.new(parse("| !a ?a"))
  expect history.add(parse("!a")) fails :sent_twice("a", at(1, 0), at(0, 0))
  expect history.add(parse("?a")) fails :received_twice("a", at(1, 1), at(0, 0))
}

test "a refused addition adds no process, sends no id and receives no message" {
  var history = History.new(parse("!a |"))
  expect history.add(parse(each("!b | ?a | !b", "!b | ?a | ?c", "!b | ?a | ?c !c"))) fails _
  expect history.logs == parse("!a |") and history.start == [0, 0]
  expect history.in_flight([1, 0]) == [Message { id: "a", send: at(0, 0), receive: none }]
  history.add(parse("!b | ?a"))
}

test "a run that's added a few steps at a time gets the answers of its whole logs" {
  seed = each(0..60)
  var history = History.new([]), earlier = random_run(seed, 1 + seed % 5, 0)
  for round in 0..12 {
    logs = random_run(seed, 1 + seed % 5, round * (1 + seed % 7))
    history.add(added_since(earlier, logs))
    whole = History.new(logs)
    line = whole.rollback_line()
    expect history.logs == logs and history.rollback_line() == line
    expect history.useless_checkpoints() == whole.useless_checkpoints()
    expect history.in_flight(line) == model.in_flight(logs, line)
    earlier = logs
  }
}

test "an addition is accepted exactly when the model can order the grown logs" {
  var rng = random.new(1), accepted = 0, loops = 0
  for _ in 0..1000 {
    var history = History.new([]), logs = copy history.logs
    for _ in 0..8 {
      more = random_entries(edit rng)
      grown = model.grown(logs, more)
      history.add(more) catch problem {
        expect not model.can_be_ordered(grown) and model.has_problem(grown, problem)
        expect history.logs == logs
        if problem is :causal_loop(_) { loops += 1 }
        continue
      }

      expect model.can_be_ordered(grown) and history.logs == grown
      expect history.in_flight(history.ends()) == model.in_flight(grown, history.ends())
      logs = grown
      accepted += 1
    }
  }

  expect 2000 < accepted < 6000 and loops > 20  // Each answer came up often.
}
