import cuts { BadCut, History, Message }
import ./model
import ./samples { at, parse, small_run }

test "a cut may have a send without its receive, but not the other way around" {
  history = History.new(parse("!a | ?a"))
  expect history.is_consistent([0, 0])
    and history.is_consistent([1, 0])
    and history.is_consistent([1, 1])
  expect not history.is_consistent([0, 1])
}

test "a message is in flight from its send until its receive, or for good if it's lost" {
  history = History.new(parse("!a !lost | . ?a"))
  a = Message { id: "a", send: at(0, 0), receive: at(1, 1) }
  lost = Message { id: "lost", send: at(0, 1), receive: none }
  expect history.in_flight([0, 1]) == []
  expect history.in_flight([2, 1]) == [a, lost]
  expect history.in_flight([2, 2]) == [lost]
  expect "{lost}" == "lost is sent at entry 1 of log 0 and never received"
}

test "a cut needs a position in every log" {
  history = History.new(parse("!a | ?a ."))
  expect history.is_consistent([1]) fails :wrong_size(1, 2)
  expect history.in_flight([1, 1, 0]) fails :wrong_size(3, 2)
  expect history.is_consistent([0, 3]) fails :past_the_end(1)
  expect history.in_flight([2, 0]) fails :past_the_end(0)
  expect "{BadCut.wrong_size(1, 2)}" == "the cut has 1 position for 2 logs"
  expect "{BadCut.past_the_end(1)}" == "the cut is past the end of log 1"
}

test "a cut with several faults is refused for its size, or else for the first log it overruns" {
  history = History.new(parse("!a | ?a . | #"))
  expect history.is_consistent([9, 9]) fails :wrong_size(2, 3)
  expect history.in_flight([1, 3, 2]) fails :past_the_end(1)
  expect history.in_flight([]) fails :wrong_size(0, 3)
  expect History.new([]).is_consistent([0]) fails :wrong_size(1, 0)
}

test "every cut of a small run gets the model's answers" {
  logs = small_run(each(0..100))
  history = History.new(logs)
  for cut in model.all_cuts(logs) {
    expect history.is_consistent(cut) == model.is_consistent(logs, cut)
    expect history.in_flight(cut) == model.in_flight(logs, cut)
  }
}
