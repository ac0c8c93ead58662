import cuts { BadCut, Carried, History, Message }
import ./samples { at, parse }

// Each test that uses this runs on the trimmed history, and on one that's resumed from plain data.
fn example() -> History {
  if each(true, false) {
    var history = History.new(parse("!a !b # | ?a #"))
    history.add(parse("?c # | !c ?b"))
    history.trim()
    return history
  }

  History.resume([3, 2], [Carried { id: "b", send: at(0, 1) }], parse("?c # | !c ?b"))
}

test "a trim keeps the entries after the rollback line, and carries what's in flight" {
  var history = example()
  if each(false, true) { history.trim() }  // Trimming again changes nothing.
  expect history.start == [3, 2] and history.ends() == [5, 4]
  expect history.logs == parse("?c # | !c ?b")
  expect history.carried == [Carried { id: "b", send: at(0, 1) }]
  expect history.rollback_line() == [3, 2]
  expect history.in_flight([5, 3]) == [Message { id: "b", send: at(0, 1), receive: at(1, 3) }]
  expect history.in_flight([5, 4]) == []
}

test "nothing before the start can be restored or asked about" {
  history = example()
  expect history.can_restore(1, 2) and not history.can_restore(1, 0)
  expect history.in_flight([3, 1]) fails :before_the_start(1, 2)
  expect history.is_consistent([3, 1]) fails :before_the_start(1, 2)
  expect "{BadCut.before_the_start(1, 2)}" == "the cut is before the start of log 1, which is at 2"
}

test "a cut is refused for its size, or else for the first log that it doesn't fit" {
  history = example()
  expect history.in_flight([0]) fails :wrong_size(1, 2)
  expect history.in_flight([0, 9]) fails :before_the_start(0, 3)
  expect history.in_flight([9, 0]) fails :past_the_end(0)
}

test "the earliest and latest cuts are chosen from the start on" {
  history = example()
  expect history.earliest_cut((_, _) => true) == [3, 2]
  expect history.earliest_cut((process, position) => process != 0 or position >= 4) == [4, 3]
  expect history.earliest_cut((process, position) => process != 0 or position == 1) is none
  expect history.latest_cut((process, position) => process != 0 or position == 1) is none
}

test "a carried id can't be sent again, and a forgotten one is a new message" {
  var history = example()
  expect history.add(parse("!b |")) fails :sent_twice("b", at(0, 1), at(0, 5))
  expect history.add(parse("| ?a")) fails :never_sent("a", at(1, 4))
  expect history.add(parse("# ?x !y | ?y !x | #")) fails :causal_loop([
    Message { id: "y", send: at(0, 7), receive: at(1, 4) },
    Message { id: "x", send: at(1, 5), receive: at(0, 6) },
  ])

  expect history.ends() == [5, 4]
  history.add(parse("!a !x | ?a"))
  expect history.ends() == [7, 5]
}

test "a process that joins starts at 0" {
  var history = example()
  history.add(parse("| # | #"))
  expect history.start == [3, 2, 0] and history.rollback_line() == [5, 5, 1]
  history.trim()
  expect history.start == [5, 5, 1] and history.logs == parse("| |") and history.carried == []
}

test "useless checkpoints keep their numbers" {
  var history = example()
  history.add(parse("!d ?e # | ?d # !e"))
  expect history.useless_checkpoints() == [at(0, 4), at(1, 5)]
  expect history.rollback_line() == [3, 2]
}

test "a message is carried through every trim until one passes its receive" {
  var history = History.new(parse("# | !b !a #"))
  history.trim()
  history.add(parse("!c # !d | ?a"))
  history.trim()
  expect history.carried.map(message => message.id) == ["c", "b", "a"]
  expect history.in_flight(history.ends()).map(message => message.id) == ["c", "d", "b"]
  history.add(parse("| #"))
  history.trim()
  expect history.carried.map(message => message.id) == ["c", "b"]
  expect history.add(parse("?a")) fails :never_sent("a", at(0, 4))
}
