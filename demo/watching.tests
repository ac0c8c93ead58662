import ../tests/samples { parse }

test "a moment is found though a trim came between its positions" {
  var history = History.new(parse(". # | #"))
  expect watch(edit history, 0, is_awaited) is none
  history.add(parse("| ."))
  expect watch(edit history, 0, is_awaited) == [1, 2]
  expect history.start == [0, 1]
}
