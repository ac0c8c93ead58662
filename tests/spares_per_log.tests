// Trims with a number of spares for each log.
import cuts { History }
import ./samples { parse }

// One number has to do for every log.
fn keep(edit history: History, spares: [Size]) { history.trim(spares.max() else 0) }

test "a finished process that has no spares holds nobody back" {
  var history = History.new(parse("?go | | # # # !go #"))
  for round in 0..100 {
    history.add(parse("!m{round} # | ?m{round} #"))
    keep(edit history, [1, 1, 0])
  }

  expect history.start == [199, 198, 5] and history.carried == []
  expect history.logs == parse("!m99 # | ?m99 # |")
}
