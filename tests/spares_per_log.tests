// Trims with a number of spares for each log.
import cuts { Cut, History }
import random
import ./model
import ./samples { added_since, parse, random_run }

// One number has to do for every log.
fn keep(edit history: History, spares: [Size]) { history.trim(spares.max() else 0) }

test "a finished process that has no spares holds nobody back" {
  var history = History.new(parse("?go | | # # # !go #"))
  for round in 0..100 {
    history.add(parse("!m{round} # | ?m{round} #"))
    keep(edit history, [1, 1, 0])
  }

  expect history.start == [199, 198, 5] and history.carried == []
  expect history.logs == parse("!m99 # | ?m99 # |")
}

test "each trim frees all that it can, given each log's own spares" {
  var rng = random.new(1), uneven = 0
  for seed in 0..150 {
    var earlier = random_run(seed, 2 + seed % 2, 0), history = History.new(earlier)
    for steps in [10, 16, 22] {
      logs = random_run(seed, 2 + seed % 2, steps)
      history.add(added_since(earlier, logs))
      spares: List<Size> = logs.map(_ => rng.below(3))
      line = model.latest_recovery(logs, (_, _) => true) else panic("there's always a line")
      counted = model.counted_back(logs, history.start, line, spares)
      if spares.min() != spares.max() and counted != history.start { uneven += 1 }

      keep(edit history, spares)
      expect history.start
        == model.latest_recovery(logs, (process, position) => position <= counted[process])
      expect history.in_flight(line) == model.in_flight(logs, line)
      earlier = logs
    }
  }

  expect uneven > 100
}
