// What the searches ask a caller's condition, as seen from inside that condition.
import cuts { History }
import ./samples { parse, random_flags, random_run }

// A condition has to be pure, so it can't keep its own list. A port's calls are recorded for it.
port Condition {
  holds(process: Size, position: Size) pure -> Bool
}

type Flags { flags: List<List<Bool>> }

Flags is Condition {
  fn holds(self, process: Size, position: Size) -> Bool { @flags[process][position] }
}

test "a condition is asked only about positions that exist, and once about each" {
  seed = each(0..150)
  logs = random_run(seed, 1 + seed % 5, seed % 60)
  history = History.new(logs)
  with Condition = Flags { flags: random_flags(seed, logs) } {
    _ = if each(true, false) {
      history.earliest_cut((process, position) => Condition.holds(process, position))
    } else {
      history.latest_cut((process, position) => Condition.holds(process, position))
    }

    asked = Condition.holds.calls.map(call => (call.args.process, call.args.position))
    expect not asked.is_empty() and Set.of(asked).size == asked.size
    expect asked.all(((process, position)) => position <= logs[process].size)
  }
}

test "a condition that never holds is asked about both ends of a log, and nothing beyond" {
  history = History.new(parse(". #"))
  with Condition = Flags { flags: [[false, false, false]] } {
    expect history.earliest_cut((process, position) => Condition.holds(process, position)) is none
    expect history.latest_cut((process, position) => Condition.holds(process, position)) is none
    expect Condition.holds.calls.map(call => call.args.position) == [0, 1, 2, 2, 1, 0]
  }
}

test "after a trim, a condition is asked about true positions, and none before the start" {
  var history = History.new(parse(". # . ."))
  history.trim()
  with Condition = Flags { flags: [[true, true, false, false, false]] } {
    expect history.earliest_cut((process, position) => Condition.holds(process, position)) is none
    expect history.latest_cut((process, position) => Condition.holds(process, position)) is none
    expect Condition.holds.calls.map(call => call.args.position) == [2, 3, 4, 4, 3, 2]
  }
}
