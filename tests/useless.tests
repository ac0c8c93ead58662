import cuts { Cut, Entry, Event, History }
import ./model
import ./samples { at, parse, random_run, small_run }

fn useless(text: Str) -> List<Event> { History.new(parse(text)).useless_checkpoints() }

test "a checkpoint between a request and its reply is useless if the asker took none" {
  expect useless("!ask ?reply | ?ask # !reply") == [at(1, 1)]
  expect useless("!ask # ?reply | ?ask # !reply") == []
}

test "the messages needn't cause each other" {
  // Process 2 sends c before it receives b, but it can't stop between the two.
  expect useless("?c # !a | ?a !b | !c ?b") == [at(0, 1)]
  expect useless("?c # !a | !b ?a | !c ?b") == [at(0, 1)]
  expect useless("?c # !a | !b # ?a | !c ?b") == []
}

test "each of several checkpoints in a row is listed" {
  expect useless("!a ?b | # ?a # # . # !b #") == [at(1, 2), at(1, 3), at(1, 5)]
}

test "a checkpoint isn't useless if it only lacks one that could still be taken" {
  expect useless("!a | ?a #") == []
  expect History.new(parse("!a | ?a #")).rollback_line() == [0, 0]
}

test "a checkpoint can become useless if another process receives before its next checkpoint" {
  expect useless("!ask | ?ask # !reply") == []
  expect useless("!ask # ?reply | ?ask # !reply #") == []
  expect useless("!ask ?reply # | ?ask # !reply #") == [at(1, 1)]
}

test "a checkpoint isn't useless just because there's a later one to roll back to" {
  expect useless("# !a # | # ?a #") == []
}

test "logs with no checkpoints have no useless ones" {
  expect useless(each("", "|", "!a ?b | ?a !b")) == []
  expect History.new([]).useless_checkpoints() == []
}

test "small runs get the model's answer" {
  var found = 0
  for seed in 0..1500 {
    // The smallest runs seldom have a useless checkpoint.
    logs = if seed < 1000 { small_run(seed) } else { random_run(seed, 2 + seed % 3, 36) }
    expected = model.useless_checkpoints(logs)
    expect History.new(logs).useless_checkpoints() == expected
    found += expected.size
  }

  expect found > 100
}

test "in larger runs, a checkpoint is useless when a search through it finds nothing" {
  seed = each(0..60)
  logs = random_run(seed, 2 + seed % 20, 300)
  history = History.new(logs)
  expected = model.events(logs).filter(event => {
    logs[event.process][event.index] is :checkpoint
      and history.earliest_cut((process, position) => {
        if process == event.process { return position == event.index + 1 }
        position == logs[process].size or history.can_restore(process, position)
      }) is none
  })

  expect history.useless_checkpoints() == expected
}

// The harm would be deleting a checkpoint that a later crash needs.
test "a useless checkpoint is in no rollback line and stays useless, however the run goes on" {
  seed = each(0..40)
  var known = List<Event>()
  for steps in 0..120 {
    // With the same seed, each run is the one before it and one more step.
    history = History.new(random_run(seed, 2 + seed % 4, steps))
    line = history.rollback_line()
    now = history.useless_checkpoints()
    expect known.all(event => now.has(event) and line[event.process] != event.index + 1)
    known = now
  }
}

test "deleting useless checkpoints as a run goes on never changes its rollback line" {
  var deleted_in_all = 0
  for seed in 0..30 {
    var deleted = List<Event>()
    for steps in 0..100 {
      logs = random_run(seed, 2 + seed % 4, steps)
      var kept = copy logs
      for event in deleted { kept[event.process][event.index] = :local }

      // The next ones to delete are found in logs that have already lost the earlier ones.
      history = History.new(kept)
      expect history.rollback_line() == History.new(logs).rollback_line()
      deleted.append(history.useless_checkpoints())
    }

    deleted_in_all += deleted.size
  }

  expect deleted_in_all > 30
}

fn without(logs: [List<Entry>], deleted: [Event]) -> List<List<Entry>> {
  var kept = List.filled(logs.size, List<Entry>())
  for event in model.events(logs) {
    if not deleted.has(event) { kept[event.process].push(logs[event.process][event.index]) }
  }

  kept
}

fn shifted(cut: Cut, deleted: [Event]) -> Cut {
  List.filled_by(cut.size, process => {
    cut[process] - deleted.count(event => event.process == process and event.index < cut[process])
  })
}

test "taking useless checkpoints out of the logs only shifts a later rollback line" {
  var deleted_in_all = 0
  for seed in 0..200 {
    deleted = History.new(random_run(seed, 2 + seed % 4, 60)).useless_checkpoints()
    for steps in 60..=100 by 10 {
      logs = random_run(seed, 2 + seed % 4, steps)
      expect History.new(without(logs, deleted)).rollback_line()
        == shifted(History.new(logs).rollback_line(), deleted)
    }

    deleted_in_all += deleted.size
  }

  expect deleted_in_all > 100
}
