import cuts { Cut, History }
import ./model
import ./samples { at, parse, random_flags, random_run }

test "the model follows causes through other processes, and no further" {
  logs = parse("?b . | ?a !b . | . !a . | .")
  expect model.causes(logs, at(0, 0)) == Set.of([at(1, 0), at(1, 1), at(2, 0), at(2, 1)])
}

test "no returned cut has an event without all its causes" {
  seed = each(0..60)
  logs = random_run(seed, 2 + seed % 6, 60)
  flags = random_flags(seed, logs)
  history = History.new(logs)
  var returned: List<Cut> = [history.rollback_line()]
  if history.earliest_cut((process, position) => flags[process][position]) is some(cut) {
    returned.push(cut)
  }

  if history.latest_cut((process, position) => flags[process][position]) is some(cut) {
    returned.push(cut)
  }

  for cut in returned {
    inside = model.events_inside(logs, cut)
    expect inside.all(event => inside.has_all(model.causes(logs, event)))
  }
}

test "the earliest cut with an event in it has that event's causes, and nothing else" {
  seed = each(0..40)
  logs = random_run(seed, 2 + seed % 6, 60)
  history = History.new(logs)
  for event in model.events(logs) {
    cut = history.earliest_cut((process, position) => {
      process != event.process or position > event.index
    }) else panic("the whole history is such a cut")

    expect model.events_inside(logs, cut) == model.causes(logs, event).union(Set.of([event]))
  }
}

test "the latest cut without an event lacks that event's effects, and nothing else" {
  seed = each(0..40)
  logs = random_run(seed, 2 + seed % 6, 30)
  history = History.new(logs)
  events = model.events(logs)
  for lost in events {
    cut = history.latest_cut((process, position) => {
      process != lost.process or position <= lost.index
    }) else panic("the empty cut is such a cut")

    unaffected = events.filter(event => event != lost and not model.causes(logs, event).has(lost))
    expect model.events_inside(logs, cut) == Set.of(unaffected)
  }
}
