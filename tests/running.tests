// Histories that are added to, trimmed and resumed, against their whole logs.
import cuts { Carried, Cut, Entry, History }
import random
import ./model
import ./samples { added_since, random_entries, random_flags, random_run }

fn resumed(history: History, edit rng: random.Rng) -> History {
  var carried = copy history.carried
  rng.shuffle(edit carried)
  History.resume(history.start, carried, history.logs)
}

fn expect_kept(history: History, logs: [List<Entry>], start: Cut) {
  expect history.start == start and history.ends() == logs.map(log => log.size)
  expect history.logs == List.filled_by(logs.size, process => copy logs[process][start[process]..])
  expect history.carried
    == model.in_flight(logs, start).map(message => Carried { id: message.id, send: message.send })

  whole = History.new(logs)
  expect history.rollback_line() == whole.rollback_line()
  expect history.useless_checkpoints()
    == whole.useless_checkpoints().filter(event => event.index >= start[event.process])
}

fn expect_cuts(history: History, logs: [List<Entry>], seed: Int) {
  for cut in model.all_cuts(logs) {
    if model.is_no_later(history.start, cut) {
      expect history.is_consistent(cut) == model.is_consistent(logs, cut)
      expect history.in_flight(cut) == model.in_flight(logs, cut)
    } else {
      expect history.in_flight(cut) fails :before_the_start(_, _)
    }
  }

  flags = random_flags(seed, logs)
  choices = model.choices(logs, (process, position) => {
    position >= history.start[process] and flags[process][position]
  })

  expect history.earliest_cut((process, position) => flags[process][position])
    == choices.min_by(cut => cut.sum())
  expect history.latest_cut((process, position) => flags[process][position])
    == choices.max_by(cut => cut.sum())
}

// These logs are too long for the model to try every cut, so it only does the counting.
fn start_after_trim(logs: [List<Entry>], start: Cut, spares: Size) -> Cut {
  whole = History.new(logs)
  counted = model.counted_back(logs, start, whole.rollback_line(), logs.map(_ => spares))
  if model.is_consistent(logs, counted) { return counted }
  whole.latest_cut((process, position) => {
    position <= counted[process] and whole.can_restore(process, position)
  }) else panic("the beginning is consistent")
}

test "a long run keeps the answers of its whole logs" {
  spares: Size = each(0, 1, 3)
  var rng = random.new(1), carried = 0, useless = 0
  for seed in 0..60 {
    var earlier = random_run(seed, 2 + seed % 4, 0), history = History.new(earlier)
    var start = copy history.start
    for steps in 0..150 by 6 {
      logs = random_run(seed, 2 + seed % 4, steps)
      history.add(added_since(earlier, logs))
      if rng.chance(0.5) {
        history.trim(spares)
        start = start_after_trim(logs, start, spares)
      }

      if rng.chance(0.3) { history = resumed(history, edit rng) }
      expect_kept(history, logs, start)
      carried += history.carried.size
      useless += history.useless_checkpoints().size
      earlier = logs
    }
  }

  expect carried > 500 and useless > 100
}

test "every cut of a small run that was trimmed halfway gets the model's answers" {
  seed = each(0..100)
  earlier = random_run(seed, 1 + seed % 3, 10)
  logs = random_run(seed, 1 + seed % 3, 18)
  var history = History.new(earlier), rng = random.new(1)
  history.trim(each(0, 1))
  history.add(added_since(earlier, logs))
  expect_cuts(if seed % 2 == 0 { history } else { resumed(history, edit rng) }, logs, seed)
}

test "an id is free again exactly when its message is forgotten" {
  spares: Size = each(0, 1)
  var rng = random.new(1), reused = 0
  for _ in 0..200 {
    var history = History.new([]), logs = copy history.logs, start: Cut = []
    var seen = Set<Text>()
    for _ in 0..30 * (1 + spares) {  // With a spare, it takes longer for an id to be forgotten.
      more = random_entries(edit rng)
      grown = model.grown(logs, more)
      history.add(more) catch problem {
        expect not model.can_be_ordered(grown) and model.has_problem(grown, problem)
        expect_kept(history, logs, start)
        continue
      }

      expect model.can_be_ordered(grown)
      for message in model.messages(more) {
        if seen.has(message.id) { reused += 1 }
        seen.add(message.id)
      }

      start.grow_to(grown.size, 0)
      start = start_after_trim(grown, start, spares)
      logs = model.with_ids_forgotten(grown, start)
      history.trim(spares)
      if rng.chance(0.3) { history = resumed(history, edit rng) }
      expect_kept(history, logs, start)
    }
  }

  expect reused > 50
}
