import cuts { Carried, Cut, History }
import ./drawn_trims { Request, check_drawn_trims }
import ./model
import ./samples { at, parse, random_run, three_rounds }

fn trimmed(text: Str, spares: Size) -> History {
  var history = History.new(parse(text))
  history.trim(spares)
  history
}

fn line_without(history: History, damaged: (Size, Size)) -> Cut? {
  history.latest_cut((process, position) => {
    history.can_restore(process, position) and (process, position) != damaged
  })
}

test "a spare is there to fall back on" {
  history = trimmed(three_rounds, 1)
  expect history.start == [4, 4] and history.logs == parse("!c # | ?c #") and history.carried == []
  expect history.rollback_line() == [6, 6]
  expect history.can_restore(0, 4) and history.can_restore(0, 6) and not history.can_restore(0, 2)
  expect line_without(history, (0, 6)) == [4, 4]
}

test "each spare keeps one more checkpoint, until every entry is kept" {
  expect trimmed(three_rounds, 0).start == [6, 6]
  expect trimmed(three_rounds, 2).start == [2, 2]
  history = trimmed(three_rounds, each(3, Size.largest()))
  expect history.start == [0, 0] and history.logs == parse(three_rounds)
}

test "a start never moves back, and the number of spares isn't remembered" {
  var history = trimmed(three_rounds, 1)
  for spares in 1..=2 {
    history.trim(spares)
    expect history.start == [4, 4] and history.logs == parse("!c # | ?c #")
    expect history.carried == []
  }

  history.trim()
  expect history.start == [6, 6]
}

test "what's carried is in flight across the new start, and not across the line" {
  var history = trimmed("!a # !b # | # ?a ?b #", 1)
  expect history.start == [2, 1] and history.logs == parse("!b # | ?a ?b #")
  expect history.carried == [Carried { id: "a", send: at(0, 0) }]
  expect history.add(parse("!a |")) fails :sent_twice("a", at(0, 0), at(0, 4))
  expect History.resume(history.start, history.carried, history.logs).rollback_line() == [4, 4]
}

test "spares are counted back from the line, and not from the end of the log" {
  history = trimmed("# . # ?x # | # . # !x", 1)
  expect history.rollback_line() == [3, 3] and history.start == [1, 1]
}

test "a log with too few checkpoints keeps its start" {
  expect trimmed("# # # | # |", 2).start == [1, 0, 0]
  var nobody = History.new([])
  nobody.trim(1)
  expect nobody.start == []
}

test "spares are counted at the largest positions" {
  last = Size.largest()
  var history = History.resume([last - 3, last], [], parse("# # # |"))
  history.trim(last)
  expect history.start == [last - 3, last]
  history.trim(1)
  expect history.start == [last - 1, last]
}

test "if the spares include a receive and not its send, the start is before that receive" {
  var history = trimmed("# !a # | ?a # #", 1)
  expect history.start == [1, 0] and history.logs == parse("!a # | ?a # #")
  expect history.can_restore(0, 1) and history.can_restore(1, 2)
  expect not history.is_consistent([1, 2]) and history.in_flight([3, 3]) == []
  expect history.add(parse("| ?a")) fails :received_twice("a", at(1, 0), at(1, 3))
  expect line_without(history, (0, 3)) == [1, 0]
}

test "going back in one log can take others back too, but no further than it has to" {
  history = trimmed("# # !a # | # ?a !b # # | # # ?b # # | # # #", 1)
  expect history.start == [2, 1, 2, 2]
}

test "a process that stops taking checkpoints holds back those that heard from it" {
  var history = trimmed("!a # | ?a # # # #", 1)
  expect history.start == [0, 0]
  history.add(parse("#"))
  history.trim(1)
  expect history.start == [2, 4]
}

test "a useless checkpoint counts as a spare" {
  history = trimmed("# # ?a # !b # | !a ?b #", 1)
  expect history.useless_checkpoints() == [at(0, 3)] and history.can_restore(0, 4)
  expect history.start == [2, 0]
}

test "each trim starts at the counted checkpoints, or else at the latest consistent ones before them" {
  checked = check_drawn_trims((edit history, edit rng) => {
    spares = rng.below(4)
    history.trim(spares)
    Request { spares: history.logs.map(_ => spares) }
  })

  expect checked.count(trim => trim.request.spares[0] > 0 and trim.counted != trim.old_start) > 100
  expect checked.count(trim => not trim.is_counted_consistent) > 10
}

test "with a spare, a damaged checkpoint on the line costs no more than if nothing were trimmed" {
  seed = each(0..150)
  logs = random_run(seed, 2 + seed % 2, 20)
  var history = History.new(logs)
  history.trim(1)
  for damaged, lost in history.rollback_line() {
    expect line_without(history, (damaged, lost))
      == model.latest_recovery(logs, (process, position) => process != damaged or position != lost)
  }
}
