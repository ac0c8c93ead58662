// trimming.tests also runs its cases on a resumed history.
import bytes { Bytes }
import cuts { Carried, Cut, Entry, History, Message }
import ./samples { at, parse }

fn from(id: Str, process: Size, index: Size) -> Carried { Carried { id, send: at(process, index) } }

fn refusal(start: Cut, carried: List<Carried>, text: Str) -> Text {
  _ = History.resume(start, carried, parse(text)) catch problem { return "{problem}" }
  "accepted"
}

test "just after a rollback, a carried message can be received once" {
  var history = History.resume([3, 2], [from("b", 0, 1)], parse("|"))
  expect history.rollback_line() == [3, 2]
  expect history.in_flight([3, 2]) == [Message { id: "b", send: at(0, 1), receive: none }]
  history.add(parse("| ?b"))
  expect history.add(parse("| ?b")) fails :received_twice("b", at(1, 2), at(1, 3))
}

test "carried messages are put in the order of their sends" {
  history = History.resume([3, 2], [from("a", 1, 0), from("b", 0, 2), from("c", 0, 0)], parse("|"))
  expect history.carried == [from("c", 0, 0), from("b", 0, 2), from("a", 1, 0)]
}

test "the start needs one position for each log" {
  expect History.resume([3], [], parse("|")) fails :wrong_size(1, 2)
  expect refusal([3], [from("b", 5, 5)], "?x |") == "the start has 1 position for 2 logs"
  expect refusal([3, 2], [], ".") == "the start has 2 positions for 1 log"
  expect History.resume([], [], []).rollback_line() == []
}

test "a carried send has to be inside the start" {
  message = each(from("b", 0, 3), from("b", 2, 0), from("b", Size.largest(), Size.largest()))
  expect History.resume([3, 2], [message], parse("?c # | !c ?b")) fails :not_inside(message)
  expect refusal([3, 2], [from("b", 0, 3)], "?x |")
    == "message b is carried from entry 3 of log 0, which isn't inside the start"
}

test "carried messages can't share an id or a send" {
  expect refusal([3, 2], [from("b", 1, 0), from("c", 0, 0), from("b", 0, 1)], "|")
    == "message b is carried twice, from entry 0 of log 1 and from entry 1 of log 0"
  expect refusal([3, 2], [from("b", 0, 1), from("c", 0, 0), from("a", 0, 1)], "|")
    == "messages b and a are both carried from entry 1 of log 0"
  expect History.resume([3], [from("b", 0, 1), from("b", 0, 1)], [[]]) fails :same_id(
    "b",
    at(0, 1),
    at(0, 1),
  )
}

test "the entries have to be possible after the start" {
  carried: List<Carried> = [from("b", 0, 1)]
  expect History.resume([3, 2], carried, parse("| !b")) fails :sent_twice("b", at(0, 1), at(1, 2))
  expect History.resume([3, 2], carried, parse("| ?a")) fails :never_sent("a", at(1, 2))
  expect History.resume([3, 2], carried, parse("?b | ?b")) fails :received_twice(
    "b",
    at(0, 3),
    at(1, 2),
  )
  expect History.resume([3, 2], carried, parse("?b ?x !x |")) fails :causal_loop([
    Message { id: "x", send: at(0, 5), receive: at(0, 4) },
  ])
}

test "a log may end at the largest position, and no further" {
  last = Size.largest()
  var history = History.resume([last - 3, last], [from("a", 1, last - 1)], parse("?a !b |"))
  expect history.add(parse("# #")) fails :too_long(0)
  expect history.add(parse("# | . | .")) fails :too_long(1)
  history.add(parse("#"))
  expect history.rollback_line() == [last, last] and history.useless_checkpoints() == []
  expect history.earliest_cut((_, position) => position == last) == [last, last]
  expect history.is_consistent([last, last]) and not history.can_restore(last, last)
  history.trim()
  expect history.carried == [from("b", 0, last - 2)]
  expect refusal([last], [], ".") == "log 0 would end past position 72057594037927936"
}

data Saved is Bytes { start: Cut, carried: List<Carried>, logs: List<List<Entry>> }

test "carried and kept messages are listed log by log, before and after a save as bytes" {
  var history = History.new(parse("!a # !c ?d | !b # !d ?a"))
  history.trim()
  if each(false, true) {
    stored =
      bytes.encode(Saved { start: history.start, carried: history.carried, logs: history.logs })
    saved = bytes.try_decode<Saved>(stored) else panic("what was saved can be read")
    history = History.resume(saved.start, saved.carried, saved.logs)
  }

  expect not history.is_consistent([4, 2])
  expect history.in_flight([4, 2]).map(message => message.id) == ["a", "c", "b"]
  expect history.in_flight([4, 4]).map(message => message.id) == ["c", "b"]
}
