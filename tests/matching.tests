import cuts { History }
import ./samples { at, parse }

fn refusal(text: Str) -> Text {
  _ = History.new(parse(text)) catch problem { return "{problem}" }
  "accepted"
}

test "logs are kept as they were given" {
  logs = parse(each("", "| |", ". # | #", "!a ?b | ?a !b", "?a | !a"))
  expect History.new(logs).logs == logs
}

test "whole logs start at 0, and end at their sizes" {
  history = History.new(parse("!a # | | ?a"))
  expect history.start == [0, 0, 0] and history.ends() == [2, 0, 1]
}

test "there may be no processes" { expect History.new([]).logs.is_empty() }

test "a message may be lost, overtaken or sent to its own sender" {
  expect refusal(each("!a |", "!a !b | ?b ?a", "!a ?a")) == "accepted"
}

test "an id can't be sent twice" {
  expect History.new(parse("!a . !a | ?a")) fails :sent_twice("a", at(0, 0), at(0, 2))
  expect refusal(". !a | !a")
    == "message a is sent twice, at entry 1 of log 0 and at entry 0 of log 1"
}

test "an id can't be received twice" {
  expect History.new(parse("!a | ?a ?a")) fails :received_twice("a", at(1, 0), at(1, 1))
  expect refusal("?a | !a | ?a")
    == "message a is received twice, at entry 0 of log 0 and at entry 0 of log 2"
}

test "a receive needs a send" {
  expect History.new(parse("!a | ?a ?b")) fails :never_sent("b", at(1, 1))
  expect refusal("!A | ?a") == "message a is received at entry 0 of log 1, but no log sends it"
}
