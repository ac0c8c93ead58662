import cuts { History, Message }
import random
import ./model
import ./samples { at, parse, random_run, small_run }

fn loop_in(text: Str) -> List<Text> {
  _ = History.new(parse(text)) catch :causal_loop(messages) {
    return messages.map(message => message.id)
  }

  []
}

test "two processes can't each answer the other" {
  logs = parse("?b !a | ?a !b")
  expect History.new(logs) fails :causal_loop([
    Message { id: "a", send: at(0, 1), receive: at(1, 0) },
    Message { id: "b", send: at(1, 1), receive: at(0, 0) },
  ])

  _ = History.new(logs) catch problem {
    expect "{problem}"
      == "messages form a causal loop: "
        + "a is sent at entry 1 of log 0 and received at entry 0 of log 1, and then "
        + "b is sent at entry 1 of log 1 and received at entry 0 of log 0, "
        + "which is before the first send"
  }
}

test "a process can't receive its own message before it sends it" {
  expect loop_in("?a . !a") == ["a"]
}

test "messages that only wait for a loop aren't shown as part of it" {
  expect loop_in("?x | !y ?c !a !x | ?y ?a !b | ?b !c") == ["a", "b", "c"]
}

test "a loop is only shown if the logs have no other problem" {
  expect History.new(parse("?a !a | ?b")) fails :never_sent("b", at(1, 0))
  expect History.new(parse("?a !a | !b !b")) fails :sent_twice("b", at(1, 0), at(1, 1))
}

test "a run that happened is accepted" {
  logs = small_run(each(0..200))
  expect History.new(logs).logs == logs
}

test "shuffled logs are refused exactly when they have a loop, and the loop is real" {
  var rng = random.new(1), refused = 0
  for seed in 0..1000 {
    var logs = random_run(seed, 1 + seed % 6, seed % 31)
    for edit log in logs { rng.shuffle(edit log) }
    _ = History.new(logs) catch :causal_loop(shown) {
      expect model.has_problem(logs, :causal_loop(shown)) and not model.can_be_ordered(logs)
      refused += 1
      continue
    }

    expect not model.has_loop(logs) and model.can_be_ordered(logs)
  }

  expect 200 < refused < 800  // Both answers came up often.
}

test "of all logs with a few entries, just those that can be put in one order are accepted" {
  // A bar starts the next log, and with only two ids, many are repeated or never sent.
  words: List<Text> = ["!a ", "?a ", "!b ", "?b ", "|"]
  var texts: List<Text> = [""], accepted = 0
  for _ in 0..6 {
    texts = texts.flat_map(text => words.map(word => text + word))
  }

  for text in texts {
    logs = parse(text)
    _ = History.new(logs) catch _ {
      expect not model.can_be_ordered(logs)
      continue
    }

    expect model.can_be_ordered(logs)
    accepted += 1
  }

  expect accepted > 100
}
