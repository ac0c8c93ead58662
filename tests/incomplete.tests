// Logs that have lost their start or their end, to a crash or to an edit by hand. None is trimmed.
import cuts { Entry, History }
import ./samples { at, parse, random_run }

test "a message whose receive was deleted by hand can't be told from a lost one" {
  expect History.new(parse("!a # | # ?a #")).in_flight([2, 3]) == []
  expect History.new(parse("!a # | #")).in_flight([2, 1]).map(message => message.id) == ["a"]
}

test "logs are refused if a crash lost a send that was received" {
  expect History.new(parse("# | # ?a #")) fails :never_sent("a", at(1, 1))
}

test "adding the sends that a crash lost gives the rollback line of the whole logs" {
  var added = 0
  for seed in 0..200 {
    whole = random_run(seed, 2 + seed % 4, 60)
    crashed = seed % whole.size
    saved = (whole[crashed].find_last_where(entry => entry is :checkpoint) else -1) + 1
    var logs = copy whole
    logs[crashed].truncate(saved)

    // The sends are added in whatever order the refusals name them.
    while missing_send(logs) is some(send) {
      logs[crashed].push(send)
      added += 1
    }

    expect History.new(logs).rollback_line() == History.new(whole).rollback_line()
  }

  expect added > 100
}

fn missing_send(logs: List<List<Entry>>) -> Entry? {
  _ = History.new(logs) catch :never_sent(id, _) { return :send(id) }
  none
}
