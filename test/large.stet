// Runs histories of millions of entries, in the shapes that would make a search recurse deeply or
// take quadratic time. It prints how long each call takes, and fails if an answer is wrong.
import cuts { Entry, History }
import random

const size = 500_000

data WrongAnswer { question: Text }

fn confirm<E>(question: Str, is_right: fn() -> Bool fails E) {
  start = Clock.monotonic()
  if not is_right() { fail WrongAnswer { question } }
  Console.print("  {question}: {(Clock.monotonic() - start).ms()} ms")
}

fn load(name: Str, take logs: List<List<Entry>>) -> History {
  Console.print("{name}, with {logs.sum(log => log.size).with_commas()} entries")
  start = Clock.monotonic()
  history = History.new(logs)
  Console.print("  new: {(Clock.monotonic() - start).ms()} ms")
  history
}

// Each checkpoint of two processes is between a receive and a send that the other can't separate.
fn domino_logs() -> (List<Entry>, List<Entry>) {
  var asker = List<Entry>(), server = List<Entry>()
  for round in 0..size {
    asker.append([:send("ask {round}"), :receive("reply {round}"), :checkpoint])
    server.append([:receive("ask {round}"), :checkpoint, :send("reply {round}")])
  }

  (asker, server)
}

fn dominoes() {
  (asker, server) = domino_logs()
  history = load("dominoes", [asker, server])
  confirm("rollback_line", () => history.rollback_line() == [0, 0])
  confirm("useless_checkpoints", () => history.useless_checkpoints().size == 2 * size - 1)
}

// Only the last checkpoints are consistent, so a spare takes the start back through all the others.
fn spare_dominoes() {
  (asker, server) = domino_logs()
  var history = load("dominoes and a line", [asker, server + [Entry.checkpoint]])
  for spares in [1, Size.largest()] {
    confirm("trim with {spares.with_noun("spare", "spares")}", () => {
      history.trim(spares)
      history.start == [0, 0] and history.rollback_line() == history.ends()
    })
  }

  confirm("trim_within", () => {
    history.trim_within([3 * size - 1, 3 * size])
    history.start == [0, 0]
  })
}

// Each process waits for the next, and the last waits for the first if the ring is closed.
fn relay_logs(is_closed: Bool) -> List<List<Entry>> {
  List.filled_by(size, process => {
    if process == size - 1 and not is_closed { return [:send("{process}")] }
    [:receive("{(process + 1) % size}"), :send("{process}"), :checkpoint]
  })
}

fn relay() {
  history = load("a relay", relay_logs(false))
  confirm("rollback_line", () => history.rollback_line().all(position => position == 0))
  confirm("useless_checkpoints", () => history.useless_checkpoints().is_empty())
  confirm("earliest_cut", () => {
    cut = history.earliest_cut((process, position) => process > 0 or position > 0) else return false
    cut.sum() == 2 * size - 2
  })

  ring = relay_logs(true)
  confirm("new, with a loop through every process", () => {
    _ = History.new(ring) catch :causal_loop(messages) { return messages.size == size }
    false
  })
}

// A thousand processes send at random, and all take a checkpoint at the same moment halfway.
fn chatter() {
  var rng = random.new(1), logs = List.filled(1000, List<Entry>()), unread = List<Text>()
  var halfway = List<Size>(), unread_halfway = 0
  for step in 0..4 * size {
    if step == 2 * size {
      for edit log in logs { log.push(:checkpoint) }
      halfway = logs.map(log => log.size)
      unread_halfway = unread.size
    }

    edit log = logs[rng.below(1000)]
    if rng.chance(0.1) { log.push(:checkpoint) }
    if unread.is_empty() or rng.chance(0.5) {
      log.push(:send("{step}"))
      unread.push("{step}")
    } else {
      log.push(:receive(unread.swap_remove(rng.below(unread.size))))
    }
  }

  history = load("chatter", logs)
  confirm("is_consistent", () => history.is_consistent(halfway))
  confirm("in_flight", () => history.in_flight(halfway).size == unread_halfway)
  confirm("earliest_cut", () => {
    history.earliest_cut((process, position) => halfway.get(process) == position) == halfway
  })

  confirm("rollback_line", () => {
    line = history.rollback_line()
    List.filled_by(1000, process => line[process] >= halfway[process]).all(is_kept => is_kept)
  })

  confirm("useless_checkpoints", () => {
    useless = history.useless_checkpoints()
    not useless.is_empty() and useless.all(event => event.index + 1 != halfway[event.process])
  })
}

// One message and two checkpoints are added at a time.
fn keep_running(trims: Bool, spares: Size = 0) -> History {
  var history = History.new([[], []])
  for round in 0..size {
    history.add([[:send("m{round}"), :checkpoint], [:receive("m{round}"), :checkpoint]])
    if trims { history.trim(spares) }
  }

  history
}

fn running() {
  Console.print("a running history, with {size.with_commas()} additions")
  confirm("add and trim", () => {
    history = keep_running(true)
    history.rollback_line() == [2 * size, 2 * size]
      and history.logs.all(log => log.is_empty())
      and history.carried.is_empty()
  })

  confirm("add and trim with 3 spares", () => {
    history = keep_running(true, spares: 3)
    history.start == [999_994, 999_994] and history.logs.all(log => log.size == 6)
  })

  var history = History.new([])
  confirm("add", () => {
    history = keep_running(false)
    history.rollback_line() == [2 * size, 2 * size]
  })

  confirm("add, refused", () => {
    var refused = 0
    for _ in 0..size {
      history.add([[:receive("x"), :send("x")]]) catch :causal_loop(_) { refused += 1 }
    }

    refused == size
  })

  confirm("trim", () => {
    history.trim()
    history.start == [2 * size, 2 * size]
  })
}

// The whole logs are given again, after half of them were added and trimmed away.
fn overlap() {
  sends =
    List.filled_by(2 * size, at => if at % 2 == 0 { Entry.send("m{at}") } else { :checkpoint })
  receives = sends.map(entry => if entry is :send(id) { Entry.receive(id) } else { entry })
  var history = load("an overlap", [copy sends[..size], copy receives[..size]])
  history.trim()
  for what in ["half known", "all known"] {
    confirm("add_from, {what}", () => {
      history.add_from([0, 0], [copy sends, copy receives])
      history.start == [size, size] and history.rollback_line() == [2 * size, 2 * size]
    })
  }
}

// Process 2 starts the others, and is then done.
fn one_finished() {
  Console.print("a finished process, and {size.with_commas()} additions")
  starter: List<Entry> = [:checkpoint, :checkpoint, :checkpoint, :send("go"), :checkpoint]
  var history = History.new([[:receive("go")], [], starter])
  confirm("add and trim_per_log", () => {
    for round in 0..size {
      history.add([[:send("m{round}"), :checkpoint], [:receive("m{round}"), :checkpoint]])
      history.trim_per_log([1, 1, 0])
    }

    last = "m{size - 1}"
    history.start == [999_999, 999_998, 5]
      and history.logs == [[:send(last), :checkpoint], [:receive(last), :checkpoint], []]
      and history.carried.is_empty()
  })
}

// Many processes have three checkpoints each.
fn crowd() {
  var history = load("a crowd", List.filled(size, List.filled(3, Entry.checkpoint)))
  confirm("trim with 1 spare", () => {
    history.trim(1)
    history.start.all(position => position == 2)
  })
}

// Every message is carried, and then they're received one at a time.
fn backlog() {
  var history =
    load("a backlog", [List.filled_by(size, at => Entry.send("m{at}")) + [Entry.checkpoint], []])
  confirm("trim", () => {
    history.trim()
    history.carried.size == size
  })

  confirm("resume", () => {
    history = History.resume(copy history.start, history.carried.reversed(), copy history.logs)
    history.in_flight(history.start).size == size
  })

  confirm("add", () => {
    for at in 0..size { history.add([[], [:receive("m{at}")]]) }
    history.in_flight(history.ends()).is_empty()
  })
}

fn main() {
  dominoes()
  spare_dominoes()
  relay()
  chatter()
  running()
  overlap()
  one_finished()
  crowd()
  backlog()
}
