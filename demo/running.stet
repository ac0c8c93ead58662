import cuts { Carried, Cut, Entry, History }
import io
import json { Json }

const processes = 2

// What it takes to deliver a message. A history only knows its id.
data Letter { to: Size, text: Text }

// These stand for your own logs, one for each process. A line that sends a message has its letter.
data Line { entry: Entry, letter: Letter? = none }
data Journal is Json { from: Size = 0, lines: List<Line> = [] }

fn read_journal(process: Size) -> Journal {
  path: Path = "log-{process}.json"
  if io.exists(path) { json.decode<Journal>(io.read(path)) } else { Journal {} }
}

fn write_journal(process: Size, journal: Journal) {
  io.save("log-{process}.json", json.encode(journal))
}

fn log(process: Size, lines: [Line]) {
  var journal = read_journal(process)
  journal.lines.extend(lines)
  write_journal(process, journal)
}

// Deletes every line. Each log goes on from its position in the cut.
fn restart_journals(cut: Cut) {
  for process, from in cut { write_journal(process, Journal { from }) }
}

data Saved is Json {
  start: Cut,
  carried: List<Carried>,
  logs: List<List<Entry>>,
  letters: Map<Text, Letter> = Map(),
}

// A rollback may have to deliver any message that's carried or sent from the start on, so their
// letters are saved too. The others are never needed again.
fn save(history: History, take letters: Map<Text, Letter>) {
  var needed = Set.of(history.carried.map(message => message.id))
  for entries in history.logs {
    for entry in entries {
      if entry is :send(id) { needed.add(id) }
    }
  }

  letters.retain((id, _) => needed.has(id))
  saved = Saved { start: history.start, carried: history.carried, logs: history.logs, letters }
  io.save("history.json", json.encode(saved))
}

// Returns what was saved and what's been logged since, with the letters by their ids.
fn load() -> (History, Map<Text, Letter>) {
  var history = History.new([]), letters = Map<Text, Letter>()
  if io.exists("history.json") {
    saved = json.decode<Saved>(io.read("history.json"))
    history = History.resume(saved.start, saved.carried, saved.logs)
    letters = saved.letters
  }

  // A crash may have left lines that are in the save too. Those are skipped.
  journals = List.filled_by(processes, process => read_journal(process))
  lists = journals.map(journal => journal.lines.map(line => line.entry))
  history.add_from(journals.map(journal => journal.from), lists)
  for line in journals.flat_map(journal => journal.lines) {
    if line.entry is :send(id) and line.letter is some(letter) { letters[id] = letter }
  }

  (history, letters)
}

// Run this from time to time, and less often while the start isn't moving.
fn cycle(spares: Size) {
  var (history, letters) = load()
  history.trim(spares)
  save(history, letters)
  restart_journals(history.ends())
}

data Recovery { cut: Cut, to_deliver: List<(Text, Letter)> }
data NoCheckpointsLeft {}
data NoLetter { id: Text }

// `restore(process, position)` loads that checkpoint, or returns false if it's damaged. Position 0
// means starting over.
fn recover(restore: fn(Size, Size) -> Bool fails io.Error) -> Recovery {
  (crashed, letters) = load()
  cut = restore_latest(crashed, restore)
  to_deliver = crashed.in_flight(cut).map(message => {
    (message.id, letters.get(message.id) else fail NoLetter { id: message.id })
  })

  // The entries after the cut never happened. The start stays, and so do the spares.
  logs = List.filled_by(cut.size, process => {
    copy crashed.logs[process][..cut[process] - crashed.start[process]]
  })

  // The logs go before the rollback is saved, or a crash would bring the undone entries back. So
  // they have to be saved first, or a crash would lose the others.
  save(crashed, copy letters)
  restart_journals(cut)
  save(History.resume(crashed.start, crashed.carried, logs), letters)
  Recovery { cut, to_deliver }
}

// Restores the latest consistent set of checkpoints that all load, and returns it.
fn restore_latest(history: History, restore: fn(Size, Size) -> Bool fails io.Error) -> Cut {
  var damaged = Set<(Size, Size)>()
  loop {
    cut = history.latest_cut((process, position) => {
      history.can_restore(process, position) and not damaged.has((process, position))
    }) else fail NoCheckpointsLeft {}

    known = damaged.size
    for process, position in cut {
      if not restore(process, position) { damaged.add((process, position)) }
    }

    if damaged.size == known { return cut }
  }
}

fn send(id: Str, to: Size, text: Str) -> Line {
  Line { entry: :send(id), letter: Letter { to, text } }
}

fn main() {
  log(0, [send("a", 1, "hi"), send("b", 1, "hello"), Line { entry: :checkpoint }])
  log(1, [Line { entry: :receive("a") }, Line { entry: :checkpoint }])
  log(1, [send("c", 0, "how are you?"), Line { entry: :receive("b") }])
  log(0, [Line { entry: :receive("c") }, Line { entry: :checkpoint }])
  cycle(spares: 0)
  log(0, [send("d", 1, "fine")])
  log(1, [Line { entry: :receive("d") }])

  // After a crash, recover and then deliver the letters. Here every checkpoint loads.
  recovery = recover((_, _) => true)
  Console.print("{recovery.cut}")  // [3, 2]
  for (id, letter) in recovery.to_deliver {
    Console.print("{id} says {letter.text} to {letter.to}")  // b says hello to 1
  }
}
