// README.md's cycle and recovery. test/importer.sh checks that it shows running.stet.
import system { FakeDisk }
import ../tests/samples { parse }

with Fs, Disk, FileInfo, FileControl = FakeDisk.new()

const hello = Letter { to: 1, text: "hello" }

fn letter_for(id: Str, sender: Size) -> Letter {
  if id == "b" { hello } else { Letter { to: 1 - sender, text: "the text of {id}" } }
}

fn log_entries(logs: [List<Entry>]) {
  for process, entries in logs {
    log(process, entries.map(entry => {
      Line { entry, letter: if entry is :send(id) { letter_for(id, process) } else { none } }
    }))
  }
}

fn saved() -> Saved { json.decode<Saved>(io.read("history.json")) }

test "a recovery undoes the entries after the line, and the run goes on from there" {
  log_entries(parse("!a !b # ?c # !d | ?a # !c ?b ?d"))
  expect recover() == Recovery { cut: [3, 2], to_deliver: [("b", hello)] }
  log_entries(parse("| ?b #"))
  cycle(0)
  expect saved().start == [3, 4] and saved().carried == []
  expect recover() == Recovery { cut: [3, 4], to_deliver: [] }
}
