// README.md's cycle and recovery. test/importer.sh checks that it shows running.stet.
import system { FakeDisk }
import ../tests/samples { parse }

with Fs, Disk, FileInfo, FileControl = FakeDisk.new()

const hello = Letter { to: 1, text: "hello" }

fn letter_for(id: Str, sender: Size) -> Letter {
  if id == "b" { hello } else { Letter { to: 1 - sender, text: "the text of {id}" } }
}

fn log_entries(logs: [List<Entry>]) {
  for process, entries in logs {
    log(process, entries.map(entry => {
      Line { entry, letter: if entry is :send(id) { letter_for(id, process) } else { none } }
    }))
  }
}

fn saved() -> Saved { json.decode<Saved>(io.read("history.json")) }

test "a recovery undoes the entries after the line, and the run goes on from there" {
  log_entries(parse("!a !b # ?c # !d | ?a # !c ?b ?d"))
  expect recover() == Recovery { cut: [3, 2], to_deliver: [("b", hello)] }
  log_entries(parse("| ?b #"))
  cycle(0)
  expect saved().start == [3, 4] and saved().carried == []
  expect recover() == Recovery { cut: [3, 4], to_deliver: [] }
}

fn is_on_disk(text: Str) -> Bool { Fs.files.any((_, contents) => contents.contains(text)) }

test "a message is delivered after the log that sent it was deleted" {
  log_entries(parse("!a !b # | ?a #"))
  log_entries(parse("?c # | !c ?b"))
  cycle(0)
  expect read_journal(0).lines == [] and read_journal(1).lines == []
  expect not is_on_disk("the text of a") and is_on_disk("hello") and is_on_disk("the text of c")

  log_entries(parse("!d | ?d"))
  expect recover() == Recovery { cut: [3, 2], to_deliver: [("b", hello)] }
}
