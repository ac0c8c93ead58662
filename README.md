# cuts
This package is for programs made of several processes that send each other messages, where each process keeps its own log and saves a checkpoint now and then. After a crash, they can't all just load their last checkpoints, since one may then remember a message that its sender has yet to send.

From the logs, the package works out which checkpoints to go back to, and which messages to deliver again. It also finds the checkpoints that can never be used, and the first moment when a condition of yours could have held in every process. It only gives the answers, so storing checkpoints and delivering messages are up to your program. Read its [known limits](#known-limits) before you rely on it.

## Finding where to roll back to
Make a project, and add the package to it:

```sh
stet new recovery tool empty
cd recovery
stet add PATH_TO_THIS_FOLDER local/cuts
```
Put this program in src/main.stet, and run it with `stet run`. It prints the four lines that are in its comments.

```stet
import local/cuts { History }

fn main() {
  history = History.new([
    [:send("ask"), :checkpoint, :receive("reply"), :send("thanks")],
    [:checkpoint, :receive("ask"), :send("reply"), :receive("thanks"), :checkpoint],
  ])

  line = history.rollback_line()
  Console.print("{line}")  // [2, 1]
  for message in history.in_flight(line) { Console.print(message.id) }  // ask

  // The first moment when process 1 had logged three entries.
  if history.earliest_cut((process, position) => process != 1 or position >= 3) is some(cut) {
    Console.print("{cut}")  // [1, 3]
  }

  // If only process 1 crashed, process 0 may also stay where it is.
  ends = history.ends()
  after_crash = history.latest_cut((process, position) => {
    history.can_restore(process, position) or (process == 0 and position == ends[0])
  })

  Console.print("{after_crash else []}")  // [4, 5]
}
```
Process 1 took its last checkpoint after it received "thanks", but process 0 has no checkpoint that remembers sending that. So process 1 goes back to its first checkpoint. The answer `[2, 1]` says to keep two entries of log 0 and one of log 1. At that point "ask" has been sent and not received, so it has to be delivered again.

demo/main.stet asks more questions, about a shop, a bank and a warehouse.

## Logs and cuts
A log is a list of `:local`, `:checkpoint`, `:send(id)` and `:receive(id)` entries. Processes are numbered from 0, in the order of their logs. An `Event` names one entry by its `process` and `index`. A `Message` has an `id`, the event that sent it, and the one that received it, if any did.

A **cut** has a position for each log, which is the number of its entries that are inside the cut. So a checkpoint at index 1 is restored by position 2. A cut is **consistent** if all that's received inside it is sent inside it. A message is **in flight** across a cut if it's sent inside the cut, and received after it or never.

A `History` holds the logs. Its **start** is the cut where they begin. That's 0 in every log, which means starting over, until you [trim it](#a-running-history). The **rollback line** is the latest consistent set of checkpoints. The start counts as a checkpoint too, so there's always a line, though it may keep nothing.

| Call | What it does |
|-|-|
| `History.new(logs)` | Accepts logs that could have happened. It fails with `:causal_loop(messages)`, `:sent_twice`, `:received_twice` or `:never_sent`. Each names the entries at fault, and prints as a sentence. |
| `start`, `ends()`, `logs` | These give the start, the end of each log, and the entries between the two. |
| `rollback_line()` | Returns the rollback line, as a cut. |
| `useless_checkpoints()` | Lists the checkpoints in `logs` that are in no consistent set, even if every process takes one more at the end of its log. |
| `earliest_cut(holds)` | Returns the earliest consistent cut, from the start on, where `holds(process, position)` is true of every process, or none. A condition may come and go. |
| `latest_cut(holds)` | Does the same, for the latest such cut. |
| `can_restore(process, position)` | Says whether a position is the start or is just after a checkpoint in `logs`. |
| `is_consistent(cut)` | Says whether a cut is consistent. |
| `in_flight(cut)` | Lists the messages that are in flight across a cut. |

The last two fail with a `BadCut` unless the cut has a position in every log, from its start to its end.

Leave the entries where they are:
- **Don't shorten logs by hand.** A message whose receive was deleted looks lost, so `in_flight` lists it, and you'd deliver it twice. Use `trim` and `resume`.
- **To delete a checkpoint, turn its entry into `:local`.** Taking it out would move every later entry.
- **If a crash lost the end of a log,** a receive may be refused as `:never_sent`. Add each such send to the end of the crashed process's log (past its place in `ends()`, or `add_from` would skip it), and the rollback line will undo its receive.

## A running history
A program that runs for months can't keep all its logs. It adds new entries to its history as they come, and now and then **trims** it. A trim moves the start forward, as far as the rollback line, and forgets the entries inside it.
- A message that's in flight across the new start is **carried**. The history remembers its id and its send, so `in_flight` still lists it.
- **Spares** are checkpoints before the rollback line that a trim keeps, in case one on the line won't load. See [Spare checkpoints](#spare-checkpoints).
- A **limit** is a cut that a trim mustn't pass. See [Watching for a moment](#watching-for-a-moment).

| Call | What it does |
|-|-|
| `add(lists)` | Adds a list of entries to the end of each log. Missing lists add nothing, and extra ones are processes that join, from position 0. It fails as `new` does. |
| `add_from(positions, lists)` | Does the same, given the position at which each list begins. Entries before their log's end are skipped, without being compared. It fails with a `BadAddition`: `:wrong_size` unless there's one position for each list, or else `:past_the_end(process, end)` for the first list that begins past its log's end. A joining process's log ends at 0. |
| `trim()` | Forgets every entry inside the rollback line, which becomes the start. That can hide a moment that you're watching for. |
| `trim(spares)` | Does the same, but keeps that many spares in each log. |
| `trim_within(limit, spares = 0)` | Trims to the latest consistent set of checkpoints that's inside the limit and keeps the spares. The limit needn't be consistent. It fails with a `BadCut` unless the limit has a position in every log, from its start to its end. |
| `trim_per_log(spares, limit = none)` | Does the same, with a list that has a number of spares for each log. A list of the wrong size fails with `BadSpares.wrong_size`, before any limit is checked. |
| `carried` | Gives the carried messages, in the order of their sends. |
| `History.resume(start, carried, logs)` | Makes a history from a start, its carried messages in any order, and the entries from there on. It fails as `new` does, or with a `BadStart`: `:wrong_size`, `:not_inside`, `:same_id` or `:same_send`. |

A call that's refused changes nothing. An addition or `resume` also fails with `:too_long` if a log would end past 2^56, the largest `Size`.

### The cycle and the recovery
The program below, which is demo/running.stet, shows how to keep a history on disk and recover from it. Each process appends to a log file of its own, and history.json holds the trimmed history. A history only knows a message's id, so the program also keeps a *letter* for each message, with its addressee and its contents.
- **`cycle` keeps the files small.** It loads the saved history, adds what's been logged since, and trims. It saves the result, and only then empties the log files.
- **`recover` runs after a crash.** It restores the latest consistent checkpoints that all load, and undoes the entries after them. It returns that cut, and the letters that you have to deliver again.
- **`main` plays out a short run.** Process 1 takes its only checkpoint before it receives b, so the recovery goes back to `[3, 2]` and delivers b again.

To try it, put it in src/main.stet, run `stet needs --fix` to let it write its files, and then run `stet run`. **Run it in a fresh folder,** or first delete history.json, log-0.json and log-1.json. Otherwise it logs the same messages on top of the last run's, and fails with "message b is sent twice". It saves JSON, but `Saved is Bytes` would work too.

```stet
import io
import json { Json }
import local/cuts { Carried, Cut, Entry, History }

const processes = 2

// What it takes to deliver a message. A history only knows its id.
data Letter { to: Size, text: Text }

// These stand for your own logs, one for each process. A line that sends a message has its letter.
data Line { entry: Entry, letter: Letter? = none }
data Journal is Json { from: Size = 0, lines: List<Line> = [] }

fn read_journal(process: Size) -> Journal {
  path: Path = "log-{process}.json"
  if io.exists(path) { json.decode<Journal>(io.read(path)) } else { Journal {} }
}

fn write_journal(process: Size, journal: Journal) {
  io.save("log-{process}.json", json.encode(journal))
}

fn log(process: Size, lines: [Line]) {
  var journal = read_journal(process)
  journal.lines.extend(lines)
  write_journal(process, journal)
}

// Deletes every line. Each log goes on from its position in the cut.
fn restart_journals(cut: Cut) {
  for process, from in cut { write_journal(process, Journal { from }) }
}

data Saved is Json {
  start: Cut,
  carried: List<Carried>,
  logs: List<List<Entry>>,
  letters: Map<Text, Letter> = Map(),
}

// A rollback may have to deliver any message that's carried or sent from the start on, so their
// letters are saved too. The others are never needed again.
fn save(history: History, take letters: Map<Text, Letter>) {
  var needed = Set.of(history.carried.map(message => message.id))
  for entries in history.logs {
    for entry in entries {
      if entry is :send(id) { needed.add(id) }
    }
  }

  letters.retain((id, _) => needed.has(id))
  saved = Saved { start: history.start, carried: history.carried, logs: history.logs, letters }
  io.save("history.json", json.encode(saved))
}

// Returns what was saved and what's been logged since, with the letters by their ids.
fn load() -> (History, Map<Text, Letter>) {
  var history = History.new([]), letters = Map<Text, Letter>()
  if io.exists("history.json") {
    saved = json.decode<Saved>(io.read("history.json"))
    history = History.resume(saved.start, saved.carried, saved.logs)
    letters = saved.letters
  }

  // A crash may have left lines that are in the save too. Those are skipped.
  journals = List.filled_by(processes, process => read_journal(process))
  lists = journals.map(journal => journal.lines.map(line => line.entry))
  history.add_from(journals.map(journal => journal.from), lists)
  for line in journals.flat_map(journal => journal.lines) {
    if line.entry is :send(id) and line.letter is some(letter) { letters[id] = letter }
  }

  (history, letters)
}

// Run this from time to time, and less often while the start isn't moving.
fn cycle(spares: Size) {
  var (history, letters) = load()
  history.trim(spares)
  save(history, letters)
  restart_journals(history.ends())
}

data Recovery { cut: Cut, to_deliver: List<(Text, Letter)> }
data NoCheckpointsLeft {}
data NoLetter { id: Text }

// `restore(process, position)` loads that checkpoint, or returns false if it's damaged. Position 0
// means starting over.
fn recover(restore: fn(Size, Size) -> Bool fails io.Error) -> Recovery {
  (crashed, letters) = load()
  cut = restore_latest(crashed, restore)
  to_deliver = crashed.in_flight(cut).map(message => {
    (message.id, letters.get(message.id) else fail NoLetter { id: message.id })
  })

  // The entries after the cut never happened. The start stays, and so do the spares.
  logs = List.filled_by(cut.size, process => {
    copy crashed.logs[process][..cut[process] - crashed.start[process]]
  })

  // The logs go before the rollback is saved, or a crash would bring the undone entries back. So
  // they have to be saved first, or a crash would lose the others.
  save(crashed, copy letters)
  restart_journals(cut)
  save(History.resume(crashed.start, crashed.carried, logs), letters)
  Recovery { cut, to_deliver }
}

// Restores the latest consistent set of checkpoints that all load, and returns it.
fn restore_latest(history: History, restore: fn(Size, Size) -> Bool fails io.Error) -> Cut {
  var damaged = Set<(Size, Size)>()
  loop {
    cut = history.latest_cut((process, position) => {
      history.can_restore(process, position) and not damaged.has((process, position))
    }) else fail NoCheckpointsLeft {}

    known = damaged.size
    for process, position in cut {
      if not restore(process, position) { damaged.add((process, position)) }
    }

    if damaged.size == known { return cut }
  }
}

fn send(id: Str, to: Size, text: Str) -> Line {
  Line { entry: :send(id), letter: Letter { to, text } }
}

fn main() {
  log(0, [send("a", 1, "hi"), send("b", 1, "hello"), Line { entry: :checkpoint }])
  log(1, [Line { entry: :receive("a") }, Line { entry: :checkpoint }])
  log(1, [send("c", 0, "how are you?"), Line { entry: :receive("b") }])
  log(0, [Line { entry: :receive("c") }, Line { entry: :checkpoint }])
  cycle(spares: 0)
  log(0, [send("d", 1, "fine")])
  log(1, [Line { entry: :receive("d") }])

  // After a crash, recover and then deliver the letters. Here every checkpoint loads.
  recovery = recover((_, _) => true)
  Console.print("{recovery.cut}")  // [3, 2]
  for (id, letter) in recovery.to_deliver {
    Console.print("{id} says {letter.text} to {letter.to}")  // b says hello to 1
  }
}
```

Keep these in mind when you adapt it:
- **Nothing is renumbered.** Positions and indexes count from each log's true beginning, in answers, in problems and in what a condition is asked. Only `logs` begins at the start, so an event is at `logs[process][index - start[process]]`.
- **A carried message can still be received, once, and can't be sent again.** It's carried until a trim passes its receive.
- **Keep the contents and addressee of every message that's carried or sent from the start on.** A history only has ids, and your logs are deleted, so `save` keeps those letters in the same file as the history. It drops the rest.
- **Reuse of a forgotten id can't be detected.** Every other message that was sent inside the start is forgotten. Receiving its id is refused as `:never_sent`, but sending it again makes a new message, which a stray copy of the old one would be matched with. So give each message an id of its own.
- **A trim is for good,** so add a `:checkpoint` only once that checkpoint is safely stored. Trimming the same way again frees nothing while the rollback line stays where it is, as it does if a process stops taking checkpoints.
- **Have each log say where it begins, and add it with `add_from`.** A crash can leave lines that are in the save too. After a trim, a plain `add` could accept those as new, and you'd be sent to checkpoints that were never taken.
- **The example does one thing at a time.** If your processes go on logging during a cycle, delete only the lines before `history.ends()`.
- **A rollback undoes the entries after the cut.** Stop every process first, drop the messages that are still on their way, and let none go on until `recover` has returned. If it crashes, run it again.

## Spare checkpoints
In case a checkpoint on the rollback line won't load, give each trim a number of spares. In each log, the new start is that many checkpoints before the line. The present start counts as one, and a log that has too few keeps the start that it has. The number isn't remembered, so one plain `trim()` forgets them all.

`recover` above leaves the start where it is, so it keeps the spares. It steps back past each checkpoint that won't load, and saves nothing until the chosen ones have all loaded. Don't trim in a recovery, as that could forget the checkpoint that you're about to need.

- **A trim may keep more than you asked for.** The start has to be consistent. If the checkpoints that it counts back to include a receive and not its send, it's the latest consistent set before them. At worst it doesn't move.
- **Give a process that has finished no spares,** as in `trim_per_log([1, 1, 0])`. One that stops taking checkpoints holds back, for good, any other that received what it sent after its oldest spare, and each trim then takes longer than the last. Have it take a checkpoint after its last send, and store that one with care, as there's none to fall back on.
- **Only delete a checkpoint's file once you've saved a `start` that's past its position,** however many files that leaves. The search may choose any from there on, and it has an answer so long as none at the start is damaged.

## Watching for a moment
**A trim with no limit can hide the moment that you're watching for,** even if you search before every trim. It may forget where one process met your condition before another has met it. So watch from before the first trim, and let `watch` do all the trimming, in `cycle` too.

This program, which is demo/watching.stet, waits for process 0 to be at position 1 while process 1 is at position 2. The first call of `watch` finds no such cut, so it trims only as far as `[0, 1]`. After one more entry, the second call finds it.

```stet
import local/cuts { Cut, History }

// Returns the earliest cut where the condition holds. If there's none yet, it trims as far as it
// safely can.
fn watch(edit history: History, spares: Size, holds: pure fn(Size, Size) -> Bool) -> Cut? {
  if history.earliest_cut(holds) is some(cut) { return cut }

  // The moment can't come before a process first meets the condition, whatever is logged later.
  var limit = copy history.start
  for process, end in history.ends() {
    while limit[process] < end and not holds(process, limit[process]) { limit[process] += 1 }
  }

  history.trim_within(limit, spares)
  none
}

fn is_awaited(process: Size, position: Size) -> Bool { position == process + 1 }

fn main() {
  var history = History.new([[:local, :checkpoint], [:checkpoint]])
  Console.print("{watch(edit history, 0, is_awaited) else []} {history.start}")  // [] [0, 1]

  history.add([[], [:local]])
  Console.print("{watch(edit history, 0, is_awaited) else []}")  // [1, 2]
}
```
- **Your condition has to answer for every position from the start on,** even after a crash. If it looks things up in your logs, save those things as `save` does the letters.
- **Once it has found the cut, it trims no more,** and gives that cut again. Go back to plain trims when you've dealt with it.
- **A log is kept from where its process first meets the condition,** even if that's always true of it, or has long been false again. After a rollback, that position could still be part of the moment.
- **If you never roll back, a later limit is safe too,** and often frees much more. It's the answer of `history.earliest_cut((process, position) => position == ends[process] or holds(process, position))`, where `ends` is `history.ends()`. That search always has one.

## Known limits
- **Checkpoints on uncoordinated timers can stop the start from moving.** If each process takes them on its own clock while messages flow, there may be no consistent set later than the start. A trim then frees nothing, and each takes longer than the last. Coordinate the checkpoints, and trim less often while `start` isn't moving.
- **`resume` can't tell a damaged save from a true one.** One changed digit in a saved start can be accepted, and the rollback line may then name a checkpoint that was never taken. If your files can be damaged, save a checksum with the history, and check it before you resume.
- **A lost message is carried for good, and slows every later trim.** No call gives up on a message, and each trim goes through all that are carried.
- **A useless or damaged checkpoint uses up a spare.** A trim counts every checkpoint before the rollback line, so you may have fewer to fall back on than you asked for. To stop one from counting, resume with its entry turned into `:local`.
- **A refusal names one lost send at a time, so putting back many is slow.** Each `:never_sent` costs another try of the whole addition.
- **`stet run --wasm` fails on the first example,** with what the compiler calls a bug in Stet. Plain `stet run` works.

## Speed and panics
An addition takes time in proportion to its lists and the number of processes. That's on average, since now and then a list has to move as it grows. Any other call takes time in proportion to the kept entries, carried messages and processes, except that `useless_checkpoints` also sorts its answer, and `resume` the carried messages. With two or three million entries, `History.new` takes about half a second, and a question about a tenth of a second or less. A condition may be asked about every position from the start to the end of each log, so have it look its answer up, and not replay the log.

A program with `must not panic` and `must terminate` can make any of these calls. Those lines cover its conditions too, so have them look things up with `get`.

## What's proved
These hold for all logs. After a trim, they're about the cuts from the start on, the kept entries and the carried messages. Each link names the function whose claims say so. The terms that they use are defined at the ends of the source files, and the main ones in cuts.stet.

**Accepting logs**
- Logs are accepted exactly when they could have happened: no id is sent or received twice, every receive has a send, and all the entries can be put in one order that has each after its causes. So accepted logs have no causal loop ([`new`](cuts.stet)).
- An addition is accepted exactly when the longer logs could have happened and none would end past 2^56. The history then has just those logs. A refused addition changes nothing ([`add`](src/adding.stet)).
- `add_from` is accepted exactly when there's a position for each list, none is past its log's end, and `add` would accept the entries past those ends. It adds just those, so a log ends at its old end or its list's, whichever is later. A refusal changes nothing, and names the first list that begins too late, if any does and the size is right ([`add_from`](src/adding.stet)).
- `resume` is accepted exactly when the start has a position for each log, the carried messages were sent inside the start and share no id or send, and `add` would accept the entries ([`resume`](src/resuming.stet)).
- Whenever logs, an addition, a start, a cut or spares are refused, the problem that you're shown is really there (each call's `if fails` claims, in the terms of [src/problems.stet](src/problems.stet)).

**Answers**
- No cut that's returned includes an event without all its causes, however far back they're followed ([`rollback_line`](src/latest.stet), [`earliest_cut`](src/earliest.stet), [`latest_cut`](src/latest.stet)). An event's causes are the earlier entries of its log, the send of what it receives, and their causes in turn.
- The rollback line is made of checkpoints, and keeps as much of every log as any consistent choice of checkpoints ([`rollback_line`](src/latest.stet)).
- The earliest cut meets your condition, and no consistent cut that meets it is earlier in any log. It's none only if there's no such cut ([`earliest_cut`](src/earliest.stet)). The same goes for the latest, the other way around ([`latest_cut`](src/latest.stet)).
- Your condition is only asked about a process that exists, and a position from the start to the end of its log. One search asks at most once about each ([`earliest_cut`](src/earliest.stet), [`latest_cut`](src/latest.stet), [`earliest_cut_is_safe`](proved/conditions.stet), [`latest_cut_is_safe`](proved/conditions.stet)).
- [`can_restore`](src/latest.stet), [`is_consistent`](src/crossing.stet) and [`in_flight`](src/crossing.stet) answer exactly as [Logs and cuts](#logs-and-cuts) says, and no message is listed twice. A cut is refused only if it doesn't fit the logs.
- Every call ends without a panic, provided that your condition does too and memory doesn't run out (each call's `never panics` and `terminates`, and for the searches, [`earliest_cut_is_safe`](proved/conditions.stet) and [`latest_cut_is_safe`](proved/conditions.stet)). That's for any `Size`, which is a number from 0 to 2^56. Passing an `Int` outside that range, such as -1 spares, panics in your own code, so check a number from outside with `Size.of`.

**Useless checkpoints**
- A checkpoint is listed as useless, once, exactly when it's in no consistent set, even if each other process may also stop at the end of its log ([`useless_checkpoints`](src/useless.stet)). It stays useless however the logs grow, even if processes join ([`useless_checkpoints_stay_useless`](proved/useless.stet)).
- One that isn't listed is in a consistent set if every process's next entry is a checkpoint ([`other_checkpoints_can_be_used`](proved/useless.stet)). If they log other things first, it may still become useless.
- If you turn useless checkpoints into `:local` entries, the logs are still accepted ([`logs_are_accepted_after_deleting`](proved/useless.stet)). That doesn't change the rollback line or which other checkpoints are useless, now or however the logs grow ([`deleting_costs_nothing`](proved/useless.stet)).

**Trims**
- A trim with no spares moves the start to the rollback line ([`trim`](src/trimming.stet)). With spares, it counts that many checkpoints back from the line in each log, and starts there if those are consistent ([`consistent_spares_become_the_start`](proved/trims.stet)). If they aren't, it starts at the latest consistent set before them, which may free nothing ([`trim`](src/trimming.stet)).
- With a limit, or a number of spares for each log, the start is the latest consistent set of checkpoints that's inside the limit and keeps the spares. Such a trim is refused exactly when the spares are of the wrong size or else the limit doesn't fit, and then changes nothing ([`trim_within`](src/trimming.stet), [`trim_per_log`](src/trimming.stet)).
- No entry from the limit on is forgotten ([`no_trim_forgets_past_its_limit`](proved/trims.stet)).
- A trim keeps exactly the entries from the new start on. It carries exactly the messages in flight across that start, in the order of their sends (each trim's claim of [`is_trimmed`](src/trimming.stet), and the claims on [`History`](cuts.stet)).
- A trim never forgets a spare that you asked for. If a process could restore one of that many checkpoints before the rollback line, it still can afterward ([`no_trim_forgets_a_spare`](proved/trims.stet)). Useless and damaged checkpoints count toward that number.

**A running history**
- Resuming from a history's own start, carried messages in any order and entries gives the same history ([`resuming_gives_the_same_history`](proved/running.stet)).
- However you add, trim and resume in that way, if you reuse no id, the history stays a trimmed form of the whole logs ([`a_history_begins_in_step`](proved/running.stet), [`trims_stay_in_step`](proved/running.stet), [`additions_stay_in_step`](proved/running.stet), [`add_from_skips_the_same`](proved/running.stet)). So these are the same as if nothing had been trimmed:
  - whether an addition is accepted ([`additions_stay_in_step`](proved/running.stet))
  - the rollback line ([`trimming_keeps_the_rollback_line`](proved/running.stet))
  - the useless checkpoints among those kept ([`trimming_keeps_useless_checkpoints`](proved/running.stet))
  - the consistency and messages in flight of every cut from the start on ([`trimming_keeps_later_cuts`](proved/running.stet))
- If no trim has passed a position where your condition holds, the earliest cut is the same as if nothing had been trimmed ([`trimming_keeps_the_moment`](proved/running.stet)).
- Unless a checkpoint at the start is damaged, the search that `recover` makes finds a cut, and it's the same as if nothing had been trimmed ([`trimming_keeps_the_fallback`](proved/running.stet)).

**Rollbacks**
- The `resume` that undoes the entries after a consistent set of checkpoints, as in `recover`, is always accepted. It leaves the start where it is, makes that cut the rollback line, and leaves the same messages in flight across it ([`undoing_entries_keeps_the_start`](proved/rollbacks.stet)).
- One that drops every entry after a plain trim is accepted too, and carries what was in flight across the line ([`dropping_all_after_a_trim_is_accepted`](proved/rollbacks.stet)). Don't recover that way, as the trim forgets your spares.

### Where the proofs stop
- "The same as if nothing had been trimmed" isn't proved across a rollback, or any other resume from entries that you've changed. From then on, it compares with the history that you resumed.
- The example programs aren't proved themselves. That includes their files, the order of their steps, the letters that they keep and the limits that they work out.
- The two searches are proved for a condition that looks its answer up in any set of positions, which stands for every condition that always returns. `stet prove` notes that a few lines of src/earliest.stet aren't proved where nothing calls them. They're proved for the call in proved/conditions.stet.

## What's only tested
- That wherever the power fails in `cycle` or `recover`, a recovery gives the cut of the whole logs, keeps the spares and has every letter to deliver. demo/running.tests tries that with two processes and damaged checkpoints.
- That `watch` finds the earliest cut of the whole logs, even after a rollback, and that the later limit does if there's no rollback (demo/watching.tests).
- That taking useless checkpoints out of the logs altogether only shifts the rollback line's positions.
- That adding the sends that a crash lost after a log's last checkpoint gives the same rollback line as the whole logs.
- Which problem is shown when logs, a start or a cut have several, and the wording of the error messages.
- Speed, on histories of up to three million entries, or half a million processes, additions or carried messages (test/large.stet). Memory was measured by hand: it stayed under 1 MB through ten million additions with a trim after each.
- That `stet add` warns of no guard or loop, that a program with those two `must` lines can be released, and that the examples above print what they say (test/importer.sh).

The tests also compare the answers with a slow model that tries every cut of small histories, follows each event's causes back, and runs the logs one entry at a time. No rule rests on a check at run time.
