// README.md's cycle and recovery. test/importer.sh checks that it shows running.stet.
import random
import system { FakeDisk }
import ../tests/model
import ../tests/samples { parse, three_rounds }

with Fs, Disk, FileInfo, FileControl = FakeDisk.new()

// No cycle or recovery makes more changes to the disk than this.
const most_changes = 25

const hello = Letter { to: 1, text: "hello" }

fn letter_for(id: Str, sender: Size) -> Letter {
  if id == "b" { hello } else { Letter { to: 1 - sender, text: "the text of {id}" } }
}

fn log_entries(logs: [List<Entry>]) {
  for process, entries in logs {
    log(process, entries.map(entry => {
      Line { entry, letter: if entry is :send(id) { letter_for(id, process) } else { none } }
    }))
  }
}

fn all_load(_process: Size, _position: Size) -> Bool { true }

fn saved_start() -> Cut { load().0.start }

test "a recovery undoes the entries after the line, and the run goes on from there" {
  log_entries(parse("!a !b # ?c # !d | ?a # !c ?b ?d"))
  expect recover(all_load) == Recovery { cut: [3, 2], to_deliver: [("b", hello)] }
  log_entries(parse("| ?b #"))
  cycle(0)
  expect saved_start() == [3, 4]
  expect recover(all_load) == Recovery { cut: [3, 4], to_deliver: [] }
}

fn is_on_disk(text: Str) -> Bool { Fs.files.any((_, contents) => contents.contains(text)) }

test "a message is delivered after the log that sent it was deleted" {
  log_entries(parse("!a !b # | ?a #"))
  log_entries(parse("?c # | !c ?b"))
  cycle(0)
  expect read_journal(0).lines == [] and read_journal(1).lines == []
  expect not is_on_disk("the text of a") and is_on_disk("hello") and is_on_disk("the text of c")

  log_entries(parse("!d | ?d"))
  expect recover(all_load) == Recovery { cut: [3, 2], to_deliver: [("b", hello)] }
}

test "logs that were saved and not deleted aren't added again" {
  log_entries(parse("!a # | ?a #"))
  journals = List.filled_by(processes, process => read_journal(process))
  cycle(0)
  for process, journal in journals { write_journal(process, journal) }
  expect recover(all_load) == Recovery { cut: [2, 2], to_deliver: [] }
}

fn keep_one_spare() {
  log_entries(parse(three_rounds))
  cycle(1)
}

test "a recovery keeps the spares" {
  keep_one_spare()
  expect recover(all_load) == Recovery { cut: [6, 6], to_deliver: [] }
  expect saved_start() == [4, 4]
}

test "a recovery steps past a damaged checkpoint, even after a crash while they were loading" {
  keep_one_spare()
  if each(false, true) {
    expect recover((process, position) => {
      if process == 1 { fail io.error("checkpoint", :other) }
      position != 6
    }) fails io.Error { .. }

    Disk.restart(0)
  }

  expect recover((process, position) => (process, position) != (0, 6))
    == Recovery { cut: [4, 4], to_deliver: [] }
}

test "going back to a spare delivers the carried messages and the kept ones" {
  log_entries(parse("!a # !b # | # ?a ?b #"))
  cycle(1)
  Disk.restart(0)
  expect recover((process, position) => (process, position) != (1, 4))
    == Recovery { cut: [4, 1], to_deliver: [("a", letter_for("a", 0)), ("b", hello)] }
  expect saved_start() == [2, 1]
}

test "a recovery that runs out of checkpoints changes nothing" {
  keep_one_spare()
  log_entries(parse("!d # | ?d"))
  changes = Disk.changes_tried
  expect recover((process, _) => process != 1) fails NoCheckpointsLeft {}
  expect Disk.changes_tried == changes
}

test "a save that has no letters opens, and a recovery that needs one says so" {
  io.save(
    "history.json",
    `{"start":[3,2],"carried":[{"id":"b","send":{"process":0,"index":1}}],"logs":[[],[]]}`,
  )
  expect saved_start() == [3, 2]
  expect recover(all_load) fails NoLetter { id: "b" }
}

// What really happened, with nothing trimmed or deleted.
data World {
  logs: List<List<Entry>> = [[], []],
  start: Cut = [0, 0],  // Only a cycle may move it.
  damaged: Set<(Size, Size)> = Set(),
  letters: Map<Text, Letter> = Map(),
  on_the_way: List<(Text, Letter)> = [],
}

// An id is its send's position, so after a rollback it may come again with another letter.
fn World.work(edit self, edit rng: random.Rng) {
  process = rng.below(processes)
  var line = Line { entry: :checkpoint }
  if rng.chance(0.5) and @on_the_way.find_where(((_, letter)) => letter.to == process) is some(at) {
    line = Line { entry: :receive(@on_the_way.remove(at).0) }
  } else if rng.chance(0.4) {
    id = "{process}.{@logs[process].size}"
    letter = Letter { to: rng.below(processes), text: "<{rng.below(1_000_000_000)}>" }
    @letters[id] = letter
    @on_the_way.insert(rng.below(@on_the_way.size + 1), (id, letter))
    line = Line { entry: :send(id), letter }
  }

  @logs[process].push(line.entry)
  log(process, [line])
}

// Those at the start are left alone, so that a recovery always has an answer.
fn World.damage_a_checkpoint(edit self, edit rng: random.Rng) {
  process = rng.below(processes)
  points = model.restore_points(@logs[process]).filter(point => point > @start[process])
  if rng.choice(points) is some(position) { @damaged.add((process, position)) }
}

// A letter is kept exactly until its message is received inside the start.
fn World.expect_letters(self) {
  for message in model.messages(@logs) {
    is_forgotten = message.receive is some(receive) and receive.index < @start[receive.process]
    expect is_on_disk(@letters[message.id].text) == not is_forgotten
  }
}

// Cuts the power after so many changes to the disk. Returns false if `run` was cut short.
fn survives<E>(changes: Int, edit rng: random.Rng, run: fn() fails E | io.Error) -> Bool {
  Disk.power_loss_after = changes
  run() catch io.Error(_) {
    Disk.restart(rng.below(9))
    return false
  }

  Disk.restart(rng.below(9))
  true
}

// Returns false if it crashed.
fn World.run_cycle(edit self, spares: Size, edit rng: random.Rng, changes: Int) -> Bool {
  counted = model.counted_back(@logs, @start, model.rollback_line(@logs), [spares, spares])
  is_done = survives(changes, edit rng, () => cycle(spares))
  if is_done or saved_start() != @start {
    @start = model.latest_recovery(@logs, (process, position) => position <= counted[process])
      else panic("the beginning is consistent")
  }

  expect saved_start() == @start
  if is_done { @expect_letters() }
  is_done
}

// Returns false if it crashed.
fn World.run_recovery(edit self, edit rng: random.Rng, changes: Int) -> Bool {
  cut = model.latest_recovery(@logs, (process, position) => not @damaged.has((process, position)))
    else panic("the beginning is consistent")
  to_deliver = model.in_flight(@logs, cut).map(message => (message.id, @letters[message.id]))
  changes_before = Disk.changes_tried
  is_done = survives(changes, edit rng, () => {
    var restored = List.filled(processes, Size.largest())
    recovery = recover((process, position) => {
      expect model.restore_points(@logs[process]).has(position)
      expect Disk.changes_tried == changes_before  // Nothing is saved until they've all loaded.
      restored[process] = position
      not @damaged.has((process, position))
    })

    expect recovery == Recovery { cut, to_deliver } and restored == cut
  })

  expect saved_start() == @start
  if not is_done { return false }
  @on_the_way = to_deliver
  @damaged.retain(((process, position)) => position <= cut[process])
  for process, position in cut { @logs[process].truncate(position) }
  expect load().0.ends() == cut
  @expect_letters()
  true
}

test "wherever the power fails, a recovery is that of the whole logs, and keeps its spares and letters" {
  var rng = random.new(u64(each(0..40))), world = World {}
  for _ in 0..10 {
    for _ in 0..rng.below(7) { world.work(edit rng) }
    spares = rng.below(3)
    if rng.chance(0.8) and world.run_cycle(spares, edit rng, rng.below(most_changes * 2)) {
      continue
    }

    loop {
      if rng.chance(0.3) { world.damage_a_checkpoint(edit rng) }
      if world.run_recovery(edit rng, rng.below(most_changes * 2)) { break }
    }
  }
}

test "a cycle and then its recovery may each crash at any change to the disk" {
  var rng = random.new(1), world = World { logs: parse("!a !b # ?c # !d | ?a # !c ?b ?d") }
  for message in model.messages(world.logs) {
    world.letters[message.id] = letter_for(message.id, message.send.process)
  }

  log_entries(world.logs)
  _ = world.run_cycle(0, edit rng, each(0..most_changes))
  _ = world.run_recovery(edit rng, each(0..most_changes))
  expect world.run_recovery(edit rng, most_changes)
}
