// Logs for the other tests.
import cuts { Entry, Event }
import random

// Both processes take a checkpoint after each message.
pub const three_rounds = "!a # !b # !c # | ?a # ?b # ?c #"

// Reads logs such as "!a # | . ?a", where a bar separates the processes. "!a" sends the message a,
// "?a" receives it, "#" is a checkpoint and "." is a local event.
pub fn parse(text: Str) -> List<List<Entry>> {
  text.split('|').map(log => log.words().map(word => parse_entry(word)))
}

fn parse_entry(word: Str) -> Entry {
  if word.strip_prefix("!") is some(id) { return :send(id) }
  if word.strip_prefix("?") is some(id) { return :receive(id) }
  match word {
    "#" => :checkpoint
    "." => :local
    else => panic("not an entry: {word}")
  }
}

pub fn at(process: Size, index: Size) -> Event { Event { process, index } }

// The logs of a run that really happened, in which messages overtake each other or never arrive.
pub fn random_run(seed: Int, processes: Size, steps: Size) -> List<List<Entry>> {
  var rng = random.new(u64(seed)), logs = List.filled(processes, List<Entry>())
  var in_flight = List<Text>()
  for step in 0..steps {
    edit log = logs[rng.below(processes)]
    match rng.below(10) {
      0 => log.push(:local)
      1..=3 => log.push(:checkpoint)
      4..=7 if not in_flight.is_empty() =>
        log.push(:receive(in_flight.swap_remove(rng.below(in_flight.size))))
      else => {
        log.push(:send("m{step}"))
        in_flight.push("m{step}")
      }
    }
  }

  logs
}

// Few enough events that the model can try every cut.
pub fn small_run(seed: Int) -> List<List<Entry>> { random_run(seed, 1 + seed % 4, seed % 23) }

// The entries of each log that come after those of the earlier logs.
pub fn added_since(earlier: [List<Entry>], logs: [List<Entry>]) -> List<List<Entry>> {
  List.filled_by(logs.size, process => copy logs[process][earlier[process].size..])
}

// A few entries for a few logs, with so few ids that they're often repeated or never sent.
pub fn random_entries(edit rng: random.Rng) -> List<List<Entry>> {
  List.filled_by(rng.below(4), _ => List.filled_by(rng.below(3), _ => {
    id = "m{rng.below(6)}"
    match rng.below(3) {
      0 => Entry.checkpoint
      1 => Entry.send(id)
      else => Entry.receive(id)
    }
  }))
}

// A condition that comes and goes, as a flag for each position of each log.
pub fn random_flags(seed: Int, logs: [List<Entry>]) -> List<List<Bool>> {
  var rng = random.new(u64(seed) + 1_000_000)
  logs.map(log => List.filled_by(log.size + 1, _ => rng.chance(0.5)))
}
