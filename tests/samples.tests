// Logs for the other tests.
import cuts { Entry, Event }

// Reads logs such as "!a # | . ?a", where a bar separates the processes. "!a" sends the message a,
// "?a" receives it, "#" is a checkpoint and "." is a local event.
pub fn parse(text: Str) -> List<List<Entry>> {
  text.split('|').map(log => log.words().map(word => parse_entry(word)))
}

fn parse_entry(word: Str) -> Entry {
  if word.strip_prefix("!") is some(id) { return :send(id) }
  if word.strip_prefix("?") is some(id) { return :receive(id) }
  match word {
    "#" => :checkpoint
    "." => :local
    else => panic("not an entry: {word}")
  }
}

pub fn at(process: Size, index: Size) -> Event { Event { process, index } }
