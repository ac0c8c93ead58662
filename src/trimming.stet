// Forgets what no rollback can need.

part of cuts

// Forgets every entry inside the rollback line, which becomes the start. The messages in flight
// across it are carried, and the others that were sent inside it are forgotten.
pub fn History.trim(edit self) {
  claim @start == (old self).rollback_line()
  claim is_trimmed((old self).kept(), @kept())
  claim never panics
  claim terminates

  line = @rollback_line()
  @carried = @carried_across(line)

  // A list would keep its room if its first items were removed, so each is replaced by a new one.
  for process, position in line {
    invariant @logs.size == line.size and every at, log in @logs {
      log == if at < process { (old @logs)[at][line[at] - @start[at]..] } else { (old @logs)[at] }
    }

    invariant @links.size == line.size and every at, row in @links {
      row == if at < process { (old @links)[at][line[at] - @start[at]..] } else { (old @links)[at] }
    }

    @logs[process] = @logs[process].split_off(position - @start[process])
    @links[process] = @links[process].split_off(position - @start[process])
  }

  @messages.retain((_, ends) => {
    receive = ends.receive else return true
    not (line.get(receive.process) is some(position) and receive.index < position)
  })

  @messages.shrink_to_fit()
  @start = line

  spec logs = (old self).kept()
  spec kept = Logs { start: @start, carried: @carried, entries: @logs }
  prove is_trimmed(logs, kept)
  proof trimming_keeps_the_rest(logs, kept)
  proof trimmed_could_have_happened(logs, kept)
  prove every event: Event, link: Link {
    has_link(@start, @links, event, link)
      == (has_link(old @start, old @links, event, link) and not includes(@start, event))
  }
}

fn History.carried_across(self, cut: [Size]) -> List<Carried> {
  spec logs = @kept()

  proved require fits(logs, cut)
  claim is_start(cut, result, cut.size) and are_carried_in_order(result)
  claim every id: Text, send: Event {
    result.has(Carried { id, send }) == crosses(logs, cut, id, send)
  }

  crossing = @in_flight(cut) catch _ { never }
  prove every id: Text, send: Event {
    if crosses(logs, cut, id, send) {
      crossing.has(Message { id, send, receive: @messages[id].receive })
    }
  }

  crossing.map(message => Carried { id: message.id, send: message.send })
}

// What's kept starts at a consistent set of checkpoints, and carries what's in flight across that.
pub spec fn is_trimmed(logs: Logs, kept: Logs) -> Bool {
  is_recovery(logs, kept.start)
    and is_tail(logs, kept.start, kept.entries)
    and every id: Text, send: Event {
      kept.carried.has(Carried { id, send }) == crosses(logs, kept.start, id, send)
    }
}

pub spec fn crosses(logs: Logs, cut: [Size], id: Text, send: Event) -> Bool {
  sends(logs, send, id) and includes(cut, send) and not is_received_in(logs, cut, id)
}

pub spec fn is_received_in(logs: Logs, cut: [Size], id: Text) -> Bool {
  any receive: Event { receives(logs, receive, id) and includes(cut, receive) }
}
