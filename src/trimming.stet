// Forgets what no rollback can need.

part of cuts

// Forgets every entry inside the rollback line, which becomes the start. The messages in flight
// across it are carried, and the others that were sent inside it are forgotten.
pub fn History.trim(edit self) {
  claim @start == (old self).rollback_line()
  claim is_trimmed((old self).kept(), @kept())
  claim never panics
  claim terminates

  line = @rollback_line()
  crossing = @in_flight(line) catch _ { never }
  @carried = crossing.map(message => Carried { id: message.id, send: message.send })

  // A list or a Map keeps its room when it's emptied, so these give the memory back.
  for process, position in line {
    @logs[process] = @logs[process].split_off(position - @start[process])
    @links[process] = @links[process].split_off(position - @start[process])
  }

  @messages.retain((_, ends) => not (ends.receive is some(receive) and receive.is_in(line)))
  @messages.shrink_to_fit()
  @start = line
}

// What's kept starts at a consistent set of checkpoints, and carries what's in flight across that.
pub spec fn is_trimmed(logs: Logs, kept: Logs) -> Bool {
  is_recovery(logs, kept.start)
    and is_tail(logs, kept.start, kept.entries)
    and every id: Text, send: Event {
      kept.carried.has(Carried { id, send })
        == (sends(logs, send, id)
          and includes(kept.start, send)
          and not is_received_in(logs, kept.start, id))
    }
}

pub spec fn is_received_in(logs: Logs, cut: [Size], id: Text) -> Bool {
  any receive: Event { receives(logs, receive, id) and includes(cut, receive) }
}
