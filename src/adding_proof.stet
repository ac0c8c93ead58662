// Why what's known of a history still holds of the grown logs, up to where it ended.

part of cuts

// The earlier logs are the later ones up to the cut.
spec fn is_head(later: Logs, cut: [Size], logs: Logs) -> Bool {
  fits(later, cut)
    and (every event: Event {
      has_event(logs, event) == (has_event(later, event) and includes(cut, event))
    })
    and (every id: Text, event: Event {
      sends(logs, event, id) == (sends(later, event, id) and includes(cut, event))
        and receives(logs, event, id) == (receives(later, event, id) and includes(cut, event))
    })
}

proof fn growth_keeps_head(logs: Logs, more: [List<Entry>], later: Logs, from: [Size]) {
  require later == grown(logs, more) and from.size == later.count()
  require every process, position in from {
    position == if process < logs.count() { logs.end(process) } else { 0 }
  }

  claim is_head(later, from, logs)

  prove every event: Event { includes(later.start, event) == includes(logs.start, event) }
  prove every event: Event {
    has_event(logs, event) == (has_event(later, event) and includes(from, event))
  }

  prove every event: Event {
    if has_event(logs, event) { logs.entry(event) == later.entry(event) }
  }
}

// If an id is sent again after the cut, it's sent twice, so that's ruled out first.
proof fn head_can_be_replayed(later: Logs, cut: [Size], logs: Logs) {
  require is_head(later, cut, logs) and could_have_happened(logs)
  claim if are_matched(later) { can_replay(later, cut) and is_consistent_cut(later, cut) }

  if are_matched(later) {
    prove every send: Event, receive: Event {
      is_message(logs, send, receive)
        == (is_message(later, send, receive) and includes(cut, receive))
    }

    prove is_consistent_cut(later, cut)
    prove every timeline: Timeline {
      if is_timeline_of(logs, timeline) { can_replay(later, cut) }
    } by {
      prove is_replay(later, cut, timeline)
    }
  }
}
