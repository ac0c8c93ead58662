// Why the kept logs are as possible as those that they were trimmed from.

part of cuts

internal proof fn trimming_keeps_the_rest(logs: Logs, kept: Logs) {
  require is_trimmed(logs, kept) and are_matched(logs)
  claim every event: Event {
    has_event(kept, event) == (has_event(logs, event) and not includes(kept.start, event))
      and if has_event(kept, event) { kept.entry(event) == logs.entry(event) }
  }

  claim every id: Text, event: Event {
    receives(kept, event, id) == (receives(logs, event, id) and not includes(kept.start, event))
  }

  claim every id: Text, event: Event {
    sends(kept, event, id) == (sends(logs, event, id) and not is_received_in(logs, kept.start, id))
  }

  claim every send: Event, receive: Event {
    is_message(kept, send, receive)
      == (is_message(logs, send, receive) and not includes(kept.start, receive))
  }
}

internal proof fn trimmed_could_have_happened(logs: Logs, kept: Logs) {
  require is_trimmed(logs, kept) and could_have_happened(logs)
  claim could_have_happened(kept)

  trimming_keeps_the_rest(logs, kept)
  prove every timeline: Timeline {
    if is_timeline_of(logs, timeline) {
      any rest: Timeline { is_timeline_of(kept, rest) }
    }
  } by {
    spec events = timeline.events.filter(event => not includes(kept.start, event))
    prove is_timeline_of(kept, Timeline { events })
  }
}
