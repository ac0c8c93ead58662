// The lemma behind rollbacks.stet.

part of proved

// The events inside the cut can keep the order that they had.
proof fn undoing_keeps_the_rest(logs: Logs, cut: [Size], head: Logs) {
  require could_have_happened(logs) and is_recovery(logs, cut)
  require head.start == logs.start and head.carried == logs.carried
  require every process, log in logs.entries {
    head.entries[process] == log[..cut[process] - logs.start[process]]
  }

  claim could_have_happened(head) and is_recovery(head, cut)
  claim every id: Text, send: Event { crosses(head, cut, id, send) == crosses(logs, cut, id, send) }

  prove every event: Event {
    has_event(head, event) == (has_event(logs, event) and includes(cut, event))
      and if has_event(head, event) { head.entry(event) == logs.entry(event) }
  }

  prove every timeline: Timeline {
    if is_timeline_of(logs, timeline) {
      any rest: Timeline { is_timeline_of(head, rest) }
    }
  } by {
    spec events = timeline.events.filter(event => includes(cut, event))
    prove is_timeline_of(head, Timeline { events })
  }
}
