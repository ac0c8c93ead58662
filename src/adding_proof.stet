// Why what's known of a history still holds of the grown logs, up to where it ended.

part of cuts

// The earlier logs are the later ones up to the cut.
spec fn is_head(later: Logs, cut: [Size], logs: Logs) -> Bool {
  fits(later, cut)
    and (every event: Event {
      has_event(logs, event) == (has_event(later, event) and includes(cut, event))
    })
    and (every id: Text, event: Event {
      sends(logs, event, id) == (sends(later, event, id) and includes(cut, event))
        and receives(logs, event, id) == (receives(later, event, id) and includes(cut, event))
    })
}

proof fn growth_keeps_head(logs: Logs, more: [List<Entry>], later: Logs, from: [Size]) {
  require later == grown(logs, more) and from.size == later.count()
  require every process, position in from { position == end_or_zero(logs, process) }
  claim is_head(later, from, logs)
}

// The condition rules out a later send of an id that the earlier logs receive.
proof fn head_can_be_replayed(later: Logs, cut: [Size], logs: Logs) {
  require is_head(later, cut, logs) and could_have_happened(logs)
  claim if are_matched(later) { can_replay(later, cut) and is_consistent_cut(later, cut) }
}
