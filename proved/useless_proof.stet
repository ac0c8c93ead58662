// The lemmas behind useless.stet.

part of proved

// A later recovery that's cut back to the ends of the earlier logs was a possible one then.
proof fn useless_after_growth(logs: Logs, later: Logs) {
  require has_grown(logs, later)
  claim every event: Event {
    if is_useless(logs, event) { is_useless(later, event) }
  }

  prove every send: Event, receive: Event {
    if is_message(logs, send, receive) { is_message(later, send, receive) }
  }

  prove every cut: Cut, event: Event {
    if is_possible_recovery(later, cut) and is_useless(logs, event) {
      cut[event.process] != event.index + 1
    }
  } by {
    spec earlier =
      range_list(0, logs.count()).map(process => Size(min(cut[process], logs.end(process))))
    prove is_possible_recovery(logs, earlier)
  }
}

proof fn same_recoveries(logs: Logs, deleted: [Event], kept: Logs) {
  require has_deleted(logs, deleted, kept) and every event in deleted { is_useless(logs, event) }
  claim every cut: Cut { is_recovery(kept, cut) == is_recovery(logs, cut) }
  claim every cut: Cut {
    is_possible_recovery(kept, cut) == is_possible_recovery(logs, cut)
  }
}
