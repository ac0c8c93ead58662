// The lemmas behind running.stet.

part of proved

proof fn same_cuts(logs: Logs, kept: Logs) {
  require is_trimmed(logs, kept) and are_matched(logs)
  claim every cut: Cut {
    fits(kept, cut) == (fits(logs, cut) and is_no_later(kept.start, cut))
  }

  claim every cut: Cut {
    is_consistent_cut(kept, cut) == (is_consistent_cut(logs, cut) and is_no_later(kept.start, cut))
  }

  claim every cut: Cut {
    is_recovery(kept, cut) == (is_recovery(logs, cut) and is_no_later(kept.start, cut))
  }

  claim every cut: Cut {
    is_possible_recovery(kept, cut)
      == (is_possible_recovery(logs, cut) and is_no_later(kept.start, cut))
  }
}

// A possible recovery is still one if it's moved up to the start wherever it's before it.
proof fn same_useless(logs: Logs, kept: Logs) {
  require is_trimmed(logs, kept) and are_matched(logs)
  claim every event: Event {
    is_useless(kept, event) == (is_useless(logs, event) and not includes(kept.start, event))
  }

  trimming_keeps_the_rest(logs, kept)
  same_cuts(logs, kept)
  prove every cut: Cut, event: Event {
    if is_possible_recovery(logs, cut) and is_useless(kept, event) {
      cut[event.process] != event.index + 1
    }
  } by {
    spec later = range_list(0, cut.size).map(process => max(cut[process], kept.start[process]))
    prove is_possible_recovery(logs, later)
  }
}

proof fn same_in_flight(logs: Logs, kept: Logs, cut: [Size]) {
  require is_trimmed(logs, kept) and are_matched(logs) and is_no_later(kept.start, cut)
  claim every message: Message {
    is_in_flight(kept, cut, message) == is_in_flight(logs, cut, message)
  }
}

proof fn trimming_twice(logs: Logs, kept: Logs, last: Logs) {
  require is_trimmed(logs, kept) and is_trimmed(kept, last) and are_matched(logs)
  claim is_trimmed(logs, last)

  prove is_recovery(logs, last.start)
}

proof fn growing_both(logs: Logs, kept: Logs, more: [List<Entry>]) {
  spec later = grown(logs, more)
  spec rest = grown(kept, more)

  require is_trimmed(logs, kept) and could_have_happened(logs)

  claim if could_have_happened(later) { is_trimmed(later, rest) and could_have_happened(rest) }
  claim if could_have_happened(rest) and not reuses_id(logs, more) { could_have_happened(later) }

  if could_have_happened(rest) and not reuses_id(logs, more) {
    new_ids_are_matched(logs, kept, more, later, rest)
  }

  if are_matched(later) {
    grown_is_trimmed(logs, kept, more, later, rest)
    if could_have_happened(later) { trimmed_could_have_happened(later, rest) }
    if could_have_happened(rest) { timelines_join(logs, later, rest) }
  }
}

proof fn grown_is_trimmed(logs: Logs, kept: Logs, more: [List<Entry>], later: Logs, rest: Logs) {
  require is_trimmed(logs, kept) and later == grown(logs, more) and rest == grown(kept, more)
  require are_matched(logs) and are_matched(later)
  claim is_trimmed(later, rest) and has_grown(logs, later)
  claim every event: Event {
    if includes(rest.start, event) and has_event(later, event) { has_event(logs, event) }
  }

  prove every event: Event { includes(rest.start, event) == includes(kept.start, event) }
  prove every id: Text, event: Event {
    if includes(kept.start, event) {
      sends(later, event, id) == sends(logs, event, id)
        and receives(later, event, id) == receives(logs, event, id)
    }
  }

  prove is_tail(later, rest.start, rest.entries)
  prove is_consistent_cut(later, rest.start)
}

// The whole logs only have the forgotten messages besides, and nothing that's added mentions those.
proof fn new_ids_are_matched(logs: Logs, kept: Logs, more: [List<Entry>], later: Logs, rest: Logs) {
  require is_trimmed(logs, kept) and later == grown(logs, more) and rest == grown(kept, more)
  require are_matched(logs) and are_matched(rest) and not reuses_id(logs, more)
  claim are_matched(later)

  trimming_keeps_the_rest(logs, kept)
  growth_adds(logs, more, later)
  growth_adds(kept, more, rest)

  prove every id: Text, event: Event {
    if is_received_in(logs, kept.start, id) {
      sends(later, event, id) == sends(logs, event, id)
        and receives(later, event, id) == receives(logs, event, id)
    } else {
      sends(later, event, id) == sends(rest, event, id)
        and receives(later, event, id) == receives(rest, event, id)
    }
  }
}

spec fn is_added(logs: Logs, more: [List<Entry>], event: Event, entry: Entry) -> Bool {
  end = end_or_zero(logs, event.process)
  event.process < more.size and more[event.process].get(event.index - end) == entry
}

proof fn growth_adds(logs: Logs, more: [List<Entry>], later: Logs) {
  require later == grown(logs, more)
  claim every id: Text, event: Event {
    sends(later, event, id) == (sends(logs, event, id) or is_added(logs, more, event, :send(id)))
      and receives(later, event, id)
        == (receives(logs, event, id) or is_added(logs, more, event, :receive(id)))
  }
}

// The events inside the start go first, in the order that they had before the addition.
proof fn timelines_join(logs: Logs, later: Logs, rest: Logs) {
  require could_have_happened(logs) and has_grown(logs, later) and are_matched(later)
  require is_trimmed(later, rest) and could_have_happened(rest)
  require every event: Event {
    if includes(rest.start, event) and has_event(later, event) { has_event(logs, event) }
  }

  claim could_have_happened(later)

  trimming_keeps_the_rest(later, rest)
  prove every event: Event {
    if has_event(logs, event) {
      has_event(later, event) and later.entry(event) == logs.entry(event)
    }
  }

  prove every first: Timeline, second: Timeline {
    if is_timeline_of(logs, first) and is_timeline_of(rest, second) {
      any all: Timeline { is_timeline_of(later, all) }
    }
  } by {
    spec inside = first.events.filter(event => includes(rest.start, event))
    prove has_causes_first(later, inside)
    prove has_causes_first(later, second.events)
    prove is_timeline_of(later, Timeline { events: inside + second.events })
  }
}
