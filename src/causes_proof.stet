// The code looks at one message at a time. These lemmas carry that along whole chains of causes.

part of cuts

proof fn consistent_means_all_causes(logs: Logs, cut: [Size]) {
  require fits(logs, cut)
  claim is_consistent_cut(logs, cut) == has_all_causes(logs, cut)

  if is_consistent_cut(logs, cut) {
    prove every chain: List<Event> {
      if is_causal_chain(logs, chain) and includes(cut, chain[chain.size - 1]) {
        includes(cut, chain[0])
      }
    }
  } else {
    prove every send: Event, receive: Event {
      if is_message(logs, send, receive) { is_causal_chain(logs, [send, receive]) }
    }
  }
}

proof fn timeline_means_no_loop(logs: Logs) {
  claim every timeline: Timeline, messages: List<Message> {
    if is_timeline_of(logs, timeline) { not is_loop(logs, messages) }
  } by {
    // The last message is sent no earlier than the first, and yet it's sent before it.
    if is_loop(logs, messages) {
      sends_get_later(logs, timeline, messages, messages.size - 1)
      is_sent_first(logs, timeline, messages[messages.size - 1], messages[0])
    }
  }
}

proof fn sends_get_later(logs: Logs, timeline: Timeline, messages: [Message], at: Int) {
  require is_timeline_of(logs, timeline) and is_loop(logs, messages) and 0 <= at < messages.size
  claim time_of(timeline, messages[0].send) <= time_of(timeline, messages[at].send)
  decreases at

  if at > 0 {
    sends_get_later(logs, timeline, messages, at - 1)
    is_sent_first(logs, timeline, messages[at - 1], messages[at])
  }
}

proof fn is_sent_first(logs: Logs, timeline: Timeline, earlier: Message, later: Message) {
  require is_timeline_of(logs, timeline) and leads_to(earlier, later)
  require has_message(logs, earlier) and has_message(logs, later)
  claim time_of(timeline, earlier.send) < time_of(timeline, later.send)
}

spec fn time_of(timeline: Timeline, event: Event) -> Int {
  timeline.events.find_where(each => each == event) else -1
}
