// Matches each receive with its send, once, so that no search has to look an id up.

part of cuts

// Where an entry's message goes, or came from. A send that nobody has received is unlinked.
type Link = unlinked | sent_to(Event) | received_from(Event)

// Where a message is sent, and where it's received, if it is.
data Route { send: Event, receive: Event? }

fn Route.with_id(self, take id: Text) -> Message { Message { id, send: @send, receive: @receive } }

fn History.link(self, event: Event) -> Link {
  proved require has_event(@kept(), event)
  claim every other: Event {
    (result == :sent_to(other)) == is_message(@kept(), event, other)
      and (result == :received_from(other)) == is_message(@kept(), other, event)
  }

  @links[event.process][event.index - @start[event.process]]
}

fn History.message_of(self, send: Event) -> Message {
  proved require has_event(@kept(), send) and @kept().entry(send) is :send(_)
  claim result.send == send and has_message(@kept(), result)

  :send(id) = @entry(send) else never
  route = Route { send, receive: if @link(send) is :sent_to(receive) { receive } else { none } }
  route.with_id(id)
}

// Returns the messages that the entries send or receive. They follow the cut `from`, and `known`
// has the messages before that.
fn match_messages(
  known: Map<Text, Route>,
  from: [Size],
  entries: [List<Entry>],
  logs: ProofOnly<Logs>,
) -> Map<Text, Route> fails Problem {
  proved require is_tail(logs, from, entries) and has_room(logs) and are_known(logs, from, known)
  claim if succeeds { are_found(logs, known, result) and are_matched(logs) }
  claim if fails problem { has_problem(logs, problem) }

  var found = find_sends(known, from, entries, logs)
  for process, log in entries {
    invariant has_sends_before(logs, from, known, found, entries.size, 0)
    invariant has_receives_before(logs, from, known, found, process, 0)

    for offset, entry in log {
      invariant has_sends_before(logs, from, known, found, entries.size, 0)
      invariant has_receives_before(logs, from, known, found, process, from[process] + offset)

      :receive(id) = entry else continue
      receive = Event { process, index: from[process] + offset }
      prove receives(logs, receive, id)

      edit route =
        found.get_or_insert_by(id, () => known.get(id) else fail Problem.never_sent(id, receive))
      if route.receive is some(first) { fail :received_twice(id, first, receive) }
      route.receive = receive
    }
  }

  found
}

fn find_sends(
  known: Map<Text, Route>,
  from: [Size],
  entries: [List<Entry>],
  logs: ProofOnly<Logs>,
) -> Map<Text, Route> fails Problem {
  proved require is_tail(logs, from, entries) and has_room(logs) and are_known(logs, from, known)
  claim if succeeds {
    has_sends_before(logs, from, known, result, entries.size, 0) and are_new_sends(known, result)
  }

  claim if fails problem { has_problem(logs, problem) }

  var found = Map<Text, Route>()
  for process, log in entries {
    invariant has_sends_before(logs, from, known, found, process, 0) and are_new_sends(known, found)

    for offset, entry in log {
      invariant has_sends_before(logs, from, known, found, process, from[process] + offset)
      invariant are_new_sends(known, found)

      :send(id) = entry else continue
      send = Event { process, index: from[process] + offset }
      if (found.get(id) else known.get(id)) is some(first) {
        fail :sent_twice(id, first.send, send)
      }

      found[id] = Route { send, receive: none }
    }
  }

  found
}

// Extends the links to cover the entries, which follow the cut `from`, and links these messages.
fn link_messages(
  edit links: List<List<Link>>,
  from: [Size],
  entries: [List<Entry>],
  messages: Map<Text, Route>,
  logs: ProofOnly<Logs>,
) {
  proved require is_tail(logs, from, entries) and are_matched(logs) and links.size == entries.size
  proved require every process, row in links { row.size <= entries[process].size }
  proved require every id, route in messages {
    is_route_of(logs, id, route)
      and not (route.receive is some(receive) and includes(from, receive))
  }

  proved require has_true_links(logs, from, links)
  proved require every id: Text, send: Event, receive: Event {
    if sends(logs, send, id) and receives(logs, receive, id) and not messages.has(id) {
      is_linked(from, links, send, receive)
    }
  }

  claim are_linked(logs, from, links)

  lengthen(edit links, entries)
  prove every event: Event, link: Link {
    if link is not :unlinked {
      has_link(from, links, event, link) == has_link(from, old links, event, link)
    }
  }

  for _, route in messages {
    invariant has_shape(logs, from, links) and has_true_links(logs, from, links)
    invariant every id: Text, send: Event, receive: Event {
      if sends(logs, send, id) and receives(logs, receive, id) and not _rest.has(id) {
        is_linked(from, links, send, receive)
      }
    }

    send = route.send
    receive = route.receive else continue
    links[receive.process][receive.index - from[receive.process]] = :received_from(send)
    if not send.is_included_in(from) {
      links[send.process][send.index - from[send.process]] = :sent_to(receive)
    }
  }
}

fn lengthen(edit links: List<List<Link>>, entries: [List<Entry>]) {
  proved require links.size == entries.size
    and every process, row in links { row.size <= entries[process].size }
  claim links.size == entries.size and every process, row in links {
    row.size == entries[process].size
      and every at, link in row { link == ((old links)[process].get(at) else :unlinked) }
  }

  for process, log in entries { links[process].grow_to(log.size, :unlinked) }
}

// The links are exactly the messages of the logs, seen from each event after the cut `from`.
spec fn are_linked(logs: Logs, from: [Size], links: [List<Link>]) -> Bool {
  opaque
  has_shape(logs, from, links)
    and has_true_links(logs, from, links)
    and every send: Event, receive: Event {
      if is_message(logs, send, receive) { is_linked(from, links, send, receive) }
    }
}

spec fn has_true_links(logs: Logs, from: [Size], links: [List<Link>]) -> Bool {
  every send: Event, receive: Event {
    (if has_link(from, links, send, :sent_to(receive)) { is_message(logs, send, receive) })
      and (if has_link(from, links, receive, :received_from(send)) {
        is_message(logs, send, receive)
      })
  }
}

spec fn is_linked(from: [Size], links: [List<Link>], send: Event, receive: Event) -> Bool {
  (includes(from, send) or has_link(from, links, send, :sent_to(receive)))
    and (includes(from, receive) or has_link(from, links, receive, :received_from(send)))
}

spec fn has_shape(logs: Logs, from: [Size], links: [List<Link>]) -> Bool {
  fits(logs, from)
    and links.size == logs.count()
    and every process, row in links { from[process] + row.size == logs.end(process) }
}

spec fn has_link(from: [Size], links: [List<Link>], event: Event, link: Link) -> Bool {
  event.process < from.size
    and event.process < links.size
    and 0 <= event.index - from[event.process] < links[event.process].size
    and links[event.process][event.index - from[event.process]] == link
}

// The Map has exactly the messages of the logs.
spec fn are_indexed(logs: Logs, messages: Map<Text, Route>) -> Bool {
  opaque
  every id: Text, event: Event {
    is_send(messages.get(id), event) == sends(logs, event, id)
      and is_receive(messages.get(id), event) == receives(logs, event, id)
  }
}

// The same, for the sends and receives that are inside the cut.
spec fn are_known(logs: Logs, cut: [Size], known: Map<Text, Route>) -> Bool {
  every id: Text, event: Event {
    is_send(known.get(id), event) == (sends(logs, event, id) and includes(cut, event))
      and is_receive(known.get(id), event) == (receives(logs, event, id) and includes(cut, event))
  }
}

// The two Maps together have exactly the messages of the logs, and none was received in both.
spec fn are_found(logs: Logs, known: Map<Text, Route>, found: Map<Text, Route>) -> Bool {
  (every id: Text, event: Event {
    is_send(look_up(known, found, id), event) == sends(logs, event, id)
      and is_receive(look_up(known, found, id), event) == receives(logs, event, id)
  }) and were_unreceived(known, found)
}

spec fn were_unreceived(known: Map<Text, Route>, found: Map<Text, Route>) -> Bool {
  every id: Text {
    if found.has(id) and known.get(id) is some(route) { route.receive is none }
  }
}

spec fn are_new_sends(known: Map<Text, Route>, found: Map<Text, Route>) -> Bool {
  every id: Text {
    if found.get(id) is some(route) { route.receive is none and not known.has(id) }
  }
}

spec fn has_sends_before(
  logs: Logs,
  from: [Size],
  known: Map<Text, Route>,
  found: Map<Text, Route>,
  process: Int,
  index: Int,
) -> Bool {
  every id: Text, send: Event {
    is_send(look_up(known, found, id), send)
      == (sends(logs, send, id) and (includes(from, send) or is_before(send, process, index)))
  }
}

spec fn has_receives_before(
  logs: Logs,
  from: [Size],
  known: Map<Text, Route>,
  found: Map<Text, Route>,
  process: Int,
  index: Int,
) -> Bool {
  were_unreceived(known, found) and every id: Text, receive: Event {
    is_receive(look_up(known, found, id), receive)
      == (receives(logs, receive, id)
        and (includes(from, receive) or is_before(receive, process, index)))
  }
}

spec fn look_up(known: Map<Text, Route>, found: Map<Text, Route>, id: Text) -> Route? {
  if found.has(id) { found.get(id) } else { known.get(id) }
}

spec fn is_send(message: Route?, event: Event) -> Bool {
  message is some(route) and route.send == event
}

spec fn is_receive(message: Route?, event: Event) -> Bool {
  message is some(route) and route.receive == event
}

spec fn is_route_of(logs: Logs, id: Text, route: Route) -> Bool {
  sends(logs, route.send, id)
    and every event: Event { receives(logs, event, id) == (route.receive == event) }
}
