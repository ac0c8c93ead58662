// Makes a history from the plain data that a trimmed one shows.

part of cuts

// Takes a history's start, its carried messages in any order, and its entries from the start on.
pub fn History.resume(
  take start: Cut,
  take carried: List<Carried>,
  take logs: List<List<Entry>>,
) -> History fails BadStart | Problem {
  spec given = Logs { start: old start, carried: old carried, entries: old logs }

  claim succeeds == (is_start(old start, old carried, old logs.size) and could_have_happened(given))
  claim if succeeds {
    result.start == old start
      and result.logs == old logs
      and is_permutation(result.carried, old carried)
  }

  claim if fails BadStart(fault) { has_bad_start(old start, old carried, old logs.size, fault) }
  claim if fails Problem(problem) { has_problem(given, problem) }
  claim never panics
  claim terminates

  if start.size != logs.size { fail BadStart.wrong_size(start.size, logs.size) }
  messages = index_carried(start, carried)
  sorted = carried.sorted_by(message => (message.send.process, message.send.index))
  spec empty = Logs { start, carried: sorted, entries: start.map(_ => []) }
  prove is_timeline_of(empty, Timeline { events: [] })

  var history = History {
    start,
    carried: sorted,
    logs: List.filled(logs.size, List<Entry>()),
    links: List.filled(logs.size, List<Link>()),
    messages,
  }

  prove grown(history.kept(), logs) == Logs { ..given, carried: history.carried }
  proof carried_order_is_ignored(given, grown(history.kept(), logs))

  history.add(logs)
  history
}

fn index_carried(start: [Size], carried: [Carried]) -> Map<Text, Route> fails BadStart {
  claim succeeds == is_start(start, carried, start.size)
  claim if succeeds { are_indexed_carried(carried, result) }
  claim if fails fault { has_bad_start(start, carried, start.size, fault) }

  var messages = Map<Text, Route>(), places = Map<Event, Size>()
  for place, message in carried {
    invariant is_start(start, carried[..place], start.size)
      and are_indexed_carried(carried[..place], messages)
    invariant every send: Event {
      if places.get(send) is some(at) { at < place and carried[at].send == send }
    }

    invariant every at in 0..place { places.has(carried[at].send) }

    Carried { id, send } = message
    if send.process >= start.size or not send.is_included_in(start) { fail :not_inside(message) }
    if messages.get(id) is some(first) { fail :same_id(id, first.send, send) }
    if places.get(send) is some(first) { fail :same_send(send, carried[first].id, id) }
    messages[id] = Route { send, receive: none }
    places[send] = place
  }

  messages
}

// The start has a position for each log, and the messages could all have been sent inside it.
pub spec fn is_start(start: [Size], carried: [Carried], log_count: Int) -> Bool {
  opaque
  start.size == log_count and every later, message in carried {
    includes(start, message.send) and every earlier in 0..later {
      carried[earlier].id != message.id and carried[earlier].send != message.send
    }
  }
}

spec fn are_indexed_carried(carried: [Carried], messages: Map<Text, Route>) -> Bool {
  (every id: Text {
    if messages.get(id) is some(route) {
      route.receive is none and carried.has(Carried { id, send: route.send })
    }
  }) and every message in carried { is_send(messages.get(message.id), message.send) }
}

internal proof fn carried_order_is_ignored(logs: Logs, other: Logs) {
  require other.start == logs.start and other.entries == logs.entries
  require every message: Carried { other.carried.has(message) == logs.carried.has(message) }
  claim could_have_happened(other) == could_have_happened(logs)
  claim every problem: Problem { has_problem(other, problem) == has_problem(logs, problem) }

  prove every message: Message { has_message(other, message) == has_message(logs, message) }
}
