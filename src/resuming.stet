// Makes a history from the plain data that a trimmed one shows.

part of cuts

// Takes a history's start, its carried messages in any order, and its entries from the start on.
pub fn History.resume(
  take start: Cut,
  take carried: List<Carried>,
  take logs: List<List<Entry>>,
) -> History fails BadStart | Problem {
  spec given = Logs { start: old start, carried: old carried, entries: old logs }

  claim succeeds == (is_start(old start, old carried, old logs.size) and could_have_happened(given))
  claim if succeeds {
    result.start == old start
      and result.logs == old logs
      and is_permutation(result.carried, old carried)
  }

  claim if fails BadStart(fault) { has_bad_start(old start, old carried, old logs.size, fault) }
  claim if fails Problem(problem) { has_problem(given, problem) }
  claim never panics
  claim terminates

  if start.size != logs.size { fail BadStart.wrong_size(start.size, logs.size) }
  messages = index_carried(start, carried)
  var history = History {
    start,
    carried: carried.sorted_by(message => (message.send.process, message.send.index)),
    logs: List.filled(logs.size, List<Entry>()),
    links: List.filled(logs.size, List<Link>()),
    messages,
  }

  history.add(logs)
  history
}

fn index_carried(start: [Size], carried: [Carried]) -> Map<Text, Ends> fails BadStart {
  var messages = Map<Text, Ends>(), places = Map<Event, Size>()
  for place, message in carried {
    Carried { id, send } = message
    if send.process >= start.size or not send.is_in(start) { fail :not_inside(message) }
    if messages.get(id) is some(first) { fail :same_id(id, first.send, send) }
    if places.get(send) is some(first) { fail :same_send(send, carried[first].id, id) }
    messages[id] = Ends { send, receive: none }
    places[send] = place
  }

  messages
}

// The start has a position for each log, and the messages could all have been sent inside it.
pub spec fn is_start(start: [Size], carried: [Carried], log_count: Int) -> Bool {
  start.size == log_count and every later, message in carried {
    includes(start, message.send) and every earlier in 0..later {
      carried[earlier].id != message.id and carried[earlier].send != message.send
    }
  }
}
