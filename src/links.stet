// Matches each receive with its send, once, so that no search has to look an id up.

part of cuts

// Where the other end of an entry's message is. A send that nobody has received is unlinked.
type Link = unlinked | sent_to(Event) | received_from(Event)

// A message without its id.
data Ends { send: Event, receive: Event? }

fn History.link(self, event: Event) -> Link {
  proved require has_event(@kept(), event)

  @links[event.process][event.index - @start[event.process]]
}

fn History.message_of(self, send: Event) -> Message {
  proved require has_event(@kept(), send) and @entry(send) is :send(_)
  claim result.send == send and has_message(@kept(), result)

  :send(id) = @entry(send) else never
  Message { id, send, receive: if @link(send) is :sent_to(receive) { receive } else { none } }
}

// Returns the messages that the entries send or receive. They follow the cut `from`, and `known`
// has the messages before that.
fn match_messages(
  known: Map<Text, Ends>,
  from: [Size],
  entries: [List<Entry>],
  logs: ProofOnly<Logs>,
) -> Map<Text, Ends> fails Problem {
  claim if fails problem { has_problem(logs, problem) }

  var found = find_sends(known, from, entries, logs)
  for process, log in entries {
    for offset, entry in log {
      :receive(id) = entry else continue
      receive = Event { process, index: from[process] + offset }
      edit ends =
        found.get_or_insert_by(id, () => known.get(id) else fail Problem.never_sent(id, receive))
      if ends.receive is some(first) { fail :received_twice(id, first, receive) }
      ends.receive = receive
    }
  }

  found
}

fn find_sends(
  known: Map<Text, Ends>,
  from: [Size],
  entries: [List<Entry>],
  logs: ProofOnly<Logs>,
) -> Map<Text, Ends> fails Problem {
  claim if fails problem { has_problem(logs, problem) }

  var found = Map<Text, Ends>()
  for process, log in entries {
    for offset, entry in log {
      :send(id) = entry else continue
      send = Event { process, index: from[process] + offset }
      if (found.get(id) else known.get(id)) is some(first) {
        fail :sent_twice(id, first.send, send)
      }

      found[id] = Ends { send, receive: none }
    }
  }

  found
}

// Extends the links to cover the entries, which follow the cut `from`, and links these messages.
fn link_messages(
  edit links: List<List<Link>>,
  from: [Size],
  entries: [List<Entry>],
  messages: Map<Text, Ends>,
  logs: ProofOnly<Logs>,
) {
  claim are_linked(logs, from, links)

  for process, log in entries { links[process].grow_to(log.size, :unlinked) }

  for _, ends in messages {
    send = ends.send
    receive = ends.receive else continue
    links[receive.process][receive.index - from[receive.process]] = :received_from(send)
    if not send.is_in(from) {
      links[send.process][send.index - from[send.process]] = :sent_to(receive)
    }
  }
}

// The links are exactly the messages of the logs, seen from each end that's after the cut `from`.
spec fn are_linked(logs: Logs, from: [Size], links: [List<Link>]) -> Bool {
  has_shape(logs, from, links) and every send: Event, receive: Event {
    has_link(from, links, send, :sent_to(receive))
        == (is_message(logs, send, receive) and not includes(from, send))
      and has_link(from, links, receive, :received_from(send))
        == (is_message(logs, send, receive) and not includes(from, receive))
  }
}

spec fn has_shape(logs: Logs, from: [Size], links: [List<Link>]) -> Bool {
  fits(logs, from)
    and links.size == logs.count()
    and every process, row in links { from[process] + row.size == logs.end(process) }
}

spec fn has_link(from: [Size], links: [List<Link>], event: Event, link: Link) -> Bool {
  event.process < from.size
    and event.process < links.size
    and 0 <= event.index - from[event.process] < links[event.process].size
    and links[event.process][event.index - from[event.process]] == link
}

// Whether a pass over the logs, one after another, meets the event before logs[process][index].
spec fn is_before(event: Event, process: Int, index: Int) -> Bool {
  event.process < process or (event.process == process and event.index < index)
}
