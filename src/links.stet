// Matches each receive with its send, once, so that no search has to look an id up.

part of cuts

// Where the other end of an entry's message is. A send that nobody has received is unlinked.
type Link = unlinked | sent_to(Event) | received_from(Event)

fn History.link(self, event: Event) -> Link {
  proved require has_event(@kept(), event)

  @links[event.process][event.index - @start[event.process]]
}

fn History.message_of(self, send: Event) -> Message {
  proved require has_event(@kept(), send) and @entry(send) is :send(_)
  claim result.send == send and has_message(@kept(), result)

  :send(id) = @entry(send) else never
  Message { id, send, receive: if @link(send) is :sent_to(receive) { receive } else { none } }
}

fn link_messages(entries: [List<Entry>]) -> List<List<Link>> fails Problem {
  spec logs = whole(entries)

  claim if succeeds { are_linked(logs, result) and are_matched(logs) }
  claim if fails problem { has_problem(logs, problem) }

  senders = find_sends(entries)
  var links = entries.map(log => List.filled(log.size, Link.unlinked))
  for process, log in entries {
    invariant are_linked_before(logs, links, process, 0)

    for index, entry in log {
      invariant are_linked_before(logs, links, process, index)

      :receive(id) = entry else continue
      receive = Event { process, index }
      send = senders.get(id) else fail :never_sent(id, receive)
      if links[send.process][send.index] is :sent_to(first) {
        fail :received_twice(id, first, receive)
      }

      links[send.process][send.index] = :sent_to(receive)
      links[process][index] = :received_from(send)
    }
  }

  links
}

fn find_sends(entries: [List<Entry>]) -> Map<Text, Event> fails Problem {
  spec logs = whole(entries)

  claim if succeeds {
    every id: Text, send: Event { sends(logs, send, id) == (result.get(id) == send) }
  }

  claim if fails problem { has_problem(logs, problem) }

  var senders = Map<Text, Event>()
  for process, log in entries {
    for index, entry in log {
      invariant every id: Text, send: Event {
        (senders.get(id) == send) == (sends(logs, send, id) and is_before(send, process, index))
      }

      :send(id) = entry else continue
      send = Event { process, index }
      if senders.get(id) is some(first) { fail :sent_twice(id, first, send) }
      senders[id] = send
    }
  }

  senders
}

// The links are exactly the messages of the logs, seen from both ends.
spec fn are_linked(logs: Logs, links: [List<Link>]) -> Bool {
  have_same_shape(logs, links) and every send: Event, receive: Event {
    is_message(logs, send, receive) == has_link(logs, links, send, :sent_to(receive))
      and is_message(logs, send, receive) == has_link(logs, links, receive, :received_from(send))
  }
}

// The same, for the receives that come before logs[process][index], which all have a send.
spec fn are_linked_before(logs: Logs, links: [List<Link>], process: Int, index: Int) -> Bool {
  have_same_shape(logs, links)
    and (every send: Event, receive: Event {
      is_done = is_message(logs, send, receive) and is_before(receive, process, index)
      is_done == has_link(logs, links, send, :sent_to(receive))
        and is_done == has_link(logs, links, receive, :received_from(send))
    })
    and every id: Text, receive: Event {
      if receives(logs, receive, id) and is_before(receive, process, index) {
        links[receive.process][receive.index] is :received_from(send) and sends(logs, send, id)
      }
    }
}

spec fn have_same_shape(logs: Logs, links: [List<Link>]) -> Bool {
  links.size == logs.count()
    and every process, log in logs.entries { links[process].size == log.size }
}

spec fn has_link(logs: Logs, links: [List<Link>], event: Event, link: Link) -> Bool {
  has_event(logs, event) and links[event.process][event.index - logs.start[event.process]] == link
}

// Whether a pass over the logs, one after another, meets the event before logs[process][index].
spec fn is_before(event: Event, process: Int, index: Int) -> Bool {
  event.process < process or (event.process == process and event.index < index)
}
