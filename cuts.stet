// Finds the global moments that could have existed in the logs of several processes that exchange
// messages.

pub module

part src/links, src/problems

// One line of a process's log. A send and a receive with the same id are the two ends of a message.
pub type Entry = local | checkpoint | send(Text) | receive(Text)

// Names the entry logs[process][index].
pub data Event { process: Size, index: Size }

// A log for each process, in which every receive has been matched with its send.
pub type History { pub readonly logs: List<List<Entry>>, links: List<List<Link>> }
  claim are_linked(@logs, @links)

// Accepts the logs if they could have happened. A message needn't have been received yet.
pub fn History.new(take logs: List<List<Entry>>) -> History fails Problem {
  claim if succeeds { result.logs == old logs and are_matched(old logs) }
  claim if fails problem { has_problem(old logs, problem) }

  links = link_messages(logs)
  History { logs, links }
}

// The claims are written in terms of these definitions, which are never compiled.

pub spec fn has_event(logs: [List<Entry>], event: Event) -> Bool {
  event.process < logs.size and event.index < logs[event.process].size
}

pub spec fn sends(logs: [List<Entry>], event: Event, id: Text) -> Bool {
  has_event(logs, event) and logs[event.process][event.index] == :send(id)
}

pub spec fn receives(logs: [List<Entry>], event: Event, id: Text) -> Bool {
  has_event(logs, event) and logs[event.process][event.index] == :receive(id)
}

// Whether two events are the ends of one message.
pub spec fn is_message(logs: [List<Entry>], send: Event, receive: Event) -> Bool {
  has_event(logs, send)
    and logs[send.process][send.index] is :send(id)
    and receives(logs, receive, id)
}

// No id is sent twice or received twice, and each one that's received is sent.
pub spec fn are_matched(logs: [List<Entry>]) -> Bool {
  every id: Text, event: Event {
    (if receives(logs, event, id) {
      any send: Event { sends(logs, send, id) }
    })
      and every other: Event {
        (if sends(logs, event, id) and sends(logs, other, id) { event == other })
          and (if receives(logs, event, id) and receives(logs, other, id) { event == other })
      }
  }
}
