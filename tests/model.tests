// A slow model, written from the spec's words. It calls none of the package's functions.
import cuts { Entry, Event, Message }

pub fn events(logs: [List<Entry>]) -> List<Event> {
  var found = List<Event>()
  for process, log in logs {
    for index in 0..log.size { found.push(Event { process, index }) }
  }

  found
}

// In the order of their sends, log by log.
pub fn messages(logs: [List<Entry>]) -> List<Message> {
  all = events(logs)
  var found = List<Message>()
  for send in all {
    :send(id) = logs[send.process][send.index] else continue
    receive = all.find_where(event => logs[event.process][event.index] == :receive(id))
    found.push(Message { id, send, receive: receive.map(at => all[at]) })
  }

  found
}

pub fn leads_to(earlier: Message, later: Message) -> Bool {
  receive = earlier.receive else return false
  receive.process == later.send.process and receive.index < later.send.index
}

// Whether some message is among its own causes.
pub fn has_loop(logs: [List<Entry>]) -> Bool {
  all = messages(logs)
  var causes = all.map(earlier => all.map(later => leads_to(earlier, later)))
  for via in 0..all.size {
    for from in 0..all.size {
      for to in 0..all.size {
        if causes[from][via] and causes[via][to] { causes[from][to] = true }
      }
    }
  }

  for at in 0..all.size {
    if causes[at][at] { return true }
  }

  false
}
