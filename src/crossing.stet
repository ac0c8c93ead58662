// Questions about a cut that the caller chose.

part of cuts

// Whether everything that's received inside the cut is sent inside it too.
pub fn History.is_consistent(self, cut: [Size]) -> Bool fails BadCut {
  claim fails == not fits(@kept(), cut)
  claim if fails fault { has_bad_cut(@kept(), cut, fault) }
  claim if succeeds { result == is_consistent_cut(@kept(), cut) }
  claim if succeeds { result == has_all_causes(@kept(), cut) } by {
    consistent_means_all_causes(@kept(), cut)
  }

  claim never panics
  claim terminates

  @check_fit(cut)
  for process, position in cut {
    for index in @start[process]..position {
      invariant has_causes_before(@kept(), cut, process, index)

      :received_from(send) = @link(Event { process, index }) else continue
      if not send.is_included_in(cut) { return false }
    }
  }

  true
}

// Returns the messages that are sent inside the cut, and received after it or never. They're in the
// order of their sends, log by log, and may be carried ones. The cut needn't be consistent.
pub fn History.in_flight(self, cut: [Size]) -> List<Message> fails BadCut {
  claim fails == not fits(@kept(), cut)
  claim if fails fault { has_bad_cut(@kept(), cut, fault) }
  claim if succeeds {
    are_in_order(result)
      and every message: Message { result.has(message) == is_in_flight(@kept(), cut, message) }
  }

  claim never panics
  claim terminates

  @check_fit(cut)
  var messages = List<Message>(), next_carried: Size = 0
  for process, position in cut {
    invariant lists_in_flight_before(@kept(), cut, messages, process, 0)
    invariant next_carried <= @carried.size
      and every at, carried in @carried { (at < next_carried) == (carried.send.process < process) }

    spec var index_done = 0
    while @carried.get(next_carried) is some(carried) and carried.send.process == process {
      invariant lists_in_flight_before(@kept(), cut, messages, process, index_done)
      invariant 0 <= index_done <= @start[process]
      invariant next_carried <= @carried.size and every at, each in @carried {
        (at < next_carried) == is_before(each.send, process, index_done)
      }

      decreases @carried.size - next_carried

      prove sends(@kept(), carried.send, carried.id)
      spec index_done = carried.send.index + 1

      next_carried += 1
      route = @messages.get(carried.id) else never
      if route.receive is some(receive) and receive.is_included_in(cut) { continue }
      messages.push(Message { id: carried.id, send: carried.send, receive: route.receive })
    }

    for index in @start[process]..position {
      invariant lists_in_flight_before(@kept(), cut, messages, process, index)

      send = Event { process, index }
      if @entry(send) is not :send(_) { continue }
      if @link(send) is :sent_to(receive) and receive.is_included_in(cut) { continue }
      messages.push(@message_of(send))
    }
  }

  messages
}

fn History.check_fit(self, cut: [Size]) fails BadCut {
  claim fails == not fits(@kept(), cut)
  claim if fails fault { has_bad_cut(@kept(), cut, fault) }

  if cut.size != @logs.size { fail :wrong_size(cut.size, @logs.size) }
  for process, position in cut {
    if position < @start[process] { fail :before_the_start(process, @start[process]) }
    if position > @end_of(process) { fail :past_the_end(process) }
  }
}

spec fn has_causes_before(logs: Logs, cut: [Size], process: Int, index: Int) -> Bool {
  every send: Event, receive: Event {
    if is_message(logs, send, receive) and is_before(receive, process, index) {
      if includes(cut, receive) { includes(cut, send) }
    }
  }
}

spec fn lists_in_flight_before(
  logs: Logs,
  cut: [Size],
  messages: [Message],
  process: Int,
  index: Int,
) -> Bool {
  are_in_order(messages) and every message: Message {
    messages.has(message)
      == (is_in_flight(logs, cut, message) and is_before(message.send, process, index))
  }
}
