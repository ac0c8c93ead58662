// Questions about a cut that the caller chose.

part of cuts

// Whether everything that's received inside the cut is sent inside it too.
pub fn History.is_consistent(self, cut: [Size]) -> Bool fails BadCut {
  claim fails == not fits(@kept(), cut)
  claim if fails fault { has_bad_cut(@kept(), cut, fault) }
  claim if succeeds { result == is_consistent_cut(@kept(), cut) }
  claim if succeeds { result == has_all_causes(@kept(), cut) } by {
    consistent_means_all_causes(@kept(), cut)
  }

  claim never panics
  claim terminates

  @check_fit(cut)
  for process, position in cut {
    for index in @start[process]..position {
      invariant has_causes_before(@kept(), cut, process, index)

      :received_from(send) = @link(Event { process, index }) else continue
      if not send.is_included_in(cut) { return false }
    }
  }

  true
}

// Returns the messages that are sent inside the cut, and received after it or never. They're in the
// order of their sends, log by log, and may be carried ones. The cut needn't be consistent.
pub fn History.in_flight(self, cut: [Size]) -> List<Message> fails BadCut {
  claim fails == not fits(@kept(), cut)
  claim if fails fault { has_bad_cut(@kept(), cut, fault) }
  claim if succeeds {
    are_in_order(result)
      and every message: Message { result.has(message) == is_in_flight(@kept(), cut, message) }
  }

  claim never panics
  claim terminates

  @check_fit(cut)

  // A log's carried messages were all sent before its kept entries. So taking the two in turn, log
  // by log, lists the sends in order with no need for a sort.
  var messages = List<Message>(), next_carried: Size = 0
  for process in 0..cut.size {
    // The earlier logs are done, and `next_carried` has passed just their messages.
    invariant lists_in_flight_before(@kept(), cut, messages, process, 0)
      and is_first_carried(@carried, process, next_carried)

    next_carried = @list_carried(edit messages, cut, process, next_carried)
    @list_kept(edit messages, cut, process)
  }

  messages
}

// Lists those of one process's carried messages that are in flight. They begin at `first` in
// `carried`, and this returns where the next process's begin. Their sends have no entries or links
// any more, so each is looked up by its id.
fn History.list_carried(
  self,
  edit messages: List<Message>,
  cut: [Size],
  process: Size,
  first: Size,
) -> Size {
  spec logs = @kept()

  proved require fits(logs, cut) and process < cut.size
  proved require lists_in_flight_before(logs, cut, messages, process, 0)
  proved require is_first_carried(@carried, process, first)
  claim lists_in_flight_before(logs, cut, messages, process, @start[process])
  claim is_first_carried(@carried, process + 1, result)

  var next = first
  while @carried.get(next) is some(carried) and carried.send.process == process {
    invariant lists_in_flight_before(
      logs,
      cut,
      messages,
      process,
      index_reached(logs, process, next),
    )
    invariant next <= @carried.size and every at, each in @carried {
      (at < next) == is_before(each.send, process, index_reached(logs, process, next))
    }

    decreases @carried.size - next

    prove sends(logs, carried.send, carried.id)

    next += 1
    route = @messages.get(carried.id) else never
    if route.receive is some(receive) and receive.is_included_in(cut) { continue }
    messages.push(route.with_id(carried.id))
  }

  next
}

// Lists the messages in flight that one process's kept entries send.
fn History.list_kept(self, edit messages: List<Message>, cut: [Size], process: Size) {
  spec logs = @kept()

  proved require fits(logs, cut) and process < cut.size
  proved require lists_in_flight_before(logs, cut, messages, process, @start[process])
  claim lists_in_flight_before(logs, cut, messages, process + 1, 0)

  for index in @start[process]..cut[process] {
    invariant lists_in_flight_before(logs, cut, messages, process, index)

    send = Event { process, index }
    if @entry(send) is not :send(_) { continue }
    if @link(send) is :sent_to(receive) and receive.is_included_in(cut) { continue }
    messages.push(@message_of(send))
  }
}

fn History.check_fit(self, cut: [Size]) fails BadCut {
  claim fails == not fits(@kept(), cut)
  claim if fails fault { has_bad_cut(@kept(), cut, fault) }

  if cut.size != @logs.size { fail :wrong_size(cut.size, @logs.size) }
  for process, position in cut {
    if position < @start[process] { fail :before_the_start(process, @start[process]) }
    if position > @end_of(process) { fail :past_the_end(process) }
  }
}

spec fn has_causes_before(logs: Logs, cut: [Size], process: Int, index: Int) -> Bool {
  every send: Event, receive: Event {
    if is_message(logs, send, receive) and is_before(receive, process, index) {
      if includes(cut, receive) { includes(cut, send) }
    }
  }
}

spec fn lists_in_flight_before(
  logs: Logs,
  cut: [Size],
  messages: [Message],
  process: Int,
  index: Int,
) -> Bool {
  are_in_order(messages) and every message: Message {
    messages.has(message)
      == (is_in_flight(logs, cut, message) and is_before(message.send, process, index))
  }
}

// The carried messages before `first` are just those of the earlier processes.
spec fn is_first_carried(carried: [Carried], process: Int, first: Size) -> Bool {
  first <= carried.size
    and every at, message in carried { (at < first) == (message.send.process < process) }
}

// How far into a log the walk is when `carried[next]` is next. It's at the start once that process
// has no more.
spec fn index_reached(logs: Logs, process: Size, next: Size) -> Int {
  require process < logs.count()

  if logs.carried.get(next) is some(message) and message.send.process == process {
    message.send.index
  } else {
    logs.start[process]
  }
}
