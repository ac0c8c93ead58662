// Why logs, an addition, a cut, spares or a start are refused.

part of cuts

pub type Problem =
  | sent_twice(Text, Event, Event)
  | received_twice(Text, Event, Event)
  | never_sent(Text, Event)
  // Each message is received before the next is sent, and the last before the first is sent.
  | causal_loop(List<Message>)
  // This process's log would end past the largest Size, which takes a resumed start that's near it.
  | too_long(Size)

Problem is Shown {
  fn text(self) -> Text {
    match self {
      :sent_twice(id, first, second) => "message {id} is sent twice, at {first} and at {second}"
      :received_twice(id, first, second) =>
        "message {id} is received twice, at {first} and at {second}"
      :never_sent(id, receive) => "message {id} is received at {receive}, but no log sends it"
      :causal_loop(messages) => {
        steps = messages.map(message => "{message}").join(", and then ")
        "messages form a causal loop: {steps}, which is before the first send"
      }
      :too_long(process) => "log {process} would end past position {Size.largest()}"
    }
  }
}

// An addition's lists can't begin at these positions.
pub type BadAddition =
  | wrong_size(Size, Size)    // The numbers of positions and of lists.
  | past_the_end(Size, Size)  // The process whose list begins too late, and where its log ends.

BadAddition is Shown {
  fn text(self) -> Text {
    match self {
      :wrong_size(positions, lists) => "the addition has {positions.with_noun("position", "positions")} for {lists.with_noun("list", "lists")}"
      :past_the_end(process, end) =>
        "the addition begins past the end of log {process}, which is at {end}"
    }
  }
}

// The cut isn't one of this history.
pub type BadCut =
  | wrong_size(Size, Size)        // The numbers of positions and of logs.
  | past_the_end(Size)            // The process whose position is too large.
  | before_the_start(Size, Size)  // The process whose position is too small, and where it starts.

BadCut is Shown {
  fn text(self) -> Text {
    match self {
      :wrong_size(positions, logs) => "the cut has {positions.with_noun("position", "positions")} for {logs.with_noun("log", "logs")}"
      :past_the_end(process) => "the cut is past the end of log {process}"
      :before_the_start(process, start) =>
        "the cut is before the start of log {process}, which is at {start}"
    }
  }
}

// A list of spares doesn't have one number for each log.
pub type BadSpares =
  | wrong_size(Size, Size)  // The sizes of the list and of the history.

BadSpares is Shown {
  fn text(self) -> Text {
    :wrong_size(numbers, logs) = self
    "the spares have {numbers.with_noun("number", "numbers")} for {logs.with_noun("log", "logs")}"
  }
}

// A history can't be resumed from this start and these carried messages.
pub type BadStart =
  | wrong_size(Size, Size)  // The numbers of positions and of logs.
  | not_inside(Carried)
  | same_id(Text, Event, Event)
  | same_send(Event, Text, Text)

BadStart is Shown {
  fn text(self) -> Text {
    match self {
      :wrong_size(positions, logs) => "the start has {positions.with_noun("position", "positions")} for {logs.with_noun("log", "logs")}"
      :not_inside(message) =>
        "message {message.id} is carried from {message.send}, which isn't inside the start"
      :same_id(id, first, second) => "message {id} is carried twice, from {first} and from {second}"
      :same_send(send, first, second) =>
        "messages {first} and {second} are both carried from {send}"
    }
  }
}

Message is Shown {
  fn text(self) -> Text {
    receive = @receive else return "{@id} is sent at {@send} and never received"
    "{@id} is sent at {@send} and received at {receive}"
  }
}

Event is Shown {
  fn text(self) -> Text { "entry {@index} of log {@process}" }
}

// Whether the logs really have this problem, at the events that it names.
pub spec fn has_problem(logs: Logs, problem: Problem) -> Bool {
  match problem {
    :sent_twice(id, first, second) =>
      first != second and sends(logs, first, id) and sends(logs, second, id)
    :received_twice(id, first, second) =>
      first != second and receives(logs, first, id) and receives(logs, second, id)
    :never_sent(id, receive) => receives(logs, receive, id)
      and every event: Event { not sends(logs, event, id) }
    :causal_loop(messages) => is_loop(logs, messages)
    :too_long(process) => process < logs.count() and logs.end(process) > 1 << 56
  }
}

// Whether an addition's positions really have this fault. Only the first gap may be named.
pub spec fn has_bad_addition(
  logs: Logs,
  from: [Size],
  list_count: Int,
  fault: BadAddition,
) -> Bool {
  match fault {
    :wrong_size(positions, lists) =>
      positions == from.size and lists == list_count and positions != lists
    :past_the_end(process, end) => from.size == list_count
      and process < from.size
      and end == end_or_zero(logs, process)
      and from[process] > end
      and every earlier in 0..process { from[earlier] <= end_or_zero(logs, earlier) }
  }
}

// Whether the cut really has this fault, with the numbers that it gives.
pub spec fn has_bad_cut(logs: Logs, cut: [Size], fault: BadCut) -> Bool {
  match fault {
    :wrong_size(positions, log_count) =>
      positions == cut.size and log_count == logs.count() and positions != log_count
    :past_the_end(process) =>
      cut.size == logs.count() and process < logs.count() and cut[process] > logs.end(process)
    :before_the_start(process, start) => cut.size == logs.count()
      and process < logs.count()
      and cut[process] < start
      and start == logs.start[process]
  }
}

pub spec fn has_bad_spares(logs: Logs, spares: [Size], fault: BadSpares) -> Bool {
  :wrong_size(numbers, log_count) = fault
  numbers == spares.size and log_count == logs.count() and numbers != log_count
}

// Whether the start or the carried messages really have this fault.
pub spec fn has_bad_start(
  start: [Size],
  carried: [Carried],
  log_count: Int,
  fault: BadStart,
) -> Bool {
  match fault {
    :wrong_size(positions, logs) =>
      positions == start.size and logs == log_count and positions != logs
    :not_inside(message) => carried.has(message) and not includes(start, message.send)
    :same_id(id, first, second) =>
      lists_both(carried, Carried { id, send: first }, Carried { id, send: second })
    :same_send(send, first, second) =>
      lists_both(carried, Carried { id: first, send }, Carried { id: second, send })
  }
}

pub spec fn lists_both(carried: [Carried], first: Carried, second: Carried) -> Bool {
  any later in 0..carried.size { carried[later] == second and carried[..later].has(first) }
}
