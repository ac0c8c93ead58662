// Forgets what no rollback can need.

part of cuts

// Moves the start to the rollback line, or `spares` checkpoints short of it in each log. If those
// checkpoints aren't consistent, the start is the latest consistent set before them.
//
// Every entry inside the new start is forgotten. The messages in flight across it are carried, and
// the others that were sent inside it are forgotten.
pub fn History.trim(edit self, spares: Size = 0) {
  spec logs = (old self).kept()

  claim if spares == 0 { @start == (old self).rollback_line() }
  claim is_latest_start(
    logs,
    (old self).rollback_line(),
    uniform_spares(logs, spares),
    none,
    @start,
  )
  claim is_trimmed(logs, @kept())
  claim never panics
  claim terminates

  // This is only for speed. The line is its own answer, so there's no need for a second search.
  if spares == 0 { return @move_start(@rollback_line()) }
  @trim_per_log(List.filled(@logs.size, spares)) catch _ { never }
}

// Trims to the latest consistent set of checkpoints that's inside the limit and keeps the spares.
// The limit needn't be consistent.
pub fn History.trim_within(edit self, limit: [Size], spares: Size = 0) fails BadCut {
  spec logs = (old self).kept()

  claim fails == not fits(logs, limit)
  claim if fails fault {
    has_bad_cut(logs, limit, fault) and identical(self, old self)
  }

  claim if succeeds {
    is_latest_start(logs, (old self).rollback_line(), uniform_spares(logs, spares), limit, @start)
  }

  claim if succeeds { is_no_later(@start, limit) and is_trimmed(logs, @kept()) }
  claim never panics
  claim terminates

  @trim_per_log(List.filled(@logs.size, spares), limit) catch BadSpares(_) { never }
}

// Trims with a number of spares for each log, so that a process that has finished can have none.
// The other two trims are special cases of this one.
pub fn History.trim_per_log(edit self, spares: [Size], limit: [Size]? = none)
    fails BadSpares | BadCut {
  spec logs = (old self).kept()

  claim succeeds == (spares.size == logs.count() and if limit is some(cut) { fits(logs, cut) })
  claim if fails BadSpares(fault) { has_bad_spares(logs, spares, fault) }
  claim if fails BadCut(fault) {
    spares.size == logs.count() and limit is some(cut) and has_bad_cut(logs, cut, fault)
  }

  claim if fails { identical(self, old self) }
  claim if succeeds {
    is_latest_start(logs, (old self).rollback_line(), spares, limit, @start)
  }

  claim if succeeds and limit is some(cut) { is_no_later(@start, cut) }
  claim if succeeds { is_trimmed(logs, @kept()) }
  claim never panics
  claim terminates

  if spares.size != @logs.size { fail BadSpares.wrong_size(spares.size, @logs.size) }
  if limit is some(cut) { @check_fit(cut) }
  @move_start(@latest_start(spares, limit))
}

// Forgets what's inside the cut, apart from the messages that are in flight across it.
fn History.move_start(edit self, take cut: Cut) {
  proved require is_recovery(@kept(), cut)
  claim @start == old cut and is_trimmed((old self).kept(), @kept())

  @carried = @carried_across(cut)

  // A list would keep its room if its first items were removed, so each is replaced by a new one.
  for process, position in cut {
    invariant @logs.size == cut.size and every at, log in @logs {
      log == if at < process { (old @logs)[at][cut[at] - @start[at]..] } else { (old @logs)[at] }
    }

    invariant @links.size == cut.size and every at, row in @links {
      row == if at < process { (old @links)[at][cut[at] - @start[at]..] } else { (old @links)[at] }
    }

    @logs[process] = @logs[process].split_off(position - @start[process])
    @links[process] = @links[process].split_off(position - @start[process])
  }

  @messages.retain((_, route) => {
    receive = route.receive else return true

    // This can't call `is_included_in`. The prover takes the closure to be given any event at all,
    // so it can't show that the cut has a position for that process.
    not (cut.get(receive.process) is some(position) and receive.index < position)
  })

  @messages.shrink_to_fit()
  @start = cut

  spec logs = (old self).kept()
  spec kept = Logs { start: @start, carried: @carried, entries: @logs }
  prove is_trimmed(logs, kept)
  proof trimming_keeps_the_rest(logs, kept)
  proof trimmed_could_have_happened(logs, kept)
  prove every id: Text {
    @messages.get(id)
      == if is_received_in(logs, @start, id) { none } else { (old @messages).get(id) }
  }

  prove every event: Event, link: Link {
    has_link(@start, @links, event, link)
      == (has_link(old @start, old @links, event, link) and not includes(@start, event))
  }
}

// Returns the latest consistent set of checkpoints that keeps the spares and is inside any limit.
fn History.latest_start(self, spares: [Size], limit: [Size]?) -> Cut {
  spec line = @rollback_line()

  proved require spares.size == @logs.size and if limit is some(cut) { fits(@kept(), cut) }
  claim is_latest_start(@kept(), line, spares, limit, result)
  claim is_recovery(@kept(), result) and if limit is some(cut) { is_no_later(result, cut) }

  var bound = @rollback_line()
  for process in 0..@logs.size {
    invariant bound.size == line.size and bound[process..] == line[process..]
    invariant every at in 0..process {
      any oldest: Size {
        is_counted_back(@kept(), at, line[at], spares[at], oldest)
          and bound[at] == if limit is some(cut) { min(oldest, cut[at]) } else { oldest }
      }
    }

    oldest = @count_back(process, bound[process], spares[process])
    bound[process] = if limit is some(cut) { min(oldest, cut[process]) } else { oldest }
  }

  // Each log has its own bound, so these may include a receive and not its send. A history that
  // started there would forget the receive, and take the message to be in flight.
  @latest_cut((process, position) => {
    bound.get(process) is some(most) and position <= most and @can_restore(process, position)
  }) else never
}

// Returns the position that's `spares` checkpoints before `from`, or the start if there are too
// few.
fn History.count_back(self, process: Size, from: Size, spares: Size) -> Size {
  proved require is_restorable(@kept(), process, from)
  claim is_counted_back(@kept(), process, from, spares, result)

  var position = from, found = 0
  while found < spares and position > @start[process] {
    invariant found == checkpoints_between(@kept(), process, position, from) and found <= spares
    decreases position

    position -= 1
    if @can_restore(process, position) { found += 1 }
  }

  position
}

fn History.carried_across(self, cut: [Size]) -> List<Carried> {
  spec logs = @kept()

  proved require fits(logs, cut)
  claim is_start(cut, result, cut.size) and are_carried_in_order(result)
  claim every id: Text, send: Event {
    result.has(Carried { id, send }) == crosses(logs, cut, id, send)
  }

  crossing = @in_flight(cut) catch _ { never }
  prove every id: Text, send: Event {
    if crosses(logs, cut, id, send) {
      crossing.has(Message { id, send, receive: @messages[id].receive })
    }
  }

  crossing.map(message => Carried { id: message.id, send: message.send })
}

// How many positions the process can restore, counting `from` but not `to`.
pub spec fn checkpoints_between(logs: Logs, process: Int, from: Int, to: Int) -> Int {
  claim result >= 0
  decreases to - from

  if from >= to { return 0 }
  rest = checkpoints_between(logs, process, from + 1, to)
  if is_restorable(logs, process, from) { rest + 1 } else { rest }
}

// The position is that many checkpoints before `from`, or is the start of a log that has too few.
pub spec fn is_counted_back(
  logs: Logs,
  process: Int,
  from: Int,
  spares: Int,
  position: Int,
) -> Bool {
  count = checkpoints_between(logs, process, position, from)
  is_restorable(logs, process, position)
    and position <= from
    and (count == spares or (count < spares and position == logs.start[process]))
}

// The cut isn't past the line in any log, nor past any of that many checkpoints before it.
pub spec fn keeps_spares(logs: Logs, line: [Size], spares: [Size], cut: [Size]) -> Bool {
  is_no_later(cut, line)
    and spares.size == line.size
    and every process in 0..line.size, position: Int {
      if is_restorable(logs, process, position)
          and checkpoints_between(logs, process, position, line[process]) <= spares[process] {
        cut[process] <= position
      }
    }
}

// The latest consistent set of checkpoints that's inside the limit and keeps the spares.
pub spec fn is_latest_start(
  logs: Logs,
  line: [Size],
  spares: [Size],
  limit: [Size]?,
  start: [Size],
) -> Bool {
  opaque
  may_start_at(logs, line, spares, limit, start) and every other: Cut {
    if may_start_at(logs, line, spares, limit, other) { is_no_later(other, start) }
  }
}

pub spec fn may_start_at(
  logs: Logs,
  line: [Size],
  spares: [Size],
  limit: [Size]?,
  cut: [Size],
) -> Bool {
  is_recovery(logs, cut)
    and (if limit is some(outer) { is_no_later(cut, outer) })
    and keeps_spares(logs, line, spares, cut)
}

// The same number of spares in every log.
pub spec fn uniform_spares(logs: Logs, spares: Size) -> [Size] { logs.start.map(_ => spares) }

// What's kept starts at a consistent set of checkpoints, and carries what's in flight across that.
pub spec fn is_trimmed(logs: Logs, kept: Logs) -> Bool {
  is_recovery(logs, kept.start)
    and is_tail(logs, kept.start, kept.entries)
    and every id: Text, send: Event {
      kept.carried.has(Carried { id, send }) == crosses(logs, kept.start, id, send)
    }
}

pub spec fn crosses(logs: Logs, cut: [Size], id: Text, send: Event) -> Bool {
  sends(logs, send, id) and includes(cut, send) and not is_received_in(logs, cut, id)
}

pub spec fn is_received_in(logs: Logs, cut: [Size], id: Text) -> Bool {
  any receive: Event { receives(logs, receive, id) and includes(cut, receive) }
}
