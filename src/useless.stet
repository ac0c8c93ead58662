// Finds the checkpoints that can never be used, in one sweep over the logs.
//
// Call a position a stop if it's the start of a log, just after a checkpoint, or the end of a log.
// The sweep moves a consistent cut from stop to stop, and each time moves only what it has to. To
// get to its next stop, a process may need a message, and so pull its sender along, which may pull
// others. If the pulls come back around and drag a process past a checkpoint, then no consistent
// cut can rest there. This is the path-based search for strongly connected components, on a graph
// of checkpoint intervals that's never built.

part of cuts

// How far the sweep has got in one log. The process is moving if `settled < target`.
data Progress {
  settled: Size,    // Together these make a consistent cut of stops.
  scanned: Size,    // The receives before this have had their senders pulled along.
  target: Size,     // If the process leaves `settled` at all, it has to get to this stop.
  place: Size = 0,  // Where it is in `moving`, if it's moving.
}

type Sweep {
  progress: List<Progress>,
  // Each of these processes pulls all that come after it.
  moving: List<Size> = [],
  // Where each group begins in `moving`. The members of a group all pull each other.
  group_starts: List<Size> = [],
  // The moving processes that may have entries left to scan, with the last group's last.
  to_scan: List<Size> = [],
  useless: List<Event> = [],
}

// Returns the checkpoints that aren't in any consistent set, and won't be whatever the processes do
// next. One that could be used if other processes took a checkpoint now isn't useless. They're in
// order, log by log.
pub fn History.useless_checkpoints(self) -> List<Event> {
  claim every event: Event { result.has(event) == is_useless(@kept(), event) }
  claim every at in 1..result.size {
    is_before(result[at - 1], result[at].process, result[at].index)
  }

  claim never panics
  claim terminates

  var sweep = Sweep {
    progress: @start.map(start => Progress { settled: start, scanned: start, target: start }),
  }

  for process in 0..@logs.size {
    while sweep.progress[process].settled < @end_of(process) {
      invariant sweep.is_valid(@kept())
      invariant every done in 0..process { sweep.progress[done].settled == @end_of(done) }
      decreases sweep.work_left(@kept())

      if sweep.moving.is_empty() { sweep.start_moving(self, process) } else { sweep.step(self) }
    }
  }

  proof settled_is_usable(sweep, @kept())

  sweep.useless.sorted_by(event => (event.process, event.index))
}

// Scans one entry for the last group, or settles that group if it has none left.
fn Sweep.step(edit self, history: History) {
  spec logs = history.kept()

  proved require @is_valid(logs) and not @moving.is_empty()
  claim @is_valid(logs) and @has_advanced_from(old self, logs)

  group_start = @group_starts[@group_starts.size - 1]
  if @to_scan.last() is some(process) and @progress[process].place >= group_start {
    if @progress[process].scanned < @progress[process].target {
      @scan(history, process)
    } else {
      _ = @to_scan.pop()
    }
  } else {
    @settle_last_group(history)
  }
}

// An entry counts as scanned only once the sender's target includes its send.
fn Sweep.scan(edit self, history: History, process: Size) {
  spec logs = history.kept()

  proved require @is_valid(logs) and @is_in_last_group(process)
  proved require @progress[process].scanned < @progress[process].target
  claim @is_valid(logs) and @has_advanced_from(old self, logs)

  next = Event { process, index: @progress[process].scanned }
  if history.link(next) is :received_from(send) and send.index >= @progress[send.process].settled {
    prove @needs(logs, send)

    sender = @progress[send.process]
    if sender.settled == sender.target { return @start_moving(history, send.process) }
    @merge_groups(history, send)
    if send.index >= sender.target { return @pass_checkpoint(history, send) }
  }

  @progress[process].scanned += 1
}

// Sends a process toward its next stop, in a group of its own.
fn Sweep.start_moving(edit self, history: History, process: Size) {
  spec logs = history.kept()

  proved require @is_valid(logs) and process < logs.count() and not @is_moving(process)
  proved require @progress[process].settled < logs.end(process)
  proved require @needs(logs, Event { process, index: @progress[process].settled })
  claim @is_valid(logs) and @has_advanced_from(old self, logs)

  proof settled_is_usable(self, logs)

  @progress[process].target = history.next_stop(process, @progress[process].target)
  @progress[process].place = @moving.size
  @group_starts.push(@moving.size)
  @moving.push(process)
  @to_scan.push(process)
}

// The last group pulls a sender that's already moving, so all from the sender's group on are one.
fn Sweep.merge_groups(edit self, history: History, send: Event) {
  spec logs = history.kept()

  proved require @is_valid(logs) and @is_moving(send.process) and @needs(logs, send)
  proved require send.index >= @progress[send.process].settled
  claim @is_valid(logs) and @is_in_last_group(send.process)
  claim self == Sweep { ..old self, group_starts: @group_starts }

  while @group_starts[@group_starts.size - 1] > @progress[send.process].place {
    invariant @is_valid(logs)

    _ = @group_starts.pop()
  }
}

// A process can't get to its target without a send that it makes later, so that target is useless.
fn Sweep.pass_checkpoint(edit self, history: History, send: Event) {
  spec logs = history.kept()

  proved require @is_valid(logs) and @is_in_last_group(send.process) and @needs(logs, send)
  proved require has_event(logs, send) and send.index >= @progress[send.process].target
  claim @is_valid(logs) and @has_advanced_from(old self, logs)

  process = send.process
  @useless.push(Event { process, index: @progress[process].target - 1 })
  @progress[process].target = history.next_stop(process, @progress[process].target)
  @to_scan.push(process)
}

// The last group needs nothing more, so its members can all move to their targets together.
fn Sweep.settle_last_group(edit self, history: History) {
  spec logs = history.kept()

  proved require @is_valid(logs) and not @moving.is_empty()
  proved require every process in @to_scan { not @is_in_last_group(process) }
  claim @is_valid(logs) and @has_advanced_from(old self, logs)

  start = @group_starts.pop() else never
  for place in start..@moving.size {
    invariant @progress.size == logs.count()
    invariant every process, before in old @progress {
      @progress[process]
        == if before.settled < before.target and start <= before.place < place {
          Progress { ..before, settled: before.target }
        } else {
          before
        }
    }

    edit member = @progress[@moving[place]]
    member.settled = member.target
  }

  @moving.truncate(start)
}

fn History.next_stop(self, process: Size, position: Size) -> Size {
  proved require has_event(@kept(), Event { process, index: position })
  claim position < result and is_stop(@kept(), process, result)
  claim every between in position + 1..result { not is_stop(@kept(), process, between) }

  for index in position..@end_of(process) {
    if @entry(Event { process, index }) is :checkpoint { return index + 1 }
  }

  @end_of(process)
}
