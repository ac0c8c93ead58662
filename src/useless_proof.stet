// What stays true during the sweep in useless.stet.

part of cuts

spec fn Sweep.is_valid(self, logs: Logs) -> Bool {
  @is_well_formed(logs)
    and @has_true_pulls(logs)
    and @has_scanned_causes(logs)
    and @has_listed_useless(logs)
}

spec fn Sweep.is_well_formed(self, logs: Logs) -> Bool {
  @progress.size == logs.count()
    and (every process, state in @progress {
      state.settled <= state.scanned <= state.target <= logs.end(process)
        and is_stop(logs, process, state.settled)
        and is_stop(logs, process, state.target)
        and (if @is_moving(process) {
          state.place < @moving.size and @moving[state.place] == process
        })
        and (if state.scanned < state.target { @to_scan.has(process) })
    })
    and (every place, process in @moving {
      @is_moving(process) and @progress[process].place == place
    })
    and (if @moving.size > 0 { @group_starts.size > 0 and @group_starts[0] == 0 })
    and (every later, start in @group_starts {
      start < @moving.size and every earlier in 0..later { @group_starts[earlier] < start }
    })
    and (every process in @to_scan { @is_moving(process) })
    and every later, process in @to_scan {
      every earlier in 0..later { @pulls(@to_scan[earlier], process) }
    }
}

// In any cut that could be used, if a process has left its settled stop, then all that it pulls are
// at their targets or beyond. This is why each checkpoint that's passed is useless.
spec fn Sweep.has_true_pulls(self, logs: Logs) -> Bool {
  every cut: Cut, from: Size, to: Size {
    if is_possible_recovery(logs, cut)
        and @pulls(from, to)
        and cut[from] > @progress[from].settled {
      cut[to] >= @progress[to].target
    }
  }
}

// The send of each scanned receive is settled, or will be no later than the receive. This is why
// each checkpoint that's settled on is usable.
spec fn Sweep.has_scanned_causes(self, logs: Logs) -> Bool {
  every send: Event, receive: Event {
    if is_message(logs, send, receive) and receive.index < @progress[receive.process].scanned {
      send.index < @progress[send.process].settled
        or (receive.index >= @progress[receive.process].settled
          and send.index < @progress[send.process].target
          and @pulls(receive.process, send.process))
    }
  }
}

spec fn Sweep.has_listed_useless(self, logs: Logs) -> Bool {
  (every later, event in @useless {
    every earlier in 0..later { @useless[earlier] != event }
  })
    and every event: Event {
      @useless.has(event)
        == (is_useless(logs, event) and event.index + 1 < @progress[event.process].target)
    }
}

spec fn Sweep.is_moving(self, process: Int) -> Bool {
  0 <= process < @progress.size and @progress[process].settled < @progress[process].target
}

spec fn Sweep.is_in_last_group(self, process: Int) -> Bool {
  @is_moving(process) and every start in @group_starts { start <= @progress[process].place }
}

// Both are moving, and the second is in the first's group or a later one.
spec fn Sweep.pulls(self, from: Int, to: Int) -> Bool {
  @is_moving(from) and @is_moving(to) and every start in @group_starts {
    if start <= @progress[from].place { start <= @progress[to].place }
  }
}

// No moving process can leave its settled stop without this event.
spec fn Sweep.needs(self, logs: Logs, event: Event) -> Bool {
  every cut: Cut, process: Size {
    if is_possible_recovery(logs, cut)
        and @is_moving(process)
        and cut[process] > @progress[process].settled {
      includes(cut, event)
    }
  }
}

spec fn Sweep.has_advanced_from(self, before: Sweep, logs: Logs) -> Bool {
  @work_left(logs) < before.work_left(logs)
    and every process, state in @progress { state.settled >= before.progress[process].settled }
}

// Moving a target pays for the two pushes that may come with it.
spec fn Sweep.work_left(self, logs: Logs) -> Int {
  4 * logs.total()
    - @progress.sum(state => 3 * state.target + state.scanned)
    + @moving.size
    + @to_scan.size
}

proof fn settled_is_usable(sweep: Sweep, logs: Logs) {
  require sweep.is_valid(logs)
  claim every event: Event {
    if is_useless(logs, event) { event.index + 1 != sweep.progress[event.process].settled }
  }

  prove is_possible_recovery(logs, sweep.progress.map(state => state.settled))
}
