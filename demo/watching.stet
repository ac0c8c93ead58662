import cuts { Cut, History }

// Returns the earliest cut where the condition holds. If there's none yet, it trims as far as it
// safely can.
fn watch(edit history: History, spares: Size, holds: pure fn(Size, Size) -> Bool) -> Cut? {
  if history.earliest_cut(holds) is some(cut) { return cut }

  // The moment can't come before a process first meets the condition, whatever is logged later.
  var limit = copy history.start
  for process, end in history.ends() {
    while limit[process] < end and not holds(process, limit[process]) { limit[process] += 1 }
  }

  history.trim_within(limit, spares)
  none
}

fn is_awaited(process: Size, position: Size) -> Bool { position == process + 1 }

fn main() {
  var history = History.new([[:local, :checkpoint], [:checkpoint]])
  Console.print("{watch(edit history, 0, is_awaited) else []} {history.start}")  // [] [0, 1]

  history.add([[], [:local]])
  Console.print("{watch(edit history, 0, is_awaited) else []}")  // [1, 2]
}
