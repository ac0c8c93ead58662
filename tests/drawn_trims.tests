// Tries any kind of trim on runs that grow, and compares each trim with the model.
import cuts { Cut, History }
import random
import ./model
import ./samples { added_since, random_run }

// What a trim was asked to keep.
pub data Request { spares: List<Size>, limit: Cut? = none }

// A trim that was checked. Tests count these, to be sure that the hard cases came up often.
pub data Checked {
  request: Request,
  old_start: Cut,
  counted: Cut,  // The checkpoints that the spares count back to.
  is_counted_consistent: Bool,
}

// `trim` draws a request, makes it of the history, and returns it.
pub fn check_drawn_trims<E>(
  trim: fn(edit History, edit random.Rng) -> Request fails E,
) -> List<Checked> {
  var rng = random.new(1), checked = List<Checked>()
  for seed in 0..150 {
    var earlier = random_run(seed, 2 + seed % 2, 0), history = History.new(earlier)
    for steps in [10, 16, 22] {
      logs = random_run(seed, 2 + seed % 2, steps)
      history.add(added_since(earlier, logs))
      old_start = copy history.start
      request = trim(edit history, edit rng)

      line = model.rollback_line(logs)
      counted = model.counted_back(logs, old_start, line, request.spares)
      limit: Cut = request.limit else logs.map(log => log.size)
      expect history.start == model.latest_recovery(logs, (process, position) => {
        position <= counted[process] and position <= limit[process]
      })

      is_counted_consistent = model.is_consistent(logs, counted)
      if is_counted_consistent and request.limit is none { expect history.start == counted }
      expect history.in_flight(line) == model.in_flight(logs, line)

      checked.push(Checked { request, old_start, counted, is_counted_consistent })
      earlier = logs
    }
  }

  checked
}
