// What the searches do with a caller's condition.

part of proved

// A function that takes a condition is proved for the conditions that the package passes to it.
// Any condition can be written as the set of positions where it holds, so this covers them all.
// A caller's own condition might panic or never end, so the claims that rule those out are here.
pub fn earliest_cut_is_safe(history: History, positions: Set<(Size, Size)>) -> Cut? {
  claim never panics
  claim terminates
  claim before is_listed(_, process, position) { has_position(history.kept(), process, position) }
  claim is_listed.calls.size == cuts.ask.calls.size

  history.earliest_cut((process, position) => is_listed(positions, process, position))
}

pub fn latest_cut_is_safe(history: History, positions: Set<(Size, Size)>) -> Cut? {
  claim never panics
  claim terminates
  claim before is_listed(_, process, position) { has_position(history.kept(), process, position) }
  claim is_listed.calls.size == cuts.ask.calls.size

  history.latest_cut((process, position) => is_listed(positions, process, position))
}

// Claims about this see every call of the condition, even one that a search made without `ask`.
// There are only as many as `ask` has, so the searches' own "at most once" covers them all.
fn is_listed(positions: Set<(Size, Size)>, process: Size, position: Size) -> Bool {
  positions.has((process, position))
}
