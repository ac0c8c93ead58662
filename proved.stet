// The claims that take more than one call, or a caller's own condition. They're only here to be
// proved, and the package's users can't import them. A claim about one call is on that function.
//
// Each subject has a file in proved/, whose `pub` functions are its rules. Their lemmas are in the
// file beside it that ends in _proof. README.md's "What's proved" links to each rule.

part proved/conditions
part proved/useless, proved/useless_proof
part proved/trims, proved/trims_proof
part proved/running, proved/running_proof
part proved/rollbacks, proved/rollbacks_proof

import ./cuts {
  BadCut, BadSpares, BadStart, Carried, Cut, Entry, Event, History, Logs, Message, Problem,
  Timeline, are_matched, carried_order_is_ignored, checkpoints_between, could_have_happened,
  crosses, end_or_zero, fits, grown, has_causes_first, has_event, has_position, has_room, includes,
  is_before, is_consistent_cut, is_counted_back, is_direct_cause, is_in_flight, is_latest_start,
  is_message, is_no_later, is_possible_recovery, is_received_in, is_recovery, is_restorable,
  is_tail, is_timeline_of, is_trimmed, is_useless, keeps_spares, leaves_no_gap, receives, sends,
  trimmed_could_have_happened, trimming_keeps_the_rest, uniform_spares, unseen,
}
