// Adds entries to a history. They're checked on their own first, so a refusal has nothing to undo,
// and no step visits the entries that were already there.

part of cuts

// New entries for every log, with their messages matched and linked.
type Addition {
  from: Cut,  // Where each log ended before.
  entries: List<List<Entry>>,
  messages: Map<Text, Route>,  // Those that the new entries send or receive.
  links: List<List<Link>>,
  grown: ProofOnly<Logs>,
}
  claim is_tail(@grown, @from, @entries) and has_room(@grown) and are_matched(@grown)
  claim is_consistent_cut(@grown, @from) and are_linked(@grown, @from, @links)

// Adds a list of entries to the end of each log, if the grown logs could have happened. Missing
// lists add nothing, and extra ones are processes that join, from position 0.
pub fn History.add(edit self, take more: List<List<Entry>>) fails Problem {
  spec logs = grown((old self).kept(), old more)

  claim succeeds == could_have_happened(logs)
  claim if succeeds { @kept() == logs }
  claim if fails problem { has_problem(logs, problem) }
  claim if fails { identical(self, old self) }
  claim never panics
  claim terminates

  count = max(@logs.size, more.size)
  var from = @ends()
  from.grow_to(count, 0)
  more.grow_to(count, [])
  proof growth_keeps_head(@kept(), old more, logs, from)
  proof head_can_be_replayed(logs, from, @kept())
  addition = Addition.checked(@messages, from, more, proof_only(logs))

  @start.grow_to(count, 0)
  @logs.grow_to(count, [])
  spec before = @logs
  for process, entries in take addition.entries {
    invariant @logs.size == count and every at, log in @logs {
      log == if at < process { logs.entries[at] } else { before[at] }
    }

    @logs[process].append(entries)
  }

  prove @start == logs.start and @logs == logs.entries

  @links.grow_to(count, [])
  link_messages(edit @links, @start, @logs, addition.messages, proof_only(logs))
  merge(edit @messages, addition.messages)
}

// Adds lists that begin at these positions of their logs. Entries before the end of a log are taken
// to be there already, and are skipped without being compared.
pub fn History.add_from(edit self, from: [Size], take lists: List<List<Entry>>)
    fails BadAddition | Problem {
  spec before = (old self).kept()
  spec logs = grown(before, unseen(before, from, old lists))

  claim succeeds == (leaves_no_gap(before, from, old lists.size) and could_have_happened(logs))
  claim if succeeds { @kept() == logs }

  // However often a list is added, its log ends no later than the list does, or than it did.
  claim if succeeds {
    every process, list in old lists {
      @kept().end(process) == max(end_or_zero(before, process), from[process] + list.size)
    }
  }

  claim if fails BadAddition(fault) { has_bad_addition(before, from, old lists.size, fault) }
  claim if fails Problem(problem) {
    leaves_no_gap(before, from, old lists.size) and has_problem(logs, problem)
  }

  claim if fails { identical(self, old self) }
  claim never panics
  claim terminates

  if from.size != lists.size { fail BadAddition.wrong_size(from.size, lists.size) }
  for process, position in from {
    invariant lists.size == from.size and every at, list in lists {
      list == if at < process { unseen(before, from, old lists)[at] } else { (old lists)[at] }
    }

    end = if process < @logs.size { @end_of(process) } else { 0 }
    if position > end { fail BadAddition.past_the_end(process, end) }
    lists[process].remove_range(0, min(end - position, lists[process].size))
  }

  @add(lists)
}

fn merge(edit known: Map<Text, Route>, found: Map<Text, Route>) {
  claim every id: Text { known.get(id) == look_up(old known, found, id) }

  for id, route in found { known[id] = route }
}

// Accepts entries that could follow the cut `from`, given the messages that are known before it.
fn Addition.checked(
  known: Map<Text, Route>,
  take from: Cut,
  take entries: List<List<Entry>>,
  logs: ProofOnly<Logs>,
) -> Addition fails Problem {
  proved require is_tail(logs, from, entries) and are_known(logs, from, known)
  proved require if are_matched(logs) { is_consistent_cut(logs, from) and can_replay(logs, from) }
  claim succeeds == could_have_happened(logs)
  claim if succeeds {
    result.from == old from
      and result.entries == old entries
      and result.grown == logs
      and are_found(logs, known, result.messages)
  }

  claim if fails problem { has_problem(logs, problem) }

  proof timeline_means_no_loop(logs)

  for process, log in entries {
    if from[process] + log.size > Size.largest() { fail :too_long(process) }
  }

  messages = match_messages(known, from, entries, logs)
  var links = List.filled(entries.size, List<Link>())
  link_messages(edit links, from, entries, messages, logs)

  // No earlier entry waits for a new one, so a loop can only be among the new ones.
  addition = Addition { from, entries, messages, links, grown: logs }
  if addition.find_loop() is some(shown) { fail :causal_loop(shown) }
  addition
}

// The entries are those of the logs from this cut on.
pub spec fn is_tail(logs: Logs, from: [Size], entries: [List<Entry>]) -> Bool {
  fits(logs, from) and entries.size == logs.count() and every process, log in logs.entries {
    entries[process] == log[from[process] - logs.start[process]..]
  }
}

pub spec fn grown(logs: Logs, more: [List<Entry>]) -> Logs {
  processes = range_list(0, max(logs.count(), more.size))
  Logs {
    start: processes.map(process => logs.start.get(process) else 0),
    carried: logs.carried,
    entries: processes.map(
      process => (logs.entries.get(process) else []) + (more.get(process) else [])
    ),
  }
}

// The log of a process that has yet to join ends at 0.
pub spec fn end_or_zero(logs: Logs, process: Int) -> Int {
  if 0 <= process < logs.count() { logs.end(process) } else { 0 }
}

// There's a position for each list, and none is past the end of its log.
pub spec fn leaves_no_gap(logs: Logs, from: [Size], list_count: Int) -> Bool {
  from.size == list_count
    and every process, position in from { position <= end_or_zero(logs, process) }
}

// The part of each list that's past the end of its log.
pub spec fn unseen(logs: Logs, from: [Size], lists: [List<Entry>]) -> [List<Entry>] {
  range_list(0, min(from.size, lists.size)).map(process => {
    seen = end_or_zero(logs, process) - from[process]
    if 0 <= seen <= lists[process].size { lists[process][seen..] } else { [] }
  })
}
