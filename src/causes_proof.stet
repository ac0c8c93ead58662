// The code looks at one message at a time. These lemmas carry that along whole chains of causes.

part of cuts

proof fn consistent_means_all_causes(logs: [List<Entry>], cut: [Size]) {
  require fits(logs, cut)
  claim is_consistent_cut(logs, cut) == has_all_causes(logs, cut)

  if is_consistent_cut(logs, cut) {
    prove every chain: List<Event> {
      if is_causal_chain(logs, chain) and includes(cut, chain[chain.size - 1]) {
        includes(cut, chain[0])
      }
    } by {
      chain_starts_inside(logs, cut, chain, chain.size - 1)
    }
  } else {
    prove every send: Event, receive: Event {
      if is_message(logs, send, receive) { is_causal_chain(logs, [send, receive]) }
    }
  }
}

proof fn chain_starts_inside(logs: [List<Entry>], cut: [Size], chain: [Event], at: Int) {
  require is_consistent_cut(logs, cut) and is_causal_chain(logs, chain)
  require 0 <= at < chain.size and includes(cut, chain[at])
  claim includes(cut, chain[0])
  decreases at

  if at > 0 { chain_starts_inside(logs, cut, chain, at - 1) }
}
