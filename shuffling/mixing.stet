// Makes a shuffle, by mixing a copy of the network. Every move is as likely as the one that undoes
// it, so the longer the mixing goes on, the closer all networks come to being equally likely.
//
// Any change to the moves, or to the random numbers that they draw, changes published figures.

import random
import ../counting/links { Edge, are_below }
import ../definition/shuffles { has_same_ties }
import ../proofs/rewiring { numbered_network }
import ./detours { take_detours }
import ./partners { Partners }
import ./recasts { recast_hub_links }
import ./rounds { round_count }
import ./swaps { pairs_with, swap_pairs, ties_to_swap }
import ./sweeps { circles_of }
import ./tiers { swap_in_tiers }
import ./trades { trade_in_pairs }
import ./wiring { Wiring }

pub fn shuffled(node_count: u32, arrows: [Edge], seed: Int, number: Int) -> List<Edge> {
  spec network = numbered_network(node_count, arrows)

  proved require are_below(arrows, node_count)
  claim never panics
  claim terminates
  claim are_below(result, node_count) and result.all_distinct(arrow => arrow)
  claim every (from, to) in result { from != to }
  claim has_same_ties(numbered_network(node_count, result), network)

  var wiring = Wiring(node_count, arrows), rng = random.stream(seed, number)
  rounds = round_count(wiring)
  if rounds == 0 { return wiring.arrows() }

  ties = ties_to_swap(wiring)
  partners = Partners(wiring, wiring.nodes())
  circles = circles_of(wiring)
  has_one_way = has_one_way_arrows(wiring)
  for round in 0..rounds {
    // A Wiring always has the degrees of its original, so this is all that the moves have to keep.
    invariant identical(wiring.original, network)

    for tie in ties {
      var pairs = pairs_with(wiring, tie)
      swap_pairs(edit wiring, tie, edit pairs, edit rng)
      swap_in_tiers(edit wiring, tie, edit pairs, edit rng)
    }

    if has_one_way { recast_hub_links(edit wiring, edit rng) }
    for circle in circles {
      // This shares the sweeps evenly among the rounds.
      for _ in 0..(circle.sweep_count + round) / rounds { circle.sweep(edit wiring, edit rng) }
    }

    order = partners.draw(edit rng)
    trade_in_pairs(edit wiring, order, edit rng)
    if has_one_way { take_detours(edit wiring, order, edit rng) }
  }

  wiring.arrows()
}

fn has_one_way_arrows(wiring: Wiring) -> Bool {
  for node in 0..wiring.node_count() {
    if wiring.count(u32(node), :outgoing) > 0 { return true }
  }

  false
}
