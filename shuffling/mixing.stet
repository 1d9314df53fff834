// Makes a shuffle, by mixing a copy of the network. Every move is as likely as the one that undoes
// it, so the longer the mixing goes on, the closer all networks come to being equally likely.
//
// Any change to the moves, or to the random numbers that they draw, changes published figures.

import random
import ../counting/links { Edge, are_below }
import ../definition/shuffles { has_same_ties }
import ../proofs/numbered { numbered_network }
import ./detours { Detours }
import ./partners { Partners }
import ./recasts { Recasts }
import ./rounds { round_count }
import ./swaps { pairs_with, swap_pairs, ties_to_swap }
import ./sweeps { Sweeps }
import ./tiers { swap_in_tiers }
import ./trades { trade_in_pairs }
import ./wiring { Wiring }

pub fn shuffled(node_count: u32, arrows: [Edge], seed: Int, number: Int) -> List<Edge> {
  spec network = numbered_network(node_count, arrows)

  proved require are_below(arrows, node_count)
  claim never panics
  claim terminates
  claim are_below(result, node_count) and result.all_distinct(arrow => arrow)
  claim every (from, to) in result { from != to }
  claim has_same_ties(numbered_network(node_count, result), network)

  var wiring = Wiring(node_count, arrows), rng = random.stream(seed, number)
  rounds = round_count(wiring)
  if rounds > 0 { mix(edit wiring, rounds, edit rng) }
  wiring.arrows()
}

// Each move is planned from the degrees alone, and does nothing in a network that doesn't need it.
inline fn mix(edit wiring: Wiring, rounds: Size, edit rng: random.Rng) {
  claim never panics
  claim terminates

  // A Wiring always has the degrees of its original, so this is all that the moves have to keep.
  claim identical(wiring.original, old wiring.original)

  ties = ties_to_swap(wiring)
  recasts = Recasts(wiring)
  sweeps = Sweeps(wiring)
  partners = Partners(wiring, wiring.nodes())
  detours = Detours(wiring)
  for round in 0..rounds {
    // Swaps do most of the mixing. Those in tiers are for the links that hubs crowd out.
    for tie in ties {
      var pairs = pairs_with(wiring, tie)
      swap_pairs(edit wiring, tie, edit pairs, edit rng)
      swap_in_tiers(edit wiring, tie, edit pairs, edit rng)
    }

    // Recasts change which way hubs are linked, which swaps hardly ever do.
    recasts.run(edit wiring, edit rng)

    // Sweeps are for pecking orders, nested networks and the few nodes that have a rare link.
    sweeps.run(edit wiring, round, rounds, edit rng)

    // Trades find what can move in a network that's mostly fixed, and reverse cycles of arrows.
    order = partners.draw(edit rng)
    trade_in_pairs(edit wiring, order, edit rng)

    // Detours move the arrows and mutual pairs that block each other.
    detours.run(edit wiring, order, edit rng)
  }
}
