// Gives extra swaps to the pairs that hubs crowd out.
//
// Where hubs hold most of the pairs, the rest seldom meet each other, or a hub that they could move
// to. So this leaves out the nodes whose degrees are above a cutoff, which it lowers until the last
// tier can have no hub. Each time that halves the pairs, those that are left form a tier and get
// tries of their own. No such swap changes a tier's size, so the way back is as likely as the way
// there.

import random
import ../counting/links { Edge, are_below }
import ../patterns { Tie }
import ./hubs { hub_limit }
import ./swaps { try_swap }
import ./wiring { Wiring }

const tries_per_pair = 16

// `pairs` are all those that have this tie. If they have no hub, this does nothing.
pub fn swap_in_tiers(edit wiring: Wiring, tie: Tie, edit pairs: List<Edge>, edit rng: random.Rng) {
  proved require are_below(pairs, wiring.node_count())
  claim never panics
  claim terminates
  claim identical(wiring.original, old wiring.original)

  if pairs.is_empty() { return }
  degrees = degrees_in(pairs, wiring.node_count())
  total = pairs.size

  // A tier is the first so many of the pairs, so each includes those below it.
  var tiers: List<Int> = [total], size = total, cutoff = degrees.max() else 0
  while cutoff > hub_limit(size) {
    invariant tiers.size > 0 and every tier in tiers { 0 < tier <= total }

    cutoff /= 2
    below = put_first(edit pairs[..size], degrees, cutoff)
    if below == 0 { return }
    if 2 * below > size { continue }
    size = below
    tiers.push(size)
    for _ in 0..min(tries_per_pair * size, total) {
      invariant pairs.size == total and are_below(pairs, wiring.node_count())

      (i, j) = (rng.below(size), rng.below(tiers[rng.below(tiers.size)]))
      if ends_above(pairs[j], degrees, cutoff) == 2 { continue }
      try_swap(edit wiring, tie, edit pairs, i, j, edit rng)
      if ends_above(pairs[i], degrees, cutoff) > 0 { pairs.swap(i, j) }
    }
  }
}

fn degrees_in(pairs: [Edge], node_count: u32) -> List<Int> {
  proved require are_below(pairs, node_count)
  claim never panics
  claim result.size == node_count and every degree in result { 0 <= degree <= 2 * pairs.size }

  var degrees = List.filled(node_count, 0)
  for (a, b) in pairs {
    degrees[a] += 1
    degrees[b] += 1
  }

  degrees
}

// Returns how many of the pair's nodes have a degree above the cutoff.
fn ends_above(pair: Edge, degrees: [Int], cutoff: Int) -> Int {
  Int(degrees[pair.0] > cutoff) + Int(degrees[pair.1] > cutoff)
}

// Moves the pairs that have no end above the cutoff to the front, and returns their number.
fn put_first(edit pairs: [Edge], degrees: [Int], cutoff: Int) -> Int {
  proved require are_below(pairs, degrees.size)
  claim never panics
  claim 0 <= result <= pairs.size and are_below(pairs, degrees.size)

  var count = 0
  for at in 0..pairs.size {
    if ends_above(pairs[at], degrees, cutoff) > 0 { continue }
    pairs.swap(at, count)
    count += 1
  }

  count
}
