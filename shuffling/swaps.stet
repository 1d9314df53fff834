// The usual way to mix a network: two random links a-c and b-d become a-d and b-c.

import random
import ../counting/links { Edge, are_below }
import ../patterns { Tie }
import ./wiring { Wiring }

// A swap exchanges two kinds of tie, so the commonest kind needs no search of its own. That's
// usually `:apart`. But in a dense network, few links can move, and it's the gaps that are swapped.
pub fn ties_to_swap(wiring: Wiring) -> List<Tie> {
  claim never panics

  var ties: List<Tie> = [:apart, :outgoing, :mutual]
  ties.sort_by(tie => end_count(wiring, tie))
  ties.truncate(2)
  ties
}

// Returns twice the number of pairs that have this tie, one way or the other.
fn end_count(wiring: Wiring, tie: Tie) -> i128 {
  claim never panics

  var total = i128(0)
  for node in 0..wiring.node_count() { total += wiring.count(u32(node), tie) }

  if tie is :outgoing { 2 * total } else { total }
}

// One try for every two pairs is usually enough. But a rare tie can be hemmed in by the common
// ones, as draws are in a pecking order. Then each two of its pairs get a try, so far as that costs
// little.
fn try_count(pair_count: Size, link_count: Int) -> Int {
  claim never panics

  max(pair_count.ceil_div(2), Int(min(i128(pair_count) * pair_count, link_count / 8)))
}

// Swaps random pairs that have this tie. A try that's refused still counts, since trying again
// would favor the networks that allow the most swaps.
pub fn swap_pairs(edit wiring: Wiring, tie: Tie, edit rng: random.Rng) {
  claim never panics
  claim identical(wiring.original, old wiring.original)

  var pairs = pairs_with(wiring, tie)
  size = pairs.size
  for _ in 0..try_count(size, wiring.link_count()) {
    invariant pairs.size == size and are_below(pairs, wiring.node_count())

    (i, j) = (rng.below(size), rng.below(size))
    try_swap(edit wiring, tie, edit pairs, i, j, edit rng)
  }

  swap_below_hubs(edit wiring, tie, edit pairs, edit rng)
}

// A hub's degree is above this, so chance alone would link two hubs more than once.
pub fn hub_limit(link_count: Int) -> Int {
  require link_count >= 0

  3 * link_count.isqrt() / 2
}

const tries_below_hubs = 16

// Where hubs hold most of the pairs, the rest seldom meet each other, or a hub that they could move
// to. So this leaves out ever smaller hubs, and each time that halves the pairs, those that are
// left form a tier and get tries of their own. No such swap changes a tier's size, so the way back
// is as likely as the way there.
fn swap_below_hubs(edit wiring: Wiring, tie: Tie, edit pairs: List<Edge>, edit rng: random.Rng) {
  proved require are_below(pairs, wiring.node_count())
  claim never panics
  claim terminates
  claim identical(wiring.original, old wiring.original)

  if pairs.is_empty() { return }
  degrees = degrees_in(pairs, wiring.node_count())
  total = pairs.size

  // A tier is the first so many of the pairs, so each includes those below it.
  var tiers: List<Int> = [total], size = total, limit = degrees.max() else 0
  while limit > hub_limit(size) {
    invariant tiers.size > 0 and every tier in tiers { 0 < tier <= total }

    limit /= 2
    below = put_first(edit pairs[..size], degrees, limit)
    if below == 0 { return }
    if 2 * below > size { continue }
    size = below
    tiers.push(size)
    for _ in 0..min(tries_below_hubs * size, total) {
      invariant pairs.size == total and are_below(pairs, wiring.node_count())

      (i, j) = (rng.below(size), rng.below(tiers[rng.below(tiers.size)]))
      if hub_count(pairs[j], degrees, limit) == 2 { continue }
      try_swap(edit wiring, tie, edit pairs, i, j, edit rng)
      if hub_count(pairs[i], degrees, limit) > 0 { pairs.swap(i, j) }
    }
  }
}

fn degrees_in(pairs: [Edge], node_count: u32) -> List<Int> {
  proved require are_below(pairs, node_count)
  claim never panics
  claim result.size == node_count and every degree in result { 0 <= degree <= 2 * pairs.size }

  var degrees = List.filled(node_count, 0)
  for (a, b) in pairs {
    degrees[a] += 1
    degrees[b] += 1
  }

  degrees
}

// Returns how many of the pair's nodes have a degree above the limit.
fn hub_count(pair: Edge, degrees: [Int], limit: Int) -> Int {
  Int(degrees[pair.0] > limit) + Int(degrees[pair.1] > limit)
}

// Moves the pairs that have no hub to the front, and returns their number.
fn put_first(edit pairs: [Edge], degrees: [Int], limit: Int) -> Int {
  proved require are_below(pairs, degrees.size)
  claim never panics
  claim 0 <= result <= pairs.size and are_below(pairs, degrees.size)

  var count = 0
  for at in 0..pairs.size {
    if hub_count(pairs[at], degrees, limit) > 0 { continue }
    pairs.swap(at, count)
    count += 1
  }

  count
}

inline fn try_swap(
  edit wiring: Wiring,
  tie: Tie,
  edit pairs: List<Edge>,
  i: Int,
  j: Int,
  edit rng: random.Rng,
) {
  is_turned = tie is not :outgoing and rng.below(2) == 0
  (a, c) = pairs[i]
  (b, d) = if is_turned { (pairs[j].1, pairs[j].0) } else { pairs[j] }

  // A swap that reversed other arrows would leave `pairs` out of date.
  if b == c or tie is :outgoing and wiring.tie(b, c) is :incoming { return }
  if wiring.swap(a, b, c, d) {
    pairs[i] = (a, d)
    pairs[j] = (b, c)
  }
}

// A pair whose tie looks the same from both ends is listed once.
fn pairs_with(wiring: Wiring, wanted: Tie) -> List<Edge> {
  claim never panics
  claim are_below(result, wiring.node_count())

  var pairs = List<Edge>()
  for node in 0..wiring.node_count() {
    from = u32(node)
    if wanted is :apart {
      for to in 0..from {
        if wiring.tie(from, u32(to)) is :apart { pairs.push((from, u32(to))) }
      }
    } else {
      for to, tie in wiring.row(from) {
        if tie == wanted and (to < from or tie is :outgoing) { pairs.push((from, to)) }
      }
    }
  }

  pairs
}
