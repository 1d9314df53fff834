// The usual way to mix a network: two random links a-c and b-d become a-d and b-c.

import random
import ../counting/links { Edge, are_below }
import ../patterns { Tie }
import ./wiring { Wiring }

// A swap exchanges two kinds of tie, so the commonest kind needs no search of its own. That's
// usually `:apart`. But in a dense network, few links can move, and it's the gaps that are swapped.
pub fn ties_to_swap(wiring: Wiring) -> List<Tie> {
  claim never panics

  var ties: List<Tie> = [:apart, :outgoing, :mutual]
  ties.sort_by(tie => end_count(wiring, tie))
  ties.truncate(2)
  ties
}

// Returns twice the number of pairs that have this tie, one way or the other.
fn end_count(wiring: Wiring, tie: Tie) -> i128 {
  claim never panics

  var total = i128(0)
  for node in 0..wiring.node_count() { total += wiring.count(u32(node), tie) }

  if tie is :outgoing { 2 * total } else { total }
}

// A pair whose tie looks the same from both ends is listed once.
pub fn pairs_with(wiring: Wiring, wanted: Tie) -> List<Edge> {
  claim never panics
  claim are_below(result, wiring.node_count())

  var pairs = List<Edge>()
  for node in 0..wiring.node_count() {
    from = u32(node)
    if wanted is :apart {
      for to in 0..from {
        if wiring.tie(from, u32(to)) is :apart { pairs.push((from, u32(to))) }
      }
    } else {
      for to, tie in wiring.row(from) {
        if tie == wanted and (to < from or tie is :outgoing) { pairs.push((from, to)) }
      }
    }
  }

  pairs
}

// Swaps random ones of the pairs that have this tie. A try that's refused still counts, since
// trying again would favor the networks that allow the most swaps.
pub fn swap_pairs(edit wiring: Wiring, tie: Tie, edit pairs: List<Edge>, edit rng: random.Rng) {
  proved require are_below(pairs, wiring.node_count())
  claim never panics
  claim identical(wiring.original, old wiring.original)
  claim are_below(pairs, wiring.node_count())

  size = pairs.size
  for _ in 0..try_count(size, wiring.link_count()) {
    invariant pairs.size == size and are_below(pairs, wiring.node_count())

    (i, j) = (rng.below(size), rng.below(size))
    try_swap(edit wiring, tie, edit pairs, i, j, edit rng)
  }
}

// A rare tie's extra tries cost little, at no more than one for this many of the network's links.
const links_per_rare_try = 8

// One try for every two pairs is usually enough. But a rare tie can be hemmed in by the common
// ones, as draws are in a pecking order. Then each two of its pairs get a try, up to that limit.
fn try_count(pair_count: Size, link_count: Int) -> Int {
  claim never panics

  rare_tries = Int(min(i128(pair_count) * pair_count, link_count / links_per_rare_try))
  max(pair_count.ceil_div(2), rare_tries)
}

// Swaps the pairs at i and j if that keeps the degrees, and puts the new pairs in their places.
pub inline fn try_swap(
  edit wiring: Wiring,
  tie: Tie,
  edit pairs: List<Edge>,
  i: Int,
  j: Int,
  edit rng: random.Rng,
) {
  is_turned = tie is not :outgoing and rng.below(2) == 0
  (a, c) = pairs[i]
  (b, d) = if is_turned { (pairs[j].1, pairs[j].0) } else { pairs[j] }

  // A swap that reversed other arrows would leave `pairs` out of date.
  if b == c or tie is :outgoing and wiring.tie(b, c) is :incoming { return }
  if wiring.swap(a, b, c, d) {
    pairs[i] = (a, d)
    pairs[j] = (b, c)
  }
}
