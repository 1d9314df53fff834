// The usual way to mix a network: two random links a-c and b-d become a-d and b-c.

import random
import ../counting/links { Edge, are_below }
import ../patterns { Tie }
import ./wiring { Wiring }

// A swap exchanges two kinds of tie, so the commonest kind needs no search of its own. That's
// usually `:apart`. But in a dense network, few links can move, and it's the gaps that are swapped.
pub fn ties_to_swap(wiring: Wiring) -> List<Tie> {
  claim never panics

  var ties: List<Tie> = [:apart, :outgoing, :mutual]
  ties.sort_by(tie => end_count(wiring, tie))
  ties.truncate(2)
  ties
}

// Returns twice the number of pairs that have this tie, one way or the other.
fn end_count(wiring: Wiring, tie: Tie) -> i128 {
  claim never panics

  var total = i128(0)
  for node in 0..wiring.node_count() { total += wiring.count(u32(node), tie) }

  if tie is :outgoing { 2 * total } else { total }
}

// Tries one swap for every two pairs that have this tie. A try that's refused still counts, since
// trying again would favor the networks that allow the most swaps.
pub fn swap_pairs(edit wiring: Wiring, tie: Tie, edit rng: random.Rng) {
  claim never panics
  claim identical(wiring.original, old wiring.original)

  var pairs = pairs_with(wiring, tie)
  for _ in 0..pairs.size.ceil_div(2) {
    invariant are_below(pairs, wiring.node_count())

    (i, j) = (rng.below(pairs.size), rng.below(pairs.size))
    is_turned = tie is not :outgoing and rng.below(2) == 0
    (a, c) = pairs[i]
    (b, d) = if is_turned { (pairs[j].1, pairs[j].0) } else { pairs[j] }

    // A swap that reversed other arrows would leave `pairs` out of date.
    if b == c or tie is :outgoing and wiring.tie(b, c) is :incoming { continue }
    if wiring.swap(a, b, c, d) {
      pairs[i] = (a, d)
      pairs[j] = (b, c)
    }
  }
}

// A pair whose tie looks the same from both ends is listed once.
fn pairs_with(wiring: Wiring, wanted: Tie) -> List<Edge> {
  claim never panics
  claim are_below(result, wiring.node_count())

  var pairs = List<Edge>()
  for node in 0..wiring.node_count() {
    from = u32(node)
    if wanted is :apart {
      for to in 0..from {
        if wiring.tie(from, u32(to)) is :apart { pairs.push((from, u32(to))) }
      }
    } else {
      for to, tie in wiring.row(from) {
        if tie == wanted and (to < from or tie is :outgoing) { pairs.push((from, to)) }
      }
    }
  }

  pairs
}
