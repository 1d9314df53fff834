// Has pairs of nodes deal out their ties afresh between them, as in the Curveball algorithm.
//
// Random swaps seldom find the few that are allowed in a network that's mostly fixed, such as one
// whose hub is linked to every node. A trade finds all that its two nodes allow. It can also
// reverse a cycle of three arrows, which no swap of two can do.

import random
import ../patterns { Tie }
import ./wiring { Wiring, opposite_of }

// Pairs off the nodes that are side by side in `order`. Each puts at most `most_dealt` of its ties,
// chosen at random, into each deal.
pub fn trade_in_pairs(
  edit wiring: Wiring,
  order: [u32],
  edit rng: random.Rng,
  most_dealt: Size = u32.max_value(),
) {
  proved require wiring.has_all(order)
  claim never panics
  claim identical(wiring.original, old wiring.original)

  var offers: Offers = List.filled_by(Tie.all.size, _ => List.filled_by(Tie.all.size, _ => []))
  var scratch = List.filled(wiring.node_count(), Tie.apart)
  for at in 1 + rng.below(2)..order.size by 2 {
    (a, b) = (order[at - 1], order[at])
    find_offers(wiring, a, b, edit scratch, edit offers)
    trade(edit wiring, a, b, most_dealt, edit offers, edit rng)
  }
}

// The nodes to which two partners have different ties, by the first one's tie and the second one's.
// A one-way arrow between the partners is on offer too, and is listed as `opposite_of` says.
type Offers = List<List<List<u32>>>

spec fn are_offers(offers: Offers, node_count: Int) -> Bool {
  offers.size == 4 and every row in offers {
    row.size == 4 and every nodes in row {
      every node in nodes { node < node_count }
    }
  }
}

// `scratch` has an `:apart` for each node, before and after. Laying b's ties out in it is several
// times faster than looking each one up.
fn find_offers(wiring: Wiring, a: u32, b: u32, edit scratch: [Tie], edit offers: Offers) {
  proved require a < wiring.node_count()
    and b < wiring.node_count()
    and scratch.size == wiring.node_count()
    and are_offers(offers, wiring.node_count())
  claim never panics
  claim are_offers(offers, wiring.node_count())

  // Each tie of b's goes under the node for which `a` would get it.
  for node, tie in wiring.row(b) { scratch[opposite_of(b, a, node)] = tie }

  for node, tie in wiring.row(a) {
    other = replace(edit scratch[node], :apart)
    if other != tie { offers[Int(tie)][Int(other)].push(node) }
  }

  for node, tie in wiring.row(b) {
    if replace(edit scratch[node], :apart) == tie { offers[Int(Tie.apart)][Int(tie)].push(node) }
  }
}

// Uses up the offers.
fn trade(
  edit wiring: Wiring,
  a: u32,
  b: u32,
  most_dealt: Size,
  edit offers: Offers,
  edit rng: random.Rng,
) {
  proved require a < wiring.node_count()
    and b < wiring.node_count()
    and are_offers(offers, wiring.node_count())
  claim never panics
  claim identical(wiring.original, old wiring.original)
  claim are_offers(offers, wiring.node_count())

  for ring in rings { rotate(edit wiring, a, b, ring, edit offers, edit rng) }

  for first in 0..Tie.all.size {
    for second in 0..first {
      offers.edit_two(first, second, (firsts, seconds) => {
        deal(edit wiring, a, b, most_dealt, edit firsts[second], edit seconds[first], edit rng)
      })
    }
  }
}

// Every way to put three or four ties in a ring, apart from its direction.
const rings: List<List<Tie>> = [
  [:outgoing, :incoming, :apart],
  [:outgoing, :mutual, :apart],
  [:incoming, :mutual, :apart],
  [:outgoing, :incoming, :mutual],
  [:outgoing, :incoming, :mutual, :apart],
  [:outgoing, :mutual, :incoming, :apart],
  [:incoming, :outgoing, :mutual, :apart],
]

// A deal exchanges just two kinds of tie. Here `a` gives up each tie in the ring for the next one,
// in a random direction. That's how b and c can turn a->b->c->d into a->c->b->d.
fn rotate(
  edit wiring: Wiring,
  a: u32,
  b: u32,
  ring: [Tie],
  edit offers: Offers,
  edit rng: random.Rng,
) {
  proved require a < wiring.node_count()
    and b < wiring.node_count()
    and are_offers(offers, wiring.node_count())
  claim never panics
  claim identical(wiring.original, old wiring.original)
  claim are_offers(offers, wiring.node_count())

  // Most partners can't start the ring in either direction.
  [first, second, ..] = ring else return
  if offers[Int(first)][Int(second)].is_empty() and offers[Int(second)][Int(first)].is_empty() {
    return
  }

  step = if rng.below(2) == 0 { 1 } else { ring.size - 1 }
  var others = List<u32>(), odds = 1.0
  for at, tie in ring {
    (given, taken) = (Int(tie), Int(ring[(at + step) % ring.size]))
    others.push(rng.choice(offers[given][taken]) else return)
    odds *= F64(offers[given][taken].size) / F64(offers[taken][given].size + 1)
  }

  // The odds are the ways to choose this rotation, over the ways to choose the one that would undo
  // it. Taking it with that chance makes the two equally likely.
  if not rng.chance(odds) { return }
  for at, other in others {
    (given, taken) = (Int(ring[at]), Int(ring[(at + step) % ring.size]))
    offers[given][taken].retain(node => node != other)
    offers[taken][given].push(other)
  }

  if step > 1 { others.reverse() }
  wiring.rotate(a, b, others)
}

// `a` has one tie to `ours` and another to `theirs`, and `b` has them the other way around. This
// deals those nodes into two lists of the same sizes, with every deal equally likely.
fn deal(
  edit wiring: Wiring,
  a: u32,
  b: u32,
  most_dealt: Size,
  edit ours: List<u32>,
  edit theirs: List<u32>,
  edit rng: random.Rng,
) {
  proved require a < wiring.node_count()
    and b < wiring.node_count()
    and wiring.has_all(ours)
    and wiring.has_all(theirs)
  claim never panics
  claim identical(wiring.original, old wiring.original)
  claim ours.is_empty() and theirs.is_empty()

  our_share = min(ours.size, most_dealt)
  var theirs_left = min(theirs.size, most_dealt)
  total = our_share + theirs_left
  for dealt in 0..our_share {
    invariant wiring.has_all(ours) and wiring.has_all(theirs)

    if theirs_left == 0 { break }
    if rng.below(total - dealt) >= theirs_left { continue }
    theirs_left -= 1
    c = ours.swap_remove(rng.below(ours.size))
    d = theirs.swap_remove(rng.below(theirs.size))

    // `b` stands for the tie between the partners, which a swap has to be given first.
    _ = if d == b { wiring.swap(a, b, d, c) } else { wiring.swap(a, b, c, d) }
  }

  ours.clear()
  theirs.clear()
}
