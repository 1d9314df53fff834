// Lets a directed network reach arrangements that no swaps or trades lead to.
//
// Arrows and mutual pairs can block each other, so that those of several nodes have to move at
// once. To get there by swaps, you'd have to pass through a self-loop or a repeated link. A detour
// swaps the links among a few nodes without regard for such clashes, until there are none again.

import random
import ../counting/links { Edge, are_below }
import ./wiring { Wiring }

// Among more nodes than this, a detour makes new clashes faster than it ends them.
const nodes_per_group = 12
const detours_per_group = 24
const most_steps = 200

pub type Detours { are_needed: Bool }

// Swaps lead to every arrangement of mutual pairs alone.
pub fn Detours.new(wiring: Wiring) -> Detours {
  Detours { are_needed: wiring.has_one_way_arrows() }
}

// Takes detours within groups of nodes that are side by side in `order`.
pub fn Detours.run(self, edit wiring: Wiring, order: [u32], edit rng: random.Rng) {
  proved require wiring.has_all(order)
  claim never panics
  claim identical(wiring.original, old wiring.original)

  if not @are_needed { return }
  first_size = if order.size <= nodes_per_group {
    order.size
  } else {
    1 + rng.below(nodes_per_group)
  }

  take_detours_among(edit wiring, order[..first_size], edit rng)
  for group in order[first_size..].chunks(nodes_per_group) {
    take_detours_among(edit wiring, group, edit rng)
  }
}

// Here a node goes by its position in the group.
fn take_detours_among(edit wiring: Wiring, group: [u32], edit rng: random.Rng) {
  proved require wiring.has_all(group) and group.size <= nodes_per_group
  claim never panics
  claim identical(wiring.original, old wiring.original)

  var one_way = List<Edge>(), mutual = List<Edge>()
  for a in 0..group.size {
    for b in 0..a {
      match wiring.tie(group[a], group[b]) {
        :apart => {}
        :outgoing => one_way.push((u32(a), u32(b)))
        :incoming => one_way.push((u32(b), u32(a)))
        :mutual => mutual.push((u32(a), u32(b)))
      }
    }
  }

  // Swaps are enough for mutual pairs alone, or for so few links.
  if one_way.is_empty() or one_way.size + mutual.size < 3 { return }

  var links = one_way + mutual
  for _ in 0..detours_per_group {
    if detour(links, one_way.size, edit rng) is some(reached) { links = reached }
  }

  arrows = links + links[one_way.size..].map(((a, b)) => (b, a))
  wiring.rearrange(group, Wiring(u32(group.size), arrows))
}

// The one-way arrows come first in `links`. Returns none if the detour doesn't end in time. The way
// back is as likely as the way there, since both climb through the same clashes.
fn detour(take links: List<Edge>, one_way_count: Int, edit rng: random.Rng) -> List<Edge>? {
  require 0 < one_way_count <= links.size
  claim never panics
  claim if result is some(reached) {
    reached.size == (old links).size
      and every n: u32 { not are_below(old links, n) or are_below(reached, n) }
  }

  // Each new clash is allowed once in this many times. No one value suits every network.
  odds = 2 + rng.below(1 + links.size / 3)

  var clashes = 0
  for step in 0..most_steps {
    invariant links.size == (old links).size and clashes.abs() <= step << 52
    invariant every n: u32 { not are_below(old links, n) or are_below(links, n) }

    i = rng.below(links.size)
    is_mutual = i >= one_way_count
    j = if is_mutual {
      rng.between(one_way_count, links.size - 1)
    } else {
      rng.below(one_way_count)
    }

    if is_mutual and rng.below(2) == 0 { links[j] = (links[j].1, links[j].0) }

    before = clashes_of(links, i, j)
    swap_ends(edit links, i, j)
    added = clashes_of(links, i, j) - before
    if is_allowed(added, odds, edit rng) { clashes += added } else { swap_ends(edit links, i, j) }
    if clashes == 0 { return links }
  }

  none
}

fn swap_ends(edit links: List<Edge>, i: Int, j: Int) {
  require 0 <= i < links.size, 0 <= j < links.size

  (first, second) = (links[i].1, links[j].1)
  links[i].1 = second
  links[j].1 = first
}

fn is_allowed(new_clashes: Int, odds: Int, edit rng: random.Rng) -> Bool {
  require odds > 0

  for _ in 0..new_clashes {
    if rng.below(odds) != 0 { return false }
  }

  true
}

// A clash is a self-loop, or two links between the same nodes. This counts those that links i and j
// are part of, give or take a number that swapping their ends doesn't change.
fn clashes_of(links: [Edge], i: Int, j: Int) -> Int {
  require 0 <= i < links.size, 0 <= j < links.size
  claim -1 <= result <= 2 * links.size + 2

  (first, second) = (links[i], links[j])
  links.count(link => are_parallel(link, first))
    + links.count(link => are_parallel(link, second))
    - Int(are_parallel(first, second))
    + Int(first.0 == first.1)
    + Int(second.0 == second.1)
}

fn are_parallel(a: Edge, b: Edge) -> Bool { a == b or a == (b.1, b.0) }
