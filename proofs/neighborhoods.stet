// Why the triangles among a node's higher neighbors give the cliques that it's the lowest node of.

import ../counting/links { has_edge }
import ../definition/network { Network, network_with }
import ../definition/sums { over_each, over_pairs, over_triples }
import ../shapes { Role }
import ./bounds { each_within, few_triples, pairs_within }
import ./formulas { neighbors_scale, sides_at }
import ./neighbors { neighbors_above }
import ./orders { cube_by_sets, list_as_each, lists }
import ./placements { fits_four, loose_tally, placements_give_loose_tally }
import ./renumbering { renamed }
import ./summing {
  each_at, each_without, pairs_by_member, pairs_scale, pairs_with, pairs_with_is, triples_add,
  triples_by_member, triples_scale,
}
import ./triangle_lists { in_common, is_triangle }

// The links among these nodes, as a network in which each is numbered by its position.
pub spec fn network_among(network: Network, members: [u32]) -> Network {
  opaque

  size = min(members.size, u32.max_value())

  network_with(size, (a, b) => network.links(renamed(members, a), renamed(members, b)))
}

pub spec fn is_among(inner: Network, network: Network, members: [u32]) -> Bool {
  inner.size() == members.size and every a in 0..members.size, b in 0..members.size {
    inner.links(a, b) == network.links(members[a], members[b])
  }
}

pub proof fn network_is_among(network: Network, members: [u32]) {
  require members.size <= u32.max_value()

  claim is_among(network_among(network, members), network, members)
}

spec fn is_clique(network: Network, a: Int, b: Int, c: Int, d: Int) -> Bool {
  is_triangle(network, b, c, d)
    and network.links(a, b)
    and network.links(a, c)
    and network.links(a, d)
}

spec fn clique_over(network: Network, low: Int, b: Int, c: Int, d: Int) -> Int {
  Int(low < b and low < c and low < d and is_clique(network, low, b, c, d))
}

// The cliques whose lowest node is `low`, and which have this other node.
pub spec fn cliques_with(network: Network, low: Int, node: Int) -> Int {
  opaque

  over_pairs(network.size(), (c, d) => clique_over(network, low, node, c, d))
}

pub spec fn cliques_over(network: Network, low: Int) -> Int {
  opaque

  over_triples(network.size(), (b, c, d) => clique_over(network, low, b, c, d))
}

// The cliques that have this node, and whose lowest node is below `count`.
pub spec fn cliques_below(network: Network, node: Int, count: Int) -> Int {
  over_each(count, low => cliques_with(network, low, node))
    + if node < count { cliques_over(network, node) } else { 0 }
}

pub proof fn cliques_are_loose_cliques(network: Network, node: Int) {
  require network.has_node(node)

  claim cliques_below(network, node, network.size()) == loose_tally(network, node, :clique_member)

  cliques_by_lowest(network, node, (low, c, d) => clique_over(network, low, node, c, d))
}

proof fn cliques_by_lowest(network: Network, node: Int, over: fn(Int, Int, Int) -> Int) {
  spec n = network.size()

  require network.has_node(node),
    every low in 0..n, c in 0..n, d in 0..n {
      over(low, c, d) == clique_over(network, low, node, c, d)
    }

  claim cliques_below(network, node, n) == loose_tally(network, node, :clique_member)

  prove every low in 0..n { cliques_with(network, low, node) == pairs_with(n, low, over) } by {
    pairs_with_is(n, low, over, (c, d) => clique_over(network, low, node, c, d))
  }

  triples_by_member(
    n,
    over,
    low => cliques_with(network, low, node),
    (b, c, d) => Int(d < node and is_clique(network, node, b, c, d)),
  )
  triples_add(
    n,
    (b, c, d) => Int(is_clique(network, node, b, c, d)),
    (b, c, d) => Int(d < node and is_clique(network, node, b, c, d)),
    1,
    (b, c, d) => clique_over(network, node, b, c, d),
  )

  role = Role.clique_member
  placements_give_loose_tally(network, node, role)
  cube_by_sets(
    n,
    (b, c, d) => Int(fits_four(network, role, node, b, c, d)),
    (b, c, d) => 6 * Int(is_clique(network, node, b, c, d)),
  )
  triples_scale(
    n,
    (b, c, d) => 6 * Int(is_clique(network, node, b, c, d)),
    6,
    (b, c, d) => Int(is_clique(network, node, b, c, d)),
  )
}

pub proof fn cliques_fit(network: Network, node: Int, low: Int) {
  spec n = network.size()

  require 0 <= low <= n

  claim 0 <= cliques_below(network, node, low) <= 1 << 100
    and 0 <= cliques_over(network, low) <= 1 << 100

  prove every other in 0..low { 0 <= cliques_with(network, other, node) <= 1 << 64 } by {
    pairs_within(n, (c, d) => clique_over(network, other, node, c, d))
  }

  each_within(low, other => cliques_with(network, other, node), 1 << 64)
  few_triples(n, (b, c, d) => clique_over(network, node, b, c, d))
}

pub proof fn only_members_are_in_cliques(network: Network, low: Int, node: Int) {
  spec members = neighbors_above(network, low)

  require members.size < 3 or not lists(members, node)

  claim cliques_with(network, low, node) == 0

  n = network.size()

  pairs_scale(n, (c, d) => clique_over(network, low, node, c, d), 0, (_, _) => 0)
}

// Each clique over `low` has three of its higher neighbors.
pub proof fn cliques_by_member(network: Network, low: Int) {
  claim cliques_with_each(network, low, neighbors_above(network, low))
    == 3 * cliques_over(network, low)

  n = network.size()
  prove every node in 0..n {
    lists(neighbors_above(network, low), node) or cliques_with(network, low, node) == 0
  } by {
    only_members_are_in_cliques(network, low, node)
  }

  list_as_each(
    neighbors_above(network, low),
    node => cliques_with(network, low, node),
    n,
    node => cliques_with(network, low, node),
  )
  cliques_have_three_members(network, low, (b, c, d) => clique_over(network, low, b, c, d))
}

pub spec fn cliques_with_each(network: Network, low: Int, members: [u32]) -> Int {
  members.sum(node => cliques_with(network, low, node))
}

proof fn cliques_have_three_members(network: Network, low: Int, over: fn(Int, Int, Int) -> Int) {
  spec n = network.size()

  require every b in 0..n, c in 0..n, d in 0..n {
    over(b, c, d) == clique_over(network, low, b, c, d)
  }

  claim over_each(n, node => cliques_with(network, low, node)) == 3 * cliques_over(network, low)

  prove every node in 0..n {
    cliques_with(network, low, node) == pairs_with(n, node, over)
  } by {
    pairs_with_is(n, node, over, (c, d) => clique_over(network, low, node, c, d))
  }

  triples_by_member(
    n,
    over,
    node => cliques_with(network, low, node),
    (b, c, d) => 3 * over(b, c, d),
  )
  triples_scale(
    n,
    (b, c, d) => 3 * over(b, c, d),
    3,
    (b, c, d) => clique_over(network, low, b, c, d),
  )
}

pub proof fn few_members_make_no_clique(network: Network, low: Int, node: Int) {
  spec members = neighbors_above(network, low)

  require low >= 0, members.size < 3

  claim cliques_below(network, node, low + 1) == cliques_below(network, node, low)

  only_members_are_in_cliques(network, low, node)

  cliques_by_member(network, low)
}

pub proof fn inner_triangles_are_cliques(network: Network, low: Int, inner: Network, at: Int) {
  spec members = neighbors_above(network, low)

  require is_among(inner, network, members), 0 <= at < members.size

  claim sides_at(inner, at) == 2 * cliques_with(network, low, members[at])

  n = network.size()
  node = Int(members[at])
  prove every other in 0..members.size {
    (if inner.links(at, other) { in_common(inner, at, other) } else { 0 })
      == last_members(network, low, node, members[other])
  } by {
    if inner.links(at, other) {
      c = Int(members[other])
      members_sum(
        network,
        low,
        k => Int(inner.links(at, k) and inner.links(other, k)),
        d => clique_over(network, low, node, c, d),
      )
    }
  }

  members_sum(
    network,
    low,
    other => if inner.links(at, other) { in_common(inner, at, other) } else { 0 },
    c => last_members(network, low, node, c),
  )
  pairs_by_member(
    n,
    (c, d) => clique_over(network, low, node, c, d),
    c => last_members(network, low, node, c),
    (c, d) => 2 * clique_over(network, low, node, c, d),
  )
  pairs_scale(
    n,
    (c, d) => 2 * clique_over(network, low, node, c, d),
    2,
    (c, d) => clique_over(network, low, node, c, d),
  )
}

spec fn last_members(network: Network, low: Int, node: Int, c: Int) -> Int {
  over_each(network.size(), d => clique_over(network, low, node, c, d))
}

// A sum over the positions of a node's higher neighbors is one over the nodes themselves.
proof fn members_sum(
  network: Network,
  low: Int,
  by_position: fn(Int) -> Int,
  by_node: fn(Int) -> Int,
) {
  spec members = neighbors_above(network, low)

  require every at, node in members { by_position(at) == by_node(node) }
  require every node in 0..network.size() {
    low <= node and network.links(low, node) or by_node(node) == 0
  }

  claim over_each(members.size, by_position) == over_each(network.size(), by_node)

  list_as_each(members, node => by_node(node), network.size(), by_node)
  prove every count in 0..=members.size {
    members[..count].sum(node => by_node(node)) == over_each(count, by_position)
  }
}

pub spec fn has_pair(pairs: [(u32, u32)], a: Int, b: Int) -> Bool {
  has_edge(pairs, a, b) or has_edge(pairs, b, a)
}

// Whether the list has each of the network's links once, with its lower node first.
pub spec fn are_pairs_of(pairs: [(u32, u32)], inner: Network) -> Bool {
  pairs.all_distinct(pair => pair)
    and (every (a, b) in pairs { a < b and inner.links(a, b) })
    and every b in 0..inner.size(), a in 0..b { not inner.links(a, b) or has_edge(pairs, a, b) }
}

// The sides of triangles that these pairs put at a node.
pub spec fn sides_on(inner: Network, pairs: [(u32, u32)], node: Int) -> Int {
  opaque

  over_each(inner.size(), other => if has_pair(pairs, node, other) {
    in_common(inner, node, other)
  } else {
    0
  })
}

pub proof fn sides_on_one_more(inner: Network, pairs: [(u32, u32)], at: Int, node: Int) {
  require are_pairs_of(pairs, inner), 0 <= at < pairs.size

  claim sides_on(inner, pairs[..at + 1], node)
    == sides_on(inner, pairs[..at], node)
      + if node == pairs[at].0 or node == pairs[at].1 {
        in_common(inner, pairs[at].0, pairs[at].1)
      } else {
        0
      }

  claim 0 <= sides_on(inner, pairs[..at + 1], node) <= inner.size() * inner.size()

  (a, b) = pairs[at]
  before = pairs[..at]
  after = pairs[..at + 1]
  added = if node == a { Int(b) } else if node == b { Int(a) } else { -1 }

  each_without(
    inner.size(),
    other => if has_pair(before, node, other) { in_common(inner, node, other) } else { 0 },
    other => if has_pair(after, node, other) { in_common(inner, node, other) } else { 0 },
    added,
    -2,
  )
  each_within(
    inner.size(),
    other => if has_pair(after, node, other) { in_common(inner, node, other) } else { 0 },
    inner.size(),
  )
}

pub proof fn sides_on_none_or_all(inner: Network, pairs: [(u32, u32)], node: Int) {
  require are_pairs_of(pairs, inner)

  claim sides_on(inner, pairs[..0], node) == 0
    and sides_on(inner, pairs, node) == sides_at(inner, node)

  no_pairs = pairs[..0]
  each_at(
    inner.size(),
    other => if has_pair(no_pairs, node, other) { in_common(inner, node, other) } else { 0 },
    -1,
  )
  neighbors_scale(
    inner,
    node,
    other => in_common(inner, node, other),
    1,
    other => if has_pair(pairs, node, other) { in_common(inner, node, other) } else { 0 },
  )
}
