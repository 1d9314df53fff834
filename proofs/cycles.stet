// Why the search in squares.stet finds each cycle of four links once, from its highest node.

import ../definition/network { Network }
import ../definition/sums { over_each, over_pairs, over_triples }
import ../shapes { Role }
import ./bounds { each_at_most, each_grows, few_triples }
import ./link_sums { has_few_links }
import ./neighbors { neighbors_in }
import ./orders { cube_by_sets, list_as_each, lists }
import ./placements { fits_four, loose_tally, placements_give_loose_tally }
import ./summing {
  each_at, each_without, pairs_add, pairs_by_member, pairs_of_chosen, pairs_scale, pairs_with,
  pairs_with_is, triples_add, triples_by_member, triples_grow, triples_scale,
}

// The neighbors below `top` that it shares with `opposite`.
pub spec fn routes(network: Network, top: Int, opposite: Int) -> Int {
  opaque

  over_each(top, side => Int(network.links(top, side) and network.links(side, opposite)))
}

pub spec fn route_pairs(network: Network, top: Int, opposite: Int) -> Int {
  count = routes(network, top, opposite)
  count * (count - 1) / 2
}

// The other routes from `top` to each of these nodes.
pub spec fn other_routes(network: Network, top: Int, opposites: [u32]) -> Int {
  opposites.sum(opposite => max(routes(network, top, opposite) - 1, 0))
}

// The cycles from `top` that have this node as a side.
pub spec fn cycles_as_side(network: Network, top: Int, node: Int) -> Int {
  opaque

  if node < top and network.links(top, node) {
    other_routes(network, top, neighbors_in(network, node, 0, top))
  } else {
    0
  }
}

// Those that have it at the top or opposite the top.
pub spec fn cycles_as_end(network: Network, top: Int, node: Int) -> Int {
  opaque

  if node == top {
    return over_each(top, opposite => route_pairs(network, top, opposite))
  }

  if node < top { route_pairs(network, top, node) } else { 0 }
}

// The cycles through a node whose highest node is below `count`.
pub spec fn cycles_below(network: Network, node: Int, count: Int) -> Int {
  decreases count

  if count <= 0 { return 0 }
  cycles_below(network, node, count - 1)
    + cycles_as_side(network, count - 1, node)
    + cycles_as_end(network, count - 1, node)
}

pub proof fn routes_by_side(network: Network, top: Int, opposite: Int) {
  require 0 <= top <= network.size()

  claim routes(network, top, opposite)
    == routes_among(network, neighbors_in(network, top, 0, top), opposite)

  list_as_each(
    neighbors_in(network, top, 0, top),
    side => Int(network.links(side, opposite)),
    top,
    side => Int(network.links(top, side) and network.links(side, opposite)),
  )
}

pub spec fn routes_among(network: Network, sides: [u32], opposite: Int) -> Int {
  claim 0 <= result <= sides.size
    and result == sides.sum(side => Int(network.links(side, opposite)))

  last = sides.last() else return 0
  routes_among(network, sides[..sides.size - 1], opposite) + Int(network.links(last, opposite))
}

pub proof fn one_side_makes_no_cycle(network: Network, top: Int, node: Int) {
  require network.has_node(top), neighbors_in(network, top, 0, top).size < 2

  claim cycles_as_side(network, top, node) == 0 and cycles_as_end(network, top, node) == 0

  prove every opposite in 0..top { 0 <= routes(network, top, opposite) <= 1 } by {
    routes_by_side(network, top, opposite)
  }
}

pub proof fn side_has_a_route(network: Network, top: Int, side: Int, opposite: Int) {
  require side < top, network.links(top, side), network.links(side, opposite)

  claim 1 <= routes(network, top, opposite) <= network.degree(opposite)

  each_at_most(
    top,
    other => Int(network.links(top, other) and network.links(other, opposite)),
    other => Int(network.links(opposite, other)),
  )
}

pub proof fn cycles_as_side_fit(network: Network, top: Int, node: Int) {
  spec n = network.size()

  require has_few_links(network)

  claim 0 <= cycles_as_side(network, top, node) <= 1 << 56

  if node < top and network.links(top, node) {
    side_sum(network, top, node)
    prove every other in 0..n { 0 <= network.degree(other) }

    prove every other in 0..top {
      if network.links(node, other) { 1 <= routes(network, top, other) <= network.degree(other) }
    } by {
      side_has_a_route(network, top, node, other)
    }

    each_at_most(
      top,
      other => if network.links(node, other) { routes(network, top, other) - 1 } else { 0 },
      other => network.degree(other),
    )
    each_grows(top, n, other => network.degree(other))
  }
}

proof fn side_sum(network: Network, top: Int, node: Int) {
  require node < top, network.links(top, node)

  claim cycles_as_side(network, top, node)
    == over_each(top, other => if network.links(node, other) {
      routes(network, top, other) - 1
    } else {
      0
    })

  list_as_each(
    neighbors_in(network, node, 0, top),
    opposite => max(routes(network, top, opposite) - 1, 0),
    top,
    other => if network.links(node, other) { routes(network, top, other) - 1 } else { 0 },
  )
}

// The cycles through a node and three others. Any of them may be the one that's opposite it.
spec fn cycles_on(network: Network, node: Int, b: Int, c: Int, d: Int) -> Int {
  is_cycle(network, node, b, c, d)
    + is_cycle(network, node, c, b, d)
    + is_cycle(network, node, b, d, c)
}

spec fn is_cycle(network: Network, node: Int, b: Int, c: Int, d: Int) -> Int {
  Int(
    node != c
      and b != d
      and network.links(node, b)
      and network.links(b, c)
      and network.links(c, d)
      and network.links(d, node)
  )
}

pub proof fn cycles_are_loose_squares(network: Network, node: Int) {
  spec n = network.size()

  require network.has_node(node)

  claim cycles_below(network, node, n) == loose_tally(network, node, :square_corner)

  role = Role.square_corner
  cycles_by_set(network, node, n)
  placements_give_loose_tally(network, node, role)
  cube_by_sets(
    n,
    (b, c, d) => Int(fits_four(network, role, node, b, c, d)),
    (b, c, d) => 2 * cycles_on(network, node, b, c, d),
  )
  triples_scale(
    n,
    (b, c, d) => 2 * cycles_on(network, node, b, c, d),
    2,
    (b, c, d) => cycles_on(network, node, b, c, d),
  )
}

pub proof fn cycles_fit(network: Network, node: Int, count: Int) {
  require network.has_node(node), 0 <= count <= network.size()

  claim 0 <= cycles_below(network, node, count) <= 1 << 100

  cycles_by_set(network, node, count)
  few_triples(count, (b, c, d) => is_cycle(network, node, b, c, d))
  few_triples(count, (b, c, d) => is_cycle(network, node, c, b, d))
  few_triples(count, (b, c, d) => is_cycle(network, node, b, d, c))
  triples_add(
    count,
    (b, c, d) => is_cycle(network, node, b, c, d) + is_cycle(network, node, c, b, d),
    (b, c, d) => is_cycle(network, node, b, c, d),
    1,
    (b, c, d) => is_cycle(network, node, c, b, d),
  )
  triples_add(
    count,
    (b, c, d) => cycles_on(network, node, b, c, d),
    (b, c, d) => is_cycle(network, node, b, c, d) + is_cycle(network, node, c, b, d),
    1,
    (b, c, d) => is_cycle(network, node, b, d, c),
  )
}

proof fn cycles_by_set(network: Network, node: Int, count: Int) {
  require network.has_node(node), count >= 0
  decreases count

  claim cycles_below(network, node, count)
    == if node < count {
      over_triples(count, (b, c, d) => cycles_on(network, node, b, c, d))
    } else {
      0
    }

  if count > 0 {
    top = count - 1
    cycles_by_set(network, node, top)
    triples_grow(
      top,
      (b, c, d) => cycles_on(network, node, b, c, d),
      (c, d) => cycles_on(network, node, top, c, d),
    )
    if node < top { cycles_to_top(network, node, top) }
    if node == top {
      pairs_scale(top, (c, d) => cycles_on(network, node, top, c, d), 0, (_, _) => 0)
      cycles_from_top(network, node, (c, b, d) => is_cycle(network, node, b, c, d))
    }
  }
}

proof fn cycles_from_top(network: Network, node: Int, opposite_first: fn(Int, Int, Int) -> Int) {
  require every b in 0..node, c in 0..node, d in 0..node {
    opposite_first(c, b, d) == is_cycle(network, node, b, c, d)
  }

  claim over_triples(node, (b, c, d) => cycles_on(network, node, b, c, d))
    == cycles_as_end(network, node, node)

  top = node
  prove every opposite in 0..top {
    route_pairs(network, top, opposite) == pairs_with(top, opposite, opposite_first)
  } by {
    pairs_with_is(top, opposite, opposite_first, (b, d) => is_cycle(network, top, b, opposite, d))
    pairs_of_chosen(
      top,
      (b, d) => is_cycle(network, top, b, opposite, d),
      side => Int(network.links(top, side) and network.links(side, opposite)),
    )
  }

  triples_by_member(
    top,
    opposite_first,
    opposite => route_pairs(network, top, opposite),
    (b, c, d) => cycles_on(network, node, b, c, d),
  )
}

proof fn cycles_to_top(network: Network, node: Int, top: Int) {
  require 0 <= node < top

  claim over_pairs(top, (c, d) => cycles_on(network, node, top, c, d))
    == route_pairs(network, top, node) + cycles_as_side(network, top, node)

  pairs_add(
    top,
    (c, d) => cycles_on(network, node, top, c, d),
    (c, d) => is_cycle(network, node, c, top, d),
    1,
    (c, d) => is_cycle(network, node, top, c, d) + is_cycle(network, node, top, d, c),
  )
  pairs_of_chosen(
    top,
    (c, d) => is_cycle(network, node, c, top, d),
    side => Int(network.links(top, side) and network.links(side, node)),
  )
  if network.links(top, node) {
    side_sum(network, top, node)
    prove every other in 0..top {
      over_each(top, side => is_cycle(network, node, top, side, other))
        == if network.links(node, other) { routes(network, top, other) - 1 } else { 0 }
    } by {
      if network.links(node, other) {
        // Every route but the one through this node closes a cycle.
        each_without(
          top,
          side => is_cycle(network, node, top, side, other),
          side => Int(network.links(top, side) and network.links(side, other)),
          node,
          -1,
        )
      } else {
        each_at(top, side => is_cycle(network, node, top, side, other), -1)
      }
    }

    pairs_by_member(
      top,
      (other, side) => is_cycle(network, node, top, side, other),
      other => if network.links(node, other) { routes(network, top, other) - 1 } else { 0 },
      (c, d) => is_cycle(network, node, top, c, d) + is_cycle(network, node, top, d, c),
    )
  } else {
    pairs_scale(
      top,
      (c, d) => is_cycle(network, node, top, c, d) + is_cycle(network, node, top, d, c),
      0,
      (_, _) => 0,
    )
  }
}

// The list has each node whose count isn't 0, once.
pub spec fn are_those_counted(nodes: [u32], counts: [u32]) -> Bool {
  nodes.all_distinct(node => node)
    and (every node in nodes { node < counts.size and counts[node] > 0 })
    and every node, count in counts { count == 0 or lists(nodes, node) }
}

pub spec fn are_routes(counts: [u32], network: Network, top: Int) -> Bool {
  counts.size == network.size() and every node, count in counts {
    count == if node < top { routes(network, top, node) } else { 0 }
  }
}

pub spec fn pairs_among(network: Network, top: Int, opposites: [u32]) -> Int {
  opposites.sum(opposite => route_pairs(network, top, opposite))
}

pub proof fn opposites_give_all_cycles(
  network: Network,
  top: Int,
  opposites: [u32],
  counts: [u32],
) {
  require network.has_node(top),
    are_routes(counts, network, top),
    are_those_counted(opposites, counts)

  claim pairs_among(network, top, opposites) == cycles_as_end(network, top, top)
    and opposites.size <= top

  pigeonhole_in_range(opposites, node => node, 0, top)
  list_as_each(
    opposites,
    opposite => route_pairs(network, top, opposite),
    top,
    opposite => route_pairs(network, top, opposite),
  )
}
