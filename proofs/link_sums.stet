// Sums over a node's neighbors that are made a link at a time, and their limits.

import ../definition/network { Network }
import ../definition/sums { over_each }
import ../shapes { Role }
import ./bounds { each_at_most }
import ./formulas {
  is_by_neighbor, loose_tallies_of_three, loose_tally_by_neighbor, over_neighbors, sides_at,
  through, tips_from, wedges_from,
}
import ./neighbors { link_is_at, links_before, neighbors_in, neighbors_sum, number_of_link }
import ./placements { loose_tally }
import ./summing { each_without }
import ./triangle_lists { Corners, in_common, in_common_fits }

// The sum over the neighbors that the node reaches by one of the first `count` links.
pub spec fn over_links(network: Network, node: Int, count: Int, f: fn(Int) -> Int) -> Int {
  opaque

  over_each(network.size(), other => if is_reached(network, node, count, other) {
    f(other)
  } else {
    0
  })
}

spec fn is_reached(network: Network, node: Int, count: Int, other: Int) -> Bool {
  network.links(node, other) and number_of_link(network, min(node, other), max(node, other)) < count
}

pub proof fn over_no_or_all_links(network: Network, node: Int, f: fn(Int) -> Int) {
  spec n = network.size()

  claim over_links(network, node, 0, f) == 0
  claim over_links(network, node, links_before(network, n), f) == over_neighbors(network, node, f)

  count = links_before(network, n)
  prove every other in 0..n {
    if network.links(node, other) { is_reached(network, node, count, other) }
  } by {
    link_is_at(network, min(node, other), max(node, other))
  }
}

pub proof fn over_one_more_link(
  network: Network,
  node: Int,
  low: Int,
  high: Int,
  f: fn(Int) -> Int,
) {
  spec n = network.size()
  spec link = number_of_link(network, low, high)

  require low < high, network.links(low, high)

  claim over_links(network, node, link + 1, f)
    == over_links(network, node, link, f)
      + if node == low { f(high) } else if node == high { f(low) } else { 0 }

  before = link
  after = link + 1
  added = if node == low { high } else if node == high { low } else { -1 }
  each_without(
    n,
    other => if is_reached(network, node, before, other) { f(other) } else { 0 },
    other => if is_reached(network, node, after, other) { f(other) } else { 0 },
    added,
    -2,
  )
}

pub proof fn over_links_at_most(network: Network, node: Int, count: Int, f: fn(Int) -> Int) {
  require every other in 0..network.size() { f(other) >= 0 }

  claim 0 <= over_links(network, node, count, f) <= over_neighbors(network, node, f)
}

// Whether the network's lists of neighbors would fit in memory.
pub spec fn has_few_links(network: Network) -> Bool {
  opaque

  over_each(network.size(), node => network.degree(node)) <= 1 << 56
}

pub proof fn node_counts_fit(network: Network, node: Int) {
  spec n = network.size()

  require has_few_links(network)

  claim 0 <= network.degree(node) <= n
  claim 0 <= wedges_from(network, node) <= 1 << 56 and 0 <= sides_at(network, node) <= 1 << 56

  each_at_most(
    n,
    other => if network.links(node, other) { network.degree(other) - 1 } else { 0 },
    other => network.degree(other),
  )

  // A neighbor can't share more neighbors than it has.
  each_at_most(
    n,
    other => if network.links(node, other) { in_common(network, node, other) } else { 0 },
    other => network.degree(other),
  )
}

pub spec fn wedges_through(network: Network, neighbors: [u32]) -> Int {
  neighbors.sum(other => max(network.degree(other) - 1, 0))
}

pub proof fn wedges_by_neighbor(network: Network, node: Int) {
  spec row = neighbors_in(network, node, 0, network.size())

  claim every other in row { network.degree(other) >= 1 }
  claim wedges_through(network, row) == wedges_from(network, node)

  neighbors_sum(
    network,
    node,
    0,
    network.size(),
    other => max(network.degree(other) - 1, 0),
    other => if network.links(node, other) { network.degree(other) - 1 } else { 0 },
  )
}

// The sides of triangles that the first `count` links put at a node.
pub spec fn sides_by(network: Network, node: Int, count: Int) -> Int {
  over_links(network, node, count, other => in_common(network, node, other))
}

pub proof fn sides_at_ends(network: Network, node: Int) {
  claim sides_by(network, node, 0) == 0
  claim sides_by(network, node, links_before(network, network.size()))
    == sides_at(network, node)
    == 2 * loose_tally(network, node, :triangle_corner)

  over_no_or_all_links(network, node, other => in_common(network, node, other))
  loose_tallies_of_three(network, node)
}

pub proof fn sides_grow(network: Network, node: Int, low: Int, high: Int) {
  spec link = number_of_link(network, low, high)

  require has_few_links(network), low < high, network.links(low, high)

  claim sides_by(network, node, link + 1)
    == sides_by(network, node, link)
      + (if node == low or node == high { in_common(network, low, high) } else { 0 })
    <= 1 << 56

  over_one_more_link(network, node, low, high, other => in_common(network, node, other))
  over_links_at_most(network, node, link + 1, other => in_common(network, node, other))
  node_counts_fit(network, node)
}

// What the first `count` links add to a node's loose tally.
pub spec fn tally_by(network: Network, role: Role, node: Int, count: Int) -> Int {
  over_links(network, node, count, b => through(network, role, node, b))
}

pub spec fn is_partial_sum(sum: Int) -> Bool { -(1 << 100) <= sum <= 1 << 100 }

pub proof fn tally_by_fits(network: Network, role: Role, node: Int, count: Int) {
  spec n = network.size()

  require has_few_links(network)

  claim is_partial_sum(tally_by(network, role, node, count))

  prove every b in 0..n { through(network, role, node, b).abs() <= 1 << 66 } by {
    node_counts_fit(network, node)
    node_counts_fit(network, b)
    loose_tallies_of_three(network, b)
    in_common_fits(network, node, b)
  }

  over_links_fit(network, node, count, b => through(network, role, node, b))
}

proof fn over_links_fit(network: Network, node: Int, count: Int, f: fn(Int) -> Int) {
  spec n = network.size()

  require every other in 0..n { f(other).abs() <= 1 << 66 }

  claim over_links(network, node, count, f).abs() <= 1 << 100

  prove every k in 0..=n {
    over_each(k, other => if is_reached(network, node, count, other) { f(other) } else { 0 }).abs()
      <= k * (1 << 66)
  }
}

// A node's loose tally once the first `count` links have been added, without the diamonds' tips.
pub spec fn partial_tally(network: Network, role: Role, node: Int, count: Int) -> Int {
  opaque

  if is_by_neighbor(role) { return tally_by(network, role, node, count) }
  if role is :square_corner | :diamond_tip | :clique_member {
    0
  } else {
    loose_tally(network, node, role)
  }
}

pub proof fn partial_tally_at_ends(network: Network, role: Role, node: Int) {
  spec whole = if role is :square_corner | :diamond_tip | :clique_member {
    0
  } else {
    loose_tally(network, node, role)
  }

  claim partial_tally(network, role, node, 0) == if is_by_neighbor(role) { 0 } else { whole }
  claim partial_tally(network, role, node, links_before(network, network.size())) == whole

  over_no_or_all_links(network, node, b => through(network, role, node, b))
  if is_by_neighbor(role) { loose_tally_by_neighbor(network, node, role) }
}

pub spec fn grows_by_link(network: Network, role: Role, node: Int, low: Int, high: Int) -> Bool {
  link = number_of_link(network, low, high)
  before = partial_tally(network, role, node, link)
  added = if node == low {
    through(network, role, low, high)
  } else if node == high {
    through(network, role, high, low)
  } else {
    0
  }

  partial_tally(network, role, node, link + 1) == before + added
    and (not is_by_neighbor(role) or is_partial_sum(before))
}

pub proof fn partial_tally_grows(network: Network, role: Role, node: Int, low: Int, high: Int) {
  require has_few_links(network), low < high, network.links(low, high)

  claim grows_by_link(network, role, node, low, high)

  over_one_more_link(network, node, low, high, b => through(network, role, node, b))
  tally_by_fits(network, role, node, number_of_link(network, low, high))
}

pub spec fn tips_among(network: Network, node: Int, triangles: [Corners]) -> Int {
  claim result >= 0 and result == triangles.sum(corners => tips_from(network, node, corners))

  first = triangles.first() else return 0
  tips_from(network, node, first) + tips_among(network, node, triangles[1..])
}
