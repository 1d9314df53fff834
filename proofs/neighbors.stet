// A network's lists of neighbors and the numbers of its links, as a RankedGraph stores them.

import ../definition/network { Network }
import ../definition/sums { over_each }
import ./orders { list_as_each, lists }

pub spec fn is_ascending(nodes: [u32]) -> Bool {
  every j in 0..nodes.size, i in 0..j { nodes[i] < nodes[j] }
}

// A node's neighbors in from..to, in order.
pub spec fn neighbors_in(network: Network, node: Int, from: Int, to: Int) -> [u32] {
  opaque

  decreases to - from

  claim result.size <= max(to - from, 0) and is_ascending(result)
  claim every other in result { from <= other < to and network.links(node, other) }
  claim every other in from..to { not network.links(node, other) or lists(result, other) }

  if to <= from { return [] }
  before = neighbors_in(network, node, from, to - 1)
  if network.links(node, to - 1) { before + [u32(to - 1)] } else { before }
}

pub inline spec fn neighbors_above(network: Network, node: Int) -> [u32] {
  neighbors_in(network, node, node, network.size())
}

// A sum over those is one over all the nodes, in which the others add nothing.
pub proof fn neighbors_sum(
  network: Network,
  node: Int,
  from: Int,
  to: Int,
  f: fn(u32) -> Int,
  g: fn(Int) -> Int,
) {
  require every other in 0..network.size() {
    g(other) == if from <= other < to and network.links(node, other) { f(u32(other)) } else { 0 }
  }

  claim neighbors_in(network, node, from, to).sum(f) == over_each(network.size(), g)

  list_as_each(neighbors_in(network, node, from, to), f, network.size(), g)
}

pub proof fn neighbors_split(network: Network, node: Int, from: Int, middle: Int, to: Int) {
  require from <= middle <= to
  decreases to - middle

  claim neighbors_in(network, node, from, to)
    == neighbors_in(network, node, from, middle) + neighbors_in(network, node, middle, to)

  if middle < to { neighbors_split(network, node, from, middle, to - 1) }
}

// A node's list of neighbors reaches each of them just after all the lower ones.
pub proof fn neighbors_up_to(network: Network, node: Int, neighbor: Int) {
  spec row = neighbors_in(network, node, 0, network.size())
  spec lower = neighbors_in(network, node, 0, neighbor)

  require network.links(node, neighbor)

  claim lower.size < row.size and row[..lower.size] == lower and row[lower.size] == neighbor

  neighbors_split(network, node, 0, neighbor + 1, network.size())
}

pub proof fn neighbors_count(network: Network, node: Int, to: Int) {
  decreases to

  claim neighbors_in(network, node, 0, to).size
    == over_each(to, other => Int(network.links(node, other)))

  if to > 0 { neighbors_count(network, node, to - 1) }
}

// Links are numbered in order of their lower node, and then of their higher one.
pub spec fn links_before(network: Network, low: Int) -> Int {
  decreases low

  claim result >= 0

  if low <= 0 { return 0 }
  links_before(network, low - 1) + neighbors_in(network, low - 1, low - 1, network.size()).size
}

pub spec fn number_of_link(network: Network, low: Int, high: Int) -> Int {
  opaque

  claim result >= 0

  links_before(network, low) + neighbors_in(network, low, low, high).size
}

pub proof fn link_is_at(network: Network, low: Int, high: Int) {
  spec row = neighbors_in(network, low, low, network.size())
  spec at = neighbors_in(network, low, low, high).size

  require low < high, network.links(low, high)

  claim number_of_link(network, low, high) == links_before(network, low) + at
  claim at < row.size and row[at] == high
  claim number_of_link(network, low, high)
    < links_before(network, low + 1)
    <= links_before(network, network.size())

  neighbors_split(network, low, low, high + 1, network.size())
}

pub proof fn links_before_grows(network: Network, low: Int, high: Int) {
  require low <= high
  decreases high - low

  claim links_before(network, low) <= links_before(network, high)

  if low < high { links_before_grows(network, low, high - 1) }
}

pub proof fn link_at(network: Network, low: Int, at: Int) {
  spec row = neighbors_above(network, low)

  require 0 <= at < row.size

  claim low < row[at] and network.links(low, row[at])
  claim number_of_link(network, low, row[at])
    == links_before(network, low) + at
    < links_before(network, network.size())

  link_is_at(network, low, row[at])
}

pub proof fn link_numbers_differ(network: Network, a: Int, b: Int, c: Int, d: Int) {
  require a < b, c < d, network.links(a, b), network.links(c, d)

  about number_of_link(network, a, b), number_of_link(network, c, d)

  claim if number_of_link(network, a, b) == number_of_link(network, c, d) { a == c and b == d }

  link_is_at(network, a, b)
  link_is_at(network, c, d)
  if c < a { links_before_grows(network, c + 1, a) }
}
