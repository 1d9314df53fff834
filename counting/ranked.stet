// A graph whose nodes are renumbered in order of degree, which is what keeps counting fast.
//
// A node's new number is its rank. With m links, no node has more than sqrt(2m) neighbors of a
// higher rank, since each of those has at least as many neighbors as it has. So a search that only
// goes up in rank is short, even if it passes through a hub.

import ../definition/network { Network, network_with }
import ../definition/sums { over_each }
import ../proofs/link_lists {
  are_links, are_links_of, far_ends, far_ends_are_few, far_ends_are_neighbors, far_ends_grow,
  links_from_below, reranked_links_are_those_of, rows_are_side_by_side, starts_count_links,
}
import ../proofs/link_sums { has_few_links }
import ../proofs/neighbors {
  link_at, link_is_at, links_before, neighbors_count, neighbors_in, neighbors_split, number_of_link,
}
import ../proofs/renumbering { is_renumbering, renamed }
import ./links { Edge, Link, are_below, distinct_links, ends, link_between }

// A list of nodes for each node, stored end to end.
type NeighborRows { starts: List<Int>, nodes: List<u32> }
  claim @starts.size >= 1 and @starts[0] == 0 and @starts[@starts.size - 1] == @nodes.size
  claim every j in 0..@starts.size, i in 0..j { @starts[i] <= @starts[j] }

spec fn NeighborRows.count(self) -> Int { @starts.size - 1 }

spec fn NeighborRows.items(self, node: Int) -> [u32] {
  require 0 <= node < @count()

  @nodes[@starts[node]..@starts[node + 1]]
}

// Makes rows of the given sizes, which hold zeros.
fn NeighborRows.new(sizes: [u32]) -> NeighborRows {
  proved require sizes.sum() <= 1 << 60
  claim never panics
  claim result.count() == sizes.size
  claim every node in 0..sizes.size { result.starts[node + 1] == result.starts[node] + sizes[node] }

  var starts: List<Int> = [0], total = 0
  for at, size in sizes {
    invariant starts.size == at + 1
      and starts[0] == 0
      and starts[at] == total
      and total == sizes[..at].sum()

    total += size
    starts.push(total)
  }

  NeighborRows { starts, nodes: List.filled(total, u32(0)) }
}

inline fn NeighborRows.row(self, node: Int) -> [u32] { @nodes[@starts[node]..@starts[node + 1]] }

// In a large graph, most of the time goes on waiting for rows. This waits for several at once.
inline fn NeighborRows.prefetch(self, wanted: [u32]) {
  for node in wanted { @nodes.prefetch(@starts[node]) }
}

pub type RankedGraph {
  // The rank of each node, by the number that it had in the edges. All else is by rank.
  pub readonly ranks: List<u32>,
  all: NeighborRows,
  higher: NeighborRows,
  pub readonly network: ProofOnly<Network>,
}
  claim @ranks.size == @network.size()
  claim @all.count() == @ranks.size and @higher.count() == @ranks.size
  claim has_few_links(@network)
  claim has_all_rows(@all, @network) and has_higher_rows(@higher, @network)

spec fn has_all_rows(rows: NeighborRows, network: Network) -> Bool {
  opaque

  require rows.count() == network.size()

  every node in 0..network.size() {
    rows.items(node) == neighbors_in(network, node, 0, network.size())
  }
}

spec fn has_higher_rows(rows: NeighborRows, network: Network) -> Bool {
  opaque

  require rows.count() == network.size()

  (every node in 0..network.size() {
    rows.items(node) == neighbors_in(network, node, node, network.size())
  }) and every node in 0..=network.size() { rows.starts[node] == links_before(network, node) }
}

proof fn rows_hold_each_degree(rows: NeighborRows, network: Network) {
  require rows.count() == network.size(), has_all_rows(rows, network)

  claim has_few_links(network)

  prove every count in 0..=network.size() {
    rows.starts[count] == over_each(count, node => network.degree(node))
  } by {
    if count > 0 { neighbors_count(network, count - 1, network.size()) }
  }
}

// The network of these edges, with each node numbered by its rank.
pub spec fn ranked_network(edges: [Edge], ranks: [u32]) -> Network {
  require ranks.size <= u32.max_value()

  network_with(ranks.size, (from, to) => has_ranked_edge(edges, ranks, from, to))
}

pub spec fn has_ranked_edge(edges: [Edge], ranks: [u32], from: Int, to: Int) -> Bool {
  any edge in edges {
    renamed(ranks, edge.0) == from and renamed(ranks, edge.1) == to
  }
}

pub fn RankedGraph.new(node_count: u32, edges: [Edge]) -> RankedGraph {
  proved require are_below(edges, node_count)
  claim never panics
  claim is_renumbering(result.ranks, node_count)
  claim identical(result.network, ranked_network(edges, result.ranks))

  var links = distinct_links(edges)
  ranks = rank_by_degree(degrees(node_count, links))
  spec before = links
  spec network = ranked_network(edges, ranks)
  rerank(edit links, ranks)
  proof reranked_links_are_those_of(edges, ranks, before, links)
  all = all_rows(node_count, links, proof_only(network))
  proof rows_hold_each_degree(all, network)
  RankedGraph {
    ranks,
    all,
    higher: higher_rows(node_count, links, proof_only(network)),
    network: proof_only(network),
  }
}

pub fn RankedGraph.node_count(self) -> Size { @ranks.size }

pub fn RankedGraph.link_count(self) -> Size {
  claim result == links_before(@network, @network.size())

  @higher.nodes.size
}

pub fn RankedGraph.degree(self, node: Int) -> Size {
  proved require @network.has_node(node)
  claim never panics
  claim result == @network.degree(node)

  proof neighbors_count(@network, node, @network.size())
  @neighbors(node).size
}

// Returns a node's neighbors, from the lowest rank to the highest.
pub inline fn RankedGraph.neighbors(self, node: Int) -> [u32] {
  proved require @network.has_node(node)
  claim never panics
  claim result == neighbors_in(@network, node, 0, @network.size())

  @all.row(node)
}

// Returns the neighbors that a node outranks, from the lowest rank to the highest.
pub inline fn RankedGraph.lower_neighbors(self, node: Int) -> [u32] {
  proved require @network.has_node(node)
  claim never panics
  claim result == neighbors_in(@network, node, 0, node)

  proof neighbors_split(@network, node, 0, node, @network.size())
  @neighbors(node)[..@degree(node) - @higher_neighbors(node).size]
}

// Returns the neighbors that outrank a node, from the lowest rank to the highest.
pub inline fn RankedGraph.higher_neighbors(self, node: Int) -> [u32] {
  proved require @network.has_node(node)
  claim never panics
  claim result == neighbors_in(@network, node, node, @network.size())

  @higher.row(node)
}

// These two say that the same lists of each of these nodes will be read soon.
pub inline fn RankedGraph.prefetch_neighbors(self, nodes: [u32]) {
  proved require every node in nodes { @network.has_node(node) }
  claim never panics

  @all.prefetch(nodes)
}

pub inline fn RankedGraph.prefetch_higher_neighbors(self, nodes: [u32]) {
  proved require every node in nodes { @network.has_node(node) }
  claim never panics

  @higher.prefetch(nodes)
}

// Links are numbered from 0. The one to a node's i-th higher neighbor is `first_link(node) + i`.
pub inline fn RankedGraph.first_link(self, node: Int) -> Int {
  proved require @network.has_node(node)
  claim never panics
  claim result == links_before(@network, node)

  @higher.starts[node]
}

// Returns the number of the link between two nodes, which have to be linked.
pub fn RankedGraph.link_number(self, low: u32, high: u32) -> Int {
  proved require low < high and @network.links(low, high)
  claim never panics
  claim result == number_of_link(@network, low, high)

  proof link_is_at(@network, low, high)
  @first_link(low) + @higher_neighbors(low).partition_point(node => node < high)
}

// Visits each link with its number, its lower node and its higher node.
pub inline fn RankedGraph.each_link(self, visit: fn(Int, Int, Int)) {
  var link = 0
  for low in 0..@node_count() {
    invariant link == links_before(@network, low)

    for i, high in @higher_neighbors(low) {
      invariant link == links_before(@network, low) + i

      proof link_at(@network, low, i)
      prove link == number_of_link(@network, low, high) and link < @link_count()
      visit(link, low, high)
      link += 1
    }
  }
}

fn degrees(node_count: u32, links: [Link]) -> List<u32> {
  proved require are_links(links, node_count)
  claim never panics
  claim result.size == node_count and result.sum() == 2 * links.size
  claim every node in 0..node_count { result[node] == far_ends(links, links.size, node, true).size }

  var counts = List.filled(node_count, u32(0))
  for at, link in links {
    invariant every node in 0..node_count { counts[node] == far_ends(links, at, node, true).size }

    (low, high) = ends(link)
    proof far_ends_are_few(links, at + 1, low, true, node_count)
    proof far_ends_are_few(links, at + 1, high, true, node_count)
    counts[low] += 1
    counts[high] += 1
  }

  counts
}

fn rank_by_degree(degree_of: [u32]) -> List<u32> {
  proved require degree_of.size <= u32.max_value()
  claim never panics
  claim is_renumbering(result, degree_of.size)

  var order = List.filled_by(degree_of.size, node => u32(node))
  order.sort_by_int(node => degree_of[node])

  var ranks = List.filled(order.size, u32(0))
  for rank, node in order {
    // Each node that's done has its position in `order` as its rank.
    invariant ranks.size == order.size and every done in 0..rank { ranks[order[done]] == done }

    ranks[node] = u32(rank)
  }

  // A rank leads back to its node, so no two nodes share one.
  prove every node in 0..ranks.size { ranks[node] < order.size and order[ranks[node]] == node }
  ranks
}

// Names each link's ends by their ranks, and sorts the links again.
fn rerank(edit links: List<Link>, ranks: [u32]) {
  proved require is_renumbering(ranks, ranks.size) and are_links(links, ranks.size)
  claim never panics
  claim are_links(links, ranks.size)
  claim every link in old links { links.has(reranked(link, ranks)) }
  claim every link in links {
    any original in old links { link == reranked(original, ranks) }
  }

  spec before = links
  for edit link in links { link = reranked(link, ranks) }
  prove links.size == before.size
    and every at in 0..links.size { links[at] == reranked(before[at], ranks) }
  links.sort()
}

pub inline fn reranked(link: Link, ranks: [u32]) -> Link {
  (a, b) = ends(link)
  link_between(ranks[a], ranks[b])
}

// The links have to be sorted, so that each row is filled in order.
fn all_rows(node_count: u32, links: [Link], network: ProofOnly<Network>) -> NeighborRows {
  proved require are_links_of(links, network) and network.size() == node_count
  claim never panics
  claim result.count() == node_count and has_all_rows(result, network)

  NeighborRows { starts, nodes: zeros } = take NeighborRows(degrees(node_count, links))
  var nodes = zeros, next = copy starts
  for at, link in links {
    invariant every node in 0..node_count { starts[node] <= next[node] <= starts[node + 1] }
    invariant every node in 0..node_count {
      nodes[starts[node]..next[node]] == far_ends(links, at, node, true)
    }

    (low, high) = ends(link)
    proof far_ends_grow(links, at + 1, low, true)
    proof far_ends_grow(links, at + 1, high, true)
    nodes[next[low]] = high
    nodes[next[high]] = low
    next[low] += 1
    next[high] += 1
  }

  prove every node in 0..node_count {
    nodes[starts[node]..starts[node + 1]] == neighbors_in(network, node, 0, node_count)
  } by {
    far_ends_are_neighbors(links, network, node, true)
  }

  NeighborRows { starts, nodes }
}

// The links have to be sorted, which puts those of one lower node side by side.
fn higher_rows(node_count: u32, links: [Link], network: ProofOnly<Network>) -> NeighborRows {
  proved require are_links_of(links, network) and network.size() == node_count
  claim never panics
  claim result.count() == node_count and has_higher_rows(result, network)

  var sizes = List.filled(node_count, u32(0))
  for at, link in links {
    invariant every node in 0..node_count { sizes[node] == far_ends(links, at, node, false).size }

    proof far_ends_are_few(links, at + 1, ends(link).0, false, node_count)
    sizes[ends(link).0] += 1
  }

  var rows = NeighborRows(sizes)
  prove every node in 0..node_count {
    far_ends(links, links.size, node, false) == neighbors_in(network, node, node, node_count)
  } by {
    far_ends_are_neighbors(links, network, node, false)
  }

  prove every node in 0..=node_count {
    rows.starts[node] == links_from_below(links, links.size, node)
  } by {
    starts_count_links(links, rows.starts, node)
  }

  proof rows_are_side_by_side(links, links.size, node_count, node_count)
  for at, link in links { rows.nodes[at] = ends(link).1 }
  prove every node in 0..node_count {
    rows.items(node) == far_ends(links, links.size, node, false)
  } by {
    rows_are_side_by_side(links, links.size, node, node_count)
  }

  rows
}
