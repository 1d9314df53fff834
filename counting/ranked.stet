// A graph whose nodes are renumbered in order of degree, which is what keeps counting fast.
//
// A node's new number is its rank. With m links, no node has more than sqrt(2m) neighbors of a
// higher rank, since each of those has at least as many neighbors as it has. So a search that only
// goes up in rank is short, even if it passes through a hub.

import ./links { Edge, Link, distinct_links, ends, link_between }

// A list of nodes for each node, stored end to end.
type Rows { starts: List<Int>, nodes: List<u32> }

// Makes rows of the given sizes, which hold zeros.
fn Rows.new(sizes: [u32]) -> Rows {
  var starts: List<Int> = [0], total = 0
  for size in sizes {
    total += size
    starts.push(total)
  }

  Rows { starts, nodes: List.filled(total, u32(0)) }
}

inline fn Rows.row(self, node: Int) -> [u32] { @nodes[@starts[node]..@starts[node + 1]] }

// In a large graph, most of the time goes on waiting for rows. This waits for several at once.
inline fn Rows.prefetch(self, wanted: [u32]) {
  for node in wanted { @nodes.prefetch(@starts[node]) }
}

pub type RankedGraph {
  // The rank of each node, by the number that it had in the edges. All else is by rank.
  pub readonly ranks: List<u32>,
  all: Rows,
  higher: Rows,
}

// The edges' nodes have to be numbered below `node_count`.
pub fn RankedGraph.new(node_count: u32, edges: [Edge]) -> RankedGraph {
  var links = distinct_links(edges)
  ranks = rank_by_degree(degrees(node_count, links))
  for edit link in links {
    (a, b) = ends(link)
    link = link_between(ranks[a], ranks[b])
  }

  links.sort()
  RankedGraph { ranks, all: all_rows(node_count, links), higher: higher_rows(node_count, links) }
}

pub fn RankedGraph.node_count(self) -> Size { @ranks.size }

pub fn RankedGraph.link_count(self) -> Size { @higher.nodes.size }

pub fn RankedGraph.degree(self, node: Int) -> Size { @neighbors(node).size }

// Returns a node's neighbors, from the lowest rank to the highest.
pub inline fn RankedGraph.neighbors(self, node: Int) -> [u32] { @all.row(node) }

// Returns the neighbors that a node outranks, from the lowest rank to the highest.
pub inline fn RankedGraph.lower_neighbors(self, node: Int) -> [u32] {
  @neighbors(node)[..@degree(node) - @higher_neighbors(node).size]
}

// Returns the neighbors that outrank a node, from the lowest rank to the highest.
pub inline fn RankedGraph.higher_neighbors(self, node: Int) -> [u32] { @higher.row(node) }

// These two say that the same lists of each of these nodes will be read soon.
pub inline fn RankedGraph.prefetch_neighbors(self, nodes: [u32]) { @all.prefetch(nodes) }

pub inline fn RankedGraph.prefetch_higher_neighbors(self, nodes: [u32]) { @higher.prefetch(nodes) }

// Links are numbered from 0. The one to a node's i-th higher neighbor is `first_link(node) + i`.
pub inline fn RankedGraph.first_link(self, node: Int) -> Int { @higher.starts[node] }

// Returns the number of the link between two nodes, which have to be linked.
pub fn RankedGraph.link_number(self, low: u32, high: u32) -> Int {
  @first_link(low) + @higher_neighbors(low).partition_point(node => node < high)
}

// Visits each link with its number, its lower node and its higher node.
pub inline fn RankedGraph.each_link(self, visit: fn(Int, Int, Int)) {
  for low in 0..@node_count() {
    for i, high in @higher_neighbors(low) { visit(@first_link(low) + i, low, high) }
  }
}

fn degrees(node_count: u32, links: [Link]) -> List<u32> {
  var counts = List.filled(node_count, u32(0))
  for link in links {
    (low, high) = ends(link)
    counts[low] += 1
    counts[high] += 1
  }

  counts
}

fn rank_by_degree(degree_of: [u32]) -> List<u32> {
  var order = List.filled_by(degree_of.size, node => u32(node))
  order.sort_by_int(node => degree_of[node])

  var ranks = List.filled(order.size, u32(0))
  for rank, node in order { ranks[node] = u32(rank) }
  ranks
}

// The links have to be sorted, so that each row is filled in order.
fn all_rows(node_count: u32, links: [Link]) -> Rows {
  var rows = Rows(degrees(node_count, links))
  var next = copy rows.starts
  for link in links {
    (low, high) = ends(link)
    rows.nodes[next[low]] = high
    rows.nodes[next[high]] = low
    next[low] += 1
    next[high] += 1
  }

  rows
}

// The links have to be sorted, which puts those of one lower node side by side.
fn higher_rows(node_count: u32, links: [Link]) -> Rows {
  var sizes = List.filled(node_count, u32(0))
  for link in links { sizes[ends(link).0] += 1 }

  var rows = Rows(sizes)
  for at, link in links { rows.nodes[at] = ends(link).1 }
  rows
}
