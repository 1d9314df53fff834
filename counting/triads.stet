// Counts a directed graph's three-node patterns. Only the triangles are listed. The other patterns
// follow from those and from each node's degrees.

import ../definition/network { Network }
import ../patterns { Tie, Triad, tie_with, triad_of }
import ../proofs/triangle_lists { Corners }
import ./choose { choose_three, choose_two }
import ./links { Edge, are_below }
import ./ranked { RankedGraph }
import ./triangles { Triangle, TriangleTotals, add_each_triangle }

// A count for each pattern, at the pattern's position in its table.
pub type TriadCounts = [i128; Triad.all.size]

pub fn triad_counts(node_count: u32, arrows: [Edge]) -> TriadCounts {
  proved require are_below(arrows, node_count)

  graph = RankedGraph(node_count, arrows)
  ties = ties_by_link(graph, arrows)

  var counts = [i128(0); Triad.all.size]
  add_wedges(edit counts, graph, ties)
  close_triangles(edit counts, graph, ties)
  add_unconnected(edit counts, node_count, ties)
  counts
}

// Returns each link's tie, as seen from its lower node.
fn ties_by_link(graph: RankedGraph, arrows: [Edge]) -> List<Tie> {
  var ties = List.filled(graph.link_count(), Tie.apart)
  for (source, target) in arrows {
    if source == target { continue }
    from = graph.ranks[source]
    to = graph.ranks[target]
    edit tie = ties[graph.link_number(min(from, to), max(from, to))]
    tie = tie_with(tie.has_arrow_out or from < to, tie.has_arrow_in or from > to)
  }

  ties
}

// Counts each pair of a node's links as if their far ends were apart. No link's tie is :apart, so
// the pairs that have one add nothing.
fn add_wedges(edit counts: TriadCounts, graph: RankedGraph, ties: [Tie]) {
  var degrees = List.filled(graph.node_count(), [u32(0); 4])
  graph.each_link((link, low, high) => {
    degrees[low][Int(ties[link])] += 1
    degrees[high][Int(ties[link].reversed())] += 1
  })

  for i, first in Tie.all {
    for j, second in Tie.all[..i + 1] {
      var pairs = i128(0)
      for degree in degrees {
        pairs += if i == j { choose_two(degree[i]) } else { i128(degree[i]) * degree[j] }
      }

      counts[Int(triad_of(first, second, :apart))] += pairs
    }
  }
}

// Counts each triangle, and takes back the three wedges that its corners were counted as.
fn close_triangles(edit counts: TriadCounts, graph: RankedGraph, ties: [Tie]) {
  var triangles = TrianglesByTies { ties }
  add_each_triangle(graph, edit triangles)
  for ab in Tie.all {
    for ac in Tie.all {
      for bc in Tie.all {
        found = triangles.counts[Int(ab)][Int(ac)][Int(bc)]
        counts[Int(triad_of(ab, ac, bc))] += found
        counts[Int(triad_of(:apart, ac, bc))] -= found
        counts[Int(triad_of(ab, :apart, bc))] -= found
        counts[Int(triad_of(ab, ac, :apart))] -= found
      }
    }
  }
}

// The number of triangles that have each tie from a to b, a to c and b to c, where a < b < c.
type TrianglesByTies { ties: [Tie], counts: [[[Int; 4]; 4]; 4] = [[[0; 4]; 4]; 4] }

TrianglesByTies is TriangleTotals {
  inline fn add(edit self, triangle: Triangle) {
    ab = @ties[triangle.low_middle]
    ac = @ties[triangle.low_high]
    bc = @ties[triangle.middle_high]
    @counts[Int(ab)][Int(ac)][Int(bc)] += 1
  }

  spec fn adds_up(self, _network: Network, _unvisited: [Corners]) -> Bool { true }
}

// A link is in a set with each other node. It's alone in all of those that aren't connected.
fn add_unconnected(edit counts: TriadCounts, node_count: Int, ties: [Tie]) {
  mutual_links = ties.count(tie => tie is :mutual)
  var lone_mutual = i128(mutual_links) * (node_count - 2)
  var lone_arrow = i128(ties.size - mutual_links) * (node_count - 2)
  var connected = i128(0)
  for triad in Triad.all {
    if not triad.is_connected() { continue }
    count = counts[Int(triad)]
    lone_mutual -= count * triad.mutual_pairs
    lone_arrow -= count * triad.one_way_pairs
    connected += count
  }

  counts[Int(Triad.lone_mutual)] = lone_mutual
  counts[Int(Triad.lone_arrow)] = lone_arrow
  counts[Int(Triad.empty)] = choose_three(node_count) - connected - lone_mutual - lone_arrow
}
