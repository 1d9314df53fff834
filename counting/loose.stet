// Works out each node's loose tallies, which overlaps.stet describes. All but those of squares and
// cliques follow from degrees and shared neighbors.

import parallel
import ../definition/network { Network }
import ../proofs/triangle_lists { Corners }
import ../shapes { Role, Tallies, role_count }
import ./choose { choose_three, choose_two }
import ./cliques { cliques_by_node }
import ./ranked { RankedGraph }
import ./squares { cycles_by_node }
import ./triangles {
  Triangle, TriangleTotals, add_each_triangle, shared_neighbors, triangles_by_node,
}

// What a node adds to its neighbors' tallies.
data Basics { degree: Int, triangles: Int, wedge_ends: Int }

// Returns each node's loose tallies, by its rank.
pub fn loose_tallies(graph: RankedGraph) -> List<Tallies> {
  // The three searches take about as long as each other, and share only the graph.
  (from_triangles, (cycles, cliques)) = parallel.both_complete(
    () => tallies_from_triangles(graph),
    () => parallel.both_complete(() => cycles_by_node(graph), () => cliques_by_node(graph)),
  )

  var tallies = from_triangles
  for node, count in cycles { tallies[node][Int(Role.square_corner)] = count }
  for node, count in cliques { tallies[node][Int(Role.clique_member)] = count }
  tallies
}

// Returns all but the tallies of squares and cliques, which are left at zero.
fn tallies_from_triangles(graph: RankedGraph) -> List<Tallies> {
  common = shared_neighbors(graph)
  triangles = triangles_by_node(graph, common)
  basics = List.filled_by(graph.node_count(), node => Basics {
    degree: graph.degree(node),
    triangles: triangles[node],
    wedge_ends: graph.neighbors(node).sum(neighbor => graph.degree(neighbor) - 1),
  })

  var tallies = basics.map(from_own_counts)
  graph.each_link((link, low, high) => {
    add_neighbor(edit tallies[low], basics[low].degree, basics[high], common[link])
    add_neighbor(edit tallies[high], basics[high].degree, basics[low], common[link])
  })

  for node, count in diamond_tips(graph, common) { tallies[node][Int(Role.diamond_tip)] = count }
  tallies
}

// Returns the tallies that need nothing more from the node's neighbors, and zeros for the rest.
fn from_own_counts(node: Basics) -> Tallies {
  degree = i128(node.degree)
  var tallies = [i128(0); role_count]
  tallies[Int(Role.wedge_end)] = node.wedge_ends
  tallies[Int(Role.wedge_center)] = choose_two(node.degree)
  tallies[Int(Role.triangle_corner)] = node.triangles
  tallies[Int(Role.star_hub)] = choose_three(node.degree)
  tallies[Int(Role.paw_hub)] = node.triangles * (degree - 2)

  // A wedge from this node and any other link of its own make a path, unless they meet.
  tallies[Int(Role.path_middle)] = node.wedge_ends * (degree - 1) - 2 * node.triangles
  tallies
}

// Adds the shapes that go through one neighbor, with which the node has `common` others in common.
fn add_neighbor(edit tallies: Tallies, degree: Int, neighbor: Basics, common: Int) {
  // A path goes on by any wedge from the neighbor that doesn't pass through the node or end there.
  tallies[Int(Role.path_end)] += neighbor.wedge_ends - (degree - 1) - common
  tallies[Int(Role.star_leaf)] += choose_two(neighbor.degree - 1)

  // The neighbor is a paw's hub. The node is its tail if it isn't in the triangle, or else a
  // corner.
  tallies[Int(Role.paw_tail)] += neighbor.triangles - common
  tallies[Int(Role.paw_corner)] += i128(common) * (neighbor.degree - 2)
  tallies[Int(Role.diamond_spine)] += choose_two(common)
}

fn diamond_tips(graph: RankedGraph, common: [u32]) -> List<Int> {
  var tips = Tips { common, counts: List.filled(graph.node_count(), 0) }
  add_each_triangle(graph, edit tips)
  tips.counts
}

// A triangle's corner is the tip of a diamond with each other triangle on the opposite side.
type Tips { common: [u32], counts: List<Int> }

Tips is TriangleTotals {
  inline fn add(edit self, triangle: Triangle) {
    @counts[triangle.low] += Int(@common[triangle.middle_high]) - 1
    @counts[triangle.middle] += Int(@common[triangle.low_high]) - 1
    @counts[triangle.high] += Int(@common[triangle.low_middle]) - 1
  }

  spec fn adds_up(self, _network: Network, _unvisited: [Corners]) -> Bool { true }
}
