// Works out each node's loose tallies, which overlaps.stet describes. All but those of squares and
// cliques follow from degrees and shared neighbors.

import parallel
import ../definition/network { Network }
import ../proofs/formulas {
  do_triangles_share_neighbors, is_by_neighbor, loose_tallies_of_three, loose_tips_by_triangle,
  own_loose_tally, sides_at, through, triangles_share_neighbors, wedges_from,
}
import ../proofs/link_sums {
  grows_by_link, is_partial_sum, node_counts_fit, partial_tally, partial_tally_at_ends,
  partial_tally_grows, tips_among, wedges_by_neighbor, wedges_through,
}
import ../proofs/placements { loose_tally, loose_tally_fits, symmetries }
import ../proofs/triangle_lists { Corners, are_shared_neighbors, in_common, triangles_from }
import ../shapes { Role, Tallies, role_count }
import ./choose { choose_three, choose_two }
import ./cliques { cliques_by_node }
import ./overlaps { are_loose_tallies }
import ./ranked { RankedGraph }
import ./squares { cycles_by_node }
import ./triangles {
  Triangle, TriangleTotals, add_each_triangle, shared_neighbors, triangles_by_node,
}

// What a node adds to its neighbors' tallies.
data Basics { degree: Int, triangles: Int, wedge_ends: Int }

spec fn Basics.are_those_of(self, network: Network, node: Int) -> Bool {
  @degree == network.degree(node)
    and 2 * @triangles == sides_at(network, node)
    and @wedge_ends == wedges_from(network, node)
    and @fit()
}

spec fn Basics.fit(self) -> Bool {
  0 <= @degree <= u32.max_value() and 0 <= @triangles <= 1 << 56 and 0 <= @wedge_ends <= 1 << 56
}

// Returns each node's loose tallies, by its rank.
pub fn loose_tallies(graph: RankedGraph) -> List<Tallies> {
  claim never panics
  claim result.size == graph.node_count()
  claim every node, tallies in result { are_loose_tallies(tallies, graph.network, node) }

  // The three searches take about as long as each other, and share only the graph.
  (from_triangles, (cycles, cliques)) = parallel.both_complete(
    () => tallies_from_triangles(graph),
    () => parallel.both_complete(() => cycles_by_node(graph), () => cliques_by_node(graph)),
  )

  var tallies = from_triangles
  set_role(edit tallies, :square_corner, cycles)
  set_role(edit tallies, :clique_member, cliques)
  tallies
}

// Returns all but the tallies of squares and cliques, which are left at zero.
fn tallies_from_triangles(graph: RankedGraph) -> List<Tallies> {
  spec network = graph.network

  claim never panics
  claim result.size == network.size()
  claim every node in 0..result.size, role: Role {
    role is :square_corner | :clique_member
      or result[node][Int(role)] == loose_tally(network, node, role)
  }

  common = shared_neighbors(graph)
  basics = basics_by_node(graph, common)
  var tallies = basics.map(from_own_counts)
  prove every node in 0..tallies.size, role: Role {
    tallies[node][Int(role)] == partial_tally(network, role, node, 0)
  } by {
    own_counts_are_right(basics[node], network, node, role)
  }

  graph.each_link((link, low, high) => {
    invariant every node in 0..tallies.size, role: Role {
      tallies[node][Int(role)] == partial_tally(network, role, node, link)
    }

    prove every node in 0..tallies.size, role: Role {
      grows_by_link(network, role, node, low, high)
    } by {
      partial_tally_grows(network, role, node, low, high)
    }

    prove every role: Role {
      grows_by_link(network, role, low, low, high) and grows_by_link(network, role, high, low, high)
    }

    add_neighbor(edit tallies[low], basics[low].degree, basics[high], common[link])
    add_neighbor(edit tallies[high], basics[high].degree, basics[low], common[link])
    proof {
      neighbor_share_is_right(basics[high], network, low, high)
      neighbor_share_is_right(basics[low], network, high, low)
    }
  })

  prove every node in 0..tallies.size, role: Role {
    role is :square_corner | :diamond_tip | :clique_member
      or tallies[node][Int(role)] == loose_tally(network, node, role)
  } by {
    partial_tally_at_ends(network, role, node)
  }

  set_role(edit tallies, :diamond_tip, diamond_tips(graph, common))
  tallies
}

fn set_role(edit tallies: [Tallies], role: Role, counts: [i128]) {
  proved require counts.size == tallies.size
  claim never panics
  claim every node in 0..tallies.size, each: Role {
    tallies[node][Int(each)]
      == if each == role { counts[node] } else { (old tallies)[node][Int(each)] }
  }

  for node, count in counts { tallies[node][Int(role)] = count }
}

fn basics_by_node(graph: RankedGraph, common: [u32]) -> List<Basics> {
  proved require are_shared_neighbors(common, graph.network, [])
  claim never panics
  claim result.size == graph.network.size()
  claim every node, basics in result { basics.are_those_of(graph.network, node) }

  triangles = triangles_by_node(graph, common)
  prove every node in 0..triangles.size {
    graph.network.degree(node) <= u32.max_value() and 0 <= sides_at(graph.network, node) <= 1 << 56
  } by {
    node_counts_fit(graph.network, node)
  }

  List.filled_by(graph.node_count(), node => Basics {
    degree: graph.degree(node),
    triangles: triangles[node],
    wedge_ends: wedge_ends(graph, node),
  })
}

fn wedge_ends(graph: RankedGraph, node: Int) -> Int {
  spec network = graph.network

  proved require network.has_node(node)
  claim never panics
  claim result == wedges_from(network, node) and 0 <= result <= 1 << 56

  proof wedges_by_neighbor(network, node)
  proof node_counts_fit(network, node)
  var count = 0
  for at, neighbor in graph.neighbors(node) {
    invariant count == wedges_through(network, graph.neighbors(node)[..at])

    count += graph.degree(neighbor) - 1
  }

  count
}

// Returns the tallies that need nothing more from the node's neighbors, and zeros for the rest.
fn from_own_counts(node: Basics) -> Tallies {
  proved require node.fit()
  claim never panics
  claim every role: Role {
    symmetries(role) * result[Int(role)] == own_placements(node, role)
  }

  degree = i128(node.degree)
  var tallies = [i128(0); role_count]
  tallies[Int(Role.wedge_end)] = node.wedge_ends
  tallies[Int(Role.wedge_center)] = choose_two(node.degree)
  tallies[Int(Role.triangle_corner)] = node.triangles
  tallies[Int(Role.star_hub)] = choose_three(node.degree)
  tallies[Int(Role.paw_hub)] = node.triangles * (degree - 2)

  // A wedge from this node and any other link of its own make a path, unless they meet.
  tallies[Int(Role.path_middle)] = node.wedge_ends * (degree - 1) - 2 * node.triangles
  tallies
}

// Adds the shapes that go through one neighbor, with which the node has `common` others in common.
fn add_neighbor(edit tallies: Tallies, degree: Int, neighbor: Basics, common: Int) {
  proved require neighbor.fit()
    and 0 <= degree <= u32.max_value()
    and 0 <= common <= u32.max_value()
  proved require every role: Role {
    not is_by_neighbor(role) or is_partial_sum(tallies[Int(role)])
  }

  claim never panics
  claim every role: Role {
    tallies[Int(role)] == (old tallies)[Int(role)] + neighbor_share(role, degree, neighbor, common)
  }

  // A path goes on by any wedge from the neighbor that doesn't pass through the node or end there.
  tallies[Int(Role.path_end)] += neighbor.wedge_ends - (degree - 1) - common
  tallies[Int(Role.star_leaf)] += choose_two(neighbor.degree - 1)

  // The neighbor is a paw's hub. The node is its tail if it isn't in the triangle, or else a
  // corner.
  tallies[Int(Role.paw_tail)] += neighbor.triangles - common
  tallies[Int(Role.paw_corner)] += i128(common) * (neighbor.degree - 2)
  tallies[Int(Role.diamond_spine)] += choose_two(common)
}

fn diamond_tips(graph: RankedGraph, common: [u32]) -> List<i128> {
  spec network = graph.network

  proved require are_shared_neighbors(common, network, [])
  claim never panics
  claim result.size == network.size()
  claim every node, count in result { count == loose_tally(network, node, :diamond_tip) }

  var tips = Tips { common, counts: List.filled(graph.node_count(), i128(0)) }
  proof triangles_share_neighbors(network)
  prove every node in 0..network.size() {
    tips_among(network, node, triangles_from(network, 0))
      == loose_tally(network, node, :diamond_tip)
      <= 1 << 100
  } by {
    loose_tips_by_triangle(network, node)
    loose_tally_fits(network, node, :diamond_tip)
  }

  add_each_triangle(graph, edit tips)
  tips.counts
}

// A triangle's corner is the tip of a diamond with each other triangle on the opposite side.
type Tips { common: [u32], counts: List<i128> }

Tips is TriangleTotals {
  fn add(
    edit self,
    triangle: Triangle,
    network: ProofOnly<Network>,
    later: ProofOnly<List<Corners>>,
  ) {
    @counts[triangle.low] += Int(@common[triangle.middle_high]) - 1
    @counts[triangle.middle] += Int(@common[triangle.low_high]) - 1
    @counts[triangle.high] += Int(@common[triangle.low_middle]) - 1
  }

  spec fn adds_up(self, network: Network, unvisited: [Corners]) -> Bool {
    are_shared_neighbors(@common, network, [])
      and do_triangles_share_neighbors(network)
      and @counts.size == network.size()
      and every node, count in @counts {
        count >= 0
          and count + tips_among(network, node, unvisited)
            == loose_tally(network, node, :diamond_tip)
            <= 1 << 100
      }
  }
}

spec fn own_placements(node: Basics, role: Role) -> Int {
  degree = node.degree
  match role {
    :wedge_end => node.wedge_ends
    :wedge_center => degree * (degree - 1)
    :triangle_corner => 2 * node.triangles
    :star_hub => degree * (degree - 1) * (degree - 2)
    :paw_hub => 2 * node.triangles * (degree - 2)
    :path_middle => node.wedge_ends * (degree - 1) - 2 * node.triangles
    else => 0
  }
}

proof fn own_counts_are_right(basics: Basics, network: Network, node: Int, role: Role) {
  require basics.are_those_of(network, node)

  claim own_placements(basics, role) == symmetries(role) * partial_tally(network, role, node, 0)

  partial_tally_at_ends(network, role, node)
  loose_tallies_of_three(network, node)
  if role is :star_hub | :paw_hub | :path_middle { own_loose_tally(network, node, role) }
}

spec fn neighbor_share(role: Role, degree: Int, neighbor: Basics, common: Int) -> Int {
  opaque

  match role {
    :path_end => neighbor.wedge_ends - (degree - 1) - common
    :star_leaf => (neighbor.degree - 1) * (neighbor.degree - 2) / 2
    :paw_tail => neighbor.triangles - common
    :paw_corner => common * (neighbor.degree - 2)
    :diamond_spine => common * (common - 1) / 2
    else => 0
  }
}

proof fn neighbor_share_is_right(basics: Basics, network: Network, node: Int, neighbor: Int) {
  require basics.are_those_of(network, neighbor)

  claim every role: Role {
    neighbor_share(role, network.degree(node), basics, in_common(network, node, neighbor))
      == through(network, role, node, neighbor)
  }

  loose_tallies_of_three(network, neighbor)
}
