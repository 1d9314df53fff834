// Counts cycles of four links without listing them: any two neighbors that a pair of nodes share
// make one.

import ../proofs/cycles {
  are_routes, are_those_counted, cycles_are_loose_squares, cycles_as_end, cycles_as_side,
  cycles_as_side_fit, cycles_below, cycles_fit, one_side_makes_no_cycle, opposites_give_all_cycles,
  other_routes, pairs_among, route_pairs, routes, routes_among, routes_by_side, side_has_a_route,
}
import ../proofs/neighbors { neighbors_in, neighbors_up_to }
import ../proofs/orders { lists }
import ../proofs/placements { loose_tally }
import ./positions { are_zeros }
import ./ranked { RankedGraph }

// Returns the number of four-link cycles through each node, including those with links across
// them. Each is counted from its highest node, `top`, and the node that's opposite that one.
pub fn cycles_by_node(graph: RankedGraph) -> List<i128> {
  spec network = graph.network

  claim never panics
  claim result.size == network.size()
  claim every node, count in result { count == loose_tally(network, node, :square_corner) }

  var cycles = List.filled(graph.node_count(), i128(0))

  // For each opposite node, the neighbors below `top` that the two share.
  var common = List.filled(graph.node_count(), u32(0)), opposites = List<u32>()
  for top in 0..graph.node_count() {
    // Each pass leaves the scratch space as it found it.
    invariant are_zeros(common) and opposites.is_empty()
    invariant every node, count in cycles { count == cycles_below(network, node, top) }

    sides = graph.lower_neighbors(top)
    if sides.size < 2 {
      prove every node, count in cycles { count == cycles_below(network, node, top + 1) } by {
        one_side_makes_no_cycle(network, top, node)
      }

      continue
    }

    graph.prefetch_neighbors(sides)
    count_routes(graph, top, edit common, edit opposites)
    prove every node, count in cycles {
      0 <= count <= 1 << 100 and 0 <= cycles_as_side(network, top, node) <= 1 << 56
    } by {
      cycles_fit(network, node, top)
      cycles_as_side_fit(network, top, node)
    }

    add_to_sides(graph, top, common, edit cycles)
    add_to_ends(graph, top, edit common, opposites, edit cycles)
    opposites.clear()
  }

  prove every node, count in cycles { count == loose_tally(network, node, :square_corner) } by {
    cycles_are_loose_squares(network, node)
  }

  cycles
}

// Counts the sides that lead from `top` to each node below it, and lists the nodes that they reach.
inline fn count_routes(
  graph: RankedGraph,
  top: Int,
  edit common: [u32],
  edit opposites: List<u32>,
) {
  spec network = graph.network

  proved require network.has_node(top)
    and common.size == network.size()
    and are_zeros(common)
    and opposites.is_empty()
  claim never panics
  claim are_routes(common, network, top) and are_those_counted(opposites, common)

  sides = graph.lower_neighbors(top)
  for i, side in sides {
    invariant are_those_counted(opposites, common)

    spec lower = neighbors_in(network, side, 0, top)
    proof neighbors_up_to(network, side, top)
    for j, opposite in graph.neighbors(side) {
      invariant j <= lower.size and are_those_counted(opposites, common)
      invariant every node, count in common {
        count
          == if node < top {
            routes_among(network, sides[..i], node) + Int(lists(lower[..j], node))
          } else {
            0
          }
      }

      if opposite == top { break }
      prove j < lower.size and lower[j] == opposite and not lists(lower[..j], opposite)
      if common[opposite] == 0 { opposites.push(opposite) }
      common[opposite] += 1
    }
  }

  prove every node in 0..top { common[node] == routes(network, top, node) } by {
    routes_by_side(network, top, node)
  }
}

// A side makes a cycle with each other side that reaches the same opposite node.
inline fn add_to_sides(graph: RankedGraph, top: Int, common: [u32], edit cycles: [i128]) {
  spec network = graph.network

  proved require network.has_node(top) and are_routes(common, network, top)
  proved require cycles.size == network.size() and every count in cycles { 0 <= count <= 1 << 100 }
  claim never panics
  claim every node, count in cycles {
    count == (old cycles)[node] + cycles_as_side(network, top, node)
  }

  sides = graph.lower_neighbors(top)
  for i, side in sides {
    invariant every node, count in cycles {
      count
        == (old cycles)[node]
          + if lists(sides[..i], node) { cycles_as_side(network, top, node) } else { 0 }
    }

    cycles[side] += partners(graph, top, side, common)
  }
}

inline fn partners(graph: RankedGraph, top: Int, side: Int, common: [u32]) -> Int {
  spec network = graph.network

  proved require side < top and network.links(top, side) and are_routes(common, network, top)
  claim never panics
  claim result == cycles_as_side(network, top, side)

  spec lower = neighbors_in(network, side, 0, top)
  proof {
    neighbors_up_to(network, side, top)
    cycles_as_side_fit(network, top, side)
  }

  prove other_routes(network, top, lower) == cycles_as_side(network, top, side)
  var count = 0
  for j, opposite in graph.neighbors(side) {
    invariant j <= lower.size and count == other_routes(network, top, lower[..j])

    if opposite == top { break }
    proof side_has_a_route(network, top, side, opposite)
    count += Int(common[opposite]) - 1
  }

  count
}

// Any two routes make a cycle through both of their ends. This leaves `common` as zeros again.
inline fn add_to_ends(
  graph: RankedGraph,
  top: Int,
  edit common: [u32],
  opposites: [u32],
  edit cycles: [i128],
) {
  spec network = graph.network

  proved require network.has_node(top)
    and are_routes(common, network, top)
    and are_those_counted(opposites, common)
  proved require cycles.size == network.size() and every count in cycles { 0 <= count <= 1 << 101 }
  claim never panics
  claim are_zeros(common)
  claim every node, count in cycles {
    count == (old cycles)[node] + cycles_as_end(network, top, node)
  }

  proof opposites_give_all_cycles(network, top, opposites, common)
  for at, opposite in opposites {
    invariant every node, count in common {
      count == if lists(opposites[..at], node) { 0 } else { (old common)[node] }
    }

    invariant cycles[top] == (old cycles)[top] + pairs_among(network, top, opposites[..at])
      and cycles[top] <= (1 << 101) + at * (1 << 64)
    invariant every node, count in cycles {
      node == top
        or count
          == (old cycles)[node]
            + if lists(opposites[..at], node) { route_pairs(network, top, node) } else { 0 }
    }

    prove opposite < top and not lists(opposites[..at], opposite)
    count = u64(replace(edit common[opposite], 0))
    if count < 2 { continue }
    pairs = count * (count - 1) / 2
    cycles[top] += pairs
    cycles[opposite] += pairs
  }
}
