// Finds triangles, and counts each link's shared neighbors.

import ../definition/network { Network }
import ../proofs/formulas { sides_at }
import ../proofs/link_sums { sides_at_ends, sides_by, sides_grow }
import ../proofs/neighbors { link_at, number_of_link }
import ../proofs/placements { loose_tally }
import ../proofs/triangle_lists {
  Corners, all_sides_are_unvisited, are_shared_neighbors, in_common, is_triangle, triangles_at,
  triangles_from, triangles_need_two_neighbors, triangles_on,
}
import ./positions { are_zeros, mark, unmark }
import ./ranked { RankedGraph }

// Three nodes in order of rank, and the numbers of the links between them.
pub data Triangle {
  low: Int,
  middle: Int,
  high: Int,
  low_middle: Int,
  low_high: Int,
  middle_high: Int,
}

pub spec fn Triangle.corners(self) -> Corners {
  Corners { low: @low, middle: @middle, high: @high }
}

// Whether it's one of the network's triangles, with the right numbers for its links.
pub spec fn Triangle.is_in(self, network: Network) -> Bool {
  @low < @middle < @high
    and is_triangle(network, @low, @middle, @high)
    and @low_middle == number_of_link(network, @low, @middle)
    and @low_high == number_of_link(network, @low, @high)
    and @middle_high == number_of_link(network, @middle, @high)
}

// What a search adds each triangle to.
pub trait TriangleTotals {
  // `later` has the triangles that the search will find after this one.
  add(edit self, triangle: Triangle, network: ProofOnly<Network>, later: ProofOnly<List<Corners>>)
    proved require triangle.is_in(network) and @adds_up(network, [triangle.corners()] + later)
    claim never panics
    claim @adds_up(network, later)

  // Whether the totals would be right once these triangles were added too.
  spec adds_up(self, network: Network, unvisited: [Corners]) -> Bool
}

// Adds each triangle once, in O(m sqrt(m)) time for m links.
pub inline fn add_each_triangle<Totals: TriangleTotals>(graph: RankedGraph, edit totals: Totals) {
  spec network = graph.network

  proved require totals.adds_up(network, triangles_from(network, 0))
  claim never panics
  claim totals.adds_up(network, [])

  var positions = List.filled(graph.node_count(), u32(0))
  for low in 0..graph.node_count() {
    invariant positions.size == graph.node_count() and are_zeros(positions)
    invariant totals.adds_up(network, triangles_from(network, low))

    above = graph.higher_neighbors(low)
    if above.size < 2 {
      proof triangles_need_two_neighbors(network, low)
      continue
    }

    graph.prefetch_higher_neighbors(above)
    first = graph.first_link(low)
    mark(edit positions, above)
    for i, middle in above {
      invariant totals.adds_up(
        network,
        triangles_at(network, low, i) + triangles_from(network, low + 1),
      )

      spec later = triangles_at(network, low, i + 1) + triangles_from(network, low + 1)
      middle_first = graph.first_link(middle)
      for j, high in graph.higher_neighbors(middle) {
        invariant totals.adds_up(network, triangles_on(network, low, middle, j) + later)

        position = positions[high]
        proof link_at(network, middle, j)
        prove (position != 0) == network.links(low, high)
        if position == 0 { continue }
        proof {
          link_at(network, low, i)
          link_at(network, low, position - 1)
        }

        triangle = Triangle {
          low,
          middle,
          high,
          low_middle: first + i,
          low_high: first + position - 1,
          middle_high: middle_first + j,
        }

        spec rest = triangles_on(network, low, middle, j + 1) + later
        prove triangles_on(network, low, middle, j) + later == [triangle.corners()] + rest
        totals.add(triangle, graph.network, proof_only(rest))
      }
    }

    unmark(edit positions, above)
  }
}

// Returns the number of neighbors that each link's ends share, by the link's number.
pub fn shared_neighbors(graph: RankedGraph) -> List<u32> {
  claim never panics
  claim are_shared_neighbors(result, graph.network, [])

  var sides = Sides { counts: List.filled(graph.link_count(), u32(0)) }
  proof all_sides_are_unvisited(sides.counts, graph.network)
  add_each_triangle(graph, edit sides)
  sides.counts
}

// How many triangles each link is a side of.
type Sides { counts: List<u32> }

Sides is TriangleTotals {
  fn add(
    edit self,
    triangle: Triangle,
    network: ProofOnly<Network>,
    later: ProofOnly<List<Corners>>,
  ) {
    @counts[triangle.low_middle] += 1
    @counts[triangle.low_high] += 1
    @counts[triangle.middle_high] += 1
  }

  spec fn adds_up(self, network: Network, unvisited: [Corners]) -> Bool {
    are_shared_neighbors(@counts, network, unvisited)
  }
}

// Returns the number of triangles that each node is in, given each link's shared neighbors.
pub fn triangles_by_node(graph: RankedGraph, common: [u32]) -> List<Int> {
  spec network = graph.network

  proved require are_shared_neighbors(common, network, [])
  claim never panics
  claim result.size == network.size()
  claim every node, count in result { 2 * count == sides_at(network, node) }

  var sides = List.filled(graph.node_count(), 0)
  prove every node in 0..sides.size {
    sides_by(network, node, 0) == 0
      and sides_by(network, node, graph.link_count())
        == 2 * loose_tally(network, node, :triangle_corner)
        == sides_at(network, node)
  } by {
    sides_at_ends(network, node)
  }

  graph.each_link((link, low, high) => {
    invariant every node, count in sides { count == sides_by(network, node, link) }

    prove every node in 0..sides.size {
      sides_by(network, node, link + 1)
        == sides_by(network, node, link)
          + (if node == low or node == high { in_common(network, low, high) } else { 0 })
        <= 1 << 56
    } by {
      sides_grow(network, node, low, high)
    }

    sides[low] += common[link]
    sides[high] += common[link]
  })

  // Two sides of a triangle meet at each corner.
  sides.map(count => count / 2)
}
