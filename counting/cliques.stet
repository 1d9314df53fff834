// Counts the sets of four nodes that are all linked. No formula gives these from smaller counts,
// so each is found among the higher neighbors of its lowest node, where bit sets count up to 64 of
// them at a time.

import ../definition/network { Network }
import ../proofs/formulas { sides_at }
import ../proofs/neighborhoods {
  are_pairs_of, cliques_are_loose_cliques, cliques_below, cliques_by_member, cliques_fit,
  cliques_with, cliques_with_each, few_members_make_no_clique, has_pair,
  inner_triangles_are_cliques, network_among, network_is_among, only_members_are_in_cliques,
  sides_on, sides_on_none_or_all, sides_on_one_more,
}
import ../proofs/neighbors { is_ascending, neighbors_above }
import ../proofs/orders { lists }
import ../proofs/placements { loose_tally }
import ../proofs/summing { each_scales }
import ../proofs/triangle_lists { in_common }
import ./bit_rows { bit_at, clear_bits, count_in_both, set_bit, set_in_both }
import ./links { has_edge }
import ./positions { are_positions, are_zeros, mark, unmark }
import ./ranked { RankedGraph }

// The links among one node's higher neighbors, which are numbered here by their positions.
type Neighborhood {
  // Each pair of neighbors that's linked, once.
  pairs: List<(u32, u32)> = [],
  // A row of `width` words for each neighbor, with a bit for each other that it's linked to. There
  // are at most sqrt(2m) neighbors for m links, so this is far smaller than the graph.
  bits: List<u64> = [],
  size: Size = 0,
  width: Size = 0,
  // Scratch space, which is all zeros between calls.
  positions: List<u32>,
}

spec fn Neighborhood.holds(self, inner: Network) -> Bool {
  @size == inner.size() and are_pairs_of(@pairs, inner) and are_bits_of(@bits, @width, inner)
}

spec fn are_bits_of(bits: [u64], width: Int, inner: Network) -> Bool {
  size = inner.size()
  size <= 64 * width < size + 64
    and bits.size == size * width
    and every a in 0..size, b in 0..64 * width { bit_at(bits, width, a, b) == inner.links(a, b) }
}

fn Neighborhood.load(edit self, graph: RankedGraph, members: [u32]) {
  spec inner = network_among(graph.network, members)

  proved require is_ascending(members)
    and members.size <= u32.max_value()
    and every node in members { node < graph.node_count() }
  proved require @positions.size == graph.node_count() and are_zeros(@positions)
  claim never panics
  claim @holds(inner) and @positions.size == graph.node_count() and are_zeros(@positions)

  proof network_is_among(graph.network, members)
  graph.prefetch_higher_neighbors(members)
  mark(edit @positions, members)
  find_pairs(graph, members, @positions, edit @pairs)
  unmark(edit @positions, members)

  @size = members.size
  @width = members.size.ceil_div(64)
  fill_bits(edit @bits, @size, @width, @pairs, proof_only(inner))
}

inline fn find_pairs(
  graph: RankedGraph,
  members: [u32],
  positions: [u32],
  edit pairs: List<(u32, u32)>,
) {
  spec network = graph.network

  proved require is_ascending(members)
    and members.size <= u32.max_value()
    and positions.size == network.size()
    and are_positions(positions, members)
  claim never panics
  claim are_pairs_of(pairs, network_among(network, members))

  pairs.clear()
  for i, node in members {
    invariant pairs.all_distinct(pair => pair)
    invariant every (a, b) in pairs {
      a < i and a < b < members.size and network.links(members[a], members[b])
    }

    invariant every a in 0..i, b in a + 1..members.size {
      not network.links(members[a], members[b]) or has_edge(pairs, a, b)
    }

    row = graph.higher_neighbors(node)
    for j, other in row {
      invariant every (a, b) in pairs {
        a <= i
          and a < b < members.size
          and network.links(members[a], members[b])
          and (a < i or lists(row[..j], members[b]))
      }

      invariant every b in i + 1..members.size {
        not lists(row[..j], members[b]) or has_edge(pairs, i, b)
      }

      position = positions[other]
      if position != 0 { pairs.push((u32(i), position - 1)) }
    }
  }
}

inline fn fill_bits(
  edit bits: List<u64>,
  size: Size,
  width: Size,
  pairs: [(u32, u32)],
  inner: ProofOnly<Network>,
) {
  proved require size == inner.size()
    and size <= 64 * width < size + 64
    and are_pairs_of(pairs, inner)
  claim never panics
  claim are_bits_of(bits, width, inner)

  clear_bits(edit bits, size, width)
  for at, (a, b) in pairs {
    invariant every row in 0..size, column in 0..64 * width {
      bit_at(bits, width, row, column) == has_pair(pairs[..at], row, column)
    }

    set_bit(edit bits, size, width, a, b)
    set_bit(edit bits, size, width, b, a)
  }
}

// Adds to both nodes of each linked pair the number of triangles on that pair. So each triangle in
// the neighborhood adds 2 to each of its corners.
simd fn Neighborhood.add_triangles(self, edit doubled: [Int], inner: ProofOnly<Network>) {
  proved require @holds(inner) and doubled.size == @size and every count in doubled { count == 0 }
  claim never panics
  claim every node, count in doubled { count == sides_at(inner, node) }

  prove every node in 0..@size {
    sides_on(inner, @pairs[..0], node) == 0
      and sides_on(inner, @pairs, node) == sides_at(inner, node)
  } by {
    // The sum starts with no pairs, and ends with all of the links.
    sides_on_none_or_all(inner, @pairs, node)
  }

  for at, (a, b) in @pairs {
    invariant every node, count in doubled { count == sides_on(inner, @pairs[..at], node) }

    count = count_in_both(@bits, @size, @width, a, b)
    proof bits_in_both_are_in_common(@bits, @width, inner, a, b)
    prove every node in 0..@size {
      sides_on(inner, @pairs[..at + 1], node)
          == sides_on(inner, @pairs[..at], node) + (if node == a or node == b { count } else { 0 })
        and 0 <= sides_on(inner, @pairs[..at + 1], node) <= 1 << 62
    } by {
      sides_on_one_more(inner, @pairs, at, node)
    }

    doubled[a] += count
    doubled[b] += count
  }
}

proof fn bits_in_both_are_in_common(bits: [u64], width: Int, inner: Network, a: Int, b: Int) {
  require are_bits_of(bits, width, inner), inner.links(a, b)

  claim set_in_both(bits, width, a, b, 64 * width) == in_common(inner, a, b)

  each_scales(
    64 * width,
    column => Int(bit_at(bits, width, a, column) and bit_at(bits, width, b, column)),
    1,
    c => Int(inner.links(a, c) and inner.links(b, c)),
  )
}

// Returns the number of four-node cliques that each node is in.
pub fn cliques_by_node(graph: RankedGraph) -> List<i128> {
  spec network = graph.network

  claim never panics
  claim result.size == network.size()
  claim every node, count in result { count == loose_tally(network, node, :clique_member) }

  var cliques = List.filled(graph.node_count(), i128(0)), doubled = List<Int>()
  var around = Neighborhood { positions: List.filled(graph.node_count(), u32(0)) }
  for low in 0..graph.node_count() {
    invariant cliques.size == network.size()
      and every node, count in cliques { count == cliques_below(network, node, low) }

    members = graph.higher_neighbors(low)
    if members.size < 3 {
      prove every node, count in cliques { count == cliques_below(network, node, low + 1) } by {
        few_members_make_no_clique(network, low, node)
      }

      continue
    }

    // A triangle among the members makes a clique with `low`.
    spec inner = network_among(network, members)
    around.load(graph, members)
    doubled.clear()
    doubled.grow_to(members.size, 0)
    around.add_triangles(edit doubled, proof_only(inner))
    proof network_is_among(network, members)
    prove every i, count in doubled { count == 2 * cliques_with(network, low, members[i]) } by {
      inner_triangles_are_cliques(network, low, inner, i)
    }

    add_cliques(graph, low, doubled, edit cliques)
  }

  prove every node, count in cliques { count == loose_tally(network, node, :clique_member) } by {
    cliques_are_loose_cliques(network, node)
  }

  cliques
}

// Adds the cliques whose lowest node is `low`, given twice the number that each higher neighbor is
// in.
inline fn add_cliques(graph: RankedGraph, low: Int, doubled: [Int], edit cliques: [i128]) {
  spec network = graph.network
  spec members = neighbors_above(network, low)

  proved require network.has_node(low)
    and doubled.size == members.size
    and every i, count in doubled { count == 2 * cliques_with(network, low, members[i]) }
  proved require cliques.size == network.size()
    and every node, count in cliques { count == cliques_below(network, node, low) }
  claim never panics
  claim every node, count in cliques { count == cliques_below(network, node, low + 1) }

  prove every count in cliques { 0 <= count <= 1 << 100 } by {
    prove every node in 0..cliques.size { 0 <= cliques[node] <= 1 << 100 } by {
      cliques_fit(network, node, low)
    }
  }

  var total = i128(0)
  for i, node in graph.higher_neighbors(low) {
    invariant total == 2 * cliques_with_each(network, low, members[..i])
      and -i * (1 << 63) <= total <= i * (1 << 63)
    invariant every other, count in cliques {
      count
        == (old cliques)[other]
          + if lists(members[..i], other) { cliques_with(network, low, other) } else { 0 }
    }

    cliques[node] += doubled[i] / 2
    total += doubled[i]
  }

  proof cliques_by_member(network, low)
  prove not lists(members, low)
  cliques[low] += total / 6
  prove every node in 0..cliques.size {
    lists(members, node) or cliques_with(network, low, node) == 0
  } by {
    only_members_are_in_cliques(network, low, node)
  }
}
