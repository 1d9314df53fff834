// Counts a directed graph's three-node patterns. Only the triangles are listed. The other patterns
// follow from those and from each node's degrees.

import ../definition/network { Network, pattern_of }
import ../patterns { Tie, Triad, tie_with, triad_of }
import ../proofs/bounds { most_triples }
import ../proofs/link_sums { is_partial_sum }
import ../proofs/neighbors { link_is_at, number_of_link }
import ../proofs/numbered { are_edges_of }
import ../proofs/ranks {
  adds_isolated_nodes, isolated_nodes_rank_last, renaming_keeps_pattern_count, with_isolated_ranks,
}
import ../proofs/renumbering { is_renumbering }
import ../proofs/triangle_lists { Corners, triangles_from }
import ../proofs/triples {
  are_ties, connected_patterns_are_counted, count_with_key, do_ties_grow, keyed_triangles_by_set,
  pairs_below, partial_counts_fit, tie_count, ties_by, ties_grow, triangle_key, triangles_before,
  triangles_grow, triangles_with_key, wedges_before, wedges_grow, wedges_stay,
}
import ../proofs/unconnected {
  Measure, connected_at_ends, connected_before, connected_grow, every_set_has_a_pattern,
  isolated_nodes_connect_nothing, links_are_alone_or_connected,
}
import ./choose { choose_three, choose_two }
import ./links { Edge, are_below }
import ./ranked { RankedGraph, has_ranked_edge, ranked_network }
import ./triangles { Triangle, TriangleTotals, add_each_triangle }

// A count for each pattern, at the pattern's position in its table.
pub type TriadCounts = [i128; Triad.all.size]

// Beyond the nodes that have numbers, there may be some that are only counted. Those have no
// arrows, and take no time or memory.
pub fn triad_counts(
  numbered_count: u32,
  arrows: [Edge],
  network: ProofOnly<Network>,
  extra_nodes: u32 = 0,
) -> TriadCounts {
  proved require network.size() == numbered_count + extra_nodes and are_edges_of(arrows, network)
  proved require are_below(arrows, numbered_count)
  claim never panics
  claim every triad: Triad { result[Int(triad)] == network.count_pattern(triad) }

  node_count = numbered_count + extra_nodes
  graph = RankedGraph(numbered_count, arrows)
  ties = ties_by_link(graph, arrows)
  spec ranks = with_isolated_ranks(graph.ranks, node_count)
  spec whole = ranked_network(arrows, ranks)
  proof isolated_nodes_rank_last(network, arrows, graph.ranks)

  var counts = count_wedges(graph, ties)
  close_triangles(edit counts, graph, ties)
  add_unconnected(edit counts, node_count, ties, graph.network, proof_only(whole))
  prove every triad: Triad { counts[Int(triad)] == network.count_pattern(triad) } by {
    renaming_keeps_pattern_count(network, whole, ranks, triad)
  }

  counts
}

// Returns each link's tie, as seen from its lower node.
fn ties_by_link(graph: RankedGraph, arrows: [Edge]) -> List<Tie> {
  spec network = graph.network
  spec n = network.size()

  proved require are_below(arrows, n)
    and is_renumbering(graph.ranks, n)
    and identical(network, ranked_network(arrows, graph.ranks))
  claim never panics
  claim are_ties(result, network)

  var ties = List.filled(graph.link_count(), Tie.apart)

  prove every high in 0..n, low in 0..high {
    if network.links(low, high) { number_of_link(network, low, high) < ties.size }
  } by {
    link_is_at(network, low, high)
  }

  for at, (source, target) in arrows {
    invariant every high in 0..n, low in 0..high {
      if network.links(low, high) {
        ties[number_of_link(network, low, high)] == tie_with(
          has_ranked_edge(arrows[..at], graph.ranks, low, high),
          has_ranked_edge(arrows[..at], graph.ranks, high, low),
        )
      }
    }

    if source == target { continue }
    from = graph.ranks[source]
    to = graph.ranks[target]
    prove from != to
      and has_ranked_edge(arrows, graph.ranks, from, to)
      and network.has_arrow(from, to)

    edit tie = ties[graph.link_number(min(from, to), max(from, to))]
    tie = tie_with(tie.has_arrow_out or from < to, tie.has_arrow_in or from > to)
  }

  ties
}

// Counts each pair of a node's links as if their far ends were apart. No link's tie is :apart, so
// the pairs that have one add nothing.
fn count_wedges(graph: RankedGraph, ties: [Tie]) -> TriadCounts {
  spec network = graph.network

  proved require are_ties(ties, network)
  claim never panics
  claim every triad: Triad { result[Int(triad)] == wedges_before(network, triad, 16) }

  degrees = degrees_by_tie(graph, ties)
  var counts = [i128(0); Triad.all.size]
  prove every triad: Triad { wedges_before(network, triad, 0) == 0 } by {
    partial_counts_fit(network, triad, 0)
  }

  for i, first in Tie.all {
    for j, second in Tie.all[..i + 1] {
      invariant every triad: Triad {
        counts[Int(triad)] == wedges_before(network, triad, 4 * i + j)
      }

      pairs = count_pairs(degrees, first, second, graph.network)
      wedge = triad_of(first, second, :apart)
      prove every triad: Triad {
        wedges_before(network, triad, 4 * i + j + 1)
          == counts[Int(triad)] + if triad == wedge { pairs } else { 0 }
      } by {
        wedges_grow(network, triad, first, second)
      }

      proof partial_counts_fit(network, wedge, 4 * i + j + 1)
      counts[Int(wedge)] += pairs
    }

    prove every triad: Triad {
      counts[Int(triad)] == wedges_before(network, triad, 4 * i + 4)
    } by {
      wedges_stay(network, triad, 4 * i + i + 1, 4 * i + 4)
    }
  }

  counts
}

// How many of a node's links have each tie, as it sees them.
type TieDegrees = [u32; 4]

spec fn are_tie_degrees(degrees: [TieDegrees], network: Network) -> Bool {
  degrees.size == network.size() and every node in 0..degrees.size, tie: Tie {
    degrees[node][Int(tie)] == tie_count(network, node, tie)
  }
}

fn degrees_by_tie(graph: RankedGraph, ties: [Tie]) -> List<TieDegrees> {
  spec network = graph.network

  proved require are_ties(ties, network)
  claim never panics
  claim are_tie_degrees(result, network)

  var degrees = List.filled(graph.node_count(), [u32(0); 4])
  prove every node in 0..degrees.size, tie: Tie {
    ties_by(network, node, tie, 0) == 0
      and ties_by(network, node, tie, graph.link_count()) == tie_count(network, node, tie)
  }

  graph.each_link((link, low, high) => {
    invariant every node in 0..degrees.size, tie: Tie {
      degrees[node][Int(tie)] == ties_by(network, node, tie, link)
    }

    prove every node in 0..degrees.size, tie: Tie {
      do_ties_grow(network, node, tie, low, high)
    } by {
      ties_grow(network, node, tie, low, high)
    }

    prove ties[link] == network.tie(low, high) and ties[link].reversed() == network.tie(high, low)
    prove do_ties_grow(network, low, ties[link], low, high)
      and do_ties_grow(network, high, ties[link].reversed(), low, high)
    degrees[low][Int(ties[link])] += 1
    degrees[high][Int(ties[link].reversed())] += 1
  })

  degrees
}

// Returns the number of pairs of links that share a node, which sees them as these two ties.
fn count_pairs(
  degrees: [TieDegrees],
  first: Tie,
  second: Tie,
  network: ProofOnly<Network>,
) -> i128 {
  proved require are_tie_degrees(degrees, network)
  claim never panics
  claim result == pairs_below(network, network.size(), first, second)

  var pairs = i128(0)
  for degree in degrees {
    count = degree[Int(first)]
    pairs += if first == second { choose_two(count) } else { i128(count) * degree[Int(second)] }
  }

  pairs
}

// Counts each triangle, and takes back the three wedges that its corners were counted as.
fn close_triangles(edit counts: TriadCounts, graph: RankedGraph, ties: [Tie]) {
  spec network = graph.network

  proved require are_ties(ties, network)
    and every triad: Triad { counts[Int(triad)] == wedges_before(network, triad, 16) }
  claim never panics
  claim every triad: Triad {
    not triad.is_connected() or counts[Int(triad)] == network.count_pattern(triad)
  }

  by_ties = triangles_by_ties(graph, ties)
  prove every triad: Triad { triangles_before(network, triad, 0) == 0 } by {
    partial_counts_fit(network, triad, 0)
  }

  for i, ab in Tie.all {
    invariant are_closed_before(counts, network, 16 * i)

    for j, ac in Tie.all {
      for k, bc in Tie.all {
        invariant are_closed_before(counts, network, 16 * i + 4 * j + k)

        add_closed(edit counts, ab, ac, bc, by_ties[key_for(ab, ac, bc)], graph.network)
      }
    }
  }

  prove every triad: Triad {
    if triad.is_connected() { counts[Int(triad)] == network.count_pattern(triad) }
  } by {
    connected_patterns_are_counted(network, triad)
  }
}

spec fn are_closed_before(counts: TriadCounts, network: Network, key: Int) -> Bool {
  every triad: Triad {
    counts[Int(triad)] == wedges_before(network, triad, 16) + triangles_before(network, triad, key)
  }
}

fn add_closed(
  edit counts: TriadCounts,
  ab: Tie,
  ac: Tie,
  bc: Tie,
  found: i128,
  network: ProofOnly<Network>,
) {
  spec key = triangle_key(ab, ac, bc)

  proved require are_closed_before(counts, network, key)
    and found == triangles_with_key(network, key)
  claim never panics
  claim are_closed_before(counts, network, key + 1)

  proof keyed_triangles_by_set(network, key)
  prove every triad: Triad {
    counts[Int(triad)] >= -(1 << 101) and counts[Int(triad)] <= 1 << 101
  } by {
    partial_counts_fit(network, triad, 16)
    partial_counts_fit(network, triad, key)
  }

  add_to(edit counts, ab, ac, bc, found)
  add_to(edit counts, :apart, ac, bc, -found)
  add_to(edit counts, ab, :apart, bc, -found)
  add_to(edit counts, ab, ac, :apart, -found)
  prove every triad: Triad {
    counts[Int(triad)]
      == wedges_before(network, triad, 16) + triangles_before(network, triad, key + 1)
  } by {
    triangles_grow(network, triad, ab, ac, bc)
  }
}

fn add_to(edit counts: TriadCounts, ab: Tie, ac: Tie, bc: Tie, amount: i128) {
  proved require -(1 << 110) <= amount <= 1 << 110
    and every triad: Triad { -(1 << 110) <= counts[Int(triad)] <= 1 << 110 }
  claim never panics
  claim every triad: Triad {
    counts[Int(triad)]
      == (old counts)[Int(triad)] + if pattern_of(ab, ac, bc) == triad { amount } else { 0 }
  }

  counts[Int(triad_of(ab, ac, bc))] += amount
}

// Returns the number of triangles that have each set of ties, by its key.
fn triangles_by_ties(graph: RankedGraph, ties: [Tie]) -> [i128; 64] {
  proved require are_ties(ties, graph.network)
  claim never panics
  claim every key, count in result { count == triangles_with_key(graph.network, key) }

  var triangles = TrianglesByTies { ties }
  prove every key in 0..64 {
    count_with_key(graph.network, key, triangles_from(graph.network, 0))
      == triangles_with_key(graph.network, key)
      <= most_triples
  } by {
    keyed_triangles_by_set(graph.network, key)
  }

  add_each_triangle(graph, edit triangles)
  triangles.counts
}

// The key of the ties from a to b, a to c and b to c, where a < b < c.
inline fn key_for(ab: Tie, ac: Tie, bc: Tie) -> Int { 16 * Int(ab) + 4 * Int(ac) + Int(bc) }

type TrianglesByTies { ties: [Tie], counts: [i128; 64] = [0; 64] }

TrianglesByTies is TriangleTotals {
  fn add(
    edit self,
    triangle: Triangle,
    network: ProofOnly<Network>,
    later: ProofOnly<List<Corners>>,
  ) {
    ab = @ties[triangle.low_middle]
    ac = @ties[triangle.low_high]
    bc = @ties[triangle.middle_high]
    @counts[key_for(ab, ac, bc)] += 1
  }

  spec fn adds_up(self, network: Network, unvisited: [Corners]) -> Bool {
    are_ties(@ties, network) and every key, count in @counts {
      count + count_with_key(network, key, unvisited)
        == triangles_with_key(network, key)
        <= most_triples
    }
  }
}

// A link is in a set with each other node. It's alone in all of those that aren't connected.
fn add_unconnected(
  edit counts: TriadCounts,
  node_count: Size,
  ties: [Tie],
  linked: ProofOnly<Network>,
  network: ProofOnly<Network>,
) {
  proved require network.size() == node_count and adds_isolated_nodes(linked, network)
  proved require are_ties(ties, linked) and every triad: Triad {
    not triad.is_connected() or counts[Int(triad)] == linked.count_pattern(triad)
  }

  claim never panics
  claim every triad: Triad { counts[Int(triad)] == network.count_pattern(triad) }

  prove every triad: Triad {
    if triad.is_connected() { counts[Int(triad)] == network.count_pattern(triad) }
  } by {
    isolated_nodes_connect_nothing(linked, network, triad)
  }

  mutual_links = ties.count(tie => tie is :mutual)
  with_mutual = i128(mutual_links) * (node_count - 2)
  with_arrow = i128(ties.size - mutual_links) * (node_count - 2)
  var lone_mutual = with_mutual, lone_arrow = with_arrow, connected = i128(0)
  prove every measure: Measure {
    connected_before(network, measure, 0) == 0
      and is_partial_sum(connected_before(network, measure, 16))
  } by {
    connected_at_ends(network, measure)
  }

  for at, triad in Triad.all {
    invariant lone_mutual == with_mutual - connected_before(network, :mutual_pairs, at)
    invariant lone_arrow == with_arrow - connected_before(network, :one_way_pairs, at)
    invariant connected == connected_before(network, :sets, at)

    prove Int(triad) == at
    proof {
      connected_grow(network, :mutual_pairs, triad)
      connected_grow(network, :one_way_pairs, triad)
      connected_grow(network, :sets, triad)
    }

    if not triad.is_connected() { continue }
    count = counts[Int(triad)]
    lone_mutual -= count * triad.mutual_pairs
    lone_arrow -= count * triad.one_way_pairs
    connected += count
  }

  proof {
    links_are_alone_or_connected(linked, network, ties, :mutual_pairs, :lone_mutual)
    links_are_alone_or_connected(linked, network, ties, :one_way_pairs, :lone_arrow)
    every_set_has_a_pattern(network)
  }

  counts[Int(Triad.lone_mutual)] = lone_mutual
  counts[Int(Triad.lone_arrow)] = lone_arrow
  counts[Int(Triad.empty)] = choose_three(node_count) - connected - lone_mutual - lone_arrow
}
