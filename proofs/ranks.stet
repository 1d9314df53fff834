// The network that's counted is the caller's, with its nodes numbered by rank.

import ../counting/links { Edge, are_below }
import ../counting/ranked { ranked_network }
import ../definition/network { Network, network_of }
import ../patterns { Triad }
import ./numbered { are_edges_of }
import ./renaming { has_same_links, positions_in }
import ./renumbering { is_renumbering, renamed, renumbering_has_each_number, triples_renamed }
import ./triples { patterns_ignore_order }

pub spec fn has_same_arrows(before: Network, after: Network, numbers: [u32]) -> Bool {
  n = before.size()
  after.size() == n and is_renumbering(numbers, n) and every a in 0..n, b in 0..n {
    after.has_arrow(renamed(numbers, a), renamed(numbers, b)) == before.has_arrow(a, b)
  }
}

pub proof fn ranking_keeps_arrows(network: Network, edges: [Edge], ranks: [u32]) {
  require is_renumbering(ranks, network.size()), are_edges_of(edges, network)

  claim has_same_arrows(network, ranked_network(edges, ranks), ranks)
  claim has_same_links(network, ranked_network(edges, ranks), ranks)
}

// Whether `whole` is the same network, with any number of nodes after it that have no arrows.
pub spec fn adds_isolated_nodes(linked: Network, whole: Network) -> Bool {
  n = whole.size()
  linked.size() <= n
    and every a in 0..n, b in 0..n { whole.has_arrow(a, b) == linked.has_arrow(a, b) }
}

pub spec fn with_isolated_ranks(ranks: [u32], node_count: u32) -> [u32] {
  opaque

  claim result.size == node_count
  claim every node in 0..node_count {
    result[node] == if node < ranks.size { ranks[node] } else { node }
  }

  range_list(0, node_count).map(node => ranks.get(node) else u32.wrap(node))
}

pub proof fn isolated_nodes_rank_last(network: Network, edges: [Edge], ranks: [u32]) {
  spec all = with_isolated_ranks(ranks, u32(network.size()))

  require is_renumbering(ranks, ranks.size), ranks.size <= network.size()
  require are_below(edges, ranks.size), are_edges_of(edges, network)

  claim has_same_arrows(network, ranked_network(edges, all), all)
  claim adds_isolated_nodes(ranked_network(edges, ranks), ranked_network(edges, all))

  ranking_keeps_arrows(network, edges, all)
}

pub proof fn renaming_keeps_pattern_count(
  before: Network,
  after: Network,
  numbers: [u32],
  triad: Triad,
) {
  spec n = before.size()

  require has_same_arrows(before, after, numbers)

  claim after.count_pattern(triad) == before.count_pattern(triad)

  prove every a in 0..n, b in 0..n, c in 0..n {
    after.pattern_of_triple(a, b, c) == after.pattern_of_triple(b, a, c)
      and after.pattern_of_triple(a, b, c) == after.pattern_of_triple(a, c, b)
  } by {
    patterns_ignore_order(after.tie(a, b), after.tie(a, c), after.tie(b, c))
  }

  renumbering_has_each_number(numbers, n)
  triples_renamed(
    n,
    n,
    numbers,
    (a, b, c) => Int(after.pattern_of_triple(a, b, c) == triad),
    (a, b, c) => Int(before.pattern_of_triple(a, b, c) == triad),
  )
}

pub proof fn order_of_nodes_is_ignored<Name: Key + Copy>(
  network: Network,
  names: [Name],
  arrows: [(Name, Name)],
  listed: [Name],
  triad: Triad,
) {
  require names.size <= u32.max_value(),
    names.all_distinct(name => name),
    is_permutation(listed, names),
    network.size() == listed.size
  require every a in 0..listed.size, b in 0..listed.size {
    network.has_arrow(a, b) == (a != b and arrows.has((listed[a], listed[b])))
  }

  claim network_of(names, arrows).count_pattern(triad) == network.count_pattern(triad)

  permutation_distinct(listed, names, name => name)
  renaming_keeps_pattern_count(
    network,
    network_of(names, arrows),
    positions_in(names, listed),
    triad,
  )
}
