// The network that's counted is the caller's, with its nodes numbered by rank.

import ../counting/links { Edge, are_below, has_edge }
import ../counting/ranked { ranked_network }
import ../definition/network { Network, network_of }
import ../patterns { Triad }
import ./renaming {
  has_same_links, is_shuffle, positions_in, renamed, shuffle_has_each_number, triples_renamed,
}
import ./triples { patterns_ignore_order }

pub spec fn has_same_arrows(before: Network, after: Network, numbers: [u32]) -> Bool {
  n = before.size()
  after.size() == n and is_shuffle(numbers, n) and every a in 0..n, b in 0..n {
    after.has_arrow(renamed(numbers, a), renamed(numbers, b)) == before.has_arrow(a, b)
  }
}

pub spec fn are_edges_of(edges: [Edge], network: Network) -> Bool {
  n = network.size()
  are_below(edges, n) and every a in 0..n, b in 0..n {
    network.has_arrow(a, b) == (a != b and has_edge(edges, a, b))
  }
}

pub proof fn ranking_keeps_arrows(network: Network, edges: [Edge], ranks: [u32]) {
  require is_shuffle(ranks, network.size()), are_edges_of(edges, network)

  claim has_same_arrows(network, ranked_network(edges, ranks), ranks)
  claim has_same_links(network, ranked_network(edges, ranks), ranks)
}

pub proof fn renaming_keeps_pattern_count(
  before: Network,
  after: Network,
  numbers: [u32],
  triad: Triad,
) {
  spec n = before.size()

  require has_same_arrows(before, after, numbers)

  claim after.count_pattern(triad) == before.count_pattern(triad)

  prove every a in 0..n, b in 0..n, c in 0..n {
    after.pattern_of_triple(a, b, c) == after.pattern_of_triple(b, a, c)
      and after.pattern_of_triple(a, b, c) == after.pattern_of_triple(a, c, b)
  } by {
    patterns_ignore_order(after.tie(a, b), after.tie(a, c), after.tie(b, c))
  }

  shuffle_has_each_number(numbers, n)
  triples_renamed(
    n,
    n,
    numbers,
    (a, b, c) => Int(after.pattern_of_triple(a, b, c) == triad),
    (a, b, c) => Int(before.pattern_of_triple(a, b, c) == triad),
  )
}

pub proof fn order_of_nodes_is_ignored<Name: Key + Copy>(
  core: Network,
  names: [Name],
  arrows: [(Name, Name)],
  listed: [Name],
  triad: Triad,
) {
  require names.size <= u32.max_value(),
    names.all_distinct(name => name),
    is_permutation(listed, names),
    core.size() == listed.size
  require every a in 0..listed.size, b in 0..listed.size {
    core.has_arrow(a, b) == (a != b and arrows.has((listed[a], listed[b])))
  }

  claim network_of(names, arrows).count_pattern(triad) == core.count_pattern(triad)

  permutation_distinct(listed, names, name => name)
  renaming_keeps_pattern_count(core, network_of(names, arrows), positions_in(names, listed), triad)
}
