// The network that's counted is the caller's, with its nodes numbered by rank.

import ../counting/links { Edge, are_below, has_edge }
import ../counting/ranked { ranked_network }
import ../definition/network { Network }
import ./renaming { has_same_links, is_shuffle, renamed }

pub spec fn has_same_arrows(before: Network, after: Network, numbers: [u32]) -> Bool {
  n = before.size()
  after.size() == n and is_shuffle(numbers, n) and every a in 0..n, b in 0..n {
    after.has_arrow(renamed(numbers, a), renamed(numbers, b)) == before.has_arrow(a, b)
  }
}

pub spec fn are_edges_of(edges: [Edge], network: Network) -> Bool {
  n = network.size()
  are_below(edges, n) and every a in 0..n, b in 0..n {
    network.has_arrow(a, b) == (a != b and has_edge(edges, a, b))
  }
}

pub proof fn ranking_keeps_arrows(network: Network, edges: [Edge], ranks: [u32]) {
  require is_shuffle(ranks, network.size()), are_edges_of(edges, network)

  claim has_same_arrows(network, ranked_network(edges, ranks), ranks)
  claim has_same_links(network, ranked_network(edges, ranks), ranks)
}
