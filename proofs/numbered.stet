// The network that a list of edges makes, once its nodes have numbers.

import ../counting/links { Edge, are_below, has_edge }
import ../definition/network { Network, network_with }

pub spec fn numbered_network(node_count: Int, arrows: [Edge]) -> Network {
  opaque

  require 0 <= node_count <= u32.max_value()

  claim result.size() == node_count
  claim every a in 0..node_count, b in 0..node_count {
    result.has_arrow(a, b) == (a != b and has_edge(arrows, a, b))
  }

  network_with(node_count, (from, to) => has_edge(arrows, from, to))
}

pub spec fn are_edges_of(edges: [Edge], network: Network) -> Bool {
  n = network.size()
  are_below(edges, n) and every a in 0..n, b in 0..n {
    network.has_arrow(a, b) == (a != b and has_edge(edges, a, b))
  }
}
