// How a node's degree, its counts of each tie and its edges follow from each other.

import ../definition/network { Network, network_of }
import ../definition/shuffles { has_same_degrees, has_same_ties, linked_names }
import ./bounds { each_grows }
import ./summing { each_adds, each_at, each_is_positive }

pub spec fn has_arrows_of(network: Network, other: Network) -> Bool {
  n = network.size()
  other.size() == n
    and every a in 0..n, b in 0..n { network.has_arrow(a, b) == other.has_arrow(a, b) }
}

pub proof fn same_arrows_give_same_ties(network: Network, other: Network) {
  require has_arrows_of(network, other)

  claim has_same_ties(network, other)
}

// Whether `paired` has a mutual pair for each of the network's links, and no other arrow.
pub spec fn pairs_links_of(paired: Network, network: Network) -> Bool {
  n = network.size()
  paired.size() == n
    and every a in 0..n, b in 0..n { paired.has_arrow(a, b) == network.links(a, b) }
}

pub proof fn mutual_pairs_give_degrees(paired: Network, network: Network) {
  require pairs_links_of(paired, network)

  claim every node in 0..network.size() { paired.count_ties(node, :mutual) == network.degree(node) }
}

pub spec fn is_all_mutual(network: Network) -> Bool {
  every a in 0..network.size(), b in 0..network.size() {
    network.has_arrow(a, b) == network.has_arrow(b, a)
  }
}

pub proof fn pairs_stay_mutual(shuffle: Network, original: Network) {
  spec n = original.size()

  require is_all_mutual(original), has_same_ties(shuffle, original)

  claim is_all_mutual(shuffle)

  prove every a in 0..n, b in 0..n { shuffle.tie(a, b) != :outgoing } by {
    each_at(n, far => Int(original.tie(a, far) == :outgoing), -1)
    prove shuffle.count_ties(a, :outgoing) == original.count_ties(a, :outgoing)
    each_grows(b + 1, n, far => Int(shuffle.tie(a, far) == :outgoing))
    each_grows(0, b, far => Int(shuffle.tie(a, far) == :outgoing))
  }
}

pub proof fn same_ties_give_same_degrees(network: Network, other: Network) {
  require has_same_ties(network, other)

  claim has_same_degrees(network, other)

  prove every node in 0..network.size() { network.degree(node) == other.degree(node) } by {
    each_adds(
      network.size(),
      _ => 1,
      far => Int(network.links(node, far)),
      1,
      far => Int(network.tie(node, far) == :apart),
    )
    each_adds(
      network.size(),
      _ => 1,
      far => Int(other.links(node, far)),
      1,
      far => Int(other.tie(node, far) == :apart),
    )
  }
}

// A node has a neighbor exactly when an edge joins it to another.
pub proof fn degree_shows_an_edge<Name: Key + Copy>(
  names: [Name],
  edges: [(Name, Name)],
  node: Int,
) {
  require 0 <= node < names.size <= u32.max_value(), names.all_distinct(name => name)
  require every (a, b) in edges { a == b or names.has(a) and names.has(b) }

  claim (network_of(names, edges).degree(node) > 0) == linked_names(edges).has(names[node])

  network = network_of(names, edges)
  each_is_positive(names.size, other => Int(network.links(node, other)))
}
