// How changing a few ties changes a node's counts of them.

import ../counting/links { Edge, has_edge }
import ../definition/names { names_in }
import ../definition/network { Network, network_with }
import ../definition/shuffles { has_same_ties, linked_names }
import ../shapes { Shape }
import ./bounds { each_grows, tally_fits }
import ./renaming { a_role_in }
import ./summing { each_at }
import ./totals { tallies_add_up }

pub spec fn numbered_network(node_count: Int, arrows: [Edge]) -> Network {
  opaque

  require 0 <= node_count <= u32.max_value()

  claim result.size() == node_count
  claim every a in 0..node_count, b in 0..node_count {
    result.has_arrow(a, b) == (a != b and has_edge(arrows, a, b))
  }

  network_with(node_count, (from, to) => has_edge(arrows, from, to))
}

pub spec fn has_arrows_of(network: Network, other: Network) -> Bool {
  n = network.size()
  other.size() == n
    and every a in 0..n, b in 0..n { network.has_arrow(a, b) == other.has_arrow(a, b) }
}

pub proof fn same_arrows_give_same_ties(network: Network, other: Network) {
  require has_arrows_of(network, other)

  claim has_same_ties(network, other)
}

// Whether `paired` has a mutual pair for each of the network's links, and no other arrow.
pub spec fn pairs_links_of(paired: Network, network: Network) -> Bool {
  n = network.size()
  paired.size() == n
    and every a in 0..n, b in 0..n { paired.has_arrow(a, b) == network.links(a, b) }
}

pub proof fn mutual_pairs_give_degrees(paired: Network, network: Network) {
  require pairs_links_of(paired, network)

  claim every node in 0..network.size() { paired.count_ties(node, :mutual) == network.degree(node) }
}

pub spec fn is_all_mutual(network: Network) -> Bool {
  every a in 0..network.size(), b in 0..network.size() {
    network.has_arrow(a, b) == network.has_arrow(b, a)
  }
}

pub proof fn pairs_stay_mutual(shuffle: Network, original: Network) {
  spec n = original.size()

  require is_all_mutual(original), has_same_ties(shuffle, original)

  claim is_all_mutual(shuffle)

  prove every a in 0..n, b in 0..n { shuffle.tie(a, b) != :outgoing } by {
    each_at(n, far => Int(original.tie(a, far) == :outgoing), -1)
    prove shuffle.count_ties(a, :outgoing) == original.count_ties(a, :outgoing)
    each_grows(b + 1, n, far => Int(shuffle.tie(a, far) == :outgoing))
    each_grows(0, b, far => Int(shuffle.tie(a, far) == :outgoing))
  }
}

pub proof fn linked_nodes_are_no_more<Name: Key + Copy>(
  edges: [(Name, Name)],
  nodes: [Name],
  loops_name_nodes: Bool,
) {
  claim linked_names(edges).size <= names_in(edges, nodes, loops_name_nodes).size

  pigeonhole(linked_names(edges), name => name, names_in(edges, nodes, loops_name_nodes))
}

pub proof fn shape_count_is_natural(network: Network, shape: Shape) {
  claim network.count(shape) >= 0

  role = a_role_in(shape)
  prove every node in 0..network.size() { network.tally(node, role) >= 0 } by {
    tally_fits(network, node, role)
  }

  tallies_add_up(network, role)
}
