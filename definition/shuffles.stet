// What a shuffle has to keep.

import ../patterns { Tie }
import ./names { names_in }
import ./network { Network }

pub spec fn has_same_ties(network: Network, other: Network) -> Bool {
  network.size() == other.size() and every node in 0..network.size(), tie: Tie {
    network.count_ties(node, tie) == other.count_ties(node, tie)
  }
}

pub spec fn has_same_degrees(network: Network, other: Network) -> Bool {
  network.size() == other.size()
    and every node in 0..network.size() { network.degree(node) == other.degree(node) }
}

// The nodes that have a link to another. No other node has an edge, in a graph or in its shuffles.
pub spec fn linked_names<Name: Key + Copy>(edges: [(Name, Name)]) -> [Name] {
  names_in(edges, [], false)
}

// Whether each edge joins two different nodes among these, and none comes twice.
pub spec fn is_simple<Name: Key + Copy>(edges: [(Name, Name)], names: [Name]) -> Bool {
  edges.all_distinct(edge => edge)
    and every (a, b) in edges { a != b and names.has(a) and names.has(b) }
}
