// The numbers that sum up a whole undirected network.

import ./shapes { Profile }

pub data Summary {
  // The nodes that are listed or have a neighbor. A self-loop doesn't make a name a node.
  nodes: Int,
  // How many pairs of nodes are linked.
  links: Int,
  // How many of the nodes have no neighbor.
  isolated_nodes: Int,
}

// The first `listed_count` profiles are those of the nodes that the caller listed.
pub fn summarize<Name: Key + Copy>(profiles: Map<Name, Profile>, listed_count: Int) -> Summary {
  var nodes = 0, isolated_nodes = 0, degrees = i128(0)
  for at in 0..profiles.size {
    profile = profiles.value_at(at)

    // Any other profile is that of a name that's only in self-loops, which mustn't change a count.
    if at < listed_count or profile.degree > 0 { nodes += 1 }
    if at < listed_count and profile.degree == 0 { isolated_nodes += 1 }
    degrees += profile.degree
  }

  Summary { nodes, links: Int(degrees / 2), isolated_nodes }
}
