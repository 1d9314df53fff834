// The numbers that sum up a whole undirected network.

import ./counting/choose { choose_two }
import ./shapes { Profile }

pub data Summary {
  // The nodes that are listed or have a neighbor. A self-loop doesn't make a name a node.
  nodes: Int,
  // How many pairs of nodes are linked.
  links: Int,
  // How many of the nodes have no neighbor.
  isolated_nodes: Int,
  // The links divided by the pairs of nodes, or 0 with fewer than two nodes.
  density: F64,
  // The mean of all the nodes' clustering scores, or 0 with no nodes.
  mean_clustering: F64,
  // Three times the triangles, divided by that plus the wedges, or 0 if there are neither.
  transitivity: F64,
}

// Scores are added up as whole numbers, in which this stands for 1. A sum of F64s would lose more
// digits with each node, and would depend on the order in which the edges name them.
const full_score: i128 = i128(1) << 64

// The first `listed_count` profiles are those of the nodes that the caller listed.
pub fn summarize<Name: Key + Copy>(
  profiles: Map<Name, Profile>,
  listed_count: Int,
  triangles: i128,
  wedges: i128,
) -> Summary {
  var nodes = 0, isolated_nodes = 0, degrees = i128(0), scores = i128(0)
  for at in 0..profiles.size {
    profile = profiles.value_at(at)

    // Any other profile is that of a name that's only in self-loops, which mustn't change a count.
    if at < listed_count or profile.degree > 0 { nodes += 1 }
    if at < listed_count and profile.degree == 0 { isolated_nodes += 1 }
    degrees += profile.degree
    scores += whole_score(profile)
  }

  links = Int(degrees / 2)
  Summary {
    nodes,
    links,
    isolated_nodes,
    density: fraction(links, choose_two(nodes)),
    mean_clustering: fraction(scores, nodes * full_score),
    transitivity: fraction(3 * triangles, 3 * triangles + wedges),
  }
}

// Returns a node's clustering score out of `full_score`, rounded down.
fn whole_score(profile: Profile) -> i128 {
  linked = profile.tally(:triangle_corner)
  if linked == 0 { 0 } else { linked * full_score / choose_two(profile.degree) }
}

fn fraction(part: i128, whole: i128) -> F64 {
  if whole == 0 { 0.0 } else { F64(part) / F64(whole) }
}
