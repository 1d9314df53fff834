// The numbers that sum up a whole undirected network.

import ./counting/choose { choose_two }
import ./definition/summaries { is_fraction, is_mean, score_of }
import ./proofs/summarizing {
  can_be_summed, degrees_before, isolated_before, nodes_before, scores_before,
}
import ./shapes { Profile }

pub data Summary {
  // The nodes that are listed or have a neighbor. A self-loop doesn't make a name a node.
  nodes: Int,
  // How many pairs of nodes are linked.
  links: Int,
  // How many of the nodes have no neighbor.
  isolated_nodes: Int,
  // The links divided by the pairs of nodes, or 0 with fewer than two nodes.
  density: F64,
  // The mean of all the nodes' clustering scores, or 0 with no nodes.
  mean_clustering: F64,
  // Three times the triangles, divided by that plus the wedges, or 0 if there are neither.
  transitivity: F64,
}

// Scores are added up as whole numbers, in which this stands for 1. A sum of F64s would lose more
// digits with each node, and would depend on the order in which the edges name them.
const full_score: i128 = 1 << 62

// The first `listed_count` profiles are those of the nodes that the caller listed.
pub fn summarize<Name: Key + Copy>(
  profiles: Map<Name, Profile>,
  listed_count: Int,
  triangles: i128,
  wedges: i128,
) -> Summary {
  spec all = profiles.values()

  proved require can_be_summed(all, listed_count, triangles, wedges)
  claim never panics
  claim result.nodes == nodes_before(all, listed_count, all.size)
  claim 2 * result.links == degrees_before(all, all.size)
  claim result.isolated_nodes == isolated_before(all, listed_count, all.size)
  claim is_fraction(result.density, result.links, result.nodes * (result.nodes - 1) / 2)
  claim is_mean(result.mean_clustering, scores_before(all, all.size), result.nodes)
  claim is_fraction(result.transitivity, 3 * triangles, 3 * triangles + wedges)
  claim 0.0 <= result.density <= 1.0
  claim 0.0 <= result.mean_clustering <= 1.0
  claim 0.0 <= result.transitivity <= 1.0

  var nodes = 0, isolated_nodes = 0, degrees = i128(0), scores = i128(0)
  for at in 0..profiles.size {
    invariant nodes == nodes_before(all, listed_count, at) and 0 <= nodes <= at

    // Only a listed node can be isolated.
    invariant isolated_nodes == isolated_before(all, listed_count, at) and 0 <= isolated_nodes <= at
    invariant degrees == degrees_before(all, at) and 0 <= degrees <= at * u32.max_value()
    invariant scores == scores_before(all, at) and 0 <= scores <= nodes * full_score

    profile = profiles.value_at(at)

    // Any other profile is that of a name that's only in self-loops, which mustn't change a count.
    if at < listed_count or profile.degree > 0 { nodes += 1 }
    if at < listed_count and profile.degree == 0 { isolated_nodes += 1 }
    degrees += profile.degree
    scores += whole_score(profile)
  }

  links = Int(degrees / 2)
  Summary {
    nodes,
    links,
    isolated_nodes,
    density: fraction(links, choose_two(nodes)),
    mean_clustering: mean_score(scores, nodes),
    transitivity: fraction(3 * triangles, 3 * triangles + wedges),
  }
}

// Returns a node's clustering score out of `full_score`, rounded down.
fn whole_score(profile: Profile) -> i128 {
  claim never panics
  claim result == score_of(profile.tally(:triangle_corner), profile.degree)
  claim 0 <= result <= full_score and (profile.degree > 0 or result == 0)

  prove profile.degree * (profile.degree - 1) <= u32.max_value() * u32.max_value()
  linked = profile.tally(:triangle_corner)
  pairs = linked + profile.tally(:wedge_center)
  if pairs == 0 { 0 } else { linked * full_score / pairs }
}

fn mean_score(scores: i128, nodes: Int) -> F64 {
  proved require 0 <= nodes <= u32.max_value() and 0 <= scores <= nodes * full_score
  claim never panics
  claim is_mean(result, scores, nodes) and 0.0 <= result <= 1.0

  if nodes == 0 { return 0.0 }
  ones = Int(scores / full_score)
  rest = fraction(scores % full_score, full_score)
  total = F64(ones) + rest
  prove total <= F64(ones) + 1.0
  total / F64(nodes)
}

fn fraction(part: i128, whole: i128) -> F64 {
  proved require 0 <= part <= whole <= 1 << 100
  claim never panics
  claim is_fraction(result, part, whole) and 0.0 <= result <= 1.0
  claim part > 0 or result == 0.0

  // The prover can't follow an i128 into an F64, so both are made to fit an Int. The scale is 1
  // unless the graph has billions of edges.
  scale = whole / (i128(1) << 63) + 1
  (top, bottom) = (Int(part / scale), Int(whole / scale))
  if bottom == 0 { 0.0 } else { F64(top) / F64(bottom) }
}
