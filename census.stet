// Counts the small connected shapes in a network.
//
//     found = census.count_shapes([(1, 2), (2, 3), (3, 1), (3, 4)])
//     triangles = found.count(:triangle)
//     for node, profile in found.profiles { Console.print("{node}: {profile.tally(:star_hub)}") }

pub module

import ./counting/loose { loose_tallies }
import ./counting/numbering { number_nodes }
import ./counting/overlaps { exact_tallies }
import ./counting/ranked { RankedGraph }
import ./counting/triads { TriadCounts, triad_counts }
import ./patterns
import ./shapes

pub type Shape = shapes.Shape
pub type Role = shapes.Role
pub type Profile = shapes.Profile
pub type Triad = patterns.Triad

// Nodes are numbered in 32 bits, so a graph can have at most 4,294,967,295 of them.
pub data TooManyNodes {}

TooManyNodes is Shown {
  fn text(self) -> Text { "the graph has more than 4,294,967,295 nodes" }
}

// The shapes of an undirected graph.
pub type ShapeCensus<Name: Key + Copy> {
  // Each node's profile, in the order that `nodes` and then the edges first name them.
  pub readonly profiles: Map<Name, Profile>,
  counts: ShapeCounts,
}
  // A shape's role tallies add up to its count times its size.
  claim every shape: Shape {
    Role.all.sum(role => if role.shape == shape { total_tally(@profiles, role) } else { 0 })
      == @counts[Int(shape)] * shape.size
  }

type ShapeCounts = [i128; Shape.all.size]

spec fn total_tally<Name: Key + Copy>(profiles: Map<Name, Profile>, role: Role) -> Int {
  profiles.values().sum(profile => profile.tally(role))
}

// Returns the number of sets of nodes that form this shape.
pub fn ShapeCensus.count(self, shape: Shape) -> i128 { @counts[Int(shape)] }

// Counts the shapes of an undirected graph, and profiles its nodes. An edge's direction, its
// repeats and self-loops are ignored. `nodes` is only needed for those that no edge names.
pub fn count_shapes<Name: Key + Copy>(
  edges: [(Name, Name)],
  nodes: [Name] = [],
) -> ShapeCensus<Name> fails TooManyNodes {
  numbered = number_nodes(edges, nodes, loops_name_nodes: true)
  graph = RankedGraph(u32(numbered.numbers.size), numbered.edges)
  loose = loose_tallies(graph)

  var profiles = Map<Name, Profile>()
  for name, number in numbered.numbers {
    rank = graph.ranks[number]
    profiles[name] = shapes.new_profile(graph.degree(rank), exact_tallies(loose[rank]))
  }

  counts = shape_counts(profiles)
  ShapeCensus { profiles, counts }
}

// Each role gives its own count of its shape. They come from different formulas, so a bug in one
// panics here instead of giving tallies that don't add up.
fn shape_counts<Name: Key + Copy>(profiles: Map<Name, Profile>) -> ShapeCounts {
  claim every role: Role {
    total_tally(profiles, role) == result[Int(role.shape)] * role.holders
  }

  totals = role_totals(profiles)
  var counts = [i128(0); Shape.all.size]
  for role in Role.all { counts[Int(role.shape)] = totals[Int(role)] / role.holders }

  if Role.all.any(role => totals[Int(role)] != counts[Int(role.shape)] * role.holders) {
    panic("the roles of a shape disagree about its count")
  }

  counts
}

fn role_totals<Name: Key + Copy>(profiles: Map<Name, Profile>) -> shapes.Tallies {
  claim every role: Role { result[Int(role)] == total_tally(profiles, role) }

  var totals = [i128(0); shapes.role_count]
  for at in 0..profiles.size {
    for role in Role.all { totals[Int(role)] += profiles.value_at(at).tally(role) }
  }

  totals
}

// The three-node patterns of a directed graph.
pub type TriadCensus { counts: TriadCounts }

TriadCensus is Equal

// Returns the number of sets of three nodes that form this pattern.
pub fn TriadCensus.count(self, triad: Triad) -> i128 { @counts[Int(triad)] }

// Counts the patterns of a directed graph, whose arrows go from their first node to their second.
// Repeats and self-loops are ignored. `nodes` is only needed for those that have no arrow to or
// from another, which count toward the three patterns that aren't connected.
pub fn count_triads<Name: Key + Copy>(arrows: [(Name, Name)], nodes: [Name] = []) -> TriadCensus
    fails TooManyNodes {
  // A self-loop mustn't even add its node, which would change those three counts.
  numbered = number_nodes(arrows, nodes, loops_name_nodes: false)
  TriadCensus { counts: triad_counts(u32(numbered.numbers.size), numbered.edges) }
}
