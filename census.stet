// Counts the small connected shapes in a network.
//
//     found = census.count_shapes([(1, 2), (2, 3), (3, 1), (3, 4)])
//     triangles = found.count(:triangle)
//     for node, profile in found.profiles { Console.print("{node}: {profile.tally(:star_hub)}") }

pub module

import ./counting/loose { loose_tallies }
import ./counting/numbering { Numbered, are_numbered, number_nodes }
import ./counting/overlaps { are_in_range, exact_tallies, loose_tallies_give_exact_ones }
import ./counting/ranked { RankedGraph }
import ./counting/triads { TriadCounts, triad_counts }
import ./definition/names { directed_node_names, node_names }
import ./definition/network { network_of }
import ./definition/sums { over_each }
import ./patterns
import ./proofs/bounds { most_triples, tally_fits }
import ./proofs/placements { loose_tally_fits }
import ./proofs/ranks { are_edges_of, ranking_keeps_arrows }
import ./proofs/renaming { renaming_keeps_degree, renaming_keeps_tally }
import ./proofs/totals { tallies_add_up, tallies_give_clustering }
import ./shapes

pub type Tie = patterns.Tie

pub type Network = network.Network

pub type Shape = shapes.Shape
pub type Role = shapes.Role
pub type Profile = shapes.Profile
pub type Triad = patterns.Triad

// Nodes are numbered in 32 bits, so a graph can have at most 4,294,967,295 of them.
pub data TooManyNodes {}

TooManyNodes is Shown {
  fn text(self) -> Text { "the graph has more than 4,294,967,295 nodes" }
}

// The shapes of an undirected graph.
pub type ShapeCensus<Name: Key + Copy> {
  // Each node's profile, in the order that `nodes` and then the edges first name them.
  pub readonly profiles: Map<Name, Profile>,
  counts: ShapeCounts,
}
  // A shape's role tallies add up to its count times its size.
  claim every shape: Shape {
    Role.all.sum(role => if role.shape == shape { total_tally(@profiles, role) } else { 0 })
      == @counts[Int(shape)] * shape.size
  }

type ShapeCounts = [i128; Shape.all.size]

spec fn total_tally<Name: Key + Copy>(profiles: Map<Name, Profile>, role: Role) -> Int {
  profiles.values().sum(profile => profile.tally(role))
}

// Returns the number of sets of nodes that form this shape.
pub fn ShapeCensus.count(self, shape: Shape) -> i128 { @counts[Int(shape)] }

// Counts the shapes of an undirected graph, and profiles its nodes. An edge's direction, its
// repeats and self-loops are ignored. `nodes` is only needed for those that no edge names.
pub fn count_shapes<Name: Key + Copy>(
  edges: [(Name, Name)],
  nodes: [Name] = [],
) -> ShapeCensus<Name> fails TooManyNodes {
  spec names = node_names(edges, nodes)

  claim never panics
  claim terminates
  claim fails == (names.size > 4_294_967_295)
  claim if succeeds { result.profiles.keys() == names }
  claim if succeeds { are_profiles_of(result.profiles, network_of(names, edges)) }
  claim if succeeds {
    every shape: Shape { result.count(shape) == network_of(names, edges).count(shape) }
  }

  numbered = number_nodes(edges, nodes, loops_name_nodes: true)
  spec network = network_of(names, edges)
  profiles = profile_nodes(numbered, proof_only(network))
  counts = shape_counts(profiles, proof_only(network))
  ShapeCensus { profiles, counts }
}

// Whether the profiles, in order, have what the definition says of each node.
pub spec fn are_profiles_of<Name: Key + Copy>(
  profiles: Map<Name, Profile>,
  network: Network,
) -> Bool {
  profiles.size == network.size()
    and every node in 0..profiles.size { profiles.value_at(node).is_that_of(network, node) }
}

fn profile_nodes<Name: Key + Copy>(
  numbered: Numbered<Name>,
  network: ProofOnly<Network>,
) -> Map<Name, Profile> {
  proved require are_numbered(numbered.numbers, numbered.numbers.keys())
    and numbered.numbers.size == network.size()
    and are_edges_of(numbered.edges, network)
  claim never panics
  claim result.keys() == numbered.numbers.keys() and are_profiles_of(result, network)

  graph = RankedGraph(u32(numbered.numbers.size), numbered.edges)
  proof ranking_keeps_arrows(network, numbered.edges, graph.ranks)
  loose = loose_tallies(graph)

  var profiles = Map<Name, Profile>()
  for node in 0..numbered.numbers.size {
    invariant profiles.keys() == numbered.numbers.keys()[..node]
    invariant every done in 0..node { profiles.value_at(done).is_that_of(network, done) }

    rank = graph.ranks[node]
    prove are_in_range(loose[rank]) by {
      prove every role: Role { 0 <= loose[rank][Int(role)] <= 1 << 100 } by {
        loose_tally_fits(graph.network, rank, role)
      }
    }

    proof loose_tallies_give_exact_ones(loose[rank], graph.network, rank)
    proof {
      tallies_give_clustering(graph.network, rank)
      tallies_give_clustering(network, node)
    }

    prove every role: Role { graph.network.tally(rank, role) >= 0 } by {
      tally_fits(graph.network, rank, role)
    }

    profile = shapes.new_profile(graph.degree(rank), exact_tallies(loose[rank]))
    proof renaming_keeps_degree(network, graph.network, graph.ranks, node)
    prove every role: Role { profile.tally(role) == network.tally(node, role) } by {
      renaming_keeps_tally(network, graph.network, graph.ranks, node, role)
    }

    prove profile.is_that_of(network, node)
    prove not profiles.has(numbered.numbers.key_at(node))
    profiles[numbered.numbers.key_at(node)] = profile
  }

  profiles
}

// Each set that forms a shape has the same number of nodes in each role, so any role gives its
// count.
fn shape_counts<Name: Key + Copy>(
  profiles: Map<Name, Profile>,
  network: ProofOnly<Network>,
) -> ShapeCounts {
  proved require are_profiles_of(profiles, network)
  claim never panics
  claim every shape: Shape { result[Int(shape)] == network.count(shape) }
  claim every role: Role {
    total_tally(profiles, role) == result[Int(role.shape)] * role.holders
  }

  prove every node in 0..profiles.size, role: Role {
    profiles.value_at(node).tally(role) <= most_triples
  } by {
    tally_fits(network, node, role)
  }

  totals = role_totals(profiles)
  prove every role: Role {
    totals[Int(role)] == role.holders * network.count(role.shape)
  } by {
    profiles_add_up(profiles, network, role)
  }

  var counts = [i128(0); Shape.all.size]
  for role in Role.all { counts[Int(role.shape)] = totals[Int(role)] / role.holders }
  counts
}

proof fn profiles_add_up<Name: Key + Copy>(
  profiles: Map<Name, Profile>,
  network: Network,
  role: Role,
) {
  require are_profiles_of(profiles, network)

  claim total_tally(profiles, role) == role.holders * network.count(role.shape)

  prove every count in 0..=profiles.size {
    profiles.values()[..count].sum(profile => profile.tally(role))
      == over_each(count, node => network.tally(node, role))
  }

  tallies_add_up(network, role)
}

fn role_totals<Name: Key + Copy>(profiles: Map<Name, Profile>) -> shapes.Tallies {
  proved require every at in 0..profiles.size, role: Role {
    profiles.value_at(at).tally(role) <= most_triples
  }

  claim never panics
  claim every role: Role { result[Int(role)] == total_tally(profiles, role) }

  var totals = [i128(0); shapes.role_count]
  for at in 0..profiles.size {
    invariant every role: Role {
      totals[Int(role)] == tally_before(profiles, at, role)
        and 0 <= totals[Int(role)] <= at * most_triples
    }

    add_tallies(edit totals, profiles.value_at(at))
  }

  totals
}

spec fn tally_before<Name: Key + Copy>(
  profiles: Map<Name, Profile>,
  count: Int,
  role: Role,
) -> Int {
  require 0 <= count <= profiles.size

  profiles.values()[..count].sum(profile => profile.tally(role))
}

fn add_tallies(edit totals: shapes.Tallies, profile: Profile) {
  proved require every role: Role {
    0 <= totals[Int(role)] <= 1 << 126 and profile.tally(role) <= most_triples
  }

  claim never panics
  claim every role: Role {
    totals[Int(role)] == (old totals)[Int(role)] + profile.tally(role)
  }

  for at, role in Role.all {
    invariant every each: Role {
      totals[Int(each)]
        == (old totals)[Int(each)] + if Int(each) < at { profile.tally(each) } else { 0 }
    }

    totals[Int(role)] += profile.tally(role)
  }
}

// The three-node patterns of a directed graph.
pub type TriadCensus { counts: TriadCounts }

TriadCensus is Equal

// Returns the number of sets of three nodes that form this pattern.
pub fn TriadCensus.count(self, triad: Triad) -> i128 { @counts[Int(triad)] }

// Counts the patterns of a directed graph, whose arrows go from their first node to their second.
// Repeats and self-loops are ignored. `nodes` is only needed for those that have no arrow to or
// from another, which count toward the three patterns that aren't connected.
pub fn count_triads<Name: Key + Copy>(arrows: [(Name, Name)], nodes: [Name] = []) -> TriadCensus
    fails TooManyNodes {
  spec names = directed_node_names(arrows, nodes)

  claim never panics
  claim terminates
  claim fails == (names.size > 4_294_967_295)
  claim if succeeds {
    every triad: Triad {
      result.count(triad) == network_of(names, arrows).count_pattern(triad)
    }
  }

  // A self-loop mustn't even add its node, which would change those three counts.
  numbered = number_nodes(arrows, nodes, loops_name_nodes: false)
  counts =
    triad_counts(u32(numbered.numbers.size), numbered.edges, proof_only(network_of(names, arrows)))
  TriadCensus { counts }
}
