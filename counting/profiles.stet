// Makes each named node's profile, and adds the profiles up into the shapes' counts.

import ../definition/answers { are_profiles_of, is_profile_of }
import ../definition/network { Network }
import ../definition/sums { over_each }
import ../proofs/bounds { most_triples, tally_fits }
import ../proofs/numbered { are_edges_of }
import ../proofs/placements { loose_tally_fits }
import ../proofs/ranks { ranking_keeps_arrows }
import ../proofs/renaming { has_same_links, renaming_keeps_degree, renaming_keeps_tally }
import ../proofs/totals { tallies_add_up, tallies_give_clustering }
import ../shapes { Profile, Role, Shape, Tallies, new_profile, role_count }
import ./links { Edge }
import ./loose { loose_tallies }
import ./numbering { Numbered, are_numbered }
import ./overlaps { are_loose_tallies, exact_tallies, loose_tallies_give_exact_ones }
import ./ranked { RankedGraph }

// A count for each shape, at the shape's position in its table.
pub type ShapeCounts = [i128; Shape.all.size]

pub spec fn total_tally<Name: Key + Copy>(profiles: Map<Name, Profile>, role: Role) -> Int {
  profiles.values().sum(profile => profile.tally(role))
}

pub fn profile_nodes<Name: Key + Copy>(
  take numbered: Numbered<Name>,
  network: ProofOnly<Network>,
) -> Map<Name, Profile> {
  proved require are_numbered(numbered.numbers, numbered.numbers.keys())
    and numbered.numbers.size == network.size()
    and are_edges_of(numbered.edges, network)
  claim never panics
  claim result.keys() == numbered.numbers.keys() and are_profiles_of(result, network)

  // Taking these apart frees the edges as soon as the graph is built.
  Numbered { numbers, edges, .. } = take numbered
  graph = RankedGraph(u32(numbers.size), edges)
  proof ranking_keeps_arrows(network, edges, graph.ranks)
  loose = loose_tallies(graph)

  var profiles = Map<Name, Profile>()
  for node in 0..numbers.size {
    invariant profiles.keys() == numbers.keys()[..node]
    invariant every done in 0..node { is_profile_of(profiles.value_at(done), network, done) }

    profile = profile_of(graph, loose, node, network)
    prove not profiles.has(numbers.key_at(node))
    profiles[numbers.key_at(node)] = profile
  }

  profiles
}

fn profile_of(
  graph: RankedGraph,
  loose: [Tallies],
  node: Int,
  network: ProofOnly<Network>,
) -> Profile {
  proved require network.has_node(node) and has_same_links(network, graph.network, graph.ranks)
  proved require loose.size == graph.node_count()
    and every rank, tallies in loose { are_loose_tallies(tallies, graph.network, rank) }
  claim never panics
  claim is_profile_of(result, network, node)

  rank = graph.ranks[node]
  prove every role: Role { 0 <= loose[rank][Int(role)] <= 1 << 100 } by {
    loose_tally_fits(graph.network, rank, role)
  }

  prove every role: Role {
    0 <= graph.network.tally(rank, role) == network.tally(node, role)
  } by {
    tally_fits(network, node, role)
    renaming_keeps_tally(network, graph.network, graph.ranks, node, role)
  }

  proof {
    loose_tallies_give_exact_ones(loose[rank], graph.network, rank)
    renaming_keeps_degree(network, graph.network, graph.ranks, node)
    tallies_give_clustering(network, node)
  }

  new_profile(graph.degree(rank), exact_tallies(loose[rank]))
}

pub fn shape_counts<Name: Key + Copy>(
  profiles: Map<Name, Profile>,
  network: ProofOnly<Network>,
) -> ShapeCounts {
  proved require are_profiles_of(profiles, network)
  claim never panics
  claim every shape: Shape { result[Int(shape)] == network.count(shape) }
  claim every role: Role {
    total_tally(profiles, role) == result[Int(role.shape)] * role.holders
  }

  prove every node in 0..profiles.size, role: Role {
    profiles.value_at(node).tally(role) <= most_triples
  } by {
    tally_fits(network, node, role)
  }

  totals = role_totals(profiles)
  prove every role: Role {
    totals[Int(role)] == role.holders * network.count(role.shape)
  } by {
    profiles_add_up(profiles, network, role)
  }

  counts_from_totals(totals, network)
}

// The same counts, for a graph whose nodes have no names. It keeps none of their profiles.
pub fn unnamed_shape_counts(
  node_count: u32,
  edges: [Edge],
  network: ProofOnly<Network>,
) -> ShapeCounts {
  proved require network.size() == node_count and are_edges_of(edges, network)
  claim never panics
  claim every shape: Shape { result[Int(shape)] == network.count(shape) }

  graph = RankedGraph(node_count, edges)

  // The graph is the same network under other numbers, so it has the same tallies.
  proof ranking_keeps_arrows(network, edges, graph.ranks)
  loose = loose_tallies(graph)

  var totals = [i128(0); role_count]
  for node in 0..node_count {
    invariant every role: Role {
      totals[Int(role)] == over_each(node, done => network.tally(done, role))
        and 0 <= totals[Int(role)] <= node * most_triples
    }

    prove every role: Role { network.tally(node, role) <= most_triples } by {
      tally_fits(network, node, role)
    }

    add_tallies(edit totals, profile_of(graph, loose, node, network))
  }

  prove every role: Role {
    totals[Int(role)] == role.holders * network.count(role.shape)
  } by {
    tallies_add_up(network, role)
  }

  counts_from_totals(totals, network)
}

// Each set that forms a shape has the same number of nodes in each role, so any role gives its
// count.
fn counts_from_totals(totals: Tallies, network: ProofOnly<Network>) -> ShapeCounts {
  proved require every role: Role {
    totals[Int(role)] == role.holders * network.count(role.shape)
  }

  claim never panics
  claim every shape: Shape { result[Int(shape)] == network.count(shape) }

  var counts = [i128(0); Shape.all.size]
  for role in Role.all { counts[Int(role.shape)] = totals[Int(role)] / role.holders }
  counts
}

proof fn profiles_add_up<Name: Key + Copy>(
  profiles: Map<Name, Profile>,
  network: Network,
  role: Role,
) {
  require are_profiles_of(profiles, network)

  claim total_tally(profiles, role) == role.holders * network.count(role.shape)

  tallies_add_up(network, role)
}

fn role_totals<Name: Key + Copy>(profiles: Map<Name, Profile>) -> Tallies {
  proved require every at in 0..profiles.size, role: Role {
    profiles.value_at(at).tally(role) <= most_triples
  }

  claim never panics
  claim every role: Role { result[Int(role)] == total_tally(profiles, role) }

  var totals = [i128(0); role_count]
  for at in 0..profiles.size {
    invariant every role: Role {
      totals[Int(role)] == tally_before(profiles, at, role)
        and 0 <= totals[Int(role)] <= at * most_triples
    }

    add_tallies(edit totals, profiles.value_at(at))
  }

  totals
}

spec fn tally_before<Name: Key + Copy>(
  profiles: Map<Name, Profile>,
  count: Int,
  role: Role,
) -> Int {
  require 0 <= count <= profiles.size

  profiles.values()[..count].sum(profile => profile.tally(role))
}

fn add_tallies(edit totals: Tallies, profile: Profile) {
  proved require every role: Role {
    0 <= totals[Int(role)] <= 1 << 126 and profile.tally(role) <= most_triples
  }

  claim never panics
  claim every role: Role {
    totals[Int(role)] == (old totals)[Int(role)] + profile.tally(role)
  }

  for role in Role.all { totals[Int(role)] += profile.tally(role) }
}
