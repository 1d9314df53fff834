// Counts the small connected shapes in a network, and says whether those counts are unusual.
//
//     found = census.count_shapes([(1, 2), (2, 3), (3, 1), (3, 4)])
//     triangles = found.count(:triangle)
//     for node, profile in found.profiles { Console.print("{node}: {profile.tally(:star_hub)}") }
//
//     compared = census.compare_shapes([(1, 2), (2, 3), (3, 1), (4, 5)], seed: 7, shuffles: 1_000)
//     if compared.figures(:triangle).z_score is some(z) { Console.print("{z}") }

pub module

import ./counting/numbering { check_node_limit, count_nodes, number_nodes }
import ./counting/profiles { ShapeCounts, profile_nodes, shape_counts, total_tally }
import ./counting/triads { TriadCounts, triad_counts }
import ./definition/answers { are_profiles_of }
import ./definition/names { listed_or_linked_names, node_names }
import ./definition/network { Network, network_of }
import ./definition/shuffles { has_same_degrees, has_same_ties, is_simple, linked_names }
import ./definition/summaries { is_summary_of }
import ./figures
import ./patterns
import ./proofs/renaming { positions_in }
import ./proofs/summarizing {
  are_sums_of, can_be_summed, listed_or_linked_nodes_are_summed, profiles_give_the_sums,
}
import ./shapes
import ./shuffling/comparing { Population, shape_figures, triad_figures }
import ./shuffling/start { start_of }
import ./summary

pub type Shape = shapes.Shape
pub type Role = shapes.Role
pub type Profile = shapes.Profile
pub type Triad = patterns.Triad
pub type Figures = figures.Figures
pub type Summary = summary.Summary

// Nodes are numbered in 32 bits, so a graph can have at most 4,294,967,295 of them.
pub data TooManyNodes {}

TooManyNodes is Shown {
  fn text(self) -> Text { "the graph has more than 4,294,967,295 nodes" }
}

// The shapes of an undirected graph.
pub type ShapeCensus<Name: Key + Copy> {
  // Each node's profile, in the order that `nodes` and then the edges first name them.
  pub readonly profiles: Map<Name, Profile>,
  counts: ShapeCounts,
  // How many of the first profiles are those of `nodes`.
  listed_count: Size,
}
  // A shape's role tallies add up to its count times its size.
  claim every shape: Shape {
    Role.all.sum(role => if role.shape == shape { total_tally(@profiles, role) } else { 0 })
      == @counts[Int(shape)] * shape.size
  }

  claim can_be_summed(
    @profiles.values(),
    @listed_count,
    @counts[Int(Shape.triangle)],
    @counts[Int(Shape.wedge)],
  )

// Returns the number of sets of nodes that form this shape.
pub fn ShapeCensus.count(self, shape: Shape) -> i128 { @counts[Int(shape)] }

// Whether this has all that the network's summary needs. `count_shapes` claims this, since a claim
// there that called `summary` couldn't be proved in a program that never calls it.
spec fn ShapeCensus.sums_up(self, network: Network) -> Bool {
  are_sums_of(@profiles.values(), @listed_count, network)
    and @count(:triangle) == network.count(:triangle)
    and @count(:wedge) == network.count(:wedge)
}

// Returns how large the whole graph is and how clustered, from one pass over the profiles.
pub fn ShapeCensus.summary(self) -> Summary {
  claim never panics
  claim terminates
  claim every network: Network {
    if @sums_up(network) { is_summary_of(result, network) }
  }

  claim 2 * result.links == @profiles.values().sum(profile => profile.degree)
  claim 0.0 <= result.density <= 1.0
  claim 0.0 <= result.mean_clustering <= 1.0
  claim 0.0 <= result.transitivity <= 1.0

  summary.summarize(@profiles, @listed_count, @count(:triangle), @count(:wedge))
}

// Counts the shapes of an undirected graph, and profiles its nodes. An edge's direction, its
// repeats and self-loops are ignored. `nodes` is only needed for those that no edge names.
pub fn count_shapes<Name: Key + Copy>(
  edges: [(Name, Name)],
  nodes: [Name] = [],
) -> ShapeCensus<Name> fails TooManyNodes {
  spec names = node_names(edges, nodes)
  spec without_loops = listed_or_linked_names(edges, nodes)

  claim never panics
  claim terminates
  claim fails == (names.size > 4_294_967_295)
  claim if succeeds { result.profiles.keys() == names }
  claim if succeeds { are_profiles_of(result.profiles, network_of(names, edges)) }
  claim if succeeds {
    every shape: Shape { result.count(shape) == network_of(names, edges).count(shape) }
  }

  // A name that's only in self-loops has a profile, but isn't one of the summary's nodes.
  claim if succeeds { result.sums_up(network_of(without_loops, edges)) }

  numbered = number_nodes(edges, nodes, loops_name_nodes: true)
  spec network = network_of(names, edges)
  listed_count = numbered.listed_count
  profiles = profile_nodes(numbered, proof_only(network))
  counts = shape_counts(profiles, proof_only(network))
  proof {
    listed_or_linked_nodes_are_summed(edges, nodes)
    profiles_give_the_sums(
      profiles.values(),
      listed_count,
      network,
      network_of(without_loops, edges),
      positions_in(names, without_loops),
    )
  }

  ShapeCensus { profiles, counts, listed_count }
}

// The three-node patterns of a directed graph.
pub type TriadCensus { counts: TriadCounts }

TriadCensus is Equal

// Returns the number of sets of three nodes that form this pattern.
pub fn TriadCensus.count(self, triad: Triad) -> i128 { @counts[Int(triad)] }

// Counts the patterns of a directed graph, whose arrows go from their first node to their second.
// Repeats and self-loops are ignored. `nodes` is only needed for those that have no arrow to or
// from another, which count toward the three patterns that aren't connected.
pub fn count_triads<Name: Key + Copy>(arrows: [(Name, Name)], nodes: [Name] = []) -> TriadCensus
    fails TooManyNodes {
  spec names = listed_or_linked_names(arrows, nodes)

  claim never panics
  claim terminates
  claim fails == (names.size > 4_294_967_295)
  claim if succeeds {
    every triad: Triad {
      result.count(triad) == network_of(names, arrows).count_pattern(triad)
    }
  }

  // A self-loop mustn't even add its node, which would change those three counts.
  numbered = number_nodes(arrows, nodes, loops_name_nodes: false)
  node_count = u32(numbered.numbers.size)
  counts = triad_counts(node_count, numbered.edges, proof_only(network_of(names, arrows)))
  TriadCensus { counts }
}

// Returns the edges of a random undirected graph in which every node has the degree that it has in
// this one. The same edges, seed and number always give the same shuffle. `nodes` belong to every
// shuffle, so they only count toward the limit.
pub fn shuffle_edges<Name: Key + Copy>(
  edges: [(Name, Name)],
  seed: Int,
  number: Int,
  nodes: [Name] = [],
) -> List<(Name, Name)> fails TooManyNodes {
  spec names = linked_names(edges)

  claim never panics
  claim terminates
  claim fails == (node_names(edges, nodes).size > 4_294_967_295)
  claim if succeeds {
    is_simple(result, names) and every (a, b) in result { not result.has((b, a)) }
  }

  claim if succeeds {
    has_same_degrees(network_of(names, result), network_of(names, edges))
  }

  check_node_limit(edges, nodes, loops_name_nodes: true)
  start_of(edges, is_directed: false)
    .shuffled_edges(seed, number, proof_only(network_of(names, edges)))
}

// The same for a directed graph. Every node keeps its one-way arrows out, its one-way arrows in and
// its mutual pairs, each of which comes back as two arrows.
pub fn shuffle_arrows<Name: Key + Copy>(
  arrows: [(Name, Name)],
  seed: Int,
  number: Int,
  nodes: [Name] = [],
) -> List<(Name, Name)> fails TooManyNodes {
  spec names = linked_names(arrows)

  claim never panics
  claim terminates
  claim fails == (listed_or_linked_names(arrows, nodes).size > 4_294_967_295)
  claim if succeeds { is_simple(result, names) }
  claim if succeeds {
    has_same_ties(network_of(names, result), network_of(names, arrows))
  }

  check_node_limit(arrows, nodes, loops_name_nodes: false)
  start_of(arrows, is_directed: true)
    .shuffled_arrows(seed, number, proof_only(network_of(names, arrows)))
}

// A deviation needs at least two shuffles.
pub data TooFewShuffles {}

TooFewShuffles is Shown {
  fn text(self) -> Text { "a comparison needs at least 2 shuffles" }
}

// How an undirected graph's shapes stand against those of its shuffles.
pub type ShapeComparison { all: List<Figures> } where all.size == Shape.all.size

ShapeComparison is Equal

pub fn ShapeComparison.figures(self, shape: Shape) -> Figures { @all[Int(shape)] }

// Compares a graph's shapes with those of its first `shuffles` shuffles, which are the ones that
// `shuffle_edges` numbers from 0.
pub fn compare_shapes<Name: Key + Copy>(
  edges: [(Name, Name)],
  seed: Int,
  shuffles: Int,
  nodes: [Name] = [],
) -> ShapeComparison fails TooFewShuffles | TooManyNodes {
  claim never panics
  claim terminates
  claim fails == (shuffles < 2 or node_names(edges, nodes).size > 4_294_967_295)

  if shuffles < 2 { fail TooFewShuffles {} }
  check_node_limit(edges, nodes, loops_name_nodes: true)
  start = start_of(edges, is_directed: false)
  ShapeComparison { all: shape_figures(start.linked_count(), start.arrows, seed, shuffles) }
}

// How a directed graph's patterns stand against those of its shuffles.
pub type TriadComparison { all: List<Figures> } where all.size == Triad.all.size

TriadComparison is Equal

pub fn TriadComparison.figures(self, triad: Triad) -> Figures { @all[Int(triad)] }

// Compares a directed graph's patterns with those of its first `shuffles` shuffles, which are the
// ones that `shuffle_arrows` numbers from 0. Every shuffle has all of `nodes`.
pub fn compare_triads<Name: Key + Copy>(
  arrows: [(Name, Name)],
  seed: Int,
  shuffles: Int,
  nodes: [Name] = [],
) -> TriadComparison fails TooFewShuffles | TooManyNodes {
  claim never panics
  claim terminates
  claim fails == (shuffles < 2 or listed_or_linked_names(arrows, nodes).size > 4_294_967_295)

  if shuffles < 2 { fail TooFewShuffles {} }
  node_count = count_nodes(arrows, nodes, loops_name_nodes: false)
  start = start_of(arrows, is_directed: true)
  population = Population { linked: start.linked_count(), total: node_count }
  TriadComparison { all: triad_figures(population, start.arrows, seed, shuffles) }
}
