// How the sums over a census's profiles give the numbers of a summary.

import ../definition/answers { is_profile_of }
import ../definition/names { listed_or_linked_names, node_names, without_repeats }
import ../definition/network { Network, network_of }
import ../definition/summaries { is_summary_of, isolated_count, link_count, score_of, score_total }
import ../definition/sums { over_each }
import ../shapes { Profile, Shape }
import ../summary { Summary }
import ./bounds { few_triples, pairs_within }
import ./degrees { degree_shows_an_edge }
import ./naming { listed_names_come_first }
import ./orders { lists }
import ./renaming {
  has_same_links, linked_nodes_are_enough, positions_in, renaming_keeps_count,
  renaming_keeps_degree, renaming_keeps_tally,
}
import ./renumbering { each_renamed, renamed, renumbering_has_each_number }
import ./summing { pairs_by_member, pairs_scale }

pub spec fn degree_at(profiles: [Profile], at: Int) -> Int {
  if profiles.get(at) is some(profile) { profile.degree } else { 0 }
}

pub spec fn score_at(profiles: [Profile], at: Int) -> Int {
  profile = profiles.get(at) else return 0
  score_of(profile.tally(:triangle_corner), profile.degree)
}

// These four sum over the first `count` profiles.
pub spec fn nodes_before(profiles: [Profile], listed_count: Int, count: Int) -> Int {
  over_each(count, at => Int(at < listed_count or degree_at(profiles, at) > 0))
}

pub spec fn isolated_before(profiles: [Profile], listed_count: Int, count: Int) -> Int {
  over_each(count, at => Int(at < listed_count and degree_at(profiles, at) == 0))
}

pub spec fn degrees_before(profiles: [Profile], count: Int) -> Int {
  over_each(count, at => degree_at(profiles, at))
}

pub spec fn scores_before(profiles: [Profile], count: Int) -> Int {
  over_each(count, at => score_at(profiles, at))
}

// What a summary relies on: each link has two ends, no pair has two links, and the counts fit.
pub spec fn can_be_summed(
  profiles: [Profile],
  listed_count: Int,
  triangles: Int,
  wedges: Int,
) -> Bool {
  nodes = nodes_before(profiles, listed_count, profiles.size)
  degrees = degrees_before(profiles, profiles.size)
  degrees % 2 == 0
    and degrees <= nodes * (nodes - 1)
    and 0 <= triangles <= 1 << 96
    and 0 <= wedges <= 1 << 96
}

// Whether `summed` is the network without the nodes that are neither listed nor linked.
pub spec fn is_summed_part_of(
  summed: Network,
  network: Network,
  numbers: [u32],
  listed_count: Int,
) -> Bool {
  has_same_links(summed, network, numbers) and every node in 0..network.size() {
    lists(numbers, node) == (node < listed_count or network.degree(node) > 0)
  }
}

// Whether the sums over the profiles are those that define the network's summary.
pub spec fn are_sums_of(profiles: [Profile], listed_count: Int, network: Network) -> Bool {
  nodes_before(profiles, listed_count, profiles.size) == network.size()
    and isolated_before(profiles, listed_count, profiles.size) == isolated_count(network)
    and degrees_before(profiles, profiles.size) == 2 * link_count(network)
    and scores_before(profiles, profiles.size) == score_total(network)
}

pub proof fn profiles_give_the_sums(
  profiles: [Profile],
  listed_count: Int,
  network: Network,
  summed: Network,
  numbers: [u32],
) {
  spec n = summed.size()
  spec m = profiles.size

  require m == network.size(), every node in 0..m { is_profile_of(profiles[node], network, node) }
  require is_summed_part_of(summed, network, numbers, listed_count)

  claim are_sums_of(profiles, listed_count, summed)
  claim every shape: Shape { network.count(shape) == summed.count(shape) } by {
    renaming_keeps_count(summed, network, numbers, shape)
  }

  claim can_be_summed(profiles, listed_count, network.count(:triangle), network.count(:wedge))

  prove every node in 0..n {
    degree_at(profiles, renamed(numbers, node)) == summed.degree(node)
      and score_at(profiles, renamed(numbers, node))
        == score_of(summed.tally(node, :triangle_corner), summed.degree(node))
  } by {
    renaming_keeps_degree(summed, network, numbers, node)
    renaming_keeps_tally(summed, network, numbers, node, :triangle_corner)
  }

  each_renamed(n, m, numbers, at => Int(at < listed_count or degree_at(profiles, at) > 0), _ => 1)
  prove every count in 0..=n { over_each(count, _ => 1) == count }
  each_renamed(
    n,
    m,
    numbers,
    at => Int(at < listed_count and degree_at(profiles, at) == 0),
    node => Int(summed.degree(node) == 0),
  )
  each_renamed(n, m, numbers, at => degree_at(profiles, at), node => summed.degree(node))
  each_renamed(
    n,
    m,
    numbers,
    at => score_at(profiles, at),
    node => score_of(summed.tally(node, :triangle_corner), summed.degree(node)),
  )
  each_link_has_two_ends(summed)

  // Transitivity reads both of these counts.
  count_of_three_fits(network, :triangle)
  count_of_three_fits(network, :wedge)
}

proof fn each_link_has_two_ends(network: Network) {
  spec n = network.size()

  claim over_each(n, node => network.degree(node)) == 2 * link_count(network)
  claim 2 * link_count(network) <= n * (n - 1)

  pairs_by_member(
    n,
    (a, b) => Int(network.links(a, b)),
    node => network.degree(node),
    (a, b) => 2 * Int(network.links(a, b)),
  )
  pairs_scale(n, (a, b) => 2 * Int(network.links(a, b)), 2, (a, b) => Int(network.links(a, b)))
  pairs_within(n, (a, b) => Int(network.links(a, b)))
}

proof fn count_of_three_fits(network: Network, shape: Shape) {
  require shape.size == 3

  claim 0 <= network.count(shape) <= 1 << 96

  few_triples(network.size(), (a, b, c) => Int(network.shape_of_triple(a, b, c) == shape))
}

// A summary leaves out just the names that are only in self-loops.
pub proof fn listed_or_linked_nodes_are_summed<Name: Key + Copy>(
  edges: [(Name, Name)],
  nodes: [Name],
) {
  spec names = node_names(edges, nodes)
  spec kept = listed_or_linked_names(edges, nodes)

  require names.size <= u32.max_value()

  claim kept.size <= names.size and every name in kept { names.has(name) }
  claim is_summed_part_of(
    network_of(kept, edges),
    network_of(names, edges),
    positions_in(names, kept),
    without_repeats(nodes).size,
  )

  pigeonhole(kept, name => name, names)
  (network, numbers) = (network_of(names, edges), positions_in(names, kept))
  linked_nodes_are_enough(network_of(kept, edges), names, edges, kept)
  listed_names_come_first(edges, nodes)
  prove every node in 0..names.size { lists(numbers, node) == kept.has(names[node]) }
  prove every node in 0..names.size {
    (node < without_repeats(nodes).size) == nodes.has(names[node])
  }

  prove every node in 0..names.size {
    kept.has(names[node]) == (nodes.has(names[node]) or network.degree(node) > 0)
  } by {
    degree_shows_an_edge(names, edges, node)
  }
}

// The order of a network's nodes doesn't change its summary.
pub proof fn order_keeps_summary(found: Summary, before: Network, after: Network, numbers: [u32]) {
  spec n = before.size()

  require after.size() == n, has_same_links(before, after, numbers), is_summary_of(found, after)

  claim is_summary_of(found, before)

  prove every node in 0..n {
    after.degree(renamed(numbers, node)) == before.degree(node)
      and after.tally(renamed(numbers, node), :triangle_corner)
        == before.tally(node, :triangle_corner)
  } by {
    renaming_keeps_degree(before, after, numbers, node)
    renaming_keeps_tally(before, after, numbers, node, :triangle_corner)
  }

  renumbering_has_each_number(numbers, n)
  each_renamed(n, n, numbers, node => after.degree(node), node => before.degree(node))
  each_renamed(
    n,
    n,
    numbers,
    node => Int(after.degree(node) == 0),
    node => Int(before.degree(node) == 0),
  )
  each_renamed(
    n,
    n,
    numbers,
    node => score_of(after.tally(node, :triangle_corner), after.degree(node)),
    node => score_of(before.tally(node, :triangle_corner), before.degree(node)),
  )
  each_link_has_two_ends(before)
  each_link_has_two_ends(after)

  // Transitivity reads both of these counts.
  renaming_keeps_count(before, after, numbers, :triangle)
  renaming_keeps_count(before, after, numbers, :wedge)
}
