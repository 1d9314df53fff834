// A comparison counts each shuffle by its nodes' numbers. A caller who fetches that shuffle, and
// counts it under its names, gets the same counts.

import ../census { count_shapes, count_triads, shuffle_arrows, shuffle_edges }
import ../counting/links { Edge, are_below }
import ../definition/fetched { fetch_shapes, fetch_triads, lists_shapes, lists_triads }
import ../definition/names { listed_or_linked_names, node_names }
import ../definition/network { Network, network_of }
import ../definition/shuffles { has_same_degrees, is_simple, linked_names }
import ../patterns { Triad }
import ../shapes { Shape }
import ../shuffling/comparing {
  Population, are_shapes_of_shuffle, are_triads_of_shuffle, shapes_in, triads_in,
}
import ../shuffling/mixing { shuffled }
import ../shuffling/start { Start, start_of }
import ./degrees {
  degree_shows_an_edge, has_arrows_of, pairs_links_of, same_ties_give_same_degrees,
}
import ./numbered { numbered_network }
import ./ranks { order_of_nodes_is_ignored }
import ./renaming { linked_nodes_are_enough, positions_in, renaming_keeps_count }

// Whether these are the nodes that have links, in any order.
spec fn are_linked_nodes(names: [Int], edges: [(Int, Int)]) -> Bool {
  names.size <= u32.max_value()
    and names.all_distinct(name => name)
    and every name: Int { names.has(name) == linked_names(edges).has(name) }
}

pub proof fn real_shapes_are_counted(
  edges: [(Int, Int)],
  nodes: [Int],
  start: Start<Int>,
  counts: [i128],
) {
  require start_of(edges, false) returns made and identical(made, start)
  require count_shapes(edges, nodes) returns found and lists_shapes(counts, found)

  claim counts == shapes_in(start.linked_count(), start.arrows)

  numbering_keeps_shapes(start.network(), start.names, edges, nodes)
}

pub proof fn fetched_shapes_are_counted(
  edges: [(Int, Int)],
  nodes: [Int],
  seed: Int,
  number: Int,
  start: Start<Int>,
  counts: [i128],
  used: [i128],
) {
  spec n = start.linked_count()

  require start_of(edges, false) returns made and identical(made, start)
  require fetch_shapes(edges, nodes, seed, number) is some(fetched) and fetched == counts
  require are_shapes_of_shuffle(used, n, start.arrows, seed, number)

  claim counts == used

  if shuffle_edges(edges, seed, number, nodes) returns shuffle {
    mixed = shuffled(n, start.arrows, seed, number)
    shuffle_links_the_same_nodes(edges, shuffle)
    prove pairs_links_of(numbered_network(n, mixed), network_of(start.names, shuffle))
    numbering_keeps_shapes(numbered_network(n, mixed), start.names, shuffle, nodes)
  }
}

spec fn is_population_of(population: Population, arrows: [(Int, Int)], nodes: [Int]) -> Bool {
  population.linked == linked_names(arrows).size
    and population.total == listed_or_linked_names(arrows, nodes).size
}

pub proof fn real_triads_are_counted(
  arrows: [(Int, Int)],
  nodes: [Int],
  start: Start<Int>,
  population: Population,
  counts: [i128],
) {
  require start_of(arrows, true) returns made and identical(made, start)
  require is_population_of(population, arrows, nodes)
  require count_triads(arrows, nodes) returns found and lists_triads(counts, found)

  claim counts == triads_in(population, start.arrows)

  numbering_keeps_patterns(start.arrows, start.names, arrows, nodes, population.total)
}

pub proof fn fetched_triads_are_counted(
  arrows: [(Int, Int)],
  nodes: [Int],
  seed: Int,
  number: Int,
  start: Start<Int>,
  population: Population,
  counts: [i128],
  used: [i128],
) {
  spec n = start.linked_count()

  require start_of(arrows, true) returns made and identical(made, start)
  require is_population_of(population, arrows, nodes)
  require fetch_triads(arrows, nodes, seed, number) is some(fetched) and fetched == counts
  require are_triads_of_shuffle(used, population, start.arrows, seed, number)

  claim counts == used

  if shuffle_arrows(arrows, seed, number, nodes) returns shuffle {
    mixed = shuffled(n, start.arrows, seed, number)
    same_ties_give_same_degrees(network_of(start.names, shuffle), network_of(start.names, arrows))
    shuffle_links_the_same_nodes(arrows, shuffle)
    same_linked_nodes_give_as_many(arrows, shuffle, nodes)
    prove has_arrows_of(numbered_network(n, mixed), network_of(start.names, shuffle))
    numbering_keeps_patterns(mixed, start.names, shuffle, nodes, population.total)
    same_triad_counts(counts, used)
  }
}

proof fn same_triad_counts(first: [i128], second: [i128]) {
  require first.size == Triad.all.size and second.size == Triad.all.size
  require every triad: Triad { first[Int(triad)] == second[Int(triad)] }

  claim first == second
}

proof fn numbering_keeps_shapes(
  numbered: Network,
  names: [Int],
  edges: [(Int, Int)],
  nodes: [Int],
) {
  spec all = node_names(edges, nodes)

  require all.size <= u32.max_value() and are_linked_nodes(names, edges)
  require pairs_links_of(numbered, network_of(names, edges))

  claim every shape: Shape { numbered.count(shape) == network_of(all, edges).count(shape) }

  linked_nodes_are_enough(numbered, all, edges, names)
  prove every shape: Shape { numbered.count(shape) == network_of(all, edges).count(shape) } by {
    renaming_keeps_count(numbered, network_of(all, edges), positions_in(all, names), shape)
  }
}

// The nodes that have no arrows take the last numbers.
proof fn numbering_keeps_patterns(
  numbered: [Edge],
  names: [Int],
  arrows: [(Int, Int)],
  nodes: [Int],
  node_count: u32,
) {
  spec all = listed_or_linked_names(arrows, nodes)

  require all.size == node_count
    and are_linked_nodes(names, arrows)
    and are_below(numbered, names.size)
  require has_arrows_of(numbered_network(names.size, numbered), network_of(names, arrows))

  claim every triad: Triad {
    numbered_network(node_count, numbered).count_pattern(triad)
      == network_of(all, arrows).count_pattern(triad)
  }

  whole = numbered_network(node_count, numbered)
  listed = names + all.filter(name => not names.has(name))
  prove every name in names { linked_names(arrows).has(name) and all.has(name) }
  same_members(listed, all)
  prove every (a, b) in arrows {
    a == b or linked_names(arrows).has(a) and linked_names(arrows).has(b)
  }

  prove every a in 0..listed.size, b in 0..listed.size {
    whole.has_arrow(a, b) == (a != b and arrows.has((listed[a], listed[b])))
  }

  prove every triad: Triad {
    whole.count_pattern(triad) == network_of(all, arrows).count_pattern(triad)
  } by {
    order_of_nodes_is_ignored(whole, all, arrows, listed, triad)
  }
}

proof fn same_members(first: [Int], second: [Int]) {
  require first.all_distinct(name => name), second.all_distinct(name => name)
  require every name in first { second.has(name) }
  require every name in second { first.has(name) }

  claim is_permutation(first, second)
}

// A node that has a link still has one in a shuffle.
proof fn shuffle_links_the_same_nodes(edges: [(Int, Int)], shuffle: [(Int, Int)]) {
  spec names = linked_names(edges)

  require names.size <= u32.max_value() and is_simple(shuffle, names)
  require has_same_degrees(network_of(names, shuffle), network_of(names, edges))

  claim are_linked_nodes(names, shuffle)

  prove every node, name in names { linked_names(shuffle).has(name) } by {
    degree_shows_an_edge(names, edges, node)
  }
}

proof fn same_linked_nodes_give_as_many(edges: [(Int, Int)], shuffle: [(Int, Int)], nodes: [Int]) {
  require are_linked_nodes(linked_names(edges), shuffle)

  claim listed_or_linked_names(shuffle, nodes).size == listed_or_linked_names(edges, nodes).size

  same_members(listed_or_linked_names(shuffle, nodes), listed_or_linked_names(edges, nodes))
}
