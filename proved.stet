// The package's laws, beyond what each call claims in census.stet. First come those that tie the
// definition to the shapes, patterns and summaries in README.md, then what doesn't change a census,
// and last those about comparisons. Nothing imports this file.

import ./census
import ./definition/fetched { fetch_shapes, fetch_triads, lists_shapes, lists_triads }
import ./definition/names {
  are_edges_renamed, are_renamed, is_one_to_one, listed_or_linked_names, node_names,
}
import ./definition/network { Network, network_of }
import ./definition/shuffles { linked_names }
import ./definition/summaries { is_summary_of }
import ./figures { compare_counts }
import ./patterns { Tie, Triad, tie_with, triad_of }
import ./proofs/fetching {
  fetched_shapes_are_counted, fetched_triads_are_counted, real_shapes_are_counted,
  real_triads_are_counted,
}
import ./proofs/name_types  // This has its calls proved along with the laws.
import ./proofs/naming { idle_edge_names_no_node, linked_nodes_are_no_more, renaming_keeps_order }
import ./proofs/ranks { order_of_nodes_is_ignored }
import ./proofs/renaming {
  linked_nodes_are_enough, positions_in, renaming_keeps_count, renaming_keeps_degree,
  renaming_keeps_tally,
}
import ./proofs/starts { same_arrows_are_listed_alike }
import ./proofs/summarizing { listed_or_linked_nodes_are_summed, order_keeps_summary }
import ./proofs/unconnected { patterns_add_up }
import ./shapes { Profile, Role, Shape }
import ./shuffling/comparing { Population, shapes_by_shuffle, triads_by_shuffle }
import ./shuffling/start { start_of }

// ---- 1. Shapes and roles ----

// The links in one drawing of each role's shape, in which the node 0 has that role.
table role_drawing(role: Role) -> List<(Int, Int)> {
  :wedge_end       => [(0, 1), (1, 2)]
  :wedge_center    => [(0, 1), (0, 2)]
  :triangle_corner => [(0, 1), (0, 2), (1, 2)]
  :path_end        => [(0, 1), (1, 2), (2, 3)]
  :path_middle     => [(0, 1), (0, 2), (2, 3)]
  :star_leaf       => [(0, 1), (1, 2), (1, 3)]
  :star_hub        => [(0, 1), (0, 2), (0, 3)]
  :square_corner   => [(0, 1), (0, 3), (1, 2), (2, 3)]
  :paw_tail        => [(0, 1), (1, 2), (1, 3), (2, 3)]
  :paw_corner      => [(0, 1), (0, 2), (1, 2), (2, 3)]
  :paw_hub         => [(0, 1), (0, 2), (0, 3), (1, 2)]
  :diamond_tip     => [(0, 1), (0, 3), (1, 2), (1, 3), (2, 3)]
  :diamond_spine   => [(0, 1), (0, 2), (0, 3), (1, 2), (2, 3)]
  :clique_member   => [(0, 1), (0, 2), (0, 3), (1, 2), (1, 3), (2, 3)]
}

spec fn are_three_as_drawn(network: Network, role: Role, a: Int, b: Int, c: Int) -> Bool {
  drawn = role_drawing(role)
  network.links(a, b) == drawn.has((0, 1))
    and network.links(a, c) == drawn.has((0, 2))
    and network.links(b, c) == drawn.has((1, 2))
}

spec fn are_four_as_drawn(network: Network, role: Role, a: Int, b: Int, c: Int, d: Int) -> Bool {
  drawn = role_drawing(role)
  are_three_as_drawn(network, role, a, b, c)
    and network.links(a, d) == drawn.has((0, 3))
    and network.links(b, d) == drawn.has((1, 3))
    and network.links(c, d) == drawn.has((2, 3))
}

// The definition tells shapes and roles apart by degrees. That gives a node a role exactly when,
// with the others in some order, the links are those of its drawing.
pub proof fn the_role_among_three_is_the_one_drawn(
  network: Network,
  role: Role,
  a: Int,
  b: Int,
  c: Int,
) {
  require a != b, a != c, b != c

  claim (network.role_in_triple(a, b, c) == role)
    == (role.shape.size == 3
      and (are_three_as_drawn(network, role, a, b, c)
        or are_three_as_drawn(network, role, a, c, b)))
}

pub proof fn the_role_among_four_is_the_one_drawn(
  network: Network,
  role: Role,
  a: Int,
  b: Int,
  c: Int,
  d: Int,
) {
  require a != b, a != c, a != d, b != c, b != d, c != d

  claim (network.role_in_quadruple(a, b, c, d) == role)
    == (role.shape.size == 4
      and (are_four_as_drawn(network, role, a, b, c, d)
        or are_four_as_drawn(network, role, a, b, d, c)
        or are_four_as_drawn(network, role, a, c, b, d)
        or are_four_as_drawn(network, role, a, c, d, b)
        or are_four_as_drawn(network, role, a, d, b, c)
        or are_four_as_drawn(network, role, a, d, c, b)))
}

// A set has a shape exactly when it's connected, which is when no way of splitting it in two leaves
// the parts unlinked.
pub proof fn just_the_connected_sets_have_shapes(network: Network, a: Int, b: Int, c: Int, d: Int) {
  spec ab = network.links(a, b)
  spec ac = network.links(a, c)
  spec ad = network.links(a, d)
  spec bc = network.links(b, c)
  spec bd = network.links(b, d)
  spec cd = network.links(c, d)

  require a != b, a != c, a != d, b != c, b != d, c != d

  claim (network.shape_of_triple(a, b, c) is not none) == ((ab or ac) and (ab or bc) and (ac or bc))
  claim (network.shape_of_quadruple(a, b, c, d) is not none)
    == ((ab or ac or ad)
      and (ab or bc or bd)
      and (ac or bc or cd)
      and (ad or bd or cd)
      and (ac or ad or bc or bd)
      and (ab or ad or bc or cd)
      and (ab or ac or bd or cd))
}

// ---- 2. Directed patterns ----

// Each tie is the one that has those arrows.
claim every out: Bool, back: Bool {
  tie_with(out, back).has_arrow_out == out and tie_with(out, back).has_arrow_in == back
}

// The ties from a to b, a to c and b to c in one drawing of each pattern.
table drawing(triad: Triad) -> (Tie, Tie, Tie) {
  :empty           => (:apart, :apart, :apart)
  :lone_arrow      => (:outgoing, :apart, :apart)
  :lone_mutual     => (:mutual, :apart, :apart)
  :fan_out         => (:incoming, :apart, :outgoing)
  :fan_in          => (:outgoing, :apart, :incoming)
  :chain           => (:outgoing, :apart, :outgoing)
  :mutual_in       => (:mutual, :apart, :incoming)
  :mutual_out      => (:mutual, :apart, :outgoing)
  :feed_forward    => (:outgoing, :outgoing, :outgoing)
  :cycle           => (:outgoing, :incoming, :outgoing)
  :double_mutual   => (:mutual, :apart, :mutual)
  :closed_fan_out  => (:incoming, :mutual, :outgoing)
  :closed_fan_in   => (:outgoing, :mutual, :incoming)
  :closed_chain    => (:outgoing, :mutual, :outgoing)
  :almost_complete => (:mutual, :outgoing, :mutual)
  :complete        => (:mutual, :mutual, :mutual)
}

// Three nodes get a pattern exactly when, in some order, they match its drawing.
pub proof fn the_pattern_is_the_one_drawn(ab: Tie, ac: Tie, bc: Tie, triad: Triad) {
  spec ba = ab.reversed()
  spec ca = ac.reversed()
  spec cb = bc.reversed()
  spec drawn = drawing(triad)

  claim (triad_of(ab, ac, bc) == triad)
    == (drawn == (ab, ac, bc)
      or drawn == (ac, ab, cb)
      or drawn == (ba, bc, ac)
      or drawn == (bc, ba, ca)
      or drawn == (ca, cb, ab)
      or drawn == (cb, ca, ba))
}

// No set of three nodes is lost or counted twice in a directed graph.
pub proof fn pattern_counts_add_up(arrows: [(Int, Int)], nodes: [Int]) {
  spec n = listed_or_linked_names(arrows, nodes).size

  claim if census.count_triads(arrows, nodes) returns found {
    Triad.all.all(triad => found.count(triad) >= 0)
      and 6 * Triad.all.sum(triad => found.count(triad)) == n * (n - 1) * (n - 2)
  }

  if n <= u32.max_value() {
    patterns_add_up(network_of(listed_or_linked_names(arrows, nodes), arrows))
  }
}

// ---- 3. Summaries ----

// A summary is that of the nodes that are listed or linked, as in a directed census.
pub proof fn a_summary_is_as_defined(edges: [(Int, Int)], nodes: [Int]) {
  spec names = listed_or_linked_names(edges, nodes)

  claim if census.count_shapes(edges, nodes) returns found {
    is_summary_of(found.summary(), network_of(names, edges))
  }

  if node_names(edges, nodes).size <= u32.max_value() {
    listed_or_linked_nodes_are_summed(edges, nodes)
  }
}

// ---- 4. What doesn't change a census or a summary ----

// Whether the list has different nodes of a graph, and among them all that have an edge to another.
spec fn has_linked_nodes<Name: Key + Copy>(
  listed: [Name],
  edges: [(Name, Name)],
  nodes: [Name],
) -> Bool {
  listed.all_distinct(name => name)
    and (every name in listed { node_names(edges, nodes).has(name) })
    and every (a, b) in edges { a == b or listed.has(a) and listed.has(b) }
}

spec fn joins<Name: Key + Copy>(edges: [(Name, Name)], a: Name, b: Name) -> Bool {
  edges.has((a, b)) or edges.has((b, a))
}

spec fn are_alike(first: Profile?, second: Profile?) -> Bool {
  first is some(a)
    and second is some(b)
    and a.degree == b.degree
    and every role: Role { a.tally(role) == b.tally(role) }
}

// Two graphs have the same counts and profiles if they join the same pairs of different nodes,
// where `names[i]` in the first is `new_names[i]` in the second. So their edges may differ in
// order, direction, repeats and self-loops, even on nodes that only one of them has.
pub proof fn only_the_links_matter(
  edges: [(Int, Int)],
  nodes: [Int],
  names: [Int],
  new_edges: [(Text, Text)],
  new_nodes: [Text],
  new_names: [Text],
) {
  require names.size == new_names.size and names.size <= u32.max_value()
  require has_linked_nodes(names, edges, nodes), has_linked_nodes(new_names, new_edges, new_nodes)
  require every a in 0..names.size, b in 0..a {
    joins(edges, names[a], names[b]) == joins(new_edges, new_names[a], new_names[b])
  }

  claim if census.count_shapes(edges, nodes) returns before
      and census.count_shapes(new_edges, new_nodes) returns after {
    (every shape: Shape { before.count(shape) == after.count(shape) })
      and every at in 0..names.size {
        are_alike(before.profiles.get(names[at]), after.profiles.get(new_names[at]))
      }
  }

  (all, new_all) = (node_names(edges, nodes), node_names(new_edges, new_nodes))
  if all.size <= u32.max_value() and new_all.size <= u32.max_value() {
    common = network_of(names, edges)
    (network, numbers) = (network_of(all, edges), positions_in(all, names))
    (new_network, new_numbers) = (network_of(new_all, new_edges), positions_in(new_all, new_names))
    linked_nodes_are_enough(common, all, edges, names)
    linked_nodes_are_enough(common, new_all, new_edges, new_names)
    prove every shape: Shape { network.count(shape) == new_network.count(shape) } by {
      renaming_keeps_count(common, network, numbers, shape)
      renaming_keeps_count(common, new_network, new_numbers, shape)
    }

    prove every at in 0..names.size {
      network.degree(numbers[at]) == new_network.degree(new_numbers[at])
    } by {
      renaming_keeps_degree(common, network, numbers, at)
      renaming_keeps_degree(common, new_network, new_numbers, at)
    }

    prove every at in 0..names.size, role: Role {
      network.tally(numbers[at], role) == new_network.tally(new_numbers[at], role)
    } by {
      renaming_keeps_tally(common, network, numbers, at, role)
      renaming_keeps_tally(common, new_network, new_numbers, at, role)
    }

    prove if census.count_shapes(edges, nodes) returns before {
      every at in 0..names.size {
        before.profiles.get(names[at]) == before.profiles.value_at(numbers[at])
      }
    }

    prove if census.count_shapes(new_edges, new_nodes) returns after {
      every at in 0..names.size {
        after.profiles.get(new_names[at]) == after.profiles.value_at(new_numbers[at])
      }
    }
  }
}

// The same for two directed graphs. Here `names` and `new_names` have all of their nodes, which
// leaves out any name that's only in self-loops.
pub proof fn only_the_arrows_matter(
  arrows: [(Int, Int)],
  nodes: [Int],
  names: [Int],
  new_arrows: [(Text, Text)],
  new_nodes: [Text],
  new_names: [Text],
) {
  require names.size == new_names.size and names.size <= u32.max_value()
  require is_permutation(names, listed_or_linked_names(arrows, nodes)),
    is_permutation(new_names, listed_or_linked_names(new_arrows, new_nodes))
  require every a in 0..names.size, b in 0..names.size {
    a == b or arrows.has((names[a], names[b])) == new_arrows.has((new_names[a], new_names[b]))
  }

  claim if census.count_triads(arrows, nodes) returns before
      and census.count_triads(new_arrows, new_nodes) returns after {
    every triad: Triad { before.count(triad) == after.count(triad) }
  }

  common = network_of(names, arrows)
  prove every triad: Triad {
    network_of(listed_or_linked_names(arrows, nodes), arrows).count_pattern(triad)
      == network_of(listed_or_linked_names(new_arrows, new_nodes), new_arrows).count_pattern(triad)
  } by {
    order_of_nodes_is_ignored(common, listed_or_linked_names(arrows, nodes), arrows, names, triad)
    order_of_nodes_is_ignored(
      common,
      listed_or_linked_names(new_arrows, new_nodes),
      new_arrows,
      new_names,
      triad,
    )
  }
}

// Two graphs have the same summary, to the last digit, if they have the same nodes and join the
// same pairs of them. So their edges may differ in order, direction, repeats and self-loops, even
// on names that only one of them has.
pub proof fn only_the_nodes_and_links_are_summed_up(
  edges: [(Int, Int)],
  nodes: [Int],
  names: [Int],
  new_edges: [(Text, Text)],
  new_nodes: [Text],
  new_names: [Text],
) {
  spec all = listed_or_linked_names(edges, nodes)
  spec new_all = listed_or_linked_names(new_edges, new_nodes)

  require names.size == new_names.size and names.size <= u32.max_value()
  require is_permutation(names, all), is_permutation(new_names, new_all)
  require every a in 0..names.size, b in 0..a {
    joins(edges, names[a], names[b]) == joins(new_edges, new_names[a], new_names[b])
  }

  claim if census.count_shapes(edges, nodes) returns before
      and census.count_shapes(new_edges, new_nodes) returns after {
    identical(before.summary(), after.summary())
  }

  common = network_of(names, edges)
  permutation_distinct(names, all, name => name)
  permutation_distinct(new_names, new_all, name => name)
  linked_nodes_are_enough(common, all, edges, names)
  linked_nodes_are_enough(common, new_all, new_edges, new_names)
  if census.count_shapes(edges, nodes) returns before
      and census.count_shapes(new_edges, new_nodes) returns after {
    order_keeps_summary(before.summary(), common, network_of(all, edges), positions_in(all, names))
    order_keeps_summary(
      after.summary(),
      common,
      network_of(new_all, new_edges),
      positions_in(new_all, new_names),
    )
  }
}

// ---- 5. Comparisons ----

// A comparison has the figures of the counts that a caller gets by fetching each of its shuffles.
pub proof fn shapes_are_compared_with_the_fetched_shuffles(
  edges: [(Int, Int)],
  nodes: [Int],
  seed: Int,
  real: [i128],
  counts: [List<i128>],
) {
  require counts.size >= 2
  require census.count_shapes(edges, nodes) returns found and lists_shapes(real, found)
  require every number in 0..counts.size {
    fetch_shapes(edges, nodes, seed, number) is some(fetched) and fetched == counts[number]
  }

  claim if census.compare_shapes(edges, seed, counts.size, nodes) returns compared {
    every shape: Shape {
      identical(
        compared.figures(shape),
        compare_counts(real, counts, Shape.all.map(_ => true))[Int(shape)],
      )
    }
  }

  if census.compare_shapes(edges, seed, counts.size, nodes) returns _
      and start_of(edges, false) returns start {
    n = start.linked_count()
    real_shapes_are_counted(edges, nodes, start, real)
    if shapes_by_shuffle(n, start.arrows, seed, counts.size) returns used {
      prove every number in 0..counts.size { counts[number] == used[number] } by {
        fetched_shapes_are_counted(edges, nodes, seed, number, start, counts[number], used[number])
      }

      // So the comparison works from these very counts.
      prove identical(counts, used)
    }
  }
}

pub proof fn triads_are_compared_with_the_fetched_shuffles(
  arrows: [(Int, Int)],
  nodes: [Int],
  seed: Int,
  real: [i128],
  counts: [List<i128>],
) {
  spec is_connected = Triad.all.map(triad => triad.is_connected())

  require counts.size >= 2
  require census.count_triads(arrows, nodes) returns found and lists_triads(real, found)
  require every number in 0..counts.size {
    fetch_triads(arrows, nodes, seed, number) is some(fetched) and fetched == counts[number]
  }

  claim if census.compare_triads(arrows, seed, counts.size, nodes) returns compared {
    every triad: Triad {
      identical(compared.figures(triad), compare_counts(real, counts, is_connected)[Int(triad)])
    }
  }

  if census.compare_triads(arrows, seed, counts.size, nodes) returns _
      and start_of(arrows, true) returns start {
    linked_nodes_are_no_more(arrows, nodes, false)
    total = u32(listed_or_linked_names(arrows, nodes).size)
    population = Population { linked: start.linked_count(), total }
    real_triads_are_counted(arrows, nodes, start, population, real)
    if triads_by_shuffle(population, start.arrows, seed, counts.size) returns used {
      prove every number in 0..counts.size { counts[number] == used[number] } by {
        fetched_triads_are_counted(
          arrows,
          nodes,
          seed,
          number,
          start,
          population,
          counts[number],
          used[number],
        )
      }

      // So the comparison works from these very counts.
      prove identical(counts, used)
    }
  }
}

// ---- 6. What doesn't change a comparison ----

// For one seed, giving the nodes other names changes no figure of either comparison.
pub proof fn renaming_changes_no_figure(
  edges: [(Int, Int)],
  nodes: [Int],
  new_edges: [(Text, Text)],
  new_nodes: [Text],
  new_names: Map<Int, Text>,
  seed: Int,
  shuffles: Int,
) {
  require is_one_to_one(new_names),
    are_edges_renamed(edges, new_edges, new_names),
    are_renamed(nodes, new_nodes, new_names)

  claim if census.compare_shapes(edges, seed, shuffles, nodes) returns before
      and census.compare_shapes(new_edges, seed, shuffles, new_nodes) returns after {
    identical(before, after)
  }

  claim if census.compare_triads(edges, seed, shuffles, nodes) returns before
      and census.compare_triads(new_edges, seed, shuffles, new_nodes) returns after {
    identical(before, after)
  }

  renaming_keeps_order(edges, [], new_edges, [], new_names)
  renaming_keeps_order(edges, nodes, new_edges, new_nodes, new_names)
  (names, renamed) = (linked_names(edges), linked_names(new_edges))
  prove every a in 0..names.size, b in 0..names.size {
    edges.has((names[a], names[b])) == new_edges.has((renamed[a], renamed[b]))
  }

  if start_of(edges, false) returns first and start_of(new_edges, false) returns second {
    same_arrows_are_listed_alike(first, second)
  }

  if start_of(edges, true) returns first and start_of(new_edges, true) returns second {
    same_arrows_are_listed_alike(first, second)
  }
}

// A self-loop anywhere changes no figure, and nor does a repeat of an earlier edge, either way
// round.
pub proof fn idle_edges_change_no_figure(
  edges: [(Int, Int)],
  nodes: [Int],
  longer: [(Int, Int)],
  at: Int,
  edge: (Int, Int),
  seed: Int,
  shuffles: Int,
) {
  require 0 <= at <= edges.size and longer == edges[..at] + [edge] + edges[at..]
  require edge.0 == edge.1 or joins(edges[..at], edge.0, edge.1)

  claim if census.compare_shapes(edges, seed, shuffles, nodes) returns before
      and census.compare_shapes(longer, seed, shuffles, nodes) returns after {
    identical(before, after)
  }

  idle_edge_names_no_node(edges, [], at, edge)
  if start_of(edges, false) returns first and start_of(longer, false) returns second {
    same_arrows_are_listed_alike(first, second)
  }
}

// The same for a directed graph, where a repeat has to go the same way.
pub proof fn idle_arrows_change_no_figure(
  arrows: [(Int, Int)],
  nodes: [Int],
  longer: [(Int, Int)],
  at: Int,
  arrow: (Int, Int),
  seed: Int,
  shuffles: Int,
) {
  require 0 <= at <= arrows.size and longer == arrows[..at] + [arrow] + arrows[at..]
  require arrow.0 == arrow.1 or arrows[..at].has(arrow)

  claim if census.compare_triads(arrows, seed, shuffles, nodes) returns before
      and census.compare_triads(longer, seed, shuffles, nodes) returns after {
    identical(before, after)
  }

  idle_edge_names_no_node(arrows, [], at, arrow)
  idle_edge_names_no_node(arrows, nodes, at, arrow)
  if start_of(arrows, true) returns first and start_of(longer, true) returns second {
    same_arrows_are_listed_alike(first, second)
  }
}
