// Why the three patterns that aren't connected follow from the rest.

import ../definition/network { Network, pattern_of }
import ../definition/sums { over_each, over_pairs, over_triples }
import ../patterns { Tie, Triad }
import ./bounds { few_triples, most_triples, small_triples }
import ./link_sums { is_partial_sum }
import ./neighbors { links_before, neighbors_in, number_of_link }
import ./ranks { adds_isolated_nodes }
import ./summing {
  count_triples, pairs_by_member, pairs_end_at, triples_add, triples_end_at, triples_of_pairs,
  triples_scale,
}
import ./triples { are_ties }

// What's added up over all the sets of three nodes.
pub spec type Measure = sets | mutual_pairs | one_way_pairs

pub spec fn size_of(measure: Measure, triad: Triad) -> Int {
  match measure {
    :sets => 1
    :mutual_pairs => triad.mutual_pairs
    :one_way_pairs => triad.one_way_pairs
  }
}

// What the connected ones among the first `count` patterns have in all.
pub spec fn connected_before(network: Network, measure: Measure, count: Int) -> Int {
  opaque

  over_triples(
    network.size(),
    (a, b, c) => size_before(measure, count, network.pattern_of_triple(a, b, c)),
  )
}

spec fn size_before(measure: Measure, count: Int, pattern: Triad?) -> Int {
  if pattern is some(triad) and triad.is_connected() and Int(triad) < count {
    size_of(measure, triad)
  } else {
    0
  }
}

pub proof fn connected_grow(network: Network, measure: Measure, triad: Triad) {
  spec n = network.size()

  claim connected_before(network, measure, Int(triad) + 1)
    == connected_before(network, measure, Int(triad))
      + if triad.is_connected() {
        size_of(measure, triad) * network.count_pattern(triad)
      } else {
        0
      }

  claim is_partial_sum(connected_before(network, measure, Int(triad)))
    and 0 <= network.count_pattern(triad) <= most_triples

  count = Int(triad)
  next = count + 1
  triples_add(
    n,
    (a, b, c) => size_before(measure, next, network.pattern_of_triple(a, b, c)),
    (a, b, c) => size_before(measure, count, network.pattern_of_triple(a, b, c)),
    if triad.is_connected() { size_of(measure, triad) } else { 0 },
    (a, b, c) => Int(network.pattern_of_triple(a, b, c) == triad),
  )
  small_triples(n, (a, b, c) => size_before(measure, count, network.pattern_of_triple(a, b, c)))
  few_triples(n, (a, b, c) => Int(network.pattern_of_triple(a, b, c) == triad))
}

pub proof fn connected_at_ends(network: Network, measure: Measure) {
  claim connected_before(network, measure, 0) == 0
    and is_partial_sum(connected_before(network, measure, 16))

  (first, last) = (0, 16)
  triples_scale(
    network.size(),
    (a, b, c) => size_before(measure, first, network.pattern_of_triple(a, b, c)),
    0,
    (_, _, _) => 0,
  )
  small_triples(
    network.size(),
    (a, b, c) => size_before(measure, last, network.pattern_of_triple(a, b, c)),
  )
}

spec fn tie_size(measure: Measure, tie: Tie) -> Int {
  Int(if measure == :mutual_pairs { tie == :mutual } else { tie is :outgoing | :incoming })
}

// A link is in a set with each other node, and is alone in those that aren't connected.
pub proof fn links_are_alone_or_connected(
  linked: Network,
  network: Network,
  ties: [Tie],
  measure: Measure,
  lone: Triad,
) {
  spec n = network.size()
  spec mutual = ties.count(tie => tie is :mutual)

  require adds_isolated_nodes(linked, network),
    are_ties(ties, linked),
    measure == :mutual_pairs and lone == :lone_mutual
      or measure == :one_way_pairs and lone == :lone_arrow

  claim network.count_pattern(lone) + connected_before(network, measure, 16)
    == (n - 2) * if measure == :mutual_pairs { mutual } else { ties.size - mutual }

  count = 16
  prove every k in 0..=ties.size {
    over_each(k, link => Int((ties.get(link) == :mutual) == (measure == :mutual_pairs)))
      == if measure == :mutual_pairs {
        ties[..k].count(tie => tie is :mutual)
      } else {
        k - ties[..k].count(tie => tie is :mutual)
      }
  }

  links_by_number(
    linked,
    link => Int((ties.get(link) == :mutual) == (measure == :mutual_pairs)),
    (a, b) => tie_size(measure, network.tie(a, b)),
  )
  pairs_end_at(linked.size(), n, (a, b) => tie_size(measure, network.tie(a, b)))
  triples_of_pairs(
    n,
    (a, b, c) => tie_size(measure, network.tie(a, b))
      + tie_size(measure, network.tie(a, c))
      + tie_size(measure, network.tie(b, c)),
    (a, b) => tie_size(measure, network.tie(a, b)),
  )
  prove every x: Tie, y: Tie, z: Tie {
    tie_size(measure, x) + tie_size(measure, y) + tie_size(measure, z)
      == Int(pattern_of(x, y, z) == lone) + size_before(measure, count, pattern_of(x, y, z))
  }

  triples_add(
    n,
    (a, b, c) => tie_size(measure, network.tie(a, b))
      + tie_size(measure, network.tie(a, c))
      + tie_size(measure, network.tie(b, c)),
    (a, b, c) => Int(network.pattern_of_triple(a, b, c) == lone),
    1,
    (a, b, c) => size_before(measure, count, network.pattern_of_triple(a, b, c)),
  )
}

pub proof fn isolated_nodes_connect_nothing(linked: Network, whole: Network, triad: Triad) {
  require adds_isolated_nodes(linked, whole), triad.is_connected()

  claim whole.count_pattern(triad) == linked.count_pattern(triad)

  triples_end_at(
    linked.size(),
    whole.size(),
    (a, b, c) => Int(whole.pattern_of_triple(a, b, c) == triad),
  )
  triples_scale(
    linked.size(),
    (a, b, c) => Int(whole.pattern_of_triple(a, b, c) == triad),
    1,
    (a, b, c) => Int(linked.pattern_of_triple(a, b, c) == triad),
  )
}

pub proof fn every_set_has_a_pattern(network: Network) {
  spec n = network.size()

  claim 6 * (
    connected_before(network, :sets, 16) + network.count_pattern(:empty)
      + network.count_pattern(:lone_arrow) + network.count_pattern(:lone_mutual)
  ) == n * (n - 1) * (n - 2)

  (measure, count) = (Measure.sets, 16)
  (empty, arrow, mutual) = (Triad.empty, Triad.lone_arrow, Triad.lone_mutual)
  count_triples(n, (_, _, _) => 1)
  triples_add(
    n,
    (_, _, _) => 1,
    (a, b, c) => size_before(measure, count, network.pattern_of_triple(a, b, c)),
    1,
    (a, b, c) => Int(
      network.pattern_of_triple(a, b, c) is some(:empty | :lone_arrow | :lone_mutual)
    ),
  )
  triples_add(
    n,
    (a, b, c) => Int(
      network.pattern_of_triple(a, b, c) is some(:empty | :lone_arrow | :lone_mutual)
    ),
    (a, b, c) => Int(network.pattern_of_triple(a, b, c) == empty),
    1,
    (a, b, c) => Int(network.pattern_of_triple(a, b, c) is some(:lone_arrow | :lone_mutual)),
  )
  triples_add(
    n,
    (a, b, c) => Int(network.pattern_of_triple(a, b, c) is some(:lone_arrow | :lone_mutual)),
    (a, b, c) => Int(network.pattern_of_triple(a, b, c) == arrow),
    1,
    (a, b, c) => Int(network.pattern_of_triple(a, b, c) == mutual),
  )
}

pub proof fn patterns_add_up(network: Network) {
  spec n = network.size()

  claim every triad: Triad { network.count_pattern(triad) >= 0 }
  claim 6 * Triad.all.sum(triad => network.count_pattern(triad)) == n * (n - 1) * (n - 2)

  prove every triad: Triad { network.count_pattern(triad) >= 0 } by {
    connected_grow(network, :sets, triad)
  }

  connected_at_ends(network, :sets)
  prove every count in 0..=16 {
    connected_before(network, :sets, count)
      == Triad.all[..count].sum(triad => if triad.is_connected() {
        network.count_pattern(triad)
      } else {
        0
      })
  } by {
    if count > 0 { connected_grow(network, :sets, Triad.all[count - 1]) }
  }

  every_set_has_a_pattern(network)
}

// A sum over the links' numbers is one over the pairs of nodes.
proof fn links_by_number(
  network: Network,
  by_number: fn(Int) -> Int,
  by_ends: fn(Int, Int) -> Int,
) {
  spec n = network.size()

  require every high in 0..n, low in 0..high {
    by_ends(high, low)
      == if network.links(low, high) { by_number(number_of_link(network, low, high)) } else { 0 }
  }

  claim over_each(links_before(network, n), by_number) == over_pairs(n, by_ends)

  prove every count in 0..=n {
    over_each(links_before(network, count), by_number)
      == over_each(count, low => row_by_number(network, low, n, by_number))
  } by {
    if count > 0 { links_of_one_row(network, count - 1, n, by_number) }
  }

  pairs_by_member(
    n,
    (low, high) => term_by_number(network, low, high, by_number),
    low => row_by_number(network, low, n, by_number),
    by_ends,
  )
}

spec fn term_by_number(network: Network, low: Int, high: Int, by_number: fn(Int) -> Int) -> Int {
  if low < high and network.links(low, high) {
    by_number(number_of_link(network, low, high))
  } else {
    0
  }
}

spec fn row_by_number(network: Network, low: Int, count: Int, by_number: fn(Int) -> Int) -> Int {
  over_each(count, high => term_by_number(network, low, high, by_number))
}

proof fn links_of_one_row(network: Network, low: Int, count: Int, by_number: fn(Int) -> Int) {
  spec start = links_before(network, low)

  require low >= 0
  decreases count

  claim over_each(start + neighbors_in(network, low, low, count).size, by_number)
    == over_each(start, by_number) + row_by_number(network, low, count, by_number)

  if count > 0 { links_of_one_row(network, low, count - 1, by_number) }
}
