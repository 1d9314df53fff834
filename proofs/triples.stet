// Why wedges, triangles and links give the counts of the directed patterns.

import ../definition/network { Network, pattern_of }
import ../definition/sums { over_each, over_pairs, over_triples }
import ../patterns { Tie, Triad }
import ./bounds { few_triples, most_triples, small_triples }
import ./link_sums {
  is_partial_sum, over_links, over_links_at_most, over_no_or_all_links, over_one_more_link,
}
import ./neighbors { links_before, number_of_link }
import ./summing {
  each_scales, pairs_of_chosen, pairs_with, pairs_with_is, triples_add, triples_by_member,
  triples_scale,
}
import ./triangle_lists { Corners, is_triangle, triangles_by_set, triangles_from }

pub spec fn are_ties(ties: [Tie], network: Network) -> Bool {
  ties.size == links_before(network, network.size())
    and every high in 0..network.size(), low in 0..high {
      link = number_of_link(network, low, high)
      if network.links(low, high) { link < ties.size and ties[link] == network.tie(low, high) }
    }
}

// How many of a node's first `count` links have this tie.
pub spec fn ties_by(network: Network, node: Int, tie: Tie, count: Int) -> Int {
  over_links(network, node, count, other => Int(network.tie(node, other) == tie))
}

pub spec fn tie_count(network: Network, node: Int, tie: Tie) -> Int {
  opaque

  over_each(
    network.size(),
    other => Int(network.links(node, other) and network.tie(node, other) == tie),
  )
}

pub proof fn ties_at_ends(network: Network, node: Int, tie: Tie) {
  claim ties_by(network, node, tie, 0) == 0
  claim ties_by(network, node, tie, links_before(network, network.size()))
    == tie_count(network, node, tie)
  claim 0 <= tie_count(network, node, tie) <= network.size()

  over_no_or_all_links(network, node, other => Int(network.tie(node, other) == tie))
}

pub spec fn do_ties_grow(network: Network, node: Int, tie: Tie, low: Int, high: Int) -> Bool {
  link = number_of_link(network, low, high)
  added =
    node == low and tie == network.tie(low, high) or node == high and tie == network.tie(high, low)
  ties_by(network, node, tie, link + 1)
    == ties_by(network, node, tie, link) + Int(added)
    <= network.size()
}

pub proof fn ties_grow(network: Network, node: Int, tie: Tie, low: Int, high: Int) {
  require low < high, network.links(low, high)

  claim do_ties_grow(network, node, tie, low, high)

  over_one_more_link(network, node, low, high, other => Int(network.tie(node, other) == tie))
  over_links_at_most(
    network,
    node,
    number_of_link(network, low, high) + 1,
    other => Int(network.tie(node, other) == tie),
  )
  over_no_or_all_links(network, node, other => Int(network.tie(node, other) == tie))
  ties_at_ends(network, node, tie)
}

// The pairs of a node's links that have these two ties.
pub spec fn pairs_at(network: Network, node: Int, first: Tie, second: Tie) -> Int {
  count = tie_count(network, node, first)
  if first == second { count * (count - 1) / 2 } else { count * tie_count(network, node, second) }
}

pub spec fn pairs_below(network: Network, count: Int, first: Tie, second: Tie) -> Int {
  over_each(count, node => pairs_at(network, node, first, second))
}

spec fn has_ties(network: Network, first: Tie, second: Tie, node: Int, b: Int, c: Int) -> Int {
  to_b = network.tie(node, b)
  to_c = network.tie(node, c)
  Int(
    network.links(node, b)
      and network.links(node, c)
      and (to_b == first and to_c == second or to_b == second and to_c == first)
  )
}

spec fn corners_with(network: Network, first: Tie, second: Tie, a: Int, b: Int, c: Int) -> Int {
  has_ties(network, first, second, a, b, c)
    + has_ties(network, first, second, b, a, c)
    + has_ties(network, first, second, c, a, b)
}

proof fn pairs_by_set(network: Network, first: Tie, second: Tie, f: fn(Int, Int, Int) -> Int) {
  spec n = network.size()

  require every a in 0..n, b in 0..n, c in 0..n {
    f(a, b, c) == has_ties(network, first, second, a, b, c)
  }

  claim pairs_below(network, n, first, second)
    == over_triples(n, (a, b, c) => corners_with(network, first, second, a, b, c))

  prove every node in 0..n {
    pairs_at(network, node, first, second) == pairs_with(n, node, f)
  } by {
    pairs_with_is(n, node, f, (b, c) => has_ties(network, first, second, node, b, c))
    pairs_of_ties(network, node, first, second)
  }

  triples_by_member(
    n,
    f,
    node => pairs_at(network, node, first, second),
    (a, b, c) => corners_with(network, first, second, a, b, c),
  )
}

proof fn pairs_of_ties(network: Network, node: Int, tie: Tie, second: Tie) {
  spec n = network.size()

  claim pairs_at(network, node, tie, second)
    == over_pairs(n, (b, c) => has_ties(network, tie, second, node, b, c))

  if tie == second {
    pairs_of_chosen(
      n,
      (b, c) => has_ties(network, tie, second, node, b, c),
      other => Int(network.links(node, other) and network.tie(node, other) == tie),
    )
  } else {
    pairs_of_two_kinds(
      n,
      (b, c) => has_ties(network, tie, second, node, b, c),
      other => Int(network.links(node, other) and network.tie(node, other) == tie),
      other => Int(network.links(node, other) and network.tie(node, other) == second),
    )
  }
}

proof fn pairs_of_two_kinds(
  n: Int,
  mixed: fn(Int, Int) -> Int,
  f: fn(Int) -> Int,
  g: fn(Int) -> Int,
) {
  require every a in 0..n { f(a) >= 0 and g(a) >= 0 and f(a) + g(a) <= 1 }
  require every a in 0..n, b in 0..a {
    mixed(a, b) == Int(f(a) == 1 and g(b) == 1 or g(a) == 1 and f(b) == 1)
  }

  decreases n

  claim over_pairs(n, mixed) == over_each(n, f) * over_each(n, g)

  if n > 0 {
    pairs_of_two_kinds(n - 1, mixed, f, g)
    if f(n - 1) == 1 {
      each_scales(n - 1, b => mixed(n - 1, b), 1, g)
    } else {
      each_scales(n - 1, b => mixed(n - 1, b), g(n - 1), f)
    }
  }
}

// The code goes through the wedges' ties, and then the triangles', in the order of these keys.
spec fn wedge_key(first: Tie, second: Tie) -> Int {
  4 * max(Int(first), Int(second)) + min(Int(first), Int(second))
}

pub spec fn triangle_key(ab: Tie, ac: Tie, bc: Tie) -> Int { 16 * Int(ab) + 4 * Int(ac) + Int(bc) }

spec fn as_wedge(triad: Triad, key: Int, first: Tie, second: Tie) -> Int {
  Int(
    first != :apart
      and second != :apart
      and wedge_key(first, second) < key
      and pattern_of(first, second, :apart) == triad
  )
}

spec fn as_wedges(network: Network, triad: Triad, key: Int, a: Int, b: Int, c: Int) -> Int {
  as_wedge(triad, key, network.tie(a, b), network.tie(a, c))
    + as_wedge(triad, key, network.tie(b, a), network.tie(b, c))
    + as_wedge(triad, key, network.tie(c, a), network.tie(c, b))
}

// What the wedges with keys below this one add to a pattern's count.
pub spec fn wedges_before(network: Network, triad: Triad, key: Int) -> Int {
  opaque

  over_triples(network.size(), (a, b, c) => as_wedges(network, triad, key, a, b, c))
}

pub proof fn wedges_grow(network: Network, triad: Triad, first: Tie, second: Tie) {
  spec n = network.size()
  spec at = 4 * Int(first) + Int(second)

  require Int(second) <= Int(first)

  claim wedges_before(network, triad, at + 1)
    == wedges_before(network, triad, at)
      + if pattern_of(first, second, :apart) == triad {
        pairs_below(network, n, first, second)
      } else {
        0
      }

  key = at
  next = at + 1
  pairs_by_set(network, first, second, (a, b, c) => has_ties(network, first, second, a, b, c))
  is_added = pattern_of(first, second, :apart) == triad
  prove every x: Tie, y: Tie {
    as_wedge(triad, next, x, y)
      == as_wedge(triad, key, x, y) + Int(
        is_added
          and x != :apart
          and y != :apart
          and (x == first and y == second or x == second and y == first)
      )
  }

  triples_add(
    n,
    (a, b, c) => as_wedges(network, triad, next, a, b, c),
    (a, b, c) => as_wedges(network, triad, key, a, b, c),
    Int(is_added),
    (a, b, c) => corners_with(network, first, second, a, b, c),
  )
}

// No wedge has a key from `low` up to `high`.
pub proof fn wedges_stay(network: Network, triad: Triad, low: Int, high: Int) {
  require every x: Tie, y: Tie { (wedge_key(x, y) < low) == (wedge_key(x, y) < high) }

  claim wedges_before(network, triad, low) == wedges_before(network, triad, high)

  triples_scale(
    network.size(),
    (a, b, c) => as_wedges(network, triad, low, a, b, c),
    1,
    (a, b, c) => as_wedges(network, triad, high, a, b, c),
  )
}

// What a triangle adds to a pattern's count, once its three wedges are taken back.
pub spec fn closing(triad: Triad, ab: Tie, ac: Tie, bc: Tie) -> Int {
  Int(pattern_of(ab, ac, bc) == triad)
    - Int(pattern_of(:apart, ac, bc) == triad)
    - Int(pattern_of(ab, :apart, bc) == triad)
    - Int(pattern_of(ab, ac, :apart) == triad)
}

spec fn as_triangle(network: Network, triad: Triad, key: Int, c: Int, b: Int, a: Int) -> Int {
  (ab, ac, bc) = (network.tie(a, b), network.tie(a, c), network.tie(b, c))
  if is_triangle(network, a, b, c) and triangle_key(ab, ac, bc) < key {
    closing(triad, ab, ac, bc)
  } else {
    0
  }
}

// What the triangles with keys below this one add to a pattern's count.
pub spec fn triangles_before(network: Network, triad: Triad, key: Int) -> Int {
  opaque

  over_triples(network.size(), (a, b, c) => as_triangle(network, triad, key, a, b, c))
}

spec fn key_of(network: Network, a: Int, b: Int, c: Int) -> Int {
  triangle_key(network.tie(a, b), network.tie(a, c), network.tie(b, c))
}

pub spec fn count_with_key(network: Network, key: Int, triangles: [Corners]) -> Int {
  claim result >= 0
    and result == triangles.sum(
      corners => Int(key_of(network, corners.low, corners.middle, corners.high) == key)
    )

  first = triangles.first() else return 0
  Int(key_of(network, first.low, first.middle, first.high) == key)
    + count_with_key(network, key, triangles[1..])
}

pub spec fn triangles_with_key(network: Network, key: Int) -> Int {
  opaque

  count_with_key(network, key, triangles_from(network, 0))
}

pub proof fn keyed_triangles_by_set(network: Network, key: Int) {
  spec n = network.size()

  claim 0 <= triangles_with_key(network, key) <= most_triples
  claim triangles_with_key(network, key) == over_triples(
    n,
    (c, b, a) => Int(is_triangle(network, a, b, c) and key_of(network, a, b, c) == key),
  )

  triangles_by_set(
    network,
    corners => Int(key_of(network, corners.low, corners.middle, corners.high) == key),
    (c, b, a) => Int(is_triangle(network, a, b, c) and key_of(network, a, b, c) == key),
  )
  few_triples(
    n,
    (c, b, a) => Int(is_triangle(network, a, b, c) and key_of(network, a, b, c) == key),
  )
}

pub proof fn triangles_grow(network: Network, triad: Triad, ab: Tie, ac: Tie, bc: Tie) {
  spec at = triangle_key(ab, ac, bc)

  claim triangles_before(network, triad, at + 1)
    == triangles_before(network, triad, at)
      + closing(triad, ab, ac, bc) * triangles_with_key(network, at)

  key = at
  next = at + 1
  keyed_triangles_by_set(network, key)

  triples_add(
    network.size(),
    (a, b, c) => as_triangle(network, triad, next, a, b, c),
    (a, b, c) => as_triangle(network, triad, key, a, b, c),
    closing(triad, ab, ac, bc),
    (c, b, a) => Int(is_triangle(network, a, b, c) and key_of(network, a, b, c) == key),
  )
}

pub proof fn partial_counts_fit(network: Network, triad: Triad, key: Int) {
  spec n = network.size()

  claim is_partial_sum(wedges_before(network, triad, key))
    and is_partial_sum(triangles_before(network, triad, key))
  claim key != 0
    or wedges_before(network, triad, key) == 0 and triangles_before(network, triad, key) == 0

  small_triples(n, (a, b, c) => as_wedges(network, triad, key, a, b, c))
  small_triples(n, (a, b, c) => as_triangle(network, triad, key, a, b, c))
  if key == 0 {
    triples_scale(n, (a, b, c) => as_wedges(network, triad, key, a, b, c), 0, (_, _, _) => 0)
    triples_scale(n, (a, b, c) => as_triangle(network, triad, key, a, b, c), 0, (_, _, _) => 0)
  }
}

pub proof fn connected_patterns_are_counted(network: Network, triad: Triad) {
  spec n = network.size()

  require triad.is_connected()

  claim wedges_before(network, triad, 16) + triangles_before(network, triad, 64)
    == network.count_pattern(triad)

  (wedges, triangles) = (16, 64)
  prove every a in 0..n, b in 0..a, c in 0..b {
    Int(network.pattern_of_triple(a, b, c) == triad)
      == as_wedges(network, triad, wedges, a, b, c)
        + as_triangle(network, triad, triangles, a, b, c)
  } by {
    one_set_is_counted_once(triad, network.tie(c, b), network.tie(c, a), network.tie(b, a))
  }

  triples_add(
    n,
    (a, b, c) => Int(network.pattern_of_triple(a, b, c) == triad),
    (a, b, c) => as_wedges(network, triad, wedges, a, b, c),
    1,
    (a, b, c) => as_triangle(network, triad, triangles, a, b, c),
  )
}

proof fn one_set_is_counted_once(triad: Triad, ab: Tie, ac: Tie, bc: Tie) {
  spec ba = ab.reversed()
  spec ca = ac.reversed()
  spec cb = bc.reversed()

  require triad.is_connected()

  claim Int(pattern_of(cb, ca, ba) == triad)
    == as_wedge(triad, 16, ab, ac)
      + as_wedge(triad, 16, bc, ba)
      + as_wedge(triad, 16, cb, ca)
      + if ab != :apart and ac != :apart and bc != :apart { closing(triad, ab, ac, bc) } else { 0 }
  claim as_wedge(triad, 16, ab, ac) == as_wedge(triad, 16, ac, ab)

  cases ab, ac, bc
}

// Swapping a with b, and b with c, leads to every other order of the three nodes.
pub proof fn patterns_ignore_order(ab: Tie, ac: Tie, bc: Tie) {
  claim pattern_of(ab.reversed(), bc, ac) == pattern_of(ab, ac, bc)
  claim pattern_of(ac, ab, bc.reversed()) == pattern_of(ab, ac, bc)

  cases ab, ac, bc
}
