// What a loose tally is, and how the exact tallies make it up.

import ../definition/network { Network }
import ../definition/sums { over_each, over_pairs, over_triples }
import ../shapes { Role, role_count }
import ./bounds { most_triples, tally_fits }
import ./orders { cube_by_sets, over_cube }
import ./summing { pairs_add, pairs_by_member, pairs_scale, triples_add, triples_scale }

// Whether these nodes are different, and have at least the links of the role's shape, with the
// first in that role.
pub spec fn fits_three(network: Network, role: Role, node: Int, b: Int, c: Int) -> Bool {
  network.links(node, b) and b != c and node != c and match role {
    :wedge_end => network.links(b, c)
    :wedge_center => network.links(node, c)
    :triangle_corner => network.links(node, c) and network.links(b, c)
    else => false
  }
}

pub spec fn fits_four(network: Network, role: Role, node: Int, b: Int, c: Int, d: Int) -> Bool {
  to_c = network.links(node, c)
  to_d = network.links(node, d)
  bc = network.links(b, c)
  bd = network.links(b, d)
  cd = network.links(c, d)
  network.links(node, b)
    and node != c
    and node != d
    and b != c
    and b != d
    and c != d
    and match role {
      :path_end => bc and cd
      :path_middle => bc and to_d
      :star_leaf => bc and bd
      :star_hub => to_c and to_d
      :square_corner => bc and cd and to_d
      :paw_tail => bc and bd and cd
      :paw_corner => to_c and bc and bd
      :paw_hub => to_c and bc and to_d
      :diamond_tip => to_c and bc and bd and cd
      :diamond_spine => to_c and bc and to_d and bd
      :clique_member => to_c and bc and to_d and bd and cd
      else => false
    }
}

// The ways to pick other nodes, in order, that fit.
pub spec fn placements(network: Network, node: Int, role: Role) -> Int {
  opaque

  n = network.size()
  if role.shape.size == 3 {
    return over_each(n, b => over_each(n, c => Int(fits_three(network, role, node, b, c))))
  }

  over_cube(n, (b, c, d) => Int(fits_four(network, role, node, b, c, d)))
}

// How many of those orders pick the same links.
pub spec fn symmetries(role: Role) -> Int {
  match role {
    :wedge_end | :path_end | :path_middle | :paw_corner => 1
    :star_hub | :clique_member => 6
    else => 2
  }
}

// What a set in which a node has the `exact` role adds to its tally of the `loose` one.
pub spec fn overlap(loose: Role, exact: Role) -> Int {
  if loose == exact { return 1 }
  match (loose, exact) {
    (:wedge_end, :triangle_corner) => 2
    (:wedge_center, :triangle_corner) => 1
    (:path_end, :paw_corner) | (:path_middle, :paw_corner) => 1
    (:path_end, :square_corner | :paw_tail | :diamond_spine) => 2
    (:path_middle, :square_corner | :paw_hub | :diamond_tip) => 2
    (:path_end, :diamond_tip) | (:path_middle, :diamond_spine) => 4
    (:star_leaf, :paw_tail | :paw_corner | :diamond_spine) => 1
    (:star_hub, :paw_hub | :diamond_spine | :clique_member) => 1
    (:square_corner, :diamond_tip | :diamond_spine) => 1
    (:star_leaf | :paw_tail | :paw_corner, :diamond_tip) => 2
    (:paw_corner | :paw_hub, :diamond_spine) => 2
    (:path_end | :path_middle | :paw_corner, :clique_member) => 6
    (_, :clique_member) => if loose.shape.size == 4 { 3 } else { 0 }
    else => 0
  }
}

// What the first `count` exact roles add to a loose tally.
spec fn overlaps(network: Network, node: Int, loose: Role, count: Int) -> Int {
  require count <= role_count
  decreases count

  if count <= 0 { return 0 }
  exact = Role.all[count - 1]
  overlaps(network, node, loose, count - 1) + overlap(loose, exact) * network.tally(node, exact)
}

pub spec fn loose_tally(network: Network, node: Int, role: Role) -> Int {
  opaque

  overlaps(network, node, role, role_count)
}

pub proof fn placements_give_loose_tally(network: Network, node: Int, role: Role) {
  claim placements(network, node, role) == symmetries(role) * loose_tally(network, node, role)

  n = network.size()
  overlaps_by_set(network, node, role, role_count)
  if role.shape.size == 3 {
    pairs_by_member(
      n,
      (b, c) => Int(fits_three(network, role, node, b, c)),
      b => over_each(n, c => Int(fits_three(network, role, node, b, c))),
      (b, c) => symmetries(role) * weight(role, network.role_in_triple(node, b, c), role_count),
    )
    count = role_count
    pairs_scale(
      n,
      (b, c) => symmetries(role) * weight(role, network.role_in_triple(node, b, c), role_count),
      symmetries(role),
      (b, c) => weight(role, network.role_in_triple(node, b, c), count),
    )
  } else {
    prove every b in 0..n, c in 0..b, d in 0..c {
      orders_that_fit(network, role, node, b, c, d)
        == symmetries(role) * weight(role, network.role_in_quadruple(node, b, c, d), role_count)
    } by {
      orders_give_overlap(network, role, node, b, c, d)
    }

    cube_by_sets(
      n,
      (b, c, d) => Int(fits_four(network, role, node, b, c, d)),
      (b, c, d) => orders_that_fit(network, role, node, b, c, d),
    )
    count = role_count
    triples_scale(
      n,
      (b, c, d) => orders_that_fit(network, role, node, b, c, d),
      symmetries(role),
      (b, c, d) => weight(role, network.role_in_quadruple(node, b, c, d), count),
    )
  }
}

spec fn weight(loose: Role, exact: Role?, count: Int) -> Int {
  if exact is some(role) and Int(role) < count { overlap(loose, role) } else { 0 }
}

spec fn orders_that_fit(network: Network, role: Role, node: Int, b: Int, c: Int, d: Int) -> Int {
  Int(fits_four(network, role, node, b, c, d))
    + Int(fits_four(network, role, node, b, d, c))
    + Int(fits_four(network, role, node, c, b, d))
    + Int(fits_four(network, role, node, c, d, b))
    + Int(fits_four(network, role, node, d, b, c))
    + Int(fits_four(network, role, node, d, c, b))
}

proof fn orders_give_overlap(network: Network, role: Role, node: Int, b: Int, c: Int, d: Int) {
  claim orders_that_fit(network, role, node, b, c, d)
    == symmetries(role) * weight(role, network.role_in_quadruple(node, b, c, d), role_count)
}

proof fn overlaps_by_set(network: Network, node: Int, role: Role, count: Int) {
  spec n = network.size()

  require 0 <= count <= role_count
  decreases count

  claim overlaps(network, node, role, count)
    == if role.shape.size == 3 {
      over_pairs(n, (b, c) => weight(role, network.role_in_triple(node, b, c), count))
    } else {
      over_triples(n, (b, c, d) => weight(role, network.role_in_quadruple(node, b, c, d), count))
    }

  if count == 0 {
    pairs_scale(
      n,
      (b, c) => weight(role, network.role_in_triple(node, b, c), count),
      0,
      (_, _) => 0,
    )
    triples_scale(
      n,
      (b, c, d) => weight(role, network.role_in_quadruple(node, b, c, d), count),
      0,
      (_, _, _) => 0,
    )
  } else {
    before = count - 1
    exact = Role.all[before]
    overlaps_by_set(network, node, role, before)
    prove role.shape.size == exact.shape.size or overlap(role, exact) == 0
    if role.shape.size == 3 {
      pairs_add(
        n,
        (b, c) => weight(role, network.role_in_triple(node, b, c), count),
        (b, c) => weight(role, network.role_in_triple(node, b, c), before),
        overlap(role, exact),
        (b, c) => Int(network.role_in_triple(node, b, c) == exact),
      )
    } else {
      triples_add(
        n,
        (b, c, d) => weight(role, network.role_in_quadruple(node, b, c, d), count),
        (b, c, d) => weight(role, network.role_in_quadruple(node, b, c, d), before),
        overlap(role, exact),
        (b, c, d) => Int(network.role_in_quadruple(node, b, c, d) == exact),
      )
    }
  }
}

// The same sum, written out.
pub spec fn with_overlaps(network: Network, node: Int, role: Role) -> Int {
  triangle = network.tally(node, :triangle_corner)
  square = network.tally(node, :square_corner)
  tail = network.tally(node, :paw_tail)
  corner = network.tally(node, :paw_corner)
  hub = network.tally(node, :paw_hub)
  tip = network.tally(node, :diamond_tip)
  spine = network.tally(node, :diamond_spine)
  clique = network.tally(node, :clique_member)
  network.tally(node, role) + match role {
    :wedge_end => 2 * triangle
    :wedge_center => triangle
    :path_end => 2 * square + 2 * tail + corner + 4 * tip + 2 * spine + 6 * clique
    :path_middle => 2 * square + corner + 2 * hub + 2 * tip + 4 * spine + 6 * clique
    :star_leaf => tail + corner + 2 * tip + spine + 3 * clique
    :star_hub => hub + spine + clique
    :square_corner => tip + spine + 3 * clique
    :paw_tail => 2 * tip + 3 * clique
    :paw_corner => 2 * tip + 2 * spine + 6 * clique
    :paw_hub => 2 * spine + 3 * clique
    :diamond_tip | :diamond_spine => 3 * clique
    :triangle_corner | :clique_member => 0
  }
}

pub proof fn loose_tally_is(network: Network, node: Int, role: Role) {
  claim loose_tally(network, node, role) == with_overlaps(network, node, role)

  // Each role's sum has just 14 terms to write out.
  unfold overlaps(network, node, role, role_count) 15
}

pub proof fn loose_tally_fits(network: Network, node: Int, role: Role) {
  claim 0 <= loose_tally(network, node, role) <= 1 << 100

  prove every count in 0..=role_count {
    0 <= overlaps(network, node, role, count) <= count * 6 * most_triples
  } by {
    if count > 0 { tally_fits(network, node, Role.all[count - 1]) }
  }
}
