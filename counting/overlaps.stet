// Turns loose tallies into exact ones.
//
// A loose tally counts each way to pick a shape's edges, whatever other edges join its nodes. It's
// far easier to compute, but it counts a set of nodes again for each sparser shape inside its own.
// For example, a triangle holds three loose wedges.

import ../definition/network { Network }
import ../proofs/placements { loose_tally, loose_tally_is, with_overlaps }
import ../shapes { Role, Tallies }

// Subtracts what the denser shapes added to each loose tally, starting from the densest.
pub fn exact_tallies(loose: Tallies) -> Tallies {
  proved require are_in_range(loose)
  claim never panics

  clique = loose[Int(Role.clique_member)]
  spine = loose[Int(Role.diamond_spine)] - 3 * clique
  tip = loose[Int(Role.diamond_tip)] - 3 * clique
  paw_hub = loose[Int(Role.paw_hub)] - 2 * spine - 3 * clique
  paw_corner = loose[Int(Role.paw_corner)] - 2 * tip - 2 * spine - 6 * clique
  paw_tail = loose[Int(Role.paw_tail)] - 2 * tip - 3 * clique
  square = loose[Int(Role.square_corner)] - tip - spine - 3 * clique
  star_hub = loose[Int(Role.star_hub)] - paw_hub - spine - clique
  star_leaf = loose[Int(Role.star_leaf)] - paw_tail - paw_corner - 2 * tip - spine - 3 * clique
  path_middle = loose[Int(Role.path_middle)]
    - 2 * square
    - paw_corner
    - 2 * paw_hub
    - 2 * tip
    - 4 * spine
    - 6 * clique
  path_end = loose[Int(Role.path_end)]
    - 2 * square
    - 2 * paw_tail
    - paw_corner
    - 4 * tip
    - 2 * spine
    - 6 * clique

  triangle = loose[Int(Role.triangle_corner)]
  wedge_center = loose[Int(Role.wedge_center)] - triangle
  wedge_end = loose[Int(Role.wedge_end)] - 2 * triangle

  [
    wedge_end,
    wedge_center,
    triangle,
    path_end,
    path_middle,
    star_leaf,
    star_hub,
    square,
    paw_tail,
    paw_corner,
    paw_hub,
    tip,
    spine,
    clique,
  ]
}

pub spec fn are_in_range(tallies: Tallies) -> Bool {
  every role: Role { 0 <= tallies[Int(role)] <= 1 << 100 }
}

pub spec fn are_loose_tallies(tallies: Tallies, network: Network, node: Int) -> Bool {
  every role: Role { tallies[Int(role)] == loose_tally(network, node, role) }
}

pub proof fn loose_tallies_give_exact_ones(loose: Tallies, network: Network, node: Int) {
  require are_loose_tallies(loose, network, node), are_in_range(loose)

  claim every role: Role { exact_tallies(loose)[Int(role)] == network.tally(node, role) }

  prove every role: Role { loose[Int(role)] == with_overlaps(network, node, role) } by {
    loose_tally_is(network, node, role)
  }
}
