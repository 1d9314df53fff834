// Turns loose tallies into exact ones.
//
// A loose tally counts each way to pick a shape's edges, whatever other edges join its nodes. It's
// far easier to compute, but it counts a set of nodes again for each sparser shape inside its own.
// For example, a triangle holds three loose wedges.

import ../shapes { Role, Tallies, role_count }

// Subtracts what the denser shapes added to each loose tally.
pub fn exact_tallies(loose: Tallies) -> Tallies {
  triangle_corner = loose[Int(Role.triangle_corner)]
  wedge_center = loose[Int(Role.wedge_center)] - triangle_corner
  wedge_end = loose[Int(Role.wedge_end)] - 2 * triangle_corner

  [wedge_end, wedge_center, triangle_corner]
}
