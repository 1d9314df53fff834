// The connected shapes, the positions in them, and a node's tally of those positions.

import ./definition/network { share }

// A set of nodes forms the shape that has all of the edges among them, and no others.
pub table Shape | size: Int {
  wedge         | 3  // Two edges that share a node.
  triangle      | 3
  path          | 4  // Three edges, end to end.
  star          | 4  // Three edges that share a node.
  square        | 4
  paw           | 4  // A triangle with a tail.
  diamond       | 4  // A square with one diagonal.
  clique        | 4  // All six edges.
}

// A position in a shape. `holders` says how many of the shape's nodes are in that position. The
// roles are in the order of the usual graphlet orbits, 1 to 14.
pub table Role    | shape: Shape | holders: Int {
  wedge_end       | :wedge       | 2
  wedge_center    | :wedge       | 1
  triangle_corner | :triangle    | 3
  path_end        | :path        | 2
  path_middle     | :path        | 2
  star_leaf       | :star        | 3
  star_hub        | :star        | 1
  square_corner   | :square      | 4
  paw_tail        | :paw         | 1
  paw_corner      | :paw         | 2  // A corner of the triangle that the tail doesn't join.
  paw_hub         | :paw         | 1
  diamond_tip     | :diamond     | 2
  diamond_spine   | :diamond     | 2  // An end of the diagonal.
  clique_member   | :clique      | 4
}

pub const role_count = Role.all.size

// A number for each role, at the role's position in the table. These are i128s because the stars
// around one node of 4 million neighbors are too many for an Int.
pub type Tallies = [i128; role_count]

// What the census found about one node.
pub type Profile { pub readonly degree: Size, tallies: Tallies }
  where tallies.all(tally => tally >= 0)
  claim are_consistent(@degree, @tallies)

// Each pair of a node's neighbors makes a wedge or a triangle with it.
pub spec fn are_consistent(degree: Int, tallies: Tallies) -> Bool {
  pairs = tallies[Int(Role.wedge_center)] + tallies[Int(Role.triangle_corner)]
  degree <= u32.max_value() and 2 * pairs == degree * (degree - 1)
}

Profile is Equal

pub fn new_profile(degree: Size, tallies: Tallies) -> Profile {
  proved require are_consistent(degree, tallies) and every role: Role { tallies[Int(role)] >= 0 }
  claim never panics

  Profile { degree, tallies }
}

// Returns the number of shapes in which the node holds this role.
pub fn Profile.tally(self, role: Role) -> i128 { @tallies[Int(role)] }

// Returns the share of the node's pairs of neighbors that are linked to each other, from 0 to 1.
// A node with fewer than two neighbors scores 0.
pub fn Profile.clustering(self) -> F64 {
  claim never panics
  claim 0.0 <= result <= 1.0
  claim identical(result, share(@tally(:triangle_corner), @degree * (@degree - 1) / 2))

  prove @degree * (@degree - 1) <= u32.max_value() * u32.max_value()
  linked = Int(@tally(:triangle_corner))
  pairs = linked + Int(@tally(:wedge_center))
  if pairs == 0 { 0.0 } else { F64(linked) / F64(pairs) }
}
