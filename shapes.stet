// The connected shapes, the positions in them, and a node's tally of those positions.

// A set of nodes forms the shape that has all of the edges among them, and no others.
pub table Shape | size: Int {
  wedge         | 3  // Two edges that share a node.
  triangle      | 3
}

// A position in a shape. `holders` says how many of the shape's nodes are in that position.
pub table Role    | shape: Shape | holders: Int {
  wedge_end       | :wedge       | 2
  wedge_center    | :wedge       | 1
  triangle_corner | :triangle    | 3
}

pub const role_count = Role.all.size

// A number for each role, at the role's position in the table. These are i128s because the stars
// around one node of 4 million neighbors are too many for an Int.
pub type Tallies = [i128; role_count]

// What the census found about one node.
pub type Profile { pub readonly degree: Size, tallies: Tallies }

pub fn new_profile(degree: Size, tallies: Tallies) -> Profile { Profile { degree, tallies } }

// Returns the number of shapes in which the node holds this role.
pub fn Profile.tally(self, role: Role) -> i128 { @tallies[Int(role)] }
