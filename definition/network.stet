// What the census means, in the spec's words: look at every set of nodes. None of this is built.
// The claims in census.stet say that the fast code gives these same numbers.

import ../patterns { Tie, Triad, tie_with, triad_of }
import ../proofs/totals { neighbor_pairs_fit }
import ../shapes { Role, Shape }
import ./sums { over_each, over_pairs, over_quadruples, over_triples }

// The nodes are 0..size, and `arrows[a][b]` says whether an edge goes from a to b.
pub spec data Network { arrows: List<List<Bool>> } where arrows.size <= u32.max_value()

pub spec fn network_with(size: Int, has_arrow: fn(Int, Int) -> Bool) -> Network {
  opaque

  require 0 <= size <= u32.max_value()

  claim result.size() == size
  claim every a in 0..size, b in 0..size { result.has_arrow(a, b) == (a != b and has_arrow(a, b)) }

  Network { arrows: range_list(0, size).map(a => range_list(0, size).map(b => has_arrow(a, b))) }
}

// The network of a caller's edges, in which each node is numbered by its position in `names`.
pub spec fn network_of<Name: Key + Copy>(names: [Name], edges: [(Name, Name)]) -> Network {
  opaque

  require names.size <= u32.max_value()

  claim result.size() == names.size
  claim every a in 0..names.size, b in 0..names.size {
    result.has_arrow(a, b) == (a != b and edges.has((names[a], names[b])))
  }

  network_with(
    names.size,
    (a, b) => names.get(a) is some(from) and names.get(b) is some(to) and edges.has((from, to)),
  )
}

pub spec fn Network.size(self) -> Int { @arrows.size }

pub spec fn Network.has_node(self, node: Int) -> Bool { 0 <= node < @size() }

// A self-loop isn't an arrow.
pub spec fn Network.has_arrow(self, from: Int, to: Int) -> Bool {
  opaque

  claim if result { from != to and @has_node(from) and @has_node(to) }

  from != to and @has_node(from) and @has_node(to) and @arrows[from].get(to) == true
}

pub spec fn Network.links(self, a: Int, b: Int) -> Bool { @has_arrow(a, b) or @has_arrow(b, a) }

pub spec fn Network.degree(self, node: Int) -> Int {
  over_each(@size(), other => Int(@links(node, other)))
}

// Returns the shape of three nodes that have these numbers of links to each other, or none if they
// aren't connected.
spec fn shape_of_three(a: Int, b: Int, c: Int) -> Shape? {
  match a + b + c {
    4 => :wedge
    6 => :triangle
    else => none
  }
}

spec fn shape_of_four(a: Int, b: Int, c: Int, d: Int) -> Shape? {
  if a == 0 or b == 0 or c == 0 or d == 0 { return none }
  has_hub = a == 3 or b == 3 or c == 3 or d == 3
  match a + b + c + d {
    6 => if has_hub { :star } else { :path }
    8 => if has_hub { :paw } else { :square }
    10 => :diamond
    12 => :clique
    else => none
  }
}

// Returns the role of a node that has this many links within a shape.
spec fn role_in(shape: Shape?, links: Int) -> Role? {
  match try shape {
    :wedge => if links == 1 { :wedge_end } else { :wedge_center }
    :triangle => :triangle_corner
    :path => if links == 1 { :path_end } else { :path_middle }
    :star => if links == 1 { :star_leaf } else { :star_hub }
    :square => :square_corner
    :paw => if links == 1 { :paw_tail } else if links == 2 { :paw_corner } else { :paw_hub }
    :diamond => if links == 2 { :diamond_tip } else { :diamond_spine }
    :clique => :clique_member
  }
}

spec fn Network.links_to_two(self, a: Int, b: Int, c: Int) -> Int {
  Int(@links(a, b)) + Int(@links(a, c))
}

spec fn Network.links_to_three(self, a: Int, b: Int, c: Int, d: Int) -> Int {
  Int(@links(a, b)) + Int(@links(a, c)) + Int(@links(a, d))
}

pub spec fn Network.shape_of_triple(self, a: Int, b: Int, c: Int) -> Shape? {
  if a == b or a == c or b == c { return none }
  shape_of_three(@links_to_two(a, b, c), @links_to_two(b, a, c), @links_to_two(c, a, b))
}

pub spec fn Network.shape_of_quadruple(self, a: Int, b: Int, c: Int, d: Int) -> Shape? {
  if a == b or a == c or a == d or b == c or b == d or c == d { return none }
  shape_of_four(
    @links_to_three(a, b, c, d),
    @links_to_three(b, a, c, d),
    @links_to_three(c, a, b, d),
    @links_to_three(d, a, b, c),
  )
}

// These two return the role of the first node.
pub spec fn Network.role_in_triple(self, node: Int, b: Int, c: Int) -> Role? {
  role_in(@shape_of_triple(node, b, c), @links_to_two(node, b, c))
}

pub spec fn Network.role_in_quadruple(self, node: Int, b: Int, c: Int, d: Int) -> Role? {
  role_in(@shape_of_quadruple(node, b, c, d), @links_to_three(node, b, c, d))
}

// The number of sets of nodes that form this shape.
pub spec fn Network.count(self, shape: Shape) -> Int {
  opaque

  if shape.size == 3 {
    over_triples(@size(), (a, b, c) => Int(@shape_of_triple(a, b, c) == shape))
  } else {
    over_quadruples(@size(), (a, b, c, d) => Int(@shape_of_quadruple(a, b, c, d) == shape))
  }
}

// The number of sets of nodes in which this node holds this role.
pub spec fn Network.tally(self, node: Int, role: Role) -> Int {
  opaque

  if role.shape.size == 3 {
    over_pairs(@size(), (b, c) => Int(@role_in_triple(node, b, c) == role))
  } else {
    over_triples(@size(), (b, c, d) => Int(@role_in_quadruple(node, b, c, d) == role))
  }
}

// The share of a node's pairs of neighbors that are linked.
pub spec fn Network.clustering(self, node: Int) -> F64 {
  opaque

  proof neighbor_pairs_fit(self, node)

  share(
    over_pairs(@size(), (b, c) => Int(@links(node, b) and @links(node, c) and @links(b, c))),
    over_pairs(@size(), (b, c) => Int(@links(node, b) and @links(node, c))),
  )
}

pub spec fn share(part: Int, whole: Int) -> F64 {
  require 0 <= part < 1 << 63, 0 <= whole < 1 << 63

  if whole == 0 { 0.0 } else { F64(part) / F64(whole) }
}

pub spec fn Network.tie(self, a: Int, b: Int) -> Tie {
  tie_with(@has_arrow(a, b), @has_arrow(b, a))
}

// With `:outgoing`, `:incoming` and `:mutual`, these are a node's one-way arrows out, its one-way
// arrows in and its mutual pairs.
pub spec fn Network.count_ties(self, node: Int, tie: Tie) -> Int {
  opaque

  over_each(@size(), other => Int(@tie(node, other) == tie))
}

// proved.stet shows that `triad_of` chooses the pattern whose drawing the three ties match.
pub spec fn pattern_of(ab: Tie, ac: Tie, bc: Tie) -> Triad {
  opaque

  triad_of(ab, ac, bc)
}

pub spec fn Network.pattern_of_triple(self, a: Int, b: Int, c: Int) -> Triad? {
  if a == b or a == c or b == c { return none }
  pattern_of(@tie(a, b), @tie(a, c), @tie(b, c))
}

// The number of sets of three nodes that form this pattern.
pub spec fn Network.count_pattern(self, triad: Triad) -> Int {
  opaque

  over_triples(@size(), (a, b, c) => Int(@pattern_of_triple(a, b, c) == triad))
}
