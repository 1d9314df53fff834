// Why degrees and shared neighbors give most of the loose tallies. Each lemma counts a role's
// placements from the inside: first the choices for the last node, and then for the one before it.

import ../definition/network { Network }
import ../definition/sums { over_each }
import ../shapes { Role }
import ./orders { cube_by_lines, cube_by_sets }
import ./placements {
  fits_four, fits_three, loose_tally, placements, placements_give_loose_tally, symmetries,
}
import ./summing { each_adds, each_at, each_scales, each_without, triples_scale }
import ./triangle_lists { Corners, in_common, is_triangle, triangles_by_set, triangles_from }

pub spec fn over_neighbors(network: Network, node: Int, f: fn(Int) -> Int) -> Int {
  over_each(network.size(), other => if network.links(node, other) { f(other) } else { 0 })
}

pub spec fn wedges_from(network: Network, node: Int) -> Int {
  opaque

  over_neighbors(network, node, other => network.degree(other) - 1)
}

// The sides of triangles that meet at a node.
pub spec fn sides_at(network: Network, node: Int) -> Int {
  opaque

  over_neighbors(network, node, other => in_common(network, node, other))
}

// The choices for the last node of a placement. Squares and cliques have no such formula.
spec fn last_choices(network: Network, role: Role, node: Int, b: Int, c: Int) -> Int {
  if not network.links(node, b) or c == node or c == b { return 0 }
  to_c = network.links(node, c)
  if role == :star_hub {
    return if to_c { network.degree(node) - 2 } else { 0 }
  }

  if not network.links(b, c) { return 0 }
  match role {
    :path_end => network.degree(c) - 1 - Int(to_c)
    :path_middle => network.degree(node) - 1 - Int(to_c)
    :star_leaf => network.degree(b) - 2
    :paw_tail => in_common(network, b, c) - Int(to_c)
    :paw_corner if to_c => network.degree(b) - 2
    :paw_hub if to_c => network.degree(node) - 2
    :diamond_tip if to_c => in_common(network, b, c) - 1
    :diamond_spine if to_c => in_common(network, node, b) - 1
    else => 0
  }
}

spec fn has_formula(role: Role) -> Bool {
  role.shape.size == 4 and role != :square_corner and role != :clique_member
}

// The placements whose second node is b.
spec fn placements_by(network: Network, role: Role, node: Int, b: Int) -> Int {
  opaque

  over_each(network.size(), c => last_choices(network, role, node, b, c))
}

proof fn placements_by_neighbor(network: Network, node: Int, role: Role) {
  spec n = network.size()

  require has_formula(role)

  claim placements(network, node, role) == over_each(n, b => placements_by(network, role, node, b))

  prove every b in 0..n, c in 0..n {
    last_choices(network, role, node, b, c)
      == over_each(n, d => Int(fits_four(network, role, node, b, c, d)))
  } by {
    count_last_choices(network, role, node, b, c)
  }

  cube_by_lines(
    n,
    (b, c, d) => Int(fits_four(network, role, node, b, c, d)),
    (b, c) => last_choices(network, role, node, b, c),
    b => placements_by(network, role, node, b),
  )
}

proof fn count_last_choices(network: Network, role: Role, node: Int, b: Int, c: Int) {
  spec n = network.size()

  require has_formula(role)

  claim last_choices(network, role, node, b, c)
    == over_each(n, d => Int(fits_four(network, role, node, b, c, d)))

  fits_so_far = network.links(node, b)
    and c != node
    and c != b
    and (role == :star_hub or network.links(b, c))
    and (role is :path_end | :path_middle | :star_leaf | :paw_tail or network.links(node, c))
  if not fits_so_far {
    // The first three nodes already fail to fit, so every term is 0.
    each_at(n, d => Int(fits_four(network, role, node, b, c, d)), -1)
  } else if role is :paw_tail | :diamond_tip | :diamond_spine {
    (other, taken) = if role == :diamond_spine { (node, c) } else { (c, node) }
    each_without(
      n,
      d => Int(fits_four(network, role, node, b, c, d)),
      d => Int(network.links(b, d) and network.links(other, d)),
      taken,
      -1,
    )
  } else {
    (hub, first, second) = match role {
      :path_end => (c, node, b)
      :star_leaf | :paw_corner => (b, node, c)
      else => (node, b, c)
    }

    each_without(
      n,
      d => Int(fits_four(network, role, node, b, c, d)),
      d => Int(network.links(hub, d)),
      first,
      second,
    )
  }
}

proof fn count_placements_by(network: Network, role: Role, node: Int, b: Int) {
  spec n = network.size()
  spec common = in_common(network, node, b)

  require has_formula(role), role != :diamond_tip

  claim placements_by(network, role, node, b)
    == if not network.links(node, b) {
      0
    } else {
      match role {
        :path_end => wedges_from(network, b) - (network.degree(node) - 1) - common
        :path_middle => (network.degree(b) - 1) * (network.degree(node) - 1) - common
        :star_leaf => (network.degree(b) - 1) * (network.degree(b) - 2)
        :star_hub => (network.degree(node) - 1) * (network.degree(node) - 2)
        :paw_tail => sides_at(network, b) - 2 * common
        :paw_corner => common * (network.degree(b) - 2)
        :paw_hub => common * (network.degree(node) - 2)
        else => common * (common - 1)
      }
    }

  if not network.links(node, b) {
    // Every placement starts with a link to b.
    each_at(n, c => last_choices(network, role, node, b, c), -1)
  } else if role == :path_end {
    sum_beyond(
      network,
      node,
      b,
      other => network.degree(other) - 1,
      1,
      c => last_choices(network, role, node, b, c),
    )
  } else if role == :paw_tail {
    sum_beyond(
      network,
      node,
      b,
      other => in_common(network, b, other),
      1,
      c => last_choices(network, role, node, b, c),
    )
  } else if role == :path_middle {
    constant_beyond(
      network,
      node,
      b,
      network.degree(node) - 1,
      1,
      c => last_choices(network, role, node, b, c),
    )
  } else if role == :star_leaf {
    constant_beyond(
      network,
      node,
      b,
      network.degree(b) - 2,
      0,
      c => last_choices(network, role, node, b, c),
    )
  } else if role == :star_hub {
    constant_beyond(
      network,
      b,
      node,
      network.degree(node) - 2,
      0,
      c => last_choices(network, role, node, b, c),
    )
  } else {
    each = match role {
      :paw_corner => network.degree(b) - 2
      :paw_hub => network.degree(node) - 2
      else => common - 1
    }

    each_scales(
      n,
      c => last_choices(network, role, node, b, c),
      each,
      c => Int(network.links(node, c) and network.links(b, c)),
    )
  }
}

// A sum over b's other neighbors, which is k less for each that's also the node's.
proof fn sum_beyond(
  network: Network,
  node: Int,
  b: Int,
  f: fn(Int) -> Int,
  k: Int,
  g: fn(Int) -> Int,
) {
  spec n = network.size()

  require network.links(node, b)
  require every c in 0..n {
    g(c)
      == if network.links(b, c) and c != node {
        f(c) - if network.links(node, c) { k } else { 0 }
      } else {
        0
      }
  }

  claim over_each(n, g) == over_neighbors(network, b, f) - f(node) - k * in_common(network, node, b)

  each_without(
    n,
    c => if network.links(b, c) and c != node { f(c) } else { 0 },
    other => if network.links(b, other) { f(other) } else { 0 },
    node,
    -1,
  )
  each_adds(
    n,
    g,
    c => if network.links(b, c) and c != node { f(c) } else { 0 },
    -k,
    c => Int(network.links(node, c) and network.links(b, c)),
  )
}

proof fn constant_beyond(
  network: Network,
  node: Int,
  b: Int,
  each: Int,
  k: Int,
  g: fn(Int) -> Int,
) {
  spec n = network.size()

  require network.links(node, b)
  require every c in 0..n {
    g(c)
      == if network.links(b, c) and c != node {
        each - if network.links(node, c) { k } else { 0 }
      } else {
        0
      }
  }

  claim over_each(n, g) == (network.degree(b) - 1) * each - k * in_common(network, node, b)

  sum_beyond(network, node, b, _ => each, k, g)
  neighbors_scale(network, b, _ => each, each, other => Int(network.links(b, other)))
}

pub proof fn neighbors_scale(
  network: Network,
  node: Int,
  f: fn(Int) -> Int,
  k: Int,
  g: fn(Int) -> Int,
) {
  require every other in 0..network.size() {
    k * g(other) == if network.links(node, other) { f(other) } else { 0 }
  }

  claim over_neighbors(network, node, f) == k * over_each(network.size(), g)

  each_scales(network.size(), other => if network.links(node, other) { f(other) } else { 0 }, k, g)
}

pub proof fn loose_tallies_of_three(network: Network, node: Int) {
  claim loose_tally(network, node, :wedge_end) == wedges_from(network, node)
  claim 2 * loose_tally(network, node, :wedge_center)
    == network.degree(node) * (network.degree(node) - 1)
  claim 2 * loose_tally(network, node, :triangle_corner) == sides_at(network, node)

  placements_of_three(network, node, :wedge_end, other => network.degree(other) - 1)
  others = network.degree(node) - 1
  placements_of_three(network, node, :wedge_center, _ => others)
  neighbors_scale(network, node, _ => others, others, other => Int(network.links(node, other)))
  placements_of_three(network, node, :triangle_corner, other => in_common(network, node, other))
}

proof fn placements_of_three(network: Network, node: Int, role: Role, f: fn(Int) -> Int) {
  spec n = network.size()

  require role.shape.size == 3
  require every b in 0..n {
    f(b) == match role {
      :wedge_end => network.degree(b) - 1
      :wedge_center => network.degree(node) - 1
      else => in_common(network, node, b)
    }
  }

  claim symmetries(role) * loose_tally(network, node, role) == over_neighbors(network, node, f)

  prove every b in 0..n {
    over_each(n, c => Int(fits_three(network, role, node, b, c)))
      == if network.links(node, b) { f(b) } else { 0 }
  } by {
    if not network.links(node, b) {
      each_at(n, c => Int(fits_three(network, role, node, b, c)), -1)
    } else if role != :triangle_corner {
      (hub, taken) = if role == :wedge_end { (b, node) } else { (node, b) }
      each_without(
        n,
        c => Int(fits_three(network, role, node, b, c)),
        c => Int(network.links(hub, c)),
        taken,
        -1,
      )
    }
  }

  neighbors_scale(
    network,
    node,
    f,
    1,
    b => over_each(n, c => Int(fits_three(network, role, node, b, c))),
  )
  placements_give_loose_tally(network, node, role)
}

// These three need nothing from each neighbor.
pub proof fn own_loose_tally(network: Network, node: Int, role: Role) {
  spec n = network.size()
  spec degree = network.degree(node)

  require role is :star_hub | :paw_hub | :path_middle

  claim symmetries(role) * loose_tally(network, node, role) == match role {
    :star_hub => degree * (degree - 1) * (degree - 2)
    :paw_hub => sides_at(network, node) * (degree - 2)
    else => wedges_from(network, node) * (degree - 1) - sides_at(network, node)
  }

  placements_give_loose_tally(network, node, role)
  placements_by_neighbor(network, node, role)
  (each, per_wedge, per_side) = match role {
    :star_hub => ((degree - 1) * (degree - 2), 0, 0)
    :paw_hub => (0, 0, degree - 2)
    else => (0, degree - 1, -1)
  }

  prove every b in 0..n {
    placements_by(network, role, node, b)
      == if network.links(node, b) {
        each + per_wedge * (network.degree(b) - 1) + per_side * in_common(network, node, b)
      } else {
        0
      }
  } by {
    count_placements_by(network, role, node, b)
  }

  sum_of_own_counts(
    network,
    node,
    each,
    per_wedge,
    per_side,
    b => placements_by(network, role, node, b),
    other => network.degree(other) - 1,
    other => in_common(network, node, other),
  )
}

proof fn sum_of_own_counts(
  network: Network,
  node: Int,
  each: Int,
  j: Int,
  k: Int,
  sum: fn(Int) -> Int,
  f: fn(Int) -> Int,
  g: fn(Int) -> Int,
) {
  spec n = network.size()

  require every b in 0..n {
    sum(b) == if network.links(node, b) { each + j * f(b) + k * g(b) } else { 0 }
  }

  claim over_each(n, sum)
    == each * network.degree(node)
      + j * over_neighbors(network, node, f)
      + k * over_neighbors(network, node, g)

  each_adds(
    n,
    sum,
    b => if network.links(node, b) { each + j * f(b) } else { 0 },
    k,
    other => if network.links(node, other) { g(other) } else { 0 },
  )
  each_adds(
    n,
    b => if network.links(node, b) { each + j * f(b) } else { 0 },
    b => if network.links(node, b) { each } else { 0 },
    j,
    other => if network.links(node, other) { f(other) } else { 0 },
  )
  each_scales(
    n,
    b => if network.links(node, b) { each } else { 0 },
    each,
    other => Int(network.links(node, other)),
  )
}

pub spec fn is_by_neighbor(role: Role) -> Bool {
  role is :path_end | :star_leaf | :paw_tail | :paw_corner | :diamond_spine
}

// What one neighbor adds to the node's loose tally of one of those roles.
pub spec fn through(network: Network, role: Role, node: Int, neighbor: Int) -> Int {
  opaque

  common = in_common(network, node, neighbor)
  degree = network.degree(neighbor)
  match role {
    :path_end => wedges_from(network, neighbor) - (network.degree(node) - 1) - common
    :star_leaf => (degree - 1) * (degree - 2) / 2
    :paw_tail => loose_tally(network, neighbor, :triangle_corner) - common
    :paw_corner => common * (degree - 2)
    :diamond_spine => common * (common - 1) / 2
    else => 0
  }
}

pub proof fn loose_tally_by_neighbor(network: Network, node: Int, role: Role) {
  spec n = network.size()

  require is_by_neighbor(role)

  claim loose_tally(network, node, role)
    == over_neighbors(network, node, b => through(network, role, node, b))

  placements_give_loose_tally(network, node, role)
  placements_by_neighbor(network, node, role)
  prove every b in 0..n {
    placements_by(network, role, node, b)
      == if network.links(node, b) { symmetries(role) * through(network, role, node, b) } else { 0 }
  } by {
    count_placements_by(network, role, node, b)
    loose_tallies_of_three(network, b)
  }
}

// The diamonds that a triangle makes with the others on the side that's opposite this node.
pub spec fn tips_from(network: Network, node: Int, corners: Corners) -> Int {
  claim result >= 0

  Corners { low, middle, high } = corners
  if node != low and node != middle and node != high { return 0 }
  max(
    in_common(
      network,
      if node == low { middle } else { low },
      if node == high { middle } else { high },
    ) - 1,
    0,
  )
}

pub proof fn loose_tips_by_triangle(network: Network, node: Int) {
  spec n = network.size()

  require network.has_node(node)

  claim loose_tally(network, node, :diamond_tip)
    == triangles_from(network, 0).sum(corners => tips_from(network, node, corners))

  role = Role.diamond_tip
  placements_give_loose_tally(network, node, role)
  placements_by_neighbor(network, node, role)
  total = placements(network, node, role)

  cube_by_lines(
    n,
    (a, b, c) => tip_term(network, node, a, b, c),
    (a, b) => if a == node { placements_by(network, role, node, b) } else { 0 },
    a => if a == node { total } else { 0 },
  )
  each_at(n, a => if a == node { total } else { 0 }, node)

  triangles_share_neighbors(network)
  cube_by_sets(
    n,
    (a, b, c) => tip_term(network, node, a, b, c),
    (a, b, c) => 2 * tips_of_set(network, node, a, b, c),
  )
  triples_scale(
    n,
    (a, b, c) => 2 * tips_of_set(network, node, a, b, c),
    2,
    (a, b, c) => tips_of_set(network, node, a, b, c),
  )
  triangles_by_set(
    network,
    corners => tips_from(network, node, corners),
    (a, b, c) => tips_of_set(network, node, a, b, c),
  )
}

spec fn tip_term(network: Network, node: Int, a: Int, b: Int, c: Int) -> Int {
  if a == node and is_triangle(network, a, b, c) { in_common(network, b, c) - 1 } else { 0 }
}

spec fn tips_of_set(network: Network, node: Int, high: Int, middle: Int, low: Int) -> Int {
  if is_triangle(network, low, middle, high) {
    tips_from(network, node, Corners { low, middle, high })
  } else {
    0
  }
}

pub spec fn do_triangles_share_neighbors(network: Network) -> Bool {
  n = network.size()
  every a in 0..n, b in 0..n, c in 0..n {
    if network.links(a, c) and network.links(b, c) { in_common(network, a, b) >= 1 }
  }
}

pub proof fn triangles_share_neighbors(network: Network) {
  claim do_triangles_share_neighbors(network)
}
