// How a network's tallies and counts add up.

import ../definition/network { Network, share }
import ../definition/sums { over_each, over_pairs }
import ../shapes { Role, Shape }
import ./bounds { each_within, pairs_within, tally_fits }
import ./summing {
  pairs_add, pairs_of_chosen, pairs_scale, pairs_with, pairs_with_is, quadruples_by_member,
  quadruples_scale, triples_by_member, triples_scale, triples_with, triples_with_is,
}

// Each set that forms a shape has the same number of nodes in each role.
pub proof fn tallies_add_up(network: Network, role: Role) {
  claim over_each(network.size(), node => network.tally(node, role))
    == role.holders * network.count(role.shape)

  if role.shape.size == 3 {
    tallies_of_triples_add_up(
      network,
      role,
      role.shape,
      (a, b, c) => Int(network.role_in_triple(a, b, c) == role),
    )
  } else {
    tallies_of_quadruples_add_up(
      network,
      role,
      role.shape,
      (a, b, c, d) => Int(network.role_in_quadruple(a, b, c, d) == role),
    )
  }
}

proof fn tallies_of_triples_add_up(
  network: Network,
  role: Role,
  shape: Shape,
  holds: fn(Int, Int, Int) -> Int,
) {
  spec n = network.size()

  require shape == role.shape, shape.size == 3
  require every a in 0..n, b in 0..n, c in 0..n {
    holds(a, b, c) == Int(network.role_in_triple(a, b, c) == role)
  }

  claim over_each(n, node => network.tally(node, role)) == role.holders * network.count(shape)

  prove every node in 0..n { network.tally(node, role) == pairs_with(n, node, holds) } by {
    pairs_with_is(n, node, holds, (b, c) => Int(network.role_in_triple(node, b, c) == role))
  }

  triples_by_member(
    n,
    holds,
    node => network.tally(node, role),
    (a, b, c) => holds(a, b, c) + holds(b, a, c) + holds(c, a, b),
  )
  triples_scale(
    n,
    (a, b, c) => holds(a, b, c) + holds(b, a, c) + holds(c, a, b),
    role.holders,
    (a, b, c) => Int(network.shape_of_triple(a, b, c) == shape),
  )
}

proof fn tallies_of_quadruples_add_up(
  network: Network,
  role: Role,
  shape: Shape,
  holds: fn(Int, Int, Int, Int) -> Int,
) {
  spec n = network.size()

  require shape == role.shape, shape.size == 4
  require every a in 0..n, b in 0..n, c in 0..n, d in 0..n {
    holds(a, b, c, d) == Int(network.role_in_quadruple(a, b, c, d) == role)
  }

  claim over_each(n, node => network.tally(node, role)) == role.holders * network.count(shape)

  prove every node in 0..n { network.tally(node, role) == triples_with(n, node, holds) } by {
    triples_with_is(
      n,
      node,
      holds,
      (b, c, d) => Int(network.role_in_quadruple(node, b, c, d) == role),
    )
  }

  quadruples_by_member(
    n,
    holds,
    node => network.tally(node, role),
    (a, b, c, d) => holds(a, b, c, d) + holds(b, a, c, d) + holds(c, a, b, d) + holds(d, a, b, c),
  )
  prove every a in 0..n, b in 0..a, c in 0..b, d in 0..c {
    holds(a, b, c, d) + holds(b, a, c, d) + holds(c, a, b, d) + holds(d, a, b, c)
      == role.holders * Int(network.shape_of_quadruple(a, b, c, d) == shape)
  } by {
    holders_in_quadruple(network, role, a, b, c, d)
  }

  quadruples_scale(
    n,
    (a, b, c, d) => holds(a, b, c, d) + holds(b, a, c, d) + holds(c, a, b, d) + holds(d, a, b, c),
    role.holders,
    (a, b, c, d) => Int(network.shape_of_quadruple(a, b, c, d) == shape),
  )
}

proof fn holders_in_quadruple(network: Network, role: Role, a: Int, b: Int, c: Int, d: Int) {
  claim Int(network.role_in_quadruple(a, b, c, d) == role)
      + Int(network.role_in_quadruple(b, a, c, d) == role)
      + Int(network.role_in_quadruple(c, a, b, d) == role)
      + Int(network.role_in_quadruple(d, a, b, c) == role)
    == if network.shape_of_quadruple(a, b, c, d) == role.shape { role.holders } else { 0 }
}

pub proof fn neighbor_pairs_fit(network: Network, node: Int) {
  spec n = network.size()

  claim 0
    <= over_pairs(
      n,
      (b, c) => Int(network.links(node, b) and network.links(node, c) and network.links(b, c)),
    )
    < 1 << 63
  claim 0
    <= over_pairs(n, (b, c) => Int(network.links(node, b) and network.links(node, c)))
    < 1 << 63

  pairs_within(
    n,
    (b, c) => Int(network.links(node, b) and network.links(node, c) and network.links(b, c)),
  )
  pairs_within(n, (b, c) => Int(network.links(node, b) and network.links(node, c)))
}

// Each pair of a node's neighbors makes a wedge with it, or a triangle if they're linked.
pub proof fn tallies_give_clustering(network: Network, node: Int) {
  spec n = network.size()
  spec degree = network.degree(node)
  spec linked = network.tally(node, :triangle_corner)
  spec pairs = linked + network.tally(node, :wedge_center)

  claim 0 <= degree <= n and 2 * pairs == degree * (degree - 1)
  claim 0 <= linked < 1 << 63 and 0 <= pairs < 1 << 63
  claim identical(network.clustering(node), share(linked, pairs))

  (corner, center) = (Role.triangle_corner, Role.wedge_center)
  neighbor_pairs_fit(network, node)
  each_within(n, other => Int(network.links(node, other)), 1)
  pairs_of_chosen(
    n,
    (b, c) => Int(network.links(node, b) and network.links(node, c)),
    other => Int(network.links(node, other)),
  )
  pairs_scale(
    n,
    (b, c) => Int(network.links(node, b) and network.links(node, c) and network.links(b, c)),
    1,
    (b, c) => Int(network.role_in_triple(node, b, c) == corner),
  )
  pairs_add(
    n,
    (b, c) => Int(network.links(node, b) and network.links(node, c)),
    (b, c) => Int(network.role_in_triple(node, b, c) == corner),
    1,
    (b, c) => Int(network.role_in_triple(node, b, c) == center),
  )
}

pub spec fn a_role_in(shape: Shape) -> Role {
  claim result.shape == shape

  match shape {
    :wedge => :wedge_center
    :triangle => :triangle_corner
    :path => :path_end
    :star => :star_hub
    :square => :square_corner
    :paw => :paw_hub
    :diamond => :diamond_tip
    :clique => :clique_member
  }
}

pub proof fn shape_count_is_natural(network: Network, shape: Shape) {
  claim network.count(shape) >= 0

  role = a_role_in(shape)
  prove every node in 0..network.size() { network.tally(node, role) >= 0 } by {
    tally_fits(network, node, role)
  }

  tallies_add_up(network, role)
}
