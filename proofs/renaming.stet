// Giving a network's nodes other numbers changes none of its counts.

import ../definition/network { Network, network_of }
import ../definition/sums { over_each, over_pairs, over_triples }
import ../shapes { Role, Shape }
import ./orders { grid_with, list_as_each, lists, pairs_in_both_orders, triples_in_all_orders }
import ./summing { each_at, pairs_scale, triples_scale }
import ./totals { tallies_add_up }

// Whether these are n different numbers below m.
pub spec fn is_choice(numbers: [u32], n: Int, m: Int) -> Bool {
  numbers.size == n
    and numbers.all_distinct(number => number)
    and every number in numbers { number < m }
}

// Whether these are the numbers below n, in some order.
pub spec fn is_renumbering(numbers: [u32], n: Int) -> Bool { is_choice(numbers, n, n) }

pub proof fn renumbering_has_each_number(numbers: [u32], n: Int) {
  require is_renumbering(numbers, n)

  claim every number in 0..n { lists(numbers, number) }

  pigeonhole_in_range(numbers, number => number, 0, n)
}

pub spec fn renamed(numbers: [u32], node: Int) -> Int { numbers.get(node) else 0 }

// Whether `after` has the same links as `before`, once each node has its new number. It may also
// have nodes that have no links.
pub spec fn has_same_links(before: Network, after: Network, numbers: [u32]) -> Bool {
  n = before.size()
  m = after.size()
  is_choice(numbers, n, m)
    and (every a in 0..n, b in 0..n {
      after.links(renamed(numbers, a), renamed(numbers, b)) == before.links(a, b)
    })
    and every a in 0..m, b in 0..m {
      not after.links(a, b) or lists(numbers, a) and lists(numbers, b)
    }
}

pub proof fn renaming_keeps_degree(before: Network, after: Network, numbers: [u32], node: Int) {
  require has_same_links(before, after, numbers), before.has_node(node)

  claim after.degree(renamed(numbers, node)) == before.degree(node)

  new = renamed(numbers, node)
  each_renamed(
    before.size(),
    after.size(),
    numbers,
    b => Int(after.links(new, b)),
    b => Int(before.links(node, b)),
  )
}

pub proof fn renaming_keeps_tally(
  before: Network,
  after: Network,
  numbers: [u32],
  node: Int,
  role: Role,
) {
  spec n = before.size()
  spec m = after.size()

  require has_same_links(before, after, numbers), before.has_node(node)

  claim after.tally(renamed(numbers, node), role) == before.tally(node, role)

  new = renamed(numbers, node)
  if role.shape.size == 3 {
    pairs_renamed(
      n,
      m,
      numbers,
      (b, c) => Int(after.role_in_triple(new, b, c) == role),
      (b, c) => Int(before.role_in_triple(node, b, c) == role),
    )
  } else {
    prove every b in 0..n, c in 0..n, d in 0..n {
      after.role_in_quadruple(new, renamed(numbers, b), renamed(numbers, c), renamed(numbers, d))
        == before.role_in_quadruple(node, b, c, d)
    }

    triples_renamed(
      n,
      m,
      numbers,
      (b, c, d) => Int(after.role_in_quadruple(new, b, c, d) == role),
      (b, c, d) => Int(before.role_in_quadruple(node, b, c, d) == role),
    )
  }
}

pub proof fn renaming_keeps_count(before: Network, after: Network, numbers: [u32], shape: Shape) {
  spec n = before.size()
  spec m = after.size()

  require has_same_links(before, after, numbers)

  claim after.count(shape) == before.count(shape)

  role = a_role_in(shape)
  prove every node in 0..n {
    after.tally(renamed(numbers, node), role) == before.tally(node, role)
  } by {
    renaming_keeps_tally(before, after, numbers, node, role)
  }

  prove every node in 0..m {
    if not lists(numbers, node) { after.tally(node, role) == 0 }
  } by {
    lone_node_has_no_role(after, node, role)
  }

  each_renamed(n, m, numbers, node => after.tally(node, role), node => before.tally(node, role))
  tallies_add_up(before, role)
  tallies_add_up(after, role)
}

proof fn lone_node_has_no_role(network: Network, node: Int, role: Role) {
  spec n = network.size()

  require every other in 0..n { not network.links(node, other) }

  claim network.tally(node, role) == 0

  pairs_scale(n, (b, c) => Int(network.role_in_triple(node, b, c) == role), 0, (_, _) => 0)
  triples_scale(
    n,
    (b, c, d) => Int(network.role_in_quadruple(node, b, c, d) == role),
    0,
    (_, _, _) => 0,
  )
}

pub spec fn a_role_in(shape: Shape) -> Role {
  claim result.shape == shape

  match shape {
    :wedge => :wedge_center
    :triangle => :triangle_corner
    :path => :path_end
    :star => :star_hub
    :square => :square_corner
    :paw => :paw_hub
    :diamond => :diamond_tip
    :clique => :clique_member
  }
}

// These compare a sum of g, over n nodes, with one of f over m, in which those have new numbers and
// any others add nothing.
pub proof fn each_renamed(n: Int, m: Int, numbers: [u32], f: fn(Int) -> Int, g: fn(Int) -> Int) {
  require is_choice(numbers, n, m), every a in 0..n { g(a) == f(renamed(numbers, a)) }
  require every a in 0..m { lists(numbers, a) or f(a) == 0 }

  claim over_each(m, f) == over_each(n, g)

  list_as_each(numbers, number => f(number), m, f)
  prove every k in 0..=n { numbers[..k].sum(number => f(number)) == over_each(k, g) }
}

proof fn pairs_renamed(
  n: Int,
  m: Int,
  numbers: [u32],
  f: fn(Int, Int) -> Int,
  g: fn(Int, Int) -> Int,
) {
  require is_choice(numbers, n, m)
  require every a in 0..m, b in 0..m {
    f(a, a) == 0 and f(a, b) == f(b, a) and (lists(numbers, a) or f(a, b) == 0)
  }

  require every a in 0..n, b in 0..n { g(a, b) == f(renamed(numbers, a), renamed(numbers, b)) }

  claim over_pairs(m, f) == over_pairs(n, g)

  prove every a in 0..n {
    over_each(m, b => f(renamed(numbers, a), b)) == over_each(n, b => g(a, b))
  } by {
    each_renamed(n, m, numbers, b => f(renamed(numbers, a), b), b => g(a, b))
  }

  prove every a in 0..m {
    if not lists(numbers, a) { over_each(m, b => f(a, b)) == 0 }
  } by {
    each_at(m, b => f(a, b), -1)
  }

  each_renamed(n, m, numbers, a => over_each(m, b => f(a, b)), a => over_each(n, b => g(a, b)))
  pairs_in_both_orders(n, g)
}

pub proof fn triples_renamed(
  n: Int,
  m: Int,
  numbers: [u32],
  f: fn(Int, Int, Int) -> Int,
  g: fn(Int, Int, Int) -> Int,
) {
  require is_choice(numbers, n, m)
  require every a in 0..m, b in 0..m, c in 0..m {
    f(a, a, b) == 0 and f(a, b, c) == f(b, a, c) and f(a, b, c) == f(a, c, b)
  }

  require every a in 0..m, b in 0..m, c in 0..m { lists(numbers, a) or f(a, b, c) == 0 }
  require every a in 0..n, b in 0..n, c in 0..n {
    g(a, b, c) == f(renamed(numbers, a), renamed(numbers, b), renamed(numbers, c))
  }

  claim over_triples(m, f) == over_triples(n, g)

  prove every a in 0..n { grid_with(m, renamed(numbers, a), f) == grid_with(n, a, g) } by {
    grids_renamed(n, m, numbers, renamed(numbers, a), f, a, g)
  }

  prove every a in 0..m {
    if not lists(numbers, a) { grid_with(m, a, f) == 0 }
  } by {
    prove every b in 0..m { over_each(m, c => f(a, b, c)) == 0 } by {
      each_at(m, c => f(a, b, c), -1)
    }
  }

  each_renamed(n, m, numbers, a => grid_with(m, a, f), a => grid_with(n, a, g))
  triples_in_all_orders(n, g)
}

proof fn grids_renamed(
  n: Int,
  m: Int,
  numbers: [u32],
  new: Int,
  f: fn(Int, Int, Int) -> Int,
  a: Int,
  g: fn(Int, Int, Int) -> Int,
) {
  require is_choice(numbers, n, m)
  require every b in 0..n, c in 0..n {
    g(a, b, c) == f(new, renamed(numbers, b), renamed(numbers, c))
  }

  require every b in 0..m, c in 0..m {
    f(new, b, c) == 0 or lists(numbers, b) and lists(numbers, c)
  }

  claim grid_with(m, new, f) == grid_with(n, a, g)

  prove every b in 0..n {
    over_each(m, c => f(new, renamed(numbers, b), c)) == over_each(n, c => g(a, b, c))
  } by {
    each_renamed(n, m, numbers, c => f(new, renamed(numbers, b), c), c => g(a, b, c))
  }

  prove every b in 0..m {
    if not lists(numbers, b) { over_each(m, c => f(new, b, c)) == 0 }
  } by {
    each_at(m, c => f(new, b, c), -1)
  }

  each_renamed(
    n,
    m,
    numbers,
    b => over_each(m, c => f(new, b, c)),
    b => over_each(n, c => g(a, b, c)),
  )
}

// Where each of the listed names is among all the names.
pub spec fn positions_in<Name: Key + Copy>(names: [Name], listed: [Name]) -> [u32] {
  opaque

  require names.size <= u32.max_value(), every name in listed { names.has(name) }

  claim result.size == listed.size
  claim every at, position in result { position < names.size and names[position] == listed[at] }

  last = listed.last() else return []
  positions_in(names, listed[..listed.size - 1]) + [u32(names.find(last) else 0)]
}

// A network needs only those of its nodes that have links.
pub proof fn linked_nodes_are_enough<Name: Key + Copy>(
  network: Network,
  names: [Name],
  edges: [(Name, Name)],
  listed: [Name],
) {
  require names.size <= u32.max_value(),
    names.all_distinct(name => name),
    listed.all_distinct(name => name)
  require every name in listed { names.has(name) }
  require every (a, b) in edges { a == b or listed.has(a) and listed.has(b) }
  require network.size() == listed.size
  require every a in 0..listed.size, b in 0..listed.size {
    network.links(a, b)
      == (a != b and (edges.has((listed[a], listed[b])) or edges.has((listed[b], listed[a]))))
  }

  claim has_same_links(network, network_of(names, edges), positions_in(names, listed))

  numbers = positions_in(names, listed)
  prove every at, name in names { not listed.has(name) or lists(numbers, at) }
}
