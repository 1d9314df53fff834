// Giving a network's nodes other numbers changes none of its counts.

import ../definition/network { Network, network_of }
import ../shapes { Role, Shape }
import ./orders { lists }
import ./renumbering { each_renamed, is_choice, pairs_renamed, renamed, triples_renamed }
import ./summing { pairs_scale, triples_scale }
import ./totals { a_role_in, tallies_add_up }

// Whether `after` has the same links as `before`, once each node has its new number. It may also
// have nodes that have no links.
pub spec fn has_same_links(before: Network, after: Network, numbers: [u32]) -> Bool {
  n = before.size()
  m = after.size()
  is_choice(numbers, n, m)
    and (every a in 0..n, b in 0..n {
      after.links(renamed(numbers, a), renamed(numbers, b)) == before.links(a, b)
    })
    and every a in 0..m, b in 0..m {
      not after.links(a, b) or lists(numbers, a) and lists(numbers, b)
    }
}

pub proof fn renaming_keeps_degree(before: Network, after: Network, numbers: [u32], node: Int) {
  require has_same_links(before, after, numbers), before.has_node(node)

  claim after.degree(renamed(numbers, node)) == before.degree(node)

  new = renamed(numbers, node)
  each_renamed(
    before.size(),
    after.size(),
    numbers,
    b => Int(after.links(new, b)),
    b => Int(before.links(node, b)),
  )
}

pub proof fn renaming_keeps_tally(
  before: Network,
  after: Network,
  numbers: [u32],
  node: Int,
  role: Role,
) {
  spec n = before.size()
  spec m = after.size()

  require has_same_links(before, after, numbers), before.has_node(node)

  claim after.tally(renamed(numbers, node), role) == before.tally(node, role)

  new = renamed(numbers, node)
  if role.shape.size == 3 {
    pairs_renamed(
      n,
      m,
      numbers,
      (b, c) => Int(after.role_in_triple(new, b, c) == role),
      (b, c) => Int(before.role_in_triple(node, b, c) == role),
    )
  } else {
    prove every b in 0..n, c in 0..n, d in 0..n {
      after.role_in_quadruple(new, renamed(numbers, b), renamed(numbers, c), renamed(numbers, d))
        == before.role_in_quadruple(node, b, c, d)
    }

    triples_renamed(
      n,
      m,
      numbers,
      (b, c, d) => Int(after.role_in_quadruple(new, b, c, d) == role),
      (b, c, d) => Int(before.role_in_quadruple(node, b, c, d) == role),
    )
  }
}

pub proof fn renaming_keeps_count(before: Network, after: Network, numbers: [u32], shape: Shape) {
  spec n = before.size()
  spec m = after.size()

  require has_same_links(before, after, numbers)

  claim after.count(shape) == before.count(shape)

  role = a_role_in(shape)
  prove every node in 0..n {
    after.tally(renamed(numbers, node), role) == before.tally(node, role)
  } by {
    renaming_keeps_tally(before, after, numbers, node, role)
  }

  prove every node in 0..m {
    if not lists(numbers, node) { after.tally(node, role) == 0 }
  } by {
    lone_node_has_no_role(after, node, role)
  }

  each_renamed(n, m, numbers, node => after.tally(node, role), node => before.tally(node, role))
  tallies_add_up(before, role)
  tallies_add_up(after, role)
}

proof fn lone_node_has_no_role(network: Network, node: Int, role: Role) {
  spec n = network.size()

  require every other in 0..n { not network.links(node, other) }

  claim network.tally(node, role) == 0

  pairs_scale(n, (b, c) => Int(network.role_in_triple(node, b, c) == role), 0, (_, _) => 0)
  triples_scale(
    n,
    (b, c, d) => Int(network.role_in_quadruple(node, b, c, d) == role),
    0,
    (_, _, _) => 0,
  )
}

// Where each of the listed names is among all the names.
pub spec fn positions_in<Name: Key + Copy>(names: [Name], listed: [Name]) -> [u32] {
  opaque

  require names.size <= u32.max_value(), every name in listed { names.has(name) }

  claim result.size == listed.size
  claim every at, position in result { position < names.size and names[position] == listed[at] }

  last = listed.last() else return []
  positions_in(names, listed[..listed.size - 1]) + [u32(names.find(last) else 0)]
}

// A network needs only those of its nodes that have links.
pub proof fn linked_nodes_are_enough<Name: Key + Copy>(
  network: Network,
  names: [Name],
  edges: [(Name, Name)],
  listed: [Name],
) {
  require names.size <= u32.max_value(),
    names.all_distinct(name => name),
    listed.all_distinct(name => name)
  require every name in listed { names.has(name) }
  require every (a, b) in edges { a == b or listed.has(a) and listed.has(b) }
  require network.size() == listed.size
  require every a in 0..listed.size, b in 0..listed.size {
    network.links(a, b)
      == (a != b and (edges.has((listed[a], listed[b])) or edges.has((listed[b], listed[a]))))
  }

  claim has_same_links(network, network_of(names, edges), positions_in(names, listed))

  numbers = positions_in(names, listed)
  prove every at, name in names { not listed.has(name) or lists(numbers, at) }
}
