// Giving a network's nodes other numbers changes none of its counts.

import ../definition/network { Network }
import ../definition/sums { over_each, over_pairs, over_triples }
import ../shapes { Role, Shape }
import ./orders { cube_by_sets, grid_with, list_as_each, over_cube }
import ./summing { pairs_by_member, pairs_scale, triples_scale }
import ./totals { tallies_add_up }

// Whether these are the numbers below n, in some order.
pub spec fn is_shuffle(numbers: [u32], n: Int) -> Bool {
  numbers.size == n
    and numbers.all_distinct(number => number)
    and every number in numbers { number < n }
}

pub spec fn renamed(numbers: [u32], node: Int) -> Int { numbers.get(node) else 0 }

// Whether `after` has the same links as `before`, once each node has its new number.
pub spec fn has_same_links(before: Network, after: Network, numbers: [u32]) -> Bool {
  spec n = before.size()
  after.size() == n and is_shuffle(numbers, n) and every a in 0..n, b in 0..n {
    after.links(renamed(numbers, a), renamed(numbers, b)) == before.links(a, b)
  }
}

pub proof fn renaming_keeps_degree(before: Network, after: Network, numbers: [u32], node: Int) {
  require has_same_links(before, after, numbers), before.has_node(node)

  claim after.degree(renamed(numbers, node)) == before.degree(node)

  new = renamed(numbers, node)
  each_shuffled(
    before.size(),
    numbers,
    b => Int(after.links(new, b)),
    b => Int(before.links(node, b)),
  )
}

pub proof fn renaming_keeps_tally(
  before: Network,
  after: Network,
  numbers: [u32],
  node: Int,
  role: Role,
) {
  spec n = before.size()

  require has_same_links(before, after, numbers), before.has_node(node)

  claim after.tally(renamed(numbers, node), role) == before.tally(node, role)

  new = renamed(numbers, node)
  if role.shape.size == 3 {
    pairs_shuffled(
      n,
      numbers,
      (b, c) => Int(after.role_in_triple(new, b, c) == role),
      (b, c) => Int(before.role_in_triple(node, b, c) == role),
    )
  } else {
    prove every b in 0..n, c in 0..n, d in 0..n {
      after.role_in_quadruple(new, renamed(numbers, b), renamed(numbers, c), renamed(numbers, d))
        == before.role_in_quadruple(node, b, c, d)
    }

    triples_shuffled(
      n,
      numbers,
      (b, c, d) => Int(after.role_in_quadruple(new, b, c, d) == role),
      (b, c, d) => Int(before.role_in_quadruple(node, b, c, d) == role),
    )
  }
}

pub proof fn renaming_keeps_count(before: Network, after: Network, numbers: [u32], shape: Shape) {
  spec n = before.size()

  require has_same_links(before, after, numbers)

  claim after.count(shape) == before.count(shape)

  role = a_role_in(shape)
  prove every node in 0..n {
    after.tally(renamed(numbers, node), role) == before.tally(node, role)
  } by {
    renaming_keeps_tally(before, after, numbers, node, role)
  }

  each_shuffled(n, numbers, node => after.tally(node, role), node => before.tally(node, role))
  tallies_add_up(before, role)
  tallies_add_up(after, role)
}

pub spec fn a_role_in(shape: Shape) -> Role {
  claim result.shape == shape

  match shape {
    :wedge => :wedge_center
    :triangle => :triangle_corner
    :path => :path_end
    :star => :star_hub
    :square => :square_corner
    :paw => :paw_hub
    :diamond => :diamond_tip
    :clique => :clique_member
  }
}

pub proof fn each_shuffled(n: Int, numbers: [u32], f: fn(Int) -> Int, g: fn(Int) -> Int) {
  require is_shuffle(numbers, n), every a in 0..n { g(a) == f(renamed(numbers, a)) }

  claim over_each(n, f) == over_each(n, g)

  pigeonhole_in_range(numbers, number => number, 0, n)
  list_as_each(numbers, number => f(number), n, f)
  prove every k in 0..=n { numbers[..k].sum(number => f(number)) == over_each(k, g) }
}

proof fn pairs_shuffled(n: Int, numbers: [u32], f: fn(Int, Int) -> Int, g: fn(Int, Int) -> Int) {
  require is_shuffle(numbers, n)
  require every a in 0..n, b in 0..n { f(a, a) == 0 and f(a, b) == f(b, a) }
  require every a in 0..n, b in 0..n { g(a, b) == f(renamed(numbers, a), renamed(numbers, b)) }

  claim over_pairs(n, f) == over_pairs(n, g)

  prove every a in 0..n {
    over_each(n, b => f(renamed(numbers, a), b)) == over_each(n, b => g(a, b))
  } by {
    each_shuffled(n, numbers, b => f(renamed(numbers, a), b), b => g(a, b))
  }

  each_shuffled(n, numbers, a => over_each(n, b => f(a, b)), a => over_each(n, b => g(a, b)))
  pairs_in_both_orders(n, f)
  pairs_in_both_orders(n, g)
}

proof fn pairs_in_both_orders(n: Int, f: fn(Int, Int) -> Int) {
  require every a in 0..n, b in 0..n { f(a, a) == 0 and f(a, b) == f(b, a) }

  claim over_each(n, a => over_each(n, b => f(a, b))) == 2 * over_pairs(n, f)

  pairs_by_member(n, f, a => over_each(n, b => f(a, b)), (a, b) => 2 * f(a, b))
  pairs_scale(n, (a, b) => 2 * f(a, b), 2, f)
}

pub proof fn triples_shuffled(
  n: Int,
  numbers: [u32],
  f: fn(Int, Int, Int) -> Int,
  g: fn(Int, Int, Int) -> Int,
) {
  require is_shuffle(numbers, n)
  require every a in 0..n, b in 0..n, c in 0..n {
    f(a, a, b) == 0 and f(a, b, c) == f(b, a, c) and f(a, b, c) == f(a, c, b)
  }

  require every a in 0..n, b in 0..n, c in 0..n {
    g(a, b, c) == f(renamed(numbers, a), renamed(numbers, b), renamed(numbers, c))
  }

  claim over_triples(n, f) == over_triples(n, g)

  prove every a in 0..n { grid_with(n, renamed(numbers, a), f) == grid_with(n, a, g) } by {
    grids_shuffled(n, numbers, renamed(numbers, a), f, a, g)
  }

  each_shuffled(n, numbers, a => grid_with(n, a, f), a => grid_with(n, a, g))
  triples_in_all_orders(n, f)
  triples_in_all_orders(n, g)
}

proof fn grids_shuffled(
  n: Int,
  numbers: [u32],
  new: Int,
  f: fn(Int, Int, Int) -> Int,
  a: Int,
  g: fn(Int, Int, Int) -> Int,
) {
  require is_shuffle(numbers, n)
  require every b in 0..n, c in 0..n {
    g(a, b, c) == f(new, renamed(numbers, b), renamed(numbers, c))
  }

  claim grid_with(n, new, f) == grid_with(n, a, g)

  prove every b in 0..n {
    over_each(n, c => f(new, renamed(numbers, b), c)) == over_each(n, c => g(a, b, c))
  } by {
    each_shuffled(n, numbers, c => f(new, renamed(numbers, b), c), c => g(a, b, c))
  }

  each_shuffled(
    n,
    numbers,
    b => over_each(n, c => f(new, b, c)),
    b => over_each(n, c => g(a, b, c)),
  )
}

proof fn triples_in_all_orders(n: Int, f: fn(Int, Int, Int) -> Int) {
  require every a in 0..n, b in 0..n, c in 0..n {
    f(a, a, b) == 0 and f(a, b, c) == f(b, a, c) and f(a, b, c) == f(a, c, b)
  }

  claim over_cube(n, f) == 6 * over_triples(n, f)

  cube_by_sets(n, f, (a, b, c) => 6 * f(a, b, c))
  triples_scale(n, (a, b, c) => 6 * f(a, b, c), 6, f)
}
