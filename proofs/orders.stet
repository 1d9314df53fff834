// Sums over nodes in every order, and how they compare with sums over sets and over lists.

import ../definition/sums { over_each, over_pairs, over_triples }
import ./summing {
  each_adds, each_at, each_scales, pairs_by_member, pairs_scale, pairs_with, triples_by_member,
  triples_scale,
}

// Sums over every a, b and c below n.
pub spec fn over_cube(n: Int, f: fn(Int, Int, Int) -> Int) -> Int {
  over_each(n, a => grid_with(n, a, f))
}

pub spec fn grid_with(n: Int, a: Int, f: fn(Int, Int, Int) -> Int) -> Int {
  over_each(n, b => over_each(n, c => f(a, b, c)))
}

// Works a sum out from the inside.
pub proof fn cube_by_lines(
  n: Int,
  f: fn(Int, Int, Int) -> Int,
  line: fn(Int, Int) -> Int,
  plane: fn(Int) -> Int,
) {
  require every a in 0..n, b in 0..n { line(a, b) == over_each(n, c => f(a, b, c)) }
  require every a in 0..n { plane(a) == over_each(n, b => line(a, b)) }

  claim over_cube(n, f) == over_each(n, plane)

  prove every a in 0..n { grid_with(n, a, f) == plane(a) }
}

// Each set of three comes in six orders.
pub proof fn cube_by_sets(n: Int, f: fn(Int, Int, Int) -> Int, sets: fn(Int, Int, Int) -> Int) {
  require every a in 0..n, b in 0..n { f(a, a, b) == 0 and f(a, b, a) == 0 and f(b, a, a) == 0 }
  require every a in 0..n, b in 0..a, c in 0..b {
    sets(a, b, c) == f(a, b, c) + f(a, c, b) + f(b, a, c) + f(b, c, a) + f(c, a, b) + f(c, b, a)
  }

  claim over_cube(n, f) == over_triples(n, sets)

  cube_by_pairs(n, f, (a, b, c) => f(a, b, c) + f(a, c, b), sets)
}

proof fn cube_by_pairs(
  n: Int,
  f: fn(Int, Int, Int) -> Int,
  both: fn(Int, Int, Int) -> Int,
  sets: fn(Int, Int, Int) -> Int,
) {
  require every a in 0..n, b in 0..n { f(a, a, b) == 0 and f(a, b, a) == 0 and f(b, a, a) == 0 }
  require every a in 0..n, b in 0..n, c in 0..n { both(a, b, c) == f(a, b, c) + f(a, c, b) }
  require every a in 0..n, b in 0..a, c in 0..b {
    sets(a, b, c) == both(a, b, c) + both(b, a, c) + both(c, a, b)
  }

  claim over_cube(n, f) == over_triples(n, sets)

  prove every a in 0..n { grid_with(n, a, f) == pairs_with(n, a, both) } by {
    pairs_by_member(
      n,
      (b, c) => f(a, b, c),
      b => over_each(n, c => f(a, b, c)),
      (b, c) => both(a, b, c),
    )
  }

  triples_by_member(n, both, a => grid_with(n, a, f), sets)
}

pub proof fn pairs_in_both_orders(n: Int, f: fn(Int, Int) -> Int) {
  require every a in 0..n, b in 0..n { f(a, a) == 0 and f(a, b) == f(b, a) }

  claim over_each(n, a => over_each(n, b => f(a, b))) == 2 * over_pairs(n, f)

  pairs_by_member(n, f, a => over_each(n, b => f(a, b)), (a, b) => 2 * f(a, b))
  pairs_scale(n, (a, b) => 2 * f(a, b), 2, f)
}

pub proof fn triples_in_all_orders(n: Int, f: fn(Int, Int, Int) -> Int) {
  require every a in 0..n, b in 0..n, c in 0..n {
    f(a, a, b) == 0 and f(a, b, c) == f(b, a, c) and f(a, b, c) == f(a, c, b)
  }

  claim over_cube(n, f) == 6 * over_triples(n, f)

  cube_by_sets(n, f, (a, b, c) => 6 * f(a, b, c))
  triples_scale(n, (a, b, c) => 6 * f(a, b, c), 6, f)
}

// A sum whose terms are all on one line.
pub proof fn cube_on_line(
  n: Int,
  f: fn(Int, Int, Int) -> Int,
  first: Int,
  second: Int,
  g: fn(Int) -> Int,
) {
  require 0 <= first < n, 0 <= second < n
  require every a in 0..n, b in 0..n, c in 0..n {
    f(a, b, c) == if a == first and b == second { g(c) } else { 0 }
  }

  claim over_cube(n, f) == over_each(n, g)

  total = over_each(n, g)

  prove every a in 0..n {
    over_each(n, b => if a == first and b == second { total } else { 0 })
      == if a == first { total } else { 0 }
  } by {
    each_at(n, b => if a == first and b == second { total } else { 0 }, second)
  }

  cube_by_lines(
    n,
    f,
    (a, b) => if a == first and b == second { total } else { 0 },
    a => if a == first { total } else { 0 },
  )
  each_at(n, a => if a == first { total } else { 0 }, first)
}

// A sum over a list of different nodes is one over all the nodes, in which the others add nothing.
pub proof fn list_as_each(nodes: [u32], f: fn(u32) -> Int, n: Int, g: fn(Int) -> Int) {
  require nodes.all_distinct(node => node), every node in nodes { node < n and g(node) == f(node) }
  require every a in 0..n { g(a) == 0 or lists(nodes, a) }

  claim nodes.sum(f) == over_each(n, g)

  list_as_listed(nodes, f, n, g)
  each_scales(n, a => if lists(nodes, a) { g(a) } else { 0 }, 1, g)
}

pub spec fn lists(nodes: [u32], node: Int) -> Bool {
  any listed in nodes { listed == node }
}

proof fn list_as_listed(nodes: [u32], f: fn(u32) -> Int, n: Int, g: fn(Int) -> Int) {
  require nodes.all_distinct(node => node), every node in nodes { node < n and g(node) == f(node) }
  decreases nodes.size

  claim nodes.sum(f) == over_each(n, a => if lists(nodes, a) { g(a) } else { 0 })

  if nodes.last() is some(last) {
    rest = nodes[..nodes.size - 1]
    list_as_listed(rest, f, n, g)
    each_at(n, a => if a == last { g(a) } else { 0 }, last)
    each_adds(
      n,
      a => if lists(nodes, a) { g(a) } else { 0 },
      a => if lists(rest, a) { g(a) } else { 0 },
      1,
      a => if a == last { g(a) } else { 0 },
    )
  }
}
