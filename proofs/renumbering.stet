// Sums whose terms have been given new numbers.

import ../definition/sums { over_each, over_pairs, over_triples }
import ./orders { grid_with, list_as_each, lists, pairs_in_both_orders, triples_in_all_orders }
import ./summing { each_adds, each_at }

// Whether these are n different numbers below m.
pub spec fn is_choice(numbers: [u32], n: Int, m: Int) -> Bool {
  numbers.size == n
    and numbers.all_distinct(number => number)
    and every number in numbers { number < m }
}

// Whether these are the numbers below n, in some order.
pub spec fn is_renumbering(numbers: [u32], n: Int) -> Bool { is_choice(numbers, n, n) }

pub proof fn renumbering_has_each_number(numbers: [u32], n: Int) {
  require is_renumbering(numbers, n)

  claim every number in 0..n { lists(numbers, number) }

  pigeonhole_in_range(numbers, number => number, 0, n)
}

pub spec fn renamed(numbers: [u32], node: Int) -> Int { numbers.get(node) else 0 }

// These compare a sum of g, over n nodes, with one of f over m, in which those have new numbers and
// any others add nothing.
pub proof fn each_renamed(n: Int, m: Int, numbers: [u32], f: fn(Int) -> Int, g: fn(Int) -> Int) {
  require is_choice(numbers, n, m), every a in 0..n { g(a) == f(renamed(numbers, a)) }
  require every a in 0..m { lists(numbers, a) or f(a) == 0 }

  claim over_each(m, f) == over_each(n, g)

  list_as_each(numbers, number => f(number), m, f)
  prove every k in 0..=n { numbers[..k].sum(number => f(number)) == over_each(k, g) }
}

pub proof fn pairs_renamed(
  n: Int,
  m: Int,
  numbers: [u32],
  f: fn(Int, Int) -> Int,
  g: fn(Int, Int) -> Int,
) {
  require is_choice(numbers, n, m)
  require every a in 0..m, b in 0..m {
    f(a, a) == 0 and f(a, b) == f(b, a) and (lists(numbers, a) or f(a, b) == 0)
  }

  require every a in 0..n, b in 0..n { g(a, b) == f(renamed(numbers, a), renamed(numbers, b)) }

  claim over_pairs(m, f) == over_pairs(n, g)

  prove every a in 0..n {
    over_each(m, b => f(renamed(numbers, a), b)) == over_each(n, b => g(a, b))
  } by {
    each_renamed(n, m, numbers, b => f(renamed(numbers, a), b), b => g(a, b))
  }

  prove every a in 0..m {
    if not lists(numbers, a) { over_each(m, b => f(a, b)) == 0 }
  } by {
    each_at(m, b => f(a, b), -1)
  }

  each_renamed(n, m, numbers, a => over_each(m, b => f(a, b)), a => over_each(n, b => g(a, b)))
  pairs_in_both_orders(n, g)
}

pub proof fn triples_renamed(
  n: Int,
  m: Int,
  numbers: [u32],
  f: fn(Int, Int, Int) -> Int,
  g: fn(Int, Int, Int) -> Int,
) {
  require is_choice(numbers, n, m)
  require every a in 0..m, b in 0..m, c in 0..m {
    f(a, a, b) == 0 and f(a, b, c) == f(b, a, c) and f(a, b, c) == f(a, c, b)
  }

  require every a in 0..m, b in 0..m, c in 0..m { lists(numbers, a) or f(a, b, c) == 0 }
  require every a in 0..n, b in 0..n, c in 0..n {
    g(a, b, c) == f(renamed(numbers, a), renamed(numbers, b), renamed(numbers, c))
  }

  claim over_triples(m, f) == over_triples(n, g)

  prove every a in 0..n { grid_with(m, renamed(numbers, a), f) == grid_with(n, a, g) } by {
    grids_renamed(n, m, numbers, renamed(numbers, a), f, a, g)
  }

  prove every a in 0..m {
    if not lists(numbers, a) { grid_with(m, a, f) == 0 }
  } by {
    prove every b in 0..m { over_each(m, c => f(a, b, c)) == 0 } by {
      each_at(m, c => f(a, b, c), -1)
    }
  }

  each_renamed(n, m, numbers, a => grid_with(m, a, f), a => grid_with(n, a, g))
  triples_in_all_orders(n, g)
}

proof fn grids_renamed(
  n: Int,
  m: Int,
  numbers: [u32],
  new: Int,
  f: fn(Int, Int, Int) -> Int,
  a: Int,
  g: fn(Int, Int, Int) -> Int,
) {
  require is_choice(numbers, n, m)
  require every b in 0..n, c in 0..n {
    g(a, b, c) == f(new, renamed(numbers, b), renamed(numbers, c))
  }

  require every b in 0..m, c in 0..m {
    f(new, b, c) == 0 or lists(numbers, b) and lists(numbers, c)
  }

  claim grid_with(m, new, f) == grid_with(n, a, g)

  prove every b in 0..n {
    over_each(m, c => f(new, renamed(numbers, b), c)) == over_each(n, c => g(a, b, c))
  } by {
    each_renamed(n, m, numbers, c => f(new, renamed(numbers, b), c), c => g(a, b, c))
  }

  prove every b in 0..m {
    if not lists(numbers, b) { over_each(m, c => f(new, b, c)) == 0 }
  } by {
    each_at(m, c => f(new, b, c), -1)
  }

  each_renamed(
    n,
    m,
    numbers,
    b => over_each(m, c => f(new, b, c)),
    b => over_each(n, c => g(a, b, c)),
  )
}

// Two sums that differ only in the terms that `group` lists.
pub proof fn each_differs_among(
  n: Int,
  f: fn(Int) -> Int,
  g: fn(Int) -> Int,
  group: [u32],
  gain: fn(Int) -> Int,
) {
  require is_choice(group, group.size, n), every a in 0..n { lists(group, a) or f(a) == g(a) }
  require every at in 0..group.size { gain(at) == f(renamed(group, at)) - g(renamed(group, at)) }

  claim over_each(n, f) == over_each(n, g) + over_each(group.size, gain)

  each_renamed(group.size, n, group, a => f(a) - g(a), gain)
  each_adds(n, f, g, 1, a => f(a) - g(a))
}
