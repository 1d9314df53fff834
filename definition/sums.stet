// Sums over the numbers below n, and over the sets of two, three or four of them. Each set is
// visited once, with its members from the highest to the lowest.

pub spec fn over_each(n: Int, f: fn(Int) -> Int) -> Int {
  decreases n

  if n <= 0 { 0 } else { over_each(n - 1, f) + f(n - 1) }
}

pub spec fn over_pairs(n: Int, f: fn(Int, Int) -> Int) -> Int {
  decreases n

  if n <= 0 { 0 } else { over_pairs(n - 1, f) + over_each(n - 1, b => f(n - 1, b)) }
}

pub spec fn over_triples(n: Int, f: fn(Int, Int, Int) -> Int) -> Int {
  decreases n

  if n <= 0 {
    0
  } else {
    over_triples(n - 1, f) + over_pairs(n - 1, (b, c) => f(n - 1, b, c))
  }
}

pub spec fn over_quadruples(n: Int, f: fn(Int, Int, Int, Int) -> Int) -> Int {
  decreases n

  if n <= 0 { return 0 }
  over_quadruples(n - 1, f) + over_triples(n - 1, (b, c, d) => f(n - 1, b, c, d))
}
