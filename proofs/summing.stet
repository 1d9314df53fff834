// Lemmas about sums over nodes, and over sets of them.
//
// The prover only knows that two sums are equal if their closures are written alike. So a lemma
// here takes a closure for each sum that it claims something of, and requires that their terms fit.

import ../definition/sums { over_each, over_pairs, over_quadruples, over_triples }

// A sum of `g + k * h` is that of g, plus k times that of h. The next three lemmas say so too.
pub proof fn each_adds(n: Int, f: fn(Int) -> Int, g: fn(Int) -> Int, k: Int, h: fn(Int) -> Int) {
  require every a in 0..n { f(a) == g(a) + k * h(a) }
  decreases n

  claim over_each(n, f) == over_each(n, g) + k * over_each(n, h)

  if n > 0 { each_adds(n - 1, f, g, k, h) }
}

pub proof fn pairs_add(
  n: Int,
  f: fn(Int, Int) -> Int,
  g: fn(Int, Int) -> Int,
  k: Int,
  h: fn(Int, Int) -> Int,
) {
  require every a in 0..n, b in 0..a { f(a, b) == g(a, b) + k * h(a, b) }

  decreases n

  claim over_pairs(n, f) == over_pairs(n, g) + k * over_pairs(n, h)

  if n > 0 {
    pairs_add(n - 1, f, g, k, h)
    each_adds(n - 1, b => f(n - 1, b), b => g(n - 1, b), k, b => h(n - 1, b))
  }
}

pub proof fn triples_add(
  n: Int,
  f: fn(Int, Int, Int) -> Int,
  g: fn(Int, Int, Int) -> Int,
  k: Int,
  h: fn(Int, Int, Int) -> Int,
) {
  require every a in 0..n, b in 0..a, c in 0..b { f(a, b, c) == g(a, b, c) + k * h(a, b, c) }

  decreases n

  claim over_triples(n, f) == over_triples(n, g) + k * over_triples(n, h)

  if n > 0 {
    triples_add(n - 1, f, g, k, h)
    pairs_add(
      n - 1,
      (b, c) => f(n - 1, b, c),
      (b, c) => g(n - 1, b, c),
      k,
      (b, c) => h(n - 1, b, c),
    )
  }
}

// A sum of `k * g` is k times that of g.
pub proof fn each_scales(n: Int, f: fn(Int) -> Int, k: Int, g: fn(Int) -> Int) {
  require every a in 0..n { f(a) == k * g(a) }

  claim over_each(n, f) == k * over_each(n, g)
}

pub proof fn pairs_scale(n: Int, f: fn(Int, Int) -> Int, k: Int, g: fn(Int, Int) -> Int) {
  require every a in 0..n, b in 0..a { f(a, b) == k * g(a, b) }

  claim over_pairs(n, f) == k * over_pairs(n, g)

  pairs_add(n, f, g, k - 1, g)
}

pub proof fn triples_scale(
  n: Int,
  f: fn(Int, Int, Int) -> Int,
  k: Int,
  g: fn(Int, Int, Int) -> Int,
) {
  require every a in 0..n, b in 0..a, c in 0..b { f(a, b, c) == k * g(a, b, c) }

  claim over_triples(n, f) == k * over_triples(n, g)

  triples_add(n, f, g, k - 1, g)
}

pub proof fn quadruples_scale(
  n: Int,
  f: fn(Int, Int, Int, Int) -> Int,
  k: Int,
  g: fn(Int, Int, Int, Int) -> Int,
) {
  require every a in 0..n, b in 0..a, c in 0..b, d in 0..c { f(a, b, c, d) == k * g(a, b, c, d) }

  decreases n

  claim over_quadruples(n, f) == k * over_quadruples(n, g)

  if n > 0 {
    quadruples_scale(n - 1, f, k, g)
    triples_scale(n - 1, (b, c, d) => f(n - 1, b, c, d), k, (b, c, d) => g(n - 1, b, c, d))
  }
}

// These sum the terms of f that start with `a`.
pub spec fn pairs_with(n: Int, a: Int, f: fn(Int, Int, Int) -> Int) -> Int {
  over_pairs(n, (b, c) => f(a, b, c))
}

pub spec fn triples_with(n: Int, a: Int, f: fn(Int, Int, Int, Int) -> Int) -> Int {
  over_triples(n, (b, c, d) => f(a, b, c, d))
}

pub proof fn pairs_with_is(n: Int, a: Int, f: fn(Int, Int, Int) -> Int, g: fn(Int, Int) -> Int) {
  require every b in 0..n, c in 0..b { f(a, b, c) == g(b, c) }

  claim pairs_with(n, a, f) == over_pairs(n, g)
}

pub proof fn triples_with_is(
  n: Int,
  a: Int,
  f: fn(Int, Int, Int, Int) -> Int,
  g: fn(Int, Int, Int) -> Int,
) {
  require every b in 0..n, c in 0..b, d in 0..c { f(a, b, c, d) == g(b, c, d) }

  claim triples_with(n, a, f) == over_triples(n, g)

  triples_scale(n, (b, c, d) => f(a, b, c, d), 1, g)
}

// To sum over each node and each set of others, sum over the larger sets and each of their members.
pub proof fn pairs_by_member(
  n: Int,
  f: fn(Int, Int) -> Int,
  nodes: fn(Int) -> Int,
  sets: fn(Int, Int) -> Int,
) {
  require every a in 0..n { f(a, a) == 0 and nodes(a) == over_each(n, b => f(a, b)) }
  require every a in 0..n, b in 0..a { sets(a, b) == f(a, b) + f(b, a) }

  claim over_each(n, nodes) == over_pairs(n, sets)

  each_scales(n, nodes, 1, a => over_each(n, b => f(a, b)))
  pairs_by_last_member(n, f, sets)
}

proof fn pairs_by_last_member(n: Int, f: fn(Int, Int) -> Int, sets: fn(Int, Int) -> Int) {
  require every a in 0..n { f(a, a) == 0 }
  require every a in 0..n, b in 0..a { sets(a, b) == f(a, b) + f(b, a) }

  decreases n

  claim over_each(n, a => over_each(n, b => f(a, b))) == over_pairs(n, sets)

  if n > 0 {
    m = n - 1
    pairs_by_last_member(m, f, sets)
    each_adds(m, a => over_each(n, b => f(a, b)), a => over_each(m, b => f(a, b)), 1, a => f(a, m))
    each_adds(m, b => sets(n - 1, b), b => f(m, b), 1, a => f(a, m))
  }
}

pub proof fn triples_by_member(
  n: Int,
  f: fn(Int, Int, Int) -> Int,
  nodes: fn(Int) -> Int,
  sets: fn(Int, Int, Int) -> Int,
) {
  require every a in 0..n { nodes(a) == pairs_with(n, a, f) }
  require every a in 0..n, b in 0..n { f(a, a, b) == 0 and f(a, b, a) == 0 }

  require every a in 0..n, b in 0..a, c in 0..b {
    sets(a, b, c) == f(a, b, c) + f(b, a, c) + f(c, a, b)
  }

  claim over_each(n, nodes) == over_triples(n, sets)

  triples_by_last_member(n, f, sets)
}

proof fn triples_by_last_member(
  n: Int,
  f: fn(Int, Int, Int) -> Int,
  sets: fn(Int, Int, Int) -> Int,
) {
  require every a in 0..n, b in 0..n { f(a, a, b) == 0 and f(a, b, a) == 0 }

  require every a in 0..n, b in 0..a, c in 0..b {
    sets(a, b, c) == f(a, b, c) + f(b, a, c) + f(c, a, b)
  }

  decreases n

  claim over_each(n, a => pairs_with(n, a, f)) == over_triples(n, sets)

  if n > 0 {
    m = n - 1
    triples_by_last_member(m, f, sets)

    each_adds(
      m,
      a => pairs_with(n, a, f),
      a => pairs_with(m, a, f),
      1,
      a => over_each(m, c => f(a, m, c)),
    )
    prove pairs_with(n, m, f) == pairs_with(m, m, f)
    pairs_by_member(
      m,
      (a, c) => f(a, m, c),
      a => over_each(m, c => f(a, m, c)),
      (b, c) => f(b, m, c) + f(c, m, b),
    )
    pairs_add(
      m,
      (b, c) => sets(n - 1, b, c),
      (b, c) => f(m, b, c),
      1,
      (b, c) => f(b, m, c) + f(c, m, b),
    )
  }
}

pub proof fn quadruples_by_member(
  n: Int,
  f: fn(Int, Int, Int, Int) -> Int,
  nodes: fn(Int) -> Int,
  sets: fn(Int, Int, Int, Int) -> Int,
) {
  require every a in 0..n { nodes(a) == triples_with(n, a, f) }
  require every a in 0..n, b in 0..n, c in 0..n {
    f(a, a, b, c) == 0 and f(a, b, a, c) == 0 and f(a, b, c, a) == 0
  }

  require every a in 0..n, b in 0..a, c in 0..b, d in 0..c {
    sets(a, b, c, d) == f(a, b, c, d) + f(b, a, c, d) + f(c, a, b, d) + f(d, a, b, c)
  }

  claim over_each(n, nodes) == over_quadruples(n, sets)

  quadruples_by_last_member(n, f, sets)
}

proof fn quadruples_by_last_member(
  n: Int,
  f: fn(Int, Int, Int, Int) -> Int,
  sets: fn(Int, Int, Int, Int) -> Int,
) {
  require every a in 0..n, b in 0..n, c in 0..n {
    f(a, a, b, c) == 0 and f(a, b, a, c) == 0 and f(a, b, c, a) == 0
  }

  require every a in 0..n, b in 0..a, c in 0..b, d in 0..c {
    sets(a, b, c, d) == f(a, b, c, d) + f(b, a, c, d) + f(c, a, b, d) + f(d, a, b, c)
  }

  decreases n

  claim over_each(n, a => triples_with(n, a, f)) == over_quadruples(n, sets)

  if n > 0 {
    m = n - 1
    quadruples_by_last_member(m, f, sets)
    prove every a in 0..n {
      triples_with(n, a, f) == triples_with(m, a, f) + pairs_with(m, a, (x, c, d) => f(x, m, c, d))
    } by {
      triples_with_one_more(m, a, f, (x, c, d) => f(x, m, c, d))
    }

    each_adds(
      m,
      a => triples_with(n, a, f),
      a => triples_with(m, a, f),
      1,
      a => pairs_with(m, a, (x, c, d) => f(x, m, c, d)),
    )
    pairs_with_is(m, m, (x, c, d) => f(x, m, c, d), (_, _) => 0)
    pairs_scale(m, (_, _) => 0, 0, (_, _) => 0)
    triples_by_member(
      m,
      (x, c, d) => f(x, m, c, d),
      a => pairs_with(m, a, (x, c, d) => f(x, m, c, d)),
      (b, c, d) => f(b, m, c, d) + f(c, m, b, d) + f(d, m, b, c),
    )
    triples_add(
      m,
      (b, c, d) => sets(n - 1, b, c, d),
      (b, c, d) => f(m, b, c, d),
      1,
      (b, c, d) => f(b, m, c, d) + f(c, m, b, d) + f(d, m, b, c),
    )
  }
}

proof fn triples_with_one_more(
  n: Int,
  a: Int,
  f: fn(Int, Int, Int, Int) -> Int,
  added: fn(Int, Int, Int) -> Int,
) {
  require n >= 0, every c in 0..n, d in 0..c { added(a, c, d) == f(a, n, c, d) }

  claim triples_with(n + 1, a, f) == triples_with(n, a, f) + pairs_with(n, a, added)

  triples_grow(n, (b, c, d) => f(a, b, c, d), (b, c) => added(a, b, c))
}

pub proof fn triples_grow(m: Int, f: fn(Int, Int, Int) -> Int, added: fn(Int, Int) -> Int) {
  require m >= 0, every b in 0..m, c in 0..b { added(b, c) == f(m, b, c) }

  claim over_triples(m + 1, f) == over_triples(m, f) + over_pairs(m, added)

  n = m + 1
  pairs_scale(m, (b, c) => f(n - 1, b, c), 1, added)
}

// A sum of one term.
pub proof fn each_at(n: Int, f: fn(Int) -> Int, at: Int) {
  require every a in 0..n { a == at or f(a) == 0 }
  decreases n

  claim over_each(n, f) == if 0 <= at < n { f(at) } else { 0 }

  if n > 0 { each_at(n - 1, f, at) }
}

// Two sums that differ in one term.
pub proof fn each_differs_at(n: Int, f: fn(Int) -> Int, g: fn(Int) -> Int, at: Int) {
  require every a in 0..n { a == at or f(a) == g(a) }
  decreases n

  claim over_each(n, f) - over_each(n, g) == if 0 <= at < n { f(at) - g(at) } else { 0 }

  if n > 0 { each_differs_at(n - 1, f, g, at) }
}

// A sum that leaves out up to two of another's terms.
pub proof fn each_without(n: Int, f: fn(Int) -> Int, g: fn(Int) -> Int, first: Int, second: Int) {
  require first != second,
    every a in 0..n {
      f(a) == if a == first or a == second { 0 } else { g(a) }
    }

  decreases n

  claim over_each(n, f)
    == over_each(n, g)
      - (if 0 <= first < n { g(first) } else { 0 })
      - (if 0 <= second < n { g(second) } else { 0 })

  if n > 0 { each_without(n - 1, f, g, first, second) }
}

pub proof fn each_is_positive(n: Int, f: fn(Int) -> Int) {
  require every a in 0..n { f(a) >= 0 }
  decreases n

  claim over_each(n, f) >= 0 and (over_each(n, f) > 0) == any a in 0..n { f(a) > 0 }

  if n > 0 { each_is_positive(n - 1, f) }
}

// These two sums can stop where their terms do.
pub proof fn pairs_end_at(end: Int, n: Int, f: fn(Int, Int) -> Int) {
  require 0 <= end <= n, every a in end..n, b in 0..a { f(a, b) == 0 }
  decreases n

  claim over_pairs(n, f) == over_pairs(end, f)

  if n > end { pairs_end_at(end, n - 1, f) }
}

pub proof fn triples_end_at(end: Int, n: Int, f: fn(Int, Int, Int) -> Int) {
  require 0 <= end <= n, every a in end..n, b in 0..a, c in 0..b { f(a, b, c) == 0 }
  decreases n

  claim over_triples(n, f) == over_triples(end, f)

  if n > end {
    triples_end_at(end, n - 1, f)
    pairs_scale(n - 1, (b, c) => f(n - 1, b, c), 0, (_, _) => 0)
  }
}

// Of k things that are chosen, there are k(k - 1) / 2 pairs.
pub proof fn pairs_of_chosen(n: Int, both: fn(Int, Int) -> Int, chosen: fn(Int) -> Int) {
  require every a in 0..n { 0 <= chosen(a) <= 1 }
  require every a in 0..n, b in 0..a { both(a, b) == Int(chosen(a) == 1 and chosen(b) == 1) }
  decreases n

  claim 2 * over_pairs(n, both) == over_each(n, chosen) * (over_each(n, chosen) - 1)

  if n > 0 {
    pairs_of_chosen(n - 1, both, chosen)
    each_scales(n - 1, b => both(n - 1, b), chosen(n - 1), chosen)
  }
}

pub proof fn count_triples(n: Int, one: fn(Int, Int, Int) -> Int) {
  require n >= 0, every a in 0..n, b in 0..a, c in 0..b { one(a, b, c) == 1 }
  decreases n

  claim 6 * over_triples(n, one) == n * (n - 1) * (n - 2)

  if n > 0 {
    count_triples(n - 1, one)
    pairs_of_chosen(n - 1, (b, c) => one(n - 1, b, c), _ => 1)
    prove over_each(n - 1, _ => 1) == n - 1
  }
}

// Each pair is in n - 2 sets of three.
pub proof fn triples_of_pairs(n: Int, sets: fn(Int, Int, Int) -> Int, f: fn(Int, Int) -> Int) {
  require every a in 0..n, b in 0..a, c in 0..b { sets(a, b, c) == f(a, b) + f(a, c) + f(b, c) }
  decreases n

  claim over_triples(n, sets) == (n - 2) * over_pairs(n, f)

  if n > 0 {
    triples_of_pairs(n - 1, sets, f)
    pairs_of_each(n - 1, (b, c) => f(n - 1, b) + f(n - 1, c), b => f(n - 1, b))
    pairs_add(n - 1, (b, c) => sets(n - 1, b, c), f, 1, (b, c) => f(n - 1, b) + f(n - 1, c))
  }
}

proof fn pairs_of_each(n: Int, sets: fn(Int, Int) -> Int, f: fn(Int) -> Int) {
  require every a in 0..n, b in 0..a { sets(a, b) == f(a) + f(b) }
  decreases n

  claim over_pairs(n, sets) == (n - 1) * over_each(n, f)

  if n > 0 {
    pairs_of_each(n - 1, sets, f)
    each_adds(n - 1, b => sets(n - 1, b), f, f(n - 1), _ => 1)
    prove over_each(n - 1, _ => 1) == n - 1
  }
}
