// Limits on sums, which show that counts fit in their types.

import ../definition/network { Network }
import ../definition/sums { over_each, over_pairs, over_triples }
import ../shapes { Role }

pub proof fn each_at_most(n: Int, f: fn(Int) -> Int, g: fn(Int) -> Int) {
  require every a in 0..n { 0 <= f(a) <= g(a) }
  decreases n

  claim 0 <= over_each(n, f) <= over_each(n, g)

  if n > 0 { each_at_most(n - 1, f, g) }
}

pub proof fn each_grows(count: Int, n: Int, f: fn(Int) -> Int) {
  require count <= n, every a in 0..n { f(a) >= 0 }
  decreases n - count

  claim over_each(count, f) <= over_each(n, f)

  if count < n { each_grows(count, n - 1, f) }
}

pub proof fn each_within(n: Int, f: fn(Int) -> Int, most: Int) {
  require n >= 0, every a in 0..n { 0 <= f(a) <= most }
  decreases n

  claim 0 <= over_each(n, f) <= n * most

  if n > 0 { each_within(n - 1, f, most) }
}

pub proof fn pairs_within(n: Int, f: fn(Int, Int) -> Int) {
  require n >= 0, every a in 0..n, b in 0..a { 0 <= f(a, b) <= 1 }
  decreases n

  claim 0 <= 2 * over_pairs(n, f) <= n * (n - 1)

  if n > 0 {
    pairs_within(n - 1, f)
    each_within(n - 1, b => f(n - 1, b), 1)
  }
}

pub proof fn triples_within(n: Int, f: fn(Int, Int, Int) -> Int) {
  require n >= 0, every a in 0..n, b in 0..a, c in 0..b { 0 <= f(a, b, c) <= 1 }
  decreases n

  claim 0 <= 6 * over_triples(n, f) <= n * n * n

  if n > 0 {
    triples_within(n - 1, f)
    pairs_within(n - 1, (b, c) => f(n - 1, b, c))
  }
}

// With at most 2^32 nodes, there are no more sets of three than this.
pub const most_triples: i128 = (i128(1) << 96) / 6

pub proof fn few_triples(n: Int, f: fn(Int, Int, Int) -> Int) {
  require 0 <= n <= u32.max_value(), every a in 0..n, b in 0..a, c in 0..b { 0 <= f(a, b, c) <= 1 }

  claim 0 <= over_triples(n, f) <= most_triples

  triples_within(n, f)
}

// A sum of terms from -3 to 3.
pub proof fn small_triples(n: Int, f: fn(Int, Int, Int) -> Int) {
  require 0 <= n <= u32.max_value(), every a in 0..n, b in 0..a, c in 0..b { f(a, b, c).abs() <= 3 }
  decreases n

  claim over_triples(n, f).abs() <= n * (3 << 64)

  if n > 0 {
    small_triples(n - 1, f)
    small_pairs(n - 1, (b, c) => f(n - 1, b, c))
  }
}

proof fn small_pairs(n: Int, f: fn(Int, Int) -> Int) {
  require 0 <= n <= u32.max_value(), every a in 0..n, b in 0..a { f(a, b).abs() <= 3 }
  decreases n

  claim over_pairs(n, f).abs() <= n * (3 << 32)

  if n > 0 {
    small_pairs(n - 1, f)
    prove every count in 0..n { over_each(count, b => f(n - 1, b)).abs() <= 3 * count }
  }
}

pub proof fn tally_fits(network: Network, node: Int, role: Role) {
  spec n = network.size()

  claim 0 <= network.tally(node, role) <= most_triples

  pairs_within(n, (b, c) => Int(network.role_in_triple(node, b, c) == role))
  few_triples(n, (b, c, d) => Int(network.role_in_quadruple(node, b, c, d) == role))
}
