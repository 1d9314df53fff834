// Limits on sums, which show that counts fit in their types.

import ../definition/sums { over_each }

pub proof fn each_at_most(n: Int, f: fn(Int) -> Int, g: fn(Int) -> Int) {
  require every a in 0..n { 0 <= f(a) <= g(a) }
  decreases n

  claim 0 <= over_each(n, f) <= over_each(n, g)

  if n > 0 { each_at_most(n - 1, f, g) }
}

pub proof fn each_within(n: Int, f: fn(Int) -> Int, most: Int) {
  require n >= 0, every a in 0..n { 0 <= f(a) <= most }
  decreases n

  claim 0 <= over_each(n, f) <= n * most

  if n > 0 { each_within(n - 1, f, most) }
}
