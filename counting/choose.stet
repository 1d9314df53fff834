// The number of ways to pick two or three of n things.

pub fn choose_two(n: Int) -> i128 {
  claim 2 * result == n * (n - 1)

  i128(n) * (n - 1) / 2
}

pub fn choose_three(n: Int) -> i128 {
  proved require 0 <= n <= u32.max_value()
  claim never panics
  claim 6 * result == n * (n - 1) * (n - 2)

  choose_two(n) * (n - 2) / 3
}
