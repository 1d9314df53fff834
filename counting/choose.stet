// The number of ways to pick two or three of n things.

pub fn choose_two(n: Int) -> i128 { i128(n) * (n - 1) / 2 }

pub fn choose_three(n: Int) -> i128 { choose_two(n) * (n - 2) / 3 }
