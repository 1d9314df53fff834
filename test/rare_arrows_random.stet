// Checks where a few random one-way arrows fall, when they're shuffled among many mutual pairs.

import random
import ../tests/checks { check }
import ../tests/club { friendships }
import ../tests/graphs { Arrows, numbers, pairs_where }
import ../tests/placings { Backdrop }

fn check_random_arrows(edges: Arrows, seed: Int) {
  backdrop = Backdrop(edges, numbers(34), 4_000)
  var rng = random.new(seed)
  for _ in 0..25 {
    check("an arrangement's share", backdrop.gap_for_random_arrows(200, seed, edit rng) < 5.0)
  }
}

fn main() {
  seed = 7
  check_random_arrows(friendships(), seed)
  check_random_arrows(pairs_where(100, (a, b) => (b + 2) % (a + 2) == 0), seed)
}
