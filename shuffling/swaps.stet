// The usual way to mix a network: two random links a-c and b-d become a-d and b-c.

import random
import ../patterns { Tie }
import ./wiring { Wiring }

// Tries one swap for every two pairs that have this tie. A try that's refused still counts, since
// trying again would favor the networks that allow the most swaps.
pub fn swap_pairs(edit wiring: Wiring, tie: Tie, edit rng: random.Rng) {
  var pairs = wiring.pairs_with(tie)
  for _ in 0..pairs.size.ceil_div(2) {
    (i, j) = (rng.below(pairs.size), rng.below(pairs.size))
    (a, c) = pairs[i]
    (b, d) = if rng.below(2) == 0 { (pairs[j].1, pairs[j].0) } else { pairs[j] }
    if wiring.swap(a, b, c, d) {
      pairs[i] = (a, d)
      pairs[j] = (b, c)
    }
  }
}
