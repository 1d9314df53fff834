// Compares a pecking order that has a few draws. The right figures are from long runs of a separate
// sampler, and the ranges allow for chance.

import census
import ../tests/checks { check, check_between }
import ../tests/hard_networks { pecking_order }

fn main() {
  arrows = pecking_order(100, 10)
  found = census.compare_triads(arrows, seed: 7, shuffles: 1_000).figures(:closed_chain)
  check("the count", arrows.size == 4_960 and found.count == 710)
  check_between("the mean", found.mean, 51.0, 57.0)
  check_between("the deviation", found.deviation, 7.5, 11.5)
}
