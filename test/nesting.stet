// Compares pecking orders and nested networks. The right figures are from long runs of separate
// samplers, and the ranges allow for chance.

import census
import ../tests/checks { check, check_between }
import ../tests/networks { nested, pecking_order }

fn check_pecking_order(seed: Int) {
  arrows = pecking_order(100, 10)
  found = census.compare_triads(arrows, seed, 1_000).figures(:closed_chain)
  check("the count", arrows.size == 4_960 and found.count == 710)
  check_between("the mean", found.mean, 51.0, 57.0)
  check_between("the deviation", found.deviation, 7.5, 11.5)
}

fn check_nested_network(seed: Int) {
  path = census.compare_shapes(nested(400), seed, 1_000).figures(:path)
  check("the count", path.count == 397)
  check_between("the deviation", path.deviation, 30.0, 52.0)
}

fn main() {
  seed = 7
  check_pecking_order(seed)
  check_nested_network(seed)
}
