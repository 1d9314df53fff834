// Compares a large nested network. The right figures are from long runs of a separate sampler, and
// the range allows for chance. It takes about 40 seconds with `stet build`, and too long for the
// gate.

import census
import ../tests/checks { check, check_between }
import ../tests/hard_networks { nested }

fn main() {
  path = census.compare_shapes(nested(400), seed: 7, shuffles: 1_000).figures(:path)
  check("the count", path.count == 397)
  check_between("the deviation", path.deviation, 30.0, 52.0)
}
