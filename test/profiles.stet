// Checks every count, every node's degree, score and tallies, and the summary, on graphs that are
// too large for a test. The three searches of `count_shapes` run on separate threads here.

import random
import ../tests/groups { Groups }

fn check_both_censuses(groups: Groups) {
  groups.check_shapes()
  groups.check_triads()
}

// A hub has 70,000 ties of each kind, so each pattern through it has over 2^31 sets, and some have
// over 2^32. It's also in one triangle, which gives it a score that's just above 0.
fn check_mixed_hub() {
  joins = [(1, 0), (0, 2), (0, 3), (3, 0), (0, 4), (4, 4)]
  check_both_censuses(Groups([1, 70_000, 70_000, 70_000, 2], joins))
}

// A few hubs share large groups of nodes, so most of the roles have a tally that's over 2^32.
fn check_shared_crowds() {
  among_hubs = [(0, 0), (0, 1), (2, 1), (2, 3), (3, 2)]
  to_crowds = [(0, 4), (4, 1), (1, 5), (5, 1), (5, 2), (3, 6), (6, 0), (2, 7)]
  check_both_censuses(
    Groups([3, 2, 2, 1, 100_000, 90_000, 80_000, 70_000, 5], among_hubs[..] + to_crowds)
  )
}

// Two dense groups give rows of several words to the search for cliques.
fn check_dense_groups() {
  check_both_censuses(
    Groups([150, 130, 90, 70], [(0, 0), (1, 1), (0, 1), (2, 0), (1, 3), (3, 1), (2, 3)])
  )
}

// Each node is its own group, so the model looks at every set of nodes.
fn check_irregular(node_count: Int, percent: Int) {
  var rng = random.new(u64(percent))
  pairs = List.filled_by(node_count * node_count, at => (at / node_count, at % node_count))
  check_both_censuses(
    Groups(List.filled(node_count, 1), pairs.filter(_ => rng.below(100) < percent))
  )
}

fn main() {
  check_mixed_hub()
  check_shared_crowds()
  check_dense_groups()
  check_irregular(100, 4)
  check_irregular(100, 65)
}
