// Compares networks whose hubs hold nearly all the edges. The right figures are from long runs of
// separate samplers, and the ranges allow for chance.

import census
import ../tests/checks { check, check_between }
import ../tests/graphs { both_ways }
import ../tests/hard_networks { contacts, teams }

fn check_five_hubs(seed: Int) {
  edges = teams(5, 9_000)
  clique = census.compare_shapes(edges, seed, 1_000).figures(:clique)
  check("the count", edges.size == 9_140 and clique.count == 210)
  check_between("the mean under five hubs", clique.mean, 129.0, 135.0)
  check_between("the z-score", clique.z_score, 3.8, 5.3)
  check("the upper tail", clique.at_least <= 5)
}

fn check_two_hubs(seed: Int) {
  clique = census.compare_shapes(teams(2, 9_000), seed, 1_000).figures(:clique)
  check("the count", clique.count == 230)
  check_between("the mean under two hubs", clique.mean, 9.9, 11.4)
}

// The hub's edges can't move, so their number makes no difference.
fn check_one_hub(neighbor_count: Int, seed: Int) {
  compared = census.compare_shapes(contacts(neighbor_count), seed, 1_000)
  (square, clique) = (compared.figures(:square), compared.figures(:clique))
  check("the count", square.count == 0 and clique.count == 330)
  check_between("the square's mean", square.mean, 1.15, 1.65)
  check("the square's lower tail", 290 <= square.at_most <= 430)
  check_between("the clique's mean", clique.mean, 1.45, 2.0)
}

fn check_directed_hub(seed: Int) {
  complete = census.compare_triads(both_ways(contacts(9_000)), seed, 1_000).figures(:complete)
  check("the count", complete.count == 265)
  check_between("the mean under a directed hub", complete.mean, 146.45, 147.0)
}

fn main() {
  seed = 7
  check_five_hubs(seed)
  check_two_hubs(seed)
  check_one_hub(9_000, seed)
  check_one_hub(210, seed)
  check_directed_hub(seed)
}
