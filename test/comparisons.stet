// Compares networks with thousands of shuffles, on several threads. The ranges allow for chance.

import census { Shape, Triad }
import cores
import ../tests/checks { check, check_between, check_near }
import ../tests/club { friendships }
import ../tests/graphs { circle, complete_graph, two_rings }

// Of the 70 networks with these degrees, 10 are two triangles and 60 are a hexagon.
fn check_two_rings(seed: Int) {
  compared = census.compare_shapes(two_rings, seed, 10_000)
  triangle = compared.figures(:triangle)
  check("the count", triangle.count == 2)
  check_between("the mean", triangle.mean, 0.25, 0.32)
  check_between("the z-score", triangle.z_score, 2.25, 2.65)
  check("the tails", 1_270 <= triangle.at_least <= 1_590 and triangle.at_most == 10_000)
  for shape in Shape.all {
    found = compared.figures(shape)
    match shape {
      :triangle => check_near(shape.name, found.scaled_score, 0.577, 0.0005)
      :wedge | :path => check_near(shape.name, found.scaled_score, -0.577, 0.0005)
      else => {
        check(shape.name, found.mean == 0.0 and found.deviation == 0.0)
        check(shape.name, found.z_score is none and found.scaled_score is none)
      }
    }
  }
}

// Of the 160 arrangements, 40 are two rings and 120 are one ring of six.
fn check_two_directed_rings(seed: Int) {
  compared = census.compare_triads(two_rings, seed, 10_000)
  cycle = compared.figures(:cycle)
  check("the count", cycle.count == 2)
  check_between("the mean", cycle.mean, 0.46, 0.54)
  check_between("the z-score", cycle.z_score, 1.63, 1.84)
  check_near("the cycle", cycle.scaled_score, 0.707, 0.0005)
  check_near("the chain", compared.figures(:chain).scaled_score, -0.707, 0.0005)
  for triad in [Triad.empty, Triad.lone_arrow] {
    found = compared.figures(triad)
    check(triad.name, found.z_score is not none and found.scaled_score is none)
  }
}

fn check_karate_club(seed: Int) {
  triangle = census.compare_shapes(friendships(), seed, 2_000).figures(:triangle)
  check("the count", triangle.count == 45)
  check_between("the mean", triangle.mean, 38.7, 39.8)
  check_between("the deviation", triangle.deviation, 4.2, 5.0)
}

fn check_circle(seed: Int) {
  triangle = census.compare_shapes(circle(10_000), seed, 100).figures(:triangle)
  check("the count", triangle.count == 10_000 and triangle.at_least == 0)
  check_between("the mean", triangle.mean, 3.4, 5.6)
}

// README.md warns of this. One diamond in 100 shuffles takes nearly all of the scaled scores.
fn check_rare_shape_swamps_scores() {
  without = census.compare_shapes(circle(10_000), seed: 1, shuffles: 100)
  check("the absent diamond's mean", without.figures(:diamond).mean == 0.0)
  check("the absent diamond's score", without.figures(:diamond).scaled_score is none)
  check_near("the triangle's score", without.figures(:triangle).scaled_score, 0.562, 0.0005)

  swamped = census.compare_shapes(circle(10_000), seed: 7, shuffles: 100)
  check("the rare diamond's mean", swamped.figures(:diamond).mean == 0.01)
  check_near("the rare diamond's score", swamped.figures(:diamond).scaled_score, 0.996, 0.0005)
  check_near("the swamped score", swamped.figures(:triangle).scaled_score, 0.047, 0.0005)
}

// The empty pattern's count is too large for an F64, and falls by one for each cycle.
fn check_huge_counts(seed: Int) {
  nodes = List.filled_by(600_000, node => node + 1)
  compared = census.compare_triads(two_rings, seed, 50, nodes)
  (empty, cycle) = (compared.figures(:empty), compared.figures(:cycle))
  z_score = cycle.z_score else panic("the cycle has no z-score")
  check("the count", empty.count == 35_999_819_996_600_016)
  check_near("the deviation", empty.deviation, cycle.deviation, 1e-10)
  check_near("the z-score", empty.z_score, -z_score, 1e-10)
}

// These have no other arrangement, so they aren't mixed.
fn check_fixed_networks(seed: Int) {
  star = List.filled_by(500_000, leaf => (-1, leaf))
  check("the star", census.shuffle_edges(star, seed, 0) == star)

  pairs = complete_graph(1_000).sorted()
  check("the clique", census.shuffle_edges(pairs, seed, 0) == pairs)
  check("the pecking order", census.shuffle_arrows(pairs, seed, 0) == pairs)
}

// This has to come last, since the limit on cores can't be raised again.
fn check_any_number_of_cores(seed: Int) {
  shapes = census.compare_shapes(friendships(), seed, 11)
  triads = census.compare_triads(friendships(), seed, 11)
  for count in [3, 2, 1] {
    cores.at_most(count)
    check("the shapes", census.compare_shapes(friendships(), seed, 11) == shapes)
    check("the patterns", census.compare_triads(friendships(), seed, 11) == triads)
  }
}

fn main() {
  seed = 7
  check_two_rings(seed)
  check_two_directed_rings(seed)
  check_karate_club(seed)
  check_circle(seed)
  check_rare_shape_swamps_scores()
  check_huge_counts(seed)
  check_fixed_networks(seed)
  check_any_number_of_cores(seed)
}
