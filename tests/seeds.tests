// Published figures depend on these answers, which between them take every kind of move. A change
// to the mixing that moves them has to be announced, as "Repeatable shuffles" in NOTES.md says.

import census { Shape, Triad }
import ./club { friendships }
import ./graphs { Arrows, both_ways, complete_graph, numbers }
import ./hard_networks { nested, pecking_order, spokes }

// These two return the real count, the counts of shuffles 0 to 3 of seed 7, and their mean.
fn shape_answers(edges: Arrows, shape: Shape) -> (i128, List<i128>, F64) {
  figures = census.compare_shapes(edges, 7, 4).figures(shape)
  shuffles = numbers(4).map(number => census.shuffle_edges(edges, 7, number))
  (figures.count, shuffles.map(shuffle => census.count_shapes(shuffle).count(shape)), figures.mean)
}

fn triad_answers(arrows: Arrows, triad: Triad) -> (i128, List<i128>, F64) {
  figures = census.compare_triads(arrows, 7, 4).figures(triad)
  shuffles = numbers(4).map(number => census.shuffle_arrows(arrows, 7, number))
  (figures.count, shuffles.map(shuffle => census.count_triads(shuffle).count(triad)), figures.mean)
}

fn three_hubs() -> Arrows { spokes(3, 600) + complete_graph(10, 100) }

test "a seed gives the figures that it always has" {
  rings = [("ann", "bo"), ("bo", "cy"), ("cy", "ann"), ("di", "ed"), ("ed", "flo"), ("flo", "di")]
  expect census.shuffle_edges(rings, 7, 0)
    == [("ann", "bo"), ("ann", "cy"), ("bo", "flo"), ("cy", "di"), ("di", "ed"), ("ed", "flo")]
  expect census.compare_shapes(friendships(), 7, 4).figures(:path).mean == 877.5

  arrows = friendships() + [(1, 0), (33, 32), (3, 2)]
  expect census.compare_triads(arrows, 7, 4).figures(:chain).mean == 38.25
}

test "three hubs get the shuffles that they always have" {
  expect three_hubs().size == 642
  expect shape_answers(three_hubs(), :triangle) == (132, [118, 127, 117, 126], 122.0)
}

test "so do hubs that have arrows out, arrows in and mutual pairs" {
  var arrows = Arrows()
  for (a, b) in three_hubs() {
    if b % 4 != 1 { arrows.push((a, b)) }
    if b % 4 != 0 { arrows.push((b, a)) }
  }

  expect arrows.size == 959
  expect triad_answers(arrows, :mutual_out) == (14_856, [14_857, 14_854, 14_853, 14_850], 14_853.5)
}

test "so do a few one-way arrows among mutual pairs" {
  arrows = both_ways(friendships()) + [(0, 33), (33, 16), (16, 11)]
  expect triad_answers(arrows, :double_mutual) == (389, [419, 428, 426, 430], 425.75)
}

test "so does a pecking order with draws" {
  expect triad_answers(pecking_order(60, 10), :closed_chain) == (310, [48, 48, 72, 52], 55.0)
}

test "so does a nested network" {
  expect nested(30).size == 224
  expect shape_answers(nested(30), :path) == (27, [78, 82, 100, 84], 86.0)
}

test "reversed repeats change no shuffle or figure, even for a negative seed and number" {
  edges = friendships()
  repeated = edges + edges.map(((a, b)) => (b, a))
  expect census.shuffle_edges(repeated, -5, -3) == census.shuffle_edges(edges, -5, -3)
  expect census.compare_shapes(repeated, -5, 10) == census.compare_shapes(edges, -5, 10)
}
