import census { Figures, Shape, TooFewShuffles, Triad }
import random
import ./checks { is_near }
import ./club { friendships }
import ./graphs { SmallNode, numbers, plain_edges, two_rings }

// Works a comparison out as a caller would, from the real census and each shuffle's.
fn expect_as_by_hand(found: [Figures], real: [i128], shuffles: [List<i128>], is_connected: [Bool]) {
  var scores = List<F64?>(), squares = 0.0
  for at, figures in found {
    counts = shuffles.map(counts => counts[at])
    mean = F64(counts.sum()) / F64(counts.size)
    deviation = (counts.sum(count => (F64(count) - mean).powi(2)) / F64(counts.size - 1)).sqrt()
    z: F64? = if deviation == 0.0 { none } else { (F64(real[at]) - mean) / deviation }
    expect figures.count == real[at]
    expect is_near(figures.mean, mean) and is_near(figures.deviation, deviation)
    expect is_near(figures.z_score, z)
    expect figures.at_least == counts.count(count => count >= real[at])
    expect figures.at_most == counts.count(count => count <= real[at])

    scores.push(if is_connected[at] { z } else { none })
    squares += (scores[at] else 0.0).powi(2)
  }

  for at, figures in found {
    scaled = if squares == 0.0 { none } else { scores[at].map(z => z / squares.sqrt()) }
    expect is_near(figures.scaled_score, scaled)
  }
}

fn shapes_of(edges: [(Int, Int)], nodes: [Int]) -> List<i128> {
  found = census.count_shapes(edges, nodes)
  Shape.all.map(shape => found.count(shape))
}

fn triads_of(arrows: [(Int, Int)], nodes: [Int]) -> List<i128> {
  found = census.count_triads(arrows, nodes)
  Triad.all.map(triad => found.count(triad))
}

fn expect_both_as_by_hand(edges: [(Int, Int)], nodes: [Int], seed: Int, shuffles: Size) {
  shapes = census.compare_shapes(edges, seed, shuffles, nodes)
  expect_as_by_hand(
    Shape.all.map(shape => shapes.figures(shape)),
    shapes_of(edges, nodes),
    numbers(shuffles).map(i => shapes_of(census.shuffle_edges(edges, seed, i, nodes), nodes)),
    Shape.all.map(_ => true),
  )

  triads = census.compare_triads(edges, seed, shuffles, nodes)
  expect_as_by_hand(
    Triad.all.map(triad => triads.figures(triad)),
    triads_of(edges, nodes),
    numbers(shuffles).map(i => triads_of(census.shuffle_arrows(edges, seed, i, nodes), nodes)),
    Triad.all.map(triad => triad.is_connected()),
  )
}

type ShuffleCount = Int where 2 <= it <= 5

test "the figures are those of the shuffles, fetched one by one" (
  edges: List<(SmallNode, SmallNode)>,
  nodes: List<u8>,
  seed: Int,
  shuffles: ShuffleCount,
) {
  set_time_limit(120s)
  expect_both_as_by_hand(plain_edges(edges), nodes.map(node => Int(node)), seed, shuffles)
}

test "renaming, later repeats and self-loops anywhere change no figure" (
  given: List<(SmallNode, SmallNode)>,
  seed: Int,
) {
  set_time_limit(120s)
  edges = plain_edges(given)
  var rng = random.new(seed), names = numbers(12).map(node => "node {node}")
  rng.shuffle(edit names)

  var changed = List<(Text, Text)>()
  for at, (a, b) in edges {
    looped = names[rng.below(names.size)]
    (c, d) = edges[rng.below(at + 1)]
    changed.extend([(looped, looped), (names[a], names[b]), (names[c], names[d])])
  }

  expect census.compare_shapes(changed, seed, 2) == census.compare_shapes(edges, seed, 2)
  expect census.compare_triads(changed, seed, 2, [names[11], names[0]])
    == census.compare_triads(edges, seed, 2, [11, 0])
}

test "the karate club's figures are those of its shuffles, under any names" {
  edges = friendships()
  expect_both_as_by_hand(edges, [], 7, 5)

  renamed = edges.map(((a, b)) => ("member {99 - a}", "member {99 - b}"))
  loops: List<(Text, Text)> = [("member 66", "member 66"), ("a stranger", "a stranger")]
  expect census.compare_shapes(loops + renamed + renamed, 7, 5)
    == census.compare_shapes(edges, 7, 5)
}

test "a network with no other arrangement has no scores" {
  star = census.compare_shapes([(0, 1), (0, 2), (0, 3), (0, 4)], 1, 10)
  empty = census.compare_shapes(List<(Int, Int)>(), 1, 10)
  nothing = Figures {
    count: 0,
    mean: 0.0,
    deviation: 0.0,
    z_score: none,
    at_least: 10,
    at_most: 10,
    scaled_score: none,
  }

  expect star.figures(:star) == Figures { ..nothing, count: 4, mean: 4.0 }
  expect Shape.all.all(shape => star.figures(shape).scaled_score is none)
  expect Shape.all.all(shape => empty.figures(shape) == nothing)
  expect census.compare_triads(List<(Int, Int)>(), 1, 10).figures(each(Triad.all)) == nothing
}

test "a comparison needs two shuffles" {
  shuffles = each(1, 0, -1, Int.min_value())
  expect census.compare_shapes(two_rings, 1, shuffles) fails TooFewShuffles {}
  expect census.compare_triads(two_rings, 1, shuffles) fails TooFewShuffles {}
}
