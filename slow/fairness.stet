// Measures how evenly shuffles fall on all the arrangements of networks that have few enough to
// list. MEASUREMENTS.md reports what it prints. It takes about seven minutes with `stet build`.

import census
import parallel
import random
import ../tests/arrangements { arrangements_of, unevenness }
import ../tests/graphs { Arrows, both_ways }

// A network with more arrangements than this would need too many shuffles.
const most_arrangements = 100

// Each kind of tie gets a random share of the pairs, so these range from sparse to complete.
fn random_network(node_count: Int, is_directed: Bool, edit rng: random.Rng) -> Arrows {
  one_way = if is_directed { 0.1 + rng.float() } else { 0.0 }
  weights = [0.1 + rng.float(), 0.1 + rng.float(), one_way, one_way]
  var arrows = Arrows()
  for a in 0..node_count {
    for b in 0..a {
      kind = rng.weighted(weights)
      if kind == 1 or kind == 2 { arrows.push((a, b)) }
      if kind == 1 or kind == 3 { arrows.push((b, a)) }
    }
  }

  arrows
}

// A hub is linked to six nodes and to 100 leaves, so only the links among the six can move.
fn under_a_hub(is_directed: Bool, edit rng: random.Rng) -> Arrows {
  both_ways(List.filled_by(106, node => (-1, node))) + random_network(6, is_directed, edit rng)
}

// A pecking order of 20 nodes, with a few random exceptions between those that are close in rank.
fn close_rivals(edit rng: random.Rng) -> Arrows {
  var arrows = Arrows()
  for a in 0..20 {
    for b in a + 1..20 {
      kind = if b - a <= 3 { rng.below(20) } else { 3 }
      if kind >= 2 { arrows.push((a, b)) }
      if kind == 1 or kind == 2 { arrows.push((b, a)) }
    }
  }

  arrows
}

// Returns none if the network has one arrangement, or too many.
fn score(arrows: Arrows, is_directed: Bool, seed: Int) -> F64? {
  arrangements = arrangements_of(arrows)
  if not 2 <= arrangements.size <= most_arrangements { return none }
  shuffles = List.filled_by(max(200, 10 * arrangements.size), number => {
    if is_directed { return census.shuffle_arrows(arrows, seed, number) }
    both_ways(census.shuffle_edges(arrows, seed, number))
  })

  unevenness(shuffles, arrangements)
}

fn measure(title: Str, count: Size, is_directed: Bool, make: fn(edit random.Rng) -> Arrows) {
  var rng = random.new(1)
  networks = List.filled_by(count, _ => make(edit rng))
  scores = parallel.filled_by(count, i => score(networks[i], is_directed, i)).filter_map(s => s)
  uneven = scores.count(score => score > 5.0)
  mean = (scores.sum() / F64(scores.size)).to_fixed(2)
  Console.print("{title}: {uneven} of {scores.size} are uneven, and the mean score is {mean}")
}

fn main() {
  for is_directed in [false, true] {
    kind = if is_directed { "directed" } else { "undirected" }
    for (size, count) in [(4, 300), (5, 1_000), (6, 1_000), (7, 400)] {
      measure("{size} nodes, {kind}", count, is_directed, (edit rng) => {
        random_network(size, is_directed, edit rng)
      })
    }

    measure(
      "under a hub, {kind}",
      100,
      is_directed,
      (edit rng) => under_a_hub(is_directed, edit rng),
    )
  }

  measure("pecking orders", 100, true, (edit rng) => close_rivals(edit rng))
}
