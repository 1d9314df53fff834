// The spec's rules, on graphs that are too large for the model.

import census { Role, Shape, Triad }
import random
import ./graphs { Percent, all_arrows, complete_graph, numbers, random_subset }

const node_count = 40

// Renames the nodes, repeats some edges, adds self-loops and shuffles the lot.
fn disguised(edges: [(Int, Int)], names: [Text], edit rng: random.Rng) -> List<(Text, Text)> {
  var result = List<(Text, Text)>()
  for (a, b) in edges {
    for _ in 0..=rng.below(3) { result.push((names[a], names[b])) }
  }

  for name in names + ["a stranger"] {
    for _ in 0..rng.below(3) { result.push((name, name)) }
  }

  rng.shuffle(edit result)
  result
}

fn shuffled_names(edit rng: random.Rng) -> List<Text> {
  var names = numbers(node_count).map(node => "node {node}")
  rng.shuffle(edit names)
  names
}

test "renaming, repeats, reversals and self-loops change no shape, profile or summary" (
  seed: u64,
  percent: Percent,
) {
  var rng = random.new(seed)
  edges = random_subset(complete_graph(node_count), percent, seed)
  names = shuffled_names(edit rng)
  changed = disguised(edges, names, edit rng)
    .map(((a, b)) => if rng.below(2) == 0 { (a, b) } else { (b, a) })

  before = census.count_shapes(edges)
  after = census.count_shapes(changed)
  for shape in Shape.all { expect after.count(shape) == before.count(shape) }
  for node, profile in before.profiles { expect after.profiles[names[node]] == profile }
  expect after.summary() == before.summary()
}

test "renaming, repeats and self-loops change no directed count" (seed: u64, percent: Percent) {
  var rng = random.new(seed)
  arrows = random_subset(all_arrows(node_count), percent, seed)
  names = shuffled_names(edit rng)
  expect census.count_triads(disguised(arrows, names, edit rng)) == census.count_triads(arrows)
}

test "a shape's role tallies add up to its count times its size" (seed: u64, percent: Percent) {
  found = census.count_shapes(random_subset(complete_graph(node_count), percent, seed))
  for shape in Shape.all {
    var total = i128(0)
    for role in Role.all.filter(role => role.shape == shape) {
      for _, profile in found.profiles { total += profile.tally(role) }
    }

    expect total == found.count(shape) * shape.size
  }
}

test "the connected patterns are the wedges and triangles of the same edges" (
  seed: u64,
  percent: Percent,
) {
  arrows = random_subset(all_arrows(node_count), percent, seed)
  directed = census.count_triads(arrows)
  var connected = i128(0)
  for triad in Triad.all {
    expect directed.count(triad) >= 0
    if triad.is_connected() { connected += directed.count(triad) }
  }

  undirected = census.count_shapes(arrows)
  expect connected == undirected.count(:wedge) + undirected.count(:triangle)
}
