// Measures the kinds of network that are hardest to shuffle, at several sizes, and then the known
// limits. MEASUREMENTS.md reports the former, and README.md the latter. It takes about fifteen
// minutes with `stet build`.

import census { Shape, Triad }
import parallel
import random
import ../tests/arrangements { arrangements_of }
import ../tests/club { friendships }
import ../tests/graphs { Arrows, complete_graph, numbers, pairs_where }
import ../tests/hard_networks { contacts, nested, pecking_order, teams, with_random_ties }
import ../tests/placings { Backdrop }
import ../tests/samples { Sample, Subject, gap_in_means, gap_in_variances, mean_and_variance }

const seed = 7

fn figures(sample: Sample, at: Int) -> Text {
  (mean, variance) = mean_and_variance(sample, at)
  "{mean.to_fixed(1)} ± {variance.sqrt().to_fixed(1)}"
}

// Prints one count's figures, and the largest gap in any mean or variance.
fn measure(title: Str, subject: Subject, shown: Int, size: Size = 1_000) {
  (fresh, chained) = (subject.fresh_sample(size, seed), subject.chained_sample(size, seed))
  gap = max(gap_in_means(fresh, chained), gap_in_variances(fresh, chained)).to_fixed(1)
  Console.print("{title}: {figures(fresh, shown)} against {figures(chained, shown)}, gap {gap}")
}

fn undirected(edges: Arrows) -> Subject { Subject(edges, is_directed: false) }

fn directed(arrows: Arrows) -> Subject { Subject(arrows, is_directed: true) }

fn measure_hubs() {
  for (hubs, nodes, clique_size) in [(5, 2_000, 10), (5, 40_000, 10), (10, 20_000, 30)] {
    edges = teams(hubs, nodes, clique_size)
    measure("{hubs} hubs, {nodes} nodes", undirected(edges), Int(Shape.clique))
  }

  var rng = random.new(seed)
  arrows = with_random_ties(teams(5, 4_000), edit rng)
  measure("5 hubs, random ties", directed(arrows), Int(Triad.complete))
  for neighbors in [1_000, 3_000, 40_000] {
    measure("one hub, {neighbors} neighbors", undirected(contacts(neighbors)), Int(Shape.square))
  }
}

// The arrows go among the first 34 nodes.
fn measure_few_arrows(title: Str, edges: Arrows) {
  backdrop = Backdrop(edges, numbers(34), 5_000)
  var rng = random.new(seed), largest = 0.0
  for _ in 0..30 {
    largest = max(largest, backdrop.gap_for_random_arrows(500, seed, edit rng))
  }

  Console.print("a few arrows in {title}, {edges.size} mutual pairs: gap {largest.to_fixed(1)}")
}

fn measure_nesting() {
  for (nodes, draws, spacing) in [(60, 10, 3), (200, 10, 3), (400, 10, 3), (150, 60, 1)] {
    arrows = pecking_order(nodes, draws, spacing)
    measure("a pecking order of {nodes}, {draws} draws", directed(arrows), Int(Triad.closed_chain))
  }

  for (nodes, size) in [(100, 1_000), (200, 1_000), (800, 200)] {
    measure("nested, {nodes} nodes", undirected(nested(nodes)), Int(Shape.path), size)
  }
}

fn measure_dense_core() {
  edges = pairs_where(2_000, (a, b) => b < 200 or a < 200 and (b - a) % 20 == 0)
  arrows = edges + edges.filter(((a, b)) => (a + b) % 5 == 0).map(((a, b)) => (b, a))
  var mixed = copy arrows
  for number in 0..200 { mixed = census.shuffle_arrows(mixed, seed + 1, number) }

  for start in [arrows, mixed] {
    sample = directed(start).fresh_sample(100, seed)
    Console.print("a directed dense core: {figures(sample, Int(Triad.chain))}")
  }
}

fn measure_few_arrangements(title: Str, arrows: Arrows) {
  shuffles =
    parallel.filled_by(2_000, number => census.shuffle_arrows(arrows, seed, number).sorted())
  counts = arrangements_of(arrows).map(way => shuffles.count(shuffle => shuffle == way))
  kept = shuffles.count(shuffle => shuffle == arrows.sorted())
  Console.print("{title}: the arrangements get {counts} shuffles, and the original {kept}")
}

fn main() {
  measure_hubs()
  measure_few_arrows("the karate club", friendships())
  for nodes in [100, 600] {
    measure_few_arrows("{nodes} nodes", pairs_where(nodes, (a, b) => (b + 2) % (a + 2) == 0))
  }

  measure_nesting()

  measure_dense_core()
  measure_few_arrangements("9 nodes with draws", complete_graph(9) + [(7, 3), (7, 5), (8, 5)])
  gaps = [(0, 5), (1, 4), (3, 6)]
  measure_few_arrangements(
    "12 nodes with draws and gaps",
    complete_graph(12).filter(arrow => not gaps.has(arrow))
      + [(1, 0), (6, 0), (6, 3), (6, 5), (8, 6)],
  )
}
