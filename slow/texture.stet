// Measures whether shuffles keep any trace of a large network's texture. It compares them with
// shuffles that were shuffled again and again. MEASUREMENTS.md reports what it prints. It takes
// about six minutes with `stet build`.

import random
import ../tests/graphs { Arrows, circle, complete_graph, pairs_where }
import ../tests/samples { Subject, gap_in_means }

const sample_size = 200
const times_over = 5

// Ten hubs are all linked to each other, and to 100 leaves each. The other nodes are in pairs.
fn rich_club() -> Arrows {
  complete_graph(10)
    + List.filled_by(1_000, leaf => (leaf % 10, 10 + leaf))
    + List.filled_by(9_000, pair => (2_000 + 2 * pair, 2_001 + 2 * pair))
}

// Each new node links to both ends of two random links, which makes hubs and many triangles.
fn grown_by_triangles() -> Arrows {
  var edges: Arrows = [(0, 1)], rng = random.new(1)
  for node in 2..2_500 {
    for (a, b) in rng.sample(edges, 2) { edges.extend([(node, a), (node, b)]) }
  }

  edges
}

fn measure(title: Str, arrows: Arrows, is_directed: Bool) {
  subject = Subject(arrows, is_directed)
  once = subject.reshuffled_sample(sample_size, 1)
  largest = gap_in_means(once, subject.reshuffled_sample(sample_size, times_over))
  Console.print("{title}, {arrows.size} edges: the largest gap is {largest.to_fixed(1)}")
}

fn main() {
  networks: List<(Str, Arrows)> = [
    ("a circle", circle(5_000)),
    ("separate cliques", pairs_where(1_000, (a, b) => a / 20 == b / 20)),
    ("a rich club", rich_club()),
    ("hubs and triangles", grown_by_triangles()),
    (
      "a core with a fringe",
      pairs_where(1_000, (a, b) => b < 100 or a < 100 and (b - a) % 20 == 0),
    ),
    ("nested, with noise", pairs_where(200, (a, b) => a + b < 190 + 20 * ((a + b) % 2))),
    ("two halves", pairs_where(140, (a, b) => a % 2 != b % 2)),
    ("nearly complete", pairs_where(140, (a, b) => a / 3 != b / 3)),
  ]

  for (title, edges) in networks {
    measure("{title}, undirected", edges, is_directed: false)
    returned = edges.filter(((a, b)) => (a + b) % 5 == 0).map(((a, b)) => (b, a))
    measure("{title}, directed", edges + returned, is_directed: true)
  }

  measure(
    "a tournament",
    complete_graph(141).map(((a, b)) => if b - a <= 70 { (a, b) } else { (b, a) }),
    is_directed: true,
  )
}
