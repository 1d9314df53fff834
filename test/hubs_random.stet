// Checks the shuffles of random networks whose hubs hold nearly all the edges.

import random
import ../tests/checks { check }
import ../tests/graphs { Arrows, complete_graph }
import ../tests/hard_networks { couples, with_random_ties }
import ../tests/samples { Subject }

// Up to 16 hubs of unequal sizes. Most other nodes are linked to one, and some to none or two.
fn random_hubs(edit rng: random.Rng) -> Arrows {
  hub_count = rng.between(1, 1 << rng.below(5))
  var edges = complete_graph(rng.between(6, 20), 100) + couples(rng.below(50), 200)
  for node in hub_count..rng.between(2_000, 5_000) {
    for _ in 0..if rng.chance(0.9) { 1 } else { rng.below(3) } {
      edges.push((min(rng.below(hub_count), rng.below(hub_count)), node))
    }
  }

  edges
}

fn main() {
  seed = 7
  var rng = random.new(seed)
  for _ in 0..4 {
    edges = random_hubs(edit rng)
    check("an undirected sample", Subject(edges, is_directed: false).looks_fair(100, seed))
    for arrows in [edges, with_random_ties(edges, edit rng)] {
      check("a directed sample", Subject(arrows, is_directed: true).looks_fair(100, seed))
    }
  }
}
