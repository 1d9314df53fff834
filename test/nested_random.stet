// Checks the shuffles of nested networks of random shapes.

import random
import ../tests/checks { check }
import ../tests/graphs { Arrows, pairs_where }
import ../tests/samples { Subject }

// Plants and their visitors, where a rarer plant has only the commoner visitors. But the commonest
// of each don't meet, and the rarest do.
fn random_nested_web(edit rng: random.Rng) -> Arrows {
  plants = rng.between(20, 200)
  width = 20_000 / (plants * plants) + 1
  last = plants + plants * width - 1
  edges = pairs_where(last + 1, (a, b) => b >= plants and a + (b - plants) / width < plants)
  edges.filter(edge => edge != (0, plants)) + [(plants - 1, last)]
}

fn main() {
  seed = 7
  var rng = random.new(seed)
  for _ in 0..2 {
    for is_directed in [false, true] {
      web = random_nested_web(edit rng)
      check("a nested sample", Subject(web, is_directed).looks_fair(100, seed))
    }
  }
}
