// Checks the shuffles of pecking orders of random sizes, with random exceptions.

import census
import parallel
import random
import ../tests/checks { check, check_near }
import ../tests/graphs { Arrows, complete_graph }
import ../tests/samples { Subject, mean_and_variance }

// If the last node beats the first, a shuffle has a chain of upsets from one to the other. Any of
// the nodes between may be in that chain, so fair shuffles include each as if by the toss of a
// coin.
fn check_one_upset(node_count: Int, seed: Int) {
  arrows = complete_graph(node_count)
    .map(((a, b)) => if b - a == node_count - 1 { (b, a) } else { (a, b) })
  spans = parallel.filled_by(100, number => {
    upsets = census.shuffle_arrows(arrows, seed, number).filter(((a, b)) => a > b)
    upsets.map(((a, b)) => a - b)
  })

  // Thirty tails in a row are too unlikely to be chance.
  check("the longest upset", spans.all(chain => chain.all(span => span <= 30)))

  (mean, variance) = mean_and_variance(spans.map(chain => List.filled(1, F64(chain.size))), 0)
  tosses = F64(node_count - 2)
  deviation = tosses.sqrt() / 2.0

  // Each tolerance is five standard errors.
  check_near("the mean", mean, 1.0 + tosses / 2.0, 0.5 * deviation)
  check_near("the deviation", variance.sqrt(), deviation, 0.35 * deviation)
}

// A few of the first nodes draw with one of the last, lose to it or never meet it.
fn random_pecking_order(edit rng: random.Rng) -> Arrows {
  node_count = rng.between(120, 200)
  var arrows = complete_graph(node_count)
  for _ in 0..rng.between(2, 20) {
    (first, last) = (rng.below(20), node_count - 1 - rng.below(20))
    kind = rng.below(3)
    if kind != 0 { arrows.retain(arrow => arrow != (first, last)) }
    if kind != 1 { arrows.push((last, first)) }
  }

  arrows
}

fn main() {
  seed = 7
  var rng = random.new(seed)
  for _ in 0..2 {
    check_one_upset(rng.between(200, 300), seed)
    order = random_pecking_order(edit rng)
    check("a pecking order's sample", Subject(order, is_directed: true).looks_fair(100, seed))
  }
}
