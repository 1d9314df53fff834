import census { Triad }
import ./graphs { SmallNode, all_arrows, numbers, plain_edges, random_subset, small_size, subset }
import ./model { slow_triads }

fn expect_as_model(node_count: Size, arrows: [(Int, Int)]) {
  found = census.count_triads(arrows, numbers(node_count))
  slow = slow_triads(node_count, arrows)
  for triad in Triad.all { expect found.count(triad) == (slow.get(triad) else 0) }
}

test "a cycle with an arrow out of it" {
  found = census.count_triads([(1, 2), (2, 3), (3, 1), (3, 4)])
  seen = Triad.all.filter(triad => found.count(triad) > 0)
  expect seen == [:lone_arrow, :fan_out, :chain, :cycle]
  expect seen.all(triad => found.count(triad) == 1)
}

test "fewer than three nodes form no pattern" {
  node_count = Size(each(0..3))
  found = census.count_triads(all_arrows(node_count), numbers(node_count))
  expect Triad.all.all(triad => found.count(triad) == 0)
}

test "a listed node counts toward the unconnected patterns, but a self-loop adds no node" {
  expect census.count_triads([(1, 2)], nodes: [3]).count(:lone_arrow) == 1
  expect census.count_triads([(1, 2), (3, 3)]).count(:lone_arrow) == 0
}

test "every directed graph of four nodes agrees with the model" {
  arrows = all_arrows(4)
  for bits in 0..1 << arrows.size { expect_as_model(4, subset(arrows, bits)) }
}

test "arrows with repeats and self-loops agree with the model" (
  arrows: List<(SmallNode, SmallNode)>,
) {
  expect_as_model(small_size, plain_edges(arrows))
}

test "directed graphs of every density agree with the model" (seed: u64) {
  for percent in [10, 30, 60, 90] {
    expect_as_model(10, random_subset(all_arrows(10), percent, seed))
  }
}
