import census { Role, Shape }
import ./graphs {
  SmallNode, complete_graph, numbers, plain_edges, random_subset, small_size, subset,
}
import ./model { are_linked, slow_census, slow_clustering }

fn expect_as_model(node_count: Size, edges: [(Int, Int)]) {
  found = census.count_shapes(edges, numbers(node_count))
  slow = slow_census(node_count, edges)
  for shape in Shape.all { expect found.count(shape) == (slow.counts.get(shape) else 0) }

  expect found.profiles.keys() == numbers(node_count)
  for node, profile in found.profiles {
    expect profile.degree == numbers(node_count).count(other => are_linked(edges, node, other))
    expect profile.clustering() == slow_clustering(node_count, edges, node)
    for role in Role.all {
      expect profile.tally(role) == (slow.tallies.get((node, role)) else 0)
    }
  }
}

test "a triangle with a tail" {
  edges: List<(Text, Text)> = [("ann", "bo"), ("bo", "cy"), ("cy", "ann"), ("cy", "di")]
  found = census.count_shapes(edges)
  expect found.count(:triangle) == 1 and found.count(:wedge) == 2
  expect found.profiles["cy"].tally(:wedge_center) == 2
  expect found.profiles["di"].tally(:wedge_end) == 2

  // The paths and the star inside the paw aren't counted as well.
  expect found.count(:paw) == 1 and found.count(:path) == 0 and found.count(:star) == 0
  expect found.profiles["ann"].tally(:paw_corner) == 1
  expect found.profiles["cy"].tally(:paw_hub) == 1
  expect found.profiles["di"].tally(:paw_tail) == 1
}

test "clustering is the share of a node's pairs of neighbors that are linked" {
  found = census.count_shapes([(1, 2), (2, 3), (3, 1), (3, 4)], nodes: [5])
  expect [1, 3, 4, 5].map(node => found.profiles[node].clustering()) == [1.0, 1.0 / 3.0, 0.0, 0.0]
}

test "names can be borrowed from the text that lists the edges" {
  text = "ann bo\nbo cy\ncy ann"
  edges = text.lines().filter_map(line => {
    (from, to) = line.cut(' ')
    (from, try to)
  })

  expect census.count_shapes(edges).profiles["bo"].clustering() == 1.0
  expect census.count_triads(edges).count(:cycle) == 1
}

test "an empty graph has no shapes" {
  found = census.count_shapes(List<(Int, Int)>())
  expect found.profiles.is_empty() and Shape.all.all(shape => found.count(shape) == 0)
}

test "a node that's only listed, or only in a self-loop, gets a profile of zeros" {
  found = census.count_shapes([(5, 5), (1, 2), (2, 3)], nodes: [9, 2, 9])
  expect found.profiles.keys() == [9, 2, 5, 1, 3]
  profile = found.profiles[each(5, 9)]
  expect profile.degree == 0 and Role.all.all(role => profile.tally(role) == 0)
}

test "every graph of five nodes agrees with the model" {
  pairs = complete_graph(5)
  for bits in 0..1 << pairs.size { expect_as_model(5, subset(pairs, bits)) }
}

test "edges with repeats and self-loops agree with the model" (
  edges: List<(SmallNode, SmallNode)>,
) {
  expect_as_model(small_size, plain_edges(edges))
}

test "graphs of every density agree with the model" (seed: u64) {
  for percent in [10, 30, 60, 90] {
    expect_as_model(12, random_subset(complete_graph(12), percent, seed))
  }
}
