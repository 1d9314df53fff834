import census
import ./arrangements { arrangements_of, is_arrangement_of, unevenness }
import ./graphs {
  Percent, SmallNode, all_arrows, both_ways, complete_graph, numbers, plain_edges, random_subset,
  two_rings,
}

fn expect_fair_edges(edges: [(Int, Int)], arrangement_count: Int, shuffle_count: Size) {
  arrangements = arrangements_of(both_ways(edges))
  expect arrangements.size == arrangement_count

  shuffles = List.filled_by(shuffle_count, i => both_ways(census.shuffle_edges(edges, 1, i)))
  expect unevenness(shuffles, arrangements) < 5.0
}

fn expect_fair_arrows(arrows: [(Int, Int)], arrangement_count: Int, shuffle_count: Size) {
  arrangements = arrangements_of(arrows)
  expect arrangements.size == arrangement_count

  shuffles = List.filled_by(shuffle_count, i => census.shuffle_arrows(arrows, 1, i))
  expect unevenness(shuffles, arrangements) < 5.0
}

// Of 1,000 shuffles, about half are the network itself and the rest are the other.
fn expect_half_and_half(arrows: [(Int, Int)], other: [(Int, Int)]) {
  shuffles = List.filled_by(1_000, i => census.shuffle_arrows(arrows, 1, i).sorted())
  unchanged = shuffles.count(shuffle => shuffle == arrows.sorted())
  expect 430 <= unchanged <= 570
  expect shuffles.count(shuffle => shuffle == other.sorted()) == 1_000 - unchanged
}

test "a shuffle keeps every degree, and has no self-loop or repeat" (
  given: List<(SmallNode, SmallNode)>,
  seed: Int,
  number: Int,
) {
  edges = plain_edges(given)
  expect is_arrangement_of(both_ways(census.shuffle_edges(edges, seed, number)), both_ways(edges))
  expect is_arrangement_of(census.shuffle_arrows(edges, seed, number), edges)
}

test "so does a shuffle of a larger network, however dense" (seed: u64, percent: Percent) {
  edges = random_subset(complete_graph(25), percent, seed)
  expect is_arrangement_of(both_ways(census.shuffle_edges(edges, 1, 0)), both_ways(edges))

  arrows = random_subset(all_arrows(25), percent, seed)
  expect is_arrangement_of(census.shuffle_arrows(arrows, 1, 0), arrows)
}

test "a network with no other arrangement shuffles to itself" {
  star: List<(Int, Int)> = [(0, 1), (0, 2), (0, 3), (0, 4)]
  expect census.shuffle_edges(star, 1, each(0..10)) == star
  expect census.shuffle_edges(complete_graph(7), 1, 0) == complete_graph(7).sorted()
  expect census.shuffle_edges([("ann", "bo")], 1, 0) == [("ann", "bo")]
  expect census.shuffle_edges([(1, 1)], 1, 0, nodes: [2]).is_empty()
  expect census.shuffle_edges(List<(Int, Int)>(), 1, 0).is_empty()

  expect census.shuffle_arrows(star, 1, 0) == star
  expect census.shuffle_arrows(complete_graph(7), 1, 0) == complete_graph(7).sorted()
  expect census.shuffle_arrows(all_arrows(7), 1, 0) == all_arrows(7).sorted()
  expect census.shuffle_arrows([(1, 1)], 1, 0, nodes: [2]).is_empty()
}

test "every arrangement is about as likely, even one that allows few swaps" {
  expect_fair_edges([(1, 2), (3, 4)], 3, 600)
  expect_fair_edges(two_rings, 70, 1_400)
  expect_fair_edges([(1, 2), (2, 3), (3, 1), (4, 5)], 7, 1_400)
}

test "the seed and the number choose the shuffle, and listed nodes don't" {
  edges = random_subset(complete_graph(20), 30, 1)
  shuffle = census.shuffle_edges(edges, 7, 3)
  expect census.shuffle_edges(edges, 7, 3) == shuffle
  expect census.shuffle_edges(edges, 7, 3, nodes: [99, 19, 4]) == shuffle
  for (seed, number) in [(7, 4), (8, 3), (8, 2), (3, 7)] {
    expect census.shuffle_edges(edges, seed, number) != shuffle
  }
}

test "mutual pairs are shuffled apart from one-way arrows" {
  expect_half_and_half(
    both_ways([(1, 2), (3, 4)]) + [(1, 3)],
    both_ways([(1, 4), (2, 3)]) + [(1, 3)],
  )
}

test "mutual pairs can change places with one-way arrows" {
  expect_fair_arrows(both_ways([(1, 3), (2, 4)]) + [(1, 4), (2, 3)], 4, 400)
}

test "a ring of three arrows is as often reversed" {
  expect_half_and_half([(1, 2), (2, 3), (3, 1)], [(2, 1), (3, 2), (1, 3)])
}

test "so are two rings, and the cycles of a tournament" {
  set_time_limit(120s)
  expect_fair_arrows(two_rings, 160, 1_600)
  expect_fair_arrows(numbers(5).flat_map(a => [(a, (a + 1) % 5), (a, (a + 2) % 5)]), 24, 480)
}

test "the few links that can move are mixed, among many that can't" {
  spokes = numbers(300).map(leaf => (0, leaf + 1))
  shuffles = List.filled_by(150, i => {
    both_ways(census.shuffle_edges(spokes + [(1, 2), (3, 4)], 1, i).filter(edge => edge.0 != 0))
  })

  expect unevenness(shuffles, arrangements_of(both_ways([(1, 2), (3, 4)]))) < 5.0
}

test "arrangements that no swap leads to are as likely as the rest" {
  set_time_limit(120s)
  expect_fair_arrows([(0, 1), (1, 2), (2, 3)], 2, 200)
  expect_fair_arrows(both_ways([(0, 1), (2, 3)]) + [(0, 2), (3, 0), (0, 4), (4, 1)], 3, 300)
  expect_fair_arrows(both_ways([(0, 3), (1, 2)]) + [(1, 0), (4, 0), (3, 1), (1, 4), (4, 2)], 2, 200)
}

test "so are they in a pecking order with a few draws" {
  set_time_limit(120s)
  expect_fair_arrows(complete_graph(9) + [(7, 3), (7, 5), (8, 5)], 2, 100)
}

test "so are they within a long pecking order" {
  set_time_limit(120s)
  gaps = [(8, 10), (8, 11), (9, 11)]
  expect_fair_arrows(complete_graph(20).filter(arrow => not gaps.has(arrow)), 2, 100)
}
