import ../tests/arrangements { arrangements_of }
import ../tests/graphs { all_arrows, both_ways, complete_graph, numbered_edges, subset }

fn rounds_for(node_count: u32, arrows: [(Int, Int)]) -> Int {
  round_count(Wiring(node_count, numbered_edges(arrows)))
}

test "an undirected network goes unmixed exactly when it has no other arrangement" {
  for bits in 0..1 << 10 {
    arrows = both_ways(subset(complete_graph(5), bits))
    expect (rounds_for(5, arrows) == 0) == (arrangements_of(arrows).size == 1)
  }
}

test "a directed network that has another arrangement is always mixed" {
  for bits in 0..1 << 12 {
    arrows = subset(all_arrows(4), bits)
    expect rounds_for(4, arrows) > 0 or arrangements_of(arrows).size == 1
  }

  expect rounds_for(30, complete_graph(30)) == 0
}

test "small networks and dense cores get more rounds" {
  expect rounds_for(4, both_ways([(0, 1), (2, 3)])) == 110
  expect rounds_for(10_000, List.filled_by(10_000, a => (a, (a + 1) % 10_000))) == 12
  expect rounds_for(100, complete_graph(100).filter(((a, b)) => a / 2 != b / 2)) == 110
}
