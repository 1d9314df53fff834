import random
import ../tests/graphs { complete_graph, numbered_edges }

test "a clique needs all six of its links" {
  edges = numbered_edges(complete_graph(4))
  expect cliques_by_node(RankedGraph(5, edges + [(0, 4)])) == [0, 1, 1, 1, 1]
  expect cliques_by_node(RankedGraph(4, edges[1..])) == [0, 0, 0, 0]
}

// The neighborhoods have every size up to 130, so their rows take one, two and three words.
test "in a complete graph, a node makes a clique with any three others" {
  cliques = cliques_by_node(RankedGraph(131, numbered_edges(complete_graph(131))))
  expect cliques == List.filled(131, i128(130 * 129 * 128 / 6))
}

test "neighborhoods of two words that have gaps agree with a plain search" {
  node_count = 90
  var rng = random.new(7)
  edges = numbered_edges(complete_graph(node_count)).filter(_ => rng.below(10) < 9)
  graph = RankedGraph(u32(node_count), edges)
  expect graph.higher_neighbors(0).size > 64

  var linked = List.filled(node_count, List.filled(node_count, false))
  graph.each_link((_, low, high) => { linked[low][high] = true })

  var expected = List.filled(node_count, i128(0))
  graph.each_link((_, a, b) => {
    for c in b + 1..node_count {
      if not linked[a][c] or not linked[b][c] { continue }
      for d in c + 1..node_count {
        if not linked[a][d] or not linked[b][d] or not linked[c][d] { continue }
        for node in [a, b, c, d] { expected[node] += 1 }
      }
    }
  })

  expect cliques_by_node(graph) == expected
}
