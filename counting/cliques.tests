fn complete_edges(node_count: u32) -> List<(u32, u32)> {
  var edges = List<(u32, u32)>()
  for b in 0..node_count {
    for a in 0..b { edges.push((u32(a), u32(b))) }
  }

  edges
}

test "a clique needs all six of its links" {
  edges = complete_edges(4)
  expect cliques_by_node(RankedGraph(5, edges + [(0, 4)])) == [0, 1, 1, 1, 1]
  expect cliques_by_node(RankedGraph(4, edges[1..])) == [0, 0, 0, 0]
}

// The neighborhoods have every size up to 130, so their rows take one, two and three words.
test "in a complete graph, a node makes a clique with any three others" {
  cliques = cliques_by_node(RankedGraph(131, complete_edges(131)))
  expect cliques == List.filled(131, 130 * 129 * 128 / 6)
}
