const node_count = 8

type Node = u32 where it < node_count

test "a hub gets the highest rank, and has no higher neighbors to search" {
  graph = RankedGraph(5, [(0, 1), (0, 2), (0, 3), (2, 3)])
  expect graph.ranks == [4, 1, 2, 3, 0]
  expect graph.neighbors(4) == [1, 2, 3] and graph.higher_neighbors(4).is_empty()
  expect graph.neighbors(3) == [2, 4] and graph.higher_neighbors(3) == [4]
}

test "the graph has exactly the links of its edges, in order" (given: List<(Node, Node)>) {
  graph = RankedGraph(node_count, given.map(((a, b)) => (u32(a), u32(b))))
  expect graph.ranks.sorted() == List.filled_by(node_count, rank => u32(rank))

  joined = given.map(((a, b)) => (Int(graph.ranks[a]), Int(graph.ranks[b])))
  var expected_links = List<(Int, Int, Int)>()
  for node in 0..node_count {
    var neighbors = List<u32>()
    for other in 0..node_count {
      if other != node and (joined.has((node, other)) or joined.has((other, node))) {
        neighbors.push(u32(other))
        if other > node { expected_links.push((expected_links.size, node, other)) }
      }
    }

    expect graph.neighbors(node) == neighbors
    expect graph.lower_neighbors(node) == neighbors.filter(other => other < node)
    expect graph.higher_neighbors(node) == neighbors.filter(other => other > node)
    expect node == 0 or graph.degree(node - 1) <= graph.degree(node)
  }

  var visited = List<(Int, Int, Int)>()
  graph.each_link((link, low, high) => visited.push((link, low, high)))
  expect visited == expected_links and graph.link_count() == visited.size
  for (link, low, high) in visited { expect graph.link_number(u32(low), u32(high)) == link }
}
