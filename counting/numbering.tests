test "names are numbered in the order that they first appear" {
  numbered = number_nodes([(7, 7), (5, 9), (9, 8)], [8, 8], loops_name_nodes: true)
  expect numbered.numbers.keys() == [8, 7, 5, 9]
  expect numbered.edges == [(1, 1), (2, 3), (3, 0)]
  expect numbered.listed_count == 1
}

test "a graph may have as many nodes as the limit, but not one more" {
  edges: List<(Int, Int)> = [(1, 2), (2, 3), (3, 1)]
  expect number_nodes(edges, [3], true, limit: 3).numbers.size == 3
  expect number_nodes(edges, [4], true, limit: 3) fails TooManyNodes {}
  expect number_nodes(edges, [1, 2, 3, 4], true, limit: 3) fails TooManyNodes {}
  expect number_nodes(edges + [(4, 4)], [], true, limit: 3) fails TooManyNodes {}
  expect number_nodes(edges + [(4, 4)], [], false, limit: 3).numbers.size == 3
}
