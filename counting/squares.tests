test "a cycle is counted whether or not a link crosses it" {
  square: List<(u32, u32)> = [(0, 1), (1, 2), (2, 3), (3, 0)]
  expect cycles_by_node(RankedGraph(5, square)) == [0, 1, 1, 1, 1]
  expect cycles_by_node(RankedGraph(4, square + [(0, 2)])) == [1, 1, 1, 1]
  expect cycles_by_node(RankedGraph(4, square + [(0, 2), (1, 3)])) == [3, 3, 3, 3]
}

test "two hubs make a cycle with each pair of the neighbors that they share" {
  var edges = List<(u32, u32)>()
  for spoke in 2..102 { edges.extend([(0, u32(spoke)), (1, u32(spoke))]) }
  expect cycles_by_node(RankedGraph(102, edges)) == List.filled(100, i128(99)) + [4950, 4950]
}
