// No graph that fits in memory has counts as large as these.
test "a fraction of huge counts is accurate, and reaches both 0 and 1" {
  whole = (i128(1) << each(62, 63, 64, 96)) + each(-1, 0, 1)
  expect fraction(0, whole) == 0.0 and fraction(whole, whole) == 1.0
  expect (fraction(whole / 3, whole) - 1.0 / 3.0).abs() <= 1e-16
}

test "a mean over the most nodes that a graph can have stays from 0 to 1" {
  nodes = Int(u32.max_value())
  expect mean_score(nodes * full_score - each(0, 1), nodes) == 1.0
  expect mean_score(3 * full_score, nodes) == 3.0 / F64(nodes)
}
