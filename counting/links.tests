test "repeats, reversals and self-loops add no link" {
  links = distinct_links([(2, 1), (3, 3), (1, 2), (0, 7), (2, 1)])
  expect links.map(ends) == [(0, 7), (1, 2)]
  expect distinct_links([]).is_empty()
}

test "the highest node numbers fit in a link" {
  last = u32.max_value()
  expect ends(link_between(last, last - 1)) == (last - 1, last)
}
