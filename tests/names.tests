// Any type that can be a Map's key can name nodes.

import census { Shape }

data Person { name: Text, born: Int }

type Vertex = user(Int) | page(Text) | root

// The four names differ, though only just. They're joined as a cycle of three with a tail.
fn expect_a_paw<Name: Key + Copy>(names: List<Name>) {
  edges = [(0, 1), (1, 2), (2, 0), (2, 3), (0, 1), (3, 3)].map(((a, b)) => (names[a], names[b]))
  found = census.count_shapes(edges)
  expect Shape.all.map(shape => found.count(shape)) == [2, 1, 0, 0, 0, 1, 0, 0]
  expect found.profiles.keys() == names
  expect names.map(name => found.profiles[name].degree) == [2, 2, 3, 1]
  expect census.count_triads(edges) == census.count_triads([(0, 1), (1, 2), (2, 0), (2, 3)])

  pairs = [(0, 1), (2, 3)]
  named = pairs.map(((a, b)) => (names[a], names[b]))
  expect census.shuffle_edges(named, 1, 0)
    == census.shuffle_edges(pairs, 1, 0).map(((a, b)) => (names[a], names[b]))
  expect census.compare_triads(named, 1, 2) == census.compare_triads(pairs, 1, 2)
}

test "numbers that differ only in their high bits are different nodes" {
  expect_a_paw<Int>([0, 1 << 32, Int.min_value(), 1 << 62])
  expect_a_paw<i128>([0, i128(1) << 32, i128(1) << 64, i128(1) << 100])
}

test "records, cases, optionals, pairs and lists can be names" {
  expect_a_paw<Person>([
    Person { name: "ann", born: 1 },
    Person { name: "ann", born: 2 },
    Person { name: "Ann", born: 1 },
    Person { name: "", born: 0 },
  ])
  expect_a_paw<Vertex>([:user(0), :page("0"), :page(""), :root])
  expect_a_paw<Int?>([none, 0, 1, -1])
  expect_a_paw<(Text, Text)>([("ab", ""), ("a", "b"), ("", "ab"), ("", "")])
  expect_a_paw<List<Int>>([[], [0], [0, 0], [1]])
}
