import census { Summary }
import ./club { friendships }
import ./graphs { SmallNode, complete_graph, numbers, plain_edges, small_size, subset }
import ./model { slow_summary }

const paw: List<(Text, Text)> = [("ann", "bo"), ("bo", "cy"), ("cy", "ann"), ("cy", "di")]

fn summary_of<Name: Key + Copy>(edges: [(Name, Name)], nodes: [Name] = []) -> Summary {
  census.count_shapes(edges, nodes).summary()
}

fn sizes(found: Summary) -> (Int, Int, Int) { (found.nodes, found.links, found.isolated_nodes) }

fn fractions(found: Summary) -> [F64; 3] {
  [found.density, found.mean_clustering, found.transitivity]
}

fn rounded(found: Summary) -> Text { fractions(found).map(each => each.to_fixed(6)).join(" ") }

fn expect_as_model(edges: [(Int, Int)], listed: [Int]) {
  found = summary_of(edges, listed)
  slow = slow_summary(small_size, edges, listed)
  expect sizes(found) == sizes(slow)
  expect found.density == slow.density and found.transitivity == slow.transitivity

  // The model rounds each score, and each sum of them.
  expect (found.mean_clustering - slow.mean_clustering).abs() <= 1e-15
}

test "a triangle with a tail" {
  found = summary_of(paw)
  expect sizes(found) == (4, 4, 0)
  expect rounded(found) == "0.666667 0.583333 0.600000"
}

test "listed nodes count once, whether or not they have edges" {
  found = summary_of<Text>(paw, ["ed", "ann", "flo", "ed"])
  expect sizes(found) == (6, 4, 2)
  expect rounded(found) == "0.266667 0.388889 0.600000"
}

test "the karate club" {
  found = summary_of(friendships())
  expect sizes(found) == (34, 78, 0)
  expect rounded(found) == "0.139037 0.570638 0.255682"
}

test "a hub whose neighbors are linked in pairs" {
  spokes = numbers(2_000).map(at => (0, at + 1))
  found = summary_of(spokes + numbers(1_000).map(at => (2 * at + 1, 2 * at + 2)))
  expect sizes(found) == (2_001, 3_000, 0)
  expect rounded(found) == "0.001499 0.999500 0.001499"
}

test "five nodes that are all linked" {
  found = summary_of(complete_graph(5))
  expect sizes(found) == (5, 10, 0)
  expect fractions(found) == [1.0, 1.0, 1.0]
}

test "an edge that's repeated and reversed is one link" {
  found = summary_of([(1, 2), (2, 1), (1, 2)])
  expect sizes(found) == (2, 1, 0)
  expect fractions(found) == [1.0, 0.0, 0.0]
}

test "no edges, with no nodes or with one" {
  (empty, lone) = (summary_of<Int>([]), summary_of<Int>([], [7]))
  expect sizes(empty) == (0, 0, 0) and fractions(empty) == [0.0, 0.0, 0.0]
  expect sizes(lone) == (1, 0, 1) and fractions(lone) == [0.0, 0.0, 0.0]
}

test "a name that's only in self-loops is a node only if it's listed" {
  looped = [("ed", "ed"), ("cy", "cy")] + paw
  expect summary_of<Text>(looped) == summary_of(paw)
  expect summary_of<Text>(looped, ["ed"]) == summary_of<Text>(paw, ["ed"])
  expect summary_of([(1, 1)]) == summary_of<Int>([])
}

test "every graph of five nodes agrees with the model, whether or not they're listed" {
  pairs = complete_graph(5)
  listed = numbers(each(0, 5))
  for bits in 0..1 << pairs.size { expect_as_model(subset(pairs, bits), listed) }
}

test "repeats, self-loops and listed nodes agree with the model" (
  edges: List<(SmallNode, SmallNode)>,
  listed: List<SmallNode>,
) {
  expect_as_model(plain_edges(edges), listed.map(node => Int(node)))
}
