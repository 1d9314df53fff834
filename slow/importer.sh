#!/bin/sh
# Proves a program that relies on this package's claims, in a project of its own. An importer proves
# them again, without proofs/found/, so a claim that's proved here can still be refused there.
# It takes about four minutes with an empty cache. Run it from the top of the project.

set -eu
package=$PWD
project=$(mktemp -d)
trap 'rm -rf "$project"' EXIT
cd "$project"
stet new . tool empty
stet add "$package" local/census

cat > src/main.stet <<'END'
import local/census { Role, Shape, Triad }

data Person { name: Text, born: Int }

// These three make every call that the package offers.
fn survey<Name: Key + Copy>(edges: [(Name, Name)], nodes: [Name]) -> (i128, i128, i128, F64) {
  claim never panics
  claim terminates
  claim if succeeds { result.2 >= 0 and 0.0 <= result.3 <= 1.0 }

  shapes = census.count_shapes(edges, nodes)
  triads = census.count_triads(edges, nodes)
  var tally = i128(0), score = 0.0
  if not shapes.profiles.is_empty() {
    tally = shapes.profiles.value_at(0).tally(Role.paw_hub)
    score = shapes.profiles.value_at(0).clustering()
  }

  (shapes.count(Shape.paw), triads.count(Triad.cycle), tally, score)
}

fn sum_up<Name: Key + Copy>(edges: [(Name, Name)], nodes: [Name]) -> F64 {
  claim never panics
  claim terminates
  claim if succeeds { 0.0 <= result <= 1.0 }

  census.count_shapes(edges, nodes).summary().mean_clustering
}

fn weigh<Name: Key + Copy>(edges: [(Name, Name)], nodes: [Name]) -> (Int, Int, F64?, F64?) {
  claim never panics
  claim terminates

  (
    census.shuffle_edges(edges, 1, 0, nodes).size,
    census.shuffle_arrows(edges, 1, 0, nodes).size,
    census.compare_shapes(edges, 1, 10, nodes).figures(Shape.paw).z_score,
    census.compare_triads(edges, 1, 10, nodes).figures(Triad.cycle).z_score,
  )
}

// A generic function is proved for each type that it's called with.
fn main() {
  Console.print("{survey([(1, 2)], [3])}")
  _ = sum_up([(1, 2)], [3])
  _ = weigh([(1, 2)], [3])

  owned: List<Text> = ["ann", "bo"]
  Console.print("{survey([(owned[0], owned[1])], owned)}")
  _ = sum_up([(owned[0], owned[1])], owned)
  _ = weigh([(owned[0], owned[1])], owned)

  // These get no summary, since a census has to be proved without one too.
  borrowed: List<Str> = ["ann", "bo"]
  Console.print("{survey([(borrowed[0], borrowed[1])], borrowed)}")
  _ = weigh([(borrowed[0], borrowed[1])], borrowed)

  people = [Person { name: "ann", born: 1980 }, Person { name: "bo", born: 1990 }]
  Console.print("{survey([(people[0], people[1])], people)}")
  _ = sum_up([(people[0], people[1])], people)
  _ = weigh([(people[0], people[1])], people)
}
END

stet prove
