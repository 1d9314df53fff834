#!/bin/sh
# Proves a program that relies on this package's claims, in a project of its own. An importer proves
# them again, without proofs/found/, so a claim that's proved here can still be refused there.

set -eu
package=$PWD
project=$(mktemp -d)
trap 'rm -rf "$project"' EXIT
cd "$project"
stet new . tool empty
stet add "$package" local/census

cat > src/main.stet <<'END'
import local/census

fn triangles(edges: [(Int, Int)]) -> i128 {
  claim never panics

  census.count_shapes(edges).count(:triangle)
}

fn main() {
  Console.print("{triangles([(1, 2), (2, 3), (3, 1)])}")
}
END

stet prove
