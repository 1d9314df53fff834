// Takes the census of a network and of its shuffles, all by their nodes' numbers, and compares
// them.

import parallel
import ../counting/links { Edge, are_below }
import ../counting/profiles { unnamed_shape_counts }
import ../counting/triads { triad_counts }
import ../figures { Figures, are_counts, compare_counts }
import ../patterns { Triad }
import ../proofs/numbered { numbered_network }
import ../proofs/totals { shape_count_is_natural }
import ../proofs/unconnected { patterns_add_up }
import ../shapes { Shape }
import ./mixing { shuffled }

// This many shuffles are in memory at once, however many cores there are.
const batch_size = 4

pub fn shape_figures(linked_count: u32, arrows: [Edge], seed: Int, shuffles: Int) -> List<Figures> {
  proved require are_below(arrows, linked_count) and shuffles >= 2
  claim never panics
  claim result.size == Shape.all.size

  counts = shapes_by_shuffle(linked_count, arrows, seed, shuffles)
  compare_counts(shapes_in(linked_count, arrows), counts, Shape.all.map(_ => true))
}

pub spec fn are_shapes_of_shuffle(
  counts: [i128],
  linked_count: u32,
  arrows: [Edge],
  seed: Int,
  number: Int,
) -> Bool {
  opaque

  arrows.size <= 1 << 48
    and are_below(arrows, linked_count)
    and shuffled(linked_count, arrows, seed, number) returns _
    and shapes_in(linked_count, shuffled(linked_count, arrows, seed, number)) returns _
    and counts == shapes_in(linked_count, shuffled(linked_count, arrows, seed, number))
}

pub fn shapes_by_shuffle(
  linked_count: u32,
  arrows: [Edge],
  seed: Int,
  shuffles: Int,
) -> List<List<i128>> {
  proved require are_below(arrows, linked_count) and shuffles >= 0
  claim never panics
  claim result.size == shuffles and every number, counts in result {
    are_shapes_of_shuffle(counts, linked_count, arrows, seed, number)
  }

  in_batches(shuffles, number => {
    shapes_in(linked_count, shuffled(linked_count, arrows, seed, number))
  })
}

// How many nodes a directed network has. Only the linked ones are numbered and shuffled, but they
// all count toward the patterns that aren't connected.
pub data Population { linked: u32, total: u32 } where linked <= total

pub fn triad_figures(
  population: Population,
  arrows: [Edge],
  seed: Int,
  shuffles: Int,
) -> List<Figures> {
  proved require are_below(arrows, population.linked) and shuffles >= 2
  claim never panics
  claim result.size == Triad.all.size

  counts = triads_by_shuffle(population, arrows, seed, shuffles)
  is_connected = Triad.all.map(triad => triad.is_connected())
  compare_counts(triads_in(population, arrows), counts, is_connected)
}

pub spec fn are_triads_of_shuffle(
  counts: [i128],
  population: Population,
  arrows: [Edge],
  seed: Int,
  number: Int,
) -> Bool {
  opaque

  arrows.size <= 1 << 48
    and are_below(arrows, population.linked)
    and shuffled(population.linked, arrows, seed, number) returns _
    and triads_in(population, shuffled(population.linked, arrows, seed, number)) returns _
    and counts == triads_in(population, shuffled(population.linked, arrows, seed, number))
}

pub fn triads_by_shuffle(
  population: Population,
  arrows: [Edge],
  seed: Int,
  shuffles: Int,
) -> List<List<i128>> {
  proved require are_below(arrows, population.linked) and shuffles >= 0
  claim never panics
  claim result.size == shuffles and every number, counts in result {
    are_triads_of_shuffle(counts, population, arrows, seed, number)
  }

  in_batches(shuffles, number => {
    triads_in(population, shuffled(population.linked, arrows, seed, number))
  })
}

pub fn shapes_in(node_count: u32, arrows: [Edge]) -> List<i128> {
  spec network = numbered_network(node_count, arrows)

  proved require are_below(arrows, node_count)
  claim never panics
  claim result.size == Shape.all.size and are_counts(result)
  claim every shape: Shape { result[Int(shape)] == network.count(shape) }

  counts = unnamed_shape_counts(node_count, arrows, proof_only(network))
  prove every shape: Shape { network.count(shape) >= 0 } by {
    shape_count_is_natural(network, shape)
  }

  Shape.all.map(shape => counts[Int(shape)])
}

pub fn triads_in(population: Population, arrows: [Edge]) -> List<i128> {
  spec network = numbered_network(population.total, arrows)

  proved require are_below(arrows, population.linked)
  claim never panics
  claim result.size == Triad.all.size and are_counts(result)
  claim every triad: Triad { result[Int(triad)] == network.count_pattern(triad) }

  extra_nodes = population.total - population.linked
  counts = triad_counts(population.linked, arrows, proof_only(network), extra_nodes)
  proof patterns_add_up(network)
  Triad.all.map(triad => counts[Int(triad)])
}

inline fn in_batches(shuffles: Int, count: pure fn(Int) -> List<i128>) -> List<List<i128>> {
  var counts = List<List<i128>>()
  while counts.size < shuffles {
    decreases shuffles - counts.size

    done = counts.size
    counts.append(parallel.filled_by(min(batch_size, shuffles - done), at => count(done + at)))
  }

  counts
}
