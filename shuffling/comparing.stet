// Takes the census of a network and of its shuffles, all by their nodes' numbers, and compares
// them.

import parallel
import ../census { TooManyNodes, count_shapes }
import ../counting/links { Edge, are_below }
import ../counting/triads { triad_counts }
import ../figures { Figures, compare_counts }
import ../patterns { Triad }
import ../proofs/rewiring { numbered_network }
import ../shapes { Shape }
import ./mixing { shuffled }

// This many shuffles are in memory at once, however many cores there are.
const batch_size = 4

pub fn shape_figures(linked_count: u32, arrows: [Edge], seed: Int, shuffles: Int) -> List<Figures>
    fails TooManyNodes {
  proved require are_below(arrows, linked_count)

  counts = in_batches(shuffles, number => shapes_in(shuffled(linked_count, arrows, seed, number)))
  compare_counts(shapes_in(arrows), counts, Shape.all.map(_ => true))
}

// The nodes from `linked_count` up to `node_count` have no arrows.
pub fn triad_figures(
  linked_count: u32,
  node_count: u32,
  arrows: [Edge],
  seed: Int,
  shuffles: Int,
) -> List<Figures> {
  proved require are_below(arrows, linked_count) and linked_count <= node_count

  counts = in_batches(shuffles, number => {
    triads_in(node_count, shuffled(linked_count, arrows, seed, number))
  })

  compare_counts(
    triads_in(node_count, arrows),
    counts,
    Triad.all.map(triad => triad.is_connected()),
  )
}

fn shapes_in(arrows: [Edge]) -> List<i128> fails TooManyNodes {
  found = count_shapes(arrows)
  Shape.all.map(shape => found.count(shape))
}

fn triads_in(node_count: u32, arrows: [Edge]) -> List<i128> {
  proved require are_below(arrows, node_count)

  counts = triad_counts(node_count, arrows, proof_only(numbered_network(node_count, arrows)))
  Triad.all.map(triad => counts[Int(triad)])
}

fn in_batches<E>(shuffles: Int, count: pure fn(Int) -> List<i128> fails E) -> List<List<i128>>
    fails E {
  var counts = List<List<i128>>()
  while counts.size < shuffles {
    done = counts.size
    counts.append(parallel.filled_by(min(batch_size, shuffles - done), at => count(done + at)))
  }

  counts
}
