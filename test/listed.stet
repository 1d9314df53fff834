// Compares a small directed network within a large population of listed nodes.

import census { Triad, TriadComparison }
import random
import unix { Process }
import ../tests/checks { check }

// The other scripts run beside this one, so the time on the clock would say little.
fn cpu_time() -> Duration {
  :ok(user, system, _) = Process.resource_usage() else panic("the CPU time is unknown")
  Duration.from_ms((user + system) / 1_000)
}

fn timed_comparison(nodes: [Int]) -> (TriadComparison, Duration) {
  arrows = List.filled_by(50, i => i).flat_map(i => [(i, (i + 1) % 50), (i, (i + 7) % 50)])
  start = cpu_time()
  compared = census.compare_triads(arrows, 7, 10_000, nodes)
  (compared, cpu_time() - start)
}

fn check_outbreak(population: [Int]) {
  (alone, time_alone) = timed_comparison([])
  (listed, time_listed) = timed_comparison(population)
  check("the count", listed.figures(:empty).count == 166_666_166_567_000_500)
  for triad in Triad.all {
    if triad.is_connected() {
      check(triad.name, listed.figures(triad) == alone.figures(triad))
    }
  }

  // That's two seconds on each of four cores.
  check("the list's cost", time_listed - time_alone <= 8s)
}

fn time_both_comparisons(edges: [(Int, Int)], shuffles: Int, nodes: [Int]) -> Duration {
  start = cpu_time()
  wedge = census.compare_shapes(edges, 7, shuffles, nodes).figures(:wedge)
  empty = census.compare_triads(edges, 7, shuffles, nodes).figures(:empty)
  check("the tails", [wedge, empty].all(found => found.at_least + found.at_most >= shuffles))
  cpu_time() - start
}

// A comparison pays for its shuffles and for its list, each once. The limit allows for noise.
fn check_list_is_paid_for_once(population: [Int], edit rng: random.Rng) {
  nodes = population[..rng.between(population.size / 2, population.size)]
  names = rng.sample(population, rng.between(5, 50))
  edges = List.filled_by(rng.below(100), _ => {
    (names[rng.below(names.size)], names[rng.below(names.size)])
  })

  shuffles = rng.between(1_000, 2_000)
  apart = time_both_comparisons(edges, shuffles, []) + time_both_comparisons(edges, 2, nodes)
  check("the list's cost", time_both_comparisons(edges, shuffles, nodes) <= apart * 2 + 1s)
}

fn main() {
  population = List.filled_by(1_000_000, node => node)
  var rng = random.new(7)
  for _ in 0..3 { check_list_is_paid_for_once(population, edit rng) }
  check_outbreak(population)
}
