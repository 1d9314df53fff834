// Compares a small directed network within a large population of listed nodes.

import census { Triad, TriadComparison }
import unix { Process }
import ../tests/checks { check }

// The other scripts run beside this one, so the time on the clock would say little.
fn cpu_time() -> Duration {
  :ok(user, system, _) = Process.resource_usage() else panic("the CPU time is unknown")
  Duration.from_ms((user + system) / 1_000)
}

fn timed_comparison(nodes: [Int]) -> (TriadComparison, Duration) {
  arrows = List.filled_by(50, i => i).flat_map(i => [(i, (i + 1) % 50), (i, (i + 7) % 50)])
  start = cpu_time()
  compared = census.compare_triads(arrows, 7, 10_000, nodes)
  (compared, cpu_time() - start)
}

fn main() {
  (alone, time_alone) = timed_comparison([])
  (listed, time_listed) = timed_comparison(List.filled_by(1_000_000, node => node))
  check("the count", listed.figures(:empty).count == 166_666_166_567_000_500)
  for triad in Triad.all {
    if triad.is_connected() {
      check(triad.name, listed.figures(triad) == alone.figures(triad))
    }
  }

  // That's two seconds on each of four cores.
  check("the list's cost", time_listed - time_alone <= 8s)
}
