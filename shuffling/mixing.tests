// The other moves could hide one that favors some networks, so these try each on its own.

import ../tests/arrangements { arrangements_of, unevenness }
import ../tests/graphs { Arrows, both_ways, numbered_edges }
import ../tests/hard_networks { spokes }

// Starts from each arrangement equally often, and expects to end at each about as often.
fn expect_favors_none(node_count: u32, arrows: Arrows, move: fn(edit Wiring, edit random.Rng)) {
  arrangements = arrangements_of(arrows)
  var reached = List<Arrows>(), moved = 0, rng = random.new(1)
  while reached.size < 3_000 {
    for start in arrangements {
      var wiring = Wiring(node_count, numbered_edges(start))
      for _ in 0..20 { move(edit wiring, edit rng) }
      end = wiring.arrows().map(((a, b)) => (Int(a), Int(b)))
      moved += Int(end != start)
      reached.push(end)
    }
  }

  expect arrangements.size <= 300 and moved >= 1_000
  expect unevenness(reached, arrangements) < 5.0
}

test "swaps below hubs favor no arrangement" {
  set_time_limit(120s)
  arrows = both_ways(spokes(1, 6) + [(1, 2), (1, 6)])
  expect_favors_none(7, arrows, (edit wiring, edit rng) => {
    var pairs = pairs_with(wiring, :mutual)
    swap_pairs(edit wiring, :mutual, edit pairs, edit rng)
    swap_in_tiers(edit wiring, :mutual, edit pairs, edit rng)
  })
}

test "recasts favor no arrangement" {
  set_time_limit(120s)
  two_hubs = both_ways([(0, 1), (0, 2), (1, 3), (4, 5)]) + [(0, 4), (0, 6), (2, 1), (7, 1)]
  one_hub = both_ways([(0, 1), (0, 2), (3, 4)]) + [(0, 5), (0, 6), (7, 1)]
  expect_favors_none(8, each(two_hubs, one_hub), (edit wiring, edit rng) => {
    recasts = Recasts(wiring)
    for _ in 0..5 { recasts.run(edit wiring, edit rng) }
  })
}

test "trades favor no arrangement, whichever ties they rotate" {
  set_time_limit(120s)
  arrows: Arrows = each(
    [(0, 1), (1, 2), (2, 3), (2, 4), (5, 1)],
    both_ways([(0, 2), (1, 4), (1, 5)]) + [(0, 1), (1, 2), (2, 3)],
    both_ways([(0, 1), (0, 2), (3, 4)]) + [(0, 3), (4, 1), (5, 2), (1, 5)],
    both_ways([(0, 1), (2, 3), (3, 4)]) + [(0, 2), (3, 0), (1, 2), (1, 3), (4, 0), (2, 4), (4, 1)],
  )

  expect_favors_none(6, arrows, (edit wiring, edit rng) => {
    var order = wiring.nodes()
    rng.shuffle(edit order)
    trade_in_pairs(edit wiring, order, edit rng)
  })
}
