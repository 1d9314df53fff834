import ../tests/club { friendships }
import ../tests/graphs { all_arrows, both_ways, numbered_edges, random_subset }
import ../tests/hard_networks { nested, pecking_order }

fn sweeps_for(node_count: u32, arrows: [(Int, Int)]) -> List<Int> {
  wiring = Wiring(node_count, numbered_edges(arrows))
  Sweeps(wiring).pools.map(pool => Int(pool.sweep_count))
}

test "nested networks and rare links get sweeps, and random networks don't" {
  expect sweeps_for(60, both_ways(nested(60))) == [40]
  expect sweeps_for(60, pecking_order(60, 3)) == [40, 120]
  expect sweeps_for(34, both_ways(friendships()) + [(0, 33), (33, 16), (16, 11)]) == [150]
  expect sweeps_for(34, both_ways(friendships())).is_empty()
  expect sweeps_for(100, random_subset(all_arrows(100), 25, 1)).is_empty()
}
