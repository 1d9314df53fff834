// Gives extra trades to the nodes that have to meet, however unlike their degrees are.
//
// A sweep pairs nodes off several times, first at random and then ever closer in degrees. Its
// trades move only a few ties each, so they're quick even between hubs.

import random
import ../patterns { Tie }
import ./partners { Partners }
import ./trades { trade_in_pairs }
import ./wiring { Wiring }

pub type Sweeps { pub readonly node_count: u32, pools: List<Pool> }
  claim every pool in @pools { pool.partners.node_count == @node_count }

// The nodes that have one kind of link, or any link at all, and how many sweeps they get in a
// shuffle.
type Pool { partners: Partners, sweep_count: SweepCount }

type SweepCount = u8

const kinds_of_link: List<List<Tie>> = [[:outgoing], [:mutual], [:outgoing, :incoming, :mutual]]

// These depend only on the degrees, so they favor no arrangement.
pub fn Sweeps.new(wiring: Wiring) -> Sweeps {
  claim never panics
  claim result.node_count == wiring.node_count()

  nodes = wiring.nodes()

  // Kinds of link that have the same members share a pool.
  var sweep_counts = Map<List<u32>, SweepCount>()
  for ties in kinds_of_link {
    invariant every members, _ in sweep_counts { wiring.has_all(members) }

    sent = counts_of(wiring, ties)
    received = counts_of(wiring, ties.map(tie => tie.reversed()))
    members = nodes.filter(node => sent[node] > 0 or received[node] > 0)
    wanted = max(sweeps_for_few(members.size, nodes.size), sweeps_for_nesting(sent, received))
    if wanted > (sweep_counts.get(members) else 0) { sweep_counts[members] = wanted }
  }

  var pools = List<Pool>()
  for members, sweep_count in sweep_counts {
    pools.push(Pool { partners: Partners(wiring, members), sweep_count })
  }

  Sweeps { node_count: wiring.node_count(), pools }
}

// Makes one round's sweeps. Each pool's are shared evenly among the rounds.
pub fn Sweeps.run(self, edit wiring: Wiring, round: Int, rounds: Size, edit rng: random.Rng) {
  proved require @node_count == wiring.node_count() and 0 <= round < rounds
  claim never panics
  claim identical(wiring.original, old wiring.original)

  for pool in @pools {
    for _ in 0..(pool.sweep_count + round) / rounds { pool.sweep(edit wiring, edit rng) }
  }
}

// Each partner puts only this many of its ties into a deal.
const most_dealt = 4

fn Pool.sweep(self, edit wiring: Wiring, edit rng: random.Rng) {
  proved require @partners.node_count == wiring.node_count()
  claim never panics
  claim terminates
  claim identical(wiring.original, old wiring.original)

  var reach = 2 * @partners.run_count()
  while reach > 0 {
    trade_in_pairs(edit wiring, @partners.draw_within(reach, edit rng), edit rng, most_dealt)
    reach /= 2
  }
}

fn counts_of(wiring: Wiring, ties: [Tie]) -> List<Size> {
  claim never panics
  claim result.size == wiring.node_count()

  wiring.nodes().map(node => Size(wiring.row(node).count((_, tie) => ties.has(tie))))
}

// A few nodes get as many sweeps as this much work pays for. A sweep costs one for each member, and
// a little more to set up.
const work_for_few = 1_200
const setup_work = 4

// A few nodes among many would seldom be partners otherwise. The fewer they are, the more hangs on
// each trade between them, and the less a sweep costs.
fn sweeps_for_few(member_count: Size, node_count: Size) -> SweepCount {
  if 0 < member_count <= node_count / 2 {
    u8(work_for_few / (member_count + setup_work))
  } else {
    0
  }
}

// A nested network gets this many sweeps for each of its levels, up to the limit.
const sweeps_per_level = 4
const most_levels = 10

// In a pecking order or a nested network, a link that's far out of place has to break up into many
// that are each a little out of place. A trade can only move it as far as its partners are apart.
fn sweeps_for_nesting(sent: [Size], received: [Size]) -> SweepCount {
  claim never panics

  levels = max(nested_levels(sent, received), nested_levels(received, sent))
  u8(sweeps_per_level * min(levels, most_levels))
}

// Counts the degrees at which the busiest nodes have little choice of neighbors, as they send at
// least three quarters of the links that the others could take from so few. That's Gale and Ryser's
// bound, which a perfectly nested network meets at every degree.
fn nested_levels(sent: [Size], received: [Size]) -> Size {
  claim never panics

  (senders, receivers) = (sent.sorted().reversed(), received.sorted())
  var levels = Set<Size>(), total = i128(0), room = i128(0)
  for rank, degree in senders {
    if degree <= rank { break }
    total += degree
    room += receivers.size - receivers.partition_point(taken => taken <= rank)
    if 4 * total >= 3 * room { levels.add(degree) }
  }

  levels.size
}
