// Gives extra trades to the nodes that have to meet, however unlike their degrees are.
//
// A sweep pairs nodes off several times, first at random and then ever closer in degrees. Its
// trades move only a few ties each, so they're quick even between hubs.

import random
import ../patterns { Tie }
import ./partners { Partners }
import ./trades { trade_in_pairs }
import ./wiring { Wiring }

// The nodes that have one kind of link, and how many sweeps they get in a shuffle.
pub data Circle { partners: Partners, sweep_count: SweepCount }

type SweepCount = u8

const kinds_of_link: List<List<Tie>> = [[:outgoing], [:mutual]]

// These depend only on the degrees, so they favor no arrangement.
pub fn circles_of(wiring: Wiring) -> List<Circle> {
  claim never panics
  claim every circle in result { circle.partners.node_count == wiring.node_count() }

  nodes = wiring.nodes()
  var circles = List<Circle>()
  for ties in kinds_of_link {
    sent = counts_of(wiring, ties)
    received = counts_of(wiring, ties.map(tie => tie.reversed()))
    members = nodes.filter(node => sent[node] > 0 or received[node] > 0)
    sweep_count = sweeps_for_few(members.size, nodes.size)
    if sweep_count > 0 {
      circles.push(Circle { partners: Partners(wiring, members), sweep_count })
    }
  }

  circles
}

fn counts_of(wiring: Wiring, ties: [Tie]) -> List<Size> {
  claim never panics
  claim result.size == wiring.node_count()

  wiring.nodes().map(node => Size(wiring.row(node).count((_, tie) => ties.has(tie))))
}

// A few nodes among many would seldom be partners otherwise. The fewer they are, the more hangs on
// each trade between them, and the less a sweep costs.
fn sweeps_for_few(member_count: Size, node_count: Size) -> SweepCount {
  if 0 < member_count <= node_count / 2 { u8(1_200 / (member_count + 4)) } else { 0 }
}

const most_dealt = 4

pub fn Circle.sweep(self, edit wiring: Wiring, edit rng: random.Rng) {
  proved require @partners.node_count == wiring.node_count()
  claim never panics
  claim terminates
  claim identical(wiring.original, old wiring.original)

  var reach = 2 * @partners.run_count()
  while reach > 0 {
    trade_in_pairs(edit wiring, @partners.draw_within(reach, edit rng), edit rng, most_dealt)
    reach /= 2
  }
}
