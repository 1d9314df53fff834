// Compares networks that have a few one-way arrows among many mutual pairs. The ranges allow for
// chance.

import census
import parallel
import ../tests/checks { check, check_between }
import ../tests/club { friendships }
import ../tests/graphs { Arrows, both_ways, one_way_arrows }

const rare_chain: Arrows = [(0, 33), (33, 16), (16, 11)]
const common_chain: Arrows = [(0, 16), (16, 33), (33, 11)]

// The right figures are from a separate sampler. Returns a shuffle that has the common chain.
fn check_chains(arrows: Arrows, seed: Int) -> Arrows {
  found = census.compare_triads(arrows, seed, 10_000).figures(:almost_complete)
  check_between("the mean", found.mean, 3.65, 3.97)
  check_between("the deviation", found.deviation, 2.35, 2.7)

  chains = parallel.filled_by(10_000, number => {
    one_way_arrows(census.shuffle_arrows(arrows, seed, number))
  })

  common = chains.count(chain => chain == common_chain.sorted())
  check("the common chain's share", 8_550 <= common <= 8_930)
  check("the rest", chains.count(chain => chain == rare_chain.sorted()) == 10_000 - common)
  number = chains.find(common_chain.sorted()) else panic("no shuffle has the common chain")
  census.shuffle_arrows(arrows, seed, number)
}

fn check_karate_club(seed: Int) {
  arrows = both_ways(friendships()) + rare_chain
  check(
    "the count",
    arrows.size == 159 and census.count_triads(arrows).count(:almost_complete) == 4,
  )
  other_start = check_chains(arrows, seed)
  _ = check_chains(other_start, seed)
}

fn main() {
  seed = 7
  check_karate_club(seed)
}
