// What a summary means.

import ../summary { Summary }
import ./network { Network, share }
import ./sums { over_each, over_pairs }

pub spec fn is_summary_of(found: Summary, network: Network) -> Bool {
  n = network.size()
  closed = 3 * network.count(:triangle)
  found.nodes == n
    and found.links == link_count(network)
    and found.isolated_nodes == isolated_count(network)
    and is_fraction(found.density, link_count(network), n * (n - 1) / 2)
    and is_mean(found.mean_clustering, score_total(network), n)
    and is_fraction(found.transitivity, closed, closed + network.count(:wedge))
}

pub spec fn link_count(network: Network) -> Int {
  over_pairs(network.size(), (a, b) => Int(network.links(a, b)))
}

pub spec fn isolated_count(network: Network) -> Int {
  over_each(network.size(), node => Int(network.degree(node) == 0))
}

// The sum of the nodes' clustering scores, each out of 2^62.
pub spec fn score_total(network: Network) -> Int {
  over_each(network.size(), node => {
    score_of(network.tally(node, :triangle_corner), network.degree(node))
  })
}

// The share of a node's pairs of neighbors that are linked, out of 2^62 and rounded down.
pub spec fn score_of(linked: Int, degree: Int) -> Int {
  opaque

  pairs = degree * (degree - 1) / 2
  if pairs == 0 { 0 } else { linked * (1 << 62) / pairs }
}

// Whether this is the mean of `count` scores that add up to `total` out of 2^62, or 0 for no
// scores.
pub spec fn is_mean(found: F64, total: Int, count: Int) -> Bool {
  (ones, rest) = (total / (1 << 62), total % (1 << 62))
  0 <= total
    and ones <= count <= u32.max_value()
    and identical(
      found,
      if count == 0 { 0.0 } else { (F64(ones) + share(rest, 1 << 62)) / F64(count) },
    )
}

// Whether this is the part's share of the whole. From 2^63 up, both are first scaled down alike.
pub spec fn is_fraction(found: F64, part: Int, whole: Int) -> Bool {
  if not (0 <= part <= whole) { return false }
  scale = whole / (1 << 63) + 1
  identical(found, share(part / scale, whole / scale))
}
