// What the mixing means by a hub.

// Among this many links, a hub is a node whose degree is above the result. Chance alone would link
// two such nodes more than once.
pub fn hub_limit(link_count: Int) -> Int {
  require link_count >= 0

  3 * link_count.isqrt() / 2
}
