// Lets a hub's link turn from one tie to another, as from a one-way arrow to a mutual pair.
//
// Two large hubs are linked in nearly every arrangement. When a swap parts them, the next few swaps
// link them again, with the same tie. A recast parts them and links them with another tie at once:
//
//     a=b, u=v, a-c, d-b   become   a-b, d-c, a=v, u=b
//
// Here a is a hub and b may be one, but c, d, u and v aren't. The way back is drawn just as the way
// there is, with v and u in the places of c and d, so it's as likely.

import random
import ../counting/links { Edge, are_below }
import ./hubs { hub_limit }
import ./wiring { Wiring }

// The hubs whose links are recast, and the degree that they're above.
pub type Recasts { pub readonly hubs: List<u32>, limit: Int, try_count: Int }

pub fn Recasts.new(wiring: Wiring) -> Recasts {
  claim never panics
  claim wiring.has_all(result.hubs)

  // Without one-way arrows there's only one kind of link, and so nothing to recast.
  if not wiring.has_one_way_arrows() { return Recasts { hubs: [], limit: 0, try_count: 0 } }

  link_count = wiring.link_count()
  limit = hub_limit(link_count)
  hubs = wiring.nodes().filter(node => wiring.degree(node) > limit)
  Recasts { hubs, limit, try_count: link_count.ceil_div(2) }
}

pub fn Recasts.run(self, edit wiring: Wiring, edit rng: random.Rng) {
  proved require wiring.has_all(@hubs)
  claim never panics
  claim identical(wiring.original, old wiring.original)

  if @hubs.is_empty() { return }

  var links = links_below(wiring, @limit)
  if links.is_empty() { return }

  for _ in 0..@try_count {
    invariant links.size > 0 and are_below(links, wiring.node_count())

    (i, j) = (rng.below(links.size), rng.below(links.size))
    (u, v) = either_way(links[i], edit rng)
    (c, a) = random_spoke(wiring, @hubs, edit rng) else continue
    is_between_hubs = rng.below(2) == 0
    (d, b) = if is_between_hubs {
      random_spoke(wiring, @hubs, edit rng) else continue
    } else {
      either_way(links[j], edit rng)
    }

    if not can_recast(wiring, a, b, c, d, u, v) { continue }
    if wiring.degree(c) > @limit or wiring.degree(d) > @limit { continue }
    _ = wiring.swap(a, u, b, v)
    _ = wiring.swap(a, d, c, b)
    links[i] = (d, c)
    if not is_between_hubs { links[j] = (u, b) }
  }
}

fn can_recast(wiring: Wiring, a: u32, b: u32, c: u32, d: u32, u: u32, v: u32) -> Bool {
  (tie, new_tie) = (wiring.tie(a, b), wiring.tie(a, c))
  tie != new_tie
    and wiring.tie(u, v) == tie
    and wiring.tie(d, b) == new_tie
    and [(a, v), (u, b), (d, c)].all(((x, y)) => x != y and wiring.tie(x, y) is :apart)
}

// Returns a random neighbor of a random hub, and then that hub.
fn random_spoke(wiring: Wiring, hubs: [u32], edit rng: random.Rng) -> Edge? {
  proved require wiring.has_all(hubs)
  claim never panics
  claim if result is some((a, b)) { a < wiring.node_count() and b < wiring.node_count() }

  hub = try rng.choice(hubs)
  row = wiring.row(hub)
  if row.is_empty() { none } else { (row.key_at(rng.below(row.size)), hub) }
}

fn either_way(link: Edge, edit rng: random.Rng) -> Edge {
  if rng.below(2) == 0 { link } else { (link.1, link.0) }
}

// Returns the links that have no node whose degree is above the limit.
fn links_below(wiring: Wiring, limit: Int) -> List<Edge> {
  claim never panics
  claim are_below(result, wiring.node_count())

  var links = List<Edge>()
  for from in wiring.nodes() {
    if wiring.degree(from) > limit { continue }
    for to, _ in wiring.row(from) {
      if to < from and wiring.degree(to) <= limit { links.push((from, to)) }
    }
  }

  links
}
