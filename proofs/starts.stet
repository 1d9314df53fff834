// Two networks whose nodes are first named in the same order have the same start.

import ../counting/links { has_edge }
import ../shuffling/start { Start }

pub proof fn same_arrows_are_listed_alike<A: Key + Copy, B: Key + Copy>(
  first: Start<A>,
  second: Start<B>,
) {
  spec n = first.names.size

  require second.names.size == n
  require every a in 0..n, b in 0..n {
    has_edge(first.arrows, a, b) == has_edge(second.arrows, a, b)
  }

  claim identical(first.arrows, second.arrows)

  prove every arrow in first.arrows {
    has_edge(second.arrows, arrow.0, arrow.1) and second.arrows.has(arrow)
  }

  prove every arrow in second.arrows {
    has_edge(first.arrows, arrow.0, arrow.1) and first.arrows.has(arrow)
  }
}
