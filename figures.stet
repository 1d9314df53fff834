// How a real count stands against the same count in shuffled networks.

pub data Figures {
  // The count in the real network.
  count: i128,
  mean: F64,
  // The shuffles' standard deviation, dividing by one less than their number.
  deviation: F64,
  // How many deviations the real count is above the mean, or none if the deviation is 0.
  z_score: F64?,
  // How many shuffles had at least the real count, and how many had at most.
  at_least: Int,
  at_most: Int,
  // The z-score divided by the root of the sum of the connected shapes' squared z-scores. It's none
  // if this shape isn't connected or has no z-score, or if that sum is 0.
  scaled_score: F64?,
}

pub spec fn are_counts(counts: [i128]) -> Bool {
  every count in counts { count >= 0 }
}

// Returns the figures at each position of a census, given the real one and the shuffles'.
pub fn compare_counts(real: [i128], shuffles: [List<i128>], is_connected: [Bool]) -> List<Figures> {
  proved require shuffles.size >= 2 and is_connected.size == real.size
  proved require are_counts(real)
    and every counts in shuffles { counts.size == real.size and are_counts(counts) }
  claim never panics
  claim result.size == real.size
  claim every at, found in result {
    found.count == real[at]
      and found.at_least == shuffles.count(counts => counts[at] >= real[at])
      and found.at_most == shuffles.count(counts => counts[at] <= real[at])
  }

  claim every at, found in result {
    found.scaled_score is none or is_connected[at] and found.z_score is not none
  }

  var all =
    List.filled_by(real.size, at => figures_of(real[at], shuffles.map(counts => counts[at])))

  var squares = 0.0
  for at in 0..all.size {
    if is_connected[at] and all[at].z_score is some(z) { squares += z * z }
  }

  for at in 0..all.size {
    if is_connected[at] and squares > 0.0 {
      all[at].scaled_score = all[at].z_score.map(z => z / squares.sqrt())
    }
  }

  all
}

fn figures_of(count: i128, shuffled: [i128]) -> Figures {
  proved require shuffled.size >= 2 and count >= 0 and are_counts(shuffled)
  claim never panics
  claim (result.z_score is none) == (result.deviation == 0.0)

  // An F64 can't tell huge counts apart, so the mean's whole part is taken off before any rounding.
  (whole, remainder) = exact_mean(shuffled)
  fraction = F64(remainder) / F64(shuffled.size)
  var squares = 0.0
  for each in shuffled {
    gap = F64(each - whole) - fraction
    squares += gap * gap
  }

  deviation = (squares / F64(shuffled.size - 1)).sqrt()
  Figures {
    count,
    mean: F64(whole) + fraction,
    deviation,
    z_score: if deviation == 0.0 { none } else { (F64(count - whole) - fraction) / deviation },
    at_least: shuffled.count(each => each >= count),
    at_most: shuffled.count(each => each <= count),
    scaled_score: none,
  }
}

// Returns the quotient and the remainder of the counts' sum by their number. The sum itself might
// not fit in an i128.
fn exact_mean(counts: [i128]) -> (i128, i128) {
  proved require counts.size > 0 and are_counts(counts)
  claim never panics
  claim result.0 >= 0
    and 0 <= result.1 < counts.size
    and result.0 * counts.size + result.1 == counts.sum()

  var whole = i128(0), remainder = i128(0)
  for at, count in counts {
    invariant whole >= 0 and 0 <= remainder < counts.size
    invariant whole * counts.size + remainder == counts[..at].sum() <= at * i128.max_value()

    remainder += count % counts.size
    whole += count / counts.size + remainder / counts.size
    remainder %= counts.size
  }

  (whole, remainder)
}
