import big { Integer }
import ./tests/checks { is_near }

type Count = i128 where it >= 0

fn is_accurate(found: F64, expected: F64) -> Bool {
  is_near(found, expected, 1e-12 * expected.abs())
}

fn ratio(top: Integer, bottom: Integer) -> F64 {
  top.divide_to_float(bottom) else panic("no ratio")
}

// Works the figures out from the textbook's formulas, in whole numbers of any size.
fn expect_accurate(real: i128, shuffled: [i128]) {
  n = Integer.from_int(shuffled.size)
  var sum = Integer.from_int(0), squares = Integer.from_int(0)
  for count in shuffled.map(count => Integer.from_i128(count)) {
    sum = sum.add(count)
    squares = squares.add(count.mul(count))
  }

  deviation = ratio(n.mul(squares).sub(sum.mul(sum)), n.mul(n.sub_int(1))).sqrt()
  excess = ratio(Integer.from_i128(real).mul(n).sub(sum), n)

  found = compare_counts([real], shuffled.map(count => [count]), [true])[0]
  expect is_accurate(found.mean, ratio(sum, n))
  expect is_accurate(found.deviation, deviation)
  expect (found.z_score is none) == (deviation == 0.0)
  expect (found.scaled_score is none) == (deviation == 0.0 or excess == 0.0)
  if found.z_score is some(z) { expect is_accurate(z, excess / deviation) }
  if found.scaled_score is some(score) { expect is_accurate(score.abs(), 1.0) }
}

test "the figures of a few counts" {
  expect figures_of(7, [1, 4, 7]) == Figures {
    count: 7,
    mean: 4.0,
    deviation: 3.0,
    z_score: 1.0,
    at_least: 1,
    at_most: 3,
    scaled_score: none,
  }
}

test "no z-score is different from a z-score of 0" {
  expect figures_of(5, [4, 4]).z_score is none
  expect figures_of(5, [4, 6]).z_score == 0.0
}

test "only connected shapes that have z-scores are scaled" {
  shuffles: List<List<i128>> = [[4, 4, 4, 2, 4], [5, 5, 5, 2, 5], [6, 6, 6, 2, 6]]
  connected = [false, true, true, true, true]
  expect compare_counts([99, 8, 1, 3, 5], shuffles, connected).map(found => found.scaled_score)
    == [none, 0.6, -0.8, none, 0.0]
  expect compare_counts([99, 5, 5, 3, 5], shuffles, connected)
    .all(found => found.scaled_score is none)
}

test "the figures of any counts are accurate" (real: Count, a: Count, b: Count, rest: List<Count>) {
  expect_accurate(real, ([a, b] + rest).map(count => i128(count)))
}

test "so are those of huge counts that differ only in their last digit" (digits: List<u8>) {
  base = each(i128(35_999_819_996_600_010), i128.max_value() - 9)
  shuffled = (digits + [3, 3]).map(digit => base + digit % 10)
  expect_accurate(each(base + 3, base, 0, i128.max_value()), shuffled)
}
