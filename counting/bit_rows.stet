// A table of bits, stored as a row of `width` words for each of its rows.

import ../definition/sums { over_each }

pub spec fn bit_at(bits: [u64], width: Int, row: Int, column: Int) -> Bool {
  opaque

  column >= 0 and has_bit(bits.get(row * width + column / 64) else 0, column % 64)
}

pub inline fn clear_bits(edit bits: List<u64>, rows: Size, width: Size) {
  proved require rows <= 1 << 32 and width <= 1 << 26
  claim never panics
  claim bits.size == rows * width
  claim every row in 0..rows, column in 0..64 * width { not bit_at(bits, width, row, column) }

  bits.clear()
  bits.grow_to(rows * width, 0)
}

pub inline fn set_bit(edit bits: [u64], rows: Size, width: Size, row: u32, column: u32) {
  proved require bits.size == rows * width and row < rows and column < 64 * width
  claim never panics
  claim every r in 0..rows, c in 0..64 * width {
    bit_at(bits, width, r, c) == (bit_at(old bits, width, r, c) or r == row and c == column)
  }

  at = Int(row) * width + column / 64
  bits[at] |= u64(1) << (column % 64)
}

// Returns the number of columns in which both rows have their bits set.
pub inline fn count_in_both(bits: [u64], rows: Size, width: Size, a: u32, b: u32) -> Int {
  proved require bits.size == rows * width and a < rows and b < rows and width <= 1 << 26
  claim never panics
  claim result == set_in_both(bits, width, a, b, 64 * width)

  row_a = bits[Int(a) * width..][..width]
  row_b = bits[Int(b) * width..][..width]
  var count = 0
  for k in 0..width {
    invariant count == set_in_both(bits, width, a, b, 64 * k) and 0 <= count <= 64 * k

    proof word_adds_its_bits(bits, width, a, b, k, row_a[k], row_b[k], 64)
    count += (row_a[k] & row_b[k]).count_ones()
  }

  count
}

pub spec fn set_in_both(bits: [u64], width: Int, a: Int, b: Int, columns: Int) -> Int {
  over_each(
    columns,
    column => Int(bit_at(bits, width, a, column) and bit_at(bits, width, b, column)),
  )
}

proof fn word_adds_its_bits(
  bits: [u64],
  width: Int,
  a: Int,
  b: Int,
  k: Int,
  x: u64,
  y: u64,
  count: Int,
) {
  require k >= 0, 0 <= count <= 64, bits.get(a * width + k) == x, bits.get(b * width + k) == y
  decreases count

  claim set_in_both(bits, width, a, b, 64 * k + count)
    == set_in_both(bits, width, a, b, 64 * k) + count_ones(x & y, count)

  if count > 0 { word_adds_its_bits(bits, width, a, b, k, x, y, count - 1) }
}
