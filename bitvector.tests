import random

fn vector_of(bits: [Bool]) -> List<u8> {
  layout = Layout.new(bits.size)
  var vector = List.filled(layout.byte_size, u8(0))
  layout.write(edit vector, bits, is_set => is_set)
  vector
}

fn expect_plain_counts(bits: [Bool]) {
  layout = Layout.new(bits.size)
  vector = vector_of(bits)
  expect layout.is_consistent(vector)

  var ones = 0
  for position, is_set in bits {
    expect layout.ones_before(vector, position) == ones and bit(vector, position) == is_set
    ones += Int(is_set)
  }

  expect layout.ones_before(vector, bits.size) == ones
}

test "counts agree with counting one bit at a time" (bits: List<Bool>) { expect_plain_counts(bits) }

// A vector of ones has the largest counts, which only just fit in 16 bits.
test "counts are right at the edges of halves, blocks and groups" {
  size = each(0, 255, 256, 257, 511, 512, 513, 65_535, 65_536, 65_537, 131_400)
  density = each(0.0, 0.5, 1.0)
  var rng = random.new(size)
  expect_plain_counts(List.filled_by(size, _ => rng.chance(density)))
}

test "a wrong count, or a one in the padding, is inconsistent" {
  layout = Layout.new(600)
  var vector = vector_of(List.filled_by(600, i => i % 3 == 0))
  for position in 600..8 * vector.size {
    vector[position / 8] ^= u8(1) << (position % 8)
    expect not layout.is_consistent(vector)
    vector[position / 8] ^= u8(1) << (position % 8)
  }
}

test "a wrong count, or a one in the padding, is inconsistent in any group of a long vector" {
  layout = Layout.new(each(65_535, 65_536, 65_537, 131_400))
  var vector = vector_of(List.filled_by(layout.size, i => i % 3 == 0))

  // This flips a bit in every byte of the padding and the counts.
  for position in layout.size..8 * vector.size by 7 {
    vector[position / 8] ^= u8(1) << (position % 8)
    expect not layout.is_consistent(vector)
    vector[position / 8] ^= u8(1) << (position % 8)
  }
}
