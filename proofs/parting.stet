// Why `put_zeros_first` leaves a plane in the next level's order.

part of wavelet

// Whether each byte is its code's, from bit `shift` up.
spec fn is_plane(bytes: [u8], codes: [u64], shift: Int) -> Bool {
  opaque

  claim if result { bytes.size == codes.size }

  0 <= shift < 64
    and bytes.size == codes.size
    and every i in 0..codes.size { bytes[i] == u8.wrap(codes[i] >> shift) }
}

// Whether the first `done` of `source` are parted by their bits, and the rest are still in place.
spec fn is_parted(items: [u8], spare: [u8], source: [u8], bits: [u8], done: Int) -> Bool {
  opaque
  ones = ones_to(bits, done)
  0 <= done <= source.size
    and items.size == source.size
    and spare.size == source.size
    and (every i in done..source.size { items[i] == source[i] })
    and every i in 0..done {
      is_placed(items[..done - ones], spare[..ones], bits, i, source[i])
    }
}

spec fn is_placed(zeros: [u8], ones: [u8], bits: [u8], i: Int, item: u8) -> Bool {
  if has_one(bits, i) {
    ones.get(ones_to(bits, i)) == item
  } else {
    zeros.get(i - ones_to(bits, i)) == item
  }
}

// Whether `items` and `spare` are as they were, apart from where the next `size` may go.
spec fn keeps_parted(
  items: [u8],
  spare: [u8],
  was: ([u8], [u8]),
  zeros: Int,
  ones: Int,
  size: Int,
) -> Bool {
  0 <= zeros
    and 0 <= ones
    and size >= 0
    and zeros + ones + size <= items.size
    and items.size == spare.size
    and was.0.size == items.size
    and was.1.size == items.size
    and (every i in 0..items.size {
      if i < zeros or i >= zeros + ones + size { items[i] == was.0[i] }
    })
    and every i in 0..ones { spare[i] == was.1[i] }
}

proof fn parting_goes_on(
  items: [u8],
  spare: [u8],
  was: ([u8], [u8]),
  source: [u8],
  bits: [u8],
  done: Int,
  size: Int,
) {
  spec ones = ones_to(bits, done)

  require is_parted(was.0, was.1, source, bits, done),
    keeps_parted(items, spare, was, done - ones, ones, size)
  require every i in done..done + size {
    source.get(i) is some(item) and is_placed(items, spare, bits, i, item)
  }

  claim is_parted(items, spare, source, bits, done + size)

  (end, ones_then) = (done + size, ones_to(bits, done + size))
  prove every i in 0..end {
    is_placed(items[..end - ones_then], spare[..ones_then], bits, i, source[i])
  }
}

// Where a word is all zeros or all ones, the count stays level or rises at every step.
proof fn even_word(bits: [u8], word: Int, is_one: Bool) {
  require 0 <= word, 8 * word + 8 <= bits.size
  require bits.load_le64(8 * word) == if is_one { u64.max_value() } else { 0 }

  spec start = 64 * word
  claim every i in start..start + 64 { has_one(bits, i) == is_one }

  claim every i in start..start + 65 {
    ones_to(bits, i) == ones_to(bits, start) + if is_one { i - start } else { 0 }
  }
}

// Where a lane goes in a sorted row.
spec fn lane_place(byte: u8, lane: Int) -> Int {
  require 0 <= lane < 8

  ones = count_ones(byte, lane)
  if has_bit(byte, lane) { 8 + ones } else { lane - ones }
}

proof fn byte_counts(bits: [u8], at: Int, lane: Int) {
  require 0 <= at < bits.size, 0 <= lane <= 8
  decreases lane
  claim ones_to(bits, 8 * at + lane) == ones_to(bits, 8 * at) + count_ones(bits[at], lane)

  if lane > 0 { byte_counts(bits, at, lane - 1) }
}

// The build tries every entry of the table, so that the proofs can rely on it.
const lanes_are_sorted: Bool = are_sorted(lanes_by_bit)

spec fn is_sorted_table(table: [[[u8; 16]; 256]; 2]) -> Bool {
  opaque
  every half in 0..2 {
    every byte in 0..256 { is_sorted_row(table[half][byte], half, u8(byte)) }
  }
}

fn are_sorted(table: [[[u8; 16]; 256]; 2]) -> Bool {
  claim if result { is_sorted_table(table) }

  for half in 0..2 {
    for byte in 0..256 {
      if not has_sorted_lanes(table[half][byte], half, u8(byte)) { return false }
    }
  }

  true
}

spec fn is_sorted_row(lanes: [u8; 16], half: Int, byte: u8) -> Bool {
  opaque
  every lane in 0..8 { lanes[lane_place(byte, lane)] == 8 * half + lane }
}

fn has_sorted_lanes(lanes: [u8; 16], half: Int, byte: u8) -> Bool {
  require 0 <= half < 2
  claim if result { is_sorted_row(lanes, half, byte) }

  var ones = 0
  for lane in 0..8 {
    invariant ones == count_ones(byte, lane)

    bit = Int((u64(byte) >> lane) & 1)
    if lanes[if bit == 1 { 8 + ones } else { lane - ones }] != 8 * half + lane { return false }
    ones += bit
  }

  true
}

proof fn table_is_sorted() { claim lanes_are_sorted and is_sorted_table(lanes_by_bit) }

proof fn row_is_parted(
  items: [u8],
  spare: [u8],
  was: ([u8], [u8]),
  source: [u8],
  bits: [u8],
  at: Int,
  sorted: [u8],
) {
  spec (done, ones) = (8 * at, ones_to(bits, 8 * at))

  require 0 <= at < bits.size, done + 8 <= source.size, sorted.size == 16
  require is_parted(was.0, was.1, source, bits, done),
    keeps_parted(items, spare, was, done - ones, ones, 8)
  require every k in 0..8 {
    items[done - ones + k] == sorted[k] and spare[ones + k] == sorted[8 + k]
  }

  require every lane in 0..8 { sorted[lane_place(bits[at], lane)] == source[done + lane] }

  claim is_parted(items, spare, source, bits, done + 8)
  claim ones_to(bits, done + 8) == ones + bits[at].count_ones()

  prove every i in done..done + 8 { is_placed(items, spare, bits, i, source[i]) } by {
    byte_counts(bits, at, i - done)
  }

  parting_goes_on(items, spare, was, source, bits, done, 8)
  byte_counts(bits, at, 8)
}

// Whether each item has moved to where its position continues on the next level.
spec fn has_followed(items: [u8], source: [u8], bits: [u8]) -> Bool {
  opaque
  items.size == source.size and every i in 0..source.size {
    items.get(follow(bits, source.size, i, has_one(bits, i))) == source[i]
  }
}

// Every position on the next level is where one of this level's continues.
spec fn source_of(vector: [u8], count: Int, end: Int, next: Int) -> Int {
  spec zeros = count - ones_to(vector, count)

  require 0 <= end <= count
  require 0 <= next < end - ones_to(vector, end) or zeros <= next < zeros + ones_to(vector, end)
  decreases end

  claim 0 <= result < end and follow(vector, count, result, has_one(vector, result)) == next

  if follow(vector, count, end - 1, has_one(vector, end - 1)) == next { return end - 1 }
  source_of(vector, count, end - 1, next)
}

proof fn plane_follows(
  plane: [u8],
  source: [u8],
  vector: [u8],
  codes: [u64],
  top: Int,
  depth: Int,
  shift: Int,
) {
  require depth >= 0, is_level(vector, codes, top, depth), has_followed(plane, source, vector)
  require is_plane(source, arranged(codes, top, depth), shift)

  spec next = arranged(codes, top, depth + 1)
  claim is_plane(plane, next, shift)

  prove every i in 0..codes.size { plane[i] == u8.wrap(next[i] >> shift) } by {
    code_follows(vector, codes, top, depth, source_of(vector, codes.size, codes.size, i))
  }
}

proof fn plane_has_bit(plane: [u8], codes: [u64], shift: Int, bit: Int) {
  require is_plane(plane, codes, shift), 0 <= bit < 8
  claim every i in 0..codes.size {
    (plane[i] & (u8(1) << bit) != 0) == has_bit(codes[i], shift + bit)
  }
}

// Whether a level's bytes, or all of them from this level on, are still zeros.
spec fn is_zeroed(bytes: [u8], from: Int) -> Bool {
  every at in max(from, 0)..bytes.size { bytes[at] == 0 }
}

// Writing to later bytes leaves the earlier levels alone.
proof fn earlier_levels_stay(bytes: [u8], was: [u8], count: Int, done: Int) {
  require count >= 0, done >= 0, bytes.size == was.size, done * vector_size(count) <= was.size
  require every at in 0..done * vector_size(count) { bytes[at] == was[at] }
  claim every depth in 0..done {
    vector_in(bytes, 0, count, depth) == vector_in(was, 0, count, depth)
  }
}
