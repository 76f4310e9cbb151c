// Why splicing the pieces' nodes makes the whole series' level.

part of wavelet

// Where a piece begins in the series. Those past the last piece begin at its end.
spec fn piece_start(count: Int, piece_size: Int, piece: Int) -> Int {
  opaque

  require count >= 0
  claim 0 <= result <= count

  (piece * piece_size).clamp(0, count)
}

spec fn piece_of(codes: [u64], piece_size: Int, piece: Int) -> List<u64> {
  start = piece_start(codes.size, piece_size, piece)
  codes[start..max(start, piece_start(codes.size, piece_size, piece + 1))]
}

proof fn piece_bounds(count: Int, piece_size: Int, piece: Int) {
  require count >= 0, piece_size > 0, 0 <= piece < count.ceil_div(piece_size)

  spec start = piece_start(count, piece_size, piece)
  claim start == piece * piece_size and start < count
  claim piece_start(count, piece_size, piece + 1) == min(start + piece_size, count)
  claim if piece_size % 8 == 0 { start % 8 == 0 }
}

proof fn pieces_cover(count: Int, piece_size: Int) {
  require count >= 0, piece_size > 0
  claim piece_start(count, piece_size, 0) == 0
  claim piece_start(count, piece_size, count.ceil_div(piece_size)) == count
}

// Whether a vector has a piece's own level, at the place where the piece is in the series.
spec fn has_piece(vector: [u8], source: Source, depth: Int, piece_size: Int, piece: Int) -> Bool {
  opaque
  order = arranged(piece_of(source.codes, piece_size, piece), source.top, depth)
  has_bits(vector, piece_start(source.codes.size, piece_size, piece), order, source.top - 1 - depth)
}

// Whether a vector has that for the first `done` pieces, and nothing after the series' end.
spec fn has_pieces(vector: [u8], source: Source, depth: Int, piece_size: Int, done: Int) -> Bool {
  opaque

  claim if result { vector.size == vector_size(source.codes.size) }

  vector.size == vector_size(source.codes.size)
    and is_zeroed(vector, (source.codes.size + 7) / 8)
    and every piece in 0..done { has_piece(vector, source, depth, piece_size, piece) }
}

// Whether a vector has the first `filled` bits of the whole series' level.
spec fn is_filled(vector: [u8], source: Source, depth: Int, filled: Int) -> Bool {
  opaque
  order = arranged(source.codes, source.top, depth)
  0 <= filled <= order.size
    and is_zeroed(vector, source.codes.size / 8 + 8)
    and every i in 0..filled {
      has_one(vector, i) == has_bit(order[i], source.top - 1 - depth)
    }
}

// Where a piece's part of a node is before the splice, and where it is after.
spec fn part_from(source: Source, depth: Int, piece_size: Int, number: Int, piece: Int) -> Int {
  opaque

  require depth >= 0

  piece_start(source.codes.size, piece_size, piece)
    + node_start(piece_of(source.codes, piece_size, piece), source.top, depth, number)
}

spec fn part_to(source: Source, depth: Int, piece_size: Int, number: Int, piece: Int) -> Int {
  opaque

  require depth >= 0

  earlier = source.codes[..piece_start(source.codes.size, piece_size, piece)]
  node_start(source.codes, source.top, depth, number)
    + node(earlier, source.top, depth, number).size
}

proof fn splice_begins(vector: [u8], source: Source, depth: Int, piece_size: Int) {
  spec pieces = source.codes.size.ceil_div(max(piece_size, 1))

  require depth >= 0, piece_size > 0, has_pieces(vector, source, depth, piece_size, pieces)

  claim is_filled(vector, source, depth, 0) and part_to(source, depth, piece_size, 0, 0) == 0
  claim every piece in 0..pieces {
    part_from(source, depth, piece_size, 0, piece) == piece * piece_size < source.codes.size
  }
}

// After a node's last piece comes the next node's first.
proof fn node_ends(source: Source, depth: Int, piece_size: Int, number: Int) {
  spec pieces = source.codes.size.ceil_div(max(piece_size, 1))

  require depth >= 0, piece_size > 0, number >= 0

  claim part_to(source, depth, piece_size, number, pieces)
    == part_to(source, depth, piece_size, number + 1, 0)

  pieces_cover(source.codes.size, piece_size)
}

// A piece's part of a node has the bits that the level needs next.
proof fn part_matches(
  waiting: [u8],
  source: Source,
  depth: Int,
  piece_size: Int,
  number: Int,
  piece: Int,
) {
  spec pieces = source.codes.size.ceil_div(max(piece_size, 1))

  require depth >= 0, piece_size > 0, 0 <= number < 1 << depth, 0 <= piece < pieces
  require has_pieces(waiting, source, depth, piece_size, pieces)

  spec from = part_from(source, depth, piece_size, number, piece)
  spec to = part_to(source, depth, piece_size, number, piece)
  spec size = node_size(piece_of(source.codes, piece_size, piece), source.top, depth, number)
  claim part_from(source, depth, piece_size, number + 1, piece) == from + size
  claim part_to(source, depth, piece_size, number, piece + 1) == to + size
  claim 0 <= from
    and from + size <= source.codes.size
    and is_next_run(waiting, from, source, depth, to, size)

  (codes, top, own) = (source.codes, source.top, piece_of(source.codes, piece_size, piece))
  (start, end) =
    (piece_start(codes.size, piece_size, piece), piece_start(codes.size, piece_size, piece + 1))
  unfold has_piece(waiting, source, depth, piece_size, piece)
  node_in_level(own, top, depth, number)
  part_in_level(codes, top, depth, number, start, end)
  same_run(waiting, start, arranged(own, top, depth), from - start, source, depth, to, size)
}

// Whether `size` bits at `from` are those that the level has at `to`.
spec fn is_next_run(
  waiting: [u8],
  from: Int,
  source: Source,
  depth: Int,
  to: Int,
  size: Int,
) -> Bool {
  opaque

  claim if result { 0 <= to and to + size <= source.codes.size }

  order = arranged(source.codes, source.top, depth)
  0 <= to and to + size <= order.size and every i in to..to + size {
    has_one(waiting, from + i - to) == has_bit(order[i], source.top - 1 - depth)
  }
}

proof fn same_run(
  waiting: [u8],
  start: Int,
  own: [u64],
  at: Int,
  source: Source,
  depth: Int,
  to: Int,
  size: Int,
) {
  spec order = arranged(source.codes, source.top, depth)

  require has_bits(waiting, start, own, source.top - 1 - depth)
  require 0 <= at, 0 <= to, 0 <= size, at + size <= own.size, to + size <= order.size
  require own[at..at + size] == order[to..to + size]

  claim is_next_run(waiting, start + at, source, depth, to, size)
}

// Whether `target` is what it `was` up to `to`, and then has `size` bits of `bits` from `from`.
spec fn is_appended(target: [u8], was: [u8], to: Int, bits: [u8], from: Int, size: Int) -> Bool {
  target.size == was.size
    and (every i in 0..to { has_one(target, i) == has_one(was, i) })
    and every i in to..to + size { has_one(target, i) == has_one(bits, from + i - to) }
}

spec fn is_same_from(bytes: [u8], was: [u8], from: Int) -> Bool {
  bytes.size == was.size and every at in max(from, 0)..bytes.size { bytes[at] == was[at] }
}

proof fn stored_word(bytes: [u8], was: [u8], at: Int, word: u64) {
  require 0 <= at, at + 8 <= bytes.size, was.size == bytes.size, bytes.load_le64(at) == word
  require every i in 0..at { bytes[i] == was[i] }
  claim every i in 0..8 * at { has_one(bytes, i) == has_one(was, i) }
  claim every i in 8 * at..8 * at + 64 { has_one(bytes, i) == has_bit(word, i - 8 * at) } by {
    bitvector.word_bit(bytes, at, i - 8 * at)
  }
}

proof fn shifted_bit(word: u64, shift: Int, k: Int) {
  require 0 <= shift < 8, 0 <= k < 56
  claim has_bit(word >> shift, k) == has_bit(word, shift + k) by bits
}
