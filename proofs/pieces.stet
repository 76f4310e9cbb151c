// Why the pieces wait in the right places, while each core works on its own level.

part of wavelet

// Whether each digit is its code's, from bit `shift` up.
spec fn are_digits(digits: [u16], codes: [u64], shift: Int) -> Bool {
  opaque

  claim if result { digits.size == codes.size and 0 <= shift < 64 }

  0 <= shift < 64
    and digits.size == codes.size
    and every i in 0..codes.size { digits[i] == u16.wrap(codes[i] >> shift) }
}

// The digits' high bytes are zeros if they'd start past the codes' last bit.
proof fn digit_has_planes(plane: [u8], digits: [u16], codes: [u64], shift: Int, k: Int) {
  require are_digits(digits, codes, shift),
    0 <= k < 2,
    shift + 8 * k < 64,
    plane.size == digits.size
  require every i in 0..plane.size { plane[i] == u8.wrap(digits[i] >> (8 * k)) }
  claim is_plane(plane, codes, shift + 8 * k)

  prove every i in 0..plane.size { plane[i] == u8.wrap(codes[i] >> (shift + 8 * k)) } by {
    byte_of_digit(codes[i], shift, k)
  }
}

proof fn byte_of_digit(code: u64, shift: Int, k: Int) {
  require 0 <= shift, 0 <= k < 2, shift + 8 * k < 64
  claim u8.wrap(u16.wrap(code >> shift) >> (8 * k)) == u8.wrap(code >> (shift + 8 * k)) by bits
}

spec fn Piece.is_of(self, codes: [u64], top: Int, width: Int) -> Bool {
  opaque
  @layout.size == codes.size
    and @levels.size == width * @layout.byte_size
    and are_levels(@levels, codes, top, width)
    and has_all_sizes(@node_sizes, codes, top, width)
}

// Whether these are the series' pieces from number `first` on.
spec fn is_wave(pieces: [Piece], first: Int, source: Source, width: Int, piece_size: Int) -> Bool {
  require piece_size > 0

  first + pieces.size <= source.codes.size.ceil_div(piece_size) and every number, piece in pieces {
    piece.is_of(piece_of(source.codes, piece_size, first + number), source.top, width)
  }
}

spec fn has_all_sizes(sizes: [u32], codes: [u64], top: Int, width: Int) -> Bool {
  every depth in 0..width { has_sizes(sizes, codes, top, depth) }
}

// Whether every level has the first `done` pieces.
spec fn have_pieces(levels: [u8], source: Source, width: Int, piece_size: Int, done: Int) -> Bool {
  levels.size == width * vector_size(source.codes.size) and every depth in 0..width {
    has_pieces(vector_in(levels, 0, source.codes.size, depth), source, depth, piece_size, done)
  }
}

proof fn level_is_slice(levels: [u8], count: Int, width: Int, depth: Int) {
  require count >= 0, levels.size == width * vector_size(count), 0 <= depth < width

  spec start = depth * vector_size(count)
  claim 0 <= start
    and start + vector_size(count) <= levels.size
    and vector_in(levels, 0, count, depth) == levels[start..start + vector_size(count)]
}

// Copying in the next piece's bytes leaves the earlier pieces and the padding alone.
proof fn piece_is_placed(
  vector: [u8],
  was: [u8],
  bits: [u8],
  source: Source,
  depth: Int,
  piece_size: Int,
  piece: Int,
) {
  spec count = source.codes.size
  spec own = piece_of(source.codes, piece_size, piece)
  spec at = piece_start(count, piece_size, piece) / 8

  require piece_size > 0, piece_size % 8 == 0, 0 <= piece < count.ceil_div(piece_size)
  require has_pieces(was, source, depth, piece_size, piece), bits.size == (own.size + 7) / 8
  require has_bits(bits, 0, arranged(own, source.top, depth), source.top - 1 - depth)
  require vector.size == was.size, at + bits.size <= was.size
  require every i in 0..was.size {
    vector[i] == if at <= i < at + bits.size { bits[i - at] } else { was[i] }
  }

  claim has_pieces(vector, source, depth, piece_size, piece + 1)

  piece_bounds(count, piece_size, piece)
  prove every earlier in 0..piece { has_piece(vector, source, depth, piece_size, earlier) }
}

// The levels are the same, whether they're seen by themselves or inside a file.
pub proof fn model_in_slice(file: [u8], start: Int, end: Int, count: Int, width: Int) {
  require count >= 0,
    width >= 0,
    0 <= start <= end <= file.size,
    end - start == width * vector_size(count)
  claim model_of(file, start, count, width) == model_of(file[start..end], 0, count, width)
}
