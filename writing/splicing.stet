// Turns levels that have each piece's bits end to end into the levels of the whole series.
//
// A node of the whole matrix is that node of each piece, in order. So this only copies runs of
// bits, whose lengths are the sizes that pieces.stet measured.

part of wavelet

// Splices each level on a core of its own, and fills in its counts.
fn splice_levels(
  edit levels: [u8],
  layout: bitvector.Layout,
  width: DigitWidth,
  node_sizes: [List<u32>],
  piece_size: PieceSize,
  source: ProofOnly<Source>,
) {
  spec codes = source.codes
  proved require layout.size == codes.size, node_sizes.size == codes.size.ceil_div(piece_size)
  proved require have_pieces(levels, source, width, piece_size, node_sizes.size)
  proved require every piece, sizes in node_sizes {
    has_all_sizes(sizes, piece_of(codes, piece_size, piece), source.top, width)
  }

  claim are_levels(levels, codes, source.top, width)
  claim never panics

  size = layout.byte_size
  parallel.each_index(width, depth => {
    invariant is_same_from(levels, old levels, depth * size)
      and are_levels(levels, codes, source.top, depth)

    proof level_is_slice(old levels, codes.size, width, depth)
    edit vector = levels.chunk(depth, size)
    prove vector == vector_in(old levels, 0, codes.size, depth)
    splice(edit vector, depth, node_sizes, piece_size, source)
    layout.write_counts(edit vector)
    prove is_level(vector, codes, source.top, depth)
  })
}

// Rearranges a level's bits, from being in order of piece and then node, to node and then piece.
simd fn splice(
  edit vector: [u8],
  depth: Size,
  node_sizes: [List<u32>],
  piece_size: PieceSize,
  source: ProofOnly<Source>,
) {
  spec codes = source.codes
  spec pieces = codes.size.ceil_div(piece_size)
  proved require depth < digit_bits,
    node_sizes.size == pieces,
    has_pieces(vector, source, depth, piece_size, pieces)
  proved require every piece, sizes in node_sizes {
    has_sizes(sizes, piece_of(codes, piece_size, piece), source.top, depth)
  }

  claim has_bits(vector, 0, arranged(codes, source.top, depth), source.top - 1 - depth)
  claim bitvector.is_padded(vector, codes.size)
  claim never panics

  waiting = copy vector
  proof splice_begins(waiting, source, depth, piece_size)
  var cursors = List.filled_by(node_sizes.size, piece => piece * piece_size), filled: Size = 0
  for number in 0..1 << depth {
    invariant filled == part_to(source, depth, piece_size, number, 0)
      and is_filled(vector, source, depth, filled)
    invariant cursors.size == pieces
    invariant every piece in 0..pieces {
      cursors[piece] == part_from(source, depth, piece_size, number, piece)
    }

    for piece, sizes in node_sizes {
      invariant filled == part_to(source, depth, piece_size, number, piece)
        and is_filled(vector, source, depth, filled)
      invariant every done in 0..piece {
        cursors[done] == part_from(source, depth, piece_size, number + 1, done)
      }

      invariant every left in piece..pieces {
        cursors[left] == part_from(source, depth, piece_size, number, left)
      }

      proof part_matches(waiting, source, depth, piece_size, number, piece)
      size = Int(sizes[(1 << depth) + number])
      prove size == node_size(piece_of(codes, piece_size, piece), source.top, depth, number)
      if size == 0 { continue }
      append_bits(edit vector, filled, waiting, cursors[piece], size)
      cursors[piece] += size
      filled += size
    }

    proof node_ends(source, depth, piece_size, number)
  }

  // The last node has filled the level, and what the appends spilled past its end is cleared.
  prove filled == codes.size by {
    pieces_cover(codes.size, piece_size)  // Every code is in one of the pieces.
    level_is_nodes(codes, source.top, depth)
  }

  append_word(edit vector, filled, 0)
}

// Copies `size` bits, and changes up to 64 after them. In a vector, the counts leave room for that.
inline fn append_bits(edit target: [u8], to: Size, bits: [u8], from: Size, size: Size) {
  proved require (to + size) / 8 + 8 <= target.size, (from + size) / 8 + 8 <= bits.size
  claim is_appended(target, old target, to, bits, from, size)
  claim is_same_from(target, old target, (to + size) / 8 + 8)
  claim never panics

  append_word(edit target, to, bits_at(bits, from / 8, from % 8))
  (start, words) = (from + 56 - to % 8, (size + to % 8) / 56)
  for word in 0..words {
    invariant is_appended(target, old target, to, bits, from, 56 * (word + 1) - to % 8)

    spec was = target
    next = bits_at(bits, start / 8 + 7 * word, start % 8)
    target.store_le64(to / 8 + 7 + 7 * word, next)
    proof stored_word(target, was, to / 8 + 7 + 7 * word, next)
  }
}

// Wherever seven bytes' worth of bits start, they're within one word.
inline fn bits_at(bytes: [u8], at: Int, shift: Int) -> u64 {
  proved require 0 <= at, at + 8 <= bytes.size, 0 <= shift < 8
  claim every k in 0..56 { has_bit(result, k) == has_one(bytes, 8 * at + shift + k) } by {
    shifted_bit(bytes.load_le64(at), shift, k)
    bitvector.word_bit(bytes, at, shift + k)
  }

  bytes.load_le64(at) >> shift
}

// Puts a word after the bits that are already in its first byte, and cuts it off at eight bytes.
inline fn append_word(edit target: [u8], to: Size, word: u64) {
  proved require to / 8 + 8 <= target.size
  claim every i in 0..to { has_one(target, i) == has_one(old target, i) }
  claim every i in to..8 * (to / 8 + 8) { has_one(target, i) == has_bit(word, i - to) }
  claim is_same_from(target, old target, to / 8 + 8)
  claim never panics

  spec was = target
  kept = u64(target[to / 8]) & ((u64(1) << (to % 8)) - 1)
  target.store_le64(to / 8, kept | word <<% (to % 8))
  proof stored_word(target, was, to / 8, kept | word <<% (to % 8))
  prove every i in 8 * (to / 8)..8 * (to / 8 + 8) {
    has_one(target, i) == if i < to { has_one(was, i) } else { has_bit(word, i - to) }
  }
}
