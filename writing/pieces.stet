// Writes the levels of one digit, by cutting the series into pieces that fit in the cache.
//
// Each piece gets a small matrix of its own, from reordering.stet, and a list of its nodes' sizes.
// The pieces are made on all cores, a wave at a time, so that only one wave's matrices are in
// memory. Their bits then wait end to end in the whole matrix's levels, for splicing.stet.

part of wavelet

// How many pieces are worked on at a time.
const wave_size = 16

// Fills zeroed bytes with the levels of each item's digit.
fn write_digits<T: Plain>(
  edit levels: [u8],
  items: [T],
  width: DigitWidth,
  digit_for: pure fn(T) -> u16,
  piece_size: PieceSize,
  source: ProofOnly<Source>,
) {
  spec codes = source.codes
  spec shift = source.top - width
  proved require codes.size == items.size, 0 <= shift, source.top <= 64
  proved require every i, item in items { digit_for(item) == u16.wrap(codes[i] >> shift) }
  proved require levels.size == width * vector_size(codes.size), is_zeroed(levels, 0)
  claim are_levels(levels, codes, source.top, width)
  claim never panics

  count = items.size
  layout = bitvector.Layout.new(count)
  piece_count = count.ceil_div(piece_size)
  var node_sizes = List<List<u32>>()
  for wave in 0..piece_count.ceil_div(wave_size) {
    invariant node_sizes.size == min(wave * wave_size, piece_count)
    invariant have_pieces(levels, source, width, piece_size, node_sizes.size)

    first = wave * wave_size
    pieces = cut_wave(items, width, digit_for, first, piece_size, source)
    place_wave(edit levels, layout, width, pieces, first, piece_size, source)
    for number, piece in take pieces {
      invariant node_sizes.size == first + number
      invariant every done, sizes in node_sizes {
        has_all_sizes(sizes, piece_of(codes, piece_size, done), source.top, width)
      }

      node_sizes.push(take piece.node_sizes)
    }
  }

  splice_levels(edit levels, layout, width, node_sizes, piece_size, source)
}

// Makes the next few pieces, from number `first` on.
fn cut_wave<T: Plain>(
  items: [T],
  width: DigitWidth,
  digit_for: pure fn(T) -> u16,
  first: Size,
  piece_size: PieceSize,
  source: ProofOnly<Source>,
) -> List<Piece> {
  spec shift = source.top - width
  proved require first < items.size.ceil_div(piece_size),
    source.codes.size == items.size,
    0 <= shift,
    source.top <= 64
  proved require every i, item in items { digit_for(item) == u16.wrap(source.codes[i] >> shift) }
  claim result.size == min(wave_size, items.size.ceil_div(piece_size) - first)
  claim is_wave(result, first, source, width, piece_size)
  claim never panics

  size = min(wave_size, items.size.ceil_div(piece_size) - first)
  pieces = parallel.filled_by(size, number => {
    cut_piece(items, width, digit_for, first + number, piece_size, source)
  })

  prove every number in 0..size {
    pieces[number].is_of(piece_of(source.codes, piece_size, first + number), source.top, width)
  }

  pieces
}

fn cut_piece<T: Plain>(
  items: [T],
  width: DigitWidth,
  digit_for: pure fn(T) -> u16,
  number: Size,
  piece_size: PieceSize,
  source: ProofOnly<Source>,
) -> Piece {
  spec shift = source.top - width
  proved require number < items.size.ceil_div(piece_size),
    source.codes.size == items.size,
    0 <= shift,
    source.top <= 64
  proved require every i, item in items { digit_for(item) == u16.wrap(source.codes[i] >> shift) }
  claim result.is_of(piece_of(source.codes, piece_size, number), source.top, width)
  claim never panics

  start = number * piece_size
  end = min(start + piece_size, items.size)
  digits = items[start..end].map(digit_for)
  Piece.of(digits, width, proof_only(Source { ..source, codes: source.codes[start..end] }))
}

// The pieces' bits wait end to end in the levels that they belong to.
fn place_wave(
  edit levels: [u8],
  layout: bitvector.Layout,
  width: DigitWidth,
  pieces: [Piece],
  first: Size,
  piece_size: PieceSize,
  source: ProofOnly<Source>,
) {
  spec count = source.codes.size
  proved require layout.size == count, is_wave(pieces, first, source, width, piece_size)
  proved require have_pieces(levels, source, width, piece_size, first)
  claim have_pieces(levels, source, width, piece_size, first + pieces.size)
  claim never panics

  size = layout.byte_size
  parallel.each_index(width, depth => {
    invariant is_same_from(levels, old levels, depth * size)
    invariant every done in 0..depth {
      has_pieces(vector_in(levels, 0, count, done), source, done, piece_size, first + pieces.size)
    }

    spec was = levels
    proof level_is_slice(old levels, count, width, depth)
    edit vector = levels.chunk(depth, size)
    prove vector == vector_in(old levels, 0, count, depth)
    place_pieces(edit vector, width, depth, pieces, first, piece_size, source)
    proof earlier_levels_stay(levels, was, count, depth)
    proof level_is_slice(levels, count, width, depth)
    prove vector_in(levels, 0, count, depth) == vector
  })
}

fn place_pieces(
  edit vector: [u8],
  width: DigitWidth,
  depth: Size,
  pieces: [Piece],
  first: Size,
  piece_size: PieceSize,
  source: ProofOnly<Source>,
) {
  require depth < width
  proved require is_wave(pieces, first, source, width, piece_size)
  proved require has_pieces(vector, source, depth, piece_size, first)
  claim has_pieces(vector, source, depth, piece_size, first + pieces.size)
  claim never panics

  for number, piece in pieces {
    piece.place(edit vector, width, depth, first + number, piece_size, source)
  }
}

// A piece's own matrix. Level d has 2^d nodes, whose sizes are in `node_sizes` from index 2^d on.
type Piece { layout: bitvector.Layout, levels: List<u8>, node_sizes: List<u32> }

fn Piece.of(digits: [u16], width: DigitWidth, source: ProofOnly<Source>) -> Piece {
  spec shift = source.top - width
  proved require digits.size <= default_piece_size,
    source.top <= 64,
    are_digits(digits, source.codes, shift)
  claim result.is_of(source.codes, source.top, width)
  claim never panics

  layout = bitvector.Layout.new(digits.size)
  var levels = List.filled(byte_size(digits.size, width), u8(0))
  planes = List.filled_by(width.ceil_div(8), plane => {
    digits.map(digit => u8.wrap(digit >> (8 * plane)))
  })

  prove every k, plane in planes { is_plane(plane, source.codes, shift + 8 * k) } by {
    digit_has_planes(plane, digits, source.codes, shift, k)
  }

  write_piece(edit levels, planes, width, source)
  Piece { layout, node_sizes: measure_nodes(levels, layout, width, source), levels }
}

// Copies one level of the piece that has this `number` to its place in the whole level.
fn Piece.place(
  self,
  edit vector: [u8],
  width: DigitWidth,
  depth: Size,
  number: Size,
  piece_size: PieceSize,
  source: ProofOnly<Source>,
) {
  require depth < width
  spec own = piece_of(source.codes, piece_size, number)
  proved require number < source.codes.size.ceil_div(piece_size), @is_of(own, source.top, width)
  proved require has_pieces(vector, source, depth, piece_size, number)
  claim has_pieces(vector, source, depth, piece_size, number + 1)
  claim never panics

  proof {
    piece_bounds(source.codes.size, piece_size, number)
    level_is_slice(@levels, own.size, width, depth)
  }

  level = @levels.chunk(depth, @layout.byte_size)
  bits = level[..@layout.size.ceil_div(8)]
  proof bitvector.same_start(bits, level, bits.size)
  at = number * piece_size / 8
  vector[at..at + bits.size].copy_from(bits)
  proof piece_is_placed(vector, old vector, bits, source, depth, piece_size, number)
}

// Node n of level d continues as two nodes of the next level: n for its zeros, and n + 2^d for its
// ones.
fn measure_nodes(
  levels: [u8],
  layout: bitvector.Layout,
  width: DigitWidth,
  source: ProofOnly<Source>,
) -> List<u32> {
  spec top = source.top
  proved require layout.size == source.codes.size <= default_piece_size
  proved require levels.size == width * layout.byte_size,
    are_levels(levels, source.codes, top, width)
  claim every depth in 0..width { has_sizes(result, source.codes, top, depth) }
  claim never panics

  var sizes = List.filled(1 << width, u32(0))
  sizes[1] = u32(layout.size)

  for depth in 0..width - 1 {
    vector = levels.chunk(depth, layout.byte_size)
    measure_children(edit sizes, vector, layout, depth, source)
  }

  sizes
}

simd fn measure_children(
  edit sizes: [u32],
  vector: [u8],
  layout: bitvector.Layout,
  depth: Size,
  source: ProofOnly<Source>,
) {
  require depth < digit_bits, 4 << depth <= sizes.size, vector.size == layout.byte_size
  spec codes = source.codes
  spec top = source.top
  proved require layout.size == codes.size <= default_piece_size,
    is_level(vector, codes, top, depth)
  proved require has_sizes(sizes, codes, top, depth),
    every at in 2 << depth..sizes.size { sizes[at] == 0 }
  claim has_sizes(sizes, codes, top, depth + 1)
  claim every at in 0..sizes.size {
    2 << depth <= at < 4 << depth or sizes[at] == (old sizes)[at]
  }

  claim never panics

  nodes = 1 << depth
  var end = 0, ones_to_end = 0
  for number in 0..nodes {
    invariant end == node_start(codes, top, depth, number) and ones_to_end == ones_to(vector, end)
    invariant every at in 0..sizes.size {
      sizes[at]
        == if 2 * nodes <= at < 2 * nodes + number or 3 * nodes <= at < 3 * nodes + number {
          node_size(codes, top, depth + 1, at - 2 * nodes)
        } else {
          (old sizes)[at]
        }
    }

    proof {
      node_has_ones(vector, codes, top, depth, number)
      unfold node_size(codes, top, depth, number)
      unfold node_size(codes, top, depth + 1, number)
      unfold node_size(codes, top, depth + 1, nodes + number)
    }

    size = sizes[nodes + number]
    if size == 0 { continue }
    end += Int(size)
    ones = u32(layout.ones_before(vector, end) - ones_to_end)
    ones_to_end += Int(ones)
    sizes[2 * nodes + number] = size - ones
    sizes[3 * nodes + number] = ones
  }
}
