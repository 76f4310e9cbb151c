// Writes a matrix without moving the whole series through memory on every level.
//
// The series is cut into pieces that fit in the cache, and each gets a small matrix of its own. On
// any level, the codes that agree on all earlier bits lie together, and are called a node. A node
// of the whole matrix is that node of each piece, in order, so a level is then spliced together.

part of wavelet

// How many codes are in a piece. Tests pass a smaller number.
const default_piece_size = 1 << 18
type PieceSize = Int where 0 < it <= default_piece_size and it % 8 == 0

// How many pieces are worked on at a time.
const wave_size = 16

// A piece lists the size of every node, so a wide code is written as several digits of this width.
const digit_bits = 16
type DigitWidth = Int where 1 <= it <= digit_bits

// What a proof knows of some digits or planes: they're the bits of these codes below `top`.
spec data Source { codes: List<u64>, top: Int }

// Fills zeroed bytes with the matrix of the items' codes.
//
// A closure that a `proved require` calls, here or in `write_digits`, has to claim that it never
// panics. Otherwise an importer that says `must not panic` is refused, as slow/no_panics.sh shows.
internal fn write<T: Plain>(
  edit levels: [u8],
  items: [T],
  width: Width,
  code_of: pure fn(T) -> u64,
  codes: ProofOnly<List<u64>>,
  piece_size: PieceSize = default_piece_size,
) {
  require levels.size == byte_size(items.size, width)
  proved require codes.size == items.size, every byte in levels { byte == 0 }
  proved require every i, code in codes { code_of(items[i]) == code and code < 1 << width }
  claim model_of(levels, 0, codes.size, width).is_valid()
  claim every i, code in codes { model_of(levels, 0, codes.size, width).code(i) == code }
  claim never panics

  source: ProofOnly<Source> = proof_only(Source { codes, top: width })
  if width == 0 {
    // Codes that are all the same have no levels.
  } else if items.size <= piece_size {
    planes = List.filled_by(width.ceil_div(8), plane => {
      gather(items, item => u8.wrap(code_of(item) >> (8 * plane)))
    })

    write_piece(edit levels, planes, width, source)
  } else if width <= digit_bits {
    write_digits(edit levels, items, width, item => {
      claim never panics

      u16.wrap(code_of(item))
    }, piece_size, source)
  } else {
    write_wide(edit levels, items, width, code_of, piece_size, codes)
  }

  proof levels_hold_codes(levels, codes, width)
}

// Writes one digit's levels at a time, from the highest. Only that one may be short.
fn write_wide<T: Plain>(
  edit levels: [u8],
  items: [T],
  width: Width,
  code_of: pure fn(T) -> u64,
  piece_size: PieceSize,
  codes: ProofOnly<List<u64>>,
) {
  spec count = codes.size
  proved require items.size == count,
    levels.size == width * vector_size(count),
    is_zeroed(levels, 0)
  proved require every i, code in codes { code_of(items[i]) == code and code < 1 << width }
  claim are_levels(levels, codes, width, width)
  claim never panics

  var columns = List.filled_by(width.ceil_div(digit_bits), column => {
    parallel.map(items, item => u16.wrap(code_of(item) >> (digit_bits * column)))
  })

  prove every k, column in columns { are_digits(column, codes, digit_bits * k) }

  var depth = 0
  while not columns.is_empty() {
    invariant columns.size <= width.ceil_div(digit_bits)
      and depth == max(width - digit_bits * columns.size, 0)
    invariant are_levels(levels, codes, width, depth)
      and is_zeroed(levels, depth * vector_size(count))
    invariant every k, column in columns {
      are_digits(column, arranged(codes, width, depth), digit_bits * k)
    }

    digits = columns.pop() else never
    end = width - digit_bits * columns.size
    write_column(edit levels, digits, width, depth, end, piece_size, codes)

    spec shift = digit_bits * columns.size
    source: ProofOnly<Source> =
      proof_only(Source { codes: arranged(codes, width, depth), top: shift + digit_bits })
    proof digit_arranges(codes, width, depth, shift)
    columns =
      parallel.filled_by(columns.size, k => in_order_after(digits, columns[k], source, shift_of(k)))
    depth = end
  }
}

fn shift_of(column: Int) -> ProofOnly<Int> {
  proved require 0 <= column < 4

  proof_only(digit_bits * column)
}

// Writes the levels from `depth` up to `end`, which have the bits of these digits.
fn write_column(
  edit levels: [u8],
  digits: [u16],
  width: Width,
  depth: Size,
  end: Size,
  piece_size: PieceSize,
  codes: ProofOnly<List<u64>>,
) {
  spec size = vector_size(codes.size)
  proved require depth < end <= min(depth + digit_bits, width), levels.size == width * size
  proved require are_digits(digits, arranged(codes, width, depth), width - end)
  proved require are_levels(levels, codes, width, depth), is_zeroed(levels, depth * size)
  claim are_levels(levels, codes, width, end) and is_zeroed(levels, end * size)
  claim never panics

  prove 0 <= depth * size <= end * size <= width * size
  spec source = Source { codes: arranged(codes, width, depth), top: width - depth }
  edit part = levels[byte_size(digits.size, depth)..byte_size(digits.size, end)]
  write_digits(edit part, digits, end - depth, digit => {
    claim never panics

    digit
  }, piece_size, proof_only(source))

  proof levels_join(levels, codes, width, depth, end)
}

// Returns items in the order that the levels of their digits leave them in. Each level puts zeros
// first, so that's a stable sort by a digit's bits in reverse.
fn in_order_after(
  digits: [u16],
  items: [u16],
  source: ProofOnly<Source>,
  shift: ProofOnly<Int>,
) -> List<u16> {
  require items.size == digits.size
  spec order = arranged(source.codes, source.top, digit_bits)
  proved require source.top <= 64, are_digits(digits, source.codes, source.top - digit_bits)
  proved require are_digits(items, source.codes, shift)
  claim are_digits(result, order, shift)
  claim never panics

  proof places_are_owned(source)

  var places = first_places(digits, source), sorted = List.filled(items.size, u16(0))
  for i, digit in digits {
    invariant every each in 0..places.size {
      places[each] == first_place(source, each) + seen(source, i, each)
    }

    invariant every place, code in order {
      if place < places[digit_of(code, source.top)] { sorted[place] == u16.wrap(code >> shift) }
    }

    proof {
      code_has_place(source, i)
      one_more_seen(source, i)
    }

    // Noisy digits send the items all over the list, so their places are loaded ahead.
    if digits.get(i + 24) is some(later) { sorted.prefetch(places[Int(later)]) }
    sorted[places[Int(digit)]] = items[i]
    places[Int(digit)] += 1
  }

  sorted
}

// For each digit, where the first item that has it goes.
fn first_places(digits: [u16], source: ProofOnly<Source>) -> List<Int> {
  proved require source.top <= 64, are_digits(digits, source.codes, source.top - digit_bits)
  claim result.size == 1 << digit_bits
  claim every digit, place in result { place == first_place(source, digit) }
  claim never panics

  proof reversed_twice()

  var places = List.filled(1 << digit_bits, 0), before = 0
  for i, digit in digits {
    invariant every each in 0..places.size { places[each] == seen(source, i, each) }

    proof one_more_seen(source, i)
    places[Int(digit)] += 1
  }

  for number in 0..1 << digit_bits {
    invariant places.size == 1 << digit_bits
      and before == node_start(source.codes, source.top, digit_bits, number)
    invariant every each in 0..places.size {
      places[each]
        == if reversed(each) < number {
          first_place(source, each)
        } else {
          seen(source, digits.size, each)
        }
    }

    digit = Int(u16(number).reverse_bits())
    prove digit == reversed(number) and reversed(digit) == number
    proof all_seen(source, digit)
    before += replace(edit places[digit], before)
  }

  places
}

fn write_digits<T: Plain>(
  edit levels: [u8],
  items: [T],
  width: DigitWidth,
  digit_for: pure fn(T) -> u16,
  piece_size: PieceSize,
  source: ProofOnly<Source>,
) {
  spec codes = source.codes
  spec shift = source.top - width
  proved require codes.size == items.size, 0 <= shift, source.top <= 64
  proved require every i, item in items { digit_for(item) == u16.wrap(codes[i] >> shift) }
  proved require levels.size == width * vector_size(codes.size), is_zeroed(levels, 0)
  claim are_levels(levels, codes, source.top, width)
  claim never panics

  count = items.size
  layout = bitvector.Layout.new(count)
  piece_count = count.ceil_div(piece_size)
  var node_sizes = List<List<u32>>()
  for wave in 0..piece_count.ceil_div(wave_size) {
    invariant node_sizes.size == min(wave * wave_size, piece_count)
    invariant have_pieces(levels, source, width, piece_size, node_sizes.size)

    first = wave * wave_size
    pieces = cut_wave(items, width, digit_for, first, piece_size, source)
    place_wave(edit levels, layout, width, pieces, first, piece_size, source)
    for number, piece in take pieces {
      invariant node_sizes.size == first + number
      invariant every done, sizes in node_sizes {
        has_all_sizes(sizes, piece_of(codes, piece_size, done), source.top, width)
      }

      node_sizes.push(take piece.node_sizes)
    }
  }

  splice_levels(edit levels, layout, width, node_sizes, piece_size, source)
}

// Makes the next few pieces, from number `first` on.
fn cut_wave<T: Plain>(
  items: [T],
  width: DigitWidth,
  digit_for: pure fn(T) -> u16,
  first: Size,
  piece_size: PieceSize,
  source: ProofOnly<Source>,
) -> List<Piece> {
  spec shift = source.top - width
  proved require first < items.size.ceil_div(piece_size),
    source.codes.size == items.size,
    0 <= shift,
    source.top <= 64
  proved require every i, item in items { digit_for(item) == u16.wrap(source.codes[i] >> shift) }
  claim result.size == min(wave_size, items.size.ceil_div(piece_size) - first)
  claim is_wave(result, first, source, width, piece_size)
  claim never panics

  size = min(wave_size, items.size.ceil_div(piece_size) - first)
  pieces = parallel.filled_by(size, number => {
    cut_piece(items, width, digit_for, first + number, piece_size, source)
  })

  prove every number in 0..size {
    pieces[number].is_of(piece_of(source.codes, piece_size, first + number), source.top, width)
  }

  pieces
}

fn cut_piece<T: Plain>(
  items: [T],
  width: DigitWidth,
  digit_for: pure fn(T) -> u16,
  number: Size,
  piece_size: PieceSize,
  source: ProofOnly<Source>,
) -> Piece {
  spec shift = source.top - width
  proved require number < items.size.ceil_div(piece_size),
    source.codes.size == items.size,
    0 <= shift,
    source.top <= 64
  proved require every i, item in items { digit_for(item) == u16.wrap(source.codes[i] >> shift) }
  claim result.is_of(piece_of(source.codes, piece_size, number), source.top, width)
  claim never panics

  start = number * piece_size
  end = min(start + piece_size, items.size)
  digits = gather(items[start..end], digit_for)
  Piece.of(digits, width, proof_only(Source { ..source, codes: source.codes[start..end] }))
}

// The pieces' bits wait end to end in the levels that they belong to.
fn place_wave(
  edit levels: [u8],
  layout: bitvector.Layout,
  width: DigitWidth,
  pieces: [Piece],
  first: Size,
  piece_size: PieceSize,
  source: ProofOnly<Source>,
) {
  spec count = source.codes.size
  proved require layout.size == count, is_wave(pieces, first, source, width, piece_size)
  proved require have_pieces(levels, source, width, piece_size, first)
  claim have_pieces(levels, source, width, piece_size, first + pieces.size)
  claim never panics

  size = layout.byte_size
  parallel.each_index(width, depth => {
    invariant is_same_from(levels, old levels, depth * size)
    invariant every done in 0..depth {
      has_pieces(vector_in(levels, 0, count, done), source, done, piece_size, first + pieces.size)
    }

    spec was = levels
    proof level_is_slice(old levels, count, width, depth)
    edit vector = levels.chunk(depth, size)
    prove vector == vector_in(old levels, 0, count, depth)
    place_pieces(edit vector, width, depth, pieces, first, piece_size, source)
    proof earlier_levels_stay(levels, was, count, depth)
    proof level_is_slice(levels, count, width, depth)
    prove vector_in(levels, 0, count, depth) == vector
  })
}

fn place_pieces(
  edit vector: [u8],
  width: DigitWidth,
  depth: Size,
  pieces: [Piece],
  first: Size,
  piece_size: PieceSize,
  source: ProofOnly<Source>,
) {
  require depth < width
  proved require is_wave(pieces, first, source, width, piece_size)
  proved require has_pieces(vector, source, depth, piece_size, first)
  claim has_pieces(vector, source, depth, piece_size, first + pieces.size)
  claim never panics

  for number, piece in pieces {
    piece.place(edit vector, width, depth, first + number, piece_size, source)
  }
}

fn splice_levels(
  edit levels: [u8],
  layout: bitvector.Layout,
  width: DigitWidth,
  node_sizes: [List<u32>],
  piece_size: PieceSize,
  source: ProofOnly<Source>,
) {
  spec codes = source.codes
  proved require layout.size == codes.size, node_sizes.size == codes.size.ceil_div(piece_size)
  proved require have_pieces(levels, source, width, piece_size, node_sizes.size)
  proved require every piece, sizes in node_sizes {
    has_all_sizes(sizes, piece_of(codes, piece_size, piece), source.top, width)
  }

  claim are_levels(levels, codes, source.top, width)
  claim never panics

  size = layout.byte_size
  parallel.each_index(width, depth => {
    invariant is_same_from(levels, old levels, depth * size)
      and are_levels(levels, codes, source.top, depth)

    proof level_is_slice(old levels, codes.size, width, depth)
    edit vector = levels.chunk(depth, size)
    prove vector == vector_in(old levels, 0, codes.size, depth)
    splice(edit vector, depth, node_sizes, piece_size, source)
    layout.write_counts(edit vector)
    prove is_level(vector, codes, source.top, depth)
  })
}

simd fn gather<T: Plain, U: Plain>(items: [T], convert: pure fn(T) -> U) -> List<U> {
  List.filled_by(items.size, i => convert(items[i]))
}

// A piece's own matrix. Level d has 2^d nodes, whose sizes are in `node_sizes` from index 2^d on.
type Piece { layout: bitvector.Layout, levels: List<u8>, node_sizes: List<u32> }

fn Piece.of(digits: [u16], width: DigitWidth, source: ProofOnly<Source>) -> Piece {
  spec shift = source.top - width
  proved require digits.size <= default_piece_size,
    source.top <= 64,
    are_digits(digits, source.codes, shift)
  claim result.is_of(source.codes, source.top, width)
  claim never panics

  layout = bitvector.Layout.new(digits.size)
  var levels = List.filled(byte_size(digits.size, width), u8(0))
  planes = List.filled_by(width.ceil_div(8), plane => {
    gather(digits, digit => u8.wrap(digit >> (8 * plane)))
  })

  prove every k, plane in planes { is_plane(plane, source.codes, shift + 8 * k) } by {
    digit_has_planes(plane, digits, source.codes, shift, k)
  }

  write_piece(edit levels, planes, width, source)
  Piece { layout, node_sizes: measure_nodes(levels, layout, width, source), levels }
}

// Copies one level of the piece that has this `number` to its place in the whole level.
fn Piece.place(
  self,
  edit vector: [u8],
  width: DigitWidth,
  depth: Size,
  number: Size,
  piece_size: PieceSize,
  source: ProofOnly<Source>,
) {
  require depth < width
  spec own = piece_of(source.codes, piece_size, number)
  proved require number < source.codes.size.ceil_div(piece_size), @is_of(own, source.top, width)
  proved require has_pieces(vector, source, depth, piece_size, number)
  claim has_pieces(vector, source, depth, piece_size, number + 1)
  claim never panics

  proof {
    piece_bounds(source.codes.size, piece_size, number)
    level_is_slice(@levels, own.size, width, depth)
  }

  level = @levels.chunk(depth, @layout.byte_size)
  bits = level[..@layout.size.ceil_div(8)]
  proof bitvector.same_start(bits, level, bits.size)
  at = number * piece_size / 8
  vector[at..at + bits.size].copy_from(bits)
  proof piece_is_placed(vector, old vector, bits, source, depth, piece_size, number)
}

// Writes a matrix in the usual way, one level after another. There's a plane for each byte of the
// codes, lowest first. Bytes are the quickest to reorder, and a plane that's written can be left.
fn write_piece(
  edit levels: [u8],
  take planes: List<List<u8>>,
  width: Width,
  source: ProofOnly<Source>,
) {
  require planes.size == width.ceil_div(8), width > 0
  spec codes = source.codes
  spec top = source.top
  spec shift = top - width
  proved require levels.size == width * vector_size(codes.size), is_zeroed(levels, 0)
  proved require every k, plane in planes { is_plane(plane, codes, shift + 8 * k) }
  claim are_levels(levels, codes, top, width)
  claim never panics

  layout = bitvector.Layout.new(planes[0].size)
  var spare = List.filled(layout.size, u8(0))
  for depth in 0..width {
    spec was = levels
    write_level(
      edit levels.chunk(depth, layout.byte_size),
      edit planes,
      edit spare,
      width,
      depth,
      source,
    )
    proof earlier_levels_stay(levels, was, codes.size, depth)
    prove is_level(vector_in(levels, 0, codes.size, depth), codes, top, depth)
  }
}

// Writes one level of a piece, and puts the planes that are still needed in the next level's order.
inline fn write_level(
  edit vector: [u8],
  edit planes: [List<u8>],
  edit spare: [u8],
  width: Width,
  depth: Size,
  source: ProofOnly<Source>,
) {
  spec codes = source.codes
  spec top = source.top
  spec shift = top - width
  proved require depth < width, planes.size == width.ceil_div(8), spare.size == codes.size
  proved require vector.size == vector_size(codes.size), is_zeroed(vector, 0)
  proved require every k in 0..(width - depth).ceil_div(8) {
    is_plane(planes[k], arranged(codes, top, depth), shift + 8 * k)
  }

  claim is_level(vector, codes, top, depth)
  claim every k in 0..(width - depth - 1).ceil_div(8) {
    is_plane(planes[k], arranged(codes, top, depth + 1), shift + 8 * k)
  }

  claim never panics

  bit = width - 1 - depth
  weight = u8(1) << (bit % 8)
  proof plane_has_bit(planes[bit / 8], arranged(codes, top, depth), shift + 8 * (bit / 8), bit % 8)
  bitvector.Layout.new(spare.size).write(edit vector, planes[bit / 8], byte => byte & weight != 0)
  for plane in 0..bit.ceil_div(8) {
    spec was = planes[plane]
    put_zeros_first(edit planes[plane], vector, edit spare)
    proof plane_follows(planes[plane], was, vector, codes, top, depth, shift + 8 * plane)
  }
}

// Reorders items by their bits. The zeros close up in place, while the ones wait in `spare`.
simd fn put_zeros_first(edit items: [u8], bits: [u8], edit spare: [u8]) {
  require spare.size == items.size, items.size <= 8 * bits.size
  claim has_followed(items, old items, bits)
  claim never panics

  spec source = items
  var zeros: Size = 0, ones: Size = 0
  for word in 0..items.size / 64 {
    invariant zeros + ones == 64 * word
    invariant ones == ones_to(bits, 64 * word) and is_parted(items, spare, source, bits, 64 * word)

    (start, mask) = (64 * word, bits.load_le64(8 * word))

    // A river changes slowly, so its high bits come in long runs.
    if mask == 0 {
      if ones > 0 { items.copy_items(start, zeros, 64) }
      proof even_word(bits, word, false)
      zeros += 64
    } else if mask == u64.max_value() {
      spare[ones..ones + 64].copy_from(items[start..start + 64])
      proof even_word(bits, word, true)
      ones += 64
    } else {
      for pair in 0..4 {
        spec first = start + 16 * pair

        invariant zeros + ones == first
        invariant ones == ones_to(bits, first) and is_parted(items, spare, source, bits, first)

        var row = [u8(0); 16]
        for k in 0..16 { row[k] = items[start + 16 * pair + k] }
        for half in 0..2 {
          spec done = first + 8 * half

          invariant zeros + ones == done
          invariant ones == ones_to(bits, done) and is_parted(items, spare, source, bits, done)

          row_bits = bits[8 * word + 2 * pair + half]
          sorted = sorted_row(row, half, row_bits)

          // Each side gets all eight lanes. Those past its own items are overwritten later.
          spec before = (items, spare)
          items[zeros..zeros + 8].copy_from(sorted[..8])
          spare[ones..ones + 8].copy_from(sorted[8..])
          proof row_is_parted(
            items,
            spare,
            before,
            source,
            bits,
            8 * word + 2 * pair + half,
            sorted,
          )
          zeros += 8 - row_bits.count_ones()
          ones += row_bits.count_ones()
        }
      }
    }
  }

  for i in items.size.round_down(64)..items.size {
    invariant zeros + ones == i
    invariant ones == ones_to(bits, i) and is_parted(items, spare, source, bits, i)

    if bitvector.bit(bits, i) {
      spare[ones] = items[i]
      ones += 1
    } else {
      items[zeros] = items[i]
      zeros += 1
    }
  }

  items[zeros..].copy_from(spare[..ones])
}

// Half of a row's items: those with a zero, and from index 8 on, those with a one.
inline fn sorted_row(row: [u8; 16], half: Int, bits: u8) -> [u8; 16] {
  require 0 <= half < 2
  claim every lane in 0..8 { result[lane_place(bits, lane)] == row[8 * half + lane] }

  var sorted = [u8(0); 16]
  for k in 0..16 { sorted[k] = row[Int(lanes_by_bit[half][Int(bits)][k] & 15)] }
  prove every lane in 0..8 { sorted[lane_place(bits, lane)] == row[8 * half + lane] } by {
    table_is_sorted()
  }

  sorted
}

// For each half of a row and each byte of bits: the lanes with a zero, and from index 8 on, the
// lanes with a one.
const lanes_by_bit: [[[u8; 16]; 256]; 2] = [sort_lanes(0), sort_lanes(8)]

fn sort_lanes(first_lane: u8) -> [[u8; 16]; 256] {
  require first_lane <= 8

  var lanes = [[u8(0); 16]; 256]
  for bits in 0..256 {
    var next = [0, 8]
    for lane in 0..8 {
      bit = (bits >> lane) & 1
      lanes[bits][next[bit]] = first_lane + u8(lane)
      next[bit] += 1
    }
  }

  lanes
}

// Node n of level d continues as two nodes of the next level: n for its zeros, and n + 2^d for its
// ones.
fn measure_nodes(
  levels: [u8],
  layout: bitvector.Layout,
  width: DigitWidth,
  source: ProofOnly<Source>,
) -> List<u32> {
  spec top = source.top
  proved require layout.size == source.codes.size <= default_piece_size
  proved require levels.size == width * layout.byte_size,
    are_levels(levels, source.codes, top, width)
  claim every depth in 0..width { has_sizes(result, source.codes, top, depth) }
  claim never panics

  var sizes = List.filled(1 << width, u32(0))
  sizes[1] = u32(layout.size)

  for depth in 0..width - 1 {
    vector = levels.chunk(depth, layout.byte_size)
    measure_children(edit sizes, vector, layout, depth, source)
  }

  sizes
}

simd fn measure_children(
  edit sizes: [u32],
  vector: [u8],
  layout: bitvector.Layout,
  depth: Size,
  source: ProofOnly<Source>,
) {
  require depth < digit_bits, 4 << depth <= sizes.size, vector.size == layout.byte_size
  spec codes = source.codes
  spec top = source.top
  proved require layout.size == codes.size <= default_piece_size,
    is_level(vector, codes, top, depth)
  proved require has_sizes(sizes, codes, top, depth),
    every at in 2 << depth..sizes.size { sizes[at] == 0 }
  claim has_sizes(sizes, codes, top, depth + 1)
  claim every at in 0..sizes.size {
    2 << depth <= at < 4 << depth or sizes[at] == (old sizes)[at]
  }

  claim never panics

  nodes = 1 << depth
  var end = 0, ones_to_end = 0
  for number in 0..nodes {
    invariant end == node_start(codes, top, depth, number) and ones_to_end == ones_to(vector, end)
    invariant every at in 0..sizes.size {
      sizes[at]
        == if 2 * nodes <= at < 2 * nodes + number or 3 * nodes <= at < 3 * nodes + number {
          node_size(codes, top, depth + 1, at - 2 * nodes)
        } else {
          (old sizes)[at]
        }
    }

    proof {
      node_has_ones(vector, codes, top, depth, number)
      unfold node_size(codes, top, depth, number)
      unfold node_size(codes, top, depth + 1, number)
      unfold node_size(codes, top, depth + 1, nodes + number)
    }

    size = sizes[nodes + number]
    if size == 0 { continue }
    end += Int(size)
    ones = u32(layout.ones_before(vector, end) - ones_to_end)
    ones_to_end += Int(ones)
    sizes[2 * nodes + number] = size - ones
    sizes[3 * nodes + number] = ones
  }
}

// Rearranges a level's bits, from being in order of piece and then node, to node and then piece.
simd fn splice(
  edit vector: [u8],
  depth: Size,
  node_sizes: [List<u32>],
  piece_size: PieceSize,
  source: ProofOnly<Source>,
) {
  spec codes = source.codes
  spec pieces = codes.size.ceil_div(piece_size)
  proved require depth < digit_bits,
    node_sizes.size == pieces,
    has_pieces(vector, source, depth, piece_size, pieces)
  proved require every piece, sizes in node_sizes {
    has_sizes(sizes, piece_of(codes, piece_size, piece), source.top, depth)
  }

  claim has_bits(vector, 0, arranged(codes, source.top, depth), source.top - 1 - depth)
  claim bitvector.is_padded(vector, codes.size)
  claim never panics

  waiting = copy vector
  proof splice_begins(waiting, source, depth, piece_size)
  var cursors = List.filled_by(node_sizes.size, piece => piece * piece_size), filled: Size = 0
  for number in 0..1 << depth {
    invariant filled == part_to(source, depth, piece_size, number, 0)
      and is_filled(vector, source, depth, filled)
    invariant cursors.size == pieces
    invariant every piece in 0..pieces {
      cursors[piece] == part_from(source, depth, piece_size, number, piece)
    }

    for piece, sizes in node_sizes {
      invariant filled == part_to(source, depth, piece_size, number, piece)
        and is_filled(vector, source, depth, filled)
      invariant every done in 0..piece {
        cursors[done] == part_from(source, depth, piece_size, number + 1, done)
      }

      invariant every left in piece..pieces {
        cursors[left] == part_from(source, depth, piece_size, number, left)
      }

      proof part_matches(waiting, source, depth, piece_size, number, piece)
      size = Int(sizes[(1 << depth) + number])
      prove size == node_size(piece_of(codes, piece_size, piece), source.top, depth, number)
      if size == 0 { continue }
      append_bits(edit vector, filled, waiting, cursors[piece], size)
      cursors[piece] += size
      filled += size
    }

    proof node_ends(source, depth, piece_size, number)
  }

  // The last node has filled the level, and what the appends spilled past its end is cleared.
  prove filled == codes.size by {
    pieces_cover(codes.size, piece_size)  // Every code is in one of the pieces.
    level_is_nodes(codes, source.top, depth)
  }

  append_word(edit vector, filled, 0)
}

// Copies `size` bits, and changes up to 64 after them. In a vector, the counts leave room for that.
inline fn append_bits(edit target: [u8], to: Size, bits: [u8], from: Size, size: Size) {
  proved require (to + size) / 8 + 8 <= target.size, (from + size) / 8 + 8 <= bits.size
  claim is_appended(target, old target, to, bits, from, size)
  claim is_same_from(target, old target, (to + size) / 8 + 8)
  claim never panics

  append_word(edit target, to, bits_at(bits, from / 8, from % 8))
  (start, words) = (from + 56 - to % 8, (size + to % 8) / 56)
  for word in 0..words {
    invariant is_appended(target, old target, to, bits, from, 56 * (word + 1) - to % 8)

    spec was = target
    next = bits_at(bits, start / 8 + 7 * word, start % 8)
    target.store_le64(to / 8 + 7 + 7 * word, next)
    proof stored_word(target, was, to / 8 + 7 + 7 * word, next)
  }
}

// Wherever seven bytes' worth of bits start, they're within one word.
inline fn bits_at(bytes: [u8], at: Int, shift: Int) -> u64 {
  proved require 0 <= at, at + 8 <= bytes.size, 0 <= shift < 8
  claim every k in 0..56 { has_bit(result, k) == has_one(bytes, 8 * at + shift + k) } by {
    shifted_bit(bytes.load_le64(at), shift, k)
    bitvector.word_bit(bytes, at, shift + k)
  }

  bytes.load_le64(at) >> shift
}

// Puts a word after the bits that are already in its first byte, and cuts it off at eight bytes.
inline fn append_word(edit target: [u8], to: Size, word: u64) {
  proved require to / 8 + 8 <= target.size
  claim every i in 0..to { has_one(target, i) == has_one(old target, i) }
  claim every i in to..8 * (to / 8 + 8) { has_one(target, i) == has_bit(word, i - to) }
  claim is_same_from(target, old target, to / 8 + 8)
  claim never panics

  spec was = target
  kept = u64(target[to / 8]) & ((u64(1) << (to % 8)) - 1)
  target.store_le64(to / 8, kept | word <<% (to % 8))
  proof stored_word(target, was, to / 8, kept | word <<% (to % 8))
  prove every i in 8 * (to / 8)..8 * (to / 8 + 8) {
    has_one(target, i) == if i < to { has_one(was, i) } else { has_bit(word, i - to) }
  }
}
