// Writes the matrix of a series that fits in the cache, which is a piece or a short record.
//
// Each level takes one bit of every code, and then the codes are reordered by that bit, with the
// zeros first. Most of a build's time goes on that, so it's done with vector shuffles.

part of wavelet

// Writes a matrix in the usual way, one level after another. There's a plane for each byte of the
// codes, lowest first. Bytes are the quickest to reorder, and a plane that's written can be left.
fn write_piece(
  edit levels: [u8],
  take planes: List<List<u8>>,
  width: Width,
  source: ProofOnly<Source>,
) {
  require planes.size == width.ceil_div(8), width > 0
  spec codes = source.codes
  spec top = source.top
  spec shift = top - width
  proved require levels.size == width * vector_size(codes.size), is_zeroed(levels, 0)
  proved require every k, plane in planes { is_plane(plane, codes, shift + 8 * k) }
  claim are_levels(levels, codes, top, width)
  claim never panics

  layout = bitvector.Layout.new(planes[0].size)
  var spare = List.filled(layout.size, u8(0))
  for depth in 0..width {
    spec was = levels
    write_level(
      edit levels.chunk(depth, layout.byte_size),
      edit planes,
      edit spare,
      width,
      depth,
      source,
    )
    proof earlier_levels_stay(levels, was, codes.size, depth)
    prove is_level(vector_in(levels, 0, codes.size, depth), codes, top, depth)
  }
}

// Writes one level of a piece, and puts the planes that are still needed in the next level's order.
inline fn write_level(
  edit vector: [u8],
  edit planes: [List<u8>],
  edit spare: [u8],
  width: Width,
  depth: Size,
  source: ProofOnly<Source>,
) {
  spec codes = source.codes
  spec top = source.top
  spec shift = top - width
  proved require depth < width, planes.size == width.ceil_div(8), spare.size == codes.size
  proved require vector.size == vector_size(codes.size), is_zeroed(vector, 0)
  proved require every k in 0..(width - depth).ceil_div(8) {
    is_plane(planes[k], arranged(codes, top, depth), shift + 8 * k)
  }

  claim is_level(vector, codes, top, depth)
  claim every k in 0..(width - depth - 1).ceil_div(8) {
    is_plane(planes[k], arranged(codes, top, depth + 1), shift + 8 * k)
  }

  claim never panics

  bit = width - 1 - depth
  weight = u8(1) << (bit % 8)
  proof plane_has_bit(planes[bit / 8], arranged(codes, top, depth), shift + 8 * (bit / 8), bit % 8)
  bitvector.Layout.new(spare.size).write(edit vector, planes[bit / 8], byte => byte & weight != 0)
  for plane in 0..bit.ceil_div(8) {
    spec was = planes[plane]
    put_zeros_first(edit planes[plane], vector, edit spare)
    proof plane_follows(planes[plane], was, vector, codes, top, depth, shift + 8 * plane)
  }
}

// Reorders items by their bits. The zeros close up in place, while the ones wait in `spare`.
simd fn put_zeros_first(edit items: [u8], bits: [u8], edit spare: [u8]) {
  require spare.size == items.size, items.size <= 8 * bits.size
  claim has_followed(items, old items, bits)
  claim never panics

  spec source = items
  var zeros: Size = 0, ones: Size = 0
  for word in 0..items.size / 64 {
    invariant zeros + ones == 64 * word
    invariant ones == ones_to(bits, 64 * word) and is_parted(items, spare, source, bits, 64 * word)

    (start, mask) = (64 * word, bits.load_le64(8 * word))

    // A river changes slowly, so its high bits come in long runs.
    if mask == 0 {
      if ones > 0 { items.copy_items(start, zeros, 64) }
      proof even_word(bits, word, false)
      zeros += 64
    } else if mask == u64.max_value() {
      spare[ones..ones + 64].copy_from(items[start..start + 64])
      proof even_word(bits, word, true)
      ones += 64
    } else {
      for pair in 0..4 {
        spec first = start + 16 * pair

        invariant zeros + ones == first
        invariant ones == ones_to(bits, first) and is_parted(items, spare, source, bits, first)

        var row = [u8(0); 16]
        for k in 0..16 { row[k] = items[start + 16 * pair + k] }
        for half in 0..2 {
          spec done = first + 8 * half

          invariant zeros + ones == done
          invariant ones == ones_to(bits, done) and is_parted(items, spare, source, bits, done)

          row_bits = bits[8 * word + 2 * pair + half]
          sorted = sorted_row(row, half, row_bits)

          // Each side gets all eight lanes. Those past its own items are overwritten later.
          spec before = (items, spare)
          items[zeros..zeros + 8].copy_from(sorted[..8])
          spare[ones..ones + 8].copy_from(sorted[8..])
          proof row_is_parted(
            items,
            spare,
            before,
            source,
            bits,
            8 * word + 2 * pair + half,
            sorted,
          )
          zeros += 8 - row_bits.count_ones()
          ones += row_bits.count_ones()
        }
      }
    }
  }

  for i in items.size.round_down(64)..items.size {
    invariant zeros + ones == i
    invariant ones == ones_to(bits, i) and is_parted(items, spare, source, bits, i)

    if bitvector.bit(bits, i) {
      spare[ones] = items[i]
      ones += 1
    } else {
      items[zeros] = items[i]
      zeros += 1
    }
  }

  items[zeros..].copy_from(spare[..ones])
}

// Half of a row's items: those with a zero, and from index 8 on, those with a one.
inline fn sorted_row(row: [u8; 16], half: Int, bits: u8) -> [u8; 16] {
  require 0 <= half < 2
  claim every lane in 0..8 { result[lane_place(bits, lane)] == row[8 * half + lane] }

  var sorted = [u8(0); 16]
  for k in 0..16 { sorted[k] = row[Int(lanes_by_bit[half][Int(bits)][k] & 15)] }
  prove every lane in 0..8 { sorted[lane_place(bits, lane)] == row[8 * half + lane] } by {
    table_is_sorted()
  }

  sorted
}

// For each half of a row and each byte of bits: the lanes with a zero, and from index 8 on, the
// lanes with a one.
const lanes_by_bit: [[[u8; 16]; 256]; 2] = [sort_lanes(0), sort_lanes(8)]

fn sort_lanes(first_lane: u8) -> [[u8; 16]; 256] {
  require first_lane <= 8

  var lanes = [[u8(0); 16]; 256]
  for bits in 0..256 {
    var next = [0, 8]
    for lane in 0..8 {
      bit = (bits >> lane) & 1
      lanes[bits][next[bit]] = first_lane + u8(lane)
      next[bit] += 1
    }
  }

  lanes
}
