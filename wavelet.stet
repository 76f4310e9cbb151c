// A wavelet matrix over a series of codes, which are unsigned numbers of one width.
//
// It has a bit vector, or level, for each bit of a code, and they're stored end to end. The first
// level has the highest bit of each code, in the series' order. Before each later level, the codes
// are reordered: those that had a 0 go first and those that had a 1 follow, each in the order that
// they were in. So a range of one level continues as two ranges of the next, one for each bit.

import masks
import parallel
import ./bitvector

pub type Width = Int where 0 <= it <= 64

// A matrix whose levels begin at `levels_at` in a file. It owns the file, so that the bytes that
// queries read are the ones that were checked.
pub type Matrix {
  file: List<u8>,
  levels_at: Size,
  layout: bitvector.Layout,
  zero_counts: List<Size>,
}

pub fn byte_size(count: Size, width: Width) -> Int { width * bitvector.Layout.new(count).byte_size }

// Fills zeroed bytes with the matrix of `count` codes.
pub fn write(edit levels: [u8], count: Size, width: Width, code_at: pure fn(Int) -> u64) {
  require levels.size == byte_size(count, width)

  // Every level moves every code, so they're held in the narrowest type that fits.
  if width <= 16 {
    write_levels(edit levels, parallel.filled_by(count, i => u16(code_at(i))), width, (code, n) => {
      code & (u16(1) << n) != 0
    })
  } else if width <= 32 {
    write_levels(edit levels, parallel.filled_by(count, i => u32(code_at(i))), width, (code, n) => {
      code & (u32(1) << n) != 0
    })
  } else {
    write_levels(edit levels, parallel.filled_by(count, code_at), width, (code, n) => {
      code & (u64(1) << n) != 0
    })
  }
}

fn write_levels<T: Plain>(
  edit levels: [u8],
  take codes: List<T>,
  width: Width,
  has_bit: pure fn(T, Int) -> Bool,
) {
  layout = bitvector.Layout.new(codes.size)
  var reordered = copy codes
  for level in 0..width {
    edit vector = levels.chunk(level, layout.byte_size)
    layout.write(edit vector, codes, code => has_bit(code, width - 1 - level))
    if level + 1 < width {
      put_zeros_first(codes, layout, vector, edit reordered)
      swap(edit codes, edit reordered)
    }
  }
}

// How many codes one core reorders at a time. It has to be a multiple of 64.
const piece_size = 1 << 16

// Reorders codes by their bits in the vector. Its counts say where each piece's zeros and ones
// belong, so the pieces can be moved on all cores.
fn put_zeros_first<T: Plain>(
  codes: [T],
  layout: bitvector.Layout,
  vector: [u8],
  edit reordered: [T],
) {
  pieces = codes.size.ceil_div(piece_size)
  zero_count = codes.size - layout.ones_before(vector, codes.size)
  var bounds = List.filled(2 * pieces + 1, codes.size)
  for piece in 0..pieces {
    ones = layout.ones_before(vector, piece * piece_size)
    bounds[piece] = piece * piece_size - ones
    bounds[pieces + piece] = zero_count + ones
  }

  parallel.parts(edit reordered, bounds, (number, edit kept) => {
    start = number % pieces * piece_size
    piece = codes[start..min(start + piece_size, codes.size)]
    keep_where(piece, vector[start / 8..], number >= pieces, edit kept)
  })
}

// Fills `kept` with the codes whose bit is `wanted`.
simd fn keep_where<T: Plain>(codes: [T], bits: [u8], wanted: Bool, edit kept: [T]) {
  var filled = 0
  for start in 0..codes.size by 64 {
    row = codes[start..min(start + 64, codes.size)]
    word = bits.load_le64(start / 8)
    var mask = (if wanted { word } else { ~word }) & (u64.max_value() >> (64 - row.size))

    // A river changes slowly, so its high bits come in long runs.
    if mask == u64.max_value() {
      kept[filled..filled + 64].copy_from(row)
      filled += 64
      continue
    }

    while mask != 0 {
      kept[filled] = row[masks.first_set_bit(mask)]
      filled += 1
      mask = masks.clear_first_set_bit(mask)
    }
  }
}

// Returns none if a level's counts don't agree with its bits. Any bits at all are the matrix of
// some series, so once this has passed, no query can leave the levels.
pub fn Matrix.read(take file: List<u8>, levels_at: Size, count: Size, width: Width) -> Matrix? {
  require levels_at + byte_size(count, width) <= file.size

  layout = bitvector.Layout.new(count)
  var zero_counts = List<Size>()
  for vector in file[levels_at..levels_at + byte_size(count, width)].chunks(layout.byte_size) {
    if not layout.is_consistent(vector) { return none }
    zero_counts.push(count - layout.ones_before(vector, count))
  }

  Matrix { file, levels_at, layout, zero_counts }
}

// The file from a level's first byte on.
inline fn Matrix.from_level(self, level: Int) -> [u8] {
  @file[@levels_at + level * @layout.byte_size..]
}

pub simd fn Matrix.code_at(self, index: Size) -> u64 {
  require index < @layout.size

  var position = index, code = u64(0)
  for level, zero_count in @zero_counts {
    vector = @from_level(level)
    is_one = bitvector.bit(vector, position)
    ones = @layout.ones_before(vector, position)
    position = if is_one { zero_count + ones } else { position - ones }
    code = (code << 1) | u64(Int(is_one))
  }

  code
}

// A search for the code that would be at index `rank` if those in `start..end` were sorted.
pub data Search { start: Size, end: Size, rank: Size }

pub simd fn Matrix.find(self, search: Search) -> u64 {
  require search.start + search.rank < search.end <= @layout.size

  var remaining = search, code = u64(0)
  for level, zero_count in @zero_counts {
    is_one = descend(edit remaining, @layout, @from_level(level), zero_count)
    code = (code << 1) | u64(Int(is_one))
  }

  code
}

// How many searches `find_each` can take.
pub const batch_size = 32

// Returns what `find` would for each search. One search spends most of its time waiting for memory,
// so these go down the levels together, and each one's next bytes load while the others take a
// turn.
pub simd fn Matrix.find_each(self, searches: [Search]) -> [u64; batch_size] {
  require searches.size <= batch_size
  require every search in searches { search.start + search.rank < search.end <= @layout.size }

  var remaining = [Search { start: 0, end: 0, rank: 0 }; batch_size], codes = [u64(0); batch_size]
  remaining[..searches.size].copy_from(searches)
  for level, zero_count in @zero_counts {
    (vector, below) = (@from_level(level), @from_level(level + 1))
    for i, edit search in remaining[..searches.size] {
      is_one = descend(edit search, @layout, vector, zero_count)
      codes[i] = (codes[i] << 1) | u64(Int(is_one))
      @layout.prefetch(below, search.start)
      @layout.prefetch(below, search.end)
    }
  }

  codes
}

// Returns the wanted code's bit on this level, and narrows the search to the codes of the next
// level that share it.
inline fn descend(
  edit search: Search,
  layout: bitvector.Layout,
  vector: [u8],
  zero_count: Size,
) -> Bool {
  Search { start, end, rank } = search
  ones_to_start = layout.ones_before(vector, start)
  ones_to_end = layout.ones_before(vector, end)
  zeros = (end - ones_to_end) - (start - ones_to_start)
  is_one = rank >= zeros

  // The bit can't be predicted, so a mask picks the side without a branch.
  if_one = -Int(is_one)
  search = Search {
    start: ((zero_count + ones_to_start) & if_one) | ((start - ones_to_start) & ~if_one),
    end: ((zero_count + ones_to_end) & if_one) | ((end - ones_to_end) & ~if_one),
    rank: rank - (zeros & if_one),
  }

  is_one
}
