// A rough copy of a bit vector's counts, which is small enough to stay in the processor's cache.
// It's made when a file is opened, and tells a query which bytes it's likely to need next.

import ./bitvector

// A guide has one count for each stretch of this many bits.
const stretch_bits = 1 << stretch_shift
const stretch_shift = 11

// The longest vector that can have a guide. Wider counts would crowd the cache.
pub const max_size = (1 << 32) - 1

// The ones before each stretch, and before the end of the last.
pub type Guide { counts: List<u32> }

pub fn Guide.empty() -> Guide { Guide { counts: [] } }

pub simd fn Guide.of(layout: bitvector.Layout, vector: [u8]) -> Guide {
  require vector.size == layout.byte_size, layout.size <= max_size
  require layout.is_consistent(vector)

  counts = List.filled_by(layout.size / stretch_bits + 2, stretch => {
    u32(layout.ones_before(vector, min(stretch * stretch_bits, layout.size)))
  })

  Guide { counts }
}

// The ones before a position's stretch, and the ones in it.
inline fn Guide.stretch_at(self, position: Int) -> (Int, Int) {
  stretch = position >> stretch_shift
  before = Int(@counts[stretch])
  (before, Int(@counts[stretch + 1]) - before)
}

// Estimates the ones before a position, as if those in its stretch were evenly spread. Like a true
// count it rises by 0 or 1 at each step, so a search that follows it stays inside the vectors.
pub inline fn Guide.ones_before(self, position: Int) -> Int {
  (before, inside) = @stretch_at(position)
  before + ((inside * (position & (stretch_bits - 1))) >> stretch_shift)
}

// Whether each position's stretch is all zeros or all ones, which makes their estimates exact.
pub inline fn Guide.is_exact_for(self, first: Int, second: Int) -> Bool {
  (@stretch_at(first).1 | @stretch_at(second).1) & (stretch_bits - 1) == 0
}
