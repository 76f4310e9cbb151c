// A rough copy of a bit vector's counts, which is small enough to stay in the processor's cache.
// It's made when a file is opened, and tells a query which bytes it's likely to need next.

import ./bitvector { ones_to }

// A guide has one count for each stretch of this many bits.
const stretch_bits = 1 << stretch_shift
const stretch_shift = 11

// The longest vector that can have a guide. Wider counts would crowd the cache.
pub const max_size = (1 << 32) - 1

// The ones before each stretch, and before the end of the last.
pub type Guide { counts: List<u32> }

pub spec fn Guide.is_of(self, vector: [u8], size: Int) -> Bool {
  opaque
  0 <= size <= max_size
    and @counts.size == size / stretch_bits + 2
    and every stretch in 0..@counts.size {
      @counts[stretch] == ones_to(vector, min(stretch * stretch_bits, size))
    }
}

pub fn Guide.empty() -> Guide { Guide { counts: [] } }

pub simd fn Guide.of(layout: bitvector.Layout, vector: [u8]) -> Guide {
  require vector.size == layout.byte_size, layout.size <= max_size
  require layout.is_consistent(vector)
  claim result.is_of(vector, layout.size)
  claim never panics

  counts = List.filled_by(layout.size / stretch_bits + 2, stretch => {
    u32(layout.ones_before(vector, min(stretch * stretch_bits, layout.size)))
  })

  Guide { counts }
}

// The ones before a position's stretch, and the ones in it.
inline fn Guide.stretch_at(self, position: Int) -> (Int, Int) {
  stretch = position >> stretch_shift
  before = Int(@counts[stretch])
  (before, Int(@counts[stretch + 1]) - before)
}

// Estimates the ones before a position, as if those in its stretch were evenly spread. Like a true
// count it rises by 0 or 1 at each step, so a search that follows it stays inside the vectors.
internal inline fn Guide.ones_before(self, position: Int) -> Int {
  proved require @covers(position)
  claim result == @estimate(position)
  claim never panics

  (before, inside) = @stretch_at(position)
  before + ((inside * (position & (stretch_bits - 1))) >> stretch_shift)
}

// Whether each position's stretch is all zeros or all ones, which makes their estimates exact.
internal inline fn Guide.is_exact_for(self, first: Int, second: Int) -> Bool {
  proved require @covers(first), @covers(second)
  claim result == (@is_even_at(first) and @is_even_at(second))
  claim never panics

  (@stretch_at(first).1 | @stretch_at(second).1) & (stretch_bits - 1) == 0
}

// Whether a position is in a stretch, whose count is one that it could have.
pub spec fn Guide.covers(self, position: Int) -> Bool {
  opaque
  stretch = position / stretch_bits
  position >= 0 and stretch + 1 < @counts.size and 0 <= @inside(position) <= stretch_bits
}

spec fn Guide.before(self, position: Int) -> Int {
  Int(@counts.get(position / stretch_bits) else 0)
}

spec fn Guide.inside(self, position: Int) -> Int {
  @before(position + stretch_bits) - @before(position)
}

pub spec fn Guide.estimate(self, position: Int) -> Int {
  opaque
  @before(position) + @inside(position) * (position % stretch_bits) / stretch_bits
}

pub spec fn Guide.is_even_at(self, position: Int) -> Bool {
  opaque
  @inside(position) == 0 or @inside(position) == stretch_bits
}

// An estimate is a count that the vector could have there, so following it stays inside the levels.
pub proof fn estimates_fit(guide: Guide, vector: [u8], size: Int, position: Int) {
  require guide.is_of(vector, size), 0 <= position <= size
  claim guide.covers(position)
  claim 0 <= guide.estimate(position) <= min(position, ones_to(vector, size))
  claim if guide.is_even_at(position) { guide.estimate(position) == ones_to(vector, position) }

  start = position / stretch_bits * stretch_bits
  end = min(start + stretch_bits, size)
  bitvector.ones_rise(vector, start, position)
  bitvector.ones_rise(vector, position, end)
  share_fits(guide.inside(position), position % stretch_bits)
}

proof fn share_fits(inside: Int, offset: Int) {
  require 0 <= inside <= stretch_bits, 0 <= offset <= stretch_bits
  claim 0 <= inside * offset / stretch_bits <= min(inside, offset)
}
