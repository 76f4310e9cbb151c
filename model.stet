// What a matrix's bits stand for. Reading and writing are both proved against this, and none of it
// is compiled.

part of wavelet

// The levels of a matrix of `count` codes, from the highest bit down.
pub spec data Model { vectors: List<List<u8>>, count: Int }

// The model of the levels that start `at` this byte.
pub spec fn model_of(bytes: [u8], at: Int, count: Int, width: Int) -> Model {
  opaque

  require at >= 0, count >= 0, width >= 0
  claim result.count == count and result.vectors.size == width
  claim every depth in 0..width { result.vectors[depth] == vector_in(bytes, at, count, depth) }

  Model { vectors: range_list(0, width).map(depth => vector_in(bytes, at, count, depth)), count }
}

pub spec fn vector_in(bytes: [u8], at: Int, count: Int, depth: Int) -> List<u8> {
  require count >= 0

  start = at + depth * vector_size(count)
  end = start + vector_size(count)
  if 0 <= start <= end <= bytes.size { bytes[start..end] } else { [] }
}

// Whether each level has the right counts and padding.
pub spec fn Model.is_valid(self) -> Bool {
  every depth in 0..@vectors.size { is_vector(@vectors[depth], @count) }
}

pub spec fn Model.width(self) -> Int { @vectors.size }

// What a one on this level adds to a code.
spec fn Model.weight(self, depth: Int) -> Int {
  require 0 <= depth < @width()

  1 << (@width() - 1 - depth)
}

// Where a position continues on the next level, among the codes that have this bit.
spec fn follow(vector: [u8], count: Int, position: Int, is_one: Bool) -> Int {
  ones = ones_to(vector, position)
  if is_one { count - ones_to(vector, count) + ones } else { position - ones }
}

// The bits that a code has from this level down, if it's at this position there.
pub spec fn Model.tail(self, depth: Int, position: Int) -> Int {
  require 0 <= depth <= @width()
  decreases @width() - depth
  claim 0 <= result < 1 << (@width() - depth)

  if depth == @width() { return 0 }
  is_one = has_one(@vectors[depth], position)
  rest = @tail(depth + 1, follow(@vectors[depth], @count, position, is_one))
  if is_one { @weight(depth) + rest } else { rest }
}

// The series' code at an index.
pub spec fn Model.code(self, index: Int) -> Int { @tail(0, index) }

// How many of the codes in `start..end` of a level have a tail that's below `limit`.
pub spec fn Model.count_below(self, depth: Int, start: Int, end: Int, limit: Int) -> Int {
  require 0 <= depth <= @width()
  decreases end - start

  if end <= start { return 0 }
  @count_below(depth, start, end - 1, limit) + Int(@tail(depth, end - 1) < limit)
}

// How many have one that's above it.
pub spec fn Model.count_above(self, depth: Int, start: Int, end: Int, limit: Int) -> Int {
  require 0 <= depth <= @width()

  end - start - @count_below(depth, start, end, limit + 1)
}

// Whether this is the code that would be at the search's rank if those in its range were sorted.
pub spec fn Model.is_answer(self, search: Search, code: Int) -> Bool {
  @count_below(0, search.start, search.end, code)
    <= search.rank
    < @count_below(0, search.start, search.end, code + 1)
}

// Whether a search is for a rank inside a range of the series, and hasn't begun.
pub spec fn Model.can_find(self, search: Search) -> Bool {
  0 <= search.start <= search.start + search.rank < search.end <= @count and search.code == 0
}

// The codes that have a one at this bit, or those that have a zero, in the order that they're in.
spec fn with_bit(codes: [u64], bit: Int, is_one: Bool) -> List<u64> {
  codes.filter(code => has_bit(code, bit) == is_one)
}

// The order of the codes after `depth` levels, the first of which has the bit below `top`.
spec fn arranged(codes: [u64], top: Int, depth: Int) -> List<u64> {
  opaque

  claim result.size == codes.size

  if depth <= 0 { return codes }
  above = arranged(codes, top, depth - 1)
  proof permutation_partition(
    above,
    code => has_bit(code, top - depth) == false,
    code => has_bit(code, top - depth) == true,
  )
  with_bit(above, top - depth, false) + with_bit(above, top - depth, true)
}

// Whether a vector has this bit of each code, from position `at` on.
spec fn has_bits(vector: [u8], at: Int, codes: [u64], bit: Int) -> Bool {
  every i in 0..codes.size { has_one(vector, at + i) == has_bit(codes[i], bit) }
}

spec fn is_level(vector: [u8], codes: [u64], top: Int, depth: Int) -> Bool {
  opaque

  claim if result { is_vector(vector, codes.size) }

  is_vector(vector, codes.size)
    and has_bits(vector, 0, arranged(codes, top, depth), top - 1 - depth)
}

// Whether these bytes start with the codes' levels for the `width` bits below `top`.
spec fn are_levels(bytes: [u8], codes: [u64], top: Int, width: Int) -> Bool {
  every depth in 0..width {
    is_level(vector_in(bytes, 0, codes.size, depth), codes, top, depth)
  }
}
