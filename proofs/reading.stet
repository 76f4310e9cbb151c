// Why a step down a level leaves a code, or the answer to a search, as it was.

part of wavelet

// Whether a code's lowest `bits` bits are still free for the levels below.
spec fn has_room(code: u64, bits: Int) -> Bool {
  opaque
  0 <= bits <= 64 and if bits == 64 { code == 0 } else { (code >> bits) <<% bits == code }
}

proof fn zero_has_room(bits: Int) {
  require 0 <= bits <= 64
  claim has_room(0, bits)
}

proof fn next_bit_is_free(code: u64, weight: u64, bit: Int) {
  require 0 <= bit < 64, has_room(code, bit + 1), weight == 1 << bit
  claim code | weight == code + weight
  claim has_room(code, bit) and has_room(code | weight, bit)
}

// A position continues inside the next level, among the zeros or among the ones.
proof fn follow_stays_inside(vector: [u8], count: Int, position: Int) {
  require 0 <= position < count

  spec zeros = count - ones_to(vector, count)
  claim if has_one(vector, position) {
    zeros <= follow(vector, count, position, true) < count
  } else {
    0 <= follow(vector, count, position, false) < zeros
  }
}

spec fn Model.is_cursor(self, depth: Int, cursor: Cursor) -> Bool {
  0 <= depth <= @width() <= 64
    and 0 <= cursor.position < @count
    and has_room(cursor.code, @width() - depth)
}

// The code that a cursor will have at the bottom.
spec fn Model.code_under(self, depth: Int, cursor: Cursor) -> Int {
  require 0 <= depth <= @width()

  cursor.code + @tail(depth, cursor.position)
}
