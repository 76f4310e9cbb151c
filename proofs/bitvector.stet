// Why a count from the middle of a block is the count that you'd get one bit at a time.

part of bitvector

// A count rises by at most one for each bit.
pub proof fn ones_rise(bytes: [u8], from: Int, to: Int) {
  require 0 <= from <= to
  claim 0 <= ones_to(bytes, to) - ones_to(bytes, from) <= to - from
}

// A word's bits are those of its bytes, lowest first.
pub proof fn word_bit(bytes: [u8], at: Int, k: Int) {
  require 0 <= at, at + 8 <= bytes.size, 0 <= k < 64
  claim has_bit(bytes.load_le64(at), k) == has_one(bytes, 8 * at + k)

  bit_of_bytes(bytes.load_le64(at), k)
}

proof fn bit_of_bytes(word: u64, k: Int) {
  require 0 <= k < 64
  claim has_bit(word, k) == has_bit(u8.wrap(word >> (8 * (k / 8))), k % 8) by bits
}

// Counts the first `n` bits of a word, which has a vector's bits in `from..to` and no others.
proof fn word_count(bytes: [u8], first: Int, word: u64, from: Int, to: Int, n: Int) {
  require 0 <= n <= 64, 0 <= from <= to
  require every k in 0..64 {
    has_bit(word, k) == (from <= first + k < to and has_one(bytes, first + k))
  }

  decreases n
  claim count_ones(word, n)
    == ones_to(bytes, (first + n).clamp(from, to)) - ones_to(bytes, first.clamp(from, to))

  if n > 0 { word_count(bytes, first, word, from, to, n - 1) }
}

proof fn masked_word(bytes: [u8], at: Int, mask: u64, from: Int, to: Int) {
  require 0 <= at, at + 8 <= bytes.size, 0 <= from <= to
  require every k in 0..64 { has_bit(mask, k) == (from <= 8 * at + k < to) }
  claim (bytes.load_le64(at) & mask).count_ones()
    == ones_to(bytes, (8 * at + 64).clamp(from, to)) - ones_to(bytes, (8 * at).clamp(from, to))

  word = bytes.load_le64(at)

  word_count(bytes, 8 * at, word & mask, from, to, 64)
}

pub proof fn whole_word(bytes: [u8], at: Int) {
  require 0 <= at, at + 8 <= bytes.size
  claim bytes.load_le64(at).count_ones() == ones_to(bytes, 8 * at + 64) - ones_to(bytes, 8 * at)

  word = bytes.load_le64(at)

  word_count(bytes, 8 * at, word, 8 * at, 8 * at + 64, 64)
}

proof fn mask_to_middle(position: Int, word: Int) {
  require 0 <= position, 0 <= word < 4

  spec middle = position / block_bits * block_bits + half_bits
  spec first = position / half_bits * half_bits + 64 * word
  claim every k in 0..64 {
    has_bit(to_middle[position % block_bits][word], k)
      == (min(position, middle) <= first + k < max(position, middle))
  } by {
    prove to_middle[position % block_bits][word] == mask_for(position % block_bits, word)
  }
}

proof fn counts_at(vector: [u8], size: Int, block: Int) {
  require is_vector(vector, size), 0 <= block <= size / block_bits

  spec blocks = size / block_bits + 1
  claim vector.load_le16(64 * blocks + 2 * block) == block_count(vector, block)
  claim vector.load_le64(66 * blocks + 8 * (block / 128)) == ones_to(vector, 65_536 * (block / 128))
}

proof fn counts_are_unique(a: [u8], b: [u8], bits: [u8], blocks: Int) {
  require are_counts(a, bits, blocks)
  claim are_counts(b, bits, blocks) == (a == b)

  if are_counts(b, bits, blocks) {
    prove every at in 0..a.size { a[at] == b[at] } by {
      group = (at - 2 * blocks) / 8
      if at >= 2 * blocks and group < (blocks + 127) / 128 {
        prove a.load_le64(2 * blocks + 8 * group) == b.load_le64(2 * blocks + 8 * group)
      }
    }
  }
}

// Vectors that start with the same bytes have the same bits and counts there.
pub proof fn same_start(a: [u8], b: [u8], size: Int) {
  require 0 <= size <= a.size, size <= b.size, every at in 0..size { a[at] == b[at] }
  claim every position in 0..8 * size { has_one(a, position) == has_one(b, position) }

  claim every end in 0..8 * size + 1 { ones_to(a, end) == ones_to(b, end) }
}
