// A bit vector inside a file's bytes, which counts the ones before any position in constant time.
//
// The bits are divided into blocks of 512, and the blocks into groups of 128. A vector has:
//
//   64 bytes for each block   its bits, lowest first. The last block is padded with zeros, and has
//                             at least one bit of padding, so that the end is a position like any other
//    2 bytes for each block   the ones from the start of its group to the middle of the block
//    8 bytes for each group   the ones before the group
//   zeros, up to a multiple of 32 bytes, so that the next vector's halves don't cross cache lines
//
// Counting from the middle of a block means that no position is more than four words from a count.

part proofs/bitvector

import masks

const block_bits = 512
const half_bits = block_bits / 2
const block_bytes = block_bits / 8
const half_bytes = half_bits / 8

// This is the most blocks whose counts fit in 16 bits.
const group_blocks = 128

// With this range, the sums that a count goes into can't overflow.
type GroupCount = u64 where it <= 1 << 56

// Where the parts are in a vector of `size` bits. The `where` spares each count three index guards.
pub type Layout {
  pub readonly size: Size,
  block_counts_at: Size,
  group_counts_at: Size,
  pub readonly byte_size: Size,
}
  where block_counts_at == (size / block_bits + 1) * block_bytes,
    group_counts_at == block_counts_at + 2 * (size / block_bits + 1),
    byte_size >= group_counts_at + 8 * (size / block_bits / group_blocks + 1)
  claim @byte_size == vector_size(@size)

pub spec fn vector_size(size: Int) -> Int {
  require size >= 0

  blocks = size / block_bits + 1
  blocks * block_bytes + counts_size(blocks)
}

spec fn counts_size(blocks: Int) -> Int { (2 * blocks + 8 * ((blocks + 127) / 128) + 31) / 32 * 32 }

pub spec fn has_one(bytes: [u8], position: Int) -> Bool {
  opaque
  0 <= position < 8 * bytes.size and has_bit(bytes[position / 8], position % 8)
}

// The ones before `end`, counted one at a time.
pub spec fn ones_to(bytes: [u8], end: Int) -> Int {
  claim 0 <= result <= max(end, 0)

  if end <= 0 { 0 } else { ones_to(bytes, end - 1) + Int(has_one(bytes, end - 1)) }
}

// Whether this is a vector of `size` bits, as the top of this file describes one.
pub spec fn is_vector(vector: [u8], size: Int) -> Bool {
  opaque

  claim if result { size >= 0 and vector.size == vector_size(size) }

  blocks = size / block_bits + 1
  size >= 0
    and vector.size == vector_size(size)
    and is_padded(vector, size)
    and are_counts(vector[blocks * block_bytes..], vector, blocks)
}

pub spec fn is_padded(vector: [u8], size: Int) -> Bool {
  every position in size..(size / block_bits + 1) * block_bits { not has_one(vector, position) }
}

spec fn are_counts(counts: [u8], bits: [u8], blocks: Int) -> Bool {
  groups = (blocks + 127) / 128
  blocks >= 0
    and counts.size == counts_size(blocks)
    and (every block in 0..blocks { counts.load_le16(2 * block) == block_count(bits, block) })
    and (every group in 0..groups {
      counts.load_le64(2 * blocks + 8 * group) == ones_to(bits, 65_536 * group)
    })
    and (every at in 2 * blocks + 8 * groups..counts.size { counts[at] == 0 })
}

spec fn block_count(bits: [u8], block: Int) -> Int {
  ones_to(bits, 512 * block + 256) - ones_to(bits, 65_536 * (block / 128))
}

pub fn Layout.new(size: Size) -> Layout {
  claim result.size == size

  // The counts add at most 3.3%, and the padding a fixed amount.
  claim 8000 * result.byte_size <= 1033 * size + 8000 * 104

  blocks = size / block_bits + 1
  block_counts_at = blocks * block_bytes
  group_counts_at = block_counts_at + 2 * blocks
  byte_size = (group_counts_at + 8 * blocks.ceil_div(group_blocks)).round_up(half_bytes)
  Layout { size, block_counts_at, group_counts_at, byte_size }
}

internal inline fn bit(vector: [u8], position: Int) -> Bool {
  proved require 0 <= position < 8 * vector.size
  claim result == has_one(vector, position)
  claim never panics

  (vector[position / 8] >> (position % 8)) & 1 == 1
}

// Call this from a `simd fn`, where counting a word's ones is one instruction.
internal inline fn Layout.ones_before(self, vector: [u8], position: Int) -> Int {
  require vector.size == @byte_size, 0 <= position <= @size
  proved require is_vector(vector, @size)
  claim result == ones_to(vector, position)
  claim never panics

  proof counts_at(vector, @size, position / block_bits)
  block = position / block_bits
  before_group: GroupCount = vector.load_le64(@group_counts_at + 8 * (block / group_blocks))
  before_middle = Int(before_group) + Int(vector.load_le16(@block_counts_at + 2 * block))

  half_at = position / half_bits * half_bytes
  half = vector[half_at..half_at + half_bytes]
  offset = position % block_bits
  var between = 0
  spec middle = block * block_bits + half_bits
  spec (from, to) = (min(position, middle), max(position, middle))
  for word in 0..4 {
    invariant between
      == ones_to(vector, (8 * half_at + 64 * word).clamp(from, to)) - ones_to(vector, from)

    proof mask_to_middle(position, word)
    proof masked_word(vector, half_at + 8 * word, to_middle[offset][word], from, to)
    between += (half.load_le64(8 * word) & to_middle[offset][word]).count_ones()
  }

  // Both answers are worked out first, since a branch would be mispredicted half of the time.
  (in_first_half, in_second_half) = (before_middle - between, before_middle + between)
  if offset < half_bits { in_first_half } else { in_second_half }
}

// Starts to load what `ones_before` will read, in a vector that begins `at` this byte of a file.
// The group counts are few enough to stay in the cache.
pub inline fn Layout.prefetch(self, file: [u8], at: Size, position: Int) {
  prefetch_bit(file, at, position)
  file.prefetch(at + @block_counts_at + (position >> 8))
}

pub inline fn prefetch_bit(file: [u8], at: Size, position: Int) {
  file.prefetch(at + (position >> 3))
}

// For each offset in a block, the bits of its half that lie between it and the middle.
const to_middle: [[u64; 4]; block_bits] = masks_to_middle()

fn masks_to_middle() -> [[u64; 4]; block_bits] {
  claim every offset in 0..block_bits {
    every word in 0..4 { result[offset][word] == mask_for(offset, word) }
  }

  var masks = [[u64(0); 4]; block_bits]
  for offset in 0..block_bits {
    for word in 0..4 { masks[offset][word] = mask_for(offset, word) }
  }

  masks
}

fn mask_for(offset: Int, word: Int) -> u64 {
  require 0 <= offset < block_bits, 0 <= word < 4

  earlier = (offset % half_bits - 64 * word).clamp(0, 64)
  before = if earlier == 64 { u64.max_value() } else { (u64(1) << earlier) - 1 }
  if offset < half_bits { ~before } else { before }
}

// Fills a zeroed vector with one bit for each item, and their counts.
internal fn Layout.write<T: Plain>(
  self,
  edit vector: [u8],
  items: [T],
  is_set: pure fn(T) -> Bool,
) {
  require vector.size == @byte_size, items.size == @size
  proved require every byte in vector { byte == 0 }
  claim is_vector(vector, @size)
  claim every i, item in items { has_one(vector, i) == is_set(item) }
  claim never panics

  pack(items, is_set, edit vector)
  @write_counts(edit vector)
}

// Fills in the counts of a vector that has its bits.
pub fn Layout.write_counts(self, edit vector: [u8]) {
  require vector.size == @byte_size
  claim if is_padded(old vector, @size) { is_vector(vector, @size) }
  claim every position in 0..@size { has_one(vector, position) == has_one(old vector, position) }
  claim never panics

  counts = count_blocks(vector, @block_counts_at / block_bytes)
  vector[@block_counts_at..].copy_from(counts)
  proof same_start(vector, old vector, @block_counts_at)
}

simd fn pack<T: Plain>(items: [T], is_set: pure fn(T) -> Bool, edit bytes: [u8]) {
  proved require items.size <= 8 * bytes.size, every byte in bytes { byte == 0 }
  claim every i in 0..8 * bytes.size { has_one(bytes, i) == (i < items.size and is_set(items[i])) }
  claim never panics

  words = items.size / 32
  for word in 0..words {
    invariant every i in 0..8 * bytes.size {
      has_one(bytes, i) == (i < 32 * word and is_set(items[i]))
    }

    row = items[32 * word..32 * word + 32]
    mask = masks.bitmask_x32(lane => is_set(row[lane]))
    bytes.store_le32(4 * word, mask)
  }

  for at in 32 * words..items.size {
    invariant every i in 0..8 * bytes.size { has_one(bytes, i) == (i < at and is_set(items[i])) }

    is_one = is_set(items[at])
    bytes[at / 8] |= u8(Int(is_one)) << (at % 8)
  }
}

// Whether the padding is zero and every count agrees with the bits.
pub fn Layout.is_consistent(self, vector: [u8]) -> Bool {
  require vector.size == @byte_size
  claim result == is_vector(vector, @size)
  claim never panics

  for position in @size..8 * @block_counts_at {
    if bit(vector, position) { return false }
  }

  counts = count_blocks(vector, @block_counts_at / block_bytes)
  proof counts_are_unique(
    counts,
    vector[@block_counts_at..],
    vector,
    @block_counts_at / block_bytes,
  )
  vector[@block_counts_at..] == counts
}

// Returns the counts and the padding that follow a vector's blocks.
simd fn count_blocks(vector: [u8], blocks: Size) -> List<u8> {
  require blocks * block_bytes <= vector.size
  claim are_counts(result, vector, blocks)
  claim never panics

  var block_counts = List<u8>(), group_counts = List<u8>(), before_group = 0
  for group in 0..blocks.ceil_div(group_blocks) {
    invariant before_group == ones_to(vector, block_bits * min(group * group_blocks, blocks))
    invariant group_counts.size == 8 * group
    invariant every done in 0..group {
      group_counts.load_le64(8 * done) == ones_to(vector, 65_536 * done)
    }

    invariant block_counts.size == 2 * min(group * group_blocks, blocks)
    invariant every done in 0..min(group * group_blocks, blocks) {
      block_counts.load_le16(2 * done) == block_count(vector, done)
    }

    group_counts.put_le64(u64(before_group))
    var ones = 0
    for block in group * group_blocks..min((group + 1) * group_blocks, blocks) {
      invariant before_group + ones == ones_to(vector, block_bits * block)
      invariant block_counts.size == 2 * block
      invariant every done in 0..block {
        block_counts.load_le16(2 * done) == block_count(vector, done)
      }

      ones += ones_in_half(vector, block * block_bytes)
      block_counts.put_le16(u16(ones))
      ones += ones_in_half(vector, block * block_bytes + half_bytes)
    }

    before_group += ones
  }

  var counts = block_counts + group_counts
  counts.grow_to(counts.size.round_up(half_bytes), 0)
  counts
}

inline fn ones_in_half(vector: [u8], at: Size) -> Int {
  require at + half_bytes <= vector.size
  claim result == ones_to(vector, 8 * at + half_bits) - ones_to(vector, 8 * at)
  claim 0 <= result <= half_bits

  var ones = 0
  for word in 0..4 {
    invariant ones == ones_to(vector, 8 * at + 64 * word) - ones_to(vector, 8 * at)

    proof whole_word(vector, at + 8 * word)
    ones += vector.load_le64(at + 8 * word).count_ones()
  }

  ones
}
