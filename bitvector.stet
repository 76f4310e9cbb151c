// A bit vector inside a file's bytes, which counts the ones before any position in constant time.
//
// The bits are divided into blocks of 512, and the blocks into groups of 128. A vector has:
//
//   64 bytes for each block   its bits, lowest first. The last block is padded with zeros, and has
//                             at least one bit of padding, so that the end is a position like any other
//    2 bytes for each block   the ones from the start of its group to the middle of the block
//    8 bytes for each group   the ones before the group
//   zeros, up to a multiple of 32 bytes, so that the next vector's halves don't cross cache lines
//
// Counting from the middle of a block means that no position is more than four words from a count.

import masks

const block_bits = 512
const half_bits = block_bits / 2
const block_bytes = block_bits / 8
const half_bytes = half_bits / 8

// This is the most blocks whose counts fit in 16 bits.
const group_blocks = 128

// With this range, the sums that a count goes into can't overflow.
type GroupCount = u64 where it <= 1 << 56

// Where the parts are in a vector of `size` bits. The `where` spares each count three index guards.
pub type Layout {
  pub readonly size: Size,
  block_counts_at: Size,
  group_counts_at: Size,
  pub readonly byte_size: Size,
}
  where block_counts_at == (size / block_bits + 1) * block_bytes,
    group_counts_at == block_counts_at + 2 * (size / block_bits + 1),
    byte_size >= group_counts_at + 8 * (size / block_bits / group_blocks + 1)

pub fn Layout.new(size: Size) -> Layout {
  // The counts add at most 3.3%, and the padding a fixed amount.
  claim 8000 * result.byte_size <= 1033 * size + 8000 * 104

  blocks = size / block_bits + 1
  block_counts_at = blocks * block_bytes
  group_counts_at = block_counts_at + 2 * blocks
  byte_size = (group_counts_at + 8 * blocks.ceil_div(group_blocks)).round_up(half_bytes)
  Layout { size, block_counts_at, group_counts_at, byte_size }
}

pub inline fn bit(vector: [u8], position: Int) -> Bool {
  (vector[position / 8] >> (position % 8)) & 1 == 1
}

// Call this from a `simd fn`, where counting a word's ones is one instruction.
pub inline fn Layout.ones_before(self, vector: [u8], position: Int) -> Int {
  require vector.size == @byte_size, 0 <= position <= @size

  block = position / block_bits
  before_group: GroupCount = vector.load_le64(@group_counts_at + 8 * (block / group_blocks))
  before_middle = Int(before_group) + Int(vector.load_le16(@block_counts_at + 2 * block))

  half_at = position / half_bits * half_bytes
  half = vector[half_at..half_at + half_bytes]
  offset = position % block_bits
  var between = 0
  for word in 0..4 {
    between += (half.load_le64(8 * word) & to_middle[offset][word]).count_ones()
  }

  // Both answers are worked out first, since a branch would be mispredicted half of the time.
  (in_first_half, in_second_half) = (before_middle - between, before_middle + between)
  if offset < half_bits { in_first_half } else { in_second_half }
}

// Starts to load what `ones_before` will read, in a vector that begins `at` this byte of a file.
// The group counts are few enough to stay in the cache.
pub inline fn Layout.prefetch(self, file: [u8], at: Size, position: Int) {
  prefetch_bit(file, at, position)
  file.prefetch(at + @block_counts_at + (position >> 8))
}

pub inline fn prefetch_bit(file: [u8], at: Size, position: Int) {
  file.prefetch(at + (position >> 3))
}

// For each offset in a block, the bits of its half that lie between it and the middle.
const to_middle: [[u64; 4]; block_bits] = masks_to_middle()

fn masks_to_middle() -> [[u64; 4]; block_bits] {
  var masks = [[u64(0); 4]; block_bits]
  for offset in 0..block_bits {
    for between in min(offset, half_bits)..max(offset, half_bits) {
      masks[offset][between % half_bits / 64] |= u64(1) << (between % 64)
    }
  }

  masks
}

// Fills a zeroed vector with one bit for each item, and their counts.
pub fn Layout.write<T: Plain>(self, edit vector: [u8], items: [T], is_set: pure fn(T) -> Bool) {
  require vector.size == @byte_size, items.size == @size

  pack(items, is_set, edit vector)
  @write_counts(edit vector)
}

// Fills in the counts of a vector that has its bits.
pub fn Layout.write_counts(self, edit vector: [u8]) {
  require vector.size == @byte_size

  counts = count_blocks(vector[..@block_counts_at])
  vector[@block_counts_at..].copy_from(counts)
}

simd fn pack<T: Plain>(items: [T], is_set: pure fn(T) -> Bool, edit bytes: [u8]) {
  words = items.size / 32
  for word in 0..words {
    row = items[32 * word..32 * word + 32]
    bytes.store_le32(4 * word, masks.bitmask_x32(lane => is_set(row[lane])))
  }

  for i in 32 * words..items.size { bytes[i / 8] |= u8(Int(is_set(items[i]))) << (i % 8) }
}

// Whether the padding is zero and every count agrees with the bits.
pub fn Layout.is_consistent(self, vector: [u8]) -> Bool {
  require vector.size == @byte_size

  for position in @size..8 * @block_counts_at {
    if bit(vector, position) { return false }
  }

  vector[@block_counts_at..] == count_blocks(vector[..@block_counts_at])
}

// Returns the counts and the padding that follow these blocks in a vector.
simd fn count_blocks(blocks: [u8]) -> List<u8> {
  var block_counts = List<u8>(), group_counts = List<u8>(), before_group = 0
  for group in blocks.chunks(group_blocks * block_bytes) {
    group_counts.put_le64(u64(before_group))
    var ones = 0
    for block in group.chunks(block_bytes) {
      ones += ones_in_half(block[..half_bytes])
      block_counts.put_le16(u16(ones))
      ones += ones_in_half(block[half_bytes..])
    }

    before_group += ones
  }

  var counts = block_counts + group_counts
  counts.grow_to(counts.size.round_up(half_bytes), 0)
  counts
}

inline fn ones_in_half(half: [u8]) -> Int {
  var ones = 0
  for word in 0..4 { ones += half.load_le64(8 * word).count_ones() }
  ones
}
