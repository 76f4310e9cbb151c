// The CRC-64 that xz uses, worked out on all cores.

import crc
import parallel

const xz = crc.Crc64.of(0xc96c_5795_d787_0f42)

pub const size = 8

// Tests pass a smaller `part_size`.
pub fn of(bytes: [u8], part_size: Size = 1 << 20) -> u64 {
  require part_size > 0
  claim never panics
  claim terminates

  if bytes.size <= part_size { return crc.crc64(0, bytes) }
  parts = bytes.chunks(part_size).list()
  var sum = u64(0)
  for i, part_sum in parallel.map(parts, part => crc.crc64(0, part)) {
    sum = xz.combine(sum, part_sum, parts[i].size)
  }

  sum
}

test "a checksum that's worked out in parts is the same as one pass gives" (bytes: List<u8>) {
  expect of(bytes, each(1, 3, 64)) == crc.crc64(0, bytes)
}
