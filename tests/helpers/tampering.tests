// Ways to damage a file, and to hide the damage.

import crc

pub fn with_bit_flipped(bytes: [u8], bit: Size) -> List<u8> {
  var changed = copy bytes
  changed[bit / 8] ^= u8(1) << (bit % 8)
  changed
}

pub fn with_new_checksum(take file: List<u8>) -> List<u8> {
  file.store_le64(file.size - 8, crc.crc64(0, file[..file.size - 8]))
  file
}
