// The start of a file. Its numbers are little-endian, and those of 8 bytes are signed:
//
//   7 bytes   "RIVERWM"
//   1 byte    the format's version, which is 1
//   8 bytes   how many readings there are
//   8 bytes   the time of the first, in microseconds since 1970 (UTC)
//   8 bytes   the microseconds from each to the next
//   8 bytes   the lowest height, or 0 if there are no readings
//   8 bytes   the highest, likewise
//  16 bytes   zeros, so that the levels start on a cache line

must not panic

import ./timeline { Step, Timeline }

const magic = "RIVERWM"
const version = 1
const padding_at = 48
pub const size = 64

// Why a file was refused.
pub type Refusal =
  | not_an_archive
  | unknown_version(u8)
  | truncated
  | trailing_bytes
  | bad_checksum
  | inconsistent

Refusal is Shown {
  fn text(self) -> Text {
    match self {
      :not_an_archive => "this isn't a file of river heights"
      :unknown_version(found) => "the file is in format {found}, and only format {version} is known"
      :truncated => "the file is shorter than it should be"
      :trailing_bytes => "the file is longer than it should be"
      :bad_checksum => "the file is damaged: its checksum doesn't match"
      :inconsistent => "the file is damaged: its parts contradict each other"
    }
  }
}

pub data Header { timeline: Timeline, lowest: Int, highest: Int } where lowest <= highest

// Whether a file begins with this header, as the top of this file describes it.
pub spec fn Header.begins(self, file: [u8]) -> Bool {
  file.size >= size
    and file[..magic.size] == magic.bytes
    and file[magic.size] == version
    and file.load_le64(8) == u64.wrap(@timeline.count)
    and file.load_le64(16) == u64.wrap(@timeline.start.micros())
    and file.load_le64(24) == u64.wrap(@timeline.step.micros())
    and file.load_le64(32) == u64.wrap(@lowest)
    and file.load_le64(40) == u64.wrap(@highest)
    and every at in padding_at..size { file[at] == 0 }
}

pub fn Header.bytes(self) -> List<u8> {
  claim result.size == size and @begins(result)

  var bytes = copy magic.bytes
  bytes.push(version)
  Timeline { start, step, count } = @timeline
  fields = [count, start.micros(), step.micros(), @lowest, @highest]
  for number, field in fields {
    invariant bytes.size == 8 + 8 * number and bytes[..8] == magic.bytes + [version]
    invariant every done in 0..number { bytes.load_le64(8 + 8 * done) == u64.wrap(fields[done]) }

    bytes.put_le64(u64.wrap(field))
  }

  bytes.grow_to(size, 0)
  bytes
}

pub fn Header.read(file: [u8]) -> Header fails Refusal {
  claim if succeeds { result.begins(file) }
  claim every head: Header {
    if head.begins(file) { succeeds and result == head }
  }

  if not magic.bytes.starts_with(file.first_items(magic.size)) { fail :not_an_archive }
  if file.size < size { fail :truncated }
  if file[magic.size] != version { fail :unknown_version(file[magic.size]) }
  if file[padding_at..size].any(byte => byte != 0) { fail :inconsistent }
  read_fields(file) else fail :inconsistent
}

fn read_fields(file: [u8]) -> Header? {
  count = try Size.of(try file.le_i64(8))
  start = try Moment.checked_from_micros(try file.le_i64(16))
  step = try Step.of(try Duration.checked_from_micros(try file.le_i64(24)))
  (lowest, highest) = (try file.le_i64(32), try file.le_i64(40))
  if lowest > highest { return none }
  Header { timeline: Timeline { start, step, count }, lowest, highest }
}

// How many bits each reading is stored in.
pub fn Header.width(self) -> Int {
  // It's enough for every height, and no fewer would do.
  claim 0 <= result <= 64 and @highest - @lowest < 1 << result
  claim result == 0 or @highest - @lowest >= 1 << (result - 1)

  @code_of(@highest).bit_width()
}

// A height is stored as its distance above the lowest, which always fits in 64 unsigned bits.
pub fn Header.code_of(self, height: Int) -> u64 {
  claim if height >= @lowest { Int(result) == height - @lowest }
  claim @height_of(result) == height

  u64.wrap(height) -% u64.wrap(@lowest)
}

pub fn Header.height_of(self, code: u64) -> Int { @lowest +% Int.wrap(code) }
