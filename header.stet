// The start of a file. Its numbers are little-endian, and those of 8 bytes are signed:
//
//   7 bytes   "RIVERWM"
//   1 byte    the format's version, which is 1 if no slot is missing, and otherwise 2
//   8 bytes   how many slots there are
//   8 bytes   the time of the first, in microseconds since 1970 (UTC)
//   8 bytes   the microseconds from each to the next
//   8 bytes   the lowest height, or 0 if there are no readings
//   8 bytes   the highest, likewise
//   8 bytes   how many slots are missing
//   8 bytes   how many gaps those make
//
// That's 64 bytes, so the levels start on a cache line.

must not panic

import ./gaps { Tally }
import ./timeline { Step, Timeline }

const magic = "RIVERWM"
pub const size = 64

// Why a file was refused.
pub type Refusal =
  | not_an_archive
  | unknown_version(u8)
  | truncated
  | trailing_bytes
  | bad_checksum
  | inconsistent

Refusal is Shown {
  fn text(self) -> Text {
    match self {
      :not_an_archive => "this isn't a file of river heights"
      :unknown_version(found) => "the file is in format {found}, and only 1 and 2 are known"
      :truncated => "the file is shorter than it should be"
      :trailing_bytes => "the file is longer than it should be"
      :bad_checksum => "the file is damaged: its checksum doesn't match"
      :inconsistent => "the file is damaged: its parts contradict each other"
    }
  }
}

pub data Header { timeline: Timeline, lowest: Int, highest: Int, tally: Tally }
  where lowest <= highest, tally.slots == timeline.count

// A reader that knows nothing of gaps refuses any version but 1.
fn Header.version(self) -> u8 {
  if @tally.missing == 0 { 1 } else { 2 }
}

// Whether a file begins with this header, as the top of this file describes it.
pub spec fn Header.begins(self, file: [u8]) -> Bool {
  file.size >= size
    and file[..magic.size] == magic.bytes
    and file[magic.size] == (if @tally.missing == 0 { 1 } else { 2 })
    and file.load_le64(8) == u64.wrap(@timeline.count)
    and file.load_le64(16) == u64.wrap(@timeline.start.micros())
    and file.load_le64(24) == u64.wrap(@timeline.step.micros())
    and file.load_le64(32) == u64.wrap(@lowest)
    and file.load_le64(40) == u64.wrap(@highest)
    and file.load_le64(48) == u64.wrap(@tally.missing)
    and file.load_le64(56) == u64.wrap(@tally.gaps)
}

pub fn Header.bytes(self) -> List<u8> {
  claim result.size == size and @begins(result)

  var bytes = copy magic.bytes
  bytes.push(@version())
  Timeline { start, step, count } = @timeline
  fields = [count, start.micros(), step.micros(), @lowest, @highest, @tally.missing, @tally.gaps]
  for number, field in fields {
    invariant bytes.size == 8 + 8 * number and bytes[..8] == magic.bytes + [@version()]
    invariant every done in 0..number { bytes.load_le64(8 + 8 * done) == u64.wrap(fields[done]) }

    bytes.put_le64(u64.wrap(field))
  }

  bytes
}

pub fn Header.read(file: [u8]) -> Header fails Refusal {
  claim if succeeds { result.begins(file) }
  claim every head: Header {
    if head.begins(file) { succeeds and result == head }
  }

  if not magic.bytes.starts_with(file.first_items(magic.size)) { fail :not_an_archive }
  if file.size < size { fail :truncated }
  version = file[magic.size]
  if version is not 1 | 2 { fail :unknown_version(version) }
  head = read_fields(file) else fail :inconsistent
  if head.version() != version { fail :inconsistent }
  head
}

fn read_fields(file: [u8]) -> Header? {
  count = try Size.of(try file.le_i64(8))
  start = try Moment.checked_from_micros(try file.le_i64(16))
  step = try Step.of(try Duration.checked_from_micros(try file.le_i64(24)))
  (lowest, highest) = (try file.le_i64(32), try file.le_i64(40))
  (missing, gaps) = (try Size.of(try file.le_i64(48)), try Size.of(try file.le_i64(56)))
  if lowest > highest or missing > count or gaps > missing { return none }
  tally = Tally { slots: count, missing, gaps }
  Header { timeline: Timeline { start, step, count }, lowest, highest, tally }
}

// How many bits each reading is stored in.
pub fn Header.width(self) -> Int {
  // It's enough for every height, and no fewer would do.
  claim 0 <= result <= 64 and @highest - @lowest < 1 << result
  claim result == 0 or @highest - @lowest >= 1 << (result - 1)

  @code_of(@highest).bit_width()
}

// A height is stored as its distance above the lowest, which always fits in 64 unsigned bits.
pub fn Header.code_of(self, height: Int) -> u64 {
  claim if height >= @lowest { Int(result) == height - @lowest }
  claim @height_of(result) == height

  u64.wrap(height) -% u64.wrap(@lowest)
}

pub fn Header.height_of(self, code: u64) -> Int { @lowest +% Int.wrap(code) }
