// A gap map says which of a record's slots are missing, and counts those before any position.
//
// It takes one of two forms. A list suits a few long outages, and has these little-endian numbers
// for each gap, in order:
//
//   8 bytes   the real readings before the gap
//   8 bytes   the missing slots in it and in all earlier gaps
//
// If that would be longer, the map is a bit vector (bitvector.stet), with a one for each missing
// slot. So a record with no gaps has an empty list, which takes no bytes.

import ./bitvector { Layout }

const entry_size = 16

// How many slots a record has, how many of them are missing, and how many gaps those make.
pub data Tally { slots: Size, missing: Size, gaps: Size } where gaps <= missing <= slots

pub fn Tally.real(self) -> Size { @slots - @missing }

// How long the record's map is.
pub fn Tally.byte_size(self) -> Size { min(entry_size * @gaps, Layout.new(@slots).byte_size) }

fn Tally.is_listed(self) -> Bool { entry_size * @gaps <= Layout.new(@slots).byte_size }

// Returns the slots' tally, and the bytes of their map.
pub fn write(slots: [Int?]) -> (Tally, List<u8>) {
  layout = Layout.new(slots.size)
  var vector = List.filled(layout.byte_size, u8(0))
  layout.write(edit vector, slots, slot => slot is none)
  tally = tally_of_vector(vector, slots.size)
  if tally.is_listed() { (tally, list_of(vector, slots.size)) } else { (tally, vector) }
}

fn list_of(vector: [u8], slots: Size) -> List<u8> {
  var list = List<u8>(), missing = 0
  for position in 0..slots {
    if not bitvector.bit(vector, position) { continue }
    missing += 1

    // A vector is padded with a zero, which ends a gap at the end of the record.
    if not bitvector.bit(vector, position + 1) {
      list.put_le64(u64(position + 1 - missing))
      list.put_le64(u64(missing))
    }
  }

  list
}

fn tally_of_vector(vector: [u8], slots: Size) -> Tally {
  var missing = 0, gaps = 0, was_missing = false
  for position in 0..slots {
    is_missing = bitvector.bit(vector, position)
    missing += Int(is_missing)
    gaps += Int(is_missing and not was_missing)
    was_missing = is_missing
  }

  Tally { slots, missing, gaps }
}

// The real readings before the gap that has this number in a list.
inline fn real_before(list: [u8], number: Int) -> u64 { list.load_le64(entry_size * number) }

// The missing slots in a list's first `count` gaps.
inline fn missing_in(list: [u8], count: Int) -> u64 {
  if count == 0 { 0 } else { list.load_le64(entry_size * count - 8) }
}

// A map that has been checked.
pub type GapMap { pub readonly tally: Tally, bytes: List<u8>, layout: Layout, is_listed: Bool }

// Returns none unless these bytes are what `write` gives for some slots that have this tally.
pub fn GapMap.read(bytes: [u8], tally: Tally) -> GapMap? {
  require bytes.size == tally.byte_size()

  layout = Layout.new(tally.slots)
  is_listed = tally.is_listed()
  is_consistent = if is_listed {
    is_consistent_list(bytes, tally)
  } else {
    layout.is_consistent(bytes) and tally_of_vector(bytes, tally.slots) == tally
  }

  if is_consistent { GapMap { tally, bytes, layout, is_listed } } else { none }
}

// Whether each gap has a slot, follows a reading unless it's the first, and is inside the record.
fn is_consistent_list(list: [u8], tally: Tally) -> Bool {
  for number in 0..tally.gaps {
    if missing_in(list, number + 1) <= missing_in(list, number) { return false }
    if number > 0 and real_before(list, number) <= real_before(list, number - 1) { return false }
    if real_before(list, number) > u64(tally.real()) { return false }
  }

  missing_in(list, tally.gaps) == u64(tally.missing)
}

pub inline fn GapMap.missing_before(self, position: Size) -> Size {
  require position <= @tally.slots

  if @tally.missing == 0 { return 0 }
  if @is_listed { @missing_by_list(position) } else { @missing_by_vector(position) }
}

fn GapMap.missing_by_list(self, position: Size) -> Size {
  ended = @tally.gaps.partition_point(number => {
    Int(real_before(@bytes, number)) + Int(missing_in(@bytes, number + 1)) <= position
  })

  missing = Int(missing_in(@bytes, ended))
  if ended == @tally.gaps { return missing }

  // If the position is inside the next gap, it has the same readings before it as the gap has.
  max(missing, position - Int(real_before(@bytes, ended)))
}

simd fn GapMap.missing_by_vector(self, position: Size) -> Size {
  @layout.ones_before(@bytes, position)
}

// Returns how many readings come before a slot's, or none if the slot is missing.
pub inline fn GapMap.reading_number(self, position: Size) -> Size? {
  require position < @tally.slots

  missing = @missing_before(position)
  if @missing_before(position + 1) == missing { position - missing } else { none }
}

// An unbroken run of missing slots, and the position of its first.
pub data Gap { position: Size, slots: Size }

// Lists the gaps among the slots in `start..end`, cut off at both ends.
pub fn GapMap.gaps_in(self, start: Size, end: Size) -> List<Gap> {
  require start <= end <= @tally.slots

  var gaps = List<Gap>(), position = @run_end(start, end, false)
  while position < end {
    gap_end = @run_end(position, end, true)
    gaps.push(Gap { position, slots: gap_end - position })
    position = @run_end(gap_end, end, false)
  }

  gaps
}

// Returns the first position in `start..end` that breaks a run of missing slots, or of real ones,
// or else `end`. It searches the counts, so that a long run isn't read a slot at a time.
fn GapMap.run_end(self, start: Size, end: Size, is_missing: Bool) -> Size {
  require start <= end <= @tally.slots

  before = @missing_before(start)
  var reach = 1
  while reach < end - start and @missing_before(start + reach) == before + reach * Int(is_missing) {
    reach *= 2
  }

  start + min(reach, end - start).partition_point(last => {
    @missing_before(start + last + 1) == before + (last + 1) * Int(is_missing)
  })
}
