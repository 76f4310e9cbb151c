// A gap map says which of a record's slots are missing, and counts those before any position.
//
// It takes one of two forms. A list suits a few long outages, and has these little-endian numbers
// for each gap, in order:
//
//   8 bytes   the real readings before the gap
//   8 bytes   the missing slots in it and in all earlier gaps
//
// If that would be longer, the map is a bit vector (bitvector.stet), with a one for each missing
// slot. So a record with no gaps has an empty list, which takes no bytes.

part gaps_model, proofs/gaps

import ./bitvector { Layout, has_one, is_vector, ones_to, vector_size }

const entry_size = 16

// How many slots a record has, how many of them are missing, and how many gaps those make.
pub data Tally { slots: Size, missing: Size, gaps: Size } where gaps <= missing <= slots

pub fn Tally.real(self) -> Size { @slots - @missing }

// How long the record's map is.
pub fn Tally.byte_size(self) -> Size {
  claim result == min(16 * @gaps, vector_size(@slots))
  claim never panics

  min(entry_size * @gaps, Layout.new(@slots).byte_size)
}

fn Tally.is_listed(self) -> Bool {
  claim result == has_list(self)
  claim never panics

  entry_size * @gaps <= Layout.new(@slots).byte_size
}

// Returns the slots' tally, and the bytes of their map.
pub fn write(slots: [Int?]) -> (Tally, List<u8>) {
  claim is_tally(result.0, marks_for(slots))
  claim is_map(result.1, result.0) and marks_of(result.1, result.0) == marks_for(slots)
  claim never panics

  layout = Layout.new(slots.size)
  var vector = List.filled(layout.byte_size, u8(0))
  layout.write(edit vector, slots, slot => slot is none)
  tally = tally_of_vector(vector, slots.size)
  if tally.is_listed() { (tally, list_of(vector, tally)) } else { (tally, vector) }
}

fn list_of(vector: [u8], tally: Tally) -> List<u8> {
  spec marks = bits_of(vector, tally.slots)
  proved require is_vector(vector, tally.slots), is_tally(tally, marks), has_list(tally)
  claim is_list(result, tally) and listed_marks(result, tally) == marks
  claim never panics

  var list = List<u8>(), missing = 0
  for position in 0..tally.slots {
    spec count = list.size / 16
    spec unlisted = missing - missing_through(list, count)

    invariant list.size % 16 == 0 and missing == missing_to(marks, position)
    invariant 0 <= unlisted <= position
    invariant (unlisted > 0) == (has_one(vector, position - 1) and has_one(vector, position))
    invariant count + Int(unlisted > 0) == gaps_to(marks, position)
    invariant is_rising(list, count, position - missing)
    invariant if count > 0 and (has_one(vector, position) or not has_one(vector, position - 1)) {
      real_until(list, count - 1) < position - missing
    }

    invariant every done in 0..tally.slots {
      is_in_list(list, count, done) == (done < position - unlisted and marks[done])
    }

    invariant every done in position - unlisted..position { marks[done] }

    if not bitvector.bit(vector, position) { continue }
    missing += 1

    // A vector is padded with a zero, which ends a gap at the end of the record.
    if not bitvector.bit(vector, position + 1) {
      add_gap(edit list, position + 1 - missing, missing)
    }
  }

  list
}

fn add_gap(edit list: List<u8>, real: Size, missing: Size) {
  spec count = old list.size / 16
  proved require list.size % 16 == 0
  claim list.size == old list.size + 16
  claim real_until(list, count) == real and missing_through(list, count + 1) == missing
  claim every number in 0..count { real_until(list, number) == real_until(old list, number) }
  claim every number in 0..count + 1 {
    missing_through(list, number) == missing_through(old list, number)
  }

  claim never panics

  list.put_le64(u64(real))
  list.put_le64(u64(missing))
}

fn tally_of_vector(vector: [u8], slots: Size) -> Tally {
  require slots <= 8 * vector.size
  spec marks = bits_of(vector, slots)
  claim is_tally(result, marks)
  claim never panics

  var missing = 0, gaps = 0, was_missing = false
  for position in 0..slots {
    invariant missing == missing_to(marks, position) and gaps == gaps_to(marks, position)
    invariant was_missing == (position > 0 and marks[position - 1]) and gaps <= missing

    is_missing = bitvector.bit(vector, position)
    missing += Int(is_missing)
    gaps += Int(is_missing and not was_missing)
    was_missing = is_missing
  }

  Tally { slots, missing, gaps }
}

// The real readings before the gap that has this number in a list.
inline fn real_before(list: [u8], number: Int) -> u64 {
  proved require 0 <= number < list.size / 16
  claim result == real_until(list, number)
  claim never panics

  list.load_le64(entry_size * number)
}

// The missing slots in a list's first `count` gaps.
inline fn missing_in(list: [u8], count: Int) -> u64 {
  proved require 0 <= count <= list.size / 16
  claim result == missing_through(list, count)
  claim never panics

  if count == 0 { 0 } else { list.load_le64(entry_size * count - 8) }
}

// A map that has been checked.
pub type GapMap { pub readonly tally: Tally, bytes: List<u8>, layout: Layout, is_listed: Bool }
  claim is_map(@bytes, @tally) and @is_listed == has_list(@tally) and @layout.size == @tally.slots

pub spec fn GapMap.marks(self) -> List<Bool> { marks_of(@bytes, @tally) }

// Returns none unless these bytes are what `write` gives for some slots that have this tally.
pub fn GapMap.read(bytes: [u8], tally: Tally) -> GapMap? {
  require bytes.size == tally.byte_size()
  claim (result is not none) == is_map(bytes, tally)
  claim if result is some(map) { map.tally == tally and map.marks() == marks_of(bytes, tally) }
  claim never panics

  layout = Layout.new(tally.slots)
  is_listed = tally.is_listed()
  is_consistent = if is_listed {
    is_consistent_list(bytes, tally)
  } else {
    layout.is_consistent(bytes) and tally_of_vector(bytes, tally.slots) == tally
  }

  if is_consistent { GapMap { tally, bytes, layout, is_listed } } else { none }
}

// Whether each gap has a slot, follows a reading unless it's the first, and is inside the record.
fn is_consistent_list(list: [u8], tally: Tally) -> Bool {
  require list.size == entry_size * tally.gaps
  claim result == is_list(list, tally)
  claim never panics

  for number in 0..tally.gaps {
    if missing_in(list, number + 1) <= missing_in(list, number) { return false }
    if number > 0 and real_before(list, number) <= real_before(list, number - 1) { return false }
    if real_before(list, number) > u64(tally.real()) { return false }
  }

  missing_in(list, tally.gaps) == u64(tally.missing)
}

pub inline fn GapMap.missing_before(self, position: Size) -> Size {
  require position <= @tally.slots
  claim result == missing_to(@marks(), position)
  claim terminates
  claim never panics

  // The marks add up to the tally, so a record without gaps needs no search.
  proof counts_add_up(self)
  if @tally.missing == 0 { return 0 }
  if @is_listed { @missing_by_list(position) } else { @missing_by_vector(position) }
}

fn GapMap.missing_by_list(self, position: Size) -> Size {
  proved require @is_listed, position <= @tally.slots
  claim result == missing_to(@marks(), position)
  claim never panics

  proof list_is_bounded(@bytes, @tally)
  ended = @tally.gaps.partition_point(number => {
    Int(real_before(@bytes, number)) + Int(missing_in(@bytes, number + 1)) <= position
  })

  proof missing_in_list(@bytes, @tally, ended, position)
  missing = Int(missing_in(@bytes, ended))
  if ended == @tally.gaps { return missing }

  // If the position is inside the next gap, it has the same readings before it as the gap has.
  max(missing, position - Int(real_before(@bytes, ended)))
}

simd fn GapMap.missing_by_vector(self, position: Size) -> Size {
  proved require not @is_listed, position <= @tally.slots
  claim result == missing_to(@marks(), position)
  claim never panics

  @layout.ones_before(@bytes, position)
}

// Returns how many readings come before a slot's, or none if the slot is missing.
pub inline fn GapMap.reading_number(self, position: Size) -> Size? {
  require position < @tally.slots
  claim (result is none) == @marks()[position]
  claim if result is some(number) {
    number == position - missing_to(@marks(), position) and number < @tally.real()
  }

  claim never panics

  proof missing_rise(@marks(), position + 1, @tally.slots)
  missing = @missing_before(position)
  if @missing_before(position + 1) == missing { position - missing } else { none }
}

// An unbroken run of missing slots, and the position of its first.
pub data Gap { position: Size, slots: Size }

// Lists the gaps among the slots in `start..end`, cut off at both ends.
pub fn GapMap.gaps_in(self, start: Size, end: Size) -> List<Gap> {
  require start <= end <= @tally.slots
  claim are_gaps(result, @marks(), start, end)
  claim terminates
  claim never panics

  var gaps = List<Gap>(), position = @run_end(start, end, false)
  while position < end {
    invariant start <= position <= end and (position == end or @marks()[position])
    invariant are_gaps(gaps, @marks(), start, position)
    invariant position == end or every gap in gaps { gap.end() < position }
    decreases end - position

    gap_end = @run_end(position, end, true)
    gaps.push(Gap { position, slots: gap_end - position })
    position = @run_end(gap_end, end, false)
  }

  gaps
}

// Returns the first position in `start..end` that breaks a run of missing slots, or of real ones,
// or else `end`. It searches the counts, so that a long run isn't read a slot at a time.
fn GapMap.run_end(self, start: Size, end: Size, is_missing: Bool) -> Size {
  require start <= end <= @tally.slots
  claim start <= result <= end and (result == end or @marks()[result] != is_missing)
  claim every position in start..result { @marks()[position] == is_missing }
  claim terminates
  claim never panics

  before = @missing_before(start)
  var reach = 1
  while reach < end - start and @is_run(start, before, reach, is_missing) {
    decreases (1 << 57) - reach

    reach *= 2
  }

  length =
    min(reach, end - start).partition_point(last => @is_run(start, before, last + 1, is_missing))
  proof count_shows_run(@marks(), start, start + length, is_missing)
  start + length
}

// Whether `length` slots are all missing, or all real. `before` slots are missing before them.
inline fn GapMap.is_run(self, start: Size, before: Size, length: Size, is_missing: Bool) -> Bool {
  require start + length <= @tally.slots
  claim result == (missing_to(@marks(), start + length) == before + length * Int(is_missing))
  claim terminates
  claim never panics

  @missing_before(start + length) == before + length * Int(is_missing)
}
