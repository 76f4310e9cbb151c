// What a gap map's bytes stand for. A record's marks are true for each slot that's missing. None of
// this is compiled.

part of gaps

pub spec fn marks_for(slots: [Int?]) -> List<Bool> {
  opaque

  claim result.size == slots.size
  claim every position, mark in result { mark == (slots[position] is none) }

  slots.map(slot => slot is none)
}

// The missing slots before `end`, counted one at a time.
pub spec fn missing_to(marks: [Bool], end: Int) -> Int {
  claim 0 <= result <= max(end, 0)

  if end <= 0 { 0 } else { missing_to(marks, end - 1) + Int(is_marked(marks, end - 1)) }
}

// The gaps that begin before `end`.
pub spec fn gaps_to(marks: [Bool], end: Int) -> Int {
  claim 0 <= result <= missing_to(marks, end)

  if end <= 0 { return 0 }
  gaps_to(marks, end - 1) + Int(is_marked(marks, end - 1) and not is_marked(marks, end - 2))
}

spec fn is_marked(marks: [Bool], position: Int) -> Bool {
  0 <= position < marks.size and marks[position]
}

pub spec fn is_tally(tally: Tally, marks: [Bool]) -> Bool {
  tally.slots == marks.size
    and tally.missing == missing_to(marks, marks.size)
    and tally.gaps == gaps_to(marks, marks.size)
}

// Whether these bytes are a map with this tally, as the top of gaps.stet describes one.
pub spec fn is_map(bytes: [u8], tally: Tally) -> Bool {
  claim if result { bytes.size == min(16 * tally.gaps, vector_size(tally.slots)) }

  if has_list(tally) { return is_list(bytes, tally) }
  is_vector(bytes, tally.slots) and is_tally(tally, bits_of(bytes, tally.slots))
}

pub spec fn marks_of(bytes: [u8], tally: Tally) -> List<Bool> {
  claim result.size == tally.slots

  if has_list(tally) { listed_marks(bytes, tally) } else { bits_of(bytes, tally.slots) }
}

spec fn has_list(tally: Tally) -> Bool { 16 * tally.gaps <= vector_size(tally.slots) }

spec fn bits_of(vector: [u8], slots: Int) -> List<Bool> {
  opaque

  require slots >= 0
  claim result.size == slots
  claim every position, mark in result { mark == has_one(vector, position) }

  range_list(0, slots).map(position => has_one(vector, position))
}

spec fn listed_marks(list: [u8], tally: Tally) -> List<Bool> {
  opaque

  claim result.size == tally.slots
  claim every position, mark in result { mark == is_in_list(list, tally.gaps, position) }

  range_list(0, tally.slots).map(position => is_in_list(list, tally.gaps, position))
}

// Whether a position is in one of a list's first `count` gaps.
spec fn is_in_list(list: [u8], count: Int, position: Int) -> Bool {
  any number in 0..count { gap_start(list, number) <= position < gap_end(list, number) }
}

spec fn gap_start(list: [u8], number: Int) -> Int {
  real_until(list, number) + missing_through(list, number)
}

spec fn gap_end(list: [u8], number: Int) -> Int {
  real_until(list, number) + missing_through(list, number + 1)
}

// The first number of a list's entry, which counts the real readings before its gap.
spec fn real_until(list: [u8], number: Int) -> Int {
  opaque

  claim result >= 0

  if 0 <= number < list.size / 16 { list.load_le64(16 * number) } else { 0 }
}

// The missing slots in the first `count` gaps, which is the second number of the last one's entry.
spec fn missing_through(list: [u8], count: Int) -> Int {
  opaque

  claim result >= 0 and (count > 0 or result == 0)

  if 0 < count <= list.size / 16 { list.load_le64(16 * count - 8) } else { 0 }
}

spec fn is_list(list: [u8], tally: Tally) -> Bool {
  list.size == 16 * tally.gaps
    and is_rising(list, tally.gaps, tally.slots - tally.missing)
    and missing_through(list, tally.gaps) == tally.missing
}

// Whether both numbers rise through the first `count` entries, and none has over `real` readings.
spec fn is_rising(list: [u8], count: Int, real: Int) -> Bool {
  every number in 0..count {
    missing_through(list, number) < missing_through(list, number + 1)
      and (number == 0 or real_until(list, number - 1) < real_until(list, number))
      and real_until(list, number) <= real
  }
}

pub spec fn Gap.end(self) -> Int { @position + @slots }

// Whether these are in order, and each is a whole run of slots in `start..end`.
pub spec fn are_apart(gaps: [Gap], start: Int, end: Int) -> Bool {
  every i, gap in gaps {
    start <= gap.position < gap.end() <= end and (i == 0 or gaps[i - 1].end() < gap.position)
  }
}

pub spec fn is_in_gaps(gaps: [Gap], position: Int) -> Bool {
  any gap in gaps { gap.position <= position < gap.end() }
}

pub spec fn are_gaps(gaps: [Gap], marks: [Bool], start: Int, end: Int) -> Bool {
  are_apart(gaps, start, end)
    and every position in start..end { is_in_gaps(gaps, position) == is_marked(marks, position) }
}
