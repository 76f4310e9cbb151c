// Why a map's counts are those that you'd get by going through the slots.

part of gaps

// A count rises by at most one for each slot.
pub proof fn missing_rise(marks: [Bool], from: Int, to: Int) {
  require 0 <= from <= to
  claim 0 <= missing_to(marks, to) - missing_to(marks, from) <= to - from
}

// If a count rises with every slot of a range, or with none, those slots are all alike.
proof fn count_shows_run(marks: [Bool], start: Int, end: Int, is_missing: Bool) {
  require 0 <= start <= end <= marks.size
  require missing_to(marks, end) == missing_to(marks, start) + (end - start) * Int(is_missing)
  claim every position in start..end { marks[position] == is_missing }
}

pub proof fn counts_add_up(map: GapMap) {
  claim missing_to(map.marks(), map.tally.slots) == map.tally.missing

  if map.is_listed {
    missing_in_list(map.bytes, map.tally, map.tally.gaps, map.tally.slots)
  }
}

proof fn list_is_bounded(list: [u8], tally: Tally) {
  require is_list(list, tally)
  claim every count in 0..tally.gaps + 1 { missing_through(list, count) <= tally.missing }
}

// Once some gaps have ended, a position can only be in the next.
proof fn next_gap_decides(list: [u8], tally: Tally, ended: Int, position: Int) {
  require is_list(list, tally), 0 <= ended <= tally.gaps
  require ended == 0 or gap_end(list, ended - 1) <= position
  require ended == tally.gaps or position < gap_end(list, ended)
  claim is_in_list(list, tally.gaps, position)
    == (ended < tally.gaps and position >= gap_start(list, ended))

  prove every number in 0..ended { gap_end(list, number) <= position }

  prove every number in ended + 1..tally.gaps { position < gap_start(list, number) }
}

proof fn missing_in_list(list: [u8], tally: Tally, ended: Int, position: Int) {
  require is_list(list, tally), 0 <= ended <= tally.gaps, 0 <= position <= tally.slots
  require ended == 0 or gap_end(list, ended - 1) <= position
  require ended == tally.gaps or position <= gap_end(list, ended)
  decreases ended + position
  claim missing_to(listed_marks(list, tally), position)
    == if ended == tally.gaps {
      missing_through(list, ended)
    } else {
      max(missing_through(list, ended), position - real_until(list, ended))
    }

  if ended > 0 and position == gap_end(list, ended - 1) {
    missing_in_list(list, tally, ended - 1, position)
  } else if position > 0 {
    missing_in_list(list, tally, ended, position - 1)
    next_gap_decides(list, tally, ended, position - 1)
  }
}
