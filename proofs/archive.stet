// Why the matrix's answers about codes and reading numbers are the archive's about heights and
// dates.

part of riverheights

// A period's slots are one range of positions, and its readings are one range of reading numbers.
proof fn stretch_is_range(archive: Archive, period: Period, start: Int, end: Int) {
  require 0 <= start <= end <= archive.size()
  require every position in 0..archive.size() {
    (start <= position < end) == period.has(archive.head.timeline.micros_of(position))
  }

  spec before = missing_to(archive.map.marks(), start)
  spec through = missing_to(archive.map.marks(), end)
  claim archive.slots_in(period) == archive.slots()[start..end]
  claim 0 <= start - before <= end - through <= archive.head.tally.real()
  claim archive.heights_in(period) == archive.heights()[start - before..end - through]
  claim archive.slots_in(period).count(slot => slot is none) == through - before

  slots_in_range(archive.slots(), archive.head.timeline, period, start, end, archive.size())
  gaps.counts_add_up(archive.map)
  readings_in_range(archive.heights(), archive.map.marks(), start, end)
}

proof fn times_are_slots_and_outside(archive: Archive, period: Period) {
  claim archive.head.timeline.times_in(period)
    == archive.slots_in(period).size + archive.outside_in(period)

  (start, end) = archive.head.timeline.slot_range(period)
  stretch_is_range(archive, period, start, end)
}

proof fn readings_in_range(heights: [Int], marks: [Bool], start: Int, end: Int) {
  require 0 <= start <= end <= marks.size,
    heights.size == marks.size - missing_to(marks, marks.size)
  decreases end

  spec before = missing_to(marks, start)
  spec through = missing_to(marks, end)
  claim 0 <= start - before <= end - through <= heights.size
  claim readings_of(spread(heights, marks)[start..end]) == heights[start - before..end - through]
  claim spread(heights, marks)[start..end].count(slot => slot is none) == through - before

  if start < end { readings_in_range(heights, marks, start, end - 1) }
}

proof fn marks_are_missing_slots(archive: Archive) {
  claim every position, slot in archive.slots() {
    (slot is none) == archive.map.marks()[position]
  } by {
    gaps.counts_add_up(archive.map)
    gaps.missing_rise(archive.map.marks(), position + 1, archive.size())
  }
}

// Taking the readings out of their slots, and dealing them back by the marks, changes nothing.
proof fn readings_spread_back(slots: [Int?]) {
  spec marks = gaps.marks_for(slots)
  claim readings_of(slots).size == slots.size - missing_to(marks, slots.size)
  claim spread(readings_of(slots), marks) == slots

  readings_keep_order(slots, slots.size)
}

proof fn readings_keep_order(slots: [Int?], end: Int) {
  require 0 <= end <= slots.size
  decreases end

  spec marks = gaps.marks_for(slots)
  spec readings = readings_of(slots[..end])
  claim readings.size == end - missing_to(marks, end)
  claim every position in 0..end {
    slots[position] is none
      or readings.get(position - missing_to(marks, position)) == slots[position]
  }

  if end > 0 { readings_keep_order(slots, end - 1) }
}

proof fn spread_without_gaps(heights: [Int], tally: Tally) {
  require tally.slots == heights.size, tally.missing == 0

  spec marks = gaps.marks_of([], tally)
  claim gaps.is_map([], tally) and spread(heights, marks) == heights.map(height => some(height))
}

proof fn slots_in_range(
  slots: [Int?],
  times: Timeline,
  period: Period,
  start: Int,
  end: Int,
  count: Int,
) {
  require 0 <= start <= end <= slots.size, 0 <= count <= slots.size
  require every position in 0..count {
    (start <= position < end) == period.has(times.micros_of(position))
  }

  decreases count
  claim slots_during(slots[..count], times.start, times.step, period)
    == slots[min(start, count)..min(end, count)]

  if count > 0 { slots_in_range(slots, times, period, start, end, count - 1) }
}

// The matrix's answer, as a height, has that rank among the range's heights.
proof fn answer_is_nth(archive: Archive, search: Search, code: u64) {
  require archive.matrix.model.can_find(search), archive.matrix.model.is_answer(search, code)
  claim is_nth(
    archive.heights()[search.start..search.end],
    search.rank,
    archive.head.height_of(code),
  )
}

spec fn Archive.is_search_for(self, query: Query, search: Search) -> Bool {
  opaque

  claim if result { @matrix.model.can_find(search) }

  @matrix.model.can_find(search)
    and @is_covered(query.period, query.least_coverage)
    and @heights_in(query.period) == @heights()[search.start..search.end]
    and search.rank == rank_of(query.percent, search.end - search.start)
}

// The height at the nearest rank is the percentile.
proof fn answer_is_percentile(archive: Archive, query: Query, search: Search, code: u64) {
  require archive.is_search_for(query, search), archive.matrix.model.is_answer(search, code)
  claim archive.is_answer(query, archive.head.height_of(code))

  answer_is_nth(archive, search, code)
}

// A reading is at or below a height just when its code is at most that far above the lowest.
proof fn heights_compare_as_codes(archive: Archive, start: Int, end: Int, height: Int) {
  require 0 <= start <= end <= archive.matrix.model.count
  decreases end - start

  spec heights = archive.heights()[start..end]
  spec above = archive.matrix.model.count_above(0, start, end, height - archive.head.lowest)
  claim heights.count(each => each > height) == above
  claim heights.count(each => each <= height) == end - start - above
  claim if height < archive.head.lowest { above == end - start }
  claim if height > archive.head.highest { above == 0 }

  if start < end { heights_compare_as_codes(archive, start, end - 1, height) }
}

proof fn built_extremes(heights: [Int], head: Header, levels: wavelet.Model) {
  require head.lowest == (heights.min() else 0), head.highest == (heights.max() else 0)
  require levels.count == heights.size
  require every number, height in heights { levels.code(number) == height - head.lowest }
  claim are_extremes(head, levels)
}
