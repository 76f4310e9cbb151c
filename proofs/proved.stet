// The lemmas that lead from each function's own claims to the promises in proved.stet.

part of proved

proof fn same_stretch(heights: [Int], start: Moment, step: Step, period: Period) {
  spec archive = open(build(heights, start, step))
  spec taken = taken_in(heights, start, step, period)
  claim archive.heights_in(period) == taken and archive.slots_in(period).size == taken.size

  all_are_real(heights, archive.slots(), start, step, period)
}

proof fn all_are_real(heights: [Int], slots: [Int?], start: Moment, step: Step, period: Period) {
  require slots.size == heights.size, every i, height in heights { slots[i] == some(height) }
  decreases heights.size

  spec taken = slots_during(slots, start, step, period)
  claim readings_of(taken) == taken_in(heights, start, step, period)
  claim readings_of(taken).size == taken.size

  last = heights.size - 1
  if last >= 0 {
    all_are_real(heights[..last], slots[..last], start, step, period)
  }
}

proof fn reading_has_a_slot(slots: [Int?], height: Int) {
  require readings_of(slots).has(height)
  claim slots.has(some(height))
}

proof fn every_slot_is_counted(slots: [Int?], bank: Int) {
  decreases slots.size
  claim if readings_of(slots).count(height => height <= bank) >= slots.size {
    every slot in slots { slot is some(height) and height <= bank }
  }

  if slots.size > 0 { every_slot_is_counted(slots[..slots.size - 1], bank) }
}

proof fn percentile_is_unique(heights: [Int], percent: Percent, one: Int, other: Int) {
  require riverheights.is_percentile(heights, percent, one)
  require riverheights.is_percentile(heights, percent, other)
  claim one == other
}

proof fn answer_is_counted(archive: Archive, real: [Int], query: Query, answer: Int?) {
  require archive.is_answer(query, answer), archive.heights_in(query.period) == real
  claim answer == answer_for(
    query,
    real,
    archive.slots_in(query.period).size + archive.outside_in(query.period),
  )

  if answer is some(height) { percentile_is_counted(real, query.percent, height) }
}

proof fn percentile_is_counted(heights: [Int], percent: Percent, height: Int) {
  require riverheights.is_percentile(heights, percent, height)
  claim counted_along(heights.sorted(), percent) == height

  nth_is_sorted(heights, max((percent.units * heights.size).ceil_div(100_000_000), 1) - 1, height)
}

proof fn nth_is_sorted(heights: [Int], rank: Int, height: Int) {
  require riverheights.is_nth(heights, rank, height)
  claim 0 <= rank < heights.size and heights.sorted()[rank] == height

  sorted = heights.sorted()
  counts_in_sorted(sorted, rank, height)
}

proof fn counts_in_sorted(sorted: [Int], rank: Int, height: Int) {
  require 0 <= rank < sorted.size
  require every i in 0..rank + 1 { sorted[i] <= sorted[rank] }
  require every i in rank..sorted.size { sorted[rank] <= sorted[i] }
  claim if sorted[rank] < height { sorted.count(each => each < height) > rank }
  claim if sorted[rank] > height { sorted.count(each => each <= height) <= rank }
}
