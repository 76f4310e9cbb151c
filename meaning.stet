// The words that the claims in riverheights.stet use: what a file holds, and what the right answer
// to a query is. None of this is compiled.

part of riverheights

// The slots in time order, each with its height or none.
pub spec fn Archive.slots(self) -> List<Int?> { spread(@heights(), @map.marks()) }

// The real readings, in the order that they were taken.
pub spec fn Archive.heights(self) -> List<Int> { heights_of(@head, @matrix.model) }

spec fn heights_of(head: Header, levels: wavelet.Model) -> List<Int> {
  opaque

  claim result.size == max(levels.count, 0)
  claim every number, height in result { height == head.lowest + levels.code(number) }

  range_list(0, max(levels.count, 0)).map(number => head.lowest + levels.code(number))
}

// Deals heights out in order, to the slots that aren't marked as missing.
spec fn spread(heights: [Int], marks: [Bool]) -> List<Int?> {
  opaque

  claim result.size == marks.size
  claim every position, slot in result {
    slot == if marks[position] { none } else { heights.get(position - missing_to(marks, position)) }
  }

  range_list(0, marks.size).map(position => {
    if marks[position] { none } else { heights.get(position - missing_to(marks, position)) }
  })
}

// A slot's time, in microseconds since 1970.
pub spec fn Archive.micros_of(self, index: Int) -> Int { @head.timeline.micros_of(index) }

pub spec fn Archive.slots_in(self, period: Period) -> List<Int?> {
  slots_during(@slots(), @start(), @step(), period)
}

pub spec fn Archive.heights_in(self, period: Period) -> List<Int> { readings_of(@slots_in(period)) }

pub spec fn Archive.outside_in(self, period: Period) -> Int {
  times_outside(@size(), @start(), @step(), period)
}

// The period's times that are a whole number of steps from the start, and aren't among the slots.
pub spec fn times_outside(count: Size, start: Moment, step: Step, period: Period) -> Int {
  Timeline { start, step, count }.outside_in(period)
}

pub spec fn readings_of(slots: [Int?]) -> List<Int> { slots.filter_map(slot => slot) }

// Goes through a series, and keeps the heights that were taken in the period.
pub spec fn taken_in(heights: [Int], start: Moment, step: Step, period: Period) -> List<Int> {
  claim result.size <= heights.size and every height in result { heights.has(height) }

  if heights.is_empty() { return [] }
  last = heights.size - 1
  earlier = taken_in(heights[..last], start, step, period)
  if period.has(start.micros() + last * step.micros()) {
    earlier + [heights[last]]
  } else {
    earlier
  }
}

// The same for slots.
pub spec fn slots_during(slots: [Int?], start: Moment, step: Step, period: Period) -> List<Int?> {
  claim result.size <= slots.size and every slot in result { slots.has(slot) }

  if slots.is_empty() { return [] }
  last = slots.size - 1
  earlier = slots_during(slots[..last], start, step, period)
  if period.has(start.micros() + last * step.micros()) { earlier + [slots[last]] } else { earlier }
}

// Whether these gaps are in order, no two touch, and they have just the period's missing slots.
pub spec fn are_gaps_in(
  listed: [Gap],
  slots: [Int?],
  start: Moment,
  step: Step,
  period: Period,
) -> Bool {
  gaps.are_apart(listed, 0, slots.size) and every position, slot in slots {
    gaps.is_in_gaps(listed, position)
      == (slot is none and period.has(start.micros() + position * step.micros()))
  }
}

// Whether `height` would be at index `rank` if these were sorted.
pub spec fn is_nth(heights: [Int], rank: Int, height: Int) -> Bool {
  heights.count(each => each < height) <= rank < heights.count(each => each <= height)
}

// Whether `height` is the lowest of these that has at least `percent` of them at or below it.
pub spec fn is_percentile(heights: [Int], percent: Percent, height: Int) -> Bool {
  (lower, needed) = (heights.count(each => each < height), percent.units * heights.size)
  heights.has(height)
    and heights.count(each => each <= height) * 100_000_000 >= needed
    and (lower == 0 or lower * 100_000_000 < needed)
}

// Whether this counts the heights on each side of `height`, with the least share that covers those
// above it. Only if there are no heights is there no answer.
pub spec fn is_exceedance(heights: [Int], height: Int, answer: Exceedance?) -> Bool {
  found = answer else return heights.size == 0
  share = found.share_above.units
  heights.size > 0
    and found.above == heights.count(each => each > height)
    and found.at_or_below == heights.count(each => each <= height)
    and (share - 1) * heights.size < found.above * 100_000_000 <= share * heights.size
}

// Whether the period's real readings are at least this percent of its slots and outside times.
pub spec fn Archive.is_covered(self, period: Period, least: Percent) -> Bool {
  @heights_in(period).size * 100_000_000
    >= least.units * (@slots_in(period).size + @outside_in(period))
}

// Only a period without readings, or with too few for the least coverage, has no percentile.
pub spec fn Archive.is_answer(self, query: Query, answer: Int?) -> Bool {
  opaque
  (heights, is_covered) =
    (@heights_in(query.period), @is_covered(query.period, query.least_coverage))
  if answer is some(height) {
    is_covered and is_percentile(heights, query.percent, height)
  } else {
    heights.size == 0 or not is_covered
  }
}

spec fn header_for(heights: [Int], start: Moment, step: Step, tally: Tally) -> Header {
  Header {
    timeline: Timeline { start, step, count: tally.slots },
    lowest: heights.min() else 0,
    highest: heights.max() else 0,
    tally,
  }
}

// How many whole runs of missing slots there are.
pub spec fn gap_count(slots: [Int?]) -> Int { gaps.gaps_to(gaps.marks_for(slots), slots.size) }

spec fn tally_for(slots: [Int?]) -> Tally {
  marks = gaps.marks_for(slots)
  Tally { slots: slots.size, missing: missing_to(marks, slots.size), gaps: gap_count(slots) }
}

// Whether these bytes are a whole and consistent file that has this header.
spec fn is_file(file: [u8], head: Header) -> Bool {
  opaque
  end = file.size - checksum.size
  head.begins(file)
    and file.size <= 1 << 48
    and end
      == levels_end(head) + min(16 * head.tally.gaps, bitvector.vector_size(head.timeline.count))
    and file.load_le64(end) == checksum.of(file[..end])
    and levels_in(file, head).is_valid()
    and are_extremes(head, levels_in(file, head))
    and gaps.is_map(map_in(file, head), head.tally)
}

spec fn levels_end(head: Header) -> Int {
  header.size + head.width() * bitvector.vector_size(head.tally.real())
}

spec fn map_in(file: [u8], head: Header) -> List<u8> {
  end = file.size - checksum.size
  if 0 <= levels_end(head) <= end { file[levels_end(head)..end] } else { [] }
}

// The slots that a file holds.
spec fn slots_of(file: [u8], head: Header) -> List<Int?> {
  opaque
  spread(heights_of(head, levels_in(file, head)), gaps.marks_of(map_in(file, head), head.tally))
}

spec fn levels_in(file: [u8], head: Header) -> wavelet.Model {
  wavelet.model_of(file, header.size, head.tally.real(), head.width())
}

// Whether the header has the lowest height that the levels hold, and the highest.
spec fn are_extremes(head: Header, levels: wavelet.Model) -> Bool {
  range = head.highest - head.lowest
  if levels.count == 0 { return head.lowest == 0 and head.highest == 0 }
  (every number in 0..levels.count { levels.code(number) <= range })
    and (any number in 0..levels.count { levels.code(number) == 0 })
    and (any number in 0..levels.count { levels.code(number) == range })
}
