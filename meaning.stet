// The words that the claims in riverheights.stet use: what a file holds, and what the right answer
// to a query is. None of this is compiled.

part of riverheights

// The readings, in the order that they were taken.
pub spec fn Archive.heights(self) -> List<Int> {
  opaque

  claim result.size == @head.timeline.count
  claim every index, height in result { height == @head.lowest + @matrix.model.code(index) }

  range_list(0, @head.timeline.count).map(index => @head.lowest + @matrix.model.code(index))
}

// When a reading was taken, in microseconds since 1970.
pub spec fn Archive.micros_of(self, index: Int) -> Int { @head.timeline.micros_of(index) }

pub spec fn Archive.heights_in(self, period: Period) -> List<Int> {
  taken_in(@heights(), @start(), @step(), period)
}

// Goes through a series, and keeps the heights that were taken in the period.
pub spec fn taken_in(heights: [Int], start: Moment, step: Step, period: Period) -> List<Int> {
  claim result.size <= heights.size and every height in result { heights.has(height) }

  if heights.is_empty() { return [] }
  last = heights.size - 1
  earlier = taken_in(heights[..last], start, step, period)
  if period.has(start.micros() + last * step.micros()) {
    earlier + [heights[last]]
  } else {
    earlier
  }
}

// Whether `height` would be at index `rank` if these were sorted.
pub spec fn is_nth(heights: [Int], rank: Int, height: Int) -> Bool {
  heights.count(each => each < height) <= rank < heights.count(each => each <= height)
}

// Whether `height` is the lowest of these that has at least `percent` of them at or below it.
pub spec fn is_percentile(heights: [Int], percent: Percent, height: Int) -> Bool {
  (lower, needed) = (heights.count(each => each < height), percent.units * heights.size)
  heights.has(height)
    and heights.count(each => each <= height) * 100_000_000 >= needed
    and (lower == 0 or lower * 100_000_000 < needed)
}

// Only a period without readings has no percentile.
pub spec fn Archive.is_answer(self, period: Period, percent: Percent, answer: Int?) -> Bool {
  opaque
  heights = @heights_in(period)
  if answer is some(height) { is_percentile(heights, percent, height) } else { heights.size == 0 }
}

spec fn header_for(heights: [Int], start: Moment, step: Step) -> Header {
  timeline = Timeline { start, step, count: heights.size }
  Header {
    timeline,
    lowest: heights.min() else 0,
    highest: heights.max() else 0,
    missing: 0,
    gap_count: 0,
  }
}

// Whether these bytes are a whole and consistent file that has this header.
spec fn is_file(file: [u8], head: Header) -> Bool {
  end = file.size - checksum.size
  head.begins(file)
    and file.size <= 1 << 48
    and end == header.size + head.width() * bitvector.vector_size(head.timeline.count)
    and file.load_le64(end) == checksum.of(file[..end])
    and levels_in(file, head).is_valid()
    and are_extremes(head, levels_in(file, head))
}

spec fn levels_in(file: [u8], head: Header) -> wavelet.Model {
  wavelet.model_of(file, header.size, head.timeline.count, head.width())
}

// Whether the header has the lowest height that the levels hold, and the highest.
spec fn are_extremes(head: Header, levels: wavelet.Model) -> Bool {
  range = head.highest - head.lowest
  if levels.count == 0 { return head.lowest == 0 and head.highest == 0 }
  (every index in 0..levels.count { levels.code(index) <= range })
    and (any index in 0..levels.count { levels.code(index) == 0 })
    and (any index in 0..levels.count { levels.code(index) == range })
}
