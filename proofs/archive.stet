// Why the matrix's answers about codes and indexes are the archive's about heights and dates.

part of riverheights

// A period's readings are those of one range of indexes.
proof fn stretch_is_range(archive: Archive, period: Period, start: Int, end: Int) {
  require 0 <= start <= end <= archive.size()
  require every index in 0..archive.size() {
    (start <= index < end) == period.has(archive.head.timeline.micros_of(index))
  }

  claim archive.heights_in(period) == archive.heights()[start..end]

  taken_in_range(archive.heights(), archive.head.timeline, period, start, end, archive.size())
}

proof fn taken_in_range(
  heights: [Int],
  times: Timeline,
  period: Period,
  start: Int,
  end: Int,
  count: Int,
) {
  require 0 <= start <= end <= heights.size, 0 <= count <= heights.size
  require every index in 0..count { (start <= index < end) == period.has(times.micros_of(index)) }
  decreases count
  claim taken_in(heights[..count], times.start, times.step, period)
    == heights[min(start, count)..min(end, count)]

  if count > 0 {
    taken_in_range(heights, times, period, start, end, count - 1)
  }
}

// The matrix's answer, as a height, has that rank among the range's heights.
proof fn answer_is_nth(archive: Archive, search: Search, code: u64) {
  require archive.matrix.model.can_find(search), archive.matrix.model.is_answer(search, code)
  claim is_nth(
    archive.heights()[search.start..search.end],
    search.rank,
    archive.head.height_of(code),
  )
}

spec fn Archive.is_search_for(self, period: Period, percent: Percent, search: Search) -> Bool {
  opaque

  claim if result { @matrix.model.can_find(search) }

  @matrix.model.can_find(search)
    and @heights_in(period) == @heights()[search.start..search.end]
    and search.rank == rank_of(percent, search.end - search.start)
}

// The height at the nearest rank is the percentile.
proof fn answer_is_percentile(
  archive: Archive,
  period: Period,
  percent: Percent,
  search: Search,
  code: u64,
) {
  require archive.is_search_for(period, percent, search),
    archive.matrix.model.is_answer(search, code)
  claim archive.is_answer(period, percent, archive.head.height_of(code))

  answer_is_nth(archive, search, code)
}

proof fn built_extremes(heights: [Int], head: Header, levels: wavelet.Model) {
  require head.lowest == (heights.min() else 0), head.highest == (heights.max() else 0)
  require levels.count == heights.size
  require every index, height in heights { levels.code(index) == height - head.lowest }
  claim are_extremes(head, levels)
}
