// The package's promises from end to end, in terms of the heights that were given to `build`. These
// use only the public interface. `taken_in`, in meaning.stet, picks out a period's heights.

import ./riverheights { Percent, Period, Query, Step, build, open, taken_in }

// Counts along sorted heights until `percent` of them are passed.
spec fn counted_along(sorted: [Int], percent: Percent) -> Int? {
  sorted.get(max((percent.units * sorted.size).ceil_div(100_000_000), 1) - 1)
}

// A file that was built opens, and every reading comes back as it was given.
pub proof fn readings_come_back(heights: [Int], start: Moment, step: Step, index: Int) {
  spec archive = open(build(heights, start, step))
  claim archive.size() == heights.size and archive.start() == start and archive.step() == step
  claim archive.reading(index) == heights.get(index)
}

// A percentile is the height that you'd get by sorting the stretch and counting along it.
pub proof fn percentile_is_by_sorting(
  heights: [Int],
  start: Moment,
  step: Step,
  period: Period,
  percent: Percent,
) {
  spec archive = open(build(heights, start, step))
  spec taken = taken_in(heights, start, step, period)
  claim archive.percentile(period, percent) == counted_along(taken.sorted(), percent)
  claim archive.median(period) == counted_along(taken.sorted(), 50)

  same_stretch(heights, start, step, period)
  answer_is_counted(archive, taken, period, percent, archive.percentile(period, percent))
  answer_is_counted(archive, taken, period, 50, archive.median(period))
}

// So is each of those that are asked for together.
pub proof fn percentiles_are_by_sorting(
  heights: [Int],
  start: Moment,
  step: Step,
  queries: [Query],
) {
  spec archive = open(build(heights, start, step))
  spec answers = archive.percentiles(queries)
  claim every i, query in queries {
    answers[i]
      == counted_along(taken_in(heights, start, step, query.period).sorted(), query.percent)
  } by {
    answer_is_counted(
      archive,
      taken_in(heights, start, step, query.period),
      query.period,
      query.percent,
      answers[i],
    )
  }
}

pub proof fn ranks_are_by_sorting(
  heights: [Int],
  start: Moment,
  step: Step,
  period: Period,
  rank: Int,
) {
  spec archive = open(build(heights, start, step))
  spec taken = taken_in(heights, start, step, period)
  claim archive.count(period) == taken.size
  claim archive.nth_lowest(period, rank) == taken.sorted().get(rank)

  same_stretch(heights, start, step, period)
  if archive.nth_lowest(period, rank) is some(height) { nth_is_sorted(taken, rank, height) }
}

// If a file opens, it doesn't once it's cut short anywhere, or has anything added to it.
pub proof fn only_the_whole_file_opens(file: List<u8>, longer: List<u8>) {
  require file.size < longer.size, longer[..file.size] == file
  claim not (open(file) succeeds and open(longer) succeeds)
}

proof fn same_stretch(heights: [Int], start: Moment, step: Step, period: Period) {
  spec archive = open(build(heights, start, step))
  claim archive.heights_in(period) == taken_in(heights, start, step, period)

  prove archive.heights() == heights
}

proof fn answer_is_counted(
  archive: riverheights.Archive,
  taken: [Int],
  period: Period,
  percent: Percent,
  answer: Int?,
) {
  require archive.is_answer(period, percent, answer), archive.heights_in(period) == taken
  claim answer == counted_along(taken.sorted(), percent)

  if answer is some(height) {
    nth_is_sorted(taken, max((percent.units * taken.size).ceil_div(100_000_000), 1) - 1, height)
  }
}

proof fn nth_is_sorted(heights: [Int], rank: Int, height: Int) {
  require riverheights.is_nth(heights, rank, height)
  claim 0 <= rank < heights.size and heights.sorted()[rank] == height

  sorted = heights.sorted()
  counts_in_sorted(sorted, rank, height)
}

proof fn counts_in_sorted(sorted: [Int], rank: Int, height: Int) {
  require 0 <= rank < sorted.size
  require every i in 0..rank + 1 { sorted[i] <= sorted[rank] }
  require every i in rank..sorted.size { sorted[rank] <= sorted[i] }
  claim if sorted[rank] < height { sorted.count(each => each < height) > rank }
  claim if sorted[rank] > height { sorted.count(each => each <= height) <= rank }

  count_join(sorted[..rank], sorted[rank..], each => each <= height)
}
