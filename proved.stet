// The package's promises from end to end, in three parts: the answers that a built record gives,
// what holds for any archive however it was made, and what holds for files.
//
// In each promise, the `claim` lines say what's proved. The lines after them only guide the prover,
// with the lemmas in proofs/proved.stet. From meaning.stet, `taken_in` picks out a period's
// heights, `slots_during` picks out its slots, and `readings_of` leaves out the missing ones.

part proofs/proved

import ./riverheights { Archive, Percent, Period, Query, Step, build, build_with_gaps, open }
import ./riverheights { are_gaps_in, gap_count, readings_of, slots_during, taken_in, times_outside }

// Counts along sorted heights until `percent` of them are passed.
spec fn counted_along(sorted: [Int], percent: Percent) -> Int? {
  sorted.get(max((percent.units * sorted.size).ceil_div(100_000_000), 1) - 1)
}

// The same for a query, unless the real readings are too few of the period's `times`.
spec fn answer_for(query: Query, real: [Int], times: Int) -> Int? {
  if real.size * 100_000_000 < query.least_coverage.units * times { return none }
  counted_along(real.sorted(), query.percent)
}

// Part 1: a record that was built.
//
// Most of these are pairs. One is about the heights that were given to `build`, and the other about
// the slots that were given to `build_with_gaps`.

// A file that was built opens, and everything in it comes back as it was given.
pub proof fn all_comes_back_for_heights(heights: [Int], start: Moment, step: Step, index: Int) {
  spec archive = open(build(heights, start, step))
  claim archive.size() == heights.size and archive.start() == start and archive.step() == step
  claim archive.reading(index) == heights.get(index)
}

pub proof fn all_comes_back_for_slots(slots: [Int?], start: Moment, step: Step, index: Int) {
  spec archive = open(build_with_gaps(slots, start, step))
  claim archive.size() == slots.size and archive.start() == start and archive.step() == step
  claim archive.reading(index) == if 0 <= index < slots.size { slots[index] } else { none }
}

// A percentile is the height that you'd get by sorting the period's real readings and counting
// along.
pub proof fn percentile_is_by_sorting_for_heights(
  heights: [Int],
  start: Moment,
  step: Step,
  period: Period,
  percent: Percent,
) {
  spec archive = open(build(heights, start, step))
  spec taken = taken_in(heights, start, step, period)
  claim archive.percentile(period, percent) == counted_along(taken.sorted(), percent)
  claim archive.median(period) == counted_along(taken.sorted(), 50)

  same_stretch(heights, start, step, period)
  answer_is_counted(archive, taken, Query { period, percent }, archive.percentile(period, percent))
  answer_is_counted(archive, taken, Query { period, percent: 50 }, archive.median(period))
}

pub proof fn percentile_is_by_sorting_for_slots(
  slots: [Int?],
  start: Moment,
  step: Step,
  query: Query,
) {
  spec archive = open(build_with_gaps(slots, start, step))
  spec period = query.period
  spec taken = slots_during(slots, start, step, period)
  spec real = readings_of(taken)
  spec answer = archive.percentile(period, query.percent, query.least_coverage)
  claim answer
    == answer_for(query, real, taken.size + times_outside(slots.size, start, step, period))
  claim archive.median(period) == counted_along(real.sorted(), 50)

  answer_is_counted(archive, real, query, answer)
  answer_is_counted(archive, real, Query { period, percent: 50 }, archive.median(period))
}

// Each query of a batch gets the answer that it would get alone. For heights that's spelled out as
// sorting, and for slots it's `percentile`'s answer, which the promise above covers.
pub proof fn batch_changes_no_answer_for_heights(
  heights: [Int],
  start: Moment,
  step: Step,
  queries: [Query],
) {
  spec archive = open(build(heights, start, step))
  spec answers = archive.percentiles(queries)
  claim every i, query in queries {
    answers[i] == answer_for(
      query,
      taken_in(heights, start, step, query.period),
      taken_in(heights, start, step, query.period).size
        + times_outside(heights.size, start, step, query.period),
    )
  } by {
    same_stretch(heights, start, step, query.period)
    answer_is_counted(archive, taken_in(heights, start, step, query.period), query, answers[i])
  }
}

pub proof fn batch_changes_no_answer_for_slots(
  slots: [Int?],
  start: Moment,
  step: Step,
  queries: [Query],
) {
  spec archive = open(build_with_gaps(slots, start, step))
  spec answers = archive.percentiles(queries)
  claim every i, query in queries {
    answers[i] == archive.percentile(query.period, query.percent, query.least_coverage)
  } by {
    real = readings_of(slots_during(slots, start, step, query.period))
    alone = archive.percentile(query.period, query.percent, query.least_coverage)
    answer_is_counted(archive, real, query, answers[i])
    answer_is_counted(archive, real, query, alone)
  }
}

// A count is of the period's real readings, and a rank is an index among them once they're sorted.
pub proof fn rank_is_by_sorting_for_heights(
  heights: [Int],
  start: Moment,
  step: Step,
  period: Period,
  rank: Int,
) {
  spec archive = open(build(heights, start, step))
  spec taken = taken_in(heights, start, step, period)
  claim archive.count(period) == taken.size
  claim archive.nth_lowest(period, rank) == taken.sorted().get(rank)

  same_stretch(heights, start, step, period)
  if archive.nth_lowest(period, rank) is some(height) { nth_is_sorted(taken, rank, height) }
}

pub proof fn rank_is_by_sorting_for_slots(
  slots: [Int?],
  start: Moment,
  step: Step,
  period: Period,
  rank: Int,
) {
  spec archive = open(build_with_gaps(slots, start, step))
  spec real = readings_of(slots_during(slots, start, step, period))
  claim archive.count(period) == real.size
  claim archive.nth_lowest(period, rank) == real.sorted().get(rank)

  if archive.nth_lowest(period, rank) is some(height) { nth_is_sorted(real, rank, height) }
}

// An exceedance is what you'd get by comparing each of the period's real readings with the height.
pub proof fn exceedance_is_by_comparing_for_heights(
  heights: [Int],
  start: Moment,
  step: Step,
  period: Period,
  height: Int,
) {
  spec answer = open(build(heights, start, step)).exceedance(period, height)
  claim riverheights.is_exceedance(taken_in(heights, start, step, period), height, answer)

  same_stretch(heights, start, step, period)
}

// With a least coverage, it's none if the real readings are too few of the period's times.
pub proof fn exceedance_is_by_comparing_for_slots(
  slots: [Int?],
  start: Moment,
  step: Step,
  period: Period,
  height: Int,
  least_coverage: Percent,
) {
  spec archive = open(build_with_gaps(slots, start, step))
  spec taken = slots_during(slots, start, step, period)
  spec real = readings_of(taken)
  spec times = taken.size + times_outside(slots.size, start, step, period)
  spec answer = archive.exceedance(period, height, least_coverage)
  claim riverheights.is_exceedance(real, height, archive.exceedance(period, height))
  claim if real.size * 100_000_000 < least_coverage.units * times {
    answer is none
  } else {
    riverheights.is_exceedance(real, height, answer)
  }
}

// Whatever is asked, a percentile is a height that was measured in the period.
pub proof fn no_height_is_made_up(slots: [Int?], start: Moment, step: Step, query: Query) {
  spec archive = open(build_with_gaps(slots, start, step))
  spec answer = archive.percentile(query.period, query.percent, query.least_coverage)
  claim answer is none or slots_during(slots, start, step, query.period).has(answer)

  if answer is some(height) {
    reading_has_a_slot(slots_during(slots, start, step, query.period), height)
  }
}

// Each of the three counts is what going through the period's times would give, and the listed gaps
// have just its missing slots.
pub proof fn coverage_and_gaps_agree_with_the_slots(
  slots: [Int?],
  start: Moment,
  step: Step,
  period: Period,
) {
  spec archive = open(build_with_gaps(slots, start, step))
  spec taken = slots_during(slots, start, step, period)
  claim archive.coverage(period).real == readings_of(taken).size
  claim archive.coverage(period).missing == taken.count(slot => slot is none)
  claim archive.coverage(period).outside == times_outside(slots.size, start, step, period)
  claim are_gaps_in(archive.gaps(period), slots, start, step, period)
}

// Part 2: any archive.

// A least coverage can only withhold an answer, and never changes one.
pub proof fn least_coverage_only_withholds(
  archive: Archive,
  period: Period,
  height: Int,
  percent: Percent,
  least_coverage: Percent,
) {
  spec exceedance = archive.exceedance(period, height, least_coverage)
  spec percentile = archive.percentile(period, percent, least_coverage)
  claim exceedance is none or exceedance == archive.exceedance(period, height)
  claim percentile is none or percentile == archive.percentile(period, percent)

  if percentile is some(one) and archive.percentile(period, percent) is some(other) {
    percentile_is_unique(archive.heights_in(period), percent, one, other)
  }
}

// A study that has one least coverage gets both answers for a period, or neither.
pub proof fn exceedance_is_none_when_percentile_is(
  archive: Archive,
  period: Period,
  height: Int,
  percent: Percent,
  least_coverage: Percent,
) {
  claim (archive.exceedance(period, height, least_coverage) is none)
    == (archive.percentile(period, percent, least_coverage) is none)
}

// A percentile that asks for full coverage is never drawn from part of its period.
pub proof fn full_coverage_leaves_nothing_out(archive: Archive, period: Period, percent: Percent) {
  spec coverage = archive.coverage(period)
  claim if archive.percentile(period, percent, 100) is not none {
    coverage.missing == 0 and coverage.outside == 0
  }
}

// If a study that asks for full coverage finds no flood, none can have gone unmeasured.
pub proof fn full_coverage_hides_no_flood(archive: Archive, period: Period, bank: Int) {
  claim if archive.exceedance(period, bank, 100) is some(found) and found.above == 0 {
    archive.outside_in(period) == 0
      and every slot in archive.slots_in(period) { slot is some(height) and height <= bank }
  }

  every_slot_is_counted(archive.slots_in(period), bank)
}

// Raising the height never raises the count above it or the share, nor takes the answer away.
pub proof fn higher_bank_is_never_topped_more(
  archive: Archive,
  period: Period,
  lower: Int,
  higher: Int,
) {
  require lower <= higher

  spec (at_lower, at_higher) =
    (archive.exceedance(period, lower), archive.exceedance(period, higher))
  claim (at_lower is none) == (at_higher is none)
  claim if at_lower is some(low) and at_higher is some(high) {
    high.above <= low.above and high.share_above <= low.share_above
  }
}

// One reading above the bank shows in the share, however long the period is.
pub proof fn no_flood_is_rounded_away(archive: Archive, period: Period, bank: Int, flood: Int) {
  require archive.slots_in(period).has(some(flood)), flood > bank
  claim archive.exceedance(period, bank) is some(found) and found.share_above > 0
}

// A gauge that washes away in a flood doesn't make the river look as if it had gone down.
pub proof fn an_outage_is_not_low_water(archive: Archive, period: Period, bank: Int) {
  require every slot in archive.slots_in(period) {
    if slot is some(height) { height > bank }
  }

  claim if archive.exceedance(period, bank) is some(found) {
    found.at_or_below == 0 and found.share_above == 100
  }
}

// Part 3: files. How large one without gaps can be is a claim on `build` itself.

// Gaps add at most 16 bytes each, and at most 1.033 bits a slot and 104 bytes.
pub proof fn gaps_add_little(slots: [Int?], start: Moment, step: Step) {
  spec added =
    build_with_gaps(slots, start, step).size - build(readings_of(slots), start, step).size
  claim added <= 16 * gap_count(slots)
  claim 8000 * added <= 1033 * slots.size + 8000 * 104
}

// If a file opens, it doesn't once it's cut short anywhere, or has anything added to it.
pub proof fn only_the_whole_file_opens(file: List<u8>, longer: List<u8>) {
  require file.size < longer.size, longer[..file.size] == file
  claim not (open(file) succeeds and open(longer) succeeds)
}
