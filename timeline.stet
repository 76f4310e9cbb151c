// Turns dates into positions in a series of evenly spaced slots. A slot's position counts from 0,
// whether or not any slots are missing.

must not panic

import time

// The time from `start` up to but not including `end`. It's empty unless `end` is the later.
pub data Period { start: Moment, end: Moment }

pub spec fn Period.has(self, micros: Int) -> Bool { @start.micros() <= micros < @end.micros() }

spec fn day_of(moment: Moment) -> Int { moment.micros().floor_div(86_400_000_000) }

// The years 0 to 9999, as days since 1970.
spec fn is_on_a_date(moment: Moment) -> Bool { -719_528 <= day_of(moment) <= 2_932_896 }

// Whole days in UTC, including both `first` and `last`.
pub fn Period.days(first: time.Date, last: time.Date) -> Period {
  // It has exactly the moments that fall on those days.
  claim every moment: Moment {
    result.has(moment.micros()) == (is_on_a_date(moment) and first <= time.date(moment) <= last)
  }

  Period { start: first.start_of_day(), end: last.start_of_day() + 24h }
}

pub type Step = Duration where it > 0s

// There are `count` slots. The first is at `start`, and the rest follow `step` apart.
pub data Timeline { start: Moment, step: Step, count: Size }

pub spec fn Timeline.micros_of(self, position: Int) -> Int {
  @start.micros() + position * @step.micros()
}

// Counts the period's times that are `from..to` steps after the start, one at a time.
spec fn Timeline.times_among(self, period: Period, from: Int, to: Int) -> Int {
  decreases to - from

  if to <= from { return 0 }
  @times_among(period, from, to - 1) + Int(period.has(@micros_of(to - 1)))
}

// No two Moments are this many microseconds apart.
const max_steps = 1 << 61

// The period's times that are a whole number of steps from the start, and aren't slots.
pub spec fn Timeline.outside_in(self, period: Period) -> Int {
  opaque
  @times_among(period, -max_steps, 0) + @times_among(period, @count, max_steps)
}

// Returns the slots that are in the period, as the two ends of a range of positions.
pub fn Timeline.slot_range(self, period: Period) -> (Size, Size) {
  claim result.0 <= result.1 <= @count
  claim every position in 0..@count {
    (result.0 <= position < result.1) == period.has(@micros_of(position))
  }

  first = @count_before(period.start)
  (first, max(first, @count_before(period.end)))
}

fn Timeline.count_before(self, moment: Moment) -> Size {
  claim result <= @count
  claim every position in 0..@count {
    (position < result) == (@micros_of(position) < moment.micros())
  }

  elapsed = moment.micros() - @start.micros()
  if elapsed <= 0 { 0 } else { min(elapsed.ceil_div(@step.micros()), @count) }
}

// How many times in the period are a whole number of steps from the start, in either direction.
// Some of them may be slots.
pub fn Timeline.times_in(self, period: Period) -> Int {
  spec slots = @slot_range(period).1 - @slot_range(period).0
  claim result == slots + @outside_in(period) and slots <= result <= 1 << 62

  (first, last) = (@steps_to(period.start), @steps_to(period.end))
  proof times_are_a_range(self, period, first, last, -max_steps, 0)
  proof times_are_a_range(self, period, first, last, @count, max_steps)
  max(last - first, 0)
}

proof fn times_are_a_range(
  times: Timeline,
  period: Period,
  first: Int,
  last: Int,
  from: Int,
  to: Int,
) {
  require times.micros_of(first - 1) < period.start.micros() <= times.micros_of(first)
  require times.micros_of(last - 1) < period.end.micros() <= times.micros_of(last)
  decreases to - from
  claim times.times_among(period, from, to) == max(min(last, to) - max(first, from), 0)

  if from < to { times_are_a_range(times, period, first, last, from, to - 1) }
}

// The steps from the start to the first such time that isn't before this moment.
fn Timeline.steps_to(self, moment: Moment) -> Int {
  claim @micros_of(result - 1) < moment.micros() <= @micros_of(result)
  claim -max_steps < result < max_steps

  (moment.micros() - @start.micros()).ceil_div(@step.micros())
}

// Returns the position of the slot that's at exactly this moment, if there is one.
pub fn Timeline.position_at(self, moment: Moment) -> Size? {
  claim if result is some(position) {
    position < @count and @micros_of(position) == moment.micros()
  }

  claim if result is none {
    every position in 0..@count { @micros_of(position) != moment.micros() }
  }

  position = @count_before(moment)
  if position < @count and @time_of(position) == moment { position } else { none }
}

// Returns none if there's no such slot, or if it's later than any Moment.
pub fn Timeline.time_of(self, position: Int) -> Moment? {
  claim if result is some(moment) {
    0 <= position < @count and moment.micros() == @micros_of(position)
  }

  claim if 0 <= position < @count and @micros_of(position) <= 1 << 59 { result is not none }

  if not (0 <= position < @count) { return none }
  elapsed = try position.checked_mul(@step.micros())
  Moment.checked_from_micros(try elapsed.checked_add(@start.micros()))
}
