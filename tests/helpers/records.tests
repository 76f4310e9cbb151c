// The records and periods that the tests share.

import random
import riverheights { Archive, Period, Step, build, build_with_gaps }
import time

pub fn slots_in(archive: Archive) -> List<Int?> {
  List.filled_by(archive.size(), i => archive.reading(i))
}

pub fn as_slots(heights: [Int]) -> List<Int?> { heights.map(height => some(height)) }

// Hourly records, and periods that are given in minutes from their start.

pub const midnight = Moment.from_seconds(1_700_006_400)

pub type Minute = Int where -120 <= it <= 1200

pub fn hourly(heights: [Int]) -> List<u8> { build(heights, midnight, 1h) }

pub fn hourly_with_gaps(slots: [Int?]) -> List<u8> { build_with_gaps(slots, midnight, 1h) }

pub fn minutes(start: Int, end: Int) -> Period {
  Period { start: midnight + 1m * start, end: midnight + 1m * end }
}

// These fill more than one block on each level.
pub fn sample_heights() -> List<Int> { List.filled_by(600, i => i * i % 7 - 2) }

// Slots that are real or missing in runs of a random length, at a random width.
pub fn random_slots(edit rng: random.Rng) -> List<Int?> {
  (run, shift) = (1 << rng.below(10), rng.below(64))
  var slots = List<Int?>(), is_missing = rng.chance(0.5)
  for _ in 0..rng.below(1500) {
    if rng.below(run) == 0 { is_missing = not is_missing }
    slots.push(if is_missing { none } else { Int.wrap(rng.next()) >> shift })
  }

  slots
}

pub fn random_period(edit rng: random.Rng, hours: Size) -> Period {
  start = rng.between(-300, 60 * hours + 100)
  minutes(start, rng.between(start - 100, 60 * hours + 300))
}

// Records that start on 1 March 2024, and periods of whole days.

pub fn from_march(slots: [Int?], step: Step = 12h) -> List<u8> {
  build_with_gaps(slots, date(2024, 3, 1).start_of_day(), step)
}

// Two slots a day, from 1 to 5 March.
pub fn five_of_ten_missing() -> List<u8> {
  from_march([412, none, none, 1210, 980, none, 561, 498, none, none])
}

// Two readings a day, from 1 to 4 March.
pub fn eight_readings() -> List<u8> {
  build([412, 430, 655, 1210, 980, 702, 561, 498], date(2024, 3, 1).start_of_day(), 12h)
}

// Heights that other formats use to mean "missing", around a slot that really is.
pub fn stand_ins() -> List<Int?> { [-9999, none, Int.min_value(), Int.max_value()] }

pub fn date(year: Int, month: Int, day: Int) -> time.Date {
  time.Date.of(year, month, day) else panic("the tests' dates are real")
}

pub fn march(first: Int, last: Int) -> Period {
  Period.days(date(2024, 3, first), date(2024, 3, last))
}

pub fn leap_days() -> Period { Period.days(date(2024, 2, 28), date(2024, 3, 1)) }

pub fn two_years() -> Period { Period.days(date(2024, 1, 1), date(2025, 12, 31)) }

pub fn all_dates() -> Period { Period.days(date(1, 1, 1), date(9999, 12, 31)) }
