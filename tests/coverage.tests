// How much of a period was measured, and where its gaps are.

import random
import riverheights { Coverage, Period, Step, build_with_gaps, open }
import ./helpers/answers { coverage_in, gaps_in }
import ./helpers/plain { plain_coverage }
import ./helpers/records { all_dates, eight_readings, five_of_ten_missing, from_march, march }
import ./helpers/records { hourly_with_gaps, leap_days, midnight, random_period, random_slots }
import ./helpers/records { stand_ins, two_years }
import ./helpers/tampering { with_new_checksum }

test "coverage, worked by hand" {
  expect coverage_in(five_of_ten_missing(), march(1, 5)) == (5, 5, 0)
  expect coverage_in(five_of_ten_missing(), march(2, 3)) == (2, 2, 0)
  expect coverage_in(five_of_ten_missing(), march(5, 5)) == (0, 2, 0)
  expect coverage_in(five_of_ten_missing(), march(4, 7)) == (2, 2, 4)
  expect coverage_in(five_of_ten_missing(), march(5, 1)) == (0, 0, 0)
  expect coverage_in(five_of_ten_missing(), leap_days()) == (1, 1, 4)
  expect coverage_in(from_march(stand_ins(), 1us), all_dates()) == (3, 1, 315_537_897_599_999_996)
  expect coverage_in(from_march(List<Int?>.filled(1000, none)), two_years()) == (0, 1000, 462)
  expect coverage_in(from_march([]), two_years()) == (0, 0, 1462)
  expect coverage_in(eight_readings(), march(1, 5)) == (8, 0, 2)
}

test "coverage is what going through the period's times gives" (seed: u32) {
  var rng = random.new(seed)
  slots = random_slots(edit rng)
  archive = open(hourly_with_gaps(slots))
  for _ in 0..10 {
    period = random_period(edit rng, slots.size)
    expect archive.coverage(period) == plain_coverage(slots, period)
  }
}

test "the two halves of any period have its coverage between them" (
  slots: List<Int?>,
  start: Moment,
  step: Step,
  moments: [Moment; 3],
) {
  archive = open(build_with_gaps(slots, start, step))
  cuts = moments.sorted()
  before = archive.coverage(Period { start: cuts[0], end: cuts[1] })
  after = archive.coverage(Period { start: cuts[1], end: cuts[2] })
  expect archive.coverage(Period { start: cuts[0], end: cuts[2] }) == Coverage {
    real: before.real + after.real,
    missing: before.missing + after.missing,
    outside: before.outside + after.outside,
  }
}

test "a period's gaps, worked by hand" {
  expect gaps_in(five_of_ten_missing(), march(1, 5)) == [(1, 2), (5, 1), (8, 2)]
  expect gaps_in(five_of_ten_missing(), march(2, 3)) == [(2, 1), (5, 1)]
  expect gaps_in(five_of_ten_missing(), march(5, 5)) == [(8, 2)]
  expect gaps_in(five_of_ten_missing(), march(4, 7)) == [(8, 2)]
  expect gaps_in(five_of_ten_missing(), leap_days()) == [(1, 1)]
  expect gaps_in(five_of_ten_missing(), march(5, 1)).is_empty()
  expect gaps_in(from_march(List<Int?>.filled(1000, none)), two_years()) == [(0, 1000)]
  expect gaps_in(from_march([]), two_years()).is_empty()
  expect gaps_in(eight_readings(), march(1, 5)).is_empty()
}

test "the gaps have the period's missing slots in order, and no two touch" (seed: u32) {
  var rng = random.new(seed)
  slots = random_slots(edit rng)
  period = random_period(edit rng, slots.size)
  var missing = List<Int>(), listed = List<Int>()
  for hour, slot in slots {
    if slot is none and period.start <= midnight + 1h * hour < period.end { missing.push(hour) }
  }

  for gap in open(hourly_with_gaps(slots)).gaps(period) {
    expect gap.slots > 0 and listed.last() != gap.position - 1
    for position in gap.position..gap.position + gap.slots { listed.push(position) }
  }

  expect listed == missing
}

// Going through its slots would never end.
test "the gaps of a record of 2^55 slots are listed at once" {
  var file = from_march([5, none, none, 5], 1us)
  file.store_le64(8, 1 << 55)   // The slots
  file.store_le64(48, 1 << 54)  // Those that are missing
  file.store_le64(64, 1 << 53)  // The readings before the only gap
  file.store_le64(72, 1 << 54)  // The slots in it
  expect gaps_in(with_new_checksum(file), all_dates()) == [(1 << 53, 1 << 54)]
}
