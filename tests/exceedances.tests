// How often the river was above a height. least_coverage.tests has when that's withheld.

import random
import riverheights { Period, open }
import ./helpers/answers { exceedance_in }
import ./helpers/plain { plain_exceedance, sorted_readings }
import ./helpers/records { Minute, date, eight_readings, five_of_ten_missing, from_march, march }
import ./helpers/records { hourly_with_gaps, minutes, random_period, random_slots, two_years }

test "how often the river was above a height, worked by hand" {
  file = eight_readings()
  expect exceedance_in(file, march(1, 4), each(600, 654)) == (4, 4, 50)
  expect exceedance_in(file, march(1, 4), 655) == (3, 5, 37.5)
  expect exceedance_in(file, march(2, 2), 655) == (1, 1, 50)
  expect exceedance_in(file, march(2, 2), 500) == (2, 0, 100)
  expect exceedance_in(file, march(1, 3), 980) == (1, 5, 16.666667)
  expect exceedance_in(file, march(1, 3), 702) == (2, 4, 33.333334)
}

test "an exceedance's height may be at the record's extremes, or beyond them" {
  file = eight_readings()
  expect exceedance_in(file, march(1, 4), 412) == (7, 1, 87.5)
  expect exceedance_in(file, march(1, 4), 1209) == (1, 7, 12.5)
  expect exceedance_in(file, march(1, 4), each(411, Int.min_value())) == (8, 0, 100)
  expect exceedance_in(file, march(1, 4), each(1210, 1436, Int.max_value())) == (0, 8, 0)
}

test "an exceedance covers only the part of its period that's inside the record" {
  expect exceedance_in(eight_readings(), march(4, 7), 500) == (1, 1, 50)
  expect exceedance_in(eight_readings(), each(march(5, 7), march(4, 1), march(2, 1)), 500) is none
  expect exceedance_in(from_march([]), march(1, 4), 500) is none
}

test "exceedances of the widest range of heights" {
  file = from_march([Int.min_value(), -9999, Int.max_value()], 1h)
  expect exceedance_in(file, march(1, 1), each(Int.min_value(), -10_000)) == (2, 1, 66.666667)
  expect exceedance_in(file, march(1, 1), each(-9999, Int.max_value() - 1)) == (1, 2, 33.333334)
  expect exceedance_in(file, march(1, 1), Int.max_value()) == (0, 3, 0)
}

test "exceedances of a level river" {
  file = from_march(List<Int?>.filled(1000, 700), 1h)
  year = Period.days(date(2024, 1, 1), date(2024, 12, 31))
  expect exceedance_in(file, year, 699) == (1000, 0, 100)
  expect exceedance_in(file, year, 700) == (0, 1000, 0)
}

test "a missing slot is neither above a height nor at or below it" {
  expect exceedance_in(five_of_ten_missing(), march(1, 5), 600) == (2, 3, 40)
  expect exceedance_in(five_of_ten_missing(), march(2, 3), 600) == (2, 0, 100)
  expect exceedance_in(five_of_ten_missing(), march(1, 5), Int.min_value()) == (5, 0, 100)
  expect exceedance_in(five_of_ten_missing(), march(1, 5), Int.max_value()) == (0, 5, 0)
  expect exceedance_in(five_of_ten_missing(), march(5, 5), 600) is none
  expect exceedance_in(from_march(List<Int?>.filled(1000, none)), two_years(), each(-1, 0)) is none
}

test "an exceedance is what comparing each real reading gives" (
  slots: List<Int?>,
  start: Minute,
  end: Minute,
  height: Int,
) {
  archive = open(hourly_with_gaps(slots))
  for period in [minutes(start, end), minutes(end, start), minutes(start, 1_000_000)] {
    expect archive.exceedance(period, height)
      == plain_exceedance(sorted_readings(slots, period), height)
  }
}

test "an exceedance is what comparing gives in several blocks, at and beside a reading" (
  seed: u32,
) {
  var rng = random.new(seed)
  slots = random_slots(edit rng)
  archive = open(hourly_with_gaps(slots))
  for _ in 0..10 {
    period = random_period(edit rng, slots.size)
    readings = sorted_readings(slots, period)
    near = rng.choice(readings) else 0
    for height in [near -% 1, near, near +% 1] {
      expect archive.exceedance(period, height) == plain_exceedance(readings, height)
    }
  }
}
