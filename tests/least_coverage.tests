// A percentile or an exceedance is withheld if too little of its period was measured.

import random
import riverheights { Coverage, Exceedance, Percent, Period, Query, open }
import ./helpers/answers { exceedance_in }
import ./helpers/plain { plain_coverage, plain_exceedance, plain_percentile, sorted_readings }
import ./helpers/records { all_dates, eight_readings, five_of_ten_missing, from_march, march }
import ./helpers/records { hourly_with_gaps, leap_days, random_period, random_slots, stand_ins }

test "a percentile's least coverage is compared exactly, and each query has its own" {
  archive = open(five_of_ten_missing())
  queries = [
    Query { period: march(1, 5), percent: 50, least_coverage: 50 },
    Query { period: march(1, 5), percent: 50, least_coverage: 50.000001 },
    Query { period: leap_days(), percent: 50 },
    Query { period: leap_days(), percent: 50, least_coverage: 16.666666 },
    Query { period: leap_days(), percent: 50, least_coverage: 16.666667 },
  ]

  expected: List<Int?> = [561, none, 412, 412, none]
  expect archive.percentiles(queries) == expected
  expect archive.percentile(leap_days(), 50) == 412
  for i, query in queries {
    expect archive.percentile(query.period, 50, query.least_coverage) == expected[i]
  }
}

test "a percentile's least coverage works on the widest period, and on a record without gaps" {
  archive = open(from_march(stand_ins(), 1us))
  expect archive.percentile(all_dates(), 50, least_coverage: 0.000001) is none
  expect archive.percentile(all_dates(), 50, least_coverage: 100) is none
  whole = open(eight_readings())
  expect whole.percentile(march(1, 4), 50, least_coverage: 100) == 561
  expect whole.percentile(march(1, 5), 50, least_coverage: 80) == 561
  expect whole.percentile(march(1, 5), 50, least_coverage: 80.000001) is none
}

fn washed_away() -> List<u8> { from_march([412, none, none, none, none, none, none, none]) }

test "a gauge that washed away has no exceedance for a study that needs more readings" {
  file = washed_away()
  expect exceedance_in(file, march(1, 4), 980, least_coverage: each(90, 12.500001)) is none
  expect exceedance_in(file, march(1, 4), 980, least_coverage: each(12.5, 0)) == (0, 1, 0)
  expect open(file).exceedance(march(1, 4), 980)
    == Exceedance { above: 0, at_or_below: 1, share_above: 0 }
  expect exceedance_in(file, march(1, 1), 980, least_coverage: 50) == (0, 1, 0)
  expect exceedance_in(file, march(1, 1), 980, least_coverage: 50.000001) is none
}

test "a least coverage applies to a height beyond the record's extremes" {
  (file, period) = (washed_away(), march(1, 4))
  expect exceedance_in(file, period, Int.min_value(), least_coverage: 90) is none
  expect exceedance_in(file, period, Int.max_value(), least_coverage: 90) is none
  expect exceedance_in(file, period, Int.min_value(), least_coverage: 12.5) == (1, 0, 100)
  expect exceedance_in(file, period, Int.max_value(), least_coverage: 12.5) == (0, 1, 0)
}

test "a least coverage applies even if a flood was measured" {
  file = five_of_ten_missing()
  expect exceedance_in(file, march(1, 5), 600, least_coverage: 50) == (2, 3, 40)
  expect exceedance_in(file, march(2, 3), 600, least_coverage: 50) == (2, 0, 100)
  expect exceedance_in(file, each(march(1, 5), march(2, 3)), 600, least_coverage: 50.000001) is none
}

test "a period without readings has no exceedance, whatever the least coverage" {
  period = each(march(5, 5), march(5, 1))
  expect exceedance_in(five_of_ten_missing(), period, 600, least_coverage: each(0, 100)) is none
}

test "outside times count against an exceedance's least coverage" {
  expect exceedance_in(eight_readings(), march(1, 4), 600, least_coverage: 100) == (4, 4, 50)
  expect exceedance_in(eight_readings(), march(1, 5), 600, least_coverage: 80) == (4, 4, 50)
  expect exceedance_in(eight_readings(), march(1, 5), 600, least_coverage: 80.000001) is none
  expect exceedance_in(five_of_ten_missing(), leap_days(), 400, least_coverage: 16.666666)
    == (1, 0, 100)
  expect exceedance_in(five_of_ten_missing(), leap_days(), 400, least_coverage: 16.666667) is none
}

test "an exceedance's least coverage works on the widest period" {
  file = from_march(stand_ins(), 1us)
  expect exceedance_in(file, all_dates(), 0, least_coverage: 0) == (1, 2, 33.333334)
  expect exceedance_in(file, all_dates(), 0, least_coverage: each(0.000001, 100)) is none
}

// A period with its sorted real readings, a least coverage, and whether the period meets it.
type Trial { period: Period, readings: List<Int>, least_coverage: Percent, is_met: Bool }

// Each of ten periods is tried with no least coverage, the highest that it meets, the lowest that
// it misses, and a random one.
fn random_trials(edit rng: random.Rng, slots: [Int?]) -> List<Trial> {
  var trials = List<Trial>()
  for _ in 0..10 {
    period = random_period(edit rng, slots.size)
    readings = sorted_readings(slots, period)
    Coverage { real, missing, outside } = plain_coverage(slots, period)
    highest_met = if real == 0 { 0 } else { real * 100_000_000 / (real + missing + outside) }
    for units in [0, highest_met, min(highest_met + 1, 100_000_000), rng.below(100_000_001)] {
      least_coverage = Percent.units(units)
      trials.push(Trial { period, readings, least_coverage, is_met: units <= highest_met })
    }
  }

  trials
}

test "a percentile is withheld just when its least coverage is above the period's" (seed: u32) {
  var rng = random.new(seed)
  slots = random_slots(edit rng)
  archive = open(hourly_with_gaps(slots))
  var queries = List<Query>(), expected = List<Int?>()
  for trial in random_trials(edit rng, slots) {
    Trial { period, readings, least_coverage, is_met } = trial
    percent = Percent.units(rng.below(100_000_001))
    queries.push(Query { period, percent, least_coverage })
    expected.push(if is_met { plain_percentile(readings, percent) } else { none })
  }

  expect archive.percentiles(queries) == expected
  for i, query in queries {
    expect archive.percentile(query.period, query.percent, query.least_coverage) == expected[i]
  }
}

test "an exceedance is withheld just when its least coverage is above the period's" (seed: u32) {
  var rng = random.new(seed)
  slots = random_slots(edit rng)
  archive = open(hourly_with_gaps(slots))
  for trial in random_trials(edit rng, slots) {
    Trial { period, readings, least_coverage, is_met } = trial
    for height in [Int.min_value(), rng.choice(readings) else 0, Int.max_value()] {
      answer = archive.exceedance(period, height, least_coverage)
      expect answer == if is_met { plain_exceedance(readings, height) } else { none }
      expect (answer is none) == (archive.percentile(period, 50, least_coverage) is none)
    }
  }
}
