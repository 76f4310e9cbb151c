// Percentiles, counts and ranks. least_coverage.tests has when a percentile is withheld.

import random
import riverheights { Percent, Query, open, parse_percent }
import ./helpers/plain { plain_percentile, sorted_readings }
import ./helpers/records { Minute, as_slots, date, five_of_ten_missing, hourly, hourly_with_gaps }
import ./helpers/records { march, minutes, random_period, random_slots, slots_in }

test "percentiles, worked by hand" {
  archive = open(hourly([40, 15, 50, 20, 35, 20]))
  all = minutes(0, 360)
  expect archive.percentile(all, 0) == 15 and archive.percentile(all, 100) == 50
  expect archive.median(all) == 20 and archive.percentile(all, 50.1) == 35
  expect archive.median(minutes(0, 180)) == 40
  expect archive.median(minutes(1, 59)) is none and archive.median(minutes(180, 0)) is none
  expect open(hourly([])).median(all) is none and open(hourly([9, 9])).median(all) == 9
}

test "a record with gaps, worked by hand" {
  archive = open(five_of_ten_missing())
  all = march(1, 5)
  expect archive.size() == 10 and archive.count(all) == 5 and archive.median(all) == 561
  percents: List<Percent> = [0, 20, 20.000001, 100]
  expected: List<Int?> = [412, 412, 498, 1210]
  expect percents.map(percent => archive.percentile(all, percent)) == expected
  expect archive.percentiles(percents.map(percent => Query { period: all, percent })) == expected
  expect archive.nth_lowest(all, 4) == 1210 and archive.nth_lowest(all, 5) is none
  expect archive.reading(3) == 1210 and archive.reading(2) is none
  second = date(2024, 3, 2).start_of_day()
  expect archive.reading_at(second) is none and archive.time_of(2) == second
  expect archive.median(march(2, 3)) == 980
  expect archive.count(march(5, 5)) == 0 and archive.median(march(5, 5)) is none
}

test "a percentile is what sorting and counting gives" (
  heights: List<Int>,
  start: Minute,
  end: Minute,
  percent: Percent,
) {
  archive = open(hourly(heights))
  for period in [minutes(start, end), minutes(end, start), minutes(start, 1_000_000)] {
    sorted = sorted_readings(as_slots(heights), period)
    expect archive.count(period) == sorted.size
    expect archive.percentiles([Query { period, percent }]) == [plain_percentile(sorted, percent)]
    expect archive.percentile(period, percent) == plain_percentile(sorted, percent)
    for rank in -1..=sorted.size { expect archive.nth_lowest(period, rank) == sorted.get(rank) }
  }
}

type Width = Int where 0 <= it <= 64

test "a percentile is what sorting gives in several blocks, at any width" (
  seed: u32,
  width: Width,
) {
  var rng = random.new(seed)
  heights = List.filled_by(rng.below(1500), _ => Int.wrap(rng.next()) >> min(64 - width, 63))
  archive = open(hourly(heights))
  for _ in 0..10 {
    start = rng.between(-100, 60 * heights.size)
    period = minutes(start, rng.between(start, 60 * heights.size + 100))
    percent = Percent.units(rng.below(100_000_001))
    expect archive.percentile(period, percent)
      == plain_percentile(sorted_readings(as_slots(heights), period), percent)
  }
}

test "a percentile is what sorting and counting the real readings gives" (seed: u32) {
  var rng = random.new(seed)
  slots = random_slots(edit rng)
  archive = open(hourly_with_gaps(slots))
  expect slots_in(archive) == slots
  for _ in 0..10 {
    period = random_period(edit rng, slots.size)
    percent = Percent.units(rng.below(100_000_001))
    sorted = sorted_readings(slots, period)
    rank = rng.between(-1, sorted.size + 1)
    expect archive.count(period) == sorted.size
    expect archive.nth_lowest(period, rank) == sorted.get(rank)
    expect archive.percentile(period, percent) == plain_percentile(sorted, percent)
    expect archive.percentiles([Query { period, percent }]) == [plain_percentile(sorted, percent)]
  }
}

test "a percent is read from text exactly, or not at all" {
  expect parse_percent("99.9") == 99.9 and parse_percent("0") == 0 and parse_percent("100") == 100
  expect parse_percent(each("", "half", "-1", "100.000001", "0.0000001")) is none
  expect parse_percent("0.000001") == 0.000001 and parse_percent("100.000000") == 100
  expect parse_percent("099.5") == 99.5
  expect parse_percent(each("99,9", "50%", "99.9999999", "99999999999999999999")) is none
}
