import random
import ./tests/helpers/plain { plain_coverage, plain_exceedance, plain_percentile, sorted_readings }
import ./tests/helpers/records { Minute, all_dates, as_slots, date, eight_readings, from_march }
import ./tests/helpers/records { five_of_ten_missing, hourly, hourly_with_gaps, leap_days, march }
import ./tests/helpers/records { midnight, minutes, random_period, random_slots, sample_heights }
import ./tests/helpers/records { slots_in, stand_ins, two_years }

test "every reading comes back, with its time" (heights: List<Int>, start: Moment, step: Step) {
  archive = open(build(heights, start, step))
  expect slots_in(archive) == as_slots(heights)
  expect archive.start() == start and archive.step() == step
  expect archive.reading(-1) is none and archive.reading(heights.size) is none
}

test "no readings, a level river, and the widest range" {
  heights: List<Int> = each([], [-7], [5, 5, 5], [Int.max_value(), Int.min_value(), 0, -1])
  expect slots_in(open(hourly(heights))) == as_slots(heights)
}

test "the extremes are found in whichever core's part they are" {
  var heights = List.filled(2 * heights_per_core + 1, 5)
  at = each(0, heights_per_core - 1, heights_per_core, 2 * heights_per_core - 1)
  (heights[at], heights[at + 1]) = each((-3, 9), (9, -3))
  expect extremes(heights) == (-3, 9)
}

test "a reading is found by its time" {
  archive = open(hourly([310, 325, 298]))
  expect archive.reading_at(midnight + 2h) == 298 and archive.time_of(2) == midnight + 2h
  expect archive.reading_at(midnight + 90m) is none
}

test "a percentile is what sorting and counting gives" (
  heights: List<Int>,
  start: Minute,
  end: Minute,
  percent: Percent,
) {
  archive = open(hourly(heights))
  for period in [minutes(start, end), minutes(end, start), minutes(start, 1_000_000)] {
    sorted = sorted_readings(as_slots(heights), period)
    expect archive.count(period) == sorted.size
    expect archive.percentiles([Query { period, percent }]) == [plain_percentile(sorted, percent)]
    expect archive.percentile(period, percent) == plain_percentile(sorted, percent)
    for rank in -1..=sorted.size { expect archive.nth_lowest(period, rank) == sorted.get(rank) }
  }
}

test "a percentile is what sorting gives in several blocks, at any width" (
  seed: u32,
  width: wavelet.Width,
) {
  var rng = random.new(seed)
  heights = List.filled_by(rng.below(1500), _ => Int.wrap(rng.next()) >> min(64 - width, 63))
  archive = open(hourly(heights))
  for _ in 0..10 {
    start = rng.between(-100, 60 * heights.size)
    period = minutes(start, rng.between(start, 60 * heights.size + 100))
    percent = Percent.units(rng.below(100_000_001))
    expect archive.percentile(period, percent)
      == plain_percentile(sorted_readings(as_slots(heights), period), percent)
  }
}

test "many queries at once get their own answers, in order" {
  heights = sample_heights().first_items(each(0, 1, 40))
  count = each(0, 1, wavelet.batch_size, wavelet.batch_size + 1, queries_per_core + 100)
  var rng = random.new(count)

  // About a quarter of these periods have no readings.
  queries = List.filled_by(count, _ => Query {
    period: minutes(rng.between(-300, 1800), rng.between(0, 2700)),
    percent: Percent.units(rng.below(100_000_001)),
  })

  slots = as_slots(heights)
  expected =
    queries.map(query => plain_percentile(sorted_readings(slots, query.period), query.percent))
  expect open(hourly(heights)).percentiles(queries) == expected
}

test "a percent is read from text exactly, or not at all" {
  expect parse_percent("99.9") == 99.9 and parse_percent("0") == 0 and parse_percent("100") == 100
  expect parse_percent(each("", "half", "-1", "100.000001", "0.0000001")) is none
}

test "percentiles, worked by hand" {
  archive = open(hourly([40, 15, 50, 20, 35, 20]))
  all = minutes(0, 360)
  expect archive.percentile(all, 0) == 15 and archive.percentile(all, 100) == 50
  expect archive.median(all) == 20 and archive.percentile(all, 50.1) == 35
  expect archive.median(minutes(0, 180)) == 40
  expect archive.median(minutes(1, 59)) is none and archive.median(minutes(180, 0)) is none
  expect open(hourly([])).median(all) is none and open(hourly([9, 9])).median(all) == 9
}

test "every slot comes back, at its own time" (slots: List<Int?>) {
  archive = open(hourly_with_gaps(slots))
  expect slots_in(archive) == slots
  for hour, slot in slots { expect archive.reading_at(midnight + 1h * hour) == slot }
  expect archive.reading(-1) is none and archive.reading(slots.size) is none
}

test "a record with gaps, worked by hand" {
  archive = open(five_of_ten_missing())
  all = march(1, 5)
  expect archive.size() == 10 and archive.count(all) == 5 and archive.median(all) == 561
  percents: List<Percent> = [0, 20, 20.000001, 100]
  expected: List<Int?> = [412, 412, 498, 1210]
  expect percents.map(percent => archive.percentile(all, percent)) == expected
  expect archive.percentiles(percents.map(percent => Query { period: all, percent })) == expected
  expect archive.nth_lowest(all, 4) == 1210 and archive.nth_lowest(all, 5) is none
  expect archive.reading(3) == 1210 and archive.reading(2) is none
  second = date(2024, 3, 2).start_of_day()
  expect archive.reading_at(second) is none and archive.time_of(2) == second
  expect archive.median(march(2, 3)) == 980
  expect archive.count(march(5, 5)) == 0 and archive.median(march(5, 5)) is none
}

test "no height stands for a missing reading" {
  archive = open(from_march(stand_ins(), 1us))
  expect slots_in(archive) == stand_ins() and archive.percentile(all_dates(), 50) == -9999
}

test "every slot may be missing" {
  archive = open(from_march(List<Int?>.filled(1000, none)))
  expect archive.size() == 1000 and archive.median(two_years()) is none
}

test "a percentile is what sorting and counting the real readings gives" (seed: u32) {
  var rng = random.new(seed)
  slots = random_slots(edit rng)
  archive = open(hourly_with_gaps(slots))
  expect slots_in(archive) == slots
  for _ in 0..10 {
    period = random_period(edit rng, slots.size)
    percent = Percent.units(rng.below(100_000_001))
    sorted = sorted_readings(slots, period)
    rank = rng.between(-1, sorted.size + 1)
    expect archive.count(period) == sorted.size
    expect archive.nth_lowest(period, rank) == sorted.get(rank)
    expect archive.percentile(period, percent) == plain_percentile(sorted, percent)
    expect archive.percentiles([Query { period, percent }]) == [plain_percentile(sorted, percent)]
  }
}
