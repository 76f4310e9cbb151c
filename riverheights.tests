import random
import ./tests/helpers/answers { coverage_in, exceedance_in, gaps_in }
import ./tests/helpers/plain { plain_coverage, plain_exceedance, plain_percentile, sorted_readings }
import ./tests/helpers/records { Minute, all_dates, as_slots, date, eight_readings, from_march }
import ./tests/helpers/records { five_of_ten_missing, hourly, hourly_with_gaps, leap_days, march }
import ./tests/helpers/records { midnight, minutes, random_period, random_slots, sample_heights }
import ./tests/helpers/records { slots_in, stand_ins, two_years }
import ./tests/helpers/tampering { with_bit_flipped, with_new_checksum }

test "every reading comes back, with its time" (heights: List<Int>, start: Moment, step: Step) {
  archive = open(build(heights, start, step))
  expect slots_in(archive) == as_slots(heights)
  expect archive.start() == start and archive.step() == step
  expect archive.reading(-1) is none and archive.reading(heights.size) is none
}

test "no readings, a level river, and the widest range" {
  heights: List<Int> = each([], [-7], [5, 5, 5], [Int.max_value(), Int.min_value(), 0, -1])
  expect slots_in(open(hourly(heights))) == as_slots(heights)
}

test "the extremes are found in whichever core's part they are" {
  var heights = List.filled(2 * heights_per_core + 1, 5)
  at = each(0, heights_per_core - 1, heights_per_core, 2 * heights_per_core - 1)
  (heights[at], heights[at + 1]) = each((-3, 9), (9, -3))
  expect extremes(heights) == (-3, 9)
}

test "a reading is found by its time" {
  archive = open(hourly([310, 325, 298]))
  expect archive.reading_at(midnight + 2h) == 298 and archive.time_of(2) == midnight + 2h
  expect archive.reading_at(midnight + 90m) is none
}

test "a percentile is what sorting and counting gives" (
  heights: List<Int>,
  start: Minute,
  end: Minute,
  percent: Percent,
) {
  archive = open(hourly(heights))
  for period in [minutes(start, end), minutes(end, start), minutes(start, 1_000_000)] {
    sorted = sorted_readings(as_slots(heights), period)
    expect archive.count(period) == sorted.size
    expect archive.percentiles([Query { period, percent }]) == [plain_percentile(sorted, percent)]
    expect archive.percentile(period, percent) == plain_percentile(sorted, percent)
    for rank in -1..=sorted.size { expect archive.nth_lowest(period, rank) == sorted.get(rank) }
  }
}

test "so it is in a record of several blocks, at any width" (seed: u32, width: wavelet.Width) {
  var rng = random.new(seed)
  heights = List.filled_by(rng.below(1500), _ => Int.wrap(rng.next()) >> min(64 - width, 63))
  archive = open(hourly(heights))
  for _ in 0..10 {
    start = rng.between(-100, 60 * heights.size)
    period = minutes(start, rng.between(start, 60 * heights.size + 100))
    percent = Percent.units(rng.below(100_000_001))
    expect archive.percentile(period, percent)
      == plain_percentile(sorted_readings(as_slots(heights), period), percent)
  }
}

test "many queries at once get their own answers, in order" {
  heights = sample_heights().first_items(each(0, 1, 40))
  count = each(0, 1, wavelet.batch_size, wavelet.batch_size + 1, queries_per_core + 100)
  var rng = random.new(count)

  // About a quarter of these periods have no readings.
  queries = List.filled_by(count, _ => Query {
    period: minutes(rng.between(-300, 1800), rng.between(0, 2700)),
    percent: Percent.units(rng.below(100_000_001)),
  })

  slots = as_slots(heights)
  expected =
    queries.map(query => plain_percentile(sorted_readings(slots, query.period), query.percent))
  expect open(hourly(heights)).percentiles(queries) == expected
}

test "a percent is read from text exactly, or not at all" {
  expect parse_percent("99.9") == 99.9 and parse_percent("0") == 0 and parse_percent("100") == 100
  expect parse_percent(each("", "half", "-1", "100.000001", "0.0000001")) is none
}

test "percentiles, worked by hand" {
  archive = open(hourly([40, 15, 50, 20, 35, 20]))
  all = minutes(0, 360)
  expect archive.percentile(all, 0) == 15 and archive.percentile(all, 100) == 50
  expect archive.median(all) == 20 and archive.percentile(all, 50.1) == 35
  expect archive.median(minutes(0, 180)) == 40
  expect archive.median(minutes(1, 59)) is none and archive.median(minutes(180, 0)) is none
  expect open(hourly([])).median(all) is none and open(hourly([9, 9])).median(all) == 9
}

test "every slot comes back, at its own time" (slots: List<Int?>) {
  archive = open(hourly_with_gaps(slots))
  expect slots_in(archive) == slots
  for hour, slot in slots { expect archive.reading_at(midnight + 1h * hour) == slot }
  expect archive.reading(-1) is none and archive.reading(slots.size) is none
}

test "a record with gaps, worked by hand" {
  archive = open(five_of_ten_missing())
  all = march(1, 5)
  expect archive.size() == 10 and archive.count(all) == 5 and archive.median(all) == 561
  percents: List<Percent> = [0, 20, 20.000001, 100]
  expected: List<Int?> = [412, 412, 498, 1210]
  expect percents.map(percent => archive.percentile(all, percent)) == expected
  expect archive.percentiles(percents.map(percent => Query { period: all, percent })) == expected
  expect archive.nth_lowest(all, 4) == 1210 and archive.nth_lowest(all, 5) is none
  expect archive.reading(3) == 1210 and archive.reading(2) is none
  second = date(2024, 3, 2).start_of_day()
  expect archive.reading_at(second) is none and archive.time_of(2) == second
  expect archive.median(march(2, 3)) == 980
  expect archive.count(march(5, 5)) == 0 and archive.median(march(5, 5)) is none
}

test "no height stands for a missing reading" {
  archive = open(from_march(stand_ins(), 1us))
  expect slots_in(archive) == stand_ins() and archive.percentile(all_dates(), 50) == -9999
}

test "every slot may be missing" {
  archive = open(from_march(List<Int?>.filled(1000, none)))
  expect archive.size() == 1000 and archive.median(two_years()) is none
}

test "a percentile is what sorting and counting the real readings gives" (seed: u32) {
  var rng = random.new(seed)
  slots = random_slots(edit rng)
  archive = open(hourly_with_gaps(slots))
  expect slots_in(archive) == slots
  for _ in 0..10 {
    period = random_period(edit rng, slots.size)
    percent = Percent.units(rng.below(100_000_001))
    sorted = sorted_readings(slots, period)
    rank = rng.between(-1, sorted.size + 1)
    expect archive.count(period) == sorted.size
    expect archive.nth_lowest(period, rank) == sorted.get(rank)
    expect archive.percentile(period, percent) == plain_percentile(sorted, percent)
    expect archive.percentiles([Query { period, percent }]) == [plain_percentile(sorted, percent)]
  }
}

test "coverage, worked by hand" {
  expect coverage_in(five_of_ten_missing(), march(1, 5)) == (5, 5, 0)
  expect coverage_in(five_of_ten_missing(), march(2, 3)) == (2, 2, 0)
  expect coverage_in(five_of_ten_missing(), march(5, 5)) == (0, 2, 0)
  expect coverage_in(five_of_ten_missing(), march(4, 7)) == (2, 2, 4)
  expect coverage_in(five_of_ten_missing(), march(5, 1)) == (0, 0, 0)
  expect coverage_in(five_of_ten_missing(), leap_days()) == (1, 1, 4)
  expect coverage_in(from_march(stand_ins(), 1us), all_dates()) == (3, 1, 315_537_897_599_999_996)
  expect coverage_in(from_march(List<Int?>.filled(1000, none)), two_years()) == (0, 1000, 462)
  expect coverage_in(from_march([]), two_years()) == (0, 0, 1462)
  expect coverage_in(eight_readings(), march(1, 5)) == (8, 0, 2)
}

test "coverage is what going through the period's times gives" (seed: u32) {
  var rng = random.new(seed)
  slots = random_slots(edit rng)
  archive = open(hourly_with_gaps(slots))
  for _ in 0..10 {
    period = random_period(edit rng, slots.size)
    expect archive.coverage(period) == plain_coverage(slots, period)
  }
}

test "the two halves of any period have its coverage between them" (
  slots: List<Int?>,
  start: Moment,
  step: Step,
  moments: [Moment; 3],
) {
  archive = open(build_with_gaps(slots, start, step))
  cuts = moments.sorted()
  before = archive.coverage(Period { start: cuts[0], end: cuts[1] })
  after = archive.coverage(Period { start: cuts[1], end: cuts[2] })
  expect archive.coverage(Period { start: cuts[0], end: cuts[2] }) == Coverage {
    real: before.real + after.real,
    missing: before.missing + after.missing,
    outside: before.outside + after.outside,
  }
}

test "a period's gaps, worked by hand" {
  expect gaps_in(five_of_ten_missing(), march(1, 5)) == [(1, 2), (5, 1), (8, 2)]
  expect gaps_in(five_of_ten_missing(), march(2, 3)) == [(2, 1), (5, 1)]
  expect gaps_in(five_of_ten_missing(), march(5, 5)) == [(8, 2)]
  expect gaps_in(five_of_ten_missing(), march(4, 7)) == [(8, 2)]
  expect gaps_in(five_of_ten_missing(), leap_days()) == [(1, 1)]
  expect gaps_in(five_of_ten_missing(), march(5, 1)).is_empty()
  expect gaps_in(from_march(List<Int?>.filled(1000, none)), two_years()) == [(0, 1000)]
  expect gaps_in(from_march([]), two_years()).is_empty()
  expect gaps_in(eight_readings(), march(1, 5)).is_empty()
}

test "the gaps have the period's missing slots in order, and no two touch" (seed: u32) {
  var rng = random.new(seed)
  slots = random_slots(edit rng)
  period = random_period(edit rng, slots.size)
  var missing = List<Int>(), listed = List<Int>()
  for hour, slot in slots {
    if slot is none and period.start <= midnight + 1h * hour < period.end { missing.push(hour) }
  }

  for gap in open(hourly_with_gaps(slots)).gaps(period) {
    expect gap.slots > 0 and listed.last() != gap.position - 1
    for position in gap.position..gap.position + gap.slots { listed.push(position) }
  }

  expect listed == missing
}

// Going through its slots would never end.
test "the gaps of a record of 2^55 slots are listed at once" {
  var file = from_march([5, none, none, 5], 1us)
  file.store_le64(8, 1 << 55)
  file.store_le64(48, 1 << 54)
  file.store_le64(header.size, 1 << 53)
  file.store_le64(header.size + 8, 1 << 54)
  expect gaps_in(with_new_checksum(file), all_dates()) == [(1 << 53, 1 << 54)]
}

test "how often the river was above a height, worked by hand" {
  file = eight_readings()
  expect exceedance_in(file, march(1, 4), each(600, 654)) == (4, 4, 50)
  expect exceedance_in(file, march(1, 4), 655) == (3, 5, 37.5)
  expect exceedance_in(file, march(2, 2), 655) == (1, 1, 50)
  expect exceedance_in(file, march(2, 2), 500) == (2, 0, 100)
  expect exceedance_in(file, march(1, 3), 980) == (1, 5, 16.666667)
  expect exceedance_in(file, march(1, 3), 702) == (2, 4, 33.333334)
}

test "the height may be at the record's extremes, or beyond them" {
  file = eight_readings()
  expect exceedance_in(file, march(1, 4), 412) == (7, 1, 87.5)
  expect exceedance_in(file, march(1, 4), 1209) == (1, 7, 12.5)
  expect exceedance_in(file, march(1, 4), each(411, Int.min_value())) == (8, 0, 100)
  expect exceedance_in(file, march(1, 4), each(1210, 1436, Int.max_value())) == (0, 8, 0)
}

test "an exceedance covers only the part of its period that's inside the record" {
  expect exceedance_in(eight_readings(), march(4, 7), 500) == (1, 1, 50)
  expect exceedance_in(eight_readings(), each(march(5, 7), march(4, 1), march(2, 1)), 500) is none
  expect exceedance_in(from_march([]), march(1, 4), 500) is none
}

test "exceedances of the widest range of heights" {
  file = from_march([Int.min_value(), -9999, Int.max_value()], 1h)
  expect exceedance_in(file, march(1, 1), each(Int.min_value(), -10_000)) == (2, 1, 66.666667)
  expect exceedance_in(file, march(1, 1), each(-9999, Int.max_value() - 1)) == (1, 2, 33.333334)
  expect exceedance_in(file, march(1, 1), Int.max_value()) == (0, 3, 0)
}

test "exceedances of a level river" {
  file = from_march(List<Int?>.filled(1000, 700), 1h)
  year = Period.days(date(2024, 1, 1), date(2024, 12, 31))
  expect exceedance_in(file, year, 699) == (1000, 0, 100)
  expect exceedance_in(file, year, 700) == (0, 1000, 0)
}

test "a missing slot is neither above a height nor at or below it" {
  expect exceedance_in(five_of_ten_missing(), march(1, 5), 600) == (2, 3, 40)
  expect exceedance_in(five_of_ten_missing(), march(2, 3), 600) == (2, 0, 100)
  expect exceedance_in(five_of_ten_missing(), march(1, 5), Int.min_value()) == (5, 0, 100)
  expect exceedance_in(five_of_ten_missing(), march(1, 5), Int.max_value()) == (0, 5, 0)
  expect exceedance_in(five_of_ten_missing(), march(5, 5), 600) is none
  expect exceedance_in(from_march(List<Int?>.filled(1000, none)), two_years(), each(-1, 0)) is none
}

test "an exceedance is what comparing each real reading gives" (
  slots: List<Int?>,
  start: Minute,
  end: Minute,
  height: Int,
) {
  archive = open(hourly_with_gaps(slots))
  for period in [minutes(start, end), minutes(end, start), minutes(start, 1_000_000)] {
    expect archive.exceedance(period, height)
      == plain_exceedance(sorted_readings(slots, period), height)
  }
}

test "so it is in a record of several blocks, at and beside the heights that it has" (seed: u32) {
  var rng = random.new(seed)
  slots = random_slots(edit rng)
  archive = open(hourly_with_gaps(slots))
  for _ in 0..10 {
    period = random_period(edit rng, slots.size)
    readings = sorted_readings(slots, period)
    near = rng.choice(readings) else 0
    for height in [near -% 1, near, near +% 1] {
      expect archive.exceedance(period, height) == plain_exceedance(readings, height)
    }
  }
}
