import codec
import random
import ./tests/helpers/plain { plain_coverage, plain_exceedance, plain_percentile, sorted_readings }
import ./tests/helpers/records { Minute, all_dates, as_slots, date, eight_readings, from_march }
import ./tests/helpers/records { five_of_ten_missing, hourly, hourly_with_gaps, leap_days, march }
import ./tests/helpers/records { midnight, minutes, random_period, random_slots, sample_heights }
import ./tests/helpers/records { slots_in, stand_ins, two_years }
import ./tests/helpers/tampering { with_bit_flipped, with_new_checksum }

test "every reading comes back, with its time" (heights: List<Int>, start: Moment, step: Step) {
  archive = open(build(heights, start, step))
  expect slots_in(archive) == as_slots(heights)
  expect archive.start() == start and archive.step() == step
  expect archive.reading(-1) is none and archive.reading(heights.size) is none
}

test "no readings, a level river, and the widest range" {
  heights: List<Int> = each([], [-7], [5, 5, 5], [Int.max_value(), Int.min_value(), 0, -1])
  expect slots_in(open(hourly(heights))) == as_slots(heights)
}

test "the extremes are found in whichever core's part they are" {
  var heights = List.filled(2 * heights_per_core + 1, 5)
  at = each(0, heights_per_core - 1, heights_per_core, 2 * heights_per_core - 1)
  (heights[at], heights[at + 1]) = each((-3, 9), (9, -3))
  expect extremes(heights) == (-3, 9)
}

test "a reading is found by its time" {
  archive = open(hourly([310, 325, 298]))
  expect archive.reading_at(midnight + 2h) == 298 and archive.time_of(2) == midnight + 2h
  expect archive.reading_at(midnight + 90m) is none
}

test "a percentile is what sorting and counting gives" (
  heights: List<Int>,
  start: Minute,
  end: Minute,
  percent: Percent,
) {
  archive = open(hourly(heights))
  for period in [minutes(start, end), minutes(end, start), minutes(start, 1_000_000)] {
    sorted = sorted_readings(as_slots(heights), period)
    expect archive.count(period) == sorted.size
    expect archive.percentiles([Query { period, percent }]) == [plain_percentile(sorted, percent)]
    expect archive.percentile(period, percent) == plain_percentile(sorted, percent)
    for rank in -1..=sorted.size { expect archive.nth_lowest(period, rank) == sorted.get(rank) }
  }
}

test "so it is in a record of several blocks, at any width" (seed: u32, width: wavelet.Width) {
  var rng = random.new(seed)
  heights = List.filled_by(rng.below(1500), _ => Int.wrap(rng.next()) >> min(64 - width, 63))
  archive = open(hourly(heights))
  for _ in 0..10 {
    start = rng.between(-100, 60 * heights.size)
    period = minutes(start, rng.between(start, 60 * heights.size + 100))
    percent = Percent.units(rng.below(100_000_001))
    expect archive.percentile(period, percent)
      == plain_percentile(sorted_readings(as_slots(heights), period), percent)
  }
}

test "many queries at once get their own answers, in order" {
  heights = sample_heights().first_items(each(0, 1, 40))
  count = each(0, 1, wavelet.batch_size, wavelet.batch_size + 1, queries_per_core + 100)
  var rng = random.new(count)

  // About a quarter of these periods have no readings.
  queries = List.filled_by(count, _ => Query {
    period: minutes(rng.between(-300, 1800), rng.between(0, 2700)),
    percent: Percent.units(rng.below(100_000_001)),
  })

  slots = as_slots(heights)
  expected =
    queries.map(query => plain_percentile(sorted_readings(slots, query.period), query.percent))
  expect open(hourly(heights)).percentiles(queries) == expected
}

test "a percent is read from text exactly, or not at all" {
  expect parse_percent("99.9") == 99.9 and parse_percent("0") == 0 and parse_percent("100") == 100
  expect parse_percent(each("", "half", "-1", "100.000001", "0.0000001")) is none
}

test "percentiles, worked by hand" {
  archive = open(hourly([40, 15, 50, 20, 35, 20]))
  all = minutes(0, 360)
  expect archive.percentile(all, 0) == 15 and archive.percentile(all, 100) == 50
  expect archive.median(all) == 20 and archive.percentile(all, 50.1) == 35
  expect archive.median(minutes(0, 180)) == 40
  expect archive.median(minutes(1, 59)) is none and archive.median(minutes(180, 0)) is none
  expect open(hourly([])).median(all) is none and open(hourly([9, 9])).median(all) == 9
}

// Files that are already saved have to go on opening, so these bytes may never change.
test "the format, worked by hand" {
  expected = [
    "5249564552574d01",  // The name and version
    "0300000000000000",  // 3 readings
    "40420f0000000000",  // A second into 1970
    "e803000000000000",  // A millisecond apart
    "ffffffffffffffff",  // The lowest is -1, so the codes are 3, 0 and 2
    "0200000000000000",  // The highest is 2
    zeros(16),
    "05{zeros(63)}02{zeros(31)}",  // The high bits of 3, 0 and 2, and their counts
    "02{zeros(63)}01{zeros(31)}",  // The low bits of 0, 3 and 2, and their counts
    "c7c2dd7204df39fb",            // The checksum
  ]

  expect codec.hex(build([2, -1, 1], Moment.from_seconds(1), 1ms)) == expected.join("")
}

test "a file that's cut short anywhere, or added to, is refused" {
  file = hourly(sample_heights())
  for size in 0..file.size { expect open(copy file[..size]) fails :truncated }
  expect open(file + [0]) fails :trailing_bytes
}

test "a file with any one bit flipped is refused" {
  file = hourly(sample_heights())
  for bit in 0..8 * file.size { expect open(with_bit_flipped(file, bit)) fails _ }
}

test "a file with a run of bytes overwritten is refused" (seed: u32) {
  var rng = random.new(seed), file = hourly(sample_heights())
  at = rng.below(file.size)
  noise = rng.bytes(rng.below(file.size - at) + 1)
  if noise == file[at..at + noise.size] { return }
  file[at..at + noise.size].copy_from(noise)
  expect open(file) fails _
}

test "a refusal says what's wrong" {
  file = hourly(sample_heights())
  expect open(copy "date,height\n".bytes) fails :not_an_archive
  expect open(with_bit_flipped(file, 7 * 8 + 1)) fails :unknown_version(3)
  expect open(with_bit_flipped(file, header.size * 8)) fails :bad_checksum
  expect open(with_new_checksum(with_bit_flipped(file, header.size * 8))) fails :inconsistent
  expect "{Refusal.unknown_version(3)}" == "the file is in format 3, and only 1 and 2 are known"
}

test "even with a matching checksum, a file opens only if build could have made it" {
  heights: List<Int> = each([], [4, 4], [Int.max_value() - 2, Int.max_value()], sample_heights())
  file = hourly(heights)
  for bit in 0..8 * file.size {
    forged = with_new_checksum(with_bit_flipped(file, bit))
    archive = open(forged) catch _ { continue }

    // A level river's file is the same size for any count, so this can be one of 2^55 readings.
    if archive.size() > 10_000 {
      expect heights.all(height => archive.reading(archive.size() - 1) == height)
    } else {
      expect build(slots_in(archive).filter_map(slot => slot), archive.start(), archive.step())
        == forged
    }
  }
}

// The counts of 70,000 readings are in two groups. At 60 bits each, 300,000 readings also get an
// index and a checksum in three parts.
test "a large file is refused wherever it's damaged" {
  set_time_limit(120s)
  (count, width) = each((70_000, 3), (300_000, 60))
  var rng = random.new(count)
  file = hourly(List.filled_by(count, _ => rng.below(1 << width)))
  expect open(file).size() == count
  expect open(copy file[..file.size - 1]) fails :truncated

  // These places come from the format, as the top of bitvector.stet describes it.
  blocks = count / 512 + 1
  level_size = (file.size - header.size - 8) / width
  groups_end = 8 * (66 * blocks + 8 * blocks.ceil_div(128))
  places = [
    count - 600,  // A reading that a count covers
    count,        // The padding after the bits
    512 * blocks - 1,
    512 * blocks,  // The blocks' counts
    528 * blocks - 1,
    528 * blocks,  // The groups' counts
    groups_end - 1,
    8 * level_size - 1,  // The padding after the counts
  ]

  for level in [0, width / 2, width - 1] {
    for place in places {
      damaged = with_bit_flipped(file, 8 * (header.size + level * level_size) + place)
      expect open(damaged) fails :bad_checksum
      expect open(with_new_checksum(damaged)) fails :inconsistent
    }
  }
}

// Their map is a list if the runs are long, and a vector if they're short.
fn sample_slots(run: Size) -> List<Int?> {
  List<Int?>.filled_by(600, i => if i / run % 3 == 1 { none } else { i * i % 7 - 2 })
}

test "every slot comes back, at its own time" (slots: List<Int?>) {
  archive = open(hourly_with_gaps(slots))
  expect slots_in(archive) == slots
  for hour, slot in slots { expect archive.reading_at(midnight + 1h * hour) == slot }
  expect archive.reading(-1) is none and archive.reading(slots.size) is none
}

test "a record with gaps, worked by hand" {
  archive = open(five_of_ten_missing())
  all = march(1, 5)
  expect archive.size() == 10 and archive.count(all) == 5 and archive.median(all) == 561
  percents: List<Percent> = [0, 20, 20.000001, 100]
  expected: List<Int?> = [412, 412, 498, 1210]
  expect percents.map(percent => archive.percentile(all, percent)) == expected
  expect archive.percentiles(percents.map(percent => Query { period: all, percent })) == expected
  expect archive.nth_lowest(all, 4) == 1210 and archive.nth_lowest(all, 5) is none
  expect archive.reading(3) == 1210 and archive.reading(2) is none
  second = date(2024, 3, 2).start_of_day()
  expect archive.reading_at(second) is none and archive.time_of(2) == second
  expect archive.median(march(2, 3)) == 980
  expect archive.count(march(5, 5)) == 0 and archive.median(march(5, 5)) is none
}

test "no height stands for a missing reading" {
  archive = open(from_march(stand_ins(), 1us))
  expect slots_in(archive) == stand_ins() and archive.percentile(all_dates(), 50) == -9999
}

test "every slot may be missing" {
  archive = open(from_march(List<Int?>.filled(1000, none)))
  expect archive.size() == 1000 and archive.median(two_years()) is none
}

test "a percentile is what sorting and counting the real readings gives" (seed: u32) {
  var rng = random.new(seed)
  slots = random_slots(edit rng)
  archive = open(hourly_with_gaps(slots))
  expect slots_in(archive) == slots
  for _ in 0..10 {
    period = random_period(edit rng, slots.size)
    percent = Percent.units(rng.below(100_000_001))
    sorted = sorted_readings(slots, period)
    rank = rng.between(-1, sorted.size + 1)
    expect archive.count(period) == sorted.size
    expect archive.nth_lowest(period, rank) == sorted.get(rank)
    expect archive.percentile(period, percent) == plain_percentile(sorted, percent)
    expect archive.percentiles([Query { period, percent }]) == [plain_percentile(sorted, percent)]
  }
}

test "with nothing missing, both ways of building give the same bytes" (heights: List<Int>) {
  expect hourly_with_gaps(as_slots(heights)) == hourly(heights)
}

test "those are the bytes that the first version wrote" {
  heights = [412, 430, 655, 1210, 980, 702, 561, 498]
  file = eight_readings()
  expect file.size == 1032 and file.load_le64(file.size - 8) == 0xf6cf_35e5_174d_bdcf
  expect from_march(as_slots(heights)) == file
}

test "the format with a list of gaps, worked by hand" {
  expected = [
    "5249564552574d02",            // The name and version
    "0700000000000000",            // 7 slots
    "40420f0000000000",            // A second into 1970
    "e803000000000000",            // A millisecond apart
    "ffffffffffffffff",            // The lowest is -1, so the codes are 3, 0 and 2
    "0200000000000000",            // The highest is 2
    "0400000000000000",            // 4 are missing
    "0200000000000000",            // They make 2 gaps
    "05{zeros(63)}02{zeros(31)}",  // The high bits of 3, 0 and 2, and their counts
    "02{zeros(63)}01{zeros(31)}",  // The low bits of 0, 3 and 2, and their counts
    "00{zeros(7)}01{zeros(7)}",    // After no readings, 1 is missing
    "02{zeros(7)}04{zeros(7)}",    // After 2 readings, 3 more are
  ]

  file = build_with_gaps([none, 2, -1, none, none, none, 1], Moment.from_seconds(1), 1ms)
  expect codec.hex(file[..file.size - 8]) == expected.join("") and with_new_checksum(file) == file
}

test "the format with a bit for each slot, worked by hand" {
  expected = [
    "5249564552574d02",              // The name and version
    "0e00000000000000",              // 14 slots
    "40420f0000000000",              // A second into 1970
    "e803000000000000",              // A millisecond apart
    "0500000000000000",              // The lowest is 5
    "0500000000000000",              // So is the highest, and there are no levels
    "0700000000000000",              // 7 are missing
    "0700000000000000",              // They make 7 gaps
    "aa2a{zeros(62)}07{zeros(31)}",  // The odd slots, and their counts
  ]

  slots = List<Int?>.filled_by(14, i => if i % 2 == 1 { none } else { 5 })
  file = build_with_gaps(slots, Moment.from_seconds(1), 1ms)
  expect codec.hex(file[..file.size - 8]) == expected.join("") and with_new_checksum(file) == file
}

test "a file with gaps is refused if it's cut short, added to or has a bit flipped" {
  file = each(five_of_ten_missing(), from_march(sample_slots(100)), from_march(sample_slots(2)))
  for size in 0..file.size { expect open(copy file[..size]) fails :truncated }
  expect open(file + [0]) fails :trailing_bytes
  for bit in 0..8 * file.size { expect open(with_bit_flipped(file, bit)) fails _ }
}

test "even with a matching checksum, a file with gaps opens only if it could have been built" {
  slots: List<Int?> = each([none], [4, none, 4], sample_slots(100), sample_slots(2))
  file = from_march(slots)
  for bit in 0..8 * file.size {
    forged = with_new_checksum(with_bit_flipped(file, bit))
    archive = open(forged) catch _ { continue }

    // A level river's file can be one of 2^55 slots, with the same gaps.
    if archive.size() > 10_000 {
      expect archive.reading(archive.size() - 1) == (slots[0] else 0)
    } else {
      expect build_with_gaps(slots_in(archive), archive.start(), archive.step()) == forged
    }
  }
}

test "a file's version has to say whether it has gaps" {
  var file = each(five_of_ten_missing(), hourly([1, 2]))
  file[7] = 3 - file[7]
  expect open(with_new_checksum(file)) fails :inconsistent
}

fn counts_in(file: List<u8>, period: Period) -> (Int, Int, Int) {
  Coverage { real, missing, outside } = open(file).coverage(period)
  (real, missing, outside)
}

test "coverage, worked by hand" {
  expect counts_in(five_of_ten_missing(), march(1, 5)) == (5, 5, 0)
  expect counts_in(five_of_ten_missing(), march(2, 3)) == (2, 2, 0)
  expect counts_in(five_of_ten_missing(), march(5, 5)) == (0, 2, 0)
  expect counts_in(five_of_ten_missing(), march(4, 7)) == (2, 2, 4)
  expect counts_in(five_of_ten_missing(), march(5, 1)) == (0, 0, 0)
  expect counts_in(five_of_ten_missing(), leap_days()) == (1, 1, 4)
  expect counts_in(from_march(stand_ins(), 1us), all_dates()) == (3, 1, 315_537_897_599_999_996)
  expect counts_in(from_march(List<Int?>.filled(1000, none)), two_years()) == (0, 1000, 462)
  expect counts_in(from_march([]), two_years()) == (0, 0, 1462)
  expect counts_in(eight_readings(), march(1, 5)) == (8, 0, 2)
}

test "coverage is what going through the period's times gives" (seed: u32) {
  var rng = random.new(seed)
  slots = random_slots(edit rng)
  archive = open(hourly_with_gaps(slots))
  for _ in 0..10 {
    period = random_period(edit rng, slots.size)
    expect archive.coverage(period) == plain_coverage(slots, period)
  }
}

test "the two halves of any period have its coverage between them" (
  slots: List<Int?>,
  start: Moment,
  step: Step,
  moments: [Moment; 3],
) {
  archive = open(build_with_gaps(slots, start, step))
  cuts = moments.sorted()
  before = archive.coverage(Period { start: cuts[0], end: cuts[1] })
  after = archive.coverage(Period { start: cuts[1], end: cuts[2] })
  expect archive.coverage(Period { start: cuts[0], end: cuts[2] }) == Coverage {
    real: before.real + after.real,
    missing: before.missing + after.missing,
    outside: before.outside + after.outside,
  }
}

test "a least coverage is compared exactly, and each query has its own" {
  archive = open(five_of_ten_missing())
  queries = [
    Query { period: march(1, 5), percent: 50, least_coverage: 50 },
    Query { period: march(1, 5), percent: 50, least_coverage: 50.000001 },
    Query { period: leap_days(), percent: 50 },
    Query { period: leap_days(), percent: 50, least_coverage: 16.666666 },
    Query { period: leap_days(), percent: 50, least_coverage: 16.666667 },
  ]

  expected: List<Int?> = [561, none, 412, 412, none]
  expect archive.percentiles(queries) == expected
  expect archive.percentile(leap_days(), 50) == 412
  for i, query in queries {
    expect archive.percentile(query.period, 50, query.least_coverage) == expected[i]
  }
}

test "a least coverage works on the widest period, and on a record without gaps" {
  archive = open(from_march(stand_ins(), 1us))
  expect archive.percentile(all_dates(), 50, least_coverage: 0.000001) is none
  expect archive.percentile(all_dates(), 50, least_coverage: 100) is none
  whole = open(eight_readings())
  expect whole.percentile(march(1, 4), 50, least_coverage: 100) == 561
  expect whole.percentile(march(1, 5), 50, least_coverage: 80) == 561
  expect whole.percentile(march(1, 5), 50, least_coverage: 80.000001) is none
}

test "a percentile is withheld just when its least coverage is above the period's" (seed: u32) {
  var rng = random.new(seed)
  slots = random_slots(edit rng)
  archive = open(hourly_with_gaps(slots))
  var queries = List<Query>(), expected = List<Int?>()
  for _ in 0..10 {
    period = random_period(edit rng, slots.size)
    percent = Percent.units(rng.below(100_000_001))
    Coverage { real, missing, outside } = plain_coverage(slots, period)
    highest_met = if real == 0 { 0 } else { real * 100_000_000 / (real + missing + outside) }
    for units in [0, highest_met, min(highest_met + 1, 100_000_000), rng.below(100_000_001)] {
      queries.push(Query { period, percent, least_coverage: Percent.units(units) })
      usual = plain_percentile(sorted_readings(slots, period), percent)
      expected.push(if units <= highest_met { usual } else { none })
    }
  }

  expect archive.percentiles(queries) == expected
  for i, query in queries {
    expect archive.percentile(query.period, query.percent, query.least_coverage) == expected[i]
  }
}

fn gaps_in(file: List<u8>, period: Period) -> List<(Int, Int)> {
  open(file).gaps(period).map(gap => (gap.position, gap.slots))
}

test "a period's gaps, worked by hand" {
  expect gaps_in(five_of_ten_missing(), march(1, 5)) == [(1, 2), (5, 1), (8, 2)]
  expect gaps_in(five_of_ten_missing(), march(2, 3)) == [(2, 1), (5, 1)]
  expect gaps_in(five_of_ten_missing(), march(5, 5)) == [(8, 2)]
  expect gaps_in(five_of_ten_missing(), march(4, 7)) == [(8, 2)]
  expect gaps_in(five_of_ten_missing(), leap_days()) == [(1, 1)]
  expect gaps_in(five_of_ten_missing(), march(5, 1)).is_empty()
  expect gaps_in(from_march(List<Int?>.filled(1000, none)), two_years()) == [(0, 1000)]
  expect gaps_in(from_march([]), two_years()).is_empty()
  expect gaps_in(eight_readings(), march(1, 5)).is_empty()
}

test "the gaps have the period's missing slots in order, and no two touch" (seed: u32) {
  var rng = random.new(seed)
  slots = random_slots(edit rng)
  period = random_period(edit rng, slots.size)
  var missing = List<Int>(), listed = List<Int>()
  for hour, slot in slots {
    if slot is none and period.start <= midnight + 1h * hour < period.end { missing.push(hour) }
  }

  for gap in open(hourly_with_gaps(slots)).gaps(period) {
    expect gap.slots > 0 and listed.last() != gap.position - 1
    for position in gap.position..gap.position + gap.slots { listed.push(position) }
  }

  expect listed == missing
}

// Going through its slots would never end.
test "the gaps of a record of 2^55 slots are listed at once" {
  var file = from_march([5, none, none, 5], 1us)
  file.store_le64(8, 1 << 55)
  file.store_le64(48, 1 << 54)
  file.store_le64(header.size, 1 << 53)
  file.store_le64(header.size + 8, 1 << 54)
  expect gaps_in(with_new_checksum(file), all_dates()) == [(1 << 53, 1 << 54)]
}

fn exceedance_in(
  file: List<u8>,
  period: Period,
  height: Int,
  least_coverage: Percent = 0,
) -> (Int, Int, Percent)? {
  Exceedance { above, at_or_below, share_above } =
    try open(file).exceedance(period, height, least_coverage)
  (above, at_or_below, share_above)
}

test "how often the river was above a height, worked by hand" {
  file = eight_readings()
  expect exceedance_in(file, march(1, 4), each(600, 654)) == (4, 4, 50)
  expect exceedance_in(file, march(1, 4), 655) == (3, 5, 37.5)
  expect exceedance_in(file, march(2, 2), 655) == (1, 1, 50)
  expect exceedance_in(file, march(2, 2), 500) == (2, 0, 100)
  expect exceedance_in(file, march(1, 3), 980) == (1, 5, 16.666667)
  expect exceedance_in(file, march(1, 3), 702) == (2, 4, 33.333334)
}

test "the height may be at the record's extremes, or beyond them" {
  file = eight_readings()
  expect exceedance_in(file, march(1, 4), 412) == (7, 1, 87.5)
  expect exceedance_in(file, march(1, 4), 1209) == (1, 7, 12.5)
  expect exceedance_in(file, march(1, 4), each(411, Int.min_value())) == (8, 0, 100)
  expect exceedance_in(file, march(1, 4), each(1210, 1436, Int.max_value())) == (0, 8, 0)
}

test "an exceedance covers only the part of its period that's inside the record" {
  expect exceedance_in(eight_readings(), march(4, 7), 500) == (1, 1, 50)
  expect exceedance_in(eight_readings(), each(march(5, 7), march(4, 1), march(2, 1)), 500) is none
  expect exceedance_in(from_march([]), march(1, 4), 500) is none
}

test "exceedances of the widest range of heights" {
  file = from_march([Int.min_value(), -9999, Int.max_value()], 1h)
  expect exceedance_in(file, march(1, 1), each(Int.min_value(), -10_000)) == (2, 1, 66.666667)
  expect exceedance_in(file, march(1, 1), each(-9999, Int.max_value() - 1)) == (1, 2, 33.333334)
  expect exceedance_in(file, march(1, 1), Int.max_value()) == (0, 3, 0)
}

test "exceedances of a level river" {
  file = from_march(List<Int?>.filled(1000, 700), 1h)
  year = Period.days(date(2024, 1, 1), date(2024, 12, 31))
  expect exceedance_in(file, year, 699) == (1000, 0, 100)
  expect exceedance_in(file, year, 700) == (0, 1000, 0)
}

test "a missing slot is neither above a height nor at or below it" {
  expect exceedance_in(five_of_ten_missing(), march(1, 5), 600) == (2, 3, 40)
  expect exceedance_in(five_of_ten_missing(), march(2, 3), 600) == (2, 0, 100)
  expect exceedance_in(five_of_ten_missing(), march(1, 5), Int.min_value()) == (5, 0, 100)
  expect exceedance_in(five_of_ten_missing(), march(1, 5), Int.max_value()) == (0, 5, 0)
  expect exceedance_in(five_of_ten_missing(), march(5, 5), 600) is none
  expect exceedance_in(from_march(List<Int?>.filled(1000, none)), two_years(), each(-1, 0)) is none
}

fn washed_away() -> List<u8> { from_march([412, none, none, none, none, none, none, none]) }

test "a gauge that washed away has no exceedance for a study that needs more readings" {
  file = washed_away()
  expect exceedance_in(file, march(1, 4), 980, least_coverage: each(90, 12.500001)) is none
  expect exceedance_in(file, march(1, 4), 980, least_coverage: each(12.5, 0)) == (0, 1, 0)
  expect open(file).exceedance(march(1, 4), 980)
    == Exceedance { above: 0, at_or_below: 1, share_above: 0 }
  expect exceedance_in(file, march(1, 1), 980, least_coverage: 50) == (0, 1, 0)
  expect exceedance_in(file, march(1, 1), 980, least_coverage: 50.000001) is none
}

test "a least coverage applies to a height beyond the record's extremes" {
  (file, period) = (washed_away(), march(1, 4))
  expect exceedance_in(file, period, Int.min_value(), least_coverage: 90) is none
  expect exceedance_in(file, period, Int.max_value(), least_coverage: 90) is none
  expect exceedance_in(file, period, Int.min_value(), least_coverage: 12.5) == (1, 0, 100)
  expect exceedance_in(file, period, Int.max_value(), least_coverage: 12.5) == (0, 1, 0)
}

test "a least coverage applies even if a flood was measured" {
  file = five_of_ten_missing()
  expect exceedance_in(file, march(1, 5), 600, least_coverage: 50) == (2, 3, 40)
  expect exceedance_in(file, march(2, 3), 600, least_coverage: 50) == (2, 0, 100)
  expect exceedance_in(file, each(march(1, 5), march(2, 3)), 600, least_coverage: 50.000001) is none
}

test "a period without readings has no exceedance, whatever the least coverage" {
  period = each(march(5, 5), march(5, 1))
  expect exceedance_in(five_of_ten_missing(), period, 600, least_coverage: each(0, 100)) is none
}

test "outside times count against an exceedance's least coverage" {
  expect exceedance_in(eight_readings(), march(1, 4), 600, least_coverage: 100) == (4, 4, 50)
  expect exceedance_in(eight_readings(), march(1, 5), 600, least_coverage: 80) == (4, 4, 50)
  expect exceedance_in(eight_readings(), march(1, 5), 600, least_coverage: 80.000001) is none
  expect exceedance_in(five_of_ten_missing(), leap_days(), 400, least_coverage: 16.666666)
    == (1, 0, 100)
  expect exceedance_in(five_of_ten_missing(), leap_days(), 400, least_coverage: 16.666667) is none
}

test "an exceedance's least coverage works on the widest period" {
  file = from_march(stand_ins(), 1us)
  expect exceedance_in(file, all_dates(), 0, least_coverage: 0) == (1, 2, 33.333334)
  expect exceedance_in(file, all_dates(), 0, least_coverage: each(0.000001, 100)) is none
}

test "an exceedance is what comparing each real reading gives" (
  slots: List<Int?>,
  start: Minute,
  end: Minute,
  height: Int,
) {
  archive = open(hourly_with_gaps(slots))
  for period in [minutes(start, end), minutes(end, start), minutes(start, 1_000_000)] {
    expect archive.exceedance(period, height)
      == plain_exceedance(sorted_readings(slots, period), height)
  }
}

test "so it is in a record of several blocks, at and beside the heights that it has" (seed: u32) {
  var rng = random.new(seed)
  slots = random_slots(edit rng)
  archive = open(hourly_with_gaps(slots))
  for _ in 0..10 {
    period = random_period(edit rng, slots.size)
    readings = sorted_readings(slots, period)
    near = rng.choice(readings) else 0
    for height in [near -% 1, near, near +% 1] {
      expect archive.exceedance(period, height) == plain_exceedance(readings, height)
    }
  }
}

test "an exceedance is withheld just when its least coverage is above the period's" (seed: u32) {
  var rng = random.new(seed)
  slots = random_slots(edit rng)
  archive = open(hourly_with_gaps(slots))
  for _ in 0..10 {
    period = random_period(edit rng, slots.size)
    readings = sorted_readings(slots, period)
    Coverage { real, missing, outside } = plain_coverage(slots, period)
    highest_met = if real == 0 { 0 } else { real * 100_000_000 / (real + missing + outside) }
    for units in [0, highest_met, min(highest_met + 1, 100_000_000), rng.below(100_000_001)] {
      least_coverage = Percent.units(units)
      for height in [Int.min_value(), rng.choice(readings) else 0, Int.max_value()] {
        answer = archive.exceedance(period, height, least_coverage)
        expect answer
          == if units <= highest_met { plain_exceedance(readings, height) } else { none }
        expect (answer is none) == (archive.percentile(period, 50, least_coverage) is none)
      }
    }
  }
}

fn zeros(count: Size) -> Text { "00".repeat(count) }
