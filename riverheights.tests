import codec
import crc
import random

const midnight = Moment.from_seconds(1_700_006_400)

fn hourly(heights: [Int]) -> List<u8> { build(heights, midnight, 1h) }

fn readings_in(archive: Archive) -> List<Int> {
  List.filled_by(archive.size(), i => archive.reading(i) else panic("that reading exists"))
}

// These fill more than one block on each level.
fn sample_heights() -> List<Int> { List.filled_by(600, i => i * i % 7 - 2) }

test "every reading comes back, with its time" (heights: List<Int>, start: Moment, step: Step) {
  archive = open(build(heights, start, step))
  expect readings_in(archive) == heights
  expect archive.start() == start and archive.step() == step
  expect archive.reading(-1) is none and archive.reading(heights.size) is none
}

test "no readings, a level river, and the widest range" {
  heights: List<Int> = each([], [-7], [5, 5, 5], [Int.max_value(), Int.min_value(), 0, -1])
  expect readings_in(open(hourly(heights))) == heights
}

test "the extremes are found in whichever core's part they are" {
  var heights = List.filled(2 * heights_per_core + 1, 5)
  at = each(0, heights_per_core - 1, heights_per_core, 2 * heights_per_core - 1)
  (heights[at], heights[at + 1]) = each((-3, 9), (9, -3))
  expect extremes(heights) == (-3, 9)
}

test "a reading is found by its time" {
  archive = open(hourly([310, 325, 298]))
  expect archive.reading_at(midnight + 2h) == 298 and archive.time_of(2) == midnight + 2h
  expect archive.reading_at(midnight + 90m) is none
}

// The plain version: picks out the period's readings one by one, sorts them, and counts along.
fn sorted_stretch(heights: [Int], period: Period) -> List<Int> {
  var stretch = List<Int>()
  for hour, height in heights {
    if period.start <= midnight + 1h * hour < period.end { stretch.push(height) }
  }

  stretch.sorted()
}

fn plain_percentile(sorted: [Int], percent: Percent) -> Int? {
  for passed, height in sorted {
    if (passed + 1) * 100_000_000 >= percent.units * sorted.size { return height }
  }

  none
}

fn minutes(start: Int, end: Int) -> Period {
  Period { start: midnight + 1m * start, end: midnight + 1m * end }
}

type Minute = Int where -120 <= it <= 1200

test "a percentile is what sorting and counting gives" (
  heights: List<Int>,
  start: Minute,
  end: Minute,
  percent: Percent,
) {
  archive = open(hourly(heights))
  for period in [minutes(start, end), minutes(end, start), minutes(start, 1_000_000)] {
    sorted = sorted_stretch(heights, period)
    expect archive.count(period) == sorted.size
    expect archive.percentiles([Query { period, percent }]) == [plain_percentile(sorted, percent)]
    expect archive.percentile(period, percent) == plain_percentile(sorted, percent)
    for rank in -1..=sorted.size { expect archive.nth_lowest(period, rank) == sorted.get(rank) }
  }
}

test "so it is in a record of several blocks, at any width" (seed: u32, width: wavelet.Width) {
  var rng = random.new(seed)
  heights = List.filled_by(rng.below(1500), _ => Int.wrap(rng.next()) >> min(64 - width, 63))
  archive = open(hourly(heights))
  for _ in 0..10 {
    start = rng.between(-100, 60 * heights.size)
    period = minutes(start, rng.between(start, 60 * heights.size + 100))
    percent = Percent.units(rng.below(100_000_001))
    expect archive.percentile(period, percent)
      == plain_percentile(sorted_stretch(heights, period), percent)
  }
}

test "many queries at once get their own answers, in order" {
  heights = sample_heights().first_items(each(0, 1, 40))
  count = each(0, 1, wavelet.batch_size, wavelet.batch_size + 1, queries_per_core + 100)
  var rng = random.new(count)

  // About a quarter of these periods have no readings.
  queries = List.filled_by(count, _ => Query {
    period: minutes(rng.between(-300, 1800), rng.between(0, 2700)),
    percent: Percent.units(rng.below(100_000_001)),
  })

  expected =
    queries.map(query => plain_percentile(sorted_stretch(heights, query.period), query.percent))
  expect open(hourly(heights)).percentiles(queries) == expected
}

test "a percent is read from text exactly, or not at all" {
  expect parse_percent("99.9") == 99.9 and parse_percent("0") == 0 and parse_percent("100") == 100
  expect parse_percent(each("", "half", "-1", "100.000001", "0.0000001")) is none
}

test "percentiles, worked by hand" {
  archive = open(hourly([40, 15, 50, 20, 35, 20]))
  all = minutes(0, 360)
  expect archive.percentile(all, 0) == 15 and archive.percentile(all, 100) == 50
  expect archive.median(all) == 20 and archive.percentile(all, 50.1) == 35
  expect archive.median(minutes(0, 180)) == 40
  expect archive.median(minutes(1, 59)) is none and archive.median(minutes(180, 0)) is none
  expect open(hourly([])).median(all) is none and open(hourly([9, 9])).median(all) == 9
}

// Files that are already saved have to go on opening, so these bytes may never change.
test "the format, worked by hand" {
  expected = [
    "5249564552574d01",  // The name and version
    "0300000000000000",  // 3 readings
    "40420f0000000000",  // A second into 1970
    "e803000000000000",  // A millisecond apart
    "ffffffffffffffff",  // The lowest is -1, so the codes are 3, 0 and 2
    "0200000000000000",  // The highest is 2
    zeros(16),
    "05{zeros(63)}02{zeros(31)}",  // The high bits of 3, 0 and 2, and their counts
    "02{zeros(63)}01{zeros(31)}",  // The low bits of 0, 3 and 2, and their counts
    "c7c2dd7204df39fb",            // The checksum
  ]

  expect codec.hex(build([2, -1, 1], Moment.from_seconds(1), 1ms)) == expected.join("")
}

test "a file that's cut short anywhere, or added to, is refused" {
  file = hourly(sample_heights())
  for size in 0..file.size { expect open(copy file[..size]) fails :truncated }
  expect open(file + [0]) fails :trailing_bytes
}

test "a file with any one bit flipped is refused" {
  file = hourly(sample_heights())
  for bit in 0..8 * file.size { expect open(with_bit_flipped(file, bit)) fails _ }
}

test "a file with a run of bytes overwritten is refused" (seed: u32) {
  var rng = random.new(seed), file = hourly(sample_heights())
  at = rng.below(file.size)
  noise = rng.bytes(rng.below(file.size - at) + 1)
  if noise == file[at..at + noise.size] { return }
  file[at..at + noise.size].copy_from(noise)
  expect open(file) fails _
}

test "a refusal says what's wrong" {
  file = hourly(sample_heights())
  expect open(copy "date,height\n".bytes) fails :not_an_archive
  expect open(with_bit_flipped(file, 7 * 8 + 1)) fails :unknown_version(3)
  expect open(with_bit_flipped(file, header.size * 8)) fails :bad_checksum
  expect open(with_new_checksum(with_bit_flipped(file, header.size * 8))) fails :inconsistent
  expect "{Refusal.unknown_version(3)}" == "the file is in format 3, and only format 1 is known"
}

test "even with a matching checksum, a file opens only if build could have made it" {
  heights: List<Int> = each([], [4, 4], [Int.max_value() - 2, Int.max_value()], sample_heights())
  file = hourly(heights)
  for bit in 0..8 * file.size {
    forged = with_new_checksum(with_bit_flipped(file, bit))
    archive = open(forged) catch _ { continue }

    // A level river's file is the same size for any count, so this can be one of 2^55 readings.
    if archive.size() > 10_000 {
      expect heights.all(height => archive.reading(archive.size() - 1) == height)
    } else {
      expect build(readings_in(archive), archive.start(), archive.step()) == forged
    }
  }
}

// The counts of 70,000 readings are in two groups. At 60 bits each, 300,000 readings also get an
// index and a checksum in three parts.
test "a large file is refused wherever it's damaged" {
  set_time_limit(120s)
  (count, width) = each((70_000, 3), (300_000, 60))
  var rng = random.new(count)
  file = hourly(List.filled_by(count, _ => rng.below(1 << width)))
  expect open(file).size() == count
  expect open(copy file[..file.size - 1]) fails :truncated

  // These places come from the format, as the top of bitvector.stet describes it.
  blocks = count / 512 + 1
  level_size = (file.size - header.size - 8) / width
  groups_end = 8 * (66 * blocks + 8 * blocks.ceil_div(128))
  places = [
    count - 600,  // A reading that a count covers
    count,        // The padding after the bits
    512 * blocks - 1,
    512 * blocks,  // The blocks' counts
    528 * blocks - 1,
    528 * blocks,  // The groups' counts
    groups_end - 1,
    8 * level_size - 1,  // The padding after the counts
  ]

  for level in [0, width / 2, width - 1] {
    for place in places {
      damaged = with_bit_flipped(file, 8 * (header.size + level * level_size) + place)
      expect open(damaged) fails :bad_checksum
      expect open(with_new_checksum(damaged)) fails :inconsistent
    }
  }
}

fn zeros(count: Size) -> Text { "00".repeat(count) }

fn with_bit_flipped(file: [u8], bit: Size) -> List<u8> {
  var changed = copy file
  changed[bit / 8] ^= u8(1) << (bit % 8)
  changed
}

fn with_new_checksum(take file: List<u8>) -> List<u8> {
  file.store_le64(file.size - 8, crc.crc64(0, file[..file.size - 8]))
  file
}
