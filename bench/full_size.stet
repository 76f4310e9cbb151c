// Tries the package on records of twenty million slots. It prints how long each part took, and
// panics if an answer is wrong, a file is too large or a long period is slow. The gate runs it by
// test/full_size.sh. The records are:
//
//   a made-up river, and noise   sizes, readings, answers against sorting, and the noise's bytes
//   long outages, short gaps     sizes, slots, known percentiles and gaps, and a million coverages
//   the long outages again       an exceedance whose least coverage is just met, or just missed
//   short gaps, then long runs   that a long gap is listed about as quickly as a short one
//   heights that rise to 4000    known exceedances
//
// On the first three rows it also times a week against periods of up to 90 years. A `time_`
// function compares times, a `check_` function compares answers, and a `try_` function does a row.

import random
import riverheights { Archive, Coverage, Exceedance, Gap, Percent, Period, Query }
import ../demo/river

const count = 20_000_000
const query_count = 1_000_000
const turn_size = 4000  // One core answers this many, so their time has no waits for other threads.
const start = Moment.from_seconds(-1_420_070_400)  // The start of 1925
const step = 150s  // This makes the record 95 years long.
const days = [7, 365, 30 * 365, 90 * 365]  // The lengths of the stretches that are timed.

fn timed<T: Owned, E>(what: Str, work: fn() -> T fails E) -> T fails E {
  began = Clock.monotonic()
  answer = work()
  Console.print("{what}: {(Clock.monotonic() - began).ms()} ms")
  answer
}

fn period_of(first: Int, end: Int) -> Period {
  Period { start: start + step * first, end: start + step * end }
}

// Each query is about `length` readings, which begin at a random place.
fn random_queries(length: Size) -> List<Query> {
  var rng = random.new(length)
  List.filled_by(query_count, _ => {
    first = rng.below(count - length + 1)
    Query {
      period: period_of(first, first + length),
      percent: Percent.units(rng.below(100_000_001)),
    }
  })
}

// Times a million queries of each length, and panics if a longer one takes over twice as long as a
// week. `time_turn` gets a turn's queries and the number of its first, and returns a time for each
// of the `ways` to ask them. The lengths take turns, and each keeps its best times, so a busy
// machine doesn't favor one.
fn time_against_a_week(ways: [Str], time_turn: fn([Query], Int) -> List<Duration>) {
  queries = days.map(length => random_queries(length * 24h / step))
  var best = days.map(_ => ways.map(_ => 1h))
  for first in 0..query_count by turn_size {
    for i, of_length in queries {
      for way, time in time_turn(of_length[first..first + turn_size], first) {
        best[i][way] = min(best[i][way], time)
      }
    }
  }

  for way, name in ways {
    for i, times in best {
      Console.print("{turn_size} {name}, of {days[i]} days: {times[way]}")
      if times[way] > best[0][way] * 2 {
        panic("{name} of {days[i]} days take over twice as long as those of a week")
      }
    }
  }
}

fn time_percentiles(archive: Archive) {
  time_against_a_week(["single percentiles", "batched percentiles"], (queries, _) => {
    began = Clock.monotonic()
    answers = queries.map(query => archive.percentile(query.period, query.percent))
    halfway = Clock.monotonic()
    together = archive.percentiles(queries)
    ended = Clock.monotonic()
    if together != answers { panic("asking in one call changed an answer") }
    if answers.any(answer => answer is none) { panic("a stretch with readings had no answer") }
    [halfway - began, ended - halfway]
  })
}

// The heights that it asks about come from anywhere in the record.
fn time_exceedances(archive: Archive, least_coverage: Percent = 0) {
  heights =
    archive.percentiles(random_queries(count)).map(height => height else panic("no readings"))
  time_against_a_week(["exceedances"], (queries, first) => {
    began = Clock.monotonic()
    answers = List.filled_by(queries.size, n => {
      archive.exceedance(queries[n].period, heights[first + n], least_coverage)
    })

    ended = Clock.monotonic()
    for n, answer in answers {
      if answer.map(found => found.above + found.at_or_below) != archive.count(queries[n].period) {
        panic("an exceedance's counts don't add up to its period's readings")
      }
    }

    [ended - began]
  })
}

fn check_against_sorting(archive: Archive, heights: [Int]) {
  var rng = random.new(1), length = count
  while length > 0 {
    first = rng.below(count - length + 1)
    var sorted = copy heights[first..first + length]
    sorted.sort_by_int(height => height)
    for tenths in 0..=1000 {
      expected = sorted[max((length * tenths).ceil_div(1000), 1) - 1]
      if archive.percentile(period_of(first, first + length), Percent.units(tenths * 100_000))
          != expected {
        panic("percentile {tenths}/10 of {length} readings from {first} should be {expected}")
      }

      above = length - sorted.partition_point(height => height <= expected)
      if archive.exceedance(period_of(first, first + length), expected)?.above != above {
        panic("{above} of {length} readings from {first} should be above {expected}")
      }
    }

    length /= 3
  }
}

fn check_coverages(archive: Archive, slots: [Int?]) {
  var missing_before: List<Int> = [0], rng = random.new(3)
  for i, slot in slots { missing_before.push(missing_before[i] + Int(slot is none)) }

  ranges = List.filled_by(query_count, _ => (rng.below(count / 2), count - rng.below(count / 2)))
  coverages = timed("a million coverages", () => {
    ranges.map(((first, end)) => archive.coverage(period_of(first, end)))
  })

  for i, (first, end) in ranges {
    missing = missing_before[end] - missing_before[first]
    if coverages[i] != Coverage { real: end - first - missing, missing, outside: 0 } {
      panic("the coverage from {first} to {end} is wrong")
    }
  }
}

// Returns the file's checksum.
fn try_record(name: Str, heights: [Int]) -> u64 {
  Console.print("== {name}")
  file = timed("build", () => riverheights.build(heights, start, step))
  range = (heights.max() else panic("no readings")) - (heights.min() else panic("no readings"))
  packed = count * range.bit_width() / 8
  overhead = 100.0 * F64(file.size - packed) / F64(packed)
  Console.print(
    "{file.size.with_commas()} bytes, {overhead.to_fixed(2)}% over {range.bit_width()} bits each"
  )
  if overhead > 3.3 { panic("the file is too large") }

  checksum = file.load_le64(file.size - 8)
  archive = timed("open", () => riverheights.open(file))
  time_percentiles(archive)
  time_exceedances(archive)
  check_against_sorting(archive, heights)
  for index in 0..count by 7 {
    if archive.reading(index) != heights[index] { panic("reading {index} is wrong") }
  }

  checksum
}

// A record with gaps, and what it has to give.
type Case {
  name: Str,
  is_missing: fn(Int) -> Bool,
  real: Size,
  percentiles: List<Int?>,  // The 5th, the 50th and the 99.9th
  gap_count: Size,
  first_gap: Gap,
  last_gap: Gap,
  max_bytes: Size,
}

fn is_in_outage(index: Int) -> Bool { index % 10_000 >= 9600 }

fn is_between_hours(index: Int) -> Bool { index % 4 != 0 }

// Returns the archive that it built.
fn try_gaps(case: Case) -> Archive {
  Console.print("== {case.name}")
  slots = List<Int?>.filled_by(count, i => if case.is_missing(i) { none } else { i % 4001 })
  file = timed("build", () => riverheights.build_with_gaps(slots, start, step))
  Console.print("{file.size.with_commas()} bytes")
  if file.size > case.max_bytes { panic("the file is too large") }

  archive = timed("open", () => riverheights.open(file))
  whole = period_of(0, count)
  percents: List<Percent> = [5, 50, 99.9]
  if percents.map(percent => archive.percentile(whole, percent)) != case.percentiles {
    panic("a percentile is wrong")
  }

  if archive.count(whole) != case.real { panic("the count is wrong") }
  gaps = timed("list the gaps", () => archive.gaps(whole))
  if gaps.size != case.gap_count or gaps.first() != case.first_gap or gaps.last() != case.last_gap {
    panic("the gaps are wrong")
  }

  for index in 0..count by 7 {
    if archive.reading(index) != slots[index] { panic("slot {index} is wrong") }
  }

  check_coverages(archive, slots)
  time_percentiles(archive)
  time_exceedances(archive)
  archive
}

// The archive has to be that of the long outages, where just 96% of the slots are real.
fn try_least_coverage(archive: Archive) {
  Console.print("== long outages, with a least coverage")
  whole = period_of(0, count)
  expected = Exceedance { above: 9_597_081, at_or_below: 9_602_919, share_above: 49.984797 }
  if archive.exceedance(whole, 2000, least_coverage: 96) != expected {
    panic("the exceedance is wrong where its least coverage is just met")
  }

  if archive.exceedance(whole, 2000, least_coverage: 96.000001) is not none {
    panic("there's an exceedance where its least coverage is just missed")
  }

  // A week misses at most 400 of its 4,032 slots, so every stretch meets this and has an answer.
  time_exceedances(archive, least_coverage: 90)
}

// The early gaps make the map a bit vector, and a listing mustn't go through the later bits.
fn try_long_runs() {
  Console.print("== short gaps, and then long runs")
  slots = List<Int?>.filled_by(count, i => {
    if (i < count / 10 and is_between_hours(i)) or i >= count / 2 { none } else { 0 }
  })

  archive = riverheights.open(riverheights.build_with_gaps(slots, start, step))
  var best = [1h, 1h]
  for _ in 0..200 {
    for i, reach in [2000, count / 3] {
      period = period_of(count / 2 - reach, count / 2 + reach)
      began = Clock.monotonic()
      for _ in 0..100 {
        if archive.gaps(period) != [Gap { position: count / 2, slots: reach }] {
          panic("the last gap is wrong")
        }
      }

      best[i] = min(best[i], Clock.monotonic() - began)
    }
  }

  Console.print("100 listings of a short gap: {best[0]}, and of a long one: {best[1]}")
  if best[1] > best[0] * 5 {
    panic("a gap that's 3,000 times as long takes over 5 times as long")
  }
}

fn try_known_exceedances() {
  Console.print("== heights that rise to 4000, over and over")
  archive = riverheights.open(riverheights.build(List.filled_by(count, i => i % 4001), start, 15m))
  whole = Period { start, end: start + 15m * count }
  most = Period { start: start + 15m * 1000, end: start + 15m * 19_000_000 }
  cases = [
    (whole, 0, Exceedance { above: 19_995_001, at_or_below: 4999, share_above: 99.975005 }),
    (whole, 2000, Exceedance { above: 9_997_001, at_or_below: 10_002_999, share_above: 49.985005 }),
    (whole, 3999, Exceedance { above: 4998, at_or_below: 19_995_002, share_above: 0.02499 }),
    (most, 3500, Exceedance { above: 2_374_000, at_or_below: 16_625_000, share_above: 12.495395 }),
  ]

  for (period, height, expected) in cases {
    if archive.exceedance(period, height) != expected {
      panic("the exceedance of {height} is wrong")
    }
  }
}

fn main() {
  _ = try_record("a made-up river", river.made_up_heights(count, step))

  // Noise has no runs to speed up the build, and its queries touch all parts of every level.
  var rng = random.new(2)
  checksum = try_record("noise", List.filled_by(count, _ => rng.below(1 << 16)))

  // The first version of the package wrote this, a level at a time.
  if checksum != 0xf784_852f_fdd5_ee00 { panic("the file's bytes have changed") }

  outages = try_gaps(Case {
    name: "long outages",
    is_missing: is_in_outage,
    real: 19_200_000,
    percentiles: [198, 2000, 3997],
    gap_count: 2000,
    first_gap: Gap { position: 9600, slots: 400 },
    last_gap: Gap { position: 19_999_600, slots: 400 },
    max_bytes: 29_777_552,
  })

  _ = try_gaps(Case {
    name: "millions of short gaps",
    is_missing: is_between_hours,
    real: 5_000_000,
    percentiles: [200, 2000, 3996],
    gap_count: 5_000_000,
    first_gap: Gap { position: 1, slots: 3 },
    last_gap: Gap { position: 19_999_997, slots: 3 },
    max_bytes: 10_492_480,
  })

  try_least_coverage(outages)
  try_long_runs()
  try_known_exceedances()
}
