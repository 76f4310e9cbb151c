// Builds twenty million readings and asks a million questions. It prints how long each part took,
// and panics if an answer is wrong, the file is too large or a long stretch is slow.

import random
import riverheights { Archive, Percent, Period, Query }
import ../demo/river

const count = 20_000_000
const query_count = 1_000_000
const turn_size = 4000  // One core answers this many, so their time has no waits for other threads.
const start = Moment.from_seconds(-1_420_070_400)  // The start of 1925
const step = 150s  // This makes the record 95 years long.

fn timed<T: Owned, E>(what: Str, work: fn() -> T fails E) -> T fails E {
  began = Clock.monotonic()
  answer = work()
  Console.print("{what}: {(Clock.monotonic() - began).ms()} ms")
  answer
}

fn period_of(first: Int, end: Int) -> Period {
  Period { start: start + step * first, end: start + step * end }
}

// Each query is about `length` readings, which begin at a random place.
fn random_queries(length: Size) -> List<Query> {
  var rng = random.new(length)
  List.filled_by(query_count, _ => {
    first = rng.below(count - length + 1)
    Query {
      period: period_of(first, first + length),
      percent: Percent.units(rng.below(100_000_001)),
    }
  })
}

// How long a turn of queries takes, asked one at a time and in one call.
type Times { singly: Duration, together: Duration }

fn time_turn(archive: Archive, queries: [Query]) -> Times {
  began = Clock.monotonic()
  answers = queries.map(query => archive.percentile(query.period, query.percent))
  halfway = Clock.monotonic()
  together = archive.percentiles(queries)
  times = Times { singly: halfway - began, together: Clock.monotonic() - halfway }
  if together != answers { panic("asking in one call changed an answer") }
  if answers.any(answer => answer is none) { panic("a stretch with readings had no answer") }
  times
}

// The lengths take turns, and each keeps its best time, so a busy machine doesn't favor one.
fn compare_lengths(archive: Archive) {
  days = [7, 365, 30 * 365, 90 * 365]
  queries = days.map(length => random_queries(length * 24h / step))
  var best = days.map(_ => Times { singly: 1h, together: 1h })
  for first in 0..query_count by turn_size {
    for i, of_length in queries {
      Times { singly, together } = time_turn(archive, of_length[first..first + turn_size])
      best[i] = Times {
        singly: min(best[i].singly, singly),
        together: min(best[i].together, together),
      }
    }
  }

  week = best[0]
  for i, times in best {
    Console.print(
      "{turn_size} percentiles of {days[i]} days: {times.singly}, or {times.together} in one call"
    )
    if times.singly > week.singly * 2 or times.together > week.together * 2 {
      panic("a long stretch takes over twice as long as a week")
    }
  }
}

fn compare_with_sorting(archive: Archive, heights: [Int]) {
  var rng = random.new(1), length = count
  while length > 0 {
    first = rng.below(count - length + 1)
    var sorted = copy heights[first..first + length]
    sorted.sort_by_int(height => height)
    for tenths in 0..=1000 {
      expected = sorted[max((length * tenths).ceil_div(1000), 1) - 1]
      if archive.percentile(period_of(first, first + length), Percent.units(tenths * 100_000))
          != expected {
        panic("percentile {tenths}/10 of {length} readings from {first} should be {expected}")
      }
    }

    length /= 3
  }
}

// Returns the file's checksum.
fn try_record(name: Str, heights: [Int]) -> u64 {
  Console.print("== {name}")
  file = timed("build", () => riverheights.build(heights, start, step))
  range = (heights.max() else panic("no readings")) - (heights.min() else panic("no readings"))
  packed = count * range.bit_width() / 8
  overhead = 100.0 * F64(file.size - packed) / F64(packed)
  Console.print(
    "{file.size.with_commas()} bytes, {overhead.to_fixed(2)}% over {range.bit_width()} bits each"
  )
  if overhead > 3.3 { panic("the file is too large") }

  checksum = file.load_le64(file.size - 8)
  archive = timed("open", () => riverheights.open(file))
  compare_lengths(archive)
  compare_with_sorting(archive, heights)
  for index in 0..count by 7 {
    if archive.reading(index) != heights[index] { panic("reading {index} is wrong") }
  }

  checksum
}

fn main() {
  _ = try_record("a made-up river", river.made_up_heights(count, step))

  // Noise has no runs to speed up the build, and its queries touch all parts of every level.
  var rng = random.new(2)
  checksum = try_record("noise", List.filled_by(count, _ => rng.below(1 << 16)))

  // The first version of the package wrote this, a level at a time.
  if checksum != 0xf784_852f_fdd5_ee00 { panic("the file's bytes have changed") }
}
