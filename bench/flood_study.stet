// Times a flood study of one gauge, and prints the mean time of each part. It also prints a sum of
// the answers, which a change to the package mustn't alter.
//
//     stet build bench/flood_study.stet && tmp/flood_study [river|noise|wide] [READINGS]

import io
import random
import riverheights { Archive, Percent, Period, Query }
import ../demo/river

const start = Moment.from_seconds(-1_420_070_400)  // The start of 1925
const step = 150s
const day = 24h
const year = 365 * day
const lengths = [day, 7 * day, 30 * day, year, 30 * year]
const query_count = 1_000_000
const rounds = 5
const path = "tmp/flood_study.bin"

type Stopwatch { began: MonotonicTime, totals: Map<Text, Duration> = Map() }

fn Stopwatch.restart(edit self) { @began = Clock.monotonic() }

fn Stopwatch.lap(edit self, part: Str) {
  @totals.get_or_insert(part, 0s) += Clock.monotonic() - @began
  @restart()
}

fn random_queries(edit rng: random.Rng, count: Size) -> List<Query> {
  List.filled_by(query_count, _ => {
    first = start + step * rng.below(count)
    Query {
      period: Period { start: first, end: first + lengths[rng.below(lengths.size)] },
      percent: Percent.units(rng.below(100_000_001)),
    }
  })
}

fn found(height: Int?) -> Int { height else panic("the study only asks about the record") }

fn save(heights: [Int], edit watch: Stopwatch) {
  watch.restart()
  file = riverheights.build(heights, start, step)
  watch.lap("build")
  io.save(path, file)
  watch.lap("save")
}

fn load(edit watch: Stopwatch) -> Archive {
  watch.restart()
  file = io.read(path)
  watch.lap("read")
  archive = riverheights.open(file)
  watch.lap("open")
  archive
}

// Returns the sum of the answers.
fn ask_percentiles(archive: Archive, edit rng: random.Rng, edit watch: Stopwatch) -> Int {
  var queries = random_queries(edit rng, archive.size()), sum = 0
  watch.restart()
  for query in queries {
    sum += found(archive.percentile(query.period, query.percent))
  }

  watch.lap("percentiles one at a time")

  queries = random_queries(edit rng, archive.size())
  watch.restart()
  for answer in archive.percentiles(queries) { sum += found(answer) }
  watch.lap("percentiles together")
  sum
}

// Returns the sum of the readings.
fn ask_readings(archive: Archive, edit rng: random.Rng, edit watch: Stopwatch) -> Int {
  moments = List.filled_by(query_count, _ => start + step * rng.below(archive.size()))
  var sum = 0
  watch.restart()
  for moment in moments { sum += found(archive.reading_at(moment)) }
  watch.lap("scattered readings")

  in_year = min(year / step, archive.size())
  first = rng.below(archive.size() - in_year + 1)
  for index in first..first + in_year { sum += found(archive.reading(index)) }
  watch.lap("a year's readings in order")
  sum
}

fn main() {
  args = Env.args()
  count = if args.get(1) is some(arg) { arg.to_int() else panic("not a count") } else { 20_000_000 }
  var rng = random.new(1), watch = Stopwatch { began: Clock.monotonic() }, sum = 0
  heights = match args.first() {
    "noise" => List.filled_by(count, _ => rng.below(1 << 16))
    "wide" => List.filled_by(count, _ => rng.below(1 << 40))
    else => river.made_up_heights(count, step)
  }

  io.make_folders("tmp")
  for _ in 0..rounds {
    save(heights, edit watch)
    archive = load(edit watch)
    sum += ask_percentiles(archive, edit rng, edit watch)
    sum += ask_readings(archive, edit rng, edit watch)
  }

  io.remove(path)

  for part, total in watch.totals { Console.print("{part}: {total / rounds}") }
  Console.print("the answers add up to {sum}")
}
