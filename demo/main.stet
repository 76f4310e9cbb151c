// Stores a century of hourly readings, and asks how high the river ran.

import riverheights { Period }
import time
import ./river

fn date(year: Int, month: Int, day: Int) -> time.Date {
  time.Date.of(year, month, day) else panic("the demo's dates are real")
}

fn main() {
  start = date(1925, 1, 1)
  heights = river.made_up_heights(24 * time.days_between(start, date(2025, 1, 1)), 1h)

  // A real program would save these bytes with `io.save`, and later open what `io.read` returns.
  file = riverheights.build(heights, start.start_of_day(), 1h)
  Console.print("{heights.size.with_commas()} readings in {file.size.with_commas()} bytes")
  archive = riverheights.open(file)

  for (name, period) in [
    ("The century", Period.days(start, date(2024, 12, 31))),
    ("February 1953", Period.days(date(1953, 2, 1), date(1953, 2, 28))),
    ("Summer 1976", Period.days(date(1976, 6, 1), date(1976, 8, 31))),
    ("1900", Period.days(date(1900, 1, 1), date(1900, 12, 31))),
  ] {
    Console.print("{name}: {summary(archive, period) else "no readings"}")
  }
}

fn summary(archive: riverheights.Archive, period: Period) -> Text? {
  median = try archive.median(period)
  high = try archive.percentile(period, 99)
  peak = try archive.percentile(period, 100)
  "median {median} mm, 99th percentile {high} mm, peak {peak} mm"
}
