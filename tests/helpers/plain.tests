// Slow, plain versions of the queries, for hourly records that start at `midnight`. They call none
// of the package's code, so that one slip can't change both.

import riverheights { Coverage, Exceedance, Percent, Period }
import ./records { midnight }

// Picks out the period's real readings one by one, and sorts them.
pub fn sorted_readings(slots: [Int?], period: Period) -> List<Int> {
  var stretch = List<Int>()
  for hour, slot in slots {
    if slot is some(height) and period.start <= midnight + 1h * hour < period.end {
      stretch.push(height)
    }
  }

  stretch.sorted()
}

// Counts along the sorted readings.
pub fn plain_percentile(sorted: [Int], percent: Percent) -> Int? {
  for passed, height in sorted {
    if (passed + 1) * 100_000_000 >= percent.units * sorted.size { return height }
  }

  none
}

// Compares each real reading with the height.
pub fn plain_exceedance(readings: [Int], height: Int) -> Exceedance? {
  if readings.is_empty() { return none }
  above = readings.count(reading => reading > height)
  Exceedance {
    above,
    at_or_below: readings.count(reading => reading <= height),
    share_above: Percent.units((above * 100_000_000).ceil_div(readings.size)),
  }
}

// Goes through every hour that a random period can have.
pub fn plain_coverage(slots: [Int?], period: Period) -> Coverage {
  var coverage = Coverage { real: 0, missing: 0, outside: 0 }
  for hour in -10..slots.size + 10 {
    if not (period.start <= midnight + 1h * hour < period.end) { continue }
    if not (0 <= hour < slots.size) {
      coverage.outside += 1
    } else if slots[hour] is none {
      coverage.missing += 1
    } else {
      coverage.real += 1
    }
  }

  coverage
}
