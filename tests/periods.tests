// Every kind of query agrees on which slots a period has, wherever its ends fall.

import riverheights { Period, build_with_gaps, open }
import ./helpers/answers { coverage_in, exceedance_in, gaps_in }
import ./helpers/records { date, five_of_ten_missing, from_march, slots_in }

test "days have the right slots in a record that starts before 1970, with a step of 7 hours" {
  (eve, new_year) = (date(1969, 12, 31), date(1970, 1, 1))
  slots: List<Int?> = [none, none, 430, 655, none, 1210, 980, 702, 561]
  file = build_with_gaps(slots, eve.start_of_day() + 3h, 7h)
  archive = open(file)

  before = Period.days(eve, eve)
  expect coverage_in(file, before) == (1, 2, 0) and gaps_in(file, before) == [(0, 2)]
  expect archive.median(before) == 430

  after = Period.days(new_year, new_year)
  expect coverage_in(file, after) == (3, 1, 0) and gaps_in(file, after) == [(4, 1)]
  expect archive.median(after) == 980

  around = Period.days(date(1969, 12, 30), date(1970, 1, 2))
  expect coverage_in(file, around) == (6, 3, 4) and archive.median(around) == 655
  expect exceedance_in(file, around, 600) == (4, 2, 66.666667)
}

fn in_march(day: Int, time_of_day: Duration) -> Moment {
  date(2024, 3, day).start_of_day() + time_of_day
}

test "a period may begin and end between slots" {
  file = five_of_ten_missing()
  period = Period { start: in_march(2, 6h), end: in_march(4, 6h) }
  expect coverage_in(file, period) == (3, 1, 0) and gaps_in(file, period) == [(5, 1)]
  expect open(file).percentile(period, 50, least_coverage: 75) == 980
  expect exceedance_in(file, period, 600, least_coverage: 75) == (2, 1, 66.666667)
  expect open(file).percentile(period, 50, least_coverage: 75.000001) is none
  expect exceedance_in(file, period, 600, least_coverage: 75.000001) is none
}

test "a period of one microsecond has the slot that's at its start" {
  file = five_of_ten_missing()
  period = Period { start: in_march(2, 12h), end: in_march(2, 12h + 1us) }
  expect coverage_in(file, period) == (1, 0, 0)
  expect open(file).percentile(period, 50, least_coverage: 100) == 1210
}

test "a period that lies between two slots has nothing" {
  file = five_of_ten_missing()
  period = Period { start: in_march(2, 12h + 1us), end: in_march(3, 0h) }
  expect coverage_in(file, period) == (0, 0, 0) and gaps_in(file, period).is_empty()
  expect open(file).median(period) is none and exceedance_in(file, period, 600) is none
}

test "slots that outrun the calendar come back by index, but are in no period" {
  slots: List<Int?> = [412, none, 1210, none, 980]
  file = from_march(slots, 3_650_000 * 24h)
  archive = open(file)
  expect slots_in(archive) == slots
  expect archive.time_of(1) == in_march(1, 3_650_000 * 24h)
  expect archive.time_of(2) is none and archive.time_of(4) is none

  reach = 1us * (1 << 59)
  widest = Period { start: Moment.epoch() - reach, end: Moment.epoch() + reach }
  expect widest.start.micros() == -(1 << 59) and widest.end.micros() == 1 << 59
  expect coverage_in(file, widest) == (1, 1, 1) and gaps_in(file, widest) == [(1, 1)]
  expect archive.percentile(widest, 100) == 412 and exceedance_in(file, widest, 600) == (0, 1, 0)
}
