fn day(of_march: Int) -> time.Date {
  time.Date.of(2024, 3, of_march) else panic("March has that day")
}

fn hourly_for_three_days() -> Timeline {
  Timeline { start: day(10).start_of_day(), step: 1h, count: 72 }
}

test "a period of days includes its first and its last" {
  timeline = hourly_for_three_days()
  expect timeline.slot_range(Period.days(day(10), day(10))) == (0, 24)
  expect timeline.slot_range(Period.days(day(11), day(12))) == (24, 72)
  expect timeline.slot_range(Period.days(day(1), day(31))) == (0, 72)
}

test "a period that's backward, or outside the record, has no readings" {
  (first, last) = each((12, 10), (11, 10), (1, 9), (13, 31))
  (start, end) = hourly_for_three_days().slot_range(Period.days(day(first), day(last)))
  expect start == end
}

test "a period has a reading at its start, but not one at its end" {
  timeline = hourly_for_three_days()
  (start, end) = (timeline.start + 1h, timeline.start + 3h)
  expect timeline.slot_range(Period { start, end }) == (1, 3)
  expect timeline.slot_range(Period { start: start + 1us, end: end + 1us }) == (2, 4)
}

test "only a reading's exact time finds it" {
  timeline = hourly_for_three_days()
  expect timeline.time_of(24) == day(11).start_of_day()
  expect timeline.time_of(-1) is none and timeline.time_of(72) is none
  expect timeline.position_at(timeline.start + 5h) == 5
  expect timeline.position_at(timeline.start + each(-1h, 90m, 72h)) is none
}

test "a record can run past the last Moment" {
  timeline = Timeline { start: day(10).start_of_day(), step: 24h, count: 20_000_000 }
  expect timeline.slot_range(Period.days(day(11), day(12))) == (1, 3)
  expect timeline.time_of(19_999_999) is none
}

test "a period's times are counted on both sides of the record" {
  timeline = hourly_for_three_days()
  expect timeline.times_in(Period.days(day(1), day(31))) == 31 * 24
  expect timeline.times_in(Period.days(day(12), day(10))) == 0
  (start, end) = (timeline.start - 3h, timeline.start - 1h)
  expect timeline.times_in(Period { start, end }) == 2
  expect timeline.times_in(Period { start: start + 1us, end }) == 1
  expect timeline.times_in(Period { start, end: end + 1us }) == 3
}
