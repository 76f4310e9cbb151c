// Every slot comes back as it was given, by its position or by its time.

import riverheights { Step, build, open }
import ./helpers/records { all_dates, as_slots, from_march, hourly, hourly_with_gaps, midnight }
import ./helpers/records { date, five_of_ten_missing, march, slots_in, stand_ins, two_years }

test "every reading comes back, with its time" (heights: List<Int>, start: Moment, step: Step) {
  archive = open(build(heights, start, step))
  expect slots_in(archive) == as_slots(heights)
  expect archive.start() == start and archive.step() == step
  expect archive.reading(-1) is none and archive.reading(heights.size) is none
}

test "every slot comes back, at its own time" (slots: List<Int?>) {
  archive = open(hourly_with_gaps(slots))
  expect slots_in(archive) == slots
  for hour, slot in slots { expect archive.reading_at(midnight + 1h * hour) == slot }
  expect archive.reading(-1) is none and archive.reading(slots.size) is none
}

test "readings come back from an empty record, a level river and the widest range" {
  heights: List<Int> = each([], [-7], [5, 5, 5], [Int.max_value(), Int.min_value(), 0, -1])
  expect slots_in(open(hourly(heights))) == as_slots(heights)
}

test "a reading is found by its time" {
  archive = open(hourly([310, 325, 298]))
  expect archive.reading_at(midnight + 2h) == 298 and archive.time_of(2) == midnight + 2h
  expect archive.reading_at(midnight + 90m) is none
}

test "no height stands for a missing reading" {
  archive = open(from_march(stand_ins(), 1us))
  expect slots_in(archive) == stand_ins() and archive.percentile(all_dates(), 50) == -9999
}

test "-9999 is a real height, which widens a file where a missing slot doesn't" {
  stand_in = from_march([412, -9999, 655, 1210, 980, 702, 561, 498])
  expect stand_in.size == 1416
  expect open(stand_in).percentile(march(1, 4), 0) == -9999
  expect open(stand_in).median(march(1, 4)) == 561

  missing = from_march([412, none, 655, 1210, 980, 702, 561, 498])
  expect missing.size == 1048
  expect open(missing).percentile(march(1, 4), 0) == 412
  expect open(missing).median(march(1, 4)) == 655
}

test "every slot may be missing" {
  archive = open(from_march(List<Int?>.filled(1000, none)))
  expect archive.size() == 1000 and archive.median(two_years()) is none
}

test "the lowest and highest Ints are no slot's index, and no reading's rank" {
  archive = open(five_of_ten_missing())
  number = each(Int.min_value(), Int.max_value())
  expect archive.reading(number) is none and archive.time_of(number) is none
  expect archive.nth_lowest(march(1, 5), number) is none
}

test "a missing slot has a time, but an index outside the record has none" {
  archive = open(five_of_ten_missing())
  expect archive.time_of(9) == date(2024, 3, 5).start_of_day() + 12h
  expect archive.time_of(-1) is none and archive.time_of(10) is none
}
