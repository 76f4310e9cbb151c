// Every slot comes back as it was given, by its position or by its time.

import riverheights { Step, build, open }
import ./helpers/records { all_dates, as_slots, from_march, hourly, hourly_with_gaps, midnight }
import ./helpers/records { slots_in, stand_ins, two_years }

test "every reading comes back, with its time" (heights: List<Int>, start: Moment, step: Step) {
  archive = open(build(heights, start, step))
  expect slots_in(archive) == as_slots(heights)
  expect archive.start() == start and archive.step() == step
  expect archive.reading(-1) is none and archive.reading(heights.size) is none
}

test "every slot comes back, at its own time" (slots: List<Int?>) {
  archive = open(hourly_with_gaps(slots))
  expect slots_in(archive) == slots
  for hour, slot in slots { expect archive.reading_at(midnight + 1h * hour) == slot }
  expect archive.reading(-1) is none and archive.reading(slots.size) is none
}

test "readings come back from an empty record, a level river and the widest range" {
  heights: List<Int> = each([], [-7], [5, 5, 5], [Int.max_value(), Int.min_value(), 0, -1])
  expect slots_in(open(hourly(heights))) == as_slots(heights)
}

test "a reading is found by its time" {
  archive = open(hourly([310, 325, 298]))
  expect archive.reading_at(midnight + 2h) == 298 and archive.time_of(2) == midnight + 2h
  expect archive.reading_at(midnight + 90m) is none
}

test "no height stands for a missing reading" {
  archive = open(from_march(stand_ins(), 1us))
  expect slots_in(archive) == stand_ins() and archive.percentile(all_dates(), 50) == -9999
}

test "every slot may be missing" {
  archive = open(from_march(List<Int?>.filled(1000, none)))
  expect archive.size() == 1000 and archive.median(two_years()) is none
}
