// The bytes that a record is written as. Files that are already saved have to go on opening, so
// these may never change.

import codec
import riverheights { build, build_with_gaps }
import ./helpers/records { as_slots, eight_readings, from_march, hourly, hourly_with_gaps }
import ./helpers/tampering { with_new_checksum }

fn zeros(count: Size) -> Text { "00".repeat(count) }

test "the format without gaps, worked by hand" {
  expected = [
    "5249564552574d01",  // The name and version
    "0300000000000000",  // 3 readings
    "40420f0000000000",  // A second into 1970
    "e803000000000000",  // A millisecond apart
    "ffffffffffffffff",  // The lowest is -1, so the codes are 3, 0 and 2
    "0200000000000000",  // The highest is 2
    zeros(16),
    "05{zeros(63)}02{zeros(31)}",  // The high bits of 3, 0 and 2, and their counts
    "02{zeros(63)}01{zeros(31)}",  // The low bits of 0, 3 and 2, and their counts
    "c7c2dd7204df39fb",            // The checksum
  ]

  expect codec.hex(build([2, -1, 1], Moment.from_seconds(1), 1ms)) == expected.join("")
}

test "the format with a list of gaps, worked by hand" {
  expected = [
    "5249564552574d02",            // The name and version
    "0700000000000000",            // 7 slots
    "40420f0000000000",            // A second into 1970
    "e803000000000000",            // A millisecond apart
    "ffffffffffffffff",            // The lowest is -1, so the codes are 3, 0 and 2
    "0200000000000000",            // The highest is 2
    "0400000000000000",            // 4 are missing
    "0200000000000000",            // They make 2 gaps
    "05{zeros(63)}02{zeros(31)}",  // The high bits of 3, 0 and 2, and their counts
    "02{zeros(63)}01{zeros(31)}",  // The low bits of 0, 3 and 2, and their counts
    "00{zeros(7)}01{zeros(7)}",    // After no readings, 1 is missing
    "02{zeros(7)}04{zeros(7)}",    // After 2 readings, 3 more are
  ]

  file = build_with_gaps([none, 2, -1, none, none, none, 1], Moment.from_seconds(1), 1ms)
  expect codec.hex(file[..file.size - 8]) == expected.join("") and with_new_checksum(file) == file
}

test "the format with a bit for each slot, worked by hand" {
  expected = [
    "5249564552574d02",              // The name and version
    "0e00000000000000",              // 14 slots
    "40420f0000000000",              // A second into 1970
    "e803000000000000",              // A millisecond apart
    "0500000000000000",              // The lowest is 5
    "0500000000000000",              // So is the highest, and there are no levels
    "0700000000000000",              // 7 are missing
    "0700000000000000",              // They make 7 gaps
    "aa2a{zeros(62)}07{zeros(31)}",  // The odd slots, and their counts
  ]

  slots = List<Int?>.filled_by(14, i => if i % 2 == 1 { none } else { 5 })
  file = build_with_gaps(slots, Moment.from_seconds(1), 1ms)
  expect codec.hex(file[..file.size - 8]) == expected.join("") and with_new_checksum(file) == file
}

test "with nothing missing, both ways of building give the same bytes" (heights: List<Int>) {
  expect hourly_with_gaps(as_slots(heights)) == hourly(heights)
}

test "with nothing missing, a file has the bytes that the first version wrote" {
  heights = [412, 430, 655, 1210, 980, 702, 561, 498]
  file = eight_readings()
  expect file.size == 1032 and file.load_le64(file.size - 8) == 0xf6cf_35e5_174d_bdcf
  expect from_march(as_slots(heights)) == file
}
