// A file that's truncated, damaged or forged is refused.

import random
import riverheights { Refusal, build, build_with_gaps, open }
import ./helpers/records { five_of_ten_missing, from_march, hourly, sample_heights, slots_in }
import ./helpers/tampering { with_bit_flipped, with_new_checksum }

const header_size = 64  // As the top of header.stet gives it

// Their map is a list if the runs are long, and a vector if they're short.
fn sample_slots(run: Size) -> List<Int?> {
  List<Int?>.filled_by(600, i => if i / run % 3 == 1 { none } else { i * i % 7 - 2 })
}

// A test that calls this runs once for each file. They have no gaps, a list of them or a vector.
fn each_small_file() -> List<u8> {
  each(
    hourly(sample_heights()),
    five_of_ten_missing(),
    from_march(sample_slots(100)),
    from_march(sample_slots(2)),
  )
}

test "a file that's cut short anywhere, or added to, is refused" {
  file = each_small_file()
  for size in 0..file.size { expect open(copy file[..size]) fails :truncated }
  expect open(file + [0]) fails :trailing_bytes
}

test "a file with any one bit flipped is refused" {
  file = each_small_file()
  for bit in 0..8 * file.size { expect open(with_bit_flipped(file, bit)) fails _ }
}

test "a file with a run of bytes overwritten is refused" (seed: u32) {
  var rng = random.new(seed), file = hourly(sample_heights())
  at = rng.below(file.size)
  noise = rng.bytes(rng.below(file.size - at) + 1)
  if noise == file[at..at + noise.size] { return }
  file[at..at + noise.size].copy_from(noise)
  expect open(file) fails _
}

// The counts of 70,000 readings are in two groups. At 60 bits each, 300,000 readings also get an
// index and a checksum in three parts.
test "a large file is refused wherever it's damaged" {
  set_time_limit(120s)
  (count, width) = each((70_000, 3), (300_000, 60))
  var rng = random.new(count)
  file = hourly(List.filled_by(count, _ => rng.below(1 << width)))
  expect open(file).size() == count
  expect open(copy file[..file.size - 1]) fails :truncated

  // These places come from the format, as the top of bitvector.stet describes it.
  blocks = count / 512 + 1
  level_size = (file.size - header_size - 8) / width
  groups_end = 8 * (66 * blocks + 8 * blocks.ceil_div(128))
  places = [
    count - 600,  // A reading that a count covers
    count,        // The padding after the bits
    512 * blocks - 1,
    512 * blocks,  // The blocks' counts
    528 * blocks - 1,
    528 * blocks,  // The groups' counts
    groups_end - 1,
    8 * level_size - 1,  // The padding after the counts
  ]

  for level in [0, width / 2, width - 1] {
    for place in places {
      damaged = with_bit_flipped(file, 8 * (header_size + level * level_size) + place)
      expect open(damaged) fails :bad_checksum
      expect open(with_new_checksum(damaged)) fails :inconsistent
    }
  }
}

test "even with a matching checksum, a file opens only if it could have been built" {
  file = each(
    hourly([]),
    hourly([4, 4]),
    hourly([Int.max_value() - 2, Int.max_value()]),
    hourly(sample_heights()),
    from_march([none]),
    from_march([4, none, 4]),
    from_march(sample_slots(100)),
    from_march(sample_slots(2)),
  )

  slots = slots_in(open(file))
  heights = slots.filter_map(slot => slot)
  for bit in 0..8 * file.size {
    forged = with_new_checksum(with_bit_flipped(file, bit))
    archive = open(forged) catch _ { continue }

    // A level river's file is the same size for any count, so this can be one of 2^55 slots.
    if archive.size() > 10_000 {
      level = heights.first() else 0
      expect heights.all(height => height == level) and archive.reading(archive.size() - 1) == level
      continue
    }

    (found, start, step) = (slots_in(archive), archive.start(), archive.step())
    expect build_with_gaps(found, start, step) == forged
    if not slots.has(none) {
      expect build(found.filter_map(slot => slot), start, step) == forged
    }
  }
}

test "a file's version has to say whether it has gaps" {
  var file = each(five_of_ten_missing(), hourly([1, 2]))
  file[7] = 3 - file[7]
  expect open(with_new_checksum(file)) fails :inconsistent
}

test "a refusal says what's wrong" {
  file = hourly(sample_heights())
  expect open(copy "date,height\n".bytes) fails :not_an_archive
  expect open(with_bit_flipped(file, 7 * 8 + 1)) fails :unknown_version(3)
  expect open(with_bit_flipped(file, header_size * 8)) fails :bad_checksum
  expect open(with_new_checksum(with_bit_flipped(file, header_size * 8))) fails :inconsistent
  expect "{Refusal.unknown_version(3)}" == "the file is in format 3, and only 1 and 2 are known"
}

fn refusal_text(file: List<u8>) -> Text? {
  _ = open(file) catch refusal { return "{refusal}" }
  none
}

test "each refusal reads as a plain sentence" {
  file = five_of_ten_missing()
  expect refusal_text(copy "date,height\n".bytes) == "this isn't a file of river heights"
  expect refusal_text([]) == "the file is shorter than it should be"
  expect refusal_text(file + file) == "the file is longer than it should be"
  expect refusal_text(with_bit_flipped(file, 8 * (file.size - 1)))
    == "the file is damaged: its checksum doesn't match"

  var wrong_version = copy file
  wrong_version[7] = 1
  expect refusal_text(wrong_version) == "the file is damaged: its parts contradict each other"
}
