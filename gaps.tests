import random

fn map_of(slots: [Int?]) -> GapMap {
  (tally, bytes) = write(slots)
  GapMap.read(bytes, tally) else panic("a map that was written can be read")
}

// The plain version, which goes through the slots one by one.
fn plain_gaps(slots: [Int?], start: Size, end: Size) -> List<Gap> {
  var gaps = List<Gap>()
  for position in start..end {
    if slots[position] is not none { continue }
    if position == start or slots[position - 1] is not none {
      gaps.push(Gap { position, slots: 0 })
    }

    gaps[gaps.size - 1].slots += 1
  }

  gaps
}

fn expect_plain_answers(slots: [Int?]) {
  map = map_of(slots)
  var missing = 0
  for position, slot in slots {
    expect map.missing_before(position) == missing
    missing += Int(slot is none)
  }

  gaps = plain_gaps(slots, 0, slots.size)
  expect map.missing_before(slots.size) == missing and map.gaps_in(0, slots.size) == gaps
  expect map.tally == Tally { slots: slots.size, missing, gaps: gaps.size }

  var rng = random.new(slots.size)
  for _ in 0..10 {
    start = rng.below(slots.size + 1)
    end = start + rng.below(slots.size - start + 1)
    expect map.gaps_in(start, end) == plain_gaps(slots, start, end)
  }
}

// Real and missing slots take turns, in runs of about this length.
fn in_runs(count: Size, run: Size) -> List<Int?> {
  var rng = random.new(count + run), slots = List<Int?>(), is_missing = rng.chance(0.5)
  for position in 0..count {
    if rng.below(run) == 0 { is_missing = not is_missing }
    slots.push(if is_missing { none } else { position })
  }

  slots
}

test "counts and gaps agree with going through the slots" (slots: List<Int?>) {
  expect_plain_answers(slots)
}

test "so they do for short runs and long ones, over several blocks and groups" {
  expect_plain_answers(in_runs(each(0, 1, 511, 512, 3000, 70_000), each(1, 3, 100, 1000, 1 << 30)))
}

test "a map is refused if its tally is wrong" {
  (tally, bytes) = write(in_runs(600, 3))
  by = each(-1, 1)
  expect GapMap.read(bytes, Tally { ..tally, missing: tally.missing + by }) is none
  expect GapMap.read(bytes, Tally { ..tally, gaps: tally.gaps + by }) is none
}

test "a vector with any one bit flipped is refused" {
  (tally, bytes) = write(in_runs(600, 3))
  for bit in 0..8 * bytes.size {
    expect GapMap.read(with_bit_flipped(bytes, bit), tally) is none
  }
}

fn with_bit_flipped(bytes: [u8], bit: Size) -> List<u8> {
  var changed = copy bytes
  changed[bit / 8] ^= u8(1) << (bit % 8)
  changed
}
