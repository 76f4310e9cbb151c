import random
import ./tests/helpers/tampering { with_bit_flipped }

fn map_of(slots: [Int?]) -> GapMap {
  (tally, bytes) = write(slots)
  GapMap.read(bytes, tally) else panic("a map that was written can be read")
}

// The plain version, which goes through the slots one by one.
fn plain_gaps(slots: [Int?], start: Size, end: Size) -> List<Gap> {
  var gaps = List<Gap>()
  for position in start..end {
    if slots[position] is not none { continue }
    if position == start or slots[position - 1] is not none {
      gaps.push(Gap { position, slots: 0 })
    }

    gaps[gaps.size - 1].slots += 1
  }

  gaps
}

fn expect_plain_answers(slots: [Int?]) {
  map = map_of(slots)
  var missing = 0
  for position, slot in slots {
    expect map.missing_before(position) == missing
    expect map.reading_number(position) == if slot is none { none } else { position - missing }
    missing += Int(slot is none)
  }

  gaps = plain_gaps(slots, 0, slots.size)
  expect map.missing_before(slots.size) == missing and map.gaps_in(0, slots.size) == gaps
  expect map.tally == Tally { slots: slots.size, missing, gaps: gaps.size }

  expect 80 * map.bytes.size <= 80 * 200 + min(80 * 24 * gaps.size, 11 * slots.size)

  var rng = random.new(slots.size)
  for _ in 0..10 {
    start = rng.below(slots.size + 1)
    end = start + rng.below(slots.size - start + 1)
    expect map.gaps_in(start, end) == plain_gaps(slots, start, end)
  }
}

// Real and missing slots take turns, in runs of about this length.
fn in_runs(count: Size, run: Size) -> List<Int?> {
  var rng = random.new(count + run), slots = List<Int?>(), is_missing = rng.chance(0.5)
  for position in 0..count {
    if rng.below(run) == 0 { is_missing = not is_missing }
    slots.push(if is_missing { none } else { position })
  }

  slots
}

test "counts and gaps agree with going through the slots" (slots: List<Int?>) {
  expect_plain_answers(slots)
}

test "counts and gaps are right for short runs and long ones, over several blocks and groups" {
  expect_plain_answers(in_runs(each(0, 1, 511, 512, 3000, 70_000), each(1, 3, 100, 1000, 1 << 30)))
}

test "a map is a list until a vector is shorter" {
  // A vector of up to 511 slots takes 96 bytes.
  for count in 0..10 {
    slots = List<Int?>.filled_by(2 * count, i => if i % 2 == 0 { none } else { i })
    map = map_of(slots)
    expect map.is_listed == (count <= 6) and map.bytes.size == min(16 * count, 96)
    expect_plain_answers(slots)
  }
}

test "a list is accepted only if some slots have it" {
  var written = Set<(Size, List<u8>)>()
  for bits in 0..32 {
    (tally, list) = write(List<Int?>.filled_by(5, i => if bits >> i & 1 == 1 { none } else { 0 }))
    written.add((tally.missing, list))
  }

  // This tries every list of two gaps that's made of these numbers.
  numbers: List<u64> = [0, 1, 2, 3, 4, 5, 6, 1 << 63, u64.max_value()]
  for choice in 0..numbers.size.pow(4) {
    var list = List<u8>()
    for place in 0..4 {
      list.put_le64(numbers[choice / numbers.size.pow(place) % numbers.size])
    }

    for missing in 2..=5 {
      map = GapMap.read(list, Tally { slots: 5, missing, gaps: 2 })
      expect (map is not none) == written.has((missing, list))
    }
  }
}

test "a vector is refused if its tally is wrong" {
  (tally, bytes) = write(in_runs(600, 3))
  by = each(-1, 1)
  expect GapMap.read(bytes, Tally { ..tally, missing: tally.missing + by }) is none
  expect GapMap.read(bytes, Tally { ..tally, gaps: tally.gaps + by }) is none
}

test "a vector with any one bit flipped is refused" {
  (tally, bytes) = write(in_runs(600, 3))
  for bit in 0..8 * bytes.size {
    expect GapMap.read(with_bit_flipped(bytes, bit), tally) is none
  }
}
