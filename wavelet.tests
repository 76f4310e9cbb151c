import random

fn levels_of(codes: [u64], width: Width) -> List<u8> {
  var levels = List.filled(byte_size(codes.size, width), u8(0))
  write(edit levels, codes, width, code => code, proof_only(codes))
  levels
}

// A test that calls this runs twice, with guides and without.
fn matrix_of(codes: [u64], width: Width) -> Matrix {
  Matrix.read(levels_of(codes, width), 0, codes.size, width, each(0, 1 << 50))
    else panic("the levels were just written")
}

fn low_bits(number: u64, width: Width) -> u64 {
  if width == 64 { number } else { number % (u64(1) << width) }
}

test "the levels, worked by hand" {
  // The high bits are 1, 0, 1, 0, 0. That reorders the codes to 1, 0, 1, 2, 3.
  levels = levels_of([2, 1, 3, 0, 1], 2)
  expect levels[0] == 0b00101 and levels[levels.size / 2] == 0b10101
}

type FewNumbers = List<u64> where it.size <= 12

test "every search agrees with sorting" (numbers: FewNumbers, width: Width) {
  codes = numbers.map(number => low_bits(number, width))
  matrix = matrix_of(codes, width)
  for start, code in codes {
    expect matrix.code_at(start) == code
    for end in start + 1..=codes.size {
      for rank, expected in codes[start..end].sorted() {
        expect matrix.find(Search { start, end, rank }) == expected
      }
    }
  }
}

test "every width gives back its codes" {
  width = each(0..65)
  var rng = random.new(width)
  codes = List.filled_by(150, _ => low_bits(rng.next(), width))
  matrix = matrix_of(codes, width)
  expect List.filled_by(codes.size, i => matrix.code_at(i)) == codes
  expect List.filled_by(codes.size, rank => matrix.find(Search { start: 0, end: 150, rank }))
    == codes.sorted()
}

// The high bits come in runs and the low bits are noise, so both ways of reordering are used.
test "series that end at the edges of words, blocks and groups" {
  count = each(63, 64, 65, 511, 512, 513, 65_535, 65_536, 131_149)
  var rng = random.new(count)
  codes = List.filled_by(count, i => u64(i / 200 % 4 * 4 + rng.below(4)))
  matrix = matrix_of(codes, 4)
  expect List.filled_by(count, i => matrix.code_at(i)) == codes

  for (start, end) in [(0, count), (count / 3, count), (count / 2, count / 2 + 30)] {
    sorted = codes[start..end].sorted()
    for rank in 0..sorted.size by sorted.size / 50 + 1 {
      expect matrix.find(Search { start, end, rank }) == sorted[rank]
    }
  }
}

// Long spells at one height with some noise on top, as a river has. Where it stays put, a guide is
// exact, and a jump inside a stretch makes its guesses wrong.
fn spells(edit rng: random.Rng, count: Size, width: Width) -> List<u64> {
  var codes = List<u64>()
  while codes.size < count {
    (base, noise) = (rng.next() >> rng.below(64), rng.choice([1, 1, 3, 20]) else 1)
    for _ in 0..min(rng.below(6000), count - codes.size) {
      codes.push(low_bits(base +% u64(rng.below(noise)), width))
    }
  }

  codes
}

test "searches of a series with long runs agree with sorting" (seed: u32) {
  var rng = random.new(seed)
  width = rng.choice([1, 2, 5, 9, 13, 18]) else 1
  codes = spells(edit rng, rng.between(1, 12_000), width)
  matrix = matrix_of(codes, width)
  for _ in 0..8 {
    start = rng.below(codes.size)
    end = min(start + 1 + rng.below(1 << rng.below(15)), codes.size)
    sorted = codes[start..end].sorted()
    for rank in [0, rng.below(sorted.size), rng.below(sorted.size), sorted.size - 1] {
      expect matrix.find(Search { start, end, rank }) == sorted[rank]
    }
  }
}

test "every count above a limit agrees with comparing" (numbers: FewNumbers, width: Width) {
  codes = numbers.map(number => low_bits(number, width))
  matrix = matrix_of(codes, width)
  for near in codes {
    for limit in [near -% 1, near, near +% 1, ~near].map(number => low_bits(number, width)) {
      for start in 0..=codes.size {
        for end in start..=codes.size {
          expect matrix.count_above(start, end, limit)
            == codes[start..end].count(code => code > limit)
        }
      }
    }
  }
}

test "counts above a limit in a series with long runs agree with comparing" (seed: u32) {
  var rng = random.new(seed)
  width = rng.choice([1, 2, 5, 9, 13, 18, 64]) else 1
  codes = spells(edit rng, rng.between(1, 12_000), width)
  matrix = matrix_of(codes, width)
  for _ in 0..8 {
    start = rng.below(codes.size)
    end = min(start + 1 + rng.below(1 << rng.below(15)), codes.size)
    near = codes[start + rng.below(end - start)]
    for limit in [near -% 1, near, rng.next()].map(number => low_bits(number, width)) {
      expect matrix.count_above(start, end, limit) == codes[start..end].count(code => code > limit)
    }
  }
}

test "a series with long runs gives back its codes" (seed: u32) {
  var rng = random.new(seed)
  width = rng.choice([1, 2, 3, 9, 13, 16, 17, 64]) else 1
  codes = spells(edit rng, rng.between(1, 3000), width)
  matrix = matrix_of(codes, width)
  for i, code in codes { expect matrix.code_at(i) == code }
}

// The codes straddle a power of two, so each level is the fork in turn, with branches of every
// length below it.
test "a shortcut is right wherever its span forks" {
  width = each(1, 2, 6, 18)
  var rng = random.new(width)
  for fork in 0..width {
    for noise in [0, 1, 5] {
      codes = List.filled_by(40, _ => {
        low_bits(u64(max((1 << fork) + rng.between(-1 - noise, noise), 0)), width)
      })

      matrix = try Matrix.read(levels_of(codes, width), 0, codes.size, width, guided_from: 0)
      expect List.filled_by(codes.size, i => matrix.code_at(i)) == codes
    }
  }
}

test "a shortcut passes the levels that a span's branches keep together on" {
  codes: List<u64> = [0b0_0111_01, 0b0_1000_10, 0b0_0111_10]
  matrix = try Matrix.read(levels_of(codes, 7), 0, codes.size, 7, guided_from: 0)
  shortcut = matrix.shortcuts[0]
  expect shortcut.fork == 1 and shortcut.depth == 5 and shortcut.prefixes == [0b0_0111, 0b0_1000]
}

// The plain version of `write`: each level has a bit of every code, and then puts the zeros first.
fn plain_levels(series: [u64], width: Width) -> List<u8> {
  layout = bitvector.Layout.new(series.size)
  var codes = copy series, levels = List<u8>()
  for bit in reverse 0..width {
    var vector = List.filled(layout.byte_size, u8(0))
    for i, code in codes { vector[i / 8] |= u8((code >> bit) & 1) << (i % 8) }
    layout.write_counts(edit vector)
    levels.append(vector)
    codes =
      codes.filter(code => (code >> bit) & 1 == 0) + codes.filter(code => (code >> bit) & 1 == 1)
  }

  levels
}

fn expect_plain_levels(codes: [u64], width: Width, piece_size: PieceSize) {
  var levels = List.filled(byte_size(codes.size, width), u8(0))
  write(edit levels, codes, width, code => code, proof_only(codes), piece_size)
  expect levels == plain_levels(codes, width)
}

test "pieces of any size are spliced into the plain version's levels" (seed: u32) {
  var rng = random.new(seed)
  (count, width) = (rng.below(4000), rng.between(0, 12))
  codes = if rng.chance(0.5) {
    spells(edit rng, count, width)
  } else {
    List.filled_by(count, _ => low_bits(rng.next(), width))
  }

  expect_plain_levels(codes, width, 8 * rng.between(8, 200))
}

test "the levels are the plain version's at the edges of pieces and waves" {
  count = each(64, 65, 127, 128, 64 * wave_size - 1, 64 * wave_size, 64 * wave_size + 1)
  expect_plain_levels(List.filled(count, u64(7)), 3, 64)
  expect_plain_levels(List.filled_by(count, i => u64(i * i % 8)), 3, 64)
}

test "the levels are the plain version's for codes of one digit and of several" {
  width = each(8, 9, 15, 16, 17, 32, 33, 64)
  var rng = random.new(width)

  // Some codes share their high digits, which shows whether the sorting is stable.
  codes = List.filled_by(300, _ => low_bits(rng.next(), width) >> rng.below(width))
  expect_plain_levels(codes, width, each(128, default_piece_size))
}

// The low branch comes out at the very end of its level, which is also the end of a guide's
// stretch.
test "a guess in a short last span stays inside the level" {
  (count, lows) = (each(2047, 2000, 1537), each(1, 11, 300))
  codes =
    List.filled_by(count, i => u64((if i < count - lows { 0b10_000 } else { 0b01_000 }) + i % 8))
  matrix = matrix_of(codes, 5)
  for i in 3 * span_size..count { expect matrix.code_at(i) == codes[i] }
}
