// Why a wide code can be written one digit at a time.

part of wavelet

// Some levels and then some more leave the codes as all of them together would.
proof fn arranged_twice(codes: [u64], top: Int, first: Int, more: Int) {
  require first >= 0, more >= 0
  decreases more
  claim arranged(arranged(codes, top, first), top - first, more)
    == arranged(codes, top, first + more)

  if more > 0 { arranged_twice(codes, top, first, more - 1) }
}

// Levels of bits that no code has change nothing.
proof fn empty_levels(codes: [u64], width: Int, top: Int, depth: Int) {
  require 0 <= width <= top - depth,
    top <= 64,
    depth >= 0,
    every code in codes { code < 1 << width }
  decreases depth
  claim arranged(codes, top, depth) == codes

  if depth > 0 { empty_levels(codes, width, top, depth - 1) }
}

// Sorting by a whole digit is what its levels do, even if it's the short one.
proof fn digit_arranges(codes: [u64], width: Int, depth: Int, shift: Int) {
  require 0 <= shift < width <= 64, shift % 16 == 0, depth == max(width - shift - 16, 0)
  require every code in codes { code < 1 << width }
  claim arranged(arranged(codes, width, depth), shift + 16, 16)
    == arranged(codes, width, width - shift)

  if depth > 0 {
    arranged_twice(codes, width, depth, 16)
  } else {
    empty_levels(codes, width, shift + 16, shift + 16 - width)
    arranged_twice(codes, shift + 16, shift + 16 - width, width - shift)
  }
}

proof fn levels_join(levels: [u8], codes: [u64], width: Int, depth: Int, end: Int) {
  spec size = vector_size(codes.size)

  require 0 <= depth <= end <= width,
    levels.size == width * size,
    0 <= depth * size <= end * size <= levels.size
  require are_levels(levels, codes, width, depth)
  require are_levels(
    levels[depth * size..end * size],
    arranged(codes, width, depth),
    width - depth,
    end - depth,
  )

  claim are_levels(levels, codes, width, end)

  prove every d in depth..end {
    is_level(vector_in(levels, 0, codes.size, d), codes, width, d)
  } by {
    level_is_slice(levels[depth * size..end * size], codes.size, end - depth, d - depth)
    arranged_twice(codes, width, depth, d - depth)
  }
}

// A digit's node has its bits in reverse, and that goes both ways.
spec fn reversed(digit: Int) -> Int {
  opaque

  claim 0 <= result < 1 << 16

  Int(u16.wrap(digit).reverse_bits())
}

proof fn reversed_twice() {
  claim every digit in 0..1 << 16 { reversed(reversed(digit)) == digit }
}

spec fn digit_of(code: u64, top: Int) -> u16 {
  require 16 <= top <= 64

  u16.wrap(code >> (top - 16))
}

proof fn number_is_reversed(code: u64, top: Int, depth: Int) {
  require 16 <= top <= 64, 0 <= depth <= 16
  decreases depth
  claim node_number(code, top, depth) == lowest_bits(digit_of(code, top).reverse_bits(), depth)

  if depth > 0 {
    number_is_reversed(code, top, depth - 1)
    one_more_bit(digit_of(code, top).reverse_bits(), depth - 1)
    reversed_bit(code, top, depth)
  } else {
    unfold lowest_bits(digit_of(code, top).reverse_bits(), 0)
  }
}

proof fn reversed_bit(code: u64, top: Int, depth: Int) {
  require 16 <= top <= 64, 1 <= depth <= 16
  claim has_bit(u16.wrap(code >> (top - 16)).reverse_bits(), depth - 1)
    == has_bit(code, top - depth) by bits
}

proof fn digit_has_node(code: u64, top: Int) {
  require 16 <= top <= 64
  claim node_number(code, top, 16) == reversed(digit_of(code, top))

  number_is_reversed(code, top, 16)
}

// How many of the first `end` codes have this digit, and where their node starts.
spec fn seen(source: Source, end: Int, digit: Int) -> Int {
  opaque

  require 0 <= end <= source.codes.size
  claim 0 <= result <= end

  node(source.codes[..end], source.top, 16, reversed(digit)).size
}

spec fn first_place(source: Source, digit: Int) -> Int {
  node_start(source.codes, source.top, 16, reversed(digit))
}

proof fn one_more_seen(source: Source, i: Int) {
  require 16 <= source.top <= 64, 0 <= i < source.codes.size

  spec code = source.codes[i]
  claim every digit in 0..1 << 16 {
    seen(source, i + 1, digit) == seen(source, i, digit) + Int(digit == digit_of(code, source.top))
  } by {
    reversed_twice()
    digit_has_node(code, source.top)
    node_joins(source.codes[..i], [code], source.top, 16, reversed(digit))
  }
}

proof fn all_seen(source: Source, digit: Int) {
  spec end = node_start(source.codes, source.top, 16, reversed(digit) + 1)
  claim first_place(source, digit) + seen(source, source.codes.size, digit)
    == end
    <= source.codes.size

  node_in_level(source.codes, source.top, 16, reversed(digit))
}

// A code goes after the earlier ones that have its digit.
proof fn code_has_place(source: Source, i: Int) {
  require 16 <= source.top <= 64, 0 <= i < source.codes.size

  spec digit = digit_of(source.codes[i], source.top)
  spec place = first_place(source, digit) + seen(source, i, digit)
  claim place < source.codes.size
    and arranged(source.codes, source.top, 16)[place] == source.codes[i]

  digit_has_node(source.codes[i], source.top)
  part_in_level(source.codes, source.top, 16, reversed(digit), i, i + 1)
}

proof fn in_own_node(codes: [u64], top: Int, depth: Int, end: Int, place: Int) {
  require depth >= 0, 0 <= place < node_start(codes, top, depth, end)
  decreases end

  spec number = node_number(nodes_before(codes, top, depth, end)[place], top, depth)
  claim node_start(codes, top, depth, number) <= place < node_start(codes, top, depth, number + 1)

  if place < node_start(codes, top, depth, end - 1) {
    in_own_node(codes, top, depth, end - 1, place)
  }
}

// Each place in the new order is among those for its code's digit.
proof fn places_are_owned(source: Source) {
  require 16 <= source.top <= 64
  claim every place, code in arranged(source.codes, source.top, 16) {
    spec digit = digit_of(code, source.top)
    first_place(source, digit)
      <= place
      < first_place(source, digit) + seen(source, source.codes.size, digit)
  } by {
    level_is_nodes(source.codes, source.top, 16)
    in_own_node(source.codes, source.top, 16, 1 << 16, place)
    digit_has_node(code, source.top)
  }
}
