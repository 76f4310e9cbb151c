// Why levels that are written in the model's order give their codes back.

part of wavelet

// A vector's counts are those of the codes whose bits it has.
proof fn ones_are_codes(vector: [u8], codes: [u64], bit: Int, end: Int) {
  require has_bits(vector, 0, codes, bit), 0 <= end <= codes.size
  decreases end
  claim with_bit(codes[..end], bit, true).size == ones_to(vector, end)
  claim with_bit(codes[..end], bit, false).size == end - ones_to(vector, end)

  if end > 0 { ones_are_codes(vector, codes, bit, end - 1) }
}

proof fn with_bit_joins(a: [u64], b: [u64], bit: Int, is_one: Bool) {
  claim with_bit(a + b, bit, is_one) == with_bit(a, bit, is_one) + with_bit(b, bit, is_one)
}

proof fn place_among_equals(codes: [u64], bit: Int, i: Int) {
  require 0 <= i < codes.size

  spec is_one = has_bit(codes[i], bit)
  spec place = with_bit(codes[..i], bit, is_one).size
  claim place < with_bit(codes, bit, is_one).size
    and with_bit(codes, bit, is_one)[place] == codes[i]

  prove codes == codes[..i] + [codes[i]] + codes[i + 1..]
}

// Following a position to the next level finds the same code there.
proof fn code_follows(vector: [u8], codes: [u64], top: Int, depth: Int, position: Int) {
  require depth >= 0, is_level(vector, codes, top, depth), 0 <= position < codes.size

  spec code = arranged(codes, top, depth)[position]
  spec next = follow(vector, codes.size, position, has_one(vector, position))
  claim has_one(vector, position) == has_bit(code, top - 1 - depth)
  claim 0 <= next < codes.size and arranged(codes, top, depth + 1)[next] == code

  (order, bit) = (arranged(codes, top, depth), top - 1 - depth)
  ones_are_codes(vector, order, bit, position)
  ones_are_codes(vector, order, bit, codes.size)
  place_among_equals(order, bit, position)
}

spec fn lowest_bits(code: u64, count: Int) -> u64 {
  opaque

  require 0 <= count <= 64

  if count == 64 { code } else { code & ((u64(1) <<% count) -% 1) }
}

proof fn one_more_bit(code: u64, bit: Int) {
  require 0 <= bit < 64
  claim lowest_bits(code, bit + 1)
    == lowest_bits(code, bit) + if has_bit(code, bit) { 1 << bit } else { 0 }
}

proof fn all_bits(code: u64, width: Int) {
  require 0 <= width <= 64, code < 1 << width
  claim lowest_bits(code, width) == code
}

proof fn tail_is_code(model: Model, codes: [u64], depth: Int, position: Int) {
  require model.count == codes.size, 0 <= depth <= model.width() <= 64, 0 <= position < codes.size
  require every d in 0..model.width() { is_level(model.vectors[d], codes, model.width(), d) }
  decreases model.width() - depth

  spec code = arranged(codes, model.width(), depth)[position]
  claim model.tail(depth, position) == lowest_bits(code, model.width() - depth)

  if depth < model.width() {
    vector = model.vectors[depth]
    code_follows(vector, codes, model.width(), depth, position)
    tail_is_code(
      model,
      codes,
      depth + 1,
      follow(vector, codes.size, position, has_one(vector, position)),
    )
    one_more_bit(code, model.width() - 1 - depth)
  }
}

proof fn levels_hold_codes(bytes: [u8], codes: [u64], width: Int) {
  require 0 <= width <= 64, are_levels(bytes, codes, width, width)
  require every code in codes { code < 1 << width }

  spec model = model_of(bytes, 0, codes.size, width)
  claim model.is_valid()
  claim every i, code in codes { model.code(i) == code } by {
    tail_is_code(model, codes, 0, i)
    all_bits(code, width)
  }
}
