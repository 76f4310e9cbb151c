import random

test "an estimate rises as a count does, and is exact where it says so" {
  size = each(0, 1, stretch_bits - 1, stretch_bits, 3 * stretch_bits + 700)
  run = each(1, 300, 2 * stretch_bits)
  var rng = random.new(size), is_set = each(false, true)
  bits = List.filled_by(size, i => {
    if i > 0 and i % run == 0 { is_set = rng.chance(0.5) }
    is_set
  })

  layout = bitvector.Layout.new(size)
  var vector = List.filled(layout.byte_size, u8(0))
  layout.write(edit vector, bits, bit => bit)
  guide = Guide.of(layout, vector)

  for position in 0..=size {
    estimate = guide.ones_before(position)
    if position > 0 { expect 0 <= estimate - guide.ones_before(position - 1) <= 1 }
    if guide.is_exact_for(position, position) or position % stretch_bits == 0 {
      expect estimate == layout.ones_before(vector, position)
    }
  }

  if run > stretch_bits and size >= stretch_bits { expect guide.is_exact_for(0, 1) }
}
