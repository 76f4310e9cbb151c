// Why following a limit's bits down the levels counts the codes that are above it.

part of wavelet

// The count that a comparison on this level will have at the bottom.
spec fn Model.count_under(self, depth: Int, comparison: Comparison, limit: u64) -> Int {
  require 0 <= depth <= @width() <= 64

  comparison.above
    + @count_above(depth, comparison.start, comparison.end, lowest_bits(limit, @width() - depth))
}

// Whether `next` is what `narrow` makes of a comparison with true counts.
spec fn Model.is_narrowed(
  self,
  depth: Int,
  limit: u64,
  before: Comparison,
  next: Comparison,
) -> Bool {
  require 0 <= depth < @width()

  (vector, is_one) = (@vectors[depth], has_bit(limit, @width() - 1 - depth))
  ones = ones_to(vector, before.end) - ones_to(vector, before.start)
  next.start == follow(vector, @count, before.start, is_one)
    and next.end == follow(vector, @count, before.end, is_one)
    and next.above == (if is_one { before.above } else { before.above + ones })
}

// A comparison is inside the levels, and has counted none of the codes that still match.
spec fn Model.is_comparison(self, comparison: Comparison) -> Bool {
  0 <= comparison.start <= comparison.end <= @count
    and 0 <= comparison.above <= @count - (comparison.end - comparison.start)
}

proof fn weight_tests_bit(limit: u64, weight: u64, bit: Int) {
  require 0 <= bit < 64, weight == 1 << bit
  claim (limit & weight != 0) == has_bit(limit, bit)
}

proof fn same_count(model: Model, depth: Int, limit: u64, before: Comparison, next: Comparison) {
  require 0 <= depth < model.width() <= 64, model.is_comparison(before)
  require model.is_narrowed(depth, limit, before, next)
  claim model.is_comparison(next)
  claim model.count_under(depth + 1, next, limit) == model.count_under(depth, before, limit)

  (vector, bit) = (model.vectors[depth], model.width() - 1 - depth)
  (start, end, beyond) = (before.start, before.end, Int(lowest_bits(limit, bit + 1)) + 1)
  bitvector.ones_rise(vector, start, end)
  one_more_bit(limit, bit)
  below_splits(model, depth, start, end, beyond)
  none_or_all_below(
    model,
    depth + 1,
    follow(vector, model.count, start, false),
    follow(vector, model.count, end, false),
    beyond,
  )
}

proof fn lowest_bits_fit(code: u64, count: Int) {
  require 0 <= count < 64
  claim lowest_bits(code, count) < 1 << count
}
