// Counts the codes in a range of the series that are above a limit.
//
// It follows the limit's bits down the levels, with the codes that have matched them so far. Where
// the limit has a 0, those that have a 1 are above it. Any that reach the bottom are equal to it.

part of wavelet

// The codes in `start..end` of a level still match the limit, and `above` others have passed it.
type Comparison { start: Int, end: Int, above: Int }

internal simd fn Matrix.count_above(self, start: Size, end: Size, limit: u64) -> Size {
  proved require start <= end <= @model.count, limit < 1 << @model.width()
  claim result == @model.count_above(0, start, end, limit)
  claim never panics

  var comparison = Comparison { start, end, above: 0 }
  proof all_bits(limit, @levels.size)
  if @is_guided { @load_ahead(comparison, limit) }

  // It goes on even when no code still matches. Stopping there would make a century of wide codes
  // take many times as long as a week.
  for depth, level in @levels {
    invariant @model.is_comparison(comparison)
    invariant @model.count_under(depth, comparison, limit)
      == @model.count_above(0, start, end, limit)

    spec before = comparison
    comparison.narrow(level, limit, position => @ones_before(level, position))
    proof weight_tests_bit(limit, level.weight, @levels.size - 1 - depth)
    proof same_count(@model, depth, limit, before, comparison)
  }

  proof none_or_all_below(@model, @levels.size, comparison.start, comparison.end, 1)
  proof lowest_bits_fit(limit, 0)
  comparison.above
}

// Guesses its way down by the guides, so that all the levels' bytes load at once.
inline fn Matrix.load_ahead(self, comparison: Comparison, limit: u64) {
  proved require @is_guided, @model.is_comparison(comparison)
  claim never panics

  var guess = copy comparison
  for depth, level in @levels {
    invariant 0 <= guess.start <= @model.count and 0 <= guess.end <= @model.count
    invariant guess.above.abs() <= (depth + 1) * guide.max_size

    proof guide.estimates_fit(level.guide, @model.vectors[depth], @model.count, guess.start)
    proof guide.estimates_fit(level.guide, @model.vectors[depth], @model.count, guess.end)
    @prefetch(level, guess.start)
    @prefetch(level, guess.end)
    guess.narrow(level, limit, position => level.guide.ones_before(position))
  }
}

// Narrows a comparison to the codes of the next level that share this bit with the limit.
inline fn Comparison.narrow(edit self, level: Level, limit: u64, ones_before: fn(Int) -> Int) {
  (ones_to_start, ones_to_end) = (ones_before(@start), ones_before(@end))
  is_one = limit & level.weight != 0
  self = Comparison {
    start: level.follow(@start, ones_to_start, is_one),
    end: level.follow(@end, ones_to_end, is_one),
    above: pick(is_one, @above, @above + (ones_to_end - ones_to_start)),
  }
}
