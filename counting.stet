// Counts the codes in a range of the series that are above a limit.
//
// It follows the limit's bits down the levels, with the codes that have matched them so far. Where
// the limit has a 0, those that have a 1 are above it. Any that reach the bottom are equal to it.

part of wavelet

// The codes in `start..end` of a level still match the limit, and `above` others have passed it.
type Comparison { start: Int, end: Int, above: Int }

internal simd fn Matrix.count_above(self, start: Size, end: Size, limit: u64) -> Size {
  var comparison = Comparison { start, end, above: 0 }
  if @is_guided { @load_ahead(comparison, limit) }

  // It goes on even when no code still matches. Stopping there would make a century of wide codes
  // take many times as long as a week.
  for level in @levels {
    comparison.descend(level, limit, position => @ones_before(level, position))
  }

  comparison.above
}

// Guesses its way down by the guides, so that all the levels' bytes load at once.
inline fn Matrix.load_ahead(self, comparison: Comparison, limit: u64) {
  var guess = copy comparison
  for level in @levels {
    @prefetch(level, guess.start)
    @prefetch(level, guess.end)
    guess.descend(level, limit, position => level.guide.ones_before(position))
  }
}

// Narrows a comparison to the codes of the next level that share this bit with the limit.
inline fn Comparison.descend(edit self, level: Level, limit: u64, ones_before: fn(Int) -> Int) {
  (ones_to_start, ones_to_end) = (ones_before(@start), ones_before(@end))
  is_one = limit & level.weight != 0
  self = Comparison {
    start: level.follow(@start, ones_to_start, is_one),
    end: level.follow(@end, ones_to_end, is_one),
    above: pick(is_one, @above, @above + (ones_to_end - ones_to_start)),
  }
}
