// Turns a percent into how far to count along a sorted stretch, and a count into a percent.

must not panic

// A decimal is exact where a float isn't: 7% of 100 readings has to be 7, and not a hair more.
pub type Percent = SixPlaces where 0 <= it <= 100
pub type SixPlaces = Decimal(6)

pub fn parse(text: Str) -> Percent? { Percent.of(try SixPlaces.read(text)) }

const units_in_whole = 100_000_000

// Returns the index, among `count` sorted readings, of the first one that has at least `percent` of
// them at or before it. This is the nearest-rank method, so a percentile is always a real reading.
pub fn rank_of(percent: Percent, count: Size) -> Size {
  require count > 0
  claim result < count
  claim (result + 1) * 100_000_000 >= percent.units * count
  claim result == 0 or result * 100_000_000 < percent.units * count

  // The count is split so that neither product can overflow.
  needed = count / units_in_whole * percent.units
    + (count % units_in_whole * percent.units + units_in_whole - 1) / units_in_whole
  max(needed - 1, 0)
}

// Whether `part` is at least this percent of `whole`, exactly.
pub fn is_reached(percent: Percent, part: Size, whole: Int) -> Bool {
  claim result == (part * 100_000_000 >= percent.units * whole)

  i128(part) * units_in_whole >= i128(whole) * percent.units
}

// Returns `part` as a percent of `whole`. It's rounded up, so that only a part of 0 shows as 0.
pub fn share_of(part: Size, whole: Size) -> Percent {
  require part <= whole, whole > 0
  claim (result.units - 1) * whole < part * 100_000_000 <= result.units * whole

  Percent.units(Int((i128(part) * units_in_whole + whole - 1) / whole))
}

// A rarer flood is never reported as a lower one.
pub proof fn higher_percent_is_never_lower(lower: Percent, higher: Percent, count: Size) {
  require count > 0, lower <= higher
  claim rank_of(lower, count) <= rank_of(higher, count)
}

// The record low and the record high are never rounded away.
pub proof fn ends_are_the_extremes(count: Size) {
  require count > 0
  claim rank_of(0, count) == 0 and rank_of(100, count) == count - 1
}
