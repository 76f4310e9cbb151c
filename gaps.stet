// A gap map says which of a record's slots are missing, and counts those before any position.
//
// It's a bit vector (bitvector.stet), with a one for each missing slot.

import ./bitvector { Layout }

// How many slots a record has, how many of them are missing, and how many gaps those make.
pub data Tally { slots: Size, missing: Size, gaps: Size } where missing <= slots

pub fn Tally.real(self) -> Size { @slots - @missing }

// How long the record's map is.
pub fn Tally.byte_size(self) -> Size { Layout.new(@slots).byte_size }

// Returns the slots' tally, and the bytes of their map.
pub fn write(slots: [Int?]) -> (Tally, List<u8>) {
  layout = Layout.new(slots.size)
  var vector = List.filled(layout.byte_size, u8(0))
  layout.write(edit vector, slots, slot => slot is none)
  (tally_of_vector(vector, slots.size), vector)
}

fn tally_of_vector(vector: [u8], slots: Size) -> Tally {
  var missing = 0, gaps = 0, was_missing = false
  for position in 0..slots {
    is_missing = bitvector.bit(vector, position)
    missing += Int(is_missing)
    gaps += Int(is_missing and not was_missing)
    was_missing = is_missing
  }

  Tally { slots, missing, gaps }
}

// A map that has been checked.
pub type GapMap { pub readonly tally: Tally, bytes: List<u8>, layout: Layout }

// Returns none unless these bytes are what `write` gives for some slots that have this tally.
pub fn GapMap.read(bytes: [u8], tally: Tally) -> GapMap? {
  require bytes.size == tally.byte_size()

  layout = Layout.new(tally.slots)
  if not layout.is_consistent(bytes) or tally_of_vector(bytes, tally.slots) != tally { return none }
  GapMap { tally, bytes, layout }
}

pub simd fn GapMap.missing_before(self, position: Size) -> Size {
  require position <= @tally.slots

  @layout.ones_before(@bytes, position)
}

// An unbroken run of missing slots, and the position of its first.
pub data Gap { position: Size, slots: Size }

// Lists the gaps among the slots in `start..end`, cut off at both ends.
pub fn GapMap.gaps_in(self, start: Size, end: Size) -> List<Gap> {
  require start <= end <= @tally.slots

  var gaps = List<Gap>(), position = @run_end(start, end, false)
  while position < end {
    gap_end = @run_end(position, end, true)
    gaps.push(Gap { position, slots: gap_end - position })
    position = @run_end(gap_end, end, false)
  }

  gaps
}

// Returns the first position in `start..end` that breaks a run of missing slots, or of real ones,
// or else `end`. It searches the counts, so that a long run isn't read a slot at a time.
fn GapMap.run_end(self, start: Size, end: Size, is_missing: Bool) -> Size {
  require start <= end <= @tally.slots

  before = @missing_before(start)
  var reach = 1
  while reach < end - start and @missing_before(start + reach) == before + reach * Int(is_missing) {
    reach *= 2
  }

  start + min(reach, end - start).partition_point(last => {
    @missing_before(start + last + 1) == before + (last + 1) * Int(is_missing)
  })
}
