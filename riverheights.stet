// Stores evenly spaced river readings in a compact file, which gives any percentile between two
// dates without being unpacked.
//
// Each evenly spaced time in a record is a slot, which has a real reading or is missing. A gap is a
// whole unbroken run of missing slots.
//
// There are two ways to number things, and both start at 0. A slot's *position* counts every slot,
// and is what the timeline and the gap map use. A *reading number* counts only the real readings,
// and is what the matrix is asked about. They're equal only up to the first gap.
//
// A file is a header (header.stet), a wavelet matrix of the real readings' heights (wavelet.stet),
// a map of the gaps (gaps.stet), and then the CRC-64 of all three, as xz computes it, in 8
// little-endian bytes.

pub module

// This covers all that the package does, including any method that's added later.
must not panic

part meaning, proofs/archive

import parallel
import ./bitvector
import ./checksum
import ./gaps { GapMap, Tally, missing_to }
import ./header { Header }
import ./percent { is_reached, rank_of, share_of }
import ./timeline { Timeline }
import ./wavelet { Matrix, Search }

pub type Percent = percent.Percent
pub type SixPlaces = percent.SixPlaces  // The decimal that a Percent is a range of.
pub type Period = timeline.Period
pub type Step = timeline.Step
pub type Refusal = header.Refusal
pub type Gap = gaps.Gap

// Returns the bytes of a file. The first reading was taken at `start`, and the rest `step` apart.
pub fn build(heights: [Int], start: Moment, step: Step) -> List<u8> {
  // The file is in the format that `open` accepts, and it holds these heights.
  spec wanted = header_for(heights, start, step, Tally { slots: heights.size, missing: 0, gaps: 0 })
  claim is_file(result, wanted) and slots_of(result, wanted) == heights.map(height => some(height))
  claim never panics
  claim terminates

  // For any width that the heights could be packed in, the file is at most 3.3% larger than that,
  // plus 72 bytes and 104 for each level.
  claim every width in 0..=64 {
    if (heights.max() else 0) - (heights.min() else 0) < 1 << width {
      8000 * result.size <= 1033 * heights.size * width + 8000 * (72 + 104 * width)
    }
  }

  tally = Tally { slots: heights.size, missing: 0, gaps: 0 }
  proof spread_without_gaps(heights, tally)
  write_file(heights, start, step, tally, [])
}

// The same for a record whose slots are none where a reading is missing.
pub fn build_with_gaps(slots: [Int?], start: Moment, step: Step) -> List<u8> {
  spec wanted = header_for(readings_of(slots), start, step, tally_for(slots))
  claim is_file(result, wanted) and slots_of(result, wanted) == slots
  claim never panics
  claim terminates

  (tally, map) = gaps.write(slots)
  proof readings_spread_back(slots)
  write_file(slots.filter_map(slot => slot), start, step, tally, map)
}

fn write_file(heights: [Int], start: Moment, step: Step, tally: Tally, map: [u8]) -> List<u8> {
  require heights.size == tally.real(), map.size == tally.byte_size()
  spec wanted = header_for(heights, start, step, tally)
  claim if gaps.is_map(map, tally) { is_file(result, wanted) }
  claim heights_of(wanted, levels_in(result, wanted)) == heights and map_in(result, wanted) == map
  claim never panics
  claim terminates

  (lowest, highest) = extremes(heights)
  timeline = Timeline { start, step, count: tally.slots }
  head = Header { timeline, lowest, highest, tally }
  codes: ProofOnly<List<u64>> = proof_only(heights.map(height => u64.wrap(height - lowest)))

  var file = List.filled(file_size(head), u8(0))
  (map_start, end) = (map_at(head), file.size - checksum.size)
  file[..header.size].copy_from(head.bytes())
  file[map_start..end].copy_from(map)

  // This spells out `head.code_of`, since an importer can't prove that a call here doesn't panic.
  wavelet.write(edit file[header.size..map_start], heights, head.width(), height => {
    claim never panics

    u64.wrap(height) -% u64.wrap(lowest)
  }, codes)

  spec written = file
  file.store_le64(end, checksum.of(file[..end]))
  prove file[..end] == written[..end] and head.begins(file)
  prove file[map_start..end] == map
  proof wavelet.model_in_slice(file, header.size, map_start, heights.size, head.width())
  proof built_extremes(heights, head, levels_in(file, head))
  file
}

// How many heights one core looks through at a time.
const heights_per_core = 1 << 16

// The lowest height and the highest, or zeros if there are none.
fn extremes(heights: [Int]) -> (Int, Int) {
  claim result.0 == (heights.min() else 0) and result.1 == (heights.max() else 0)
  claim every height in heights { result.0 <= height <= result.1 }

  if heights.is_empty() { return (0, 0) }
  parts = parallel.filled_by(heights.size.ceil_div(heights_per_core), part => {
    extremes_in(heights, part * heights_per_core, min((part + 1) * heights_per_core, heights.size))
  })

  var lowest = heights[0], highest = heights[0]
  for part, (low, high) in parts {
    invariant every i in 0..min(part * heights_per_core, heights.size) {
      lowest <= heights[i] <= highest
    }

    (lowest, highest) = (min(lowest, low), max(highest, high))
  }

  (lowest, highest)
}

simd fn extremes_in(heights: [Int], start: Size, end: Size) -> (Int, Int) {
  require start < end <= heights.size
  claim (heights.min() else 0) <= result.0 and result.1 <= (heights.max() else 0)
  claim every i in start..end { result.0 <= heights[i] <= result.1 }

  var lowest = heights[start], highest = heights[start]
  for i in start..end {
    (lowest, highest) = (min(lowest, heights[i]), max(highest, heights[i]))
  }

  (lowest, highest)
}

fn map_at(head: Header) -> Int {
  header.size + wavelet.byte_size(head.tally.real(), head.width())
}

fn file_size(head: Header) -> Int { map_at(head) + head.tally.byte_size() + checksum.size }

// A file that has been checked. It holds the file's bytes as they are, and a copy of its gap map.
// For a large file it also has a small index, which tells a query what to load ahead.
pub type Archive { head: Header, matrix: Matrix, map: GapMap }
  claim @matrix.model.count == @head.tally.real() and @map.tally == @head.tally
  claim @head.highest - @head.lowest < 1 << @matrix.model.width()
  claim every number in 0..@head.tally.real() {
    @matrix.model.code(number) <= @head.highest - @head.lowest
  }

// Checks every byte of a file, and accepts it only if it could have been built.
pub fn open(take file: List<u8>) -> Archive fails Refusal {
  // It accepts exactly the files that are in the format, and keeps what they hold.
  claim if succeeds {
    is_file(file, result.head) and result.slots() == slots_of(file, result.head)
  }

  claim every head: Header {
    if is_file(file, head) { succeeds and result.head == head }
  }

  claim never panics
  claim terminates

  head = Header.read(file)
  if file.size < file_size(head) { fail :truncated }
  if file.size > file_size(head) { fail :trailing_bytes }
  end = file.size - checksum.size
  if file.load_le64(end) != checksum.of(file[..end]) { fail :bad_checksum }

  // A faulty writer gives wrong contents a right checksum, and queries have to trust the counts.
  map = GapMap.read(file[map_at(head)..end], head.tally) else fail :inconsistent
  matrix = Matrix.read(file, header.size, head.tally.real(), head.width()) else fail :inconsistent
  if not has_stated_extremes(matrix, head) { fail :inconsistent }
  Archive { head, matrix, map }
}

// If this is so, every code stands for a height that fits in an Int.
fn has_stated_extremes(matrix: Matrix, head: Header) -> Bool {
  // This spells out `head.tally.real()`, since with a call here an importer can't rule out panics.
  proved require matrix.model.count == head.tally.slots - head.tally.missing
  claim result == are_extremes(head, matrix.model)
  claim never panics

  count = head.tally.real()
  if count == 0 { return head.lowest == 0 and head.highest == 0 }
  lowest = matrix.find(Search { start: 0, end: count, rank: 0 })
  highest = matrix.find(Search { start: 0, end: count, rank: count - 1 })
  proof wavelet.end_ranks_enclose(matrix.model, lowest, highest)
  lowest == 0 and highest == head.code_of(head.highest)
}

// How many slots there are, including those that are missing.
pub fn Archive.size(self) -> Size { @head.timeline.count }

// The time of the first slot.
pub fn Archive.start(self) -> Moment { @head.timeline.start }

// The time from each slot to the next.
pub fn Archive.step(self) -> Step { @head.timeline.step }

// Returns a slot's reading, or none if it's missing or there's no such slot. The `index` is the
// slot's position from 0, as a Gap gives it, so missing slots count too.
pub fn Archive.reading(self, index: Int) -> Int? {
  claim result == if 0 <= index < @size() { @slots()[index] } else { none }
  claim terminates
  claim never panics

  if not (0 <= index < @size()) { return none }
  @head.height_of(@matrix.code_at(try @map.reading_number(index)))
}

// Returns the reading that was taken at exactly this moment, if there is one.
pub fn Archive.reading_at(self, moment: Moment) -> Int? {
  claim every position in 0..@size() {
    if @micros_of(position) == moment.micros() { result == @slots()[position] }
  }

  claim if result is not none {
    any position in 0..@size() { @micros_of(position) == moment.micros() }
  }

  claim terminates
  claim never panics

  @reading(try @head.timeline.position_at(moment))
}

// Returns a slot's time, or none if there's no such slot or no Moment is that late. The `index` is
// its position, as for `reading`.
pub fn Archive.time_of(self, index: Int) -> Moment? {
  claim if result is some(moment) {
    0 <= index < @size() and moment.micros() == @micros_of(index)
  }

  claim if 0 <= index < @size() and @micros_of(index) <= 1 << 59 { result is not none }
  claim never panics

  @head.timeline.time_of(index)
}

// How many real readings the period has. Any part of it that's outside the record has none.
pub fn Archive.count(self, period: Period) -> Size {
  claim result == @heights_in(period).size
  claim terminates
  claim never panics

  (start, end) = @reading_range(period)
  end - start
}

// A period's real readings, its missing slots, and its times that are outside the record. Those are
// a whole number of steps from the record's start, in either direction, and aren't slots.
pub data Coverage { real: Size, missing: Size, outside: Int }
  where 0 <= outside <= 1 << 62  // With this, a caller's sum of the three can't overflow.

// How much of the period was measured. An empty or backward period has three zeros.
pub fn Archive.coverage(self, period: Period) -> Coverage {
  claim result.real == @heights_in(period).size
  claim result.missing == @slots_in(period).count(slot => slot is none)
  claim result.outside == @outside_in(period)
  claim terminates
  claim never panics

  (start_slot, end_slot) = @head.timeline.slot_range(period)
  proof stretch_is_range(self, period, start_slot, end_slot)
  missing = @map.missing_before(end_slot) - @map.missing_before(start_slot)
  outside = @head.timeline.times_in(period) - (end_slot - start_slot)
  Coverage { real: end_slot - start_slot - missing, missing, outside }
}

// Lists the period's gaps in time order, cut off at its ends. Outside times aren't gaps.
pub fn Archive.gaps(self, period: Period) -> List<Gap> {
  claim are_gaps_in(result, @slots(), @start(), @step(), period)
  claim terminates
  claim never panics

  (start_slot, end_slot) = @head.timeline.slot_range(period)
  proof marks_are_missing_slots(self)
  @map.gaps_in(start_slot, end_slot)
}

// Returns the height at index `rank` among the period's readings, if they were sorted from the
// lowest up, or none if there's no such index.
pub fn Archive.nth_lowest(self, period: Period, rank: Int) -> Int? {
  claim (result is not none) == (0 <= rank < @heights_in(period).size)
  claim if result is some(height) { is_nth(@heights_in(period), rank, height) }
  claim terminates
  claim never panics

  (start, end) = @reading_range(period)
  if 0 <= rank < end - start { @find(Search { start, end, rank }) } else { none }
}

// Returns the period's lowest reading that has at least `percent` of its readings at or below it,
// or none if it has no readings. It's also none unless the real readings are at least
// `least_coverage` percent of the three counts in the period's `coverage`.
pub fn Archive.percentile(
  self,
  period: Period,
  percent: Percent,
  least_coverage: Percent = 0,
) -> Int? {
  claim @is_answer(Query { period, percent, least_coverage }, result)
  claim terminates
  claim never panics

  query = Query { period, percent, least_coverage }
  search = @search_for(query) else return none
  code = @matrix.find(search)
  proof answer_is_percentile(self, query, search, code)
  @head.height_of(code)
}

// The 50th percentile. For an even number of readings, that's the lower of the middle two.
pub fn Archive.median(self, period: Period) -> Int? {
  claim @is_answer(Query { period, percent: 50 }, result)
  claim terminates
  claim never panics

  @percentile(period, 50)
}

// How many of a period's real readings were strictly above a height, and how many weren't. The
// share is the first as a percent of both, rounded up.
pub data Exceedance { above: Size, at_or_below: Size, share_above: Percent }

// How often the river was above this height. A missing slot is in neither count, since nobody knows
// how high the river was then. Like a percentile, it's none if the period has no real readings, or
// if they're under `least_coverage` percent of the three counts in its `coverage`.
pub fn Archive.exceedance(
  self,
  period: Period,
  height: Int,
  least_coverage: Percent = 0,
) -> Exceedance? {
  claim if @is_covered(period, least_coverage) {
    is_exceedance(@heights_in(period), height, result)
  } else {
    result is none
  }

  claim terminates
  claim never panics

  (start, end) = try @covered_reading_range(period, least_coverage)
  (above, real) = (@count_above(start, end, height), end - start)
  Exceedance { above, at_or_below: real - above, share_above: share_of(above, real) }
}

// Reads a percent such as "99.9". Returns none unless it's from 0 to 100, with at most six places.
pub fn parse_percent(text: Str) -> Percent? { percent.parse(text) }

pub data Query { period: Period, percent: Percent, least_coverage: Percent = 0 }

// Returns what `percentile` would for each query, in order. On a large file it's several times
// faster than asking one at a time.
pub fn Archive.percentiles(self, queries: [Query]) -> List<Int?> {
  claim result.size == queries.size
  claim terminates
  claim every i, query in queries { @is_answer(query, result[i]) }
  claim never panics

  var answers = List<Int?>.filled(queries.size, none)
  answers.parallel_chunks(queries_per_core, (start, edit chunk) => {
    invariant every i in start..queries.size { answers[i] is none }

    @answer(queries[start..start + chunk.size], edit chunk)
  })

  answers
}

// How many queries one core takes at a time.
const queries_per_core = 4096

// Fills in the answer to each query that has one, and leaves the others alone.
fn Archive.answer(self, queries: [Query], edit answers: [Int?]) {
  require answers.size == queries.size
  claim every i, query in queries {
    if (old answers)[i] is none { @is_answer(query, answers[i]) }
  }

  claim never panics

  var searches = List<Search>(), places = List<Size>()
  for place, query in queries {
    invariant searches.size == places.size <= place
    invariant every i, at in places { at < place and @is_search_for(queries[at], searches[i]) }
    invariant every at in 0..place { places.has(at) or @is_answer(queries[at], none) }

    if @search_for(query) is some(search) {
      searches.push(search)
      places.push(place)
    }
  }

  spec asked = searches
  @matrix.find_each(edit searches)
  for i, place in places {
    invariant every at, query in queries {
      @is_answer(query, answers[at])
        or (answers[at] == (old answers)[at] and not places[..i].has(at))
    }

    proof answer_is_percentile(self, queries[place], asked[i], searches[i].code)
    answers[place] = @head.height_of(searches[i].code)
  }
}

fn Archive.search_for(self, query: Query) -> Search? {
  claim if result is some(search) { @is_search_for(query, search) } else { @is_answer(query, none) }
  claim never panics

  Query { period, percent, least_coverage } = query
  (start, end) = try @covered_reading_range(period, least_coverage)
  Search { start, end, rank: rank_of(percent, end - start) }
}

// Returns what `reading_range` does, or none if the period has no real readings, or too few for the
// least coverage.
inline fn Archive.covered_reading_range(
  self,
  period: Period,
  least_coverage: Percent,
) -> (Size, Size)? {
  claim if result is some((start, end)) {
    start < end <= @head.tally.real() and @heights_in(period) == @heights()[start..end]
  }

  claim (result is none)
    == (@heights_in(period).size == 0 or not @is_covered(period, least_coverage))

  (start, end) = @reading_range(period)
  proof times_are_slots_and_outside(self, period)
  if start == end { return none }

  // Counting the period's times takes two divisions, which most queries can do without.
  if least_coverage > 0
      and not is_reached(least_coverage, end - start, @head.timeline.times_in(period)) {
    return none
  }

  (start, end)
}

// Returns the period's real readings, as the two ends of a range of reading numbers.
inline fn Archive.reading_range(self, period: Period) -> (Size, Size) {
  claim result.0 <= result.1 <= @head.tally.real()
  claim @heights_in(period) == @heights()[result.0..result.1]

  (start_slot, end_slot) = @head.timeline.slot_range(period)
  proof stretch_is_range(self, period, start_slot, end_slot)
  (start_slot - @map.missing_before(start_slot), end_slot - @map.missing_before(end_slot))
}

fn Archive.find(self, search: Search) -> Int {
  proved require @matrix.model.can_find(search)
  claim is_nth(@heights()[search.start..search.end], search.rank, result)
  claim never panics

  code = @matrix.find(search)
  proof answer_is_nth(self, search, code)
  @head.height_of(code)
}

fn Archive.count_above(self, start: Size, end: Size, height: Int) -> Size {
  proved require start <= end <= @matrix.model.count
  claim result == @heights()[start..end].count(each => each > height)
  claim end - start - result == @heights()[start..end].count(each => each <= height)
  claim never panics

  proof heights_compare_as_codes(self, start, end, height)

  // A height that's beyond the record's extremes has no code.
  if height < @head.lowest { return end - start }
  if height > @head.highest { return 0 }
  @matrix.count_above(start, end, @head.code_of(height))
}
