// A wavelet matrix over a series of codes, which are unsigned numbers of one width.
//
// It has a bit vector, or level, for each bit of a code, and they're stored end to end. The first
// level has the highest bit of each code, in the series' order. Before each later level, the codes
// are reordered: those that had a 0 go first and those that had a 1 follow, each in the order that
// they were in. So a range of one level continues as two ranges of the next, one for each bit.

part model, counting, shortcuts
part writing, writing/digits, writing/pieces, writing/reordering, writing/splicing
part proofs/reading, proofs/searching, proofs/counting, proofs/shortcuts
part proofs/arranging, proofs/parting, proofs/nodes, proofs/splicing, proofs/pieces, proofs/digits

import parallel
import ./bitvector { has_one, is_vector, ones_to, vector_size }
import ./guide { Guide }

pub type Width = Int where 0 <= it <= 64

// A matrix in a file. It owns the file, so that the bytes that queries read are the ones that were
// checked. A large one `is_guided`: its levels have guides, and it has shortcuts. The `where` is
// tested once, when a file is opened, and spares each query a guard on every level.
pub type Matrix {
  file: List<u8>,
  layout: bitvector.Layout,
  levels: List<Level>,
  is_guided: Bool,
  shortcuts: List<Shortcut> = [],
  pub readonly model: ProofOnly<Model>,
} where every level in levels { level.at + layout.byte_size <= file.size }
  claim @model.count == @layout.size and @model.width() == @levels.size <= 64
  claim if @is_guided { @levels.size > 0 and @layout.size <= guide.max_size }
  claim every depth, level in @levels {
    level.is_of(@file, @model.vectors[depth], @layout.size, @is_guided)
      and level.weight == @model.weight(depth)
  }
  claim @is_guided or @shortcuts.is_empty()
  claim every span, shortcut in @shortcuts { shortcut.is_for(@model, span) }

// A level's vector begins `at` this byte of the file. A one in it adds `weight` to a code.
type Level { at: Size, weight: u64, zero_count: Size, guide: Guide }

spec fn Level.is_of(self, file: [u8], vector: [u8], count: Int, is_guided: Bool) -> Bool {
  is_vector(vector, count)
    and @at + vector.size <= file.size
    and file[@at..@at + vector.size] == vector
    and @zero_count == count - ones_to(vector, count)
    and (not is_guided or @guide.is_of(vector, count))
}

pub fn byte_size(count: Size, width: Width) -> Int {
  claim result == width * vector_size(count)
  claim 0 <= result < 1 << 60
  claim never panics

  width * bitvector.Layout.new(count).byte_size
}

// Levels that take fewer bytes than this stay in the cache, where guides would only slow them down.
const cache_size = 1 << 21

// Returns none if a level's counts don't agree with its bits. Any bits at all are the matrix of
// some series, so once this has passed, no query can leave the levels.
pub fn Matrix.read(
  take file: List<u8>,
  levels_at: Size,
  count: Size,
  width: Width,
  guided_from: Size = cache_size,
) -> Matrix? {
  require levels_at + byte_size(count, width) <= file.size
  spec model = model_of(old file, levels_at, count, width)
  claim (result is not none) == model.is_valid()
  claim if result is some(matrix) { matrix.model == model }
  claim never panics

  layout = bitvector.Layout.new(count)
  is_guided = width > 0 and byte_size(count, width) >= guided_from and count <= guide.max_size
  checked = parallel.filled_by(width, depth => {
    Level.read(file, levels_at + depth * layout.byte_size, layout, width - 1 - depth, is_guided)
  })

  var levels = List<Level>()
  for depth, level in take checked {
    invariant levels.size == depth
    invariant every done, kept in levels {
      kept.is_of(file, model.vectors[done], count, is_guided) and kept.weight == model.weight(done)
    }

    prove model.vectors[depth] == file[levels_at + depth * layout.byte_size..][..layout.byte_size]
    levels.push(try level)
  }

  var matrix = Matrix { file, layout, levels, is_guided, model: proof_only(model) }
  if is_guided {
    matrix.shortcuts =
      parallel.filled_by(count.ceil_div(span_size), span => matrix.shortcut_for(span))
  }

  matrix
}

// Reads the level that has this bit of each code, or returns none if it isn't consistent.
fn Level.read(file: [u8], at: Size, layout: bitvector.Layout, bit: Int, is_guided: Bool) -> Level? {
  require at + layout.byte_size <= file.size, 0 <= bit < 64
  require not is_guided or layout.size <= guide.max_size
  spec bytes = file[at..at + layout.byte_size]
  claim (result is not none) == is_vector(bytes, layout.size)
  claim if result is some(level) {
    level.is_of(file, bytes, layout.size, is_guided) and level.weight == 1 << bit
  }

  claim never panics

  vector = file[at..at + layout.byte_size]
  if not layout.is_consistent(vector) { return none }
  Level {
    at,
    weight: u64(1) << bit,
    zero_count: layout.size - layout.ones_before(vector, layout.size),
    guide: if is_guided { Guide.of(layout, vector) } else { Guide.empty() },
  }
}

spec fn Matrix.has_level(self, depth: Int, level: Level) -> Bool {
  0 <= depth < @levels.size and identical(level, @levels[depth])
}

inline fn Matrix.vector(self, level: Level) -> [u8] {
  @file[level.at..level.at + @layout.byte_size]
}

inline fn Matrix.ones_before(self, level: Level, position: Int) -> Int {
  @layout.ones_before(@vector(level), position)
}

// Starts to load what `ones_before` will read.
inline fn Matrix.prefetch(self, level: Level, position: Int) {
  @layout.prefetch(@file, level.at, position)
}

// Where a position continues on the next level, among the codes that have this bit.
inline fn Level.follow(self, position: Int, ones_before: Int, is_one: Bool) -> Int {
  pick(is_one, @zero_count + ones_before, position - ones_before)
}

// A code's bits can't be predicted. Since both values are ready, this doesn't take a branch.
inline fn pick<T: Plain>(is_one: Bool, if_one: T, if_zero: T) -> T {
  if is_one { if_one } else { if_zero }
}

pub fn Matrix.code_at(self, index: Size) -> u64 {
  require index < @layout.size
  claim result == @model.code(index)
  claim never panics

  if index / span_size < @shortcuts.size { @code_by_shortcut(index) } else { @code_plainly(index) }
}

simd fn Matrix.code_plainly(self, index: Size) -> u64 {
  proved require index < @model.count
  claim result == @model.code(index)
  claim never panics

  var cursor = Cursor { position: index, code: 0 }
  for depth, level in @levels { @step(edit cursor, level, proof_only(depth)) }

  cursor.code
}

// Where one code is on a level, and the bits that the levels above have given.
type Cursor { position: Int, code: u64 }

inline fn Matrix.step(self, edit cursor: Cursor, level: Level, depth: ProofOnly<Int>) {
  proved require @has_level(depth, level), @model.is_cursor(depth, cursor)
  claim @model.is_cursor(depth + 1, cursor)
  claim @model.code_under(depth + 1, cursor) == @model.code_under(depth, old cursor)
  claim never panics

  proof follow_stays_inside(@model.vectors[depth], @model.count, cursor.position)
  proof next_bit_is_free(cursor.code, level.weight, @levels.size - 1 - depth)
  ones = @ones_before(level, cursor.position)
  is_one = bitvector.bit(@vector(level), cursor.position)
  cursor = Cursor {
    position: level.follow(cursor.position, ones, is_one),
    code: pick(is_one, cursor.code | level.weight, cursor.code),
  }
}

// A search for the code that would be at index `rank` if those in `start..end` were sorted. `code`
// has the bits that the levels so far have given.
pub data Search { start: Int, end: Int, rank: Int, code: u64 = 0 }

// Takes the wanted code's bit from this level, and narrows the search to the codes of the next
// level that share it.
inline fn Search.narrow(edit self, level: Level, ones_before: fn(Int) -> Int) {
  (ones_to_start, ones_to_end) = (ones_before(@start), ones_before(@end))
  zeros = (@end - ones_to_end) - (@start - ones_to_start)
  is_one = @rank >= zeros
  self = Search {
    start: level.follow(@start, ones_to_start, is_one),
    end: level.follow(@end, ones_to_end, is_one),
    rank: pick(is_one, @rank - zeros, @rank),
    code: pick(is_one, @code | level.weight, @code),
  }
}

// Takes a search down one level, by the level's own counts.
inline fn Matrix.descend_by_counts(self, edit search: Search, level: Level, depth: ProofOnly<Int>) {
  proved require @has_level(depth, level), @model.is_search(depth, search)
  claim @model.is_next(depth, old search, search)
  claim never panics

  search.narrow(level, position => @ones_before(level, position))
}

// The same by its guide, which may be wrong unless it says that it's exact.
inline fn Matrix.descend_by_guide(self, edit search: Search, level: Level, depth: ProofOnly<Int>) {
  proved require @is_guided, @has_level(depth, level), @model.is_guess(depth, search)
  claim @model.is_guess(depth + 1, search)
  claim if level.guide.is_even_at(old search.start) and level.guide.is_even_at(old search.end) {
    @model.is_next(depth, old search, search)
  }

  claim never panics

  proof guide.estimates_fit(level.guide, @model.vectors[depth], @model.count, search.start)
  proof guide.estimates_fit(level.guide, @model.vectors[depth], @model.count, search.end)
  search.narrow(level, position => level.guide.ones_before(position))
}

internal fn Matrix.find(self, search: Search) -> u64 {
  proved require @model.can_find(search)
  claim @model.is_answer(search, result)
  claim never panics

  if @is_guided { @find_with_guides(search) } else { @find_plainly(search) }
}

simd fn Matrix.find_plainly(self, search: Search) -> u64 {
  proved require @model.can_find(search)
  claim @model.is_answer(search, result)
  claim never panics

  var remaining = search
  for depth, level in @levels {
    spec above = remaining
    @descend_by_counts(edit remaining, level, proof_only(depth))
    proof search_goes_on(@model, search, depth, above, remaining)
  }

  proof search_ends(@model, search, remaining)
  remaining.code
}

// Each level's position depends on the last level's bytes, so a plain search of a large file waits
// for memory on every level. This one guesses its way down first, and has them all load at once.
simd fn Matrix.find_with_guides(self, search: Search) -> u64 {
  proved require @is_guided, @model.can_find(search)
  claim @model.is_answer(search, result)
  claim never panics

  var remaining = search, depth: Size = 0

  // A river changes slowly, so its high bits come in runs, where a guide's count is exact.
  while depth < @levels.size {
    level = @levels[depth]
    spec above = remaining
    proof guide.estimates_fit(level.guide, @model.vectors[depth], @model.count, remaining.start)
    proof guide.estimates_fit(level.guide, @model.vectors[depth], @model.count, remaining.end)
    if not level.guide.is_exact_for(remaining.start, remaining.end) { break }
    @descend_by_guide(edit remaining, level, proof_only(depth))
    proof search_goes_on(@model, search, depth, above, remaining)
    depth += 1
  }

  while depth < @levels.size {
    invariant @model.continues(search, depth, remaining)

    // Guesses are no use for long after the range may have been halved down to one code.
    last = min(depth + (remaining.end - remaining.start).bit_width(), @levels.size - 1)
    guess = @scout(remaining, depth, last)
    while depth <= last {
      level = @levels[depth]
      spec above = remaining
      @descend_by_counts(edit remaining, level, proof_only(depth))

      // One level down, what remains still leads to the first search's answer.
      proof search_goes_on(@model, search, depth, above, remaining)
      depth += 1

      // After a wrong guess it scouts again, unless it's within a level of the bottom.
      is_near_bottom = level.weight <= 2
      guessed_wrong = (remaining.code ^ guess) & level.weight != 0
      if not is_near_bottom and guessed_wrong { break }
    }
  }

  proof search_ends(@model, search, remaining)
  remaining.code
}

// Starts to load what a search is likely to read, from level `first` to level `last`. It returns
// the bits that it guessed on the way.
inline fn Matrix.scout(self, search: Search, first: Size, last: Size) -> u64 {
  proved require @is_guided, first <= last < @levels.size, @model.is_search(first, search)
  claim never panics

  var guess = search
  for number, level in @levels[first..last] {
    @prefetch_ends(level, guess)
    @descend_by_guide(edit guess, level, proof_only(first + number))
  }

  @prefetch_ends(@levels[last], guess)
  guess.code
}

inline fn Matrix.prefetch_ends(self, level: Level, search: Search) {
  @prefetch(level, search.start)
  @prefetch(level, search.end)
}

// How many searches go down the levels together.
pub const batch_size = 32

// Leaves what `find` would return in each search's `code`. One search spends most of its time
// waiting for memory, so these go down the levels in batches, and each one's next bytes load while
// the others take a turn.
internal simd fn Matrix.find_each(self, edit searches: [Search]) {
  proved require every search in searches { @model.can_find(search) }
  claim every i, search in old searches { @model.is_answer(search, searches[i].code) }
  claim never panics

  for batch in 0..searches.size.ceil_div(batch_size) {
    invariant every i, search in old searches {
      if i < batch * batch_size {
        @model.is_answer(search, searches[i].code)
      } else {
        searches[i] == search
      }
    }

    start = batch * batch_size
    @find_together(edit searches[start..min(start + batch_size, searches.size)])
  }
}

inline fn Matrix.find_together(self, edit searches: [Search]) {
  proved require every search in searches { @model.can_find(search) }
  claim every i, search in old searches { @model.is_answer(search, searches[i].code) }
  claim never panics

  if not @levels.is_empty() {
    for search in searches { @prefetch_ends(@levels[0], search) }
    for depth in 1..@levels.size {
      below = @levels[depth]
      @advance_batch(
        edit searches,
        depth - 1,
        proof_only(old searches),
        search => @prefetch_ends(below, search),
      )
    }

    @advance_batch(edit searches, @levels.size - 1, proof_only(old searches), _ => {})
  }

  prove every i, first in old searches { @model.is_answer(first, searches[i].code) } by {
    search_ends(@model, first, searches[i])
  }
}

// Takes each search of a batch down one level, and then visits it.
inline fn Matrix.advance_batch(
  self,
  edit searches: [Search],
  depth: Size,
  firsts: ProofOnly<List<Search>>,
  visit: fn(Search),
) {
  proved require depth < @levels.size, firsts.size == searches.size
  proved require every i, first in firsts { @model.continues(first, depth, searches[i]) }
  claim every i, first in firsts { @model.continues(first, depth + 1, searches[i]) }

  level = @levels[depth]
  for at, edit search in searches {
    spec above = search
    @descend_by_counts(edit search, level, proof_only(depth))
    proof search_goes_on(@model, firsts[at], depth, above, search)
    visit(search)
  }
}
