// Reads one code from a large matrix, in two or three waits for memory and not one for each level.
//
// Readings that are close in time are close in height. So the codes in a span of the series usually
// go down the first levels together, part at one level (the fork), and then go on for a while as
// two branches, such as 0111 and 1000. A shortcut records that when the file is opened. Of those
// levels, a query then only has to read the fork.

part of wavelet

// There's a shortcut for each span of this many codes.
const span_size = 1 << 9

// A shortcut goes at most this far down, so that a branch's bits fit in 16.
const max_shortcut_depth = 16

// A span begins at `fork_start` on level `fork`, after `ones_before` ones. Its zeros and its ones
// come out at `starts` on level `depth`, with the bits in `prefixes`. `share_of_ones` is out of
// `span_size` even in a short last span, so that a guess from it stays inside its branch.
type Shortcut {
  fork_start: u32,
  ones_before: u32,
  starts: [u32; 2],
  prefixes: [u16; 2],
  share_of_ones: u16,
  fork: u8,
  depth: u8,
}

simd fn Matrix.shortcut_for(self, span: Size) -> Shortcut {
  // As a `proved require`, this stalls the proofs of an importer that calls `open`.
  require @is_guided, span * span_size < @layout.size
  claim result.is_for(@model, span)
  claim never panics

  start = span * span_size
  size = min(span_size, @layout.size - start)
  limit = min(@levels.size, max_shortcut_depth)

  // The branches are the paths to the span's lowest code and its highest.
  var low = Search { start, end: start + size, rank: 0 }, fork = 0
  spec whole = low
  proof {
    zero_has_room(@levels.size)
    run_begins(@model, 0, whole)
  }

  while fork + 1 < limit {
    invariant 0 <= fork < limit and @model.is_search(fork, low) and low.rank == 0
    invariant @model.is_same_run(0, whole, fork, low)

    next = @peek_below(low, fork)
    if next.size() < size { break }
    proof run_goes_on(@model, 0, whole, fork, low, next)
    (low, fork) = (next, fork + 1)
  }

  spec top = low
  fork_start = low.start
  var high = @peek_below(Search { ..low, rank: size - 1 }, fork), depth = fork + 1
  low = @peek_below(low, fork)
  spec forked = (low, high)
  proof {
    run_begins(@model, depth, low)
    run_begins(@model, depth, high)
  }

  prove depth == limit or low.size() + high.size() == size
  while depth < limit {
    invariant fork < depth <= limit
      and @model.is_search(depth, low)
      and @model.is_search(depth, high)
    invariant @model.is_same_run(fork + 1, forked.0, depth, low)
    invariant @model.is_same_run(fork + 1, forked.1, depth, high)

    (next_low, next_high) = (@peek_below(low, depth), @peek_below(high, depth))
    if next_low.size() + next_high.size() < size { break }
    proof run_goes_on(@model, fork + 1, forked.0, depth, low, next_low)
    proof run_goes_on(@model, fork + 1, forked.1, depth, high, next_high)
    (low, high, depth) = (next_low, next_high, depth + 1)
  }

  spec descent = Descent { span: whole, fork, top, forked, depth, branches: (low, high) }
  proof descent_fits(@model, descent)
  below = @levels.size - depth
  shortcut = Shortcut {
    fork_start: u32(fork_start),
    ones_before: u32(@ones_before(@levels[fork], fork_start)),
    starts: [u32(low.start), u32(high.start)],
    prefixes: [u16(low.code >> below), u16(high.code >> below)],
    share_of_ones: u16((high.size() * span_size).ceil_div(size)),
    fork: u8(fork),
    depth: u8(depth),
  }

  prove every offset in 0..size { shortcut.serves(@model, start + offset, offset) } by {
    descent_serves(@model, descent, shortcut, offset)
  }

  shortcut
}

// Returns what a search would be on the next level, for a caller that may not go there.
inline fn Matrix.peek_below(self, search: Search, depth: Int) -> Search {
  proved require depth < @levels.size, @model.is_search(depth, search)
  claim @model.is_next(depth, search, result) and @model.is_search(depth + 1, result)
  claim result.end - result.start <= search.end - search.start
  claim never panics

  var next = search
  @descend_by_counts(edit next, @levels[depth], proof_only(depth))
  proof search_stays_inside(@model, depth, search, next)
  next
}

inline fn Search.size(self) -> Int { @end - @start }

simd fn Matrix.code_by_shortcut(self, index: Size) -> u64 {
  proved require index < @model.count, index / span_size < @shortcuts.size
  claim result == @model.code(index)
  claim never panics

  (shortcut, offset) = (@shortcuts[index / span_size], index % span_size)
  prove shortcut.serves(@model, index, offset)
  proof unfold shortcut.serves(@model, index, offset)
  (fork, at_fork) = (@levels[Int(shortcut.fork)], Int(shortcut.fork_start) + offset)
  below = @levels[Int(shortcut.depth)..]

  // While the fork loads, so do the first two levels of both branches.
  @prefetch(fork, at_fork)
  if below.size >= 2 {
    likely_ones = offset * Int(shortcut.share_of_ones) / span_size
    @prefetch_two_levels(
      below,
      Int(shortcut.starts[0]) + offset - likely_ones,
      proof_only(shortcut.depth),
    )
    @prefetch_two_levels(below, Int(shortcut.starts[1]) + likely_ones, proof_only(shortcut.depth))
  }

  ones = @ones_before(fork, at_fork) - Int(shortcut.ones_before)
  is_one = bitvector.bit(@vector(fork), at_fork)
  var cursor = Cursor {
    position: Int(shortcut.starts[Int(is_one)]) + pick(is_one, ones, offset - ones),
    code: u64(shortcut.prefixes[Int(is_one)]) << below.size,
  }

  // The low bits are noise, so it loads every path, three levels at a time.
  for number, level in below {
    spec depth = shortcut.depth + number

    invariant @model.is_cursor(depth, cursor)
      and @model.code_under(depth, cursor) == @model.code(index)

    left = below.size - number
    if left == 1 {
      proof next_bit_is_free(cursor.code, 1, 0)
      return cursor.code | u64(Int(bitvector.bit(@vector(level), cursor.position)))
    }

    if left % 3 == 0 {
      @prefetch_three_levels(below[number..], cursor.position, proof_only(depth))
    }

    @step(edit cursor, level, proof_only(depth))
  }

  cursor.code
}

inline fn Matrix.prefetch_two_levels(self, levels: [Level], position: Int, depth: ProofOnly<Int>) {
  proved require @is_guided,
    levels.size >= 2,
    @has_level(depth, levels[0]),
    0 <= position <= @model.count
  claim never panics

  proof guide.estimates_fit(levels[0].guide, @model.vectors[depth], @model.count, position)
  @branch(levels[0], position, second => @prefetch(levels[1], second))
}

// The third level's counts are left out, since the last level doesn't need them.
inline fn Matrix.prefetch_three_levels(
  self,
  levels: [Level],
  position: Int,
  depth: ProofOnly<Int>,
) {
  proved require @is_guided, levels.size >= 3, 0 <= position <= @model.count
  proved require @has_level(depth, levels[0]), @has_level(depth + 1, levels[1])
  claim never panics

  proof guide.estimates_fit(levels[0].guide, @model.vectors[depth], @model.count, position)
  @branch(levels[0], position, second => {
    proof guide.estimates_fit(levels[1].guide, @model.vectors[depth + 1], @model.count, second)
    @branch(levels[1], second, third => bitvector.prefetch_bit(@file, levels[2].at, third))
  })
}

// Starts to load a position, and visits the two where it may continue on the next level.
inline fn Matrix.branch(self, level: Level, position: Int, visit: fn(Int)) {
  @prefetch(level, position)
  ones = level.guide.ones_before(position)
  visit(level.follow(position, ones, false))
  visit(level.follow(position, ones, true))
}
