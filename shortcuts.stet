// Reads one code from a large matrix, in two or three waits for memory and not one for each level.
//
// Readings that are close in time are close in height. So the codes in a span of the series usually
// go down the first levels together, part at one level (the fork), and then go on for a while as
// two branches, such as 0111 and 1000. A shortcut records that when the file is opened. Of those
// levels, a query then only has to read the fork.

part of wavelet

// There's a shortcut for each span of this many codes.
const span_size = 1 << 9

// A shortcut goes at most this far down, so that a branch's bits fit in 16.
const max_shortcut_depth = 16

// A span begins at `fork_start` on level `fork`, after `ones_before` ones. Its zeros and its ones
// come out at `starts` on level `depth`, with the bits in `prefixes`. `share_of_ones` is out of
// `span_size` even in a short last span, so that a guess from it stays inside its branch.
type Shortcut {
  fork_start: u32,
  ones_before: u32,
  starts: [u32; 2],
  prefixes: [u16; 2],
  share_of_ones: u16,
  fork: u8,
  depth: u8,
}

simd fn Matrix.shortcut_for(self, span: Size) -> Shortcut {
  start = span * span_size
  size = min(span_size, @layout.size - start)
  limit = min(@levels.size, max_shortcut_depth)

  // The branches are the paths to the span's lowest code and its highest.
  var low = Search { start, end: start + size, rank: 0 }, fork = 0
  while fork + 1 < limit {
    next = @descended(low, fork)
    if next.size() < size { break }
    (low, fork) = (next, fork + 1)
  }

  fork_start = low.start
  var high = @descended(Search { ..low, rank: size - 1 }, fork), depth = fork + 1
  low = @descended(low, fork)
  while depth < limit {
    (next_low, next_high) = (@descended(low, depth), @descended(high, depth))
    if next_low.size() + next_high.size() < size { break }
    (low, high, depth) = (next_low, next_high, depth + 1)
  }

  below = @levels.size - depth
  Shortcut {
    fork_start: u32(fork_start),
    ones_before: u32(@ones_before(@levels[fork], fork_start)),
    starts: [u32(low.start), u32(high.start)],
    prefixes: [u16(low.code >> below), u16(high.code >> below)],
    share_of_ones: u16((high.size() * span_size).ceil_div(size)),
    fork: u8(fork),
    depth: u8(depth),
  }
}

inline fn Matrix.descended(self, search: Search, depth: Int) -> Search {
  level = @levels[depth]
  var next = search
  next.descend(level, position => @ones_before(level, position))
  next
}

inline fn Search.size(self) -> Int { @end - @start }

simd fn Matrix.code_by_shortcut(self, index: Size) -> u64 {
  (shortcut, offset) = (@shortcuts[index / span_size], index % span_size)
  (fork, at_fork) = (@levels[Int(shortcut.fork)], Int(shortcut.fork_start) + offset)
  below = @levels[Int(shortcut.depth)..]

  // While the fork loads, so do the first two levels of both branches.
  @prefetch(fork, at_fork)
  if below.size >= 2 {
    likely_ones = offset * Int(shortcut.share_of_ones) / span_size
    @prefetch_two_levels(below, Int(shortcut.starts[0]) + offset - likely_ones)
    @prefetch_two_levels(below, Int(shortcut.starts[1]) + likely_ones)
  }

  ones = @ones_before(fork, at_fork) - Int(shortcut.ones_before)
  is_one = bitvector.bit(@vector(fork), at_fork)
  var cursor = Cursor {
    position: Int(shortcut.starts[Int(is_one)]) + pick(is_one, ones, offset - ones),
    code: u64(shortcut.prefixes[Int(is_one)]) << below.size,
  }

  // The low bits are noise, so it loads every path, three levels at a time.
  for number, level in below {
    left = below.size - number
    if left == 1 {
      return cursor.code | u64(Int(bitvector.bit(@vector(level), cursor.position)))
    }

    if left % 3 == 0 { @prefetch_three_levels(below[number..], cursor.position) }
    @step(edit cursor, level, proof_only(shortcut.depth + number))
  }

  cursor.code
}

inline fn Matrix.prefetch_two_levels(self, levels: [Level], position: Int) {
  @branch(levels[0], position, second => @prefetch(levels[1], second))
}

// The third level's counts are left out, since the last level doesn't need them.
inline fn Matrix.prefetch_three_levels(self, levels: [Level], position: Int) {
  @branch(levels[0], position, second => {
    @branch(levels[1], second, third => bitvector.prefetch_bit(@file, levels[2].at, third))
  })
}

// Starts to load a position, and visits the two where it may continue on the next level.
inline fn Matrix.branch(self, level: Level, position: Int, visit: fn(Int)) {
  @prefetch(level, position)
  ones = level.guide.ones_before(position)
  visit(level.follow(position, ones, false))
  visit(level.follow(position, ones, true))
}
