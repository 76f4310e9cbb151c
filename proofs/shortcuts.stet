// Why a shortcut comes out where the levels that it skips would.

part of wavelet

// The code at an offset in a search's range.
spec fn Model.code_in(self, depth: Int, search: Search, offset: Int) -> Int {
  require 0 <= depth <= @width()

  search.code + @tail(depth, search.start + offset)
}

// Whether two searches' ranges hold the same codes, in the same order.
spec fn Model.is_same_run(
  self,
  depth: Int,
  search: Search,
  later_depth: Int,
  later: Search,
) -> Bool {
  opaque

  claim if result { later.end - later.start == search.end - search.start }

  0 <= depth <= later_depth <= @width()
    and later.end - later.start == search.end - search.start
    and every offset in 0..search.end - search.start {
      @code_in(depth, search, offset) == @code_in(later_depth, later, offset)
    }
}

proof fn run_begins(model: Model, depth: Int, search: Search) {
  require 0 <= depth <= model.width()
  claim model.is_same_run(depth, search, depth, search)
}

// A range that loses no codes on a level has the same bit in all of them.
proof fn run_goes_on(
  model: Model,
  first_depth: Int,
  first: Search,
  depth: Int,
  search: Search,
  next: Search,
) {
  require model.is_same_run(first_depth, first, depth, search), model.is_search(depth, search)
  require depth < model.width(), model.is_next(depth, search, next)
  claim if next.end - next.start == search.end - search.start {
    model.is_same_run(first_depth, first, depth + 1, next)
  }

  if next.end - next.start == search.end - search.start {
    prove every offset in 0..search.end - search.start {
      model.code_in(depth, search, offset) == model.code_in(depth + 1, next, offset)
    } by {
      code_goes_on(model, depth, search, next, offset)
    }
  }
}

proof fn code_goes_on(model: Model, depth: Int, search: Search, next: Search, offset: Int) {
  require model.is_search(depth, search), depth < model.width(), model.is_next(depth, search, next)
  require next.end - next.start == search.end - search.start,
    0 <= offset < search.end - search.start
  claim model.code_in(depth, search, offset) == model.code_in(depth + 1, next, offset)

  bitvector.ones_rise(model.vectors[depth], search.start, search.start + offset)
  bitvector.ones_rise(model.vectors[depth], search.start + offset + 1, search.end)
  next_bit_is_free(search.code, u64(model.weight(depth)), model.width() - 1 - depth)
}

// Whether a range parts on this level into `low` and `high`. If it has only one bit there, both of
// them are all of it.
spec fn Model.is_fork(self, depth: Int, top: Search, low: Search, high: Search) -> Bool {
  @is_search(depth, top)
    and depth < @width()
    and top.rank == 0
    and @is_next(depth, top, low)
    and @is_next(depth, Search { ..top, rank: top.end - top.start - 1 }, high)
}

// How many of the codes before this one in a range have the same bit on this level.
spec fn place_in_branch(vector: [u8], start: Int, offset: Int) -> Int {
  ones = ones_to(vector, start + offset) - ones_to(vector, start)
  if has_one(vector, start + offset) { ones } else { offset - ones }
}

proof fn code_takes_a_branch(
  model: Model,
  depth: Int,
  top: Search,
  low: Search,
  high: Search,
  offset: Int,
) {
  require model.count <= guide.max_size,
    model.is_fork(depth, top, low, high),
    0 <= offset < top.end - top.start

  spec branch = if has_one(model.vectors[depth], top.start + offset) { high } else { low }
  spec place = place_in_branch(model.vectors[depth], top.start, offset)
  claim 0 <= place < branch.end - branch.start
  claim model.code_in(depth, top, offset) == model.code_in(depth + 1, branch, place)

  bitvector.ones_rise(model.vectors[depth], top.start, top.start + offset)
  bitvector.ones_rise(model.vectors[depth], top.start + offset + 1, top.end)
  next_bit_is_free(top.code, u64(model.weight(depth)), model.width() - 1 - depth)
}

// Whether a shortcut has what `code_by_shortcut` needs for the code at an offset in its span.
spec fn Shortcut.serves(self, model: Model, index: Int, offset: Int) -> Bool {
  opaque
  if not (@fork < @depth <= model.width() <= 64) { return false }
  (vector, below) = (model.vectors[@fork], model.width() - @depth)
  is_one = has_one(vector, @fork_start + offset)
  position = @starts[Int(is_one)] + place_in_branch(vector, @fork_start, offset)
  prefix = Int(@prefixes[Int(is_one)]) << below
  likely_ones = offset * @share_of_ones / span_size
  @fork_start + offset < model.count
    and @ones_before == ones_to(vector, @fork_start)
    and 0 <= position < model.count
    and 0 <= prefix < 1 << 64
    and has_room(u64(prefix), below)
    and prefix + model.tail(@depth, position) == model.code(index)
    and 0 <= @starts[0] + offset - likely_ones <= model.count
    and @starts[1] + likely_ones <= model.count
}

spec fn Shortcut.is_for(self, model: Model, span: Int) -> Bool {
  every offset in 0..min(span_size, model.count - span * span_size) {
    @serves(model, span * span_size + offset, offset)
  }
}

// What `shortcut_for` finds: a span comes down whole to `top`, parts there into `forked`, and those
// come down whole to `branches`.
spec data Descent {
  span: Search,
  fork: Int,
  top: Search,
  forked: (Search, Search),
  depth: Int,
  branches: (Search, Search),
}

spec fn Descent.is_in(self, model: Model) -> Bool {
  0 <= @fork < @depth <= max_shortcut_depth
    and model.count <= guide.max_size
    and @span.code == 0
    and @span.end - @span.start <= span_size
    and model.is_same_run(0, @span, @fork, @top)
    and model.is_fork(@fork, @top, @forked.0, @forked.1)
    and model.is_same_run(@fork + 1, @forked.0, @depth, @branches.0)
    and model.is_same_run(@fork + 1, @forked.1, @depth, @branches.1)
    and model.is_search(@depth, @branches.0)
    and model.is_search(@depth, @branches.1)
}

// A branch's bits and the share of ones fit in a shortcut's fields.
proof fn descent_fits(model: Model, descent: Descent) {
  require descent.is_in(model)

  spec (low, high) = (descent.branches.0, descent.branches.1)
  spec size = descent.span.end - descent.span.start
  spec below = model.width() - descent.depth
  claim high.end - high.start <= size <= low.end - low.start + high.end - high.start
  claim ((high.end - high.start) * span_size).ceil_div(size) <= span_size
  claim low.code >> below < 1 << 16 and Int(low.code >> below) << below == low.code
  claim high.code >> below < 1 << 16 and Int(high.code >> below) << below == high.code

  bitvector.ones_rise(model.vectors[descent.fork], descent.top.start, descent.top.end)
  prefix_fits(low.code, below, descent.depth)
  prefix_fits(high.code, below, descent.depth)
}

proof fn prefix_fits(code: u64, below: Int, depth: Int) {
  require 0 <= below < 64, 0 <= depth <= 16, has_room(code, below), code < 1 << (below + depth)
  claim code >> below < 1 << 16 and Int(code >> below) << below == code
}

// A guess by the share of ones is inside both branches, even in a short span.
proof fn guess_stays_inside(size: Int, ones: Int, offset: Int) {
  require 0 <= offset < size <= span_size, 0 <= ones <= size

  spec share = (ones * span_size).ceil_div(size)
  claim 0 <= share <= span_size
  claim max(offset - (size - ones), 0) <= offset * share / span_size <= min(ones, offset)
}

proof fn descent_serves(model: Model, descent: Descent, shortcut: Shortcut, offset: Int) {
  spec (low, high) = (descent.branches.0, descent.branches.1)
  spec size = descent.span.end - descent.span.start
  spec below = model.width() - descent.depth

  require descent.is_in(model), 0 <= offset < size
  require shortcut.fork == descent.fork, shortcut.depth == descent.depth
  require shortcut.fork_start == descent.top.start
  require shortcut.ones_before == ones_to(model.vectors[descent.fork], descent.top.start)
  require shortcut.starts[0] == low.start, shortcut.starts[1] == high.start
  require shortcut.prefixes[0] == low.code >> below, shortcut.prefixes[1] == high.code >> below
  require shortcut.share_of_ones == ((high.end - high.start) * span_size).ceil_div(size)

  claim shortcut.serves(model, descent.span.start + offset, offset)

  (fork, top) = (descent.fork, descent.top)
  is_one = has_one(model.vectors[fork], top.start + offset)
  (forked, branch) = if is_one { (descent.forked.1, high) } else { (descent.forked.0, low) }
  place = place_in_branch(model.vectors[fork], top.start, offset)
  descent_fits(model, descent)
  guess_stays_inside(size, high.end - high.start, offset)
  same_code(model, 0, descent.span, fork, top, offset)
  code_takes_a_branch(model, fork, top, descent.forked.0, descent.forked.1, offset)
  same_code(model, fork + 1, forked, descent.depth, branch, place)
}

proof fn same_code(
  model: Model,
  depth: Int,
  search: Search,
  later_depth: Int,
  later: Search,
  offset: Int,
) {
  require model.is_same_run(depth, search, later_depth, later),
    0 <= offset < search.end - search.start
  claim 0 <= depth <= later_depth <= model.width()
    and model.code_in(depth, search, offset) == model.code_in(later_depth, later, offset)
}
