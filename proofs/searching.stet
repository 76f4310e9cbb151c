// Why a search's way down the levels leads to the code that sorting would give.

part of wavelet

// A search that has come down to this level.
spec fn Model.is_search(self, depth: Int, search: Search) -> Bool {
  0 <= depth <= @width() <= 64
    and 0 <= search.start <= search.start + search.rank < search.end <= @count
    and has_room(search.code, @width() - depth)
    and search.code + (1 << (@width() - depth)) <= 1 << @width()
}

// A guess only has to stay inside the levels. A wrong count can raise its rank by a level's length.
spec fn Model.is_guess(self, depth: Int, search: Search) -> Bool {
  0 <= search.start <= @count
    and 0 <= search.end <= @count
    and 0 <= search.rank <= (depth + 1) * (1 << 34)
}

// Whether a search that has come down to this level is one for `code`.
spec fn Model.leads_to(self, depth: Int, search: Search, code: Int) -> Bool {
  opaque
  0 <= depth <= @width()
    and @count_below(depth, search.start, search.end, code - search.code)
      <= search.rank
      < @count_below(depth, search.start, search.end, code - search.code + 1)
}

// Whether `next` is what `narrow` makes of a search with true counts.
spec fn Model.is_next(self, depth: Int, search: Search, next: Search) -> Bool {
  require 0 <= depth < @width() <= 64

  vector = @vectors[depth]
  zeros = follow(vector, @count, search.end, false) - follow(vector, @count, search.start, false)
  is_one = search.rank >= zeros
  next.start == follow(vector, @count, search.start, is_one)
    and next.end == follow(vector, @count, search.end, is_one)
    and next.rank == (if is_one { search.rank - zeros } else { search.rank })
    and next.code == (if is_one { search.code | u64(@weight(depth)) } else { search.code })
}

// Whether `search` is on its way down from `first`, so that whatever it finds is that one's answer.
spec fn Model.continues(self, first: Search, depth: Int, search: Search) -> Bool {
  opaque

  claim if result { @is_search(depth, search) }

  @is_search(depth, search) and every code: u64 {
    if @leads_to(depth, search, code) { @is_answer(first, code) }
  }
}

proof fn search_goes_on(model: Model, first: Search, depth: Int, search: Search, next: Search) {
  require model.continues(first, depth, search),
    depth < model.width(),
    model.is_next(depth, search, next)
  claim model.continues(first, depth + 1, next)

  search_stays_inside(model, depth, search, next)
  prove every code: u64 {
    if model.leads_to(depth + 1, next, code) { model.leads_to(depth, search, code) }
  } by {
    same_answer(model, depth, search, next, code)
  }
}

proof fn search_ends(model: Model, first: Search, search: Search) {
  require model.continues(first, model.width(), search)
  claim model.is_answer(first, search.code)
}

proof fn search_stays_inside(model: Model, depth: Int, search: Search, next: Search) {
  require model.is_search(depth, search), depth < model.width(), model.is_next(depth, search, next)
  claim model.is_search(depth + 1, next)
  claim next.end - next.start <= search.end - search.start

  bitvector.ones_rise(model.vectors[depth], search.start, search.end)
  next_bit_is_free(search.code, u64(model.weight(depth)), model.width() - 1 - depth)
}

proof fn same_answer(model: Model, depth: Int, search: Search, next: Search, code: Int) {
  require model.is_search(depth, search), depth < model.width(), model.is_next(depth, search, next)
  require model.leads_to(depth + 1, next, code)
  claim model.leads_to(depth, search, code)

  (vector, weight, tail) = (model.vectors[depth], model.weight(depth), code - search.code)
  (zeros_start, zeros_end) = (
    follow(vector, model.count, search.start, false),
    follow(vector, model.count, search.end, false),
  )
  (ones_start, ones_end) =
    (follow(vector, model.count, search.start, true), follow(vector, model.count, search.end, true))
  bitvector.ones_rise(vector, search.start, search.end)
  next_bit_is_free(search.code, u64(weight), model.width() - 1 - depth)
  below_splits(model, depth, search.start, search.end, tail)
  below_splits(model, depth, search.start, search.end, tail + 1)
  none_or_all_below(model, depth + 1, zeros_start, zeros_end, tail)
  none_or_all_below(model, depth + 1, ones_start, ones_end, tail - weight)
  none_or_all_below(model, depth + 1, ones_start, ones_end, tail + 1 - weight)
}

// A range's codes are those of two ranges on the next level.
proof fn below_splits(model: Model, depth: Int, start: Int, end: Int, limit: Int) {
  require 0 <= depth < model.width(), 0 <= start <= end
  decreases end - start

  spec vector = model.vectors[depth]
  claim model.count_below(depth, start, end, limit)
    == model.count_below(
      depth + 1,
      follow(vector, model.count, start, false),
      follow(vector, model.count, end, false),
      limit,
    )
      + model.count_below(
        depth + 1,
        follow(vector, model.count, start, true),
        follow(vector, model.count, end, true),
        limit - model.weight(depth),
      )

  if start < end {
    below_splits(model, depth, start, end - 1, limit)
    bitvector.ones_rise(vector, start, end - 1)
  }
}

pub proof fn none_or_all_below(model: Model, depth: Int, start: Int, end: Int, limit: Int) {
  require 0 <= depth <= model.width(), start <= end
  decreases end - start

  spec below = model.count_below(depth, start, end, limit)
  claim 0 <= below <= end - start
  claim if limit <= 0 { below == 0 }
  claim if limit >= 1 << (model.width() - depth) { below == end - start }

  if start < end { none_or_all_below(model, depth, start, end - 1, limit) }
}

// If a range has more codes below `code + 1` than below `code`, it has that code.
pub proof fn answer_is_a_code(model: Model, start: Int, end: Int, code: Int) {
  require model.count_below(0, start, end, code) < model.count_below(0, start, end, code + 1)
  decreases end - start
  claim any index in start..end { model.code(index) == code }

  if start < end and model.code(end - 1) != code { answer_is_a_code(model, start, end - 1, code) }
}

// The first rank and the last are codes that enclose all the others.
pub proof fn end_ranks_enclose(model: Model, lowest: Int, highest: Int) {
  require model.count > 0
  require model.count_below(0, 0, model.count, lowest)
    <= 0
    < model.count_below(0, 0, model.count, lowest + 1)
  require model.count_below(0, 0, model.count, highest)
    <= model.count - 1
    < model.count_below(0, 0, model.count, highest + 1)
  claim every index in 0..model.count { lowest <= model.code(index) <= highest } by {
    code_is_counted(model, model.count, index, lowest)
    code_is_counted(model, model.count, index, highest + 1)
  }

  claim any index in 0..model.count { model.code(index) == lowest }
  claim any index in 0..model.count { model.code(index) == highest }
}

proof fn code_is_counted(model: Model, end: Int, index: Int, limit: Int) {
  require 0 <= index < end
  decreases end
  claim if model.code(index) < limit {
    model.count_below(0, 0, end, limit) > 0
  } else {
    model.count_below(0, 0, end, limit) < end
  }

  if index < end - 1 { code_is_counted(model, end - 1, index, limit) }
}
