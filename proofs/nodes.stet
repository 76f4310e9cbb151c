// Why a level is its nodes end to end, and a node is that node of each piece.

part of wavelet

// The number of a code's node after `depth` levels. It's those levels' bits in reverse.
spec fn node_number(code: u64, top: Int, depth: Int) -> Int {
  require depth >= 0
  claim 0 <= result < 1 << depth

  if depth == 0 { return 0 }
  node_number(code, top, depth - 1) + if has_bit(code, top - depth) { 1 << (depth - 1) } else { 0 }
}

spec fn node(codes: [u64], top: Int, depth: Int, number: Int) -> List<u64> {
  require depth >= 0

  codes.filter(code => node_number(code, top, depth) == number)
}

spec fn nodes_before(codes: [u64], top: Int, depth: Int, end: Int) -> List<u64> {
  require depth >= 0

  if end <= 0 {
    []
  } else {
    nodes_before(codes, top, depth, end - 1) + node(codes, top, depth, end - 1)
  }
}

spec fn node_start(codes: [u64], top: Int, depth: Int, number: Int) -> Int {
  require depth >= 0

  nodes_before(codes, top, depth, number).size
}

proof fn node_joins(a: [u64], b: [u64], top: Int, depth: Int, number: Int) {
  require depth >= 0
  claim node(a + b, top, depth, number) == node(a, top, depth, number) + node(b, top, depth, number)
}

// A node's zeros and its ones are two nodes of the next level.
proof fn node_parts(codes: [u64], top: Int, depth: Int, number: Int, is_one: Bool) {
  require depth >= 0, 0 <= number < 1 << depth
  decreases codes.size

  spec child = if is_one { number + (1 << depth) } else { number }
  claim with_bit(node(codes, top, depth, number), top - 1 - depth, is_one)
    == node(codes, top, depth + 1, child)

  if codes.size > 0 {
    (rest, last) = (codes[..codes.size - 1], codes[codes.size - 1])
    node_parts(rest, top, depth, number, is_one)
    node_joins(rest, [last], top, depth + 1, child)
    with_bit_joins(
      node(rest, top, depth, number),
      node([last], top, depth, number),
      top - 1 - depth,
      is_one,
    )
  }
}

proof fn nodes_part(codes: [u64], top: Int, depth: Int, end: Int) {
  require depth >= 0, 0 <= end <= 1 << depth
  decreases end

  spec (nodes, bit) = (nodes_before(codes, top, depth, end), top - 1 - depth)
  claim with_bit(nodes, bit, false) == nodes_before(codes, top, depth + 1, end)
  claim nodes_before(codes, top, depth + 1, 1 << depth) + with_bit(nodes, bit, true)
    == nodes_before(codes, top, depth + 1, (1 << depth) + end)

  if end > 0 {
    nodes_part(codes, top, depth, end - 1)
    node_parts(codes, top, depth, end - 1, false)
    node_parts(codes, top, depth, end - 1, true)
  }
}

proof fn level_is_nodes(codes: [u64], top: Int, depth: Int) {
  require depth >= 0
  decreases depth
  claim arranged(codes, top, depth) == nodes_before(codes, top, depth, 1 << depth)

  if depth > 0 {
    level_is_nodes(codes, top, depth - 1)
    nodes_part(codes, top, depth - 1, 1 << (depth - 1))
  }
}

proof fn earlier_nodes_come_first(codes: [u64], top: Int, depth: Int, end: Int, later: Int) {
  require depth >= 0, 0 <= end <= later
  decreases later
  claim nodes_before(codes, top, depth, end).is_prefix_of(nodes_before(codes, top, depth, later))

  if end < later { earlier_nodes_come_first(codes, top, depth, end, later - 1) }
}

// Where a node is on its level.
proof fn node_in_level(codes: [u64], top: Int, depth: Int, number: Int) {
  require depth >= 0, 0 <= number < 1 << depth

  spec (start, end) =
    (node_start(codes, top, depth, number), node_start(codes, top, depth, number + 1))
  claim end == start + node(codes, top, depth, number).size
    and end <= codes.size
    and arranged(codes, top, depth)[start..end] == node(codes, top, depth, number)

  level_is_nodes(codes, top, depth)
  earlier_nodes_come_first(codes, top, depth, number + 1, 1 << depth)
}

// Where the part of a node that comes from `from..to` of the series is on its level.
proof fn part_in_level(codes: [u64], top: Int, depth: Int, number: Int, from: Int, to: Int) {
  require depth >= 0, 0 <= number < 1 << depth, 0 <= from <= to <= codes.size

  spec own = node(codes[from..to], top, depth, number)
  spec start = node_start(codes, top, depth, number) + node(codes[..from], top, depth, number).size
  claim node(codes[..to], top, depth, number).size
    == node(codes[..from], top, depth, number).size + own.size
  claim start + own.size <= codes.size
    and arranged(codes, top, depth)[start..start + own.size] == own

  node_in_level(codes, top, depth, number)
}

// A level's counts give the sizes of the next level's nodes.
proof fn node_has_ones(vector: [u8], codes: [u64], top: Int, depth: Int, number: Int) {
  require depth >= 0, is_level(vector, codes, top, depth), 0 <= number < 1 << depth

  spec (start, end) =
    (node_start(codes, top, depth, number), node_start(codes, top, depth, number + 1))
  spec ones = ones_to(vector, end) - ones_to(vector, start)
  claim end == start + node(codes, top, depth, number).size and end <= codes.size
  claim node(codes, top, depth + 1, number + (1 << depth)).size == ones
  claim node(codes, top, depth + 1, number).size == end - start - ones

  (order, bit) = (arranged(codes, top, depth), top - 1 - depth)
  node_in_level(codes, top, depth, number)
  ones_are_codes(vector, order, bit, start)
  ones_are_codes(vector, order, bit, end)
  node_parts(codes, top, depth, number, false)
  node_parts(codes, top, depth, number, true)
}

spec fn node_size(codes: [u64], top: Int, depth: Int, number: Int) -> Int {
  opaque

  require depth >= 0
  claim 0 <= result <= codes.size

  node(codes, top, depth, number).size
}

// Whether a list has the sizes of this level's nodes, from index 2^depth on.
spec fn has_sizes(sizes: [u32], codes: [u64], top: Int, depth: Int) -> Bool {
  depth >= 0 and 2 << depth <= sizes.size and every number in 0..1 << depth {
    sizes[(1 << depth) + number] == node_size(codes, top, depth, number)
  }
}
