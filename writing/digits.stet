// Writes a wide code as several digits, from the highest.
//
// Each digit gets its levels from pieces.stet, as if it were a whole code. The lower digits are
// then sorted into the order that those levels leave the codes in, ready for their own turn.

part of wavelet

// Writes one digit's levels at a time, from the highest. Only that one may be short.
fn write_wide<T: Plain>(
  edit levels: [u8],
  items: [T],
  width: Width,
  code_of: pure fn(T) -> u64,
  piece_size: PieceSize,
  codes: ProofOnly<List<u64>>,
) {
  spec count = codes.size
  proved require items.size == count,
    levels.size == width * vector_size(count),
    is_zeroed(levels, 0)
  proved require every i, code in codes { code_of(items[i]) == code and code < 1 << width }
  claim are_levels(levels, codes, width, width)
  claim never panics

  var columns = List.filled_by(width.ceil_div(digit_bits), column => {
    parallel.map(items, item => u16.wrap(code_of(item) >> (digit_bits * column)))
  })

  prove every k, column in columns { are_digits(column, codes, digit_bits * k) }

  var depth = 0
  while not columns.is_empty() {
    invariant columns.size <= width.ceil_div(digit_bits)
      and depth == max(width - digit_bits * columns.size, 0)
    invariant are_levels(levels, codes, width, depth)
      and is_zeroed(levels, depth * vector_size(count))
    invariant every k, column in columns {
      are_digits(column, arranged(codes, width, depth), digit_bits * k)
    }

    digits = columns.pop() else never
    end = width - digit_bits * columns.size
    write_column(edit levels, digits, width, depth, end, piece_size, codes)

    spec shift = digit_bits * columns.size
    source: ProofOnly<Source> =
      proof_only(Source { codes: arranged(codes, width, depth), top: shift + digit_bits })
    proof digit_arranges(codes, width, depth, shift)
    columns =
      parallel.filled_by(columns.size, k => in_order_after(digits, columns[k], source, shift_of(k)))
    depth = end
  }
}

// Where a column's digits begin in their codes. This is a function because its caller is a closure,
// where `proof_only` isn't allowed.
fn shift_of(column: Int) -> ProofOnly<Int> {
  proved require 0 <= column < 4

  proof_only(digit_bits * column)
}

// Writes the levels from `depth` up to `end`, which have the bits of these digits.
fn write_column(
  edit levels: [u8],
  digits: [u16],
  width: Width,
  depth: Size,
  end: Size,
  piece_size: PieceSize,
  codes: ProofOnly<List<u64>>,
) {
  spec size = vector_size(codes.size)
  proved require depth < end <= min(depth + digit_bits, width), levels.size == width * size
  proved require are_digits(digits, arranged(codes, width, depth), width - end)
  proved require are_levels(levels, codes, width, depth), is_zeroed(levels, depth * size)
  claim are_levels(levels, codes, width, end) and is_zeroed(levels, end * size)
  claim never panics

  prove 0 <= depth * size <= end * size <= width * size
  spec source = Source { codes: arranged(codes, width, depth), top: width - depth }
  edit part = levels[byte_size(digits.size, depth)..byte_size(digits.size, end)]
  write_digits(edit part, digits, end - depth, digit => {
    claim never panics

    digit
  }, piece_size, proof_only(source))

  proof levels_join(levels, codes, width, depth, end)
}

// Returns items in the order that the levels of their digits leave them in. Each level puts zeros
// first, so that's a stable sort by a digit's bits in reverse.
fn in_order_after(
  digits: [u16],
  items: [u16],
  source: ProofOnly<Source>,
  shift: ProofOnly<Int>,
) -> List<u16> {
  require items.size == digits.size
  spec order = arranged(source.codes, source.top, digit_bits)
  proved require source.top <= 64, are_digits(digits, source.codes, source.top - digit_bits)
  proved require are_digits(items, source.codes, shift)
  claim are_digits(result, order, shift)
  claim never panics

  proof places_are_owned(source)

  var places = first_places(digits, source), sorted = List.filled(items.size, u16(0))
  for i, digit in digits {
    invariant every each in 0..places.size {
      places[each] == first_place(source, each) + seen(source, i, each)
    }

    invariant every place, code in order {
      if place < places[digit_of(code, source.top)] { sorted[place] == u16.wrap(code >> shift) }
    }

    proof {
      code_has_place(source, i)
      one_more_seen(source, i)
    }

    // Noisy digits send the items all over the list, so their places are loaded ahead.
    if digits.get(i + 24) is some(later) { sorted.prefetch(places[Int(later)]) }
    sorted[places[Int(digit)]] = items[i]
    places[Int(digit)] += 1
  }

  sorted
}

// For each digit, where the first item that has it goes.
fn first_places(digits: [u16], source: ProofOnly<Source>) -> List<Int> {
  proved require source.top <= 64, are_digits(digits, source.codes, source.top - digit_bits)
  claim result.size == 1 << digit_bits
  claim every digit, place in result { place == first_place(source, digit) }
  claim never panics

  proof reversed_twice()

  var places = List.filled(1 << digit_bits, 0), before = 0
  for i, digit in digits {
    invariant every each in 0..places.size { places[each] == seen(source, i, each) }

    proof one_more_seen(source, i)
    places[Int(digit)] += 1
  }

  for number in 0..1 << digit_bits {
    invariant places.size == 1 << digit_bits
      and before == node_start(source.codes, source.top, digit_bits, number)
    invariant every each in 0..places.size {
      places[each]
        == if reversed(each) < number {
          first_place(source, each)
        } else {
          seen(source, digits.size, each)
        }
    }

    digit = Int(u16(number).reverse_bits())
    prove digit == reversed(number) and reversed(digit) == number
    proof all_seen(source, digit)
    before += replace(edit places[digit], before)
  }

  places
}
