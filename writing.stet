// Writes a matrix without moving the whole series through memory on every level.
//
// On any level, the codes that agree on all earlier bits lie together, and are called a node. That
// lets a long series be written in pieces, whose nodes are joined afterward. There are four jobs,
// each with a file in writing/:
//
//   digits.stet       splits a code of over 16 bits into digits, which are written one at a time
//   pieces.stet       cuts a long series of digits into pieces, and works on them in waves
//   reordering.stet   writes one piece's own matrix, by reordering its codes after each bit
//   splicing.stet     joins the pieces' nodes into the levels of the whole series
//
// `write` chooses where to begin. A short series only needs reordering, and a long one of narrow
// codes is already a series of digits.

part of wavelet

// How many codes are in a piece. Tests pass a smaller number.
const default_piece_size = 1 << 18
type PieceSize = Int where 0 < it <= default_piece_size and it % 8 == 0

// A piece lists the size of every node, so a wide code is written as several digits of this width.
const digit_bits = 16
type DigitWidth = Int where 1 <= it <= digit_bits

// What a proof knows of some digits or planes: they're the bits of these codes below `top`.
spec data Source { codes: List<u64>, top: Int }

// Fills zeroed bytes with the matrix of the items' codes.
//
// A closure that a `proved require` calls, here or in `write_digits`, has to claim that it never
// panics. Otherwise an importer that says `must not panic` is refused, as slow/no_panics.sh shows.
internal fn write<T: Plain>(
  edit levels: [u8],
  items: [T],
  width: Width,
  code_of: pure fn(T) -> u64,
  codes: ProofOnly<List<u64>>,
  piece_size: PieceSize = default_piece_size,
) {
  require levels.size == byte_size(items.size, width)
  proved require codes.size == items.size, every byte in levels { byte == 0 }
  proved require every i, code in codes { code_of(items[i]) == code and code < 1 << width }
  claim model_of(levels, 0, codes.size, width).is_valid()
  claim every i, code in codes { model_of(levels, 0, codes.size, width).code(i) == code }
  claim never panics

  source: ProofOnly<Source> = proof_only(Source { codes, top: width })
  if width == 0 {
    // Codes that are all the same have no levels.
  } else if items.size <= piece_size {
    planes = List.filled_by(width.ceil_div(8), plane => {
      items.map(item => u8.wrap(code_of(item) >> (8 * plane)))
    })

    write_piece(edit levels, planes, width, source)
  } else if width <= digit_bits {
    write_digits(edit levels, items, width, item => {
      claim never panics

      u16.wrap(code_of(item))
    }, piece_size, source)
  } else {
    write_wide(edit levels, items, width, code_of, piece_size, codes)
  }

  proof levels_hold_codes(levels, codes, width)
}
