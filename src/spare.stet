// Adds spare data to a payload, and rebuilds the payload from it. Sizes here are in bytes.

part proofs/spare

import ./bits { is_in_stretch }
import ./codeword {
  fill, is_codeword, is_one_off, is_same_outside, max_word_size, mend, positions_of,
}
import ./grid { Grid, max_cargo_size, same_columns_same_bytes }

// Returns the payload, followed by its spare data.
internal fn with_spare(take payload: List<u8>, spare_size: Size) -> List<u8> {
  proved require 0 < payload.size + spare_size <= max_cargo_size
  claim result.size == payload.size + spare_size and result[..payload.size] == payload
  claim spare_size == 0 or is_protected(result, payload.size)

  if spare_size == 0 { return payload }

  grid = Grid(payload.size + spare_size)
  blank = payload + List.filled(spare_size, u8(0))
  words = List.filled_by(grid.width, column => protected_word(grid, blank, payload.size, column))
  cargo = grid.join(words)
  proof same_columns_same_bytes(grid, cargo, blank, payload.size)
  cargo
}

fn protected_word(grid: Grid, cargo: [u8], payload_size: Size, column: Int) -> List<u8> {
  proved require payload_size <= cargo.size, cargo.size == grid.size, 0 <= column < grid.width
  claim result.size == grid.height(column)
  claim is_codeword(result, grid.check_size(column, payload_size))
  claim every row in 0..grid.rows_before(column, payload_size) {
    result[row] == grid.column_of(cargo, column)[row]
  }

  first = grid.rows_before(column, payload_size)
  holes = List.filled_by(grid.check_size(column, payload_size), i => first + i)
  fill(grid.column(cargo, column), holes)
}

// `known` has a one for each bit of `cargo` that's known. Returns none if too much is lost. If too
// much is wrong the answer is too, so the caller has to check it.
internal fn rebuild(cargo: [u8], known: [u8], payload_size: Size) -> List<u8>? {
  require 0 < payload_size <= cargo.size <= max_cargo_size, known.size == cargo.size

  claim (result is not none) == is_enough(known, payload_size)
  claim if result is some(rebuilt) {
    rebuilt.size == cargo.size and every sent: List<u8> {
      if is_protected(sent, payload_size) and is_near(cargo, known, sent, payload_size) {
        rebuilt == sent
      }
    }
  }

  grid = Grid(cargo.size)
  var words = List<List<u8>>()
  for column in 0..grid.width {
    invariant words.size == column
    invariant every done in 0..column {
      words[done].size == grid.height(done)
        and lost_count(grid, known, done) <= grid.check_size(done, payload_size)
    }

    words.push(try rebuilt_word(grid, cargo, known, payload_size, column))
  }

  rebuilt = grid.join(words)
  prove every sent: List<u8> {
    if is_protected(sent, payload_size) and is_near(cargo, known, sent, payload_size) {
      rebuilt == sent
    }
  } by {
    same_columns_same_bytes(grid, rebuilt, sent, grid.size)
  }

  rebuilt
}

fn rebuilt_word(
  grid: Grid,
  cargo: [u8],
  known: [u8],
  payload_size: Size,
  column: Int,
) -> List<u8>? {
  proved require 0 < payload_size <= cargo.size <= max_cargo_size, known.size == cargo.size
  proved require grid == Grid(cargo.size), 0 <= column < grid.width
  claim (result is not none)
    == (lost_count(grid, known, column) <= grid.check_size(column, payload_size))
  claim if result is some(word) {
    word.size == grid.height(column) and every sent: List<u8> {
      if is_protected(sent, payload_size) and is_near(cargo, known, sent, payload_size) {
        word == grid.column_of(sent, column)
      }
    }
  }

  holes = positions_of(grid.column(known, column).map(mask => mask != 0xff))
  check_size = grid.check_size(column, payload_size)
  if holes.size > check_size { return none }

  heard = grid.column(cargo, column)
  prove every sent: List<u8> {
    if is_part_of(cargo, known, sent) {
      is_same_outside(holes, heard, grid.column_of(sent, column))
    }
  }

  prove every sent: List<u8> {
    if has_one_slip(cargo, known, sent, payload_size) {
      sent.size == cargo.size
        and holes.is_empty()
        and check_size >= 2
        and is_one_off(heard, grid.column_of(sent, column))
    }
  } by {
    column_has_one_slip(grid, cargo, known, sent, payload_size, column)
  }

  mend(heard, holes, check_size)
}

// Every column is a codeword.
internal spec fn is_protected(cargo: [u8], payload_size: Int) -> Bool {
  opaque
  if not (0 <= payload_size <= cargo.size and 0 < cargo.size <= max_cargo_size) { return false }
  grid = Grid(cargo.size)
  every column in 0..grid.width {
    is_codeword(grid.column_of(cargo, column), grid.check_size(column, payload_size))
  }
}

// What's left of `sent` is sure to rebuild it.
internal spec fn is_within_reach(cargo: [u8], known: [u8], sent: [u8], payload_size: Int) -> Bool {
  is_near(cargo, known, sent, payload_size) and is_enough(known, payload_size)
}

// More wrong bytes than this are corrected too, but that's only tested.
spec fn is_near(cargo: [u8], known: [u8], sent: [u8], payload_size: Int) -> Bool {
  is_part_of(cargo, known, sent) or has_one_slip(cargo, known, sent, payload_size)
}

// Nothing is lost, at most one byte is wrong, and each column has the two check bytes for that.
internal spec fn has_one_slip(cargo: [u8], known: [u8], sent: [u8], payload_size: Int) -> Bool {
  opaque
  is_one_off(cargo, sent)
    and 2 * cargo.size.ceil_div(max_word_size) <= cargo.size - payload_size
    and every at in 0..known.size { known[at] == 0xff }
}

// Each byte that's wholly known is as it was sent.
internal spec fn is_part_of(cargo: [u8], known: [u8], sent: [u8]) -> Bool {
  opaque
  cargo.size == sent.size
    and known.size == sent.size
    and every at in 0..sent.size { known[at] != 0xff or cargo[at] == sent[at] }
}

// No column has lost more bytes than it has check bytes.
internal spec fn is_enough(known: [u8], payload_size: Int) -> Bool {
  opaque
  if not (0 < payload_size <= known.size <= max_cargo_size) { return false }
  grid = Grid(known.size)
  every column in 0..grid.width {
    lost_count(grid, known, column) <= grid.check_size(column, payload_size)
  }
}

spec fn lost_count(grid: Grid, known: [u8], column: Int) -> Int {
  require known.size == grid.size, 0 <= column < grid.width

  grid.column_of(known, column).map(mask => mask != 0xff).count_of(true)
}
