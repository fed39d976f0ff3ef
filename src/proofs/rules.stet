// What follows from the rules alone.

part of rules

internal proof fn place_agrees(cells: [Cell], piece: Bits, start: Int) {
  require is_place(cells, piece, start)
  claim every at in 0..cells.size {
    (not puts(cells.size, piece, start, at, false) or cells[at].allows(false))
      and (not puts(cells.size, piece, start, at, true) or cells[at].allows(true))
  }
}

internal proof fn places_only_close(earlier: [Cell], later: [Cell], piece: Bits, start: Int) {
  require keeps(earlier, later), is_place(later, piece, start)

  about keeps(earlier, later), is_place(later, piece, start)
  claim is_place(earlier, piece, start)
}

internal proof fn stays_settled(layout: Layout, pieces: [Bits], round: Int, later: Int) {
  spec cells = after_rounds(layout, pieces, round)

  require 0 <= round <= later, next_round(layout, cells, pieces) == cells

  claim after_rounds(layout, pieces, later) == cells

  if later > round { stays_settled(layout, pieces, round, later - 1) }
}

// `puts`, for just the piece's first `done` bits.
internal spec fn puts_early(
  size: Int,
  piece: Bits,
  start: Int,
  done: Int,
  at: Int,
  value: Bool,
) -> Bool {
  opaque

  claim if done == 0 { not result }
  claim if done == piece.size { result == puts(size, piece, start, at, value) }

  any i in 0..done { around(size, start + i) == at and piece.is_one(i) == value }
}

internal proof fn next_lap(
  size: Int,
  piece: Bits,
  start: Int,
  done: Int,
  lap_size: Int,
  value: Bool,
) {
  spec from = around(size, start + done)

  require size > 0, start >= 0, done >= 0, lap_size >= 0, from + lap_size <= size

  claim every at in 0..size {
    puts_early(size, piece, start, done + lap_size, at, value)
      == (puts_early(size, piece, start, done, at, value)
        or (from <= at < from + lap_size and piece.is_one(done + at - from) == value))
  }
}

// `times_put`, for just the piece's first `done` bits.
internal spec fn times_put_early(
  size: Int,
  piece: Bits,
  start: Int,
  done: Int,
  at: Int,
  value: Bool,
) -> Int {
  opaque

  claim if done == 0 { result == 0 }
  claim if done == piece.size { result == times_put(size, piece, start, at, value) }

  range_list(0, done).count(i => around(size, start + i) == at and piece.is_one(i) == value)
}

// A lap passes each position at most once.
internal proof fn lap_counts_once(
  size: Int,
  piece: Bits,
  start: Int,
  done: Int,
  lap_size: Int,
  at: Int,
  value: Bool,
) {
  spec from = around(size, start + done)

  require size > 0, start >= 0, done >= 0, lap_size >= 0, from + lap_size <= size

  claim times_put_early(size, piece, start, done + lap_size, at, value)
    == times_put_early(size, piece, start, done, at, value)
      + Int(from <= at < from + lap_size and piece.is_one(done + at - from) == value)

  if lap_size == 0 { return }
  lap_counts_once(size, piece, start, done, lap_size - 1, at, value)
  goes_round(size, start, done, lap_size)
}

internal proof fn rounds_ignore_order(
  layout: Layout,
  pieces: [Bits],
  shuffled: [Bits],
  rounds: Int,
) {
  require is_permutation(pieces, shuffled)
  claim after_rounds(layout, pieces, rounds) == after_rounds(layout, shuffled, rounds)

  if rounds <= 0 { return }
  rounds_ignore_order(layout, pieces, shuffled, rounds - 1)
  cells = after_rounds(layout, pieces, rounds - 1)
  prove every at in 0..cells.size {
    every value: Bool {
      is_laid(cells, pieces, at, value) == is_laid(cells, shuffled, at, value)
    }
  }

  prove next_round(layout, cells, pieces) == next_round(layout, cells, shuffled)
}
