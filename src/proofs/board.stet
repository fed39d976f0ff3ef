// Why working a word or a lap at a time is the same as working a bit at a time.

part of board

spec fn agrees_up_to(board: Board, piece: Bits, start: Int, done: Int) -> Bool {
  board.ones.size > 0 and every i in 0..done {
    board.cells()[around(board.ones.size, start + i)].allows(piece.is_one(i))
  }
}

proof fn next_window(board: Board, piece: Bits, start: Int, done: Int, size: Int) {
  spec at = around(board.ones.size, start + done)

  require 0 <= start < board.ones.size,
    0 <= done,
    0 < size <= 64,
    done + size <= piece.size,
    at + size <= board.ones.size
  require agrees_up_to(board, piece, start, done)

  claim around(board.ones.size, start + done + size)
    == if at + size == board.ones.size { 0 } else { at + size }
  claim board.window_at(at).allows(piece.word_at(done), leading_ones(size))
    == agrees_up_to(board, piece, start, done + size)

  goes_round(board.ones.size, start, done, size)
}

internal proof fn window_stays_true(window: Window, earlier: [Cell], later: [Cell], at: Int) {
  require keeps(earlier, later), window.is_true_of(earlier, at)

  about keeps(earlier, later), window.is_true_of(earlier, at)
  claim window.is_true_of(later, at)
}

// Even a window that's out of date allows the bits of a piece that fits.
internal proof fn window_allows_place(
  window: Window,
  cells: [Cell],
  piece: Bits,
  start: Int,
  from: Int,
) {
  spec at = around(cells.size, start + from)

  require is_place(cells, piece, start), 0 <= from < piece.size, window.is_true_of(cells, at)

  claim window.allows(piece.word_at(from), leading_ones(piece.size - from))

  goes_round(cells.size, start, from, cells.size - at)
}

internal proof fn same_cells_same_board(a: Board, b: Board) {
  require a.cells() == b.cells()
  claim identical(a, b)

  same_ones_same_bits(a.zeros, b.zeros)
  same_ones_same_bits(a.ones, b.ones)
}
