// What follows from the rules alone.

part of rules

internal proof fn place_agrees(cells: [Cell], piece: Bits, start: Int) {
  require is_place(cells, piece, start)
  claim every at in 0..cells.size {
    (not puts(cells.size, piece, start, at, false) or cells[at].allows(false))
      and (not puts(cells.size, piece, start, at, true) or cells[at].allows(true))
  }
}

internal proof fn places_only_close(earlier: [Cell], later: [Cell], piece: Bits, start: Int) {
  require keeps(earlier, later), is_place(later, piece, start)

  about keeps(earlier, later), is_place(later, piece, start)
  claim is_place(earlier, piece, start)
}

internal proof fn stays_settled(layout: Layout, pieces: [Bits], round: Int, later: Int) {
  spec cells = after_rounds(layout, pieces, round)

  require 0 <= round <= later, next_round(layout, cells, pieces) == cells

  claim after_rounds(layout, pieces, later) == cells

  if later > round { stays_settled(layout, pieces, round, later - 1) }
}
