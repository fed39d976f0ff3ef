// Why the rounds follow the rules, whatever the order of the pieces.

part of reassemble

spec fn Loose.is_current(self, cells: [Cell], pieces: [Bits]) -> Bool {
  0 <= @id < pieces.size and @places.are_exact(cells, pieces[@id])
}

proof fn place_agrees(cells: [Cell], piece: Bits, start: Int) {
  require is_place(cells, piece, start)
  claim every at in 0..cells.size {
    (not puts(cells.size, piece, start, at, false) or cells[at].allows(false))
      and (not puts(cells.size, piece, start, at, true) or cells[at].allows(true))
  }
}
