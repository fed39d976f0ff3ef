// What a search of a sieve carries from one try to the next, through all of a scrap's lookups.

import ../bits { Bits }
import ../board { Board }
import ../rules { is_place }
import ./places { Places }
import ./query { Distance }

// Work is counted in looks at a window. A try takes about this many.
internal const cost_of_try = 8

internal type Patience = Int where -(1 << 61) <= it <= 1 << 61

// A long scrap's next try is likely to fail where the last did, which was at `suspect` in the scrap
// and at `obstacle` in the stream.
internal data Hunt {
  places: Places = :nowhere,
  patience: Patience,
  suspect: Size,
  obstacle: Distance = 0,
}

// Adds `start` if the scrap fits there, and counts the work.
internal fn Hunt.try_start(edit self, board: Board, scrap: Bits, start: Int) {
  spec cells = board.cells()
  proved require 0 <= start < cells.size, @patience >= -cost_of_try, @places.are_real(cells, scrap)
  claim @places.keep(old @places) and @places.are_real(cells, scrap)
  claim if is_place(cells, scrap, start) { @places.cover(start) }
  claim -(1 << 56) <= @patience <= old @patience

  @patience -= cost_of_try
  if scrap.size > 256 {
    if board.clashes_at(scrap, start, @suspect) { return }
    if board.clashes_at(scrap, start, @obstacle - start) { return }
  }

  if board.find_clash(scrap, start) is some(clash) {
    (@suspect, @obstacle) = (clash, start + clash)
    @patience -= clash / 64
  } else {
    @places.add(start)
  }
}
