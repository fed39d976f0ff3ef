// What a search of a sieve carries from one try to the next, through all of a scrap's lookups.

import ../bits { Bits }
import ../board { Board }
import ../rules { is_place }
import ./places { Places }
import ./query { Distance }
import ./tuning { Looks, longest_plain_try, looks_per_try }

// `patience` is the work that's left before the search gives up. A long scrap's next try is likely
// to fail where the last did, which was at `suspect` in the scrap and at `obstacle` in the stream.
internal data Hunt {
  places: Places = :nowhere,
  patience: Looks,
  suspect: Size,
  obstacle: Distance = 0,
}

// Adds `start` if the scrap fits there, and counts the work.
internal fn Hunt.try_start(edit self, board: Board, scrap: Bits, start: Int) {
  spec cells = board.cells()
  proved require 0 <= start < cells.size,
    @patience >= -looks_per_try,
    @places.are_real(cells, scrap)
  claim @places.keep(old @places) and @places.are_real(cells, scrap)
  claim if is_place(cells, scrap, start) { @places.cover(start) }
  claim -(1 << 56) <= @patience <= old @patience

  @patience -= looks_per_try
  if scrap.size > longest_plain_try {
    if board.clashes_at(scrap, start, @suspect) { return }
    if board.clashes_at(scrap, start, @obstacle - start) { return }
  }

  if board.find_clash(scrap, start) is some(clash) {
    (@suspect, @obstacle) = (clash, start + clash)

    // It took a look for each word that agreed.
    @patience -= clash / 64
  } else {
    @places.add(start)
  }
}
