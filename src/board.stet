// What the marks and the pieces that have been laid down say about each bit of the stream.

import ./bits { Bits, each_lap, leading_ones }
import ./layout { Layout }
import ./weave { weave }

// `zeros` is set wherever something says that the stream has a zero, and `ones` likewise. A bit is
// known if just one of the two is set, and disputed if both are. Laying a piece only ever sets
// bits, so the order of the pieces can't matter.
internal type Board { zeros: Bits, internal readonly ones: Bits }

// A board that knows only the marks.
internal fn Board.new(layout: Layout) -> Board {
  blank = Bits.zeros(layout.payload_size())
  Board { zeros: weave(layout, blank.inverted()).inverted(), ones: weave(layout, blank) }
}

internal fn Board.known(self) -> Bits { @zeros.xor(@ones) }

internal fn Board.disputed(self) -> Bits { @zeros.masked(@ones) }

// 64 bits of a board. Any that are past the stream's end count as unknown.
internal data Window { known: u64, ones: u64 }

internal fn Board.window_at(self, at: Int) -> Window {
  ones = @ones.word_at(at)
  Window { known: @zeros.word_at(at) ^ ones, ones }
}

// Whether the bits of `word` that are in `mask` agree with the known ones.
internal fn Window.allows(self, word: u64, mask: u64) -> Bool {
  (word ^ @ones) & @known & mask == 0
}

// Whether the piece would agree with every known bit, if it were laid at `start`.
internal fn Board.fits(self, piece: Bits, start: Int) -> Bool {
  var at = start, done = 0
  while done < piece.size {
    size = min(64, min(piece.size - done, @ones.size - at))
    if not @window_at(at).allows(piece.word_at(done), leading_ones(size)) { return false }
    done += size
    at = if at + size == @ones.size { 0 } else { at + size }
  }

  true
}

internal fn Board.lay(edit self, piece: Bits, start: Int) {
  inverted = piece.inverted()
  each_lap(@ones.size, start, piece.size, lap => {
    @zeros.set_from(lap.in_loop, inverted, lap.in_piece, lap.size)
    @ones.set_from(lap.in_loop, piece, lap.in_piece, lap.size)
  })
}
