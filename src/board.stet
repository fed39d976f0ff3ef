// What the marks and the pieces that have been laid down say about each bit of the stream.

import ./bits { Bits, each_lap, leading_ones }
import ./layout { Layout }
import ./weave { weave }

// `zeros` is set wherever something says that the stream has a zero, and `ones` likewise. A bit is
// known if just one of the two is set, and disputed if both are. Laying a piece only ever sets
// bits, so the order of the pieces can't matter.
internal type Board { zeros: Bits, internal readonly ones: Bits }

// A board that knows only the marks.
internal fn Board.new(layout: Layout) -> Board {
  blank = Bits.zeros(layout.payload_size())
  Board { zeros: weave(layout, blank.inverted()).inverted(), ones: weave(layout, blank) }
}

internal fn Board.known(self) -> Bits { @zeros.xor(@ones) }

internal fn Board.disputed(self) -> Bits { @zeros.masked(@ones) }

// Returns the 32 bits that begin at `at`, if they're all known and all before the stream's end.
internal fn Board.known_u32_at(self, at: Int) -> u32? {
  ones = @ones.word_at(at)
  unknown = ~(@zeros.word_at(at) ^ ones)
  if unknown >> 32 == 0 { u32(ones >> 32) } else { none }
}

// Whether the piece would agree with every known bit, if it were laid at `start`.
internal fn Board.fits(self, piece: Bits, start: Int) -> Bool {
  var at = start, done = 0
  while done < piece.size {
    size = min(64, min(piece.size - done, @ones.size - at))
    ones = @ones.word_at(at)
    known = (@zeros.word_at(at) ^ ones) & leading_ones(size)
    if (piece.word_at(done) ^ ones) & known != 0 { return false }
    done += size
    at = if at + size == @ones.size { 0 } else { at + size }
  }

  true
}

internal fn Board.lay(edit self, piece: Bits, start: Int) {
  inverted = piece.inverted()
  each_lap(@ones.size, start, piece.size, lap => {
    @zeros.set_from(lap.in_loop, inverted, lap.in_piece, lap.size)
    @ones.set_from(lap.in_loop, piece, lap.in_piece, lap.size)
  })
}
