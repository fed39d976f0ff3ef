// What the marks and the pieces that have been laid down say about each bit of the stream.

part proofs/board

import ./bits { Bits, around, each_lap, goes_round, is_set, leading_ones, same_ones_same_bits }
import ./layout { Layout }
import ./rules { Cell, is_place, keeps, marks_alone, next_lap, puts, puts_early }
import ./weave { weave }

// `zeros` is set wherever something says that the stream has a zero, and `ones` likewise. A bit is
// known if just one of the two is set, and disputed if both are. Laying a piece only ever sets
// bits, so the order of the pieces can't matter.
internal type Board { zeros: Bits, internal readonly ones: Bits } where zeros.size == ones.size

internal spec fn Board.cells(self) -> [Cell] {
  opaque

  claim result.size == @ones.size
  claim every at in 0..result.size {
    result[at].zero == @zeros.is_one(at) and result[at].one == @ones.is_one(at)
  }

  range_list(0, @ones.size).map(at => Cell { zero: @zeros.is_one(at), one: @ones.is_one(at) })
}

// A board that knows only the marks.
internal fn Board.new(layout: Layout) -> Board {
  claim result.cells() == marks_alone(layout)

  blank = Bits.zeros(layout.cargo_size())
  Board { zeros: weave(layout, blank.inverted()).inverted(), ones: weave(layout, blank) }
}

internal fn Board.known(self) -> Bits {
  claim result.size == @cells().size
  claim every at in 0..result.size { result.is_one(at) == @cells()[at].is_known() }

  @zeros.xor(@ones)
}

internal fn Board.disputed(self) -> Bits {
  claim result.size == @cells().size
  claim every at in 0..result.size { result.is_one(at) == @cells()[at].is_disputed() }

  @zeros.masked(@ones)
}

// 64 bits of a board. Any that are past the stream's end count as unknown.
internal data Window { known: u64, ones: u64 }

// What the window knows is still so of the cells from `at` on, though they may know more.
internal spec fn Window.is_true_of(self, cells: [Cell], at: Int) -> Bool {
  opaque
  every place in 0..64 {
    if is_set(@known, place) {
      0 <= at + place < cells.size
        and cells[at + place].is_known()
        and cells[at + place].one == is_set(@ones, place)
    }
  }
}

internal fn Board.window_at(self, at: Int) -> Window {
  proved require 0 <= at < @cells().size
  claim result.is_true_of(@cells(), at)
  claim every place in 0..64 {
    is_set(result.known, place) == (@zeros.is_one(at + place) != @ones.is_one(at + place))
      and is_set(result.ones, place) == @ones.is_one(at + place)
  }

  ones = @ones.word_at(at)
  Window { known: @zeros.word_at(at) ^ ones, ones }
}

// Whether the bits of `word` that are in `mask` agree with the known ones.
internal fn Window.allows(self, word: u64, mask: u64) -> Bool {
  claim result == every place in 0..64 {
    if is_set(mask, place) and is_set(@known, place) { is_set(word, place) == is_set(@ones, place) }
  }

  (word ^ @ones) & @known & mask == 0
}

// The known bits that aren't `value`.
internal fn Window.clashes_with(self, value: Bool) -> u64 {
  claim every place in 0..64 {
    is_set(result, place) == (is_set(@known, place) and is_set(@ones, place) != value)
  }

  @known & if value { ~@ones } else { @ones }
}

// Whether the piece would agree with every known bit, if it were laid at `start`.
internal fn Board.fits(self, piece: Bits, start: Int) -> Bool {
  proved require 0 <= start < @cells().size
  claim result == is_place(@cells(), piece, start)

  @find_clash(piece, start) is none
}

// If it wouldn't, returns where in the piece the first 64 bits that don't agree begin.
internal fn Board.find_clash(self, piece: Bits, start: Int) -> Int? {
  proved require 0 <= start < @cells().size
  claim (result is none) == is_place(@cells(), piece, start)
  claim if result is some(done) { 0 <= done < piece.size }

  var at = start, done = 0
  while done < piece.size {
    invariant at == around(@ones.size, start + done) and agrees_up_to(self, piece, start, done)

    size = min(64, min(piece.size - done, @ones.size - at))
    proof next_window(self, piece, start, done, size)
    if not @window_at(at).allows(piece.word_at(done), leading_ones(size)) { return done }
    done += size
    at = if at + size == @ones.size { 0 } else { at + size }
  }

  none
}

// Whether the piece's 64 bits from `bit` on are enough to show that it wouldn't.
internal fn Board.clashes_at(self, piece: Bits, start: Int, bit: Int) -> Bool {
  proved require 0 <= start < @cells().size
  claim if result { not is_place(@cells(), piece, start) }

  if not (0 <= bit < piece.size) { return false }

  window = @window_at(@position(start + bit))
  proof if is_place(@cells(), piece, start) {
    window_allows_place(window, @cells(), piece, start, bit)
  }

  not window.allows(piece.word_at(bit), leading_ones(piece.size - bit))
}

// Where `at` falls in the loop.
internal fn Board.position(self, at: Int) -> Int {
  proved require @cells().size > 0
  claim result == around(@cells().size, at)

  if 0 <= at < @ones.size { at } else { at.floor_mod(@ones.size) }
}

internal fn Board.lay(edit self, piece: Bits, start: Int) {
  spec before = (old self).cells()
  proved require 0 <= start < before.size
  claim @cells().size == before.size
  claim every at in 0..before.size {
    @cells()[at].zero == (before[at].zero or puts(before.size, piece, start, at, false))
      and @cells()[at].one == (before[at].one or puts(before.size, piece, start, at, true))
  }

  inverted = piece.inverted()
  spec var done = 0
  each_lap(@ones.size, start, piece.size, lap => {
    invariant every at in 0..before.size {
      @zeros.is_one(at)
        == (before[at].zero or puts_early(before.size, piece, start, done, at, false))
    }

    invariant every at in 0..before.size {
      @ones.is_one(at) == (before[at].one or puts_early(before.size, piece, start, done, at, true))
    }

    prove lap.in_piece == done
    proof next_lap(before.size, piece, start, done, lap.size, false)
    proof next_lap(before.size, piece, start, done, lap.size, true)
    spec done += lap.size
    @zeros.set_from(lap.in_loop, inverted, lap.in_piece, lap.size)
    @ones.set_from(lap.in_loop, piece, lap.in_piece, lap.size)
  })
}

// Forgets whatever was said against `value` at this position.
internal fn Board.decide(edit self, at: Int, value: Bool) {
  spec before = (old self).cells()
  proved require 0 <= at < before.size, before[at].is_disputed()
  claim @cells().size == before.size and @cells()[at] == Cell { zero: not value, one: value }
  claim every other in 0..before.size { other == at or @cells()[other] == before[other] }

  if value { @zeros.clear(at) } else { @ones.clear(at) }
}

// Asks for the memory that has a few words from `at` on, which may be anywhere.
internal fn Board.prefetch(self, at: Int) {
  @zeros.prefetch(at)
  @ones.prefetch(at)
}
