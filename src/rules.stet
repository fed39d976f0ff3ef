// What decoding means, in the terms that claims use. None of this is built, so it can be slow and
// plain. It mustn't share code with the decoder that it judges.

part proofs/rules

import ./bits { Bits, around, goes_round }
import ./layout { Layout }

// Whether anything says that a position of the stream has a zero, and likewise a one.
internal spec data Cell { zero: Bool, one: Bool }

internal spec fn Cell.says(self, value: Bool) -> Bool {
  if value { @one } else { @zero }
}

internal spec fn Cell.is_known(self) -> Bool { @zero != @one }

internal spec fn Cell.is_disputed(self) -> Bool { @zero and @one }

internal spec fn Cell.allows(self, value: Bool) -> Bool { not @is_known() or @says(value) }

// A disputed cell keeps only the value that has more votes, or both if it's a tie.
internal spec fn Cell.after_vote(self, zeros: Int, ones: Int) -> Cell {
  if @is_disputed() { Cell { zero: zeros >= ones, one: ones >= zeros } } else { self }
}

// What's known before any piece has arrived.
internal spec fn marks_alone(layout: Layout) -> [Cell] {
  opaque

  claim result.size == layout.stream_size()
  claim every at in 0..result.size {
    result[at].zero == (not layout.holds_cargo(at) and not layout.mark_at(at))
      and result[at].one == (not layout.holds_cargo(at) and layout.mark_at(at))
  }

  range_list(0, layout.stream_size()).map(at => {
    is_mark = not layout.holds_cargo(at)
    Cell { zero: is_mark and not layout.mark_at(at), one: is_mark and layout.mark_at(at) }
  })
}

// Every bit that was known in `earlier` is still known, and hasn't changed.
internal spec fn keeps(earlier: [Cell], later: [Cell]) -> Bool {
  opaque

  claim if result { later.size == earlier.size }

  later.size == earlier.size and every at in 0..earlier.size {
    if earlier[at].is_known() { later[at] == earlier[at] }
  }
}

// Laid at `start`, the piece would agree with every known bit.
internal spec fn is_place(cells: [Cell], piece: Bits, start: Int) -> Bool {
  opaque

  claim if result { 0 <= start < cells.size }

  0 <= start < cells.size
    and every i in 0..piece.size { cells[around(cells.size, start + i)].allows(piece.is_one(i)) }
}

internal spec fn is_only_place(cells: [Cell], piece: Bits, start: Int) -> Bool {
  is_place(cells, piece, start) and every other in 0..cells.size {
    if is_place(cells, piece, other) { other == start }
  }
}

// Laid at `start` in a loop of `size` bits, the piece has `value` at position `at`.
internal spec fn puts(size: Int, piece: Bits, start: Int, at: Int, value: Bool) -> Bool {
  opaque
  any i in 0..piece.size { around(size, start + i) == at and piece.is_one(i) == value }
}

// How many times it does so, which can be more than once if it's longer than the loop.
internal spec fn times_put(size: Int, piece: Bits, start: Int, at: Int, value: Bool) -> Int {
  opaque

  claim result >= 0 and (result > 0) == puts(size, piece, start, at, value)

  range_list(0, piece.size).count(i => around(size, start + i) == at and piece.is_one(i) == value)
}

// Some piece has just one place, and puts `value` at `at` from there.
internal spec fn is_laid(cells: [Cell], pieces: [Bits], at: Int, value: Bool) -> Bool {
  opaque
  any piece in pieces {
    any start in 0..cells.size {
      is_only_place(cells, piece, start) and puts(cells.size, piece, start, at, value)
    }
  }
}

// The marks, and every piece that `cells` leave just one place.
internal spec fn next_round(layout: Layout, cells: [Cell], pieces: [Bits]) -> [Cell] {
  opaque

  claim result.size == layout.stream_size()
  claim every at in 0..result.size {
    result[at].zero == (marks_alone(layout)[at].zero or is_laid(cells, pieces, at, false))
      and result[at].one == (marks_alone(layout)[at].one or is_laid(cells, pieces, at, true))
  }

  range_list(0, layout.stream_size()).map(at => Cell {
    zero: marks_alone(layout)[at].zero or is_laid(cells, pieces, at, false),
    one: marks_alone(layout)[at].one or is_laid(cells, pieces, at, true),
  })
}

internal spec fn after_rounds(layout: Layout, pieces: [Bits], rounds: Int) -> [Cell] {
  claim result.size == layout.stream_size()

  if rounds <= 0 { return marks_alone(layout) }
  next_round(layout, after_rounds(layout, pieces, rounds - 1), pieces)
}

// What's known in the end. A round that lays no new piece changes nothing, so this is enough.
internal spec fn settled(layout: Layout, pieces: [Bits]) -> [Cell] {
  after_rounds(layout, pieces, pieces.size)
}
