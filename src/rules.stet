// What decoding means, in the terms that claims use. None of this is built, so it can be slow and
// plain. It mustn't share code with the decoder that it judges.

import ./bits { Bits, around }
import ./layout { Layout }

// Whether anything says that a position of the stream has a zero, and likewise a one.
internal spec data Cell { zero: Bool, one: Bool }

internal spec fn Cell.says(self, value: Bool) -> Bool {
  if value { @one } else { @zero }
}

internal spec fn Cell.is_known(self) -> Bool { @zero != @one }

internal spec fn Cell.allows(self, value: Bool) -> Bool { not @is_known() or @says(value) }

// What's known before any piece has arrived.
internal spec fn marks_alone(layout: Layout) -> [Cell] {
  opaque

  claim result.size == layout.stream_size()
  claim every at in 0..result.size {
    result[at].zero == (not layout.holds_payload(at) and not layout.mark_at(at))
      and result[at].one == (not layout.holds_payload(at) and layout.mark_at(at))
  }

  range_list(0, layout.stream_size()).map(at => {
    is_mark = not layout.holds_payload(at)
    Cell { zero: is_mark and not layout.mark_at(at), one: is_mark and layout.mark_at(at) }
  })
}

// Every bit that was known in `earlier` is still known, and hasn't changed.
internal spec fn keeps(earlier: [Cell], later: [Cell]) -> Bool {
  opaque

  claim if result { later.size == earlier.size }

  later.size == earlier.size and every at in 0..earlier.size {
    if earlier[at].is_known() { later[at] == earlier[at] }
  }
}

// Laid at `start`, the piece would agree with every known bit.
internal spec fn is_place(cells: [Cell], piece: Bits, start: Int) -> Bool {
  opaque

  claim if result { 0 <= start < cells.size }

  0 <= start < cells.size
    and every i in 0..piece.size { cells[around(cells.size, start + i)].allows(piece.is_one(i)) }
}

// Laid at `start` in a loop of `size` bits, the piece has `value` at position `at`.
internal spec fn puts(size: Int, piece: Bits, start: Int, at: Int, value: Bool) -> Bool {
  opaque
  any i in 0..piece.size { around(size, start + i) == at and piece.is_one(i) == value }
}
