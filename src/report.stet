// What decoding returns, and what it takes for that to be right.

import ./bits { Bits }
import ./conflicts { Conflict }
import ./layout { Layout }
import ./outcome { Outcome }
import ./rules { Cell, is_only_place, is_place, marks_alone, puts, settled }
import ./sweep { Laid }

// `placements` has an item for each piece, in the order that the pieces were given.
pub data Report { outcome: Outcome, placements: List<Placement>, conflicts: List<Conflict> }

pub type Placement =
  // Its marks show that it starts at this position in the stream.
  | placed(Int)
  // It's a scrap, and this is the only start where it agrees with the marks and the other pieces.
  | fitted(Int)
  // It's a scrap that could go in several places, so it wasn't used.
  | ambiguous
  // It can't go anywhere, so it wasn't used.
  | misfit

// Where the piece starts in the stream, if it was used.
pub fn Placement.start(self) -> Int? {
  match self {
    :placed(start) | :fitted(start) => start
    :ambiguous | :misfit => none
  }
}

// The placement says how many places the cells leave the piece, and whether its marks were enough.
internal spec fn Placement.is_right(self, layout: Layout, cells: [Cell], piece: Bits) -> Bool {
  opaque
  match self {
    :placed(start) =>
      is_only_place(cells, piece, start) and is_only_place(marks_alone(layout), piece, start)
    :fitted(start) =>
      is_only_place(cells, piece, start) and not is_only_place(marks_alone(layout), piece, start)
    :ambiguous => any start in 0..cells.size {
      is_place(cells, piece, start) and not is_only_place(cells, piece, start)
    }
    :misfit => every start in 0..cells.size {
      not is_place(cells, piece, start) and not is_only_place(marks_alone(layout), piece, start)
    }
  }
}

// Some piece that was used has `value` at position `at`.
internal spec fn is_heard(
  layout: Layout,
  pieces: [Bits],
  placements: [Placement],
  at: Int,
  value: Bool,
) -> Bool {
  opaque
  any id in 0..min(pieces.size, placements.size) {
    placements[id].puts(layout, pieces[id], at, value)
  }
}

internal spec fn Placement.puts(self, layout: Layout, piece: Bits, at: Int, value: Bool) -> Bool {
  match self {
    :placed(start) | :fitted(start) => puts(layout.stream_size(), piece, start, at, value)
    :ambiguous | :misfit => false
  }
}

// The cells have the marks and the pieces that were used, and nothing else.
internal spec fn is_all_heard(
  layout: Layout,
  pieces: [Bits],
  placements: [Placement],
  cells: [Cell],
) -> Bool {
  opaque

  claim if result { cells.size == layout.stream_size() }

  cells.size == layout.stream_size() and every at in 0..cells.size {
    cells[at].zero
        == (marks_alone(layout)[at].zero or is_heard(layout, pieces, placements, at, false))
      and cells[at].one
        == (marks_alone(layout)[at].one or is_heard(layout, pieces, placements, at, true))
  }
}

// Each disputed bit is in a conflict that divides the pieces as it does, and there are no others.
internal spec fn Report.lists_disputes(
  self,
  layout: Layout,
  pieces: [Bits],
  cells: [Cell],
) -> Bool {
  laid = @laid(layout, pieces)
  are_listed = every at in 0..cells.size {
    if cells[at].is_disputed() {
      any conflict in @conflicts {
        conflict.in_stream.has(at) and laid.divides(at, conflict.sides)
      }
    }
  }

  are_listed and every conflict in @conflicts {
    at = conflict.in_stream.start
    0 <= at < cells.size and cells[at].is_disputed() and laid.divides(at, conflict.sides)
  }
}

internal spec fn Report.laid(self, layout: Layout, pieces: [Bits]) -> Laid {
  Laid {
    size: layout.stream_size(),
    pieces,
    starts: @placements.map(placement => placement.start()),
  }
}

// What would be known if each disputed bit went with the majority of the pieces that were used.
internal spec fn Report.voted(self, layout: Layout, pieces: [Bits]) -> [Cell] {
  @laid(layout, pieces).after_vote(settled(layout, pieces))
}
