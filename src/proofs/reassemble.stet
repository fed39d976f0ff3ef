// Why the rounds follow the rules, whatever the order of the pieces.

part of reassemble

spec fn Loose.is_current(self, cells: [Cell], pieces: [Bits]) -> Bool {
  0 <= @id < pieces.size and @places.are_exact(cells, pieces[@id])
}

// The loose pieces are those that are still ambiguous, once each.
spec fn are_waiting(loose: [Loose], placements: [Placement]) -> Bool {
  (every j in 0..loose.size {
    every i in 0..j { loose[i].id != loose[j].id }
  })
    and (every piece in loose {
      0 <= piece.id < placements.size and placements[piece.id] is :ambiguous
    })
    and every id, placement in placements {
      if placement is :ambiguous {
        any piece in loose { piece.id == id }
      }
    }
}

spec fn have_same_ids(loose: [Loose], earlier: [Loose]) -> Bool {
  loose.size == earlier.size and every i in 0..loose.size { loose[i].id == earlier[i].id }
}

// What has been decided is right by the cells `before` this round, and has been laid on `cells`.
spec fn are_right_so_far(
  layout: Layout,
  pieces: [Bits],
  placements: [Placement],
  before: [Cell],
  cells: [Cell],
) -> Bool {
  placements.size == pieces.size
    and is_all_heard(layout, pieces, placements, cells)
    and every id, piece in pieces {
      placements[id] is :ambiguous or placements[id].is_right(layout, before, piece)
    }
}

// A round has got as far as `loose[at]`, and has changed none of its `earlier` decisions.
spec fn are_decided_up_to(
  loose: [Loose],
  at: Int,
  earlier: [Placement],
  placements: [Placement],
) -> Bool {
  earlier.size == placements.size
    and (every id in 0..earlier.size { earlier[id] is :ambiguous or placements[id] == earlier[id] })
    and every i, piece in loose {
      0 <= piece.id < placements.size
        and (placements[piece.id] is :ambiguous) == (i >= at or piece.places is :several(_, _))
    }
}

spec fn marks_have_settled_all_they_can(
  layout: Layout,
  pieces: [Bits],
  placements: [Placement],
) -> Bool {
  placements.size == pieces.size and every id, piece in pieces {
    if placements[id] is :ambiguous {
      Placement.ambiguous.is_right(layout, marks_alone(layout), piece)
    }
  }
}

proof fn nothing_is_heard(layout: Layout, pieces: [Bits], placements: [Placement]) {
  require every placement in placements { placement is :ambiguous }
  claim is_all_heard(layout, pieces, placements, marks_alone(layout))
}

proof fn one_more_is_heard(
  layout: Layout,
  pieces: [Bits],
  earlier: [Placement],
  placements: [Placement],
  id: Int,
  before: [Cell],
  cells: [Cell],
) {
  require 0 <= id < pieces.size, earlier.size == pieces.size, placements.size == pieces.size
  require earlier[id] is :ambiguous,
    every i in 0..pieces.size { i == id or placements[i] == earlier[i] }
  require is_all_heard(layout, pieces, earlier, before), cells.size == before.size
  require every at in 0..cells.size {
    cells[at].zero == (before[at].zero or placements[id].puts(layout, pieces[id], at, false))
      and cells[at].one == (before[at].one or placements[id].puts(layout, pieces[id], at, true))
  }

  claim is_all_heard(layout, pieces, placements, cells)

  prove every at in 0..cells.size {
    every value: Bool {
      is_heard(layout, pieces, placements, at, value)
        == (is_heard(layout, pieces, earlier, at, value)
          or placements[id].puts(layout, pieces[id], at, value))
    }
  }
}

// When a round ends, each piece that's still ambiguous is a loose one that has several places.
proof fn round_is_right(
  layout: Layout,
  pieces: [Bits],
  loose: [Loose],
  earlier: [Placement],
  placements: [Placement],
  before: [Cell],
  cells: [Cell],
) {
  require are_waiting(loose, earlier), are_decided_up_to(loose, loose.size, earlier, placements)
  require are_right_so_far(layout, pieces, placements, before, cells)
  require every piece in loose { piece.is_current(before, pieces) }

  claim every id, piece in pieces { placements[id].is_right(layout, before, piece) }

  prove every piece in loose {
    if piece.places is :several(_, _) {
      Placement.ambiguous.is_right(layout, before, pieces[piece.id])
    }
  }
}

// Laying the pieces as their placements say is one round of the rules.
proof fn round_is_laid(
  layout: Layout,
  pieces: [Bits],
  placements: [Placement],
  before: [Cell],
  cells: [Cell],
) {
  require placements.size == pieces.size,
    before.size == layout.stream_size(),
    is_all_heard(layout, pieces, placements, cells)
  require every id, piece in pieces { placements[id].is_right(layout, before, piece) }

  claim cells == next_round(layout, before, pieces)

  prove every id, piece in pieces {
    every start in 0..before.size {
      is_only_place(before, piece, start) == (placements[id].start() == start)
    }
  }

  prove every id in 0..pieces.size {
    if placements[id].start() is some(start) { 0 <= start < before.size }
  }

  prove every at in 0..cells.size {
    every value: Bool {
      is_heard(layout, pieces, placements, at, value) == is_laid(before, pieces, at, value)
    }
  }
}

// A piece that has been laid goes on fitting, since each of its bits is then known or disputed.
proof fn laid_piece_fits(
  layout: Layout,
  pieces: [Bits],
  placements: [Placement],
  cells: [Cell],
  id: Int,
  start: Int,
) {
  require placements.size == pieces.size, is_all_heard(layout, pieces, placements, cells)
  require 0 <= id < pieces.size, placements[id].start() == start, 0 <= start < cells.size

  claim is_place(cells, pieces[id], start)

  piece = pieces[id]
  prove every i in 0..piece.size { cells[around(cells.size, start + i)].says(piece.is_one(i)) } by {
    at = around(cells.size, start + i)
    prove puts(cells.size, piece, start, at, piece.is_one(i))
  }
}

proof fn placements_stay_right(
  layout: Layout,
  pieces: [Bits],
  placements: [Placement],
  before: [Cell],
  cells: [Cell],
) {
  require placements.size == pieces.size,
    is_all_heard(layout, pieces, placements, cells),
    keeps(before, cells)
  require every id, piece in pieces { placements[id].is_right(layout, before, piece) }

  claim every id, piece in pieces {
    placements[id] is :ambiguous or placements[id].is_right(layout, cells, piece)
  } by {
    if placements[id].start() is some(start) {
      laid_piece_fits(layout, pieces, placements, cells, id, start)
    }
  }
}
