// Decides where each piece goes.

part proofs/reassemble

import ./bits { Bits, around }
import ./board { Board }
import ./conflicts { Conflict, Laid, Sides, find_conflicts }
import ./layout { Layout }
import ./locate { locate, place_is_located }
import ./outcome { Outcome, read_outcome }
import ./places { Places }
import ./rules {
  Cell, after_rounds, is_laid, is_only_place, is_place, keeps, marks_alone, next_round,
  place_agrees, puts, settled, stays_settled,
}
import ./scraps { find_places, find_places_by_marks, is_usable }
import ./seeds { SeedIndex, index_stays_true }

// `placements` has an item for each piece, in the order that the pieces were given.
pub data Report { outcome: Outcome, placements: List<Placement>, conflicts: List<Conflict> }

pub type Placement =
  // Its marks show that it starts at this position in the stream.
  | placed(Int)
  // It's a scrap, and this is the only start where it agrees with the marks and the other pieces.
  | fitted(Int)
  // It's a scrap that could go in several places, so it wasn't used.
  | ambiguous
  // It can't go anywhere, so it wasn't used.
  | misfit

// Where the piece starts in the stream, if it was used.
pub fn Placement.start(self) -> Int? {
  match self {
    :placed(start) | :fitted(start) => start
    :ambiguous | :misfit => none
  }
}

// The placement says how many places the cells leave the piece, and whether its marks were enough.
internal spec fn Placement.is_right(self, layout: Layout, cells: [Cell], piece: Bits) -> Bool {
  opaque
  match self {
    :placed(start) =>
      is_only_place(cells, piece, start) and is_only_place(marks_alone(layout), piece, start)
    :fitted(start) =>
      is_only_place(cells, piece, start) and not is_only_place(marks_alone(layout), piece, start)
    :ambiguous => any start in 0..cells.size {
      is_place(cells, piece, start) and not is_only_place(cells, piece, start)
    }
    :misfit => every start in 0..cells.size {
      not is_place(cells, piece, start) and not is_only_place(marks_alone(layout), piece, start)
    }
  }
}

// Some piece that was used has `value` at position `at`.
internal spec fn is_heard(
  layout: Layout,
  pieces: [Bits],
  placements: [Placement],
  at: Int,
  value: Bool,
) -> Bool {
  opaque
  any id in 0..min(pieces.size, placements.size) {
    placements[id].puts(layout, pieces[id], at, value)
  }
}

internal spec fn Placement.puts(self, layout: Layout, piece: Bits, at: Int, value: Bool) -> Bool {
  match self {
    :placed(start) | :fitted(start) => puts(layout.stream_size(), piece, start, at, value)
    :ambiguous | :misfit => false
  }
}

// The cells have the marks and the pieces that were used, and nothing else.
internal spec fn is_all_heard(
  layout: Layout,
  pieces: [Bits],
  placements: [Placement],
  cells: [Cell],
) -> Bool {
  opaque

  claim if result { cells.size == layout.stream_size() }

  cells.size == layout.stream_size() and every at in 0..cells.size {
    cells[at].zero
        == (marks_alone(layout)[at].zero or is_heard(layout, pieces, placements, at, false))
      and cells[at].one
        == (marks_alone(layout)[at].one or is_heard(layout, pieces, placements, at, true))
  }
}

// Each disputed bit is in a conflict that divides the pieces as it does, and there are no others.
internal spec fn Report.lists_disputes(
  self,
  layout: Layout,
  pieces: [Bits],
  cells: [Cell],
) -> Bool {
  laid = @laid(layout, pieces)
  are_listed = every at in 0..cells.size {
    if cells[at].is_disputed() {
      any conflict in @conflicts {
        conflict.in_stream.has(at) and laid.divides(at, conflict.sides)
      }
    }
  }

  are_listed and every conflict in @conflicts {
    at = conflict.in_stream.start
    0 <= at < cells.size and cells[at].is_disputed() and laid.divides(at, conflict.sides)
  }
}

internal spec fn Report.laid(self, layout: Layout, pieces: [Bits]) -> Laid {
  Laid {
    size: layout.stream_size(),
    pieces,
    starts: @placements.map(placement => placement.start()),
  }
}

pub fn decode(layout: Layout, pieces: [Bits]) -> Report {
  spec cells = settled(layout, pieces)
  claim result.placements.size == pieces.size
  claim every id, piece in pieces { result.placements[id].is_right(layout, cells, piece) }
  claim is_all_heard(layout, pieces, result.placements, cells) and keeps(marks_alone(layout), cells)
  claim result.outcome.is_read_from(layout, cells) and result.outcome.is_made_from(layout, cells)
  claim result.lists_disputes(layout, pieces, cells)

  (board, placements) = settle(layout, pieces)
  starts = placements.map(placement => placement.start())
  conflicts = find_conflicts(board.disputed(), pieces, starts)
  Report { outcome: read_outcome(layout, board), placements, conflicts }
}

// Lays every piece that has just one place.
fn settle(layout: Layout, pieces: [Bits]) -> (Board, List<Placement>) {
  spec cells = settled(layout, pieces)
  claim result.0.cells() == cells and result.1.size == pieces.size
  claim every id, piece in pieces { result.1[id].is_right(layout, cells, piece) }
  claim is_all_heard(layout, pieces, result.1, cells) and keeps(marks_alone(layout), cells)

  var board = Board(layout), placements = List.filled(pieces.size, Placement.ambiguous)
  var loose = List.filled_by(pieces.size, id => {
    Loose { id, places: places_by_marks(layout, board, pieces[id]) }
  })

  // The index isn't used until the first round has been laid. From then on a known bit stays known,
  // as the index needs, since a scrap is only laid where it agrees with every one.
  var index = some(SeedIndex())

  // Each piece that's laid can rule out places for the rest, so this goes in rounds. A round judges
  // all of its pieces before it lays any, so that none has an advantage from coming first.
  var is_first_round = true
  spec var round = 0
  proof nothing_is_heard(layout, pieces, placements)
  while loose.any(piece => piece.places is not :several(_, _)) {
    invariant keeps(marks_alone(layout), board.cells()) and is_usable(index, layout, board.cells())
    invariant every piece in loose { piece.is_current(board.cells(), pieces) }
    invariant 0 <= round <= pieces.size - loose.size and is_first_round == (round == 0)
    invariant board.cells() == after_rounds(layout, pieces, round)
    invariant placements.size == pieces.size
      and is_all_heard(layout, pieces, placements, board.cells())
    invariant are_waiting(loose, placements)
    invariant every id, piece in pieces {
      placements[id] is :ambiguous or placements[id].is_right(layout, board.cells(), piece)
    }

    invariant every id, piece in pieces {
      if placements[id] is :ambiguous and round > 0 {
        Placement.ambiguous.is_right(layout, marks_alone(layout), piece)
      }
    }

    spec before = board.cells()
    spec earlier = placements
    for at, Loose { id, places } in loose {
      invariant keeps(before, board.cells())
      invariant placements.size == pieces.size
        and is_all_heard(layout, pieces, placements, board.cells())
      invariant every i, other in loose {
        (placements[other.id] is :ambiguous) == (i >= at or other.places is :several(_, _))
      }

      invariant every i in 0..pieces.size {
        earlier[i] is :ambiguous or placements[i] == earlier[i]
      }

      invariant every i, piece in pieces {
        placements[i] is :ambiguous or placements[i].is_right(layout, before, piece)
      }

      spec cells_so_far = board.cells()
      spec so_far = placements
      match places {
        :nowhere => placements[id] = :misfit
        :only(start) => {
          proof place_agrees(before, pieces[id], start)
          board.lay(pieces[id], start)
          placements[id] = if is_first_round { :placed(start) } else { :fitted(start) }
        }
        :several(_, _) => {}
      }

      prove placements[id].is_right(layout, before, pieces[id])
      proof one_more_is_heard(layout, pieces, so_far, placements, id, cells_so_far, board.cells())
    }

    prove every id, piece in pieces { placements[id].is_right(layout, before, piece) }
    proof round_is_laid(layout, pieces, placements, before, board.cells())
    proof placements_stay_right(layout, pieces, placements, before, board.cells())
    spec round += 1
    is_first_round = false
    spec judged = loose
    loose.retain(piece => piece.places is :several(_, _))
    prove loose.size < judged.size
    prove are_waiting(loose, placements)
    spec waiting = loose
    proof if index is some(seeds) { index_stays_true(seeds, layout, before, board.cells()) }
    prove keeps(marks_alone(layout), board.cells())
    for at, edit piece in loose {
      invariant is_usable(index, layout, board.cells())
      invariant loose.size == waiting.size
        and every i in 0..loose.size { loose[i].id == waiting[i].id }
      invariant every i in 0..at { loose[i].is_current(board.cells(), pieces) }
      invariant every i in at..loose.size { loose[i].places.are_real(before, pieces[loose[i].id]) }

      if not is_still_ambiguous(board, pieces[piece.id], piece.places) {
        piece.places = find_places(layout, board, pieces[piece.id], edit index)
      }
    }
  }

  prove every id, piece in pieces { placements[id].is_right(layout, board.cells(), piece) }
  proof round_is_laid(layout, pieces, placements, board.cells(), board.cells())
  proof stays_settled(layout, pieces, round, pieces.size)
  (board, placements)
}

// A piece that hasn't been laid or ruled out yet.
data Loose { id: Int, places: Places }

// `marks` is a board with no pieces on it.
fn places_by_marks(layout: Layout, marks: Board, piece: Bits) -> Places {
  proved require keeps(marks_alone(layout), marks.cells())
  claim result.are_exact(marks.cells(), piece)

  if piece.size < layout.block_size { return find_places_by_marks(layout, marks, piece) }

  prove every place in 0..marks.cells().size {
    if is_place(marks.cells(), piece, place) {
      locate(layout, piece) is some(found) and found == place
    }
  } by {
    place_is_located(layout, marks.cells(), piece, place)
  }

  start = locate(layout, piece) else return :nowhere
  if marks.fits(piece, start) { :only(start) } else { :nowhere }
}

// While the two places that were found last are still open, there's no need to search again.
fn is_still_ambiguous(board: Board, scrap: Bits, places: Places) -> Bool {
  proved require if places is :several(a, b) { 0 <= min(a, b) and max(a, b) < board.cells().size }

  places is :several(first, second) and board.fits(scrap, first) and board.fits(scrap, second)
}
