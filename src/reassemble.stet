// Decides where each piece goes.

part proofs/reassemble

import ./bits { Bits }
import ./board { Board }
import ./conflicts { Conflict, find_conflicts }
import ./layout { Layout }
import ./locate { locate, place_is_located }
import ./outcome { Outcome, read_outcome }
import ./places { Places }
import ./rules { Cell, is_place, keeps, marks_alone, puts }
import ./scraps { find_places, find_places_by_marks, is_usable }
import ./seeds { SeedIndex, index_stays_true }

// `placements` has an item for each piece, in the order that the pieces were given.
pub data Report { outcome: Outcome, placements: List<Placement>, conflicts: List<Conflict> }

pub type Placement =
  // Its marks show that it starts at this position in the stream.
  | placed(Int)
  // It's a scrap, and this is the only start where it agrees with the marks and the other pieces.
  | fitted(Int)
  // It's a scrap that could go in several places, so it wasn't used.
  | ambiguous
  // It can't go anywhere, so it wasn't used.
  | misfit

// Where the piece starts in the stream, if it was used.
pub fn Placement.start(self) -> Int? {
  match self {
    :placed(start) | :fitted(start) => start
    :ambiguous | :misfit => none
  }
}

pub fn decode(layout: Layout, pieces: [Bits]) -> Report {
  var board = Board(layout), placements = List.filled(pieces.size, Placement.ambiguous)
  var loose = List.filled_by(pieces.size, id => {
    Loose { id, places: places_by_marks(layout, board, pieces[id]) }
  })

  // The index isn't used until the first round has been laid. From then on a known bit stays known,
  // as the index needs, since a scrap is only laid where it agrees with every one.
  var index = some(SeedIndex())

  // Each piece that's laid can rule out places for the rest, so this goes in rounds. A round judges
  // all of its pieces before it lays any, so that none has an advantage from coming first.
  var is_first_round = true
  while loose.any(piece => piece.places is not :several(_, _)) {
    invariant keeps(marks_alone(layout), board.cells()) and is_usable(index, layout, board.cells())
    invariant every piece in loose { piece.is_current(board.cells(), pieces) }

    spec before = board.cells()
    for Loose { id, places } in loose {
      invariant keeps(before, board.cells())

      match places {
        :nowhere => placements[id] = :misfit
        :only(start) => {
          proof place_agrees(before, pieces[id], start)
          board.lay(pieces[id], start)
          placements[id] = if is_first_round { :placed(start) } else { :fitted(start) }
        }
        :several(_, _) => {}
      }
    }

    is_first_round = false
    loose.retain(piece => piece.places is :several(_, _))
    proof if index is some(seeds) { index_stays_true(seeds, layout, before, board.cells()) }
    prove keeps(marks_alone(layout), board.cells())
    for at, edit piece in loose {
      invariant is_usable(index, layout, board.cells())
      invariant every other in loose { 0 <= other.id < pieces.size }
      invariant every i in 0..at { loose[i].is_current(board.cells(), pieces) }
      invariant every i in at..loose.size { loose[i].places.are_real(before, pieces[loose[i].id]) }

      if not is_still_ambiguous(board, pieces[piece.id], piece.places) {
        piece.places = find_places(layout, board, pieces[piece.id], edit index)
      }
    }
  }

  starts = placements.map(placement => placement.start())
  conflicts = find_conflicts(board.disputed(), pieces, starts)
  Report { outcome: read_outcome(layout, board), placements, conflicts }
}

// A piece that hasn't been laid or ruled out yet.
data Loose { id: Int, places: Places }

// `marks` is a board with no pieces on it.
fn places_by_marks(layout: Layout, marks: Board, piece: Bits) -> Places {
  proved require keeps(marks_alone(layout), marks.cells())
  claim result.are_exact(marks.cells(), piece)

  if piece.size < layout.block_size { return find_places_by_marks(layout, marks, piece) }

  prove every place in 0..marks.cells().size {
    if is_place(marks.cells(), piece, place) {
      locate(layout, piece) is some(found) and found == place
    }
  } by {
    place_is_located(layout, marks.cells(), piece, place)
  }

  start = locate(layout, piece) else return :nowhere
  if marks.fits(piece, start) { :only(start) } else { :nowhere }
}

// While the two places that were found last are still open, there's no need to search again.
fn is_still_ambiguous(board: Board, scrap: Bits, places: Places) -> Bool {
  places is :several(first, second) and board.fits(scrap, first) and board.fits(scrap, second)
}
