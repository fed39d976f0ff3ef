// Decides where each piece goes.

import ./bits { Bits }
import ./board { Board }
import ./conflicts { Conflict, find_conflicts }
import ./layout { Layout }
import ./locate { locate }
import ./outcome { Outcome, read_outcome }
import ./scraps { find_places }

// `placements` has an item for each piece, in the order that the pieces were given.
pub data Report { outcome: Outcome, placements: List<Placement>, conflicts: List<Conflict> }

pub type Placement =
  // Its marks show that it starts at this position in the stream.
  | placed(Int)
  // It's a scrap that could go in several places, so it wasn't used.
  | ambiguous
  // It can't go anywhere, so it wasn't used.
  | misfit

// Where the piece starts in the stream, if it was used.
pub fn Placement.start(self) -> Int? {
  match self {
    :placed(start) => start
    :ambiguous | :misfit => none
  }
}

pub fn decode(layout: Layout, pieces: [Bits]) -> Report {
  var board = Board(layout)

  // Every piece is judged before any is laid, so that none has an advantage from coming first.
  placements = pieces.map(piece => place_by_marks(layout, board, piece))
  for id, placement in placements {
    if placement is :placed(start) { board.lay(pieces[id], start) }
  }

  starts = placements.map(placement => placement.start())
  conflicts = find_conflicts(board.disputed(), pieces, starts)
  Report { outcome: read_outcome(layout, board), placements, conflicts }
}

// `marks` is a board with no pieces on it.
fn place_by_marks(layout: Layout, marks: Board, piece: Bits) -> Placement {
  if piece.size < layout.block_size {
    return match find_places(layout, marks, piece) {
      :nowhere => :misfit
      :only(start) => :placed(start)
      :several(_, _) => :ambiguous
    }
  }

  start = locate(layout, piece) else return :misfit
  if marks.fits(piece, start) { :placed(start) } else { :misfit }
}
