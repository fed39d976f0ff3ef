// What the tests of each way of searching need to compare it with the model.

import ../board { Board }
import ../samples { Pile }
import ./places { Places }

// `expected` has every place, and a search stops at the second.
pub fn agrees(places: Places, expected: [Int]) -> Bool {
  match places {
    :nowhere => expected.is_empty()
    :only(start) => expected == [start]
    :several(first, second) => first != second and expected.has(first) and expected.has(second)
  }
}

// Lays the pieces on both the board and the model's list of what's known.
pub fn lay_all(pile: Pile, edit board: Board, edit known: List<Bool?>) {
  for id, piece in pile.pieces {
    board.lay(piece, pile.starts[id])
    for i in 0..piece.size { known[(pile.starts[id] + i) % known.size] = piece.bit(i) }
  }
}
