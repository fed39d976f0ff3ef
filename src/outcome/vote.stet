// Lets the pieces vote on the bits that they dispute.

part of outcome

// Returns the board with each disputed bit decided by the majority. A tie stays disputed.
fn vote(board: Board, pieces: [Bits], starts: [Int?]) -> Board {
  spec laid = Laid { size: board.cells().size, pieces, starts }
  proved require laid.is_valid()
  claim never panics
  claim result.cells() == laid.after_vote(board.cells())

  disputed = board.disputed()
  var voted = board, sweep = Sweep(disputed.size, pieces, starts)
  var at = disputed.find_or_end(true, 0)
  while at < disputed.size {
    invariant 0 <= at <= disputed.size and (at == disputed.size or disputed.is_one(at))
    invariant every i in 0..disputed.size {
      voted.cells()[i] == if i < at { laid.after_vote(board.cells())[i] } else { board.cells()[i] }
    }

    (zeros, ones) = sweep.count_at(at, pieces, proof_only(laid))
    if ones != zeros { voted.decide(at, ones > zeros) }
    at = disputed.find_or_end(true, at + 1)
  }

  voted
}
