// Decides what became of the message, once the pieces have been laid. The first of these to give a
// whole payload with a matching checksum wins:
//
// 1. Read the payload as it stands. The message is complete.
// 2. Rebuild it from the spare data, with the disputed bits unknown. It's repaired.
// 3. Vote on the disputed bits, and then try both of those again. It's repaired.
//
// If none does, the outcome is what the first step found: incomplete or corrupt.

part outcome/types, outcome/reading, outcome/repair, outcome/vote, outcome/spec, proofs/outcome

import ./bits {
  Bits, full_byte_is_all_ones, is_in_stretch, is_one_in, same_bits_same_byte, same_bits_same_bytes,
}
import ./board { Board, same_cells_same_board }
import ./layout { Layout, homes_are_in_order, stretch_holds_stretch }
import ./rules { Cell, keeps }
import ./spare { has_one_slip, is_part_of, is_within_reach, rebuild, stretch_leaves_enough }
import ./sweep { Laid, Sweep }
import ./weave { checksum, is_cargo, payload_of, unweave }

// `starts` says where each piece was laid, if it was.
internal fn decide_outcome(
  layout: Layout,
  board: Board,
  pieces: [Bits],
  starts: [Int?],
  has_conflicts: Bool,
) -> Outcome {
  spec cells = board.cells()
  spec laid = Laid { size: cells.size, pieces, starts }
  spec voted = laid.after_vote(cells)
  proved require cells.size == layout.stream_size(), laid.is_valid()
  proved require has_conflicts == has_dispute(cells)
  claim result.is_read_from(layout, cells) and result.is_decided_by(layout, cells, voted)
  claim if result is :repaired(repaired) { repaired.is_faithful(layout, voted) }
  claim result.misses_no_repair(layout, cells) and result.misses_no_vote(layout, voted)

  var outcome = read_outcome(layout, board)
  spec first = outcome
  prove has_dispute(cells) or voted == cells
  proof if first is :repaired(repaired) { stays_faithful(layout, cells, voted, repaired) }

  // A vote comes last. A byte that's voted wrong takes twice the spare data of a disputed one, so
  // a wrong majority could otherwise lose a message that the spare is sure to bring back.
  if outcome is :incomplete(_) | :corrupt(_) and layout.spare_size > 0 and has_conflicts {
    if repair_by_vote(layout, board, vote(board, pieces, starts)) is some(repaired) {
      outcome = :repaired(repaired)
    }
  }

  prove outcome.follows_vote(layout, cells, voted, first)
  outcome
}

// The first two steps, which are all that it takes without a vote.
fn read_outcome(layout: Layout, board: Board) -> Outcome {
  proved require board.cells().size == layout.stream_size()
  claim result.is_read_from(layout, board.cells())
  claim if result is :repaired(repaired) { repaired.is_faithful(layout, board.cells()) }
  claim result.misses_no_repair(layout, board.cells())

  outcome = read_payload(layout, board)
  if outcome is :complete(_) or layout.spare_size == 0 { return outcome }
  repaired = repair(layout, board) else return outcome
  :repaired(repaired)
}
