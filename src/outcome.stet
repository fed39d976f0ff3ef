// Reads the message, or a map of its gaps, off the board, and repairs it if it can.

part outcome/types, outcome/reading, outcome/repair, outcome/spec, proofs/outcome

import ./bits {
  Bits, full_byte_is_all_ones, is_in_stretch, is_one_in, same_bits_same_byte, same_bits_same_bytes,
}
import ./board { Board, same_cells_same_board }
import ./layout { Layout, homes_are_in_order, stretch_holds_stretch }
import ./rules { Cell, keeps }
import ./spare { has_one_slip, is_part_of, is_within_reach, rebuild, stretch_leaves_enough }
import ./weave { checksum, is_cargo, payload_of, unweave }

internal fn read_outcome(layout: Layout, board: Board) -> Outcome {
  proved require board.cells().size == layout.stream_size()
  claim result.is_read_from(layout, board.cells())
  claim if result is :repaired(repaired) { repaired.is_faithful(layout, board.cells()) }
  claim result.misses_no_repair(layout, board.cells())

  outcome = read_payload(layout, board)
  if outcome is :complete(_) or layout.spare_size == 0 { return outcome }
  repaired = repair(layout, board) else return outcome
  :repaired(repaired)
}
