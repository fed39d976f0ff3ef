// The promises of SPEC.md and NOTES.md, proved of the functions that callers use.

part proofs/promises

import crc
import /torn { decode, encode }
import ./bits { Bits, around, is_in_stretch, is_one_in, same_bits_same_byte, same_bits_same_bytes }
import ./conflicts { Conflict }
import ./layout { Layout }
import ./locate { place_is_located }
import ./outcome {
  Outcome, Repaired, can_rebuild, cells_decide_outcome, is_checked, is_intact, is_known,
  is_known_one, is_true_to, lost_stretch_can_be_rebuilt, spells, wrong_bit_can_be_rebuilt,
}
import ./report { Placement, Report, is_all_heard, is_heard }
import ./rules {
  Cell, after_rounds, is_laid, is_only_place, is_place, marks_alone, puts, rounds_ignore_order,
  settled, times_put,
}
import ./sweep { votes_need_a_voter }
import ./weave { carries, checksum, has_marks, is_cargo, is_stream_of, payload_of }

// These two say that the call returned, which rules out a panic, and what it returned.
spec fn is_encoded(layout: Layout, message: [u8], stream: Bits) -> Bool {
  encode(layout, message) returns _
    and encode(layout, message) returns answer
    and identical(answer, stream)
}

spec fn is_decoded(layout: Layout, pieces: [Bits], report: Report) -> Bool {
  decode(layout, pieces) returns _ and identical(decode(layout, pieces), report)
}

// An undamaged piece of the promised length is placed where it was cut, whatever the message, and
// whatever other pieces come with it.
pub proof fn long_piece_is_placed(
  layout: Layout,
  shortest_piece: Int,
  spare: Int,
  message: [u8],
  stream: Bits,
  pieces: [Bits],
  report: Report,
) {
  require Layout(message.size, shortest_piece, spare) returns planned and identical(planned, layout)
  require is_encoded(layout, message, stream), is_decoded(layout, pieces, report)

  claim every id, piece in pieces {
    every start in 0..stream.size {
      if piece.size >= shortest_piece and piece.is_cut_from(stream, start) {
        report.placements[id] == :placed(start)
      }
    }
  } by {
    if pieces[id].size >= shortest_piece and pieces[id].is_cut_from(stream, start) {
      long_cut_has_one_place(layout, stream, pieces[id], start)
      prove report.placements[id].is_right(layout, settled(layout, pieces), pieces[id])
    }
  }

  // A piece of the promised length has a whole block's marks.
  prove layout.block_size <= shortest_piece
}

// A piece that was used has `value` at position `at` of the stream.
spec fn says(
  layout: Layout,
  pieces: [Bits],
  report: Report,
  id: Int,
  at: Int,
  value: Bool,
) -> Bool {
  0 <= id < min(pieces.size, report.placements.size)
    and report.placements[id].puts(layout, pieces[id], at, value)
}

// Some piece that was used has `value` for this bit of the cargo, and none has the opposite.
spec fn agrees_on(layout: Layout, pieces: [Bits], report: Report, bit: Int, value: Bool) -> Bool {
  at = layout.home_of(bit)
  (any id in 0..pieces.size { says(layout, pieces, report, id, at, value) })
    and every id in 0..pieces.size { not says(layout, pieces, report, id, at, not value) }
}

spec fn covers(layout: Layout, pieces: [Bits], report: Report, bit: Int) -> Bool {
  agrees_on(layout, pieces, report, bit, false) or agrees_on(layout, pieces, report, bit, true)
}

// A message is complete only when the pieces cover each bit of it and of its checksum, and all
// agree with it.
pub proof fn complete_means_covered(layout: Layout, pieces: [Bits], report: Report) {
  require is_decoded(layout, pieces, report)

  claim if report.outcome is :complete(message) {
    message.size == layout.message_size and every bit in 0..layout.payload_size() {
      agrees_on(layout, pieces, report, bit, is_one_in(payload_of(message), bit))
    }
  }

  cargo_is_what_was_heard(layout, pieces, report)
}

// Unless it's repaired, it's incomplete exactly when a payload bit is uncovered or disputed, and
// the gaps have just those bits.
pub proof fn gaps_are_exact(layout: Layout, pieces: [Bits], report: Report) {
  require is_decoded(layout, pieces, report)

  claim if report.outcome is not :repaired(_) {
    (report.outcome is :incomplete(_))
      == any bit in 0..layout.payload_size() { not covers(layout, pieces, report, bit) }
  }

  claim if report.outcome is :incomplete(partial) {
    every bit in 0..layout.payload_size() {
      covers(layout, pieces, report, bit)
        != any gap in partial.gaps { gap.in_stream.has(layout.home_of(bit)) }
    }
  }

  claim if report.outcome is :incomplete(partial) {
    every bit in 0..8 * layout.message_size {
      (covers(layout, pieces, report, bit) != any gap in partial.gaps { gap.in_message.has(bit) })
        and is_one_in(partial.bytes, bit) == agrees_on(layout, pieces, report, bit, true)
    }
  }

  cargo_is_what_was_heard(layout, pieces, report)
}

// If the pieces agree on a message and its checksum, it's complete, whatever they have of the spare
// data.
pub proof fn whole_payload_is_complete(
  layout: Layout,
  pieces: [Bits],
  report: Report,
  message: [u8],
) {
  require is_decoded(layout, pieces, report), message.size == layout.message_size
  require every bit in 0..layout.payload_size() { arrived(layout, pieces, report, message, bit) }

  claim report.outcome is :complete(bytes) and bytes == message

  cargo_is_what_was_heard(layout, pieces, report)
  intact_cells_spell_message(layout, message, settled(layout, pieces), report.outcome)
}

// This bit of the message's payload wasn't missing, disputed or wrong.
spec fn arrived(layout: Layout, pieces: [Bits], report: Report, message: [u8], bit: Int) -> Bool {
  agrees_on(layout, pieces, report, bit, is_one_in(payload_of(message), bit))
}

// Only spare data repairs a message. The repairs have just the bits of it, and of its checksum,
// that didn't arrive.
pub proof fn repairs_are_exact(layout: Layout, pieces: [Bits], report: Report) {
  require is_decoded(layout, pieces, report)

  claim if report.outcome is :repaired(Repaired { message, repairs }) {
    layout.spare_size > 0
      and message.size == layout.message_size
      and every bit in 0..layout.payload_size() {
        arrived(layout, pieces, report, message, bit)
          != any gap in repairs { gap.in_stream.has(layout.home_of(bit)) }
      }
  }

  claim if report.outcome is :repaired(Repaired { message, repairs }) {
    every bit in 0..8 * layout.message_size {
      arrived(layout, pieces, report, message, bit)
        != any gap in repairs { gap.in_message.has(bit) }
    }
  }

  cargo_is_what_was_heard(layout, pieces, report)
}

spec fn differ_at(layout: Layout, pieces: [Bits], report: Report, a: Int, b: Int, at: Int) -> Bool {
  (says(layout, pieces, report, a, at, false) and says(layout, pieces, report, b, at, true))
    or (says(layout, pieces, report, a, at, true) and says(layout, pieces, report, b, at, false))
}

spec fn opposes(conflict: Conflict, a: Int, b: Int) -> Bool {
  (conflict.sides.0.has(a) and conflict.sides.1.has(b))
    or (conflict.sides.0.has(b) and conflict.sides.1.has(a))
}

// Two pieces that differ at a bit are on opposite sides of a conflict that spans it. And two that
// are on opposite sides do differ, where that conflict starts.
pub proof fn disagreements_are_reported(
  layout: Layout,
  pieces: [Bits],
  report: Report,
  a: Int,
  b: Int,
) {
  require is_decoded(layout, pieces, report)

  claim every at in 0..layout.stream_size() {
    if differ_at(layout, pieces, report, a, b, at) {
      any conflict in report.conflicts { opposes(conflict, a, b) and conflict.in_stream.has(at) }
    }
  } by {
    prove is_heard(layout, pieces, report.placements, at, false)
      and is_heard(layout, pieces, report.placements, at, true)
    prove settled(layout, pieces)[at].is_disputed()
    sides_are_opposed(layout, pieces, report, a, b, at)
  }

  claim every conflict in report.conflicts {
    if opposes(conflict, a, b) {
      differ_at(layout, pieces, report, a, b, conflict.in_stream.start)
    }
  } by {
    sides_are_opposed(layout, pieces, report, a, b, conflict.in_stream.start)
  }
}

// In any order, the same pieces give the same outcome, and each gets the same placement. So by
// the law above, the same pairs are in conflict.
pub proof fn order_changes_nothing(
  layout: Layout,
  pieces: [Bits],
  report: Report,
  shuffled: [Bits],
  other: Report,
) {
  require is_permutation(pieces, shuffled)
  require is_decoded(layout, pieces, report), is_decoded(layout, shuffled, other)

  claim report.outcome == other.outcome
  claim every id, piece in pieces {
    every new_id, same in shuffled {
      if identical(piece, same) { report.placements[id] == other.placements[new_id] }
    }
  }

  rounds_ignore_order(layout, pieces, shuffled, pieces.size)
  vote_ignores_order(layout, pieces, report, shuffled, other)
  cells_decide_outcome(
    layout,
    settled(layout, pieces),
    report.voted(layout, pieces),
    report.outcome,
    other.outcome,
  )
  prove every id, piece in pieces {
    every new_id, same in shuffled {
      if identical(piece, same) { report.placements[id] == other.placements[new_id] }
    }
  } by {
    one_placement_is_right(
      layout,
      settled(layout, pieces),
      pieces[id],
      report.placements[id],
      other.placements[new_id],
    )
  }
}

// A scrap is never placed by a guess, nor left out when it has just one place. A place is a start
// at which it agrees with the marks, and with each bit that the pieces which were used agree on.
pub proof fn nothing_is_guessed(layout: Layout, pieces: [Bits], report: Report) {
  spec cells = settled(layout, pieces)

  require is_decoded(layout, pieces, report)

  claim is_all_heard(layout, pieces, report.placements, cells)
  claim every id, piece in pieces {
    every start in 0..cells.size {
      (report.placements[id].start() == start) == is_only_place(cells, piece, start)
    }
  }

  claim every id, piece in pieces {
    (report.placements[id] is :misfit)
      == every start in 0..cells.size { not is_place(cells, piece, start) }
  }
}

// Each piece is cut from the stream at its start, with no damage.
spec fn are_cuts(pieces: [Bits], starts: [Int], stream: Bits) -> Bool {
  starts.size == pieces.size and every id, piece in pieces { piece.is_cut_from(stream, starts[id]) }
}

// The message came back, complete or repaired.
spec fn gives(outcome: Outcome, message: [u8]) -> Bool {
  match outcome {
    :complete(bytes) => bytes == message
    :repaired(repaired) => repaired.message == message
    :incomplete(_) | :corrupt(_) => false
  }
}

// The harm that must never happen. Undamaged pieces, however short or few, are never misplaced,
// turned away or blamed, and never give a wrong message, even by a repair.
pub proof fn undamaged_pieces_never_mislead(
  layout: Layout,
  message: [u8],
  stream: Bits,
  pieces: [Bits],
  starts: [Int],
  report: Report,
) {
  require is_encoded(layout, message, stream),
    are_cuts(pieces, starts, stream),
    is_decoded(layout, pieces, report)

  claim every id, placement in report.placements {
    placement is :ambiguous or placement.start() == starts[id]
  } by {
    cut_is_a_place(settled(layout, pieces), stream, pieces[id], starts[id])
    prove report.placements[id].is_right(layout, settled(layout, pieces), pieces[id])
  }

  claim report.conflicts.is_empty() by {
    if not report.conflicts.is_empty() { prove report.conflicts.has(report.conflicts[0]) }
  }

  claim report.outcome is :incomplete(_) or gives(report.outcome, message)

  rounds_stay_true(layout, stream, pieces, starts, pieces.size)
  prove report.voted(layout, pieces) == settled(layout, pieces)
  true_cells_spell_message(layout, message, stream, settled(layout, pieces), report.outcome)
}

// And the message does come back, if each payload bit is in a piece of a block or more. A piece of
// the promised length is one.
pub proof fn message_comes_back(
  layout: Layout,
  message: [u8],
  stream: Bits,
  pieces: [Bits],
  starts: [Int],
  report: Report,
) {
  require is_encoded(layout, message, stream),
    are_cuts(pieces, starts, stream),
    is_decoded(layout, pieces, report)
  require every at in 0..stream.size {
    if layout.holds_payload(at) {
      any id, piece in pieces {
        piece.size >= layout.block_size
          and any i in 0..piece.size { around(stream.size, starts[id] + i) == at }
      }
    }
  }

  claim report.outcome is :complete(bytes) and bytes == message

  cells = settled(layout, pieces)
  undamaged_pieces_never_mislead(layout, message, stream, pieces, starts, report)
  rounds_stay_true(layout, stream, pieces, starts, pieces.size)
  prove every id, piece in pieces {
    every i in 0..piece.size {
      if piece.size >= layout.block_size { cells[around(stream.size, starts[id] + i)].is_known() }
    }
  } by {
    long_cut_has_one_place(layout, stream, pieces[id], starts[id])
    prove report.placements[id].is_right(layout, cells, pieces[id])
    prove report.placements[id] == :placed(starts[id])
    at = around(stream.size, starts[id] + i)
    prove is_heard(layout, pieces, report.placements, at, pieces[id].is_one(i))
  }

  prove every bit in 0..layout.payload_size() { is_known(layout, cells, bit) }
  intact_cells_spell_message(layout, message, cells, report.outcome)
}

// With a spare, the message comes back if no known bit is wrong, and all that's missing or disputed
// is in one stretch of the loop, which is no longer than the spare's percentage of the message.
pub proof fn lost_stretch_is_survived(
  layout: Layout,
  shortest_piece: Int,
  spare: Int,
  message: [u8],
  stream: Bits,
  pieces: [Bits],
  report: Report,
  start: Int,
  size: Int,
) {
  require Layout(message.size, shortest_piece, spare) returns planned and identical(planned, layout)
  require is_encoded(layout, message, stream), is_decoded(layout, pieces, report)
  require spare > 0, 0 <= start < stream.size, 0 <= 100 * size <= spare * 8 * message.size
  require every bit in 0..layout.cargo_size() {
    at = layout.home_of(bit)
    not agrees_on(layout, pieces, report, bit, not stream.is_one(at))
      and (covers(layout, pieces, report, bit) or is_in_stretch(stream.size, start, size, at))
  }

  claim gives(report.outcome, message)

  cells = settled(layout, pieces)
  cargo_is_what_was_heard(layout, pieces, report)
  prove every bit in 0..layout.cargo_size() {
    if is_known(layout, cells, bit) {
      is_known_one(layout, cells, bit) == stream.is_one(layout.home_of(bit))
    } else {
      is_in_stretch(stream.size, start, size, layout.home_of(bit))
    }
  }

  if report.outcome is :complete(_) {
    intact_cells_spell_message(layout, message, cells, report.outcome)
  }

  prove every sent: List<u8> {
    if carries(layout, stream, message, sent) {
      sent[..message.size] == message and can_rebuild(layout, cells, sent)
    }
  } by {
    lost_stretch_can_be_rebuilt(layout, spare, cells, sent, start, size)
  }
}

// The same from the receiver's side: whichever such stretch is lost, the rest of the loop is
// enough.
pub proof fn rest_of_loop_is_enough(
  layout: Layout,
  shortest_piece: Int,
  spare: Int,
  message: [u8],
  stream: Bits,
  pieces: [Bits],
  report: Report,
  start: Int,
) {
  require Layout(message.size, shortest_piece, spare) returns planned and identical(planned, layout)
  require is_encoded(layout, message, stream), is_decoded(layout, pieces, report)
  require spare > 0, pieces.size == 1, pieces[0].is_cut_from(stream, start)
  require 0 <= 100 * (stream.size - pieces[0].size) <= spare * 8 * message.size

  claim gives(report.outcome, message)

  rest = pieces[0]
  lost_from = around(stream.size, start + rest.size)
  lost_size = stream.size - rest.size
  prove 2 * lost_size <= layout.cargo_size() and 2 * layout.block_size <= stream.size
  long_cut_has_one_place(layout, stream, rest, start)
  prove report.placements[0] == :placed(start)
  prove every bit in 0..layout.cargo_size() {
    at = layout.home_of(bit)
    not says(layout, pieces, report, 0, at, not stream.is_one(at))
      and (says(layout, pieces, report, 0, at, stream.is_one(at))
        or is_in_stretch(stream.size, lost_from, lost_size, at))
  } by {
    cut_misses_one_stretch(stream, rest, start, layout.home_of(bit))
  }

  lost_stretch_is_survived(
    layout, shortest_piece, spare, message, stream, pieces, report, lost_from, lost_size,
  )
}

// With a spare, the message is repaired if nothing is missing or disputed, and the only wrong bit
// is one of the payload's.
pub proof fn wrong_bit_is_repaired(
  layout: Layout,
  shortest_piece: Int,
  spare: Int,
  message: [u8],
  stream: Bits,
  pieces: [Bits],
  report: Report,
  wrong: Int,
) {
  require Layout(message.size, shortest_piece, spare) returns planned and identical(planned, layout)
  require is_encoded(layout, message, stream), is_decoded(layout, pieces, report)
  require spare > 0, 0 <= wrong < layout.payload_size()
  require every bit in 0..layout.cargo_size() {
    agrees_on(layout, pieces, report, bit, stream.is_one(layout.home_of(bit)) != (bit == wrong))
  }

  claim report.outcome is :repaired(repaired) and repaired.message == message

  cells = settled(layout, pieces)
  cargo_is_what_was_heard(layout, pieces, report)
  prove every bit in 0..layout.cargo_size() {
    is_known(layout, cells, bit)
      and is_known_one(layout, cells, bit) == (stream.is_one(layout.home_of(bit)) != (bit == wrong))
  }

  if report.outcome is :complete(bytes) {
    checksum_shows_wrong_bit(message, bytes, wrong)
    prove is_one_in(payload_of(bytes), wrong) == is_known_one(layout, cells, wrong)
  }

  prove report.outcome is not :complete(_)
  prove layout.spare_size >= 3 * message.size / 100 + 16
  prove every sent: List<u8> {
    if carries(layout, stream, message, sent) {
      sent[..message.size] == message and can_rebuild(layout, cells, sent)
    }
  } by {
    wrong_bit_can_be_rebuilt(layout, cells, sent, wrong)
  }
}

// How many more times the pieces that were used have `value` for this bit of the cargo than the
// opposite. Each piece counts, and does so each time that it passes the bit.
spec fn lead(layout: Layout, pieces: [Bits], report: Report, bit: Int, value: Bool) -> Int {
  laid = report.laid(layout, pieces)
  laid.votes(layout.home_of(bit), value) - laid.votes(layout.home_of(bit), not value)
}

// With a spare, the message comes back if the majority is right about every bit, however many are
// disputed. One stretch within the spare can also have bits that are tied or missing.
pub proof fn right_majority_wins(
  layout: Layout,
  shortest_piece: Int,
  spare: Int,
  message: [u8],
  stream: Bits,
  pieces: [Bits],
  report: Report,
  start: Int,
  size: Int,
) {
  require Layout(message.size, shortest_piece, spare) returns planned and identical(planned, layout)
  require is_encoded(layout, message, stream), is_decoded(layout, pieces, report)
  require spare > 0, 0 <= start < stream.size, 0 <= 100 * size <= spare * 8 * message.size
  require every bit in 0..layout.cargo_size() {
    at = layout.home_of(bit)
    margin = lead(layout, pieces, report, bit, stream.is_one(at))
    margin > 0 or (margin == 0 and is_in_stretch(stream.size, start, size, at))
  }

  claim gives(report.outcome, message)

  cells = settled(layout, pieces)
  voted = report.voted(layout, pieces)
  vote_goes_with_lead(layout, pieces, report)
  prove report.outcome.misses_no_vote(layout, voted)
  prove every bit in 0..layout.cargo_size() {
    if is_known(layout, voted, bit) {
      is_known_one(layout, voted, bit) == stream.is_one(layout.home_of(bit))
    } else {
      is_in_stretch(stream.size, start, size, layout.home_of(bit))
    }
  }

  if report.outcome is :complete(_) {
    intact_cells_spell_message(layout, message, cells, report.outcome)
  }

  prove every sent: List<u8> {
    if carries(layout, stream, message, sent) {
      sent[..message.size] == message
        and is_true_to(layout, voted, sent)
        and can_rebuild(layout, voted, sent)
    }
  } by {
    lost_stretch_can_be_rebuilt(layout, spare, voted, sent, start, size)
  }

  prove report.outcome is :complete(_) | :repaired(_)
  if report.outcome is :repaired(repaired) {
    faithful_repair_is_message(layout, message, voted, repaired)
  }
}
