// Reads the message, or a map of its gaps, off the board, and repairs it if it can.

part proofs/outcome

import ./bits {
  Bits, full_byte_is_all_ones, is_in_stretch, is_one_in, same_bits_same_byte, same_bits_same_bytes,
}
import ./board { Board, same_cells_same_board }
import ./layout { Layout, homes_are_in_order, stretch_holds_stretch }
import ./rules { Cell, keeps }
import ./spare { has_one_slip, is_part_of, is_within_reach, rebuild, stretch_leaves_enough }
import ./weave { checksum, is_cargo, payload_of, unweave }

pub type Outcome =
  // Every payload bit is covered, none is disputed, and the checksum matches.
  | complete(List<u8>)
  | incomplete(Partial)
  // Every payload bit is covered, but the checksum doesn't match. So a piece is damaged where
  // nothing overlaps it, or is from another message. This holds the bytes as they were read.
  | corrupt(List<u8>)
  // It would be incomplete or corrupt, but the spare data, a vote on the disputed bits or both
  // rebuilt the whole payload, and the checksum then matched.
  | repaired(Repaired)

// `repairs` has the payload bits that were missing, disputed or wrong, as if they were gaps.
pub data Repaired { message: List<u8>, repairs: List<Gap> }

// `bytes` is as long as the message, with zeros in the gaps. The checksum hasn't vouched for it.
pub data Partial { bytes: List<u8>, gaps: List<Gap> }

// A stretch of the payload whose bits are all uncovered or disputed. The marks in between don't
// break it. `in_message` is empty if the gap lies wholly in the checksum.
pub data Gap { in_message: Span, in_stream: Span }

// Positions of bits, from `start` up to, but not including, `end`.
pub data Span { start: Int, end: Int }

Span is Shown {
  fn text(self) -> Text { "{@start}..{@end}" }
}

internal spec fn Span.has(self, at: Int) -> Bool { @start <= at < @end }

// The outcome is what the cells say of the payload.
internal spec fn Outcome.is_read_from(self, layout: Layout, cells: [Cell]) -> Bool {
  is_covered = every bit in 0..layout.payload_size() { is_known(layout, cells, bit) }
  match self {
    :complete(bytes) =>
      is_covered and spells(layout, cells, bytes) and is_checked(layout, cells, bytes)
    :corrupt(bytes) =>
      is_covered and spells(layout, cells, bytes) and not is_checked(layout, cells, bytes)
    :incomplete(partial) => not is_covered
      and spells(layout, cells, partial.bytes)
      and are_gaps(layout, cells, partial.gaps)
    :repaired(repaired) => layout.spare_size > 0
      and are_repairs(layout, cells, repaired)
      and (not is_covered or any bytes: List<u8> {
        spells(layout, cells, bytes) and not is_checked(layout, cells, bytes)
      })
  }
}

// These two take a position in the cargo.
internal spec fn is_known(layout: Layout, cells: [Cell], bit: Int) -> Bool {
  0 <= layout.home_of(bit) < cells.size and cells[layout.home_of(bit)].is_known()
}

internal spec fn is_known_one(layout: Layout, cells: [Cell], bit: Int) -> Bool {
  is_known(layout, cells, bit) and cells[layout.home_of(bit)].one
}

internal spec fn spells(layout: Layout, cells: [Cell], message: [u8]) -> Bool {
  message.size == layout.message_size and every bit in 0..8 * message.size {
    is_one_in(message, bit) == is_known_one(layout, cells, bit)
  }
}

internal spec fn is_checked(layout: Layout, cells: [Cell], message: [u8]) -> Bool {
  every bit in 0..layout.payload_size() {
    is_one_in(payload_of(message), bit) == is_known_one(layout, cells, bit)
  }
}

// A payload bit is in a gap if it isn't known, and not otherwise, by both kinds of span.
internal spec fn are_gaps(layout: Layout, cells: [Cell], gaps: [Gap]) -> Bool {
  in_stream = every bit in 0..layout.payload_size() {
    is_known(layout, cells, bit) != any gap in gaps { gap.in_stream.has(layout.home_of(bit)) }
  }

  in_stream and every bit in 0..8 * layout.message_size {
    is_known(layout, cells, bit) != any gap in gaps { gap.in_message.has(bit) }
  }
}

// Likewise, a payload bit is in a repair unless it's known, and is as the message needs it to be.
internal spec fn are_repairs(layout: Layout, cells: [Cell], repaired: Repaired) -> Bool {
  Repaired { message, repairs } = repaired
  in_stream = every bit in 0..layout.payload_size() {
    is_intact(layout, cells, message, bit)
      != any gap in repairs { gap.in_stream.has(layout.home_of(bit)) }
  }

  message.size == layout.message_size and in_stream and every bit in 0..8 * layout.message_size {
    is_intact(layout, cells, message, bit) != any gap in repairs { gap.in_message.has(bit) }
  }
}

internal spec fn is_intact(layout: Layout, cells: [Cell], message: [u8], bit: Int) -> Bool {
  is_known(layout, cells, bit)
    and is_known_one(layout, cells, bit) == is_one_in(payload_of(message), bit)
}

// No bit of the cargo that's known is wrong.
internal spec fn is_true_to(layout: Layout, cells: [Cell], sent: [u8]) -> Bool {
  opaque
  every bit in 0..layout.cargo_size() {
    if is_known(layout, cells, bit) { is_known_one(layout, cells, bit) == is_one_in(sent, bit) }
  }
}

// If the cells are true to some cargo, this is that cargo's message.
internal spec fn Repaired.is_faithful(self, layout: Layout, cells: [Cell]) -> Bool {
  opaque
  every sent: List<u8> {
    if is_cargo(layout, sent) and is_true_to(layout, cells, sent) {
      @message == sent[..layout.message_size]
    }
  }
}

// The spare data is sure to rebuild this cargo from what the cells have of it.
internal spec fn can_rebuild(layout: Layout, cells: [Cell], sent: [u8]) -> Bool {
  opaque
  layout.spare_size > 0 and is_cargo(layout, sent) and every heard: List<u8> {
    every known: List<u8> {
      if are_read_from(layout, cells, heard, known) {
        is_within_reach(heard, known, sent, layout.payload_size() / 8)
      }
    }
  }
}

// If a cargo can be rebuilt, then it is, unless there's no need.
internal spec fn Outcome.misses_no_repair(self, layout: Layout, cells: [Cell]) -> Bool {
  opaque
  self is :complete(_) or every sent: List<u8> {
    if can_rebuild(layout, cells, sent) {
      self is :repaired(repaired) and repaired.message == sent[..layout.message_size]
    }
  }
}

// If a cargo can be rebuilt from the cells after a vote, then a message comes back.
internal spec fn Outcome.misses_no_vote(self, layout: Layout, voted: [Cell]) -> Bool {
  opaque
  self is :complete(_) | :repaired(_)
    or every sent: List<u8> { not can_rebuild(layout, voted, sent) }
}

// It's what `read_outcome` makes of these cells, down to how it splits and orders the gaps.
internal spec fn Outcome.is_made_from(self, layout: Layout, cells: [Cell]) -> Bool {
  any board: Board {
    board.cells() == cells
      and read_outcome(layout, board) returns _
      and identical(read_outcome(layout, board), self)
  }
}

// It's what `repair_by_vote` makes of these cells and the vote on them, or else it's `first`.
internal spec fn Outcome.follows_vote(
  self,
  layout: Layout,
  cells: [Cell],
  voted: [Cell],
  first: Outcome,
) -> Bool {
  opaque
  if first is :complete(_) | :repaired(_) or layout.spare_size == 0 or not has_dispute(cells) {
    return identical(self, first)
  }

  any board: Board {
    any decided: Board {
      board.cells() == cells
        and decided.cells() == voted
        and repair_by_vote(layout, board, decided) returns _
        and if repair_by_vote(layout, board, decided) is some(repaired) {
          self is :repaired(same) and identical(same, repaired)
        } else {
          identical(self, first)
        }
    }
  }
}

internal spec fn has_dispute(cells: [Cell]) -> Bool {
  opaque
  any at in 0..cells.size { cells[at].is_disputed() }
}

// Nothing but the cells, before and after a vote, goes into it.
internal spec fn Outcome.is_decided_by(self, layout: Layout, cells: [Cell], voted: [Cell]) -> Bool {
  opaque
  any first: Outcome {
    first.is_made_from(layout, cells) and @follows_vote(layout, cells, voted, first)
  }
}

internal proof fn cells_decide_outcome(
  layout: Layout,
  cells: [Cell],
  voted: [Cell],
  a: Outcome,
  b: Outcome,
) {
  require cells.size == layout.stream_size(), voted.size == cells.size
  require a.is_decided_by(layout, cells, voted), b.is_decided_by(layout, cells, voted)
  claim a == b

  prove every one: Board {
    every other: Board {
      if one.cells() == other.cells() { identical(one, other) }
    }
  } by {
    same_cells_same_board(one, other)
  }
}

internal fn read_outcome(layout: Layout, board: Board) -> Outcome {
  proved require board.cells().size == layout.stream_size()
  claim result.is_read_from(layout, board.cells())
  claim if result is :repaired(repaired) { repaired.is_faithful(layout, board.cells()) }
  claim result.misses_no_repair(layout, board.cells())

  outcome = read_payload(layout, board)
  if outcome is :complete(_) or layout.spare_size == 0 { return outcome }
  repaired = repair(layout, board) else return outcome
  :repaired(repaired)
}

// Reads the message off `voted`, which is the board after a vote. The repairs are those that the
// board itself needs, so they have every disputed bit, whichever way it went.
internal fn repair_by_vote(layout: Layout, board: Board, voted: Board) -> Repaired? {
  proved require board.cells().size == layout.stream_size(),
    voted.cells().size == layout.stream_size()
  claim if result is some(repaired) { are_repairs(layout, board.cells(), repaired) }
  claim if result is some(repaired) { repaired.is_faithful(layout, voted.cells()) }
  claim result is not none or every sent: List<u8> { not can_rebuild(layout, voted.cells(), sent) }

  message = match read_outcome(layout, voted) {
    :complete(bytes) => bytes
    :repaired(repaired) => repaired.message
    :incomplete(_) | :corrupt(_) => return none
  }

  proof true_cells_spell_cargo(layout, voted.cells(), message)
  known = unweave(layout, board.known())
  heard = unweave(layout, board.ones)
  repaired_to(layout, heard, known, concat([message, checksum(message)]))
}

// Judges the payload alone, whatever became of the spare data.
fn read_payload(layout: Layout, board: Board) -> Outcome {
  proved require board.cells().size == layout.stream_size()
  claim result.is_read_from(layout, board.cells()) and result is not :repaired(_)

  known = board.known()
  cargo = unweave(layout, board.ones.masked(known)).to_bytes()
  payload = cargo[..layout.payload_size() / 8]
  message = payload[..layout.message_size]
  gaps = find_gaps(layout, unweave(layout, known).slice(0, layout.payload_size()))
  prove every bit in 0..layout.payload_size() {
    is_one_in(payload, bit) == is_known_one(layout, board.cells(), bit)
  }

  proof same_bits_same_bytes(payload, payload_of(message))
  if not gaps.is_empty() { return :incomplete(Partial { bytes: message, gaps }) }
  if payload[layout.message_size..] != checksum(message) { return :corrupt(message) }
  :complete(message)
}

fn repair(layout: Layout, board: Board) -> Repaired? {
  proved require board.cells().size == layout.stream_size(), layout.spare_size > 0
  claim if result is some(repaired) { are_repairs(layout, board.cells(), repaired) }
  claim if result is some(repaired) { repaired.is_faithful(layout, board.cells()) }
  claim every sent: List<u8> {
    if can_rebuild(layout, board.cells(), sent) {
      result is some(repaired) and repaired.message == sent[..layout.message_size]
    }
  }

  known = unweave(layout, board.known())
  heard = unweave(layout, board.ones)
  (heard_bytes, known_bytes) = (heard.to_bytes(), known.to_bytes())
  proof true_bits_make_true_bytes(layout, board.cells(), heard_bytes, known_bytes)
  repaired_to(layout, heard, known, try checked_payload(layout, heard_bytes, known_bytes))
}

// `heard` and `known` have a bit for each bit of the cargo.
fn repaired_to(layout: Layout, heard: Bits, known: Bits, payload: [u8]) -> Repaired {
  proved require heard.size == layout.cargo_size(),
    known.size == heard.size,
    8 * payload.size == layout.payload_size()

  size = layout.payload_size()
  unchanged = heard.slice(0, size).xor(Bits.from_bytes(payload)).inverted()
  repairs = find_gaps(layout, known.slice(0, size).masked(unchanged))
  Repaired { message: payload[..layout.message_size], repairs }
}

// Returns the payload that the spare data rebuilds, provided that its checksum matches.
fn checked_payload(layout: Layout, heard: [u8], known: [u8]) -> List<u8>? {
  proved require 8 * heard.size == layout.cargo_size(),
    known.size == heard.size,
    layout.spare_size > 0
  claim if result is some(payload) {
    8 * payload.size == layout.payload_size()
      and payload == payload_of(payload[..layout.message_size])
  }

  claim every sent: List<u8> {
    if is_cargo(layout, sent) and is_part_of(heard, known, sent) and result is some(payload) {
      payload[..layout.message_size] == sent[..layout.message_size]
    }
  }

  claim every sent: List<u8> {
    if is_cargo(layout, sent) and is_within_reach(heard, known, sent, layout.payload_size() / 8) {
      result is some(payload) and payload[..layout.message_size] == sent[..layout.message_size]
    }
  }

  size = layout.payload_size() / 8
  cargo = try rebuild(heard, known, size)
  if cargo[layout.message_size..size] != checksum(cargo[..layout.message_size]) { return none }
  cargo[..size]
}

// `known` has a bit for each bit of the payload.
fn find_gaps(layout: Layout, known: Bits) -> List<Gap> {
  proved require known.size == layout.payload_size()
  claim result.is_empty() == every bit in 0..known.size { known.is_one(bit) }
  claim every bit in 0..known.size {
    known.is_one(bit) != any gap in result { gap.in_stream.has(layout.home_of(bit)) }
  }

  claim every bit in 0..8 * layout.message_size {
    known.is_one(bit) != any gap in result { gap.in_message.has(bit) }
  }

  var gaps = List<Gap>(), start = known.find_or_end(false, 0)
  while start < known.size {
    invariant 0 <= start <= known.size and not known.is_one(start)
    invariant every bit in 0..known.size {
      (bit < start and not known.is_one(bit))
        == any gap in gaps { gap.in_stream.has(layout.home_of(bit)) }
    }

    invariant every bit in 0..8 * layout.message_size {
      (bit < start and not known.is_one(bit)) == any gap in gaps { gap.in_message.has(bit) }
    }

    end = known.find_or_end(true, start)
    gaps.push(gap_at(layout, start, end))
    start = known.find_or_end(false, end)
  }

  gaps
}

// `start` and `end` are positions in the payload.
fn gap_at(layout: Layout, start: Int, end: Int) -> Gap {
  proved require 0 <= start < end <= layout.payload_size()
  claim every bit in 0..8 * layout.message_size {
    result.in_message.has(bit) == (start <= bit < end)
  }

  claim every bit in 0..layout.payload_size() {
    result.in_stream.has(layout.home_of(bit)) == (start <= bit < end)
  } by {
    if bit < start { homes_are_in_order(layout, bit, start) }
    if bit > start { homes_are_in_order(layout, start, bit) }
    if bit < end - 1 { homes_are_in_order(layout, bit, end - 1) }
    if bit >= end { homes_are_in_order(layout, end - 1, bit) }
  }

  message_end = 8 * layout.message_size
  Gap {
    in_message: Span { start: min(start, message_end), end: min(end, message_end) },
    in_stream: Span { start: layout.position_of(start), end: layout.position_of(end - 1) + 1 },
  }
}
