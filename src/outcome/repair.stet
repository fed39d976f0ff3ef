// Rebuilds the payload, and works out which of the board's bits that mended.

part of outcome

fn repair(layout: Layout, board: Board) -> Repaired? {
  proved require board.cells().size == layout.stream_size(), layout.spare_size > 0
  claim if result is some(repaired) { are_repairs(layout, board.cells(), repaired) }
  claim if result is some(repaired) { repaired.is_faithful(layout, board.cells()) }
  claim every sent: List<u8> {
    if can_rebuild(layout, board.cells(), sent) {
      result is some(repaired) and repaired.message == sent[..layout.message_size]
    }
  }

  known = unweave(layout, board.known())
  heard = unweave(layout, board.ones)
  (heard_bytes, known_bytes) = (heard.to_bytes(), known.to_bytes())
  proof true_bits_make_true_bytes(layout, board.cells(), heard_bytes, known_bytes)
  repaired_to(layout, heard, known, try checked_payload(layout, heard_bytes, known_bytes))
}

// `heard` and `known` have a bit for each bit of the cargo.
fn repaired_to(layout: Layout, heard: Bits, known: Bits, payload: [u8]) -> Repaired {
  proved require heard.size == layout.cargo_size(),
    known.size == heard.size,
    8 * payload.size == layout.payload_size()

  size = layout.payload_size()
  unchanged = heard.slice(0, size).xor(Bits.from_bytes(payload)).inverted()
  repairs = find_gaps(layout, known.slice(0, size).masked(unchanged))
  Repaired { message: payload[..layout.message_size], repairs }
}

// Returns the payload that the spare data rebuilds, provided that its checksum matches.
fn checked_payload(layout: Layout, heard: [u8], known: [u8]) -> List<u8>? {
  proved require 8 * heard.size == layout.cargo_size(),
    known.size == heard.size,
    layout.spare_size > 0
  claim if result is some(payload) {
    8 * payload.size == layout.payload_size()
      and payload == payload_of(payload[..layout.message_size])
  }

  claim every sent: List<u8> {
    if is_cargo(layout, sent) and is_part_of(heard, known, sent) and result is some(payload) {
      payload[..layout.message_size] == sent[..layout.message_size]
    }
  }

  claim every sent: List<u8> {
    if is_cargo(layout, sent) and is_within_reach(heard, known, sent, layout.payload_size() / 8) {
      result is some(payload) and payload[..layout.message_size] == sent[..layout.message_size]
    }
  }

  size = layout.payload_size() / 8
  cargo = try rebuild(heard, known, size)
  if cargo[layout.message_size..size] != checksum(cargo[..layout.message_size]) { return none }
  cargo[..size]
}

// Reads the message off `voted`, which is the board after a vote. The repairs are those that the
// board itself needs, so they have every disputed bit, whichever way it went.
internal fn repair_by_vote(layout: Layout, board: Board, voted: Board) -> Repaired? {
  proved require board.cells().size == layout.stream_size(),
    voted.cells().size == layout.stream_size()
  claim if result is some(repaired) { are_repairs(layout, board.cells(), repaired) }
  claim if result is some(repaired) { repaired.is_faithful(layout, voted.cells()) }
  claim result is not none or every sent: List<u8> { not can_rebuild(layout, voted.cells(), sent) }

  message = match read_outcome(layout, voted) {
    :complete(bytes) => bytes
    :repaired(repaired) => repaired.message
    :incomplete(_) | :corrupt(_) => return none
  }

  proof true_cells_spell_cargo(layout, voted.cells(), message)
  known = unweave(layout, board.known())
  heard = unweave(layout, board.ones)
  repaired_to(layout, heard, known, concat([message, checksum(message)]))
}
