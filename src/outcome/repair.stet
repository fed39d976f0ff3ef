// Rebuilds the payload, and works out which of the board's bits that mended.

part of outcome

// What a board has of the cargo, without its marks. A value only counts where it's `known`.
data Heard { values: Bits, known: Bits }

fn Heard.new(layout: Layout, board: Board) -> Heard {
  proved require board.cells().size == layout.stream_size()
  claim result.values.size == layout.cargo_size() and result.known.size == layout.cargo_size()
  claim every bit in 0..layout.cargo_size() {
    result.known.is_one(bit) == is_known(layout, board.cells(), bit)
      and (result.known.is_one(bit) and result.values.is_one(bit))
        == is_known_one(layout, board.cells(), bit)
  }

  Heard { known: unweave(layout, board.known()), values: unweave(layout, board.ones) }
}

// Rebuilds the message from the spare data.
fn repair(layout: Layout, board: Board) -> Repaired? {
  proved require board.cells().size == layout.stream_size(), layout.spare_size > 0
  claim if result is some(repaired) { are_repairs(layout, board.cells(), repaired) }
  claim if result is some(repaired) { repaired.is_faithful(layout, board.cells()) }
  claim every sent: List<u8> {
    if can_rebuild(layout, board.cells(), sent) {
      result is some(repaired) and repaired.message == sent[..layout.message_size]
    }
  }

  heard = Heard(layout, board)
  (values, known) = (heard.values.to_bytes(), heard.known.to_bytes())
  proof true_bits_make_true_bytes(layout, board.cells(), values, known)
  heard.repaired_to(layout, try checked_payload(layout, values, known))
}

// The repairs are the bits of `payload` that weren't known, or were heard otherwise.
fn Heard.repaired_to(self, layout: Layout, payload: [u8]) -> Repaired {
  proved require @values.size == layout.cargo_size(),
    @known.size == @values.size,
    8 * payload.size == layout.payload_size()

  size = layout.payload_size()
  unchanged = @values.slice(0, size).xor(Bits.from_bytes(payload)).inverted()
  repairs = find_gaps(layout, @known.slice(0, size).masked(unchanged))
  Repaired { message: payload[..layout.message_size], repairs }
}

// Returns the payload that the spare data rebuilds, provided that its checksum matches.
fn checked_payload(layout: Layout, heard: [u8], known: [u8]) -> List<u8>? {
  proved require 8 * heard.size == layout.cargo_size(),
    known.size == heard.size,
    layout.spare_size > 0
  claim if result is some(payload) {
    8 * payload.size == layout.payload_size()
      and payload == payload_of(payload[..layout.message_size])
  }

  claim every sent: List<u8> {
    if is_cargo(layout, sent) and is_part_of(heard, known, sent) and result is some(payload) {
      payload[..layout.message_size] == sent[..layout.message_size]
    }
  }

  claim every sent: List<u8> {
    if is_cargo(layout, sent) and is_within_reach(heard, known, sent, layout.payload_size() / 8) {
      result is some(payload) and payload[..layout.message_size] == sent[..layout.message_size]
    }
  }

  size = layout.payload_size() / 8
  cargo = try rebuild(heard, known, size)
  if cargo[layout.message_size..size] != checksum(cargo[..layout.message_size]) { return none }
  cargo[..size]
}

// Reads the message off `voted`, which is the board after a vote. The repairs are those that the
// board itself needs, so they have every disputed bit, whichever way it went.
fn repair_by_vote(layout: Layout, board: Board, voted: Board) -> Repaired? {
  proved require board.cells().size == layout.stream_size(),
    voted.cells().size == layout.stream_size()
  claim if result is some(repaired) { are_repairs(layout, board.cells(), repaired) }
  claim if result is some(repaired) { repaired.is_faithful(layout, voted.cells()) }
  claim result is not none or every sent: List<u8> { not can_rebuild(layout, voted.cells(), sent) }

  message = match read_outcome(layout, voted) {
    :complete(bytes) => bytes
    :repaired(repaired) => repaired.message
    :incomplete(_) | :corrupt(_) => return none
  }

  proof true_cells_spell_cargo(layout, voted.cells(), message)
  Heard(layout, board).repaired_to(layout, concat([message, checksum(message)]))
}
