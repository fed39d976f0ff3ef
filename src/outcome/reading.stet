// Reads the payload off the board as it stands, and finds its gaps.

part of outcome

// Judges the payload alone, whatever became of the spare data.
fn read_payload(layout: Layout, board: Board) -> Outcome {
  proved require board.cells().size == layout.stream_size()
  claim result.is_read_from(layout, board.cells()) and result is not :repaired(_)

  known = board.known()
  cargo = unweave(layout, board.ones.masked(known)).to_bytes()
  payload = cargo[..layout.payload_size() / 8]
  message = payload[..layout.message_size]
  gaps = find_gaps(layout, unweave(layout, known).slice(0, layout.payload_size()))
  prove every bit in 0..layout.payload_size() {
    is_one_in(payload, bit) == is_known_one(layout, board.cells(), bit)
  }

  proof same_bits_same_bytes(payload, payload_of(message))
  if not gaps.is_empty() { return :incomplete(Partial { bytes: message, gaps }) }
  if payload[layout.message_size..] != checksum(message) { return :corrupt(message) }
  :complete(message)
}

// `known` has a bit for each bit of the payload.
fn find_gaps(layout: Layout, known: Bits) -> List<Gap> {
  proved require known.size == layout.payload_size()
  claim result.is_empty() == every bit in 0..known.size { known.is_one(bit) }
  claim every bit in 0..known.size {
    known.is_one(bit) != any gap in result { gap.in_stream.has(layout.home_of(bit)) }
  }

  claim every bit in 0..8 * layout.message_size {
    known.is_one(bit) != any gap in result { gap.in_message.has(bit) }
  }

  var gaps = List<Gap>(), start = known.find_or_end(false, 0)
  while start < known.size {
    invariant 0 <= start <= known.size and not known.is_one(start)
    invariant every bit in 0..known.size {
      (bit < start and not known.is_one(bit))
        == any gap in gaps { gap.in_stream.has(layout.home_of(bit)) }
    }

    invariant every bit in 0..8 * layout.message_size {
      (bit < start and not known.is_one(bit)) == any gap in gaps { gap.in_message.has(bit) }
    }

    end = known.find_or_end(true, start)
    gaps.push(gap_at(layout, start, end))
    start = known.find_or_end(false, end)
  }

  gaps
}

// `start` and `end` are positions in the payload.
fn gap_at(layout: Layout, start: Int, end: Int) -> Gap {
  proved require 0 <= start < end <= layout.payload_size()
  claim every bit in 0..8 * layout.message_size {
    result.in_message.has(bit) == (start <= bit < end)
  }

  claim every bit in 0..layout.payload_size() {
    result.in_stream.has(layout.home_of(bit)) == (start <= bit < end)
  } by {
    if bit < start { homes_are_in_order(layout, bit, start) }
    if bit > start { homes_are_in_order(layout, start, bit) }
    if bit < end - 1 { homes_are_in_order(layout, bit, end - 1) }
    if bit >= end { homes_are_in_order(layout, end - 1, bit) }
  }

  message_end = 8 * layout.message_size
  Gap {
    in_message: Span { start: min(start, message_end), end: min(end, message_end) },
    in_stream: Span { start: layout.position_of(start), end: layout.position_of(end - 1) + 1 },
  }
}
