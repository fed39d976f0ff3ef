// Reads the message, or a map of its gaps, off the board.

import ./bits { Bits }
import ./board { Board }
import ./layout { Layout }
import ./weave { checksum, unweave }

pub type Outcome =
  // Every payload bit is covered, none is disputed, and the checksum matches.
  | complete(List<u8>)
  | incomplete(Partial)
  // Every payload bit is covered, but the checksum doesn't match. So a piece is damaged where
  // nothing overlaps it, or is from another message. This holds the bytes as they were read.
  | corrupt(List<u8>)

// `bytes` is as long as the message, with zeros in the gaps. The checksum hasn't vouched for it.
pub data Partial { bytes: List<u8>, gaps: List<Gap> }

// A stretch of the payload whose bits are all uncovered or disputed. The marks in between don't
// break it. `in_message` is empty if the gap lies wholly in the checksum.
pub data Gap { in_message: Span, in_stream: Span }

// Positions of bits, from `start` up to, but not including, `end`.
pub data Span { start: Int, end: Int }

Span is Shown {
  fn text(self) -> Text { "{@start}..{@end}" }
}

internal fn read_outcome(layout: Layout, board: Board) -> Outcome {
  known = board.known()
  payload = unweave(layout, board.ones.masked(known)).to_bytes()
  message = payload[..layout.message_size]
  gaps = find_gaps(layout, unweave(layout, known))
  if not gaps.is_empty() { return :incomplete(Partial { bytes: message, gaps }) }
  if payload[layout.message_size..] != checksum(message) { return :corrupt(message) }
  :complete(message)
}

// `known` has a bit for each bit of the payload.
fn find_gaps(layout: Layout, known: Bits) -> List<Gap> {
  var gaps = List<Gap>(), start = known.find_or_end(false, 0)
  while start < known.size {
    end = known.find_or_end(true, start)
    gaps.push(gap_at(layout, start, end))
    start = known.find_or_end(false, end)
  }

  gaps
}

// `start` and `end` are positions in the payload.
fn gap_at(layout: Layout, start: Int, end: Int) -> Gap {
  message_end = 8 * layout.message_size
  Gap {
    in_message: Span { start: min(start, message_end), end: min(end, message_end) },
    in_stream: Span { start: layout.position_of(start), end: layout.position_of(end - 1) + 1 },
  }
}
