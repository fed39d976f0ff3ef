// What a caller is told became of the message.

part of outcome

pub type Outcome =
  // Every payload bit is covered, none is disputed, and the checksum matches.
  | complete(List<u8>)
  | incomplete(Partial)
  // Every payload bit is covered, but the checksum doesn't match. So a piece is damaged where
  // nothing overlaps it, or is from another message. This holds the bytes as they were read.
  | corrupt(List<u8>)
  // It would be incomplete or corrupt, but the spare data, a vote on the disputed bits or both
  // rebuilt the whole payload, and the checksum then matched.
  | repaired(Repaired)

// `repairs` has the payload bits that were missing, disputed or wrong, as if they were gaps.
pub data Repaired { message: List<u8>, repairs: List<Gap> }

// `bytes` is as long as the message, with zeros in the gaps. The checksum hasn't vouched for it.
pub data Partial { bytes: List<u8>, gaps: List<Gap> }

// A stretch of the payload whose bits are all uncovered or disputed. The marks in between don't
// break it. `in_message` is empty if the gap lies wholly in the checksum.
pub data Gap { in_message: Span, in_stream: Span }

// Positions of bits, from `start` up to, but not including, `end`.
pub data Span { start: Int, end: Int }

Span is Shown {
  fn text(self) -> Text { "{@start}..{@end}" }
}
