// Weaves position marks through a message, so that it can be put back together after it has been
// cut at unknown places and shuffled, with no headers on the pieces.

pub module

// No piece, however damaged, may crash its receiver. So every index and sum has to be proved.
must only panic explicitly

import ./src/bits
import ./src/conflicts
import ./src/layout as layouts
import ./src/outcome
import ./src/reassemble
import ./src/report
import ./src/weave

// A string of bits of any length: a whole stream, or a piece of one.
pub type Bits = bits.Bits

// What a sender and a receiver agree on. Make one with `Layout(message_size, shortest_piece)`, or
// with `Layout(message_size, shortest_piece, spare)` for a longer stream that can be repaired.
pub type Layout = layouts.Layout
pub type LayoutError = layouts.LayoutError
pub type WrongSize = weave.WrongSize

// Returns the message and any spare data, with the marks woven through them. The stream is a whole
// number of bytes, so what `to_bytes` makes of it can be stored as it is, or sent over and over
// with no pause.
pub fn encode(layout: Layout, message: [u8]) -> Bits fails WrongSize {
  claim terminates
  claim never panics

  weave.encode(layout, message)
}

pub type Report = report.Report
pub type Placement = report.Placement
pub type Outcome = outcome.Outcome
pub type Partial = outcome.Partial
pub type Repaired = outcome.Repaired
pub type Gap = outcome.Gap
pub type Conflict = conflicts.Conflict
pub type Span = outcome.Span

// Puts the pieces together. They may be in any order and of any length, and may overlap, repeat or
// run from the stream's end round to its start. If more arrive, call this again with all of them.
pub fn decode(layout: Layout, pieces: [Bits]) -> Report {
  claim terminates
  claim never panics

  reassemble.decode(layout, pieces)
}
