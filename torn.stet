// Weaves position marks through a message, so that it can be put back together after it has been
// cut at unknown places and shuffled, with no headers on the pieces.

pub module

import ./src/bits
import ./src/layout as layouts

// A string of bits of any length: a whole stream, or a piece of one.
pub type Bits = bits.Bits

// What a sender and a receiver agree on. Make one with `Layout(message_size, shortest_piece)`.
pub type Layout = layouts.Layout
pub type LayoutError = layouts.LayoutError
