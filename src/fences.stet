// Where a scrap's own bits allow its fences to be.
//
// Fences come a row apart, so all the offsets in one column of a block put them on the same bits of
// the scrap. Those bits are read just once, however many rows there are.

import ./bits { Bits }
import ./layout { Layout }

// For a scrap that starts in this column, the first zero after its first bit that would fall on a
// fence if its block went on for ever. That's past the scrap's end if there's none.
fn first_zero(layout: Layout, scrap: Bits, column: Int) -> Int {
  proved require 0 <= column < layout.row_size
  claim result > 0 and (column + result) % layout.row_size == 0 and not scrap.is_one(result)

  var at = layout.row_size - column
  while at < scrap.size and scrap.bit(at) { at += layout.row_size }
  at
}

// A scrap that starts `offset` bits into a block has a one on each of that block's fences.
internal spec fn has_fences(layout: Layout, scrap: Bits, offset: Int) -> Bool {
  every at in 1..min(layout.block_size - offset, scrap.size) {
    if (offset + at) % layout.row_size == 0 { scrap.is_one(at) }
  }
}

// The first row in which a scrap could start in this column. If it would have a zero on a fence,
// its block has to end before that.
internal fn first_row(layout: Layout, scrap: Bits, column: Int) -> Int {
  proved require 0 <= column < layout.row_size
  claim 0 <= result <= layout.block_size / layout.row_size + 1
  claim every row in 0..result {
    not has_fences(layout, scrap, row * layout.row_size + column)
  }

  zero = first_zero(layout, scrap, column)
  if zero >= scrap.size { return 0 }
  max(layout.block_size - column - zero, 0).ceil_div(layout.row_size)
}

// How many columns have no zero on a fence. This stops counting at `limit`.
internal fn open_columns(layout: Layout, scrap: Bits, limit: Int) -> Int {
  var count = 0
  for column in 0..layout.row_size {
    if count >= limit { break }
    if first_zero(layout, scrap, column) >= scrap.size { count += 1 }
  }

  count
}
