// Where a scrap's own bits allow its fences to be.
//
// Fences come a row apart, so all the offsets in one column of a block put them on the same bits of
// the scrap. Those bits are read just once, however many rows there are.

import ./bits { Bits }
import ./layout { Layout }

const few_fences = 16

// For a scrap that starts in this column, the first zero after its first bit that would fall on a
// fence if its block went on for ever. That's past the scrap's end if there's none.
fn first_zero(layout: Layout, scrap: Bits, column: Int) -> Int {
  proved require 0 <= column < layout.row_size
  claim result > 0 and (column + result) % layout.row_size == 0 and not scrap.is_one(result)

  var at = layout.row_size - column
  while at < scrap.size and scrap.bit(at) { at += layout.row_size }
  at
}

// A scrap that starts `offset` bits into a block has a one on each of that block's fences.
internal spec fn has_fences(layout: Layout, scrap: Bits, offset: Int) -> Bool {
  every at in 1..min(layout.block_size - offset, scrap.size) {
    if (offset + at) % layout.row_size == 0 { scrap.is_one(at) }
  }
}

// The first row in which a scrap could start in this column. If it would have a zero on a fence,
// its block has to end before that.
internal fn first_row(layout: Layout, scrap: Bits, column: Int) -> Int {
  proved require 0 <= column < layout.row_size
  claim 0 <= result <= layout.block_size / layout.row_size + 1
  claim every row in 0..result {
    not has_fences(layout, scrap, row * layout.row_size + column)
  }

  zero = first_zero(layout, scrap, column)
  if zero >= scrap.size { return 0 }
  max(layout.block_size - column - zero, 0).ceil_div(layout.row_size)
}

// How many columns have no zero on a fence. This stops counting at `limit`.
internal fn open_columns(layout: Layout, scrap: Bits, limit: Int) -> Int {
  var count = 0
  for column in 0..layout.row_size {
    if count >= limit { break }
    if first_zero(layout, scrap, column) >= scrap.size { count += 1 }
  }

  count
}

// Whether the scrap could start `offset` bits into a block, as far as a quick look can tell.
internal fn suits_offset(layout: Layout, scrap: Bits, offset: Int) -> Bool {
  suits_block(layout, scrap, layout.block_size - offset) and suits_block(layout, scrap, -offset)
}

// Whether the scrap has the right marker and first fences for a block that begins at `block_start`.
// That counts from the scrap's first bit, so it can be negative.
fn suits_block(layout: Layout, scrap: Bits, block_start: Int) -> Bool {
  proved require block_start.abs() <= layout.block_size

  // Starting from the fence that closes the marker rules out a long run of zeros at once.
  marker_end = block_start + layout.row_size
  (first, last) = (max(block_start, 0), min(marker_end, scrap.size))
  if first < last and scrap.find_or_end(true, first) != last { return false }

  // A cargo can have ones on the fences of most offsets, so reading them all would be slow. The
  // rest of the first block's are left to `first_row`, and the second block's marker says enough.
  first_fence = block_start + max(-block_start, 1).round_up(layout.row_size)
  end = min(block_start + layout.block_size, first_fence + few_fences * layout.row_size)
  for at in first_fence..min(end, scrap.size) by layout.row_size {
    invariant (at - block_start) % layout.row_size == 0
      and at >= block_start + layout.row_size
      and at >= 0

    if not scrap.bit(at) { return false }
  }

  true
}
