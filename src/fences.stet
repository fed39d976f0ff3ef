// Where a scrap's own bits allow its fences to be.
//
// Fences come a row apart, so all the offsets in one column of a block put them on the same bits of
// the scrap. Those bits are read just once, however many rows there are.

import ./bits { Bits }
import ./layout { Layout }

// For a scrap that starts in each column, the first zero after its first bit that would fall on a
// fence if its block went on for ever. That's past the scrap's end if there's none.
internal type Fences { first_zeros: List<Int> }

internal spec fn Fences.are_of(self, layout: Layout, scrap: Bits) -> Bool {
  @first_zeros.size == layout.row_size and every column, at in @first_zeros {
    at > 0 and (column + at) % layout.row_size == 0 and not scrap.is_one(at)
  }
}

internal fn Fences.new(layout: Layout, scrap: Bits) -> Fences {
  claim result.are_of(layout, scrap)

  Fences {
    first_zeros: List.filled_by(layout.row_size, column => first_zero(layout, scrap, column)),
  }
}

fn first_zero(layout: Layout, scrap: Bits, column: Int) -> Int {
  proved require 0 <= column < layout.row_size
  claim result > 0 and (column + result) % layout.row_size == 0 and not scrap.is_one(result)

  var at = layout.row_size - column
  while at < scrap.size and scrap.bit(at) { at += layout.row_size }
  at
}

// Whether that zero falls within the block that the scrap starts `offset` bits into.
internal fn Fences.rule_out(self, layout: Layout, scrap: Bits, offset: Int) -> Bool {
  proved require @are_of(layout, scrap), 0 <= offset < layout.block_size

  @first_zeros[offset % layout.row_size] < min(layout.block_size - offset, scrap.size)
}

// How many columns have no zero on a fence.
internal fn Fences.open_columns(self, scrap: Bits) -> Int {
  @first_zeros.count(at => at >= scrap.size)
}
