// Why the runs of a cargo go where the layout says, and leave the marks alone.

part of weave

// `offset` is a slot in the row that ends at `fence`.
spec fn is_in_row(layout: Layout, offset: Int, fence: Int) -> Bool {
  fence % layout.row_size == 0 and layout.row_size <= fence - layout.row_size < offset < fence
}

// How many of a block's cargo slots come before this one.
spec fn cargo_before(layout: Layout, offset: Int) -> Int {
  opaque
  if offset < layout.block_size {
    layout.slot_at(offset) - layout.number_size
  } else {
    layout.share()
  }
}

proof fn row_has_one_fence(layout: Layout, fence: Int) {
  require fence >= 0, fence % layout.row_size == 0
  claim every at in fence + 1..fence + layout.row_size {
    at % layout.row_size != 0 and at / layout.row_size == fence / layout.row_size
  }

  claim (fence + layout.row_size) % layout.row_size == 0
    and (fence + layout.row_size) / layout.row_size == fence / layout.row_size + 1
}

// A block's marks, when just the first `slots` bits of its number have been written.
spec fn mark_so_far(layout: Layout, block: Int, offset: Int, slots: Int) -> Bool {
  opaque
  layout.mark_in(block, offset) and not (layout.is_slot(offset) and layout.slot_at(offset) >= slots)
}

proof fn next_slot(layout: Layout, block: Int, slot: Int) {
  require 0 <= slot < layout.number_size, block >= 0
  claim 0 <= layout.slot_offset(slot) < layout.block_size
  claim every offset in 0..layout.block_size {
    mark_so_far(layout, block, offset, slot + 1)
      == (mark_so_far(layout, block, offset, slot)
        or (offset == layout.slot_offset(slot) and has_bit(block, slot)))
  } by {
    if layout.is_slot(offset) { offset_is_found(layout, offset) }
  }
}

proof fn first_row(layout: Layout, offset: Int, fence: Int) {
  require offset == layout.slot_offset(layout.number_size),
    fence == offset.round_up(layout.row_size)
  claim is_in_row(layout, offset, fence) and cargo_before(layout, offset) == 0
}

proof fn next_row(layout: Layout, offset: Int, fence: Int) {
  require is_in_row(layout, offset, fence), offset < layout.block_size

  claim is_in_row(layout, fence + 1, fence + layout.row_size)
  claim cargo_before(layout, fence + 1)
    == cargo_before(layout, offset) + min(fence, layout.block_size) - offset

  row_has_one_fence(layout, fence - layout.row_size)
}

proof fn row_is_a_run(
  layout: Layout,
  block: Int,
  offset: Int,
  fence: Int,
  in_cargo: Int,
  size: Int,
) {
  spec in_stream = block * layout.block_size + offset

  require 0 <= block < layout.block_count, is_in_row(layout, offset, fence)
  require size > 0,
    offset + size <= min(fence, layout.block_size),
    in_cargo + size <= layout.cargo_size()
  require cargo_before(layout, offset) >= 0,
    in_cargo == block * layout.share() + cargo_before(layout, offset)

  claim every at in in_stream..in_stream + size {
    layout.holds_cargo(at) and layout.cargo_bit_at(at) == in_cargo + at - in_stream
  } by {
    row_has_one_fence(layout, fence - layout.row_size)
    position_in_block(layout, block, offset + at - in_stream)
  }

  claim every bit in in_cargo..in_cargo + size {
    layout.home_of(bit) == in_stream + bit - in_cargo
  } by {
    prove layout.holds_cargo(in_stream + bit - in_cargo)
  }
}
