// Why each payload bit has a position of its own, apart from the marks.

part of layout

internal proof fn splits(size: Int, whole: Int, rest: Int) {
  require whole >= 0, 0 <= rest < size
  claim (whole * size + rest) / size == whole and (whole * size + rest) % size == rest
}

// `slot_at` undoes `slot_offset`.
internal proof fn slot_is_found(layout: Layout, slot: Int) {
  spec offset = slot + slot / (layout.row_size - 1) + layout.row_size + 1

  require slot >= 0

  claim layout.is_slot(offset) and layout.slot_at(offset) == slot
  claim (offset < layout.block_size) == (slot < layout.number_size + layout.share())

  splits(layout.row_size, slot / (layout.row_size - 1) + 1, slot % (layout.row_size - 1) + 1)
}

// `slot_offset` undoes `slot_at`.
internal proof fn offset_is_found(layout: Layout, offset: Int) {
  spec slot = layout.slot_at(offset)

  require layout.is_slot(offset)

  claim slot >= 0 and slot + slot / (layout.row_size - 1) + layout.row_size + 1 == offset

  splits(layout.row_size - 1, offset / layout.row_size - 1, offset % layout.row_size - 1)
}

// What a position holds, by its block and its offset.
internal proof fn position_in_block(layout: Layout, block: Int, offset: Int) {
  spec at = block * layout.block_size + offset
  spec bit = block * layout.share() + layout.slot_at(offset) - layout.number_size

  require 0 <= block < layout.block_count, 0 <= offset < layout.block_size

  claim 0 <= at < layout.stream_size()
  claim layout.mark_at(at) == layout.mark_in(block, offset) and layout.payload_bit_at(at) == bit
  claim layout.holds_payload(at)
    == (layout.is_slot(offset)
      and layout.slot_at(offset) >= layout.number_size
      and bit < layout.payload_size())

  splits(layout.block_size, block, offset)
}

pub proof fn payload_bit_has_a_home(layout: Layout, bit: Int) {
  spec home = layout.home_of(bit)

  require 0 <= bit < layout.payload_size()

  about layout.home_of(bit)

  claim layout.holds_payload(home) and layout.payload_bit_at(home) == bit

  slot = layout.number_size + bit % layout.share()
  slot_is_found(layout, slot)
  position_in_block(
    layout,
    bit / layout.share(),
    slot + slot / (layout.row_size - 1) + layout.row_size + 1,
  )
}

pub proof fn payload_position_is_a_home(layout: Layout, at: Int) {
  spec bit = layout.payload_bit_at(at)

  require layout.holds_payload(at)

  about layout.holds_payload(at)

  claim 0 <= at < layout.stream_size() and not layout.mark_at(at)
  claim 0 <= bit < layout.payload_size() and layout.home_of(bit) == at

  offset = at % layout.block_size
  offset_is_found(layout, offset)
  slot_is_found(layout, layout.slot_at(offset))
  splits(layout.share(), at / layout.block_size, layout.slot_at(offset) - layout.number_size)
}

internal proof fn homes_are_in_order(layout: Layout, bit: Int, later: Int) {
  require 0 <= bit < later < layout.payload_size()
  claim layout.home_of(bit) < layout.home_of(later)

  slot_is_found(layout, layout.number_size + bit % layout.share())
  slot = layout.number_size + bit % layout.share()
  other = layout.number_size + later % layout.share()
  unfold layout.home_of(bit)
  unfold layout.home_of(later)
  prove bit / layout.share() <= later / layout.share()
  if bit / layout.share() == later / layout.share() {
    prove slot < other
    prove slot / (layout.row_size - 1) <= other / (layout.row_size - 1)
  }
}
