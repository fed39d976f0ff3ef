// Why each cargo bit has a position of its own, apart from the marks.

part of layout

internal proof fn splits(size: Int, whole: Int, rest: Int) {
  require whole >= 0, 0 <= rest < size
  claim (whole * size + rest) / size == whole and (whole * size + rest) % size == rest
}

// `slot_at` undoes `slot_offset`.
internal proof fn slot_is_found(layout: Layout, slot: Int) {
  spec offset = slot + slot / (layout.row_size - 1) + layout.row_size + 1

  require slot >= 0

  claim layout.is_slot(offset) and layout.slot_at(offset) == slot
  claim (offset < layout.block_size) == (slot < layout.number_size + layout.share())
}

// `slot_offset` undoes `slot_at`.
internal proof fn offset_is_found(layout: Layout, offset: Int) {
  spec slot = layout.slot_at(offset)

  require layout.is_slot(offset)

  claim slot >= 0 and slot + slot / (layout.row_size - 1) + layout.row_size + 1 == offset
}

// What a position holds, by its block and its offset.
internal proof fn position_in_block(layout: Layout, block: Int, offset: Int) {
  spec at = block * layout.block_size + offset
  spec bit = block * layout.share() + layout.slot_at(offset) - layout.number_size

  require 0 <= block < layout.block_count, 0 <= offset < layout.block_size

  claim 0 <= at < layout.stream_size()
  claim layout.mark_at(at) == layout.mark_in(block, offset) and layout.cargo_bit_at(at) == bit
  claim layout.holds_cargo(at)
    == (layout.is_slot(offset)
      and layout.slot_at(offset) >= layout.number_size
      and bit < layout.cargo_size())
}

pub proof fn cargo_bit_has_a_home(layout: Layout, bit: Int) {
  spec home = layout.home_of(bit)

  require 0 <= bit < layout.cargo_size()

  about layout.home_of(bit)

  claim layout.holds_cargo(home) and layout.cargo_bit_at(home) == bit

  slot = layout.number_size + bit % layout.share()
  slot_is_found(layout, slot)
}

pub proof fn cargo_position_is_a_home(layout: Layout, at: Int) {
  spec bit = layout.cargo_bit_at(at)

  require layout.holds_cargo(at)

  about layout.holds_cargo(at)

  claim 0 <= at < layout.stream_size() and not layout.mark_at(at)
  claim 0 <= bit < layout.cargo_size() and layout.home_of(bit) == at

  offset = at % layout.block_size
  offset_is_found(layout, offset)
  splits(layout.share(), at / layout.block_size, layout.slot_at(offset) - layout.number_size)
}

internal proof fn homes_are_in_order(layout: Layout, bit: Int, later: Int) {
  require 0 <= bit < later < layout.cargo_size()
  claim layout.home_of(bit) < layout.home_of(later)

  slot_is_found(layout, layout.number_size + bit % layout.share())
  prove bit / layout.share() <= later / layout.share()
}

proof fn homes_spread_out(layout: Layout, bit: Int, later: Int) {
  require 0 <= bit <= later < layout.cargo_size()
  claim layout.home_of(later) - layout.home_of(bit) >= later - bit

  if later == bit { return }
  homes_spread_out(layout, bit, later - 1)
  homes_are_in_order(layout, later - 1, later)
}

// The first bit of the cargo that's at `start` or later, or the cargo's size if there's none.
internal spec fn Layout.first_bit_from(self, start: Int) -> Int {
  opaque

  claim 0 <= result <= @cargo_size() and (result == @cargo_size() or @home_of(result) >= start)
  claim every bit in 0..result { @home_of(bit) < start }

  range_list(0, @cargo_size()).find_where(bit => @home_of(bit) >= start) else @cargo_size()
}

// A stretch of the stream holds a stretch of the cargo that's no longer.
internal proof fn stretch_holds_stretch(layout: Layout, start: Int, size: Int, bit: Int) {
  require 0 <= start < layout.stream_size(), 0 <= bit < layout.cargo_size()
  require is_in_stretch(layout.stream_size(), start, size, layout.home_of(bit))
  claim is_in_stretch(layout.cargo_size(), layout.first_bit_from(start), size, bit)

  first = layout.first_bit_from(start)
  homes_spread_out(layout, 0, bit)
  if first <= bit { homes_spread_out(layout, first, bit) }
  if first < layout.cargo_size() { homes_spread_out(layout, first, layout.cargo_size() - 1) }
}

proof fn longer_has_more_slots(size: Size, longer: Size) {
  require 8 <= size <= longer
  claim slot_count(size) <= slot_count(longer)
}

proof fn blocks_are_enough(cargo_size: Size, most_blocks: Size, share: Int) {
  require cargo_size > 0, most_blocks > 0, cargo_size.ceil_div(most_blocks) <= share <= 1 << 56
  claim share > 0 and 1 <= cargo_size.ceil_div(share) <= min(most_blocks, cargo_size)
  claim cargo_size.ceil_div(cargo_size.ceil_div(share)) <= share
}

proof fn cargo_has_room(cargo_size: Size, block_count: Size, share: Int) {
  require cargo_size > 0, block_count > 0, cargo_size.ceil_div(block_count) <= share
  claim share > 0 and cargo_size <= block_count * share
}
