// Why a piece's marks show where it was cut, whatever the cargo holds.

part of locate

spec fn is_one_in_ring(layout: Layout, piece: Bits, at: Int) -> Bool {
  piece.is_one(if at < layout.block_size { at } else { at - layout.block_size })
}

spec fn has_zero_row(layout: Layout, piece: Bits, start: Int) -> Bool {
  every at in start..start + layout.row_size { not is_one_in_ring(layout, piece, at) }
}

spec fn has_marker(layout: Layout, piece: Bits, start: Int) -> Bool {
  has_zero_row(layout, piece, start) and is_one_in_ring(layout, piece, start + layout.row_size)
}

// The ring has a block's marker at `start`, and its fences after that. The slots may hold anything.
spec fn is_framed(layout: Layout, piece: Bits, start: Int) -> Bool {
  has_zero_row(layout, piece, start) and every offset in layout.row_size..layout.block_size {
    if offset % layout.row_size == 0 { is_one_in_ring(layout, piece, start + offset) }
  }
}

proof fn marker_is_not_imitated(layout: Layout, piece: Bits, start: Int, other: Int) {
  require 0 <= start < layout.block_size, 0 <= other < layout.block_size

  claim if is_framed(layout, piece, start) { has_marker(layout, piece, other) == (other == start) }

  if other == start or not is_framed(layout, piece, start) { return }
  offset = if other >= start { other - start } else { other - start + layout.block_size }
  fence = offset.round_up(layout.row_size)
  if fence < layout.block_size {
    // A fence interrupts the zeros.
    prove fence % layout.row_size == 0 and fence >= layout.row_size
    prove is_one_in_ring(layout, piece, start + fence)
    prove is_one_in_ring(layout, piece, other + fence - offset)
  } else {
    // The real marker has a zero where the imitation's closing one would be.
    prove not is_one_in_ring(layout, piece, start + offset + layout.row_size - layout.block_size)
  }
}

// The piece has the marker, fences and number that a stream has from `offset` in `block` on.
spec fn has_marks_of(layout: Layout, piece: Bits, block: Int, offset: Int) -> Bool {
  seam = layout.block_size - offset
  is_framed(layout, piece, if offset == 0 { 0 } else { seam })
    and is_numbered(layout, piece, seam, block)
}

// The ring has bits of `block`'s number before the seam, and of the next block's after it.
spec fn is_numbered(layout: Layout, piece: Bits, seam: Int, block: Int) -> Bool {
  piece.size >= layout.block_size and every slot in 0..layout.number_size {
    at = seam + layout.slot_offset(slot)
    number = if at < layout.block_size { next_block(layout, block) } else { block }
    is_one_in_ring(layout, piece, at) == has_bit(number, slot)
  }
}

internal spec fn next_block(layout: Layout, block: Int) -> Int {
  if block + 1 == layout.block_count { 0 } else { block + 1 }
}

spec fn low_bits(number: Int, count: Int) -> Int {
  claim if count >= 0 { 0 <= result < 1 << count }
  claim if number == 0 { result == 0 }

  if count <= 0 { return 0 }
  low_bits(number, count - 1) + if has_bit(number, count - 1) { 1 << (count - 1) } else { 0 }
}

spec fn counts_up(number: Int, count: Int) -> Bool {
  next = low_bits(number + 1, count)
  count >= 0 and low_bits(number, count) == if next == 0 { (1 << count) - 1 } else { next - 1 }
}

proof fn low_bits_are_remainder(number: Int, count: Int) {
  require number >= 0, 0 <= count <= 56

  claim low_bits(number, count) == number % (1 << count)

  if count > 0 { low_bits_are_remainder(number, count - 1) }
}

// As far as the piece goes in one block's length, it has the marks that a stream has from `offset`
// in `block` on.
internal spec fn shows_marks(layout: Layout, piece: Bits, block: Int, offset: Int) -> Bool {
  shows_block(layout, piece, block, -offset)
    and shows_block(layout, piece, next_block(layout, block), layout.block_size - offset)
}

// The same for one block, which begins at `block_start` in the piece.
internal spec fn shows_block(layout: Layout, piece: Bits, block: Int, block_start: Int) -> Bool {
  opaque
  every at in max(block_start, 0)..min(block_start + layout.block_size, piece.size) {
    if not layout.is_slot(at - block_start)
        or layout.slot_at(at - block_start) < layout.number_size {
      piece.is_one(at) == layout.mark_in(block, at - block_start)
    }
  }
}

internal proof fn place_shows_marks(
  layout: Layout,
  cells: [Cell],
  piece: Bits,
  block: Int,
  offset: Int,
) {
  spec start = block * layout.block_size + offset
  spec seam = layout.block_size - offset

  require 0 <= block < layout.block_count, 0 <= offset < layout.block_size
  require keeps(marks_alone(layout), cells), is_place(cells, piece, start)

  claim shows_marks(layout, piece, block, offset)
  claim shows_number(layout, piece, seam, block)

  place_shows_block(layout, cells, piece, start, block, -offset)

  place_shows_block(layout, cells, piece, start, next_block(layout, block), seam)
}

proof fn place_shows_block(
  layout: Layout,
  cells: [Cell],
  piece: Bits,
  start: Int,
  block: Int,
  block_start: Int,
) {
  require 0 <= block < layout.block_count
  require keeps(marks_alone(layout), cells), is_place(cells, piece, start)
  require every at in max(block_start, 0)..block_start + layout.block_size {
    around(cells.size, start + at) == block * layout.block_size + at - block_start
  }

  claim shows_block(layout, piece, block, block_start)

  prove every at in max(block_start, 0)..min(block_start + layout.block_size, piece.size) {
    if not layout.is_slot(at - block_start)
        or layout.slot_at(at - block_start) < layout.number_size {
      piece.is_one(at) == layout.mark_in(block, at - block_start)
    }
  } by {
    position_in_block(layout, block, at - block_start)
    position = around(cells.size, start + at)
    prove marks_alone(layout)[position].is_known()
    prove cells[position].allows(piece.is_one(at))
  }
}

// Wherever a piece of a block or more agrees with the marks, that's where it's located. So it has
// at most one such place, whatever it holds.
internal proof fn place_is_located(layout: Layout, cells: [Cell], piece: Bits, start: Int) {
  require keeps(marks_alone(layout), cells),
    is_place(cells, piece, start),
    piece.size >= layout.block_size

  claim locate(layout, piece) is some(found) and found == start

  block = start / layout.block_size
  offset = start % layout.block_size
  place_shows_marks(layout, cells, piece, block, offset)
  shown_marks_are_a_frame(layout, piece, block, offset)
  prove has_marks_of(layout, piece, block, offset)
}

proof fn shown_marks_are_a_frame(layout: Layout, piece: Bits, block: Int, offset: Int) {
  spec marker = if offset == 0 { 0 } else { layout.block_size - offset }

  require 0 <= offset < layout.block_size <= piece.size, shows_marks(layout, piece, block, offset)

  claim is_framed(layout, piece, marker)
}
