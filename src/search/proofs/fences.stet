// Why going through the offsets a column at a time passes over none where a scrap fits.

part of fences

// As far as it goes, the scrap has the marker and fences of a block that begins at `block_start`.
spec fn has_frame(layout: Layout, scrap: Bits, block_start: Int) -> Bool {
  every at in max(block_start, 0)..min(block_start + layout.block_size, scrap.size) {
    layout.is_slot(at - block_start) or scrap.is_one(at) == (at - block_start >= layout.row_size)
  }
}

spec fn has_marker(scrap: Bits, start: Int, end: Int) -> Bool {
  every at in max(start, 0)..min(end + 1, scrap.size) { scrap.is_one(at) == (at == end) }
}

// Starting `offset` bits into a block, the scrap would have that block's frame and the next one's.
internal spec fn could_start(layout: Layout, scrap: Bits, offset: Int) -> Bool {
  opaque

  claim if result { 0 <= offset < layout.block_size }

  0 <= offset < layout.block_size
    and has_frame(layout, scrap, layout.block_size - offset)
    and has_frame(layout, scrap, -offset)
}

internal proof fn places_could_start(layout: Layout, cells: [Cell], scrap: Bits) {
  require keeps(marks_alone(layout), cells)

  claim every start in 0..cells.size {
    if is_place(cells, scrap, start) { could_start(layout, scrap, start % layout.block_size) }
  } by {
    if is_place(cells, scrap, start) {
      place_shows_marks(layout, cells, scrap, start / layout.block_size, start % layout.block_size)
    }
  }
}

proof fn zero_is_on_fence(layout: Layout, scrap: Bits, offset: Int, zero: Int) {
  require offset >= 0, 0 < zero < scrap.size, not scrap.is_one(zero)
  require (offset % layout.row_size + zero) % layout.row_size == 0,
    offset + zero < layout.block_size

  claim not could_start(layout, scrap, offset)
}

// Starting in this column, the scrap has a one on each fence after its first bit and before `end`.
spec fn has_fences(layout: Layout, scrap: Bits, column: Int, end: Int) -> Bool {
  every at in 1..end {
    if (column + at) % layout.row_size == 0 { scrap.is_one(at) }
  }
}

// A marker is a whole row, so it can't end before the first zero that's in line with the fences.
proof fn zero_is_in_marker(layout: Layout, scrap: Bits, offset: Int, zero: Int, end: Int) {
  spec column = offset % layout.row_size
  spec seam = layout.block_size - offset

  require could_start(layout, scrap, offset), 0 < zero <= end, scrap.is_one(end)
  require (column + zero) % layout.row_size == 0, has_fences(layout, scrap, column, zero)
  require not scrap.is_one(zero), every at in zero..end { not scrap.is_one(at) }

  claim has_marker(scrap, end - layout.row_size, end)

  if zero < seam { zero_is_on_fence(layout, scrap, offset, zero) }
  in_line = (column + seam).round_up(layout.row_size) - column
  prove seam <= in_line < seam + layout.row_size and (column + in_line) % layout.row_size == 0
  prove not scrap.is_one(in_line)
}

internal spec fn Walk.is_valid(self, layout: Layout) -> Bool {
  0 <= @column <= layout.row_size
    and @next_offset >= 0
    and (@next_offset >= layout.block_size or @next_offset % layout.row_size == @column)
}

internal spec fn Walk.has_passed(self, layout: Layout, offset: Int) -> Bool {
  column = offset % layout.row_size
  column > @column or (column == @column and offset < @next_offset)
}

// At least as many as the walk has still to take, which shows that it ends.
internal spec fn Walk.steps_left(self, layout: Layout) -> Int {
  @column * layout.block_size + max(layout.block_size - @next_offset, 0)
}
