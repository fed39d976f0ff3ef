// Why a search's shortcuts pass over no place where a scrap fits.

part of scraps

// As far as it goes, the scrap has the marker and fences of a block that begins at `block_start`.
spec fn has_frame(layout: Layout, scrap: Bits, block_start: Int) -> Bool {
  every at in max(block_start, 0)..min(block_start + layout.block_size, scrap.size) {
    layout.is_slot(at - block_start) or scrap.is_one(at) == (at - block_start >= layout.row_size)
  }
}

proof fn place_suits_blocks(layout: Layout, board: Board, scrap: Bits, offset: Int) {
  require keeps(marks_alone(layout), board.cells()), 0 <= offset < layout.block_size

  claim every start in 0..layout.stream_size() {
    if start % layout.block_size == offset and is_place(board.cells(), scrap, start) {
      has_frame(layout, scrap, layout.block_size - offset) and has_frame(layout, scrap, -offset)
    }
  } by {
    block = start / layout.block_size
    place_shows_marks(layout, board.cells(), scrap, block, offset)
  }
}

proof fn counting_skips_nothing(block: Int, mask: Int, value: Int) {
  spec next = (((block | mask) + 1) & ~mask) | value

  require 0 <= block < 1 << 56, 0 <= mask < 1 << 56, 0 <= value <= mask, block & mask == value

  claim next > block and next & mask == value by bits
  claim every other in block + 1..next { other & mask != value }
}
