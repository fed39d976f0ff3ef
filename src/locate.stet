// Reads from a piece's marks where it was cut.
//
// Any block's worth of the stream is the end of one block followed by the start of the next. Bent
// into a ring, those bits have every part of a block just once, including a whole marker.

part proofs/locate, proofs/clue

import ./bits { Bits, around, goes_round }
import ./layout { Layout, has_bit, position_in_block, slot_is_found }
import ./rules { Cell, is_place, keeps, marks_alone }

// Returns where the piece starts in the stream, provided that it's undamaged. This reads only a few
// of its marks, so the caller has to check the rest. Returns none if it has no marker.
internal fn locate(layout: Layout, piece: Bits) -> Int? {
  require piece.size >= layout.block_size

  claim never panics
  claim terminates
  claim if result is some(start) { 0 <= start < layout.stream_size() }
  claim every block in 0..layout.block_count {
    every offset in 0..layout.block_size {
      if has_marks_of(layout, piece, block, offset) {
        result is some(start) and start == block * layout.block_size + offset
      }
    }
  }

  // So the marker that's found is the real one.
  prove every start in 0..layout.block_size {
    every other in 0..layout.block_size {
      if is_framed(layout, piece, start) { has_marker(layout, piece, other) == (other == start) }
    }
  } by {
    marker_is_not_imitated(layout, piece, start, other)
  }

  marker = try find_marker(layout, piece)

  // Where the next block begins in the piece. If the piece begins with a marker, that's past the
  // end of the ring.
  seam = if marker == 0 { layout.block_size } else { marker }
  block = min(read_number(layout, piece, seam).value, layout.block_count - 1)
  (block + 1) * layout.block_size - seam
}

fn ring_bit(layout: Layout, piece: Bits, at: Int) -> Bool {
  claim result == is_one_in_ring(layout, piece, at)

  piece.bit(if at < layout.block_size { at } else { at - layout.block_size })
}

// Returns where the marker begins in the ring.
fn find_marker(layout: Layout, piece: Bits) -> Int? {
  require piece.size >= layout.block_size

  claim if result is some(at) {
    0 <= at < layout.block_size and has_marker(layout, piece, at)
  }

  claim if result is none {
    every at in 0..layout.block_size { not has_marker(layout, piece, at) }
  }

  // The block before the marker may end with zeros too, so the marker is the end of the run.
  var marker = try find_zero_row(layout, piece)
  while marker < layout.block_size {
    if ring_bit(layout, piece, marker + layout.row_size) { return marker }
    marker += 1
  }

  none
}

// Returns the first place in the ring that has a row's worth of zeros.
fn find_zero_row(layout: Layout, piece: Bits) -> Int? {
  require piece.size >= layout.block_size

  claim if result is some(at) {
    0 <= at < layout.block_size and has_zero_row(layout, piece, at)
  }

  claim every at in 0..(result else layout.block_size) { not has_zero_row(layout, piece, at) }

  var start = 0
  while start < layout.block_size {
    // Reading backward, the first one that's met rules out nearly a row of starts.
    var zeros_from = start + layout.row_size
    while zeros_from > start and not ring_bit(layout, piece, zeros_from - 1) { zeros_from -= 1 }

    if zeros_from == start { return start }
    start = zeros_from
  }

  none
}

// What a piece shows of the number of the block that it starts in: the bits in `mask` are as in
// `value`. For a piece that runs from the last block round to block 0, `value` can be too high,
// since it's found by counting back from 0.
internal data NumberClue { mask: Int, value: Int }

internal spec fn NumberClue.is_valid(self) -> Bool {
  0 <= @value <= @mask < 1 << 56 and @value & @mask == @value
}

// Whatever the piece has of two numbers is right: of `block`'s before the seam, and of the next
// block's after it.
internal spec fn shows_number(layout: Layout, piece: Bits, seam: Int, block: Int) -> Bool {
  every slot in 0..layout.number_size {
    at = seam + layout.slot_offset(slot)
    if at < layout.block_size {
      at >= piece.size or piece.is_one(at) == has_bit(next_block(layout, block), slot)
    } else {
      at - layout.block_size >= piece.size
        or piece.is_one(at - layout.block_size) == has_bit(block, slot)
    }
  }
}

// Reads the clue, given that the next block begins `seam` bits into the piece.
//
// A cut can fall inside a number. The ring then has that number's high bits, and the low bits of
// the next one. Those are enough, since the low bits count up by one whatever the high bits do.
internal fn read_number(layout: Layout, piece: Bits, seam: Int) -> NumberClue {
  require 0 < seam <= layout.block_size

  claim every block in 0..layout.block_count {
    if is_numbered(layout, piece, seam, block) {
      min(result.value, layout.block_count - 1) == block
    }
  }

  // A scrap's clue never rules out its real block, unless that's the last.
  claim result.is_valid()
  claim every block in 0..layout.block_count - 1 {
    if shows_number(layout, piece, seam, block) { block & result.mask == result.value }
  }

  var mask = 0, high = 0, next_low = 0, low_size = 0
  for slot in 0..layout.number_size {
    invariant 0 <= low_size <= slot
    invariant 0 <= high and 0 <= next_low and high + next_low <= mask < 1 << slot
    invariant low_size == slot
      or seam + layout.slot_offset(slot) >= min(layout.block_size, piece.size)
    invariant every block in 0..layout.block_count - 1 {
      if shows_number(layout, piece, seam, block) {
        is_partial_clue_of(block, mask, high, next_low, low_size)
      }
    }

    invariant every block in 0..layout.block_count {
      if is_numbered(layout, piece, seam, block) {
        next_low == low_bits(next_block(layout, block), low_size)
          and high == low_bits(block, slot) - low_bits(block, low_size)
      }
    }

    prove layout.slot_offset(slot) <= layout.slot_offset(slot + 1)
    at = seam + layout.slot_offset(slot)
    is_of_next_block = at < layout.block_size
    in_piece = if is_of_next_block { at } else { at - layout.block_size }
    proof slot_is_added(slot, mask, high, next_low, low_size)
    if in_piece >= piece.size { continue }

    prove every block in 0..layout.block_count - 1 {
      if shows_number(layout, piece, seam, block) {
        piece.is_one(in_piece) == has_bit(if is_of_next_block { block + 1 } else { block }, slot)
      }
    }

    mask += 1 << slot
    value = if piece.bit(in_piece) { 1 << slot } else { 0 }
    if is_of_next_block {
      next_low += value
      low_size += 1
    } else {
      high += value
    }
  }

  prove every block in 0..layout.block_count {
    low_bits(block, layout.number_size) == block and counts_up(block, low_size)
  } by {
    low_bits_are_remainder(block, layout.number_size)
  }

  proof clue_is_finished(layout.number_size, mask, high, next_low, low_size)
  low = if next_low == 0 { (1 << low_size) - 1 } else { next_low - 1 }
  NumberClue { mask, value: high + low }
}
