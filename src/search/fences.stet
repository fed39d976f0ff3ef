// Where a scrap's own bits allow its fences to be.
//
// Fences come a row apart, so all the offsets in one column of a block put them on the same bits of
// the scrap. Those bits are read just once, however many rows there are.

part proofs/fences

import ../bits { Bits, first_one, leading_ones }
import ../layout { Layout }
import ../locate { place_shows_marks }
import ../rules { Cell, is_place, keeps, marks_alone }
import ./tuning { fences_to_read }

// For a scrap that starts in this column, the first zero after its first bit that would fall on a
// fence if its block went on for ever. That's past the scrap's end if there's none.
fn first_zero(layout: Layout, scrap: Bits, column: Int) -> Int {
  proved require 0 <= column < layout.row_size
  claim result > 0 and (column + result) % layout.row_size == 0 and not scrap.is_one(result)
  claim has_fences(layout, scrap, column, result)

  var at = layout.row_size - column
  while at < scrap.size and scrap.bit(at) { at += layout.row_size }

  at
}

// The first offset in this column at which the scrap could start, if any. If it would have a zero
// on a fence, its block has to end before that, and the zero has to be in the next block's marker.
fn first_offset(layout: Layout, scrap: Bits, column: Int) -> Int? {
  proved require 0 <= column < layout.row_size
  claim if result is some(offset) { offset >= 0 and offset % layout.row_size == column }
  claim every offset in 0..(result else layout.block_size) {
    if offset % layout.row_size == column { not could_start(layout, scrap, offset) }
  }

  zero = first_zero(layout, scrap, column)
  if zero >= scrap.size { return column }

  word = scrap.word_at(zero)
  end = zero + word.leading_zeros()
  if word != 0 and not suits_marker(scrap, end - layout.row_size, end) {
    proof first_one(word)
    prove every offset in 0..layout.block_size {
      if offset % layout.row_size == column { not could_start(layout, scrap, offset) }
    } by {
      if offset % layout.row_size == column and could_start(layout, scrap, offset) {
        zero_is_in_marker(layout, scrap, offset, zero, end)
      }
    }

    return none
  }

  rows = max(layout.block_size - column - zero, 0).ceil_div(layout.row_size)
  prove every offset in 0..rows * layout.row_size + column {
    if offset % layout.row_size == column { not could_start(layout, scrap, offset) }
  }

  rows * layout.row_size + column
}

// Goes through the offsets in a block that `first_offset` leaves a scrap, down each column in turn.
// Column 0 comes last, since a short scrap that begins with a zero fails in every row of it.
internal type Walk { internal readonly column: Int, next_offset: Int }

internal fn Walk.new(layout: Layout) -> Walk {
  claim result.is_valid(layout)
  claim every offset in 0..layout.block_size { not result.has_passed(layout, offset) }

  Walk { column: layout.row_size, next_offset: layout.block_size }
}

// Returns the next offset, which is in `column`. Whether it suits the scrap is still to be asked.
internal inline fn Walk.next(edit self, layout: Layout, scrap: Bits) -> Int? {
  proved require @is_valid(layout)
  claim @is_valid(layout)
  claim if result is some(offset) {
    0 <= offset < layout.block_size and offset % layout.row_size == @column
  }

  claim result is none or 0 <= @steps_left(layout) < (old self).steps_left(layout)
  claim every other in 0..layout.block_size {
    if could_start(layout, scrap, other) and (result is none or @has_passed(layout, other)) {
      (old self).has_passed(layout, other) or result == other
    }
  }

  while @next_offset >= layout.block_size {
    invariant @is_valid(layout) and @steps_left(layout) <= (old self).steps_left(layout)
    invariant every other in 0..layout.block_size {
      if could_start(layout, scrap, other) and @has_passed(layout, other) {
        (old self).has_passed(layout, other)
      }
    }

    if @column == 0 { return none }
    @column -= 1
    @next_offset = first_offset(layout, scrap, @column) else layout.block_size
  }

  offset = @next_offset
  @next_offset += layout.row_size
  offset
}

internal fn Walk.skip_rest_of_column(edit self, layout: Layout) { @next_offset = layout.block_size }

// The column that a scrap with no marker is likely to start in, if its rows fit in a word.
internal fn guess_column(layout: Layout, scrap: Bits) -> Size? {
  var fences = leading_ones(layout.row_size)
  for at in 1..scrap.size - layout.row_size by layout.row_size { fences &= scrap.word_at(at) }

  if fences == 0 or layout.row_size > 64 { return none }
  Size.of(layout.row_size - 1 - fences.leading_zeros())
}

// How many columns have no zero on a fence. This stops counting at `limit`.
internal fn open_columns(layout: Layout, scrap: Bits, limit: Int) -> Int {
  var count = 0
  for column in 0..layout.row_size {
    if count >= limit { break }
    if first_zero(layout, scrap, column) >= scrap.size { count += 1 }
  }

  count
}

// Whether the scrap could start `offset` bits into a block, as far as a quick look can tell.
internal fn suits_offset(layout: Layout, scrap: Bits, offset: Int) -> Bool {
  proved require 0 <= offset < layout.block_size
  claim if could_start(layout, scrap, offset) { result }

  suits_block(layout, scrap, layout.block_size - offset) and suits_block(layout, scrap, -offset)
}

// Whether the scrap has the right marker and first fences for a block that begins at `block_start`.
// That counts from the scrap's first bit, so it can be negative.
fn suits_block(layout: Layout, scrap: Bits, block_start: Int) -> Bool {
  proved require block_start.abs() <= layout.block_size
  claim if has_frame(layout, scrap, block_start) { result }

  if not suits_marker(scrap, block_start, block_start + layout.row_size) { return false }

  // A cargo can have ones on the fences of most offsets, so reading them all would be slow. The
  // rest of the first block's are left to `first_offset`, and the second block's marker says
  // enough.
  first_fence = block_start + max(-block_start, 1).round_up(layout.row_size)
  end = min(block_start + layout.block_size, first_fence + fences_to_read * layout.row_size)
  for at in first_fence..min(end, scrap.size) by layout.row_size {
    invariant (at - block_start) % layout.row_size == 0
      and at >= block_start + layout.row_size
      and at >= 0

    if not scrap.bit(at) { return false }
  }

  true
}

// Whether the scrap has zeros from `start` to `end`, and then a one, as far as it goes.
inline fn suits_marker(scrap: Bits, start: Int, end: Int) -> Bool {
  claim if has_marker(scrap, start, end) { result }

  (first, last) = (max(start, 0), min(end, scrap.size))
  if first >= last { return true }

  // One word rules out most scraps, and the closing fence rules out a long run of zeros.
  ones = scrap.word_at(first) & leading_ones(last - first)
  proof first_one(ones)
  ones == 0 and (last == scrap.size or scrap.bit(last)) and scrap.find_or_end(true, first) == last
}
