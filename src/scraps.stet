// Finds the places where a scrap could go. A scrap is a piece that's shorter than a block.

import ./bits { Bits }
import ./board { Board }
import ./layout { Layout }
import ./locate { NumberClue, read_number }
import ./places { Places, Trial }
import ./seeds { SeedIndex }

// `marks` is a board with no pieces on it, so it has nothing that's worth an index.
internal fn find_places_by_marks(layout: Layout, marks: Board, scrap: Bits) -> Places {
  var no_index: SeedIndex? = none
  find_places(layout, marks, scrap, edit no_index)
}

// Returns the starts at which the scrap agrees with all that the board knows. An index only makes
// the search faster.
internal fn find_places(
  layout: Layout,
  board: Board,
  scrap: Bits,
  edit index: SeedIndex?,
) -> Places {
  var places = Places.nowhere
  for offset in 0..layout.block_size {
    seam = layout.block_size - offset
    if not (suits_block(layout, scrap, seam) and suits_block(layout, scrap, -offset)) { continue }

    try_likely_blocks(Trial { layout, board, scrap, offset }, edit index, edit places)
    if places is :several(_, _) { break }
  }

  places
}

// Whether the scrap has the right marker and fences for a block that begins at `block_start`. That
// counts from the scrap's first bit, so it can be negative.
fn suits_block(layout: Layout, scrap: Bits, block_start: Int) -> Bool {
  // Starting from the fence that closes the marker rules out a long run of zeros at once.
  marker_end = block_start + layout.row_size
  for at in reverse max(block_start, 0)..min(marker_end + 1, scrap.size) {
    if scrap.bit(at) != (at == marker_end) { return false }
  }

  first_fence = block_start + max(-block_start, 1).round_up(layout.row_size)
  for at in first_fence..min(block_start + layout.block_size, scrap.size) by layout.row_size {
    if not scrap.bit(at) { return false }
  }

  true
}

// Tries each block where the scrap might fit. It goes by the scrap's part of a block number or by
// the index, whichever leaves fewer to try.
fn try_likely_blocks(trial: Trial, edit index: SeedIndex?, edit places: Places) {
  layout = trial.layout
  clue = read_number(layout, trial.scrap, layout.block_size - trial.offset)
  numbered_count = layout.block_count >> clue.mask.count_ones()
  if edit index is some(seeds) {
    if seeds.shortlist(trial, numbered_count) is some(shortlist) {
      seeds.try_blocks(trial, shortlist, edit places)
      return
    }
  }

  try_numbered_blocks(trial, clue, edit places)
}

// Tries each block whose number suits the clue. The last block is always tried, since a clue can be
// wrong about that one.
fn try_numbered_blocks(trial: Trial, clue: NumberClue, edit places: Places) {
  last_block = trial.layout.block_count - 1
  var block = clue.value
  while block < last_block {
    if places.try_block(trial, block) { return }

    // With the known bits set, adding one carries across them, and counts in just the other bits.
    block = (((block | clue.mask) + 1) & ~clue.mask) | clue.value
  }

  _ = places.try_block(trial, last_block)
}
