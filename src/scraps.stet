// Finds the places where a scrap could go. A scrap is a piece that's shorter than a block.

part proofs/scraps

import ./bits { Bits }
import ./board { Board }
import ./fences { first_row, open_columns }
import ./layout { Layout }
import ./locate { NumberClue, place_shows_marks, read_number }
import ./places { Places, Trial }
import ./rules { Cell, is_place, keeps, marks_alone }
import ./seeds { SeedIndex }
import ./slide { find_places_by_sliding, has_run_of_ones }

// Roughly how many times faster a slide reads bits than a try that looks for a rare seed.
const sliding_speedup = 16

const few_fences = 16

// `marks` is a board with no pieces on it, so it has nothing that's worth an index.
internal fn find_places_by_marks(layout: Layout, marks: Board, scrap: Bits) -> Places {
  proved require keeps(marks_alone(layout), marks.cells())
  claim result.are_exact(marks.cells(), scrap)

  var no_index: SeedIndex? = none
  find_places(layout, marks, scrap, edit no_index)
}

// Returns the starts at which the scrap agrees with all that the board knows. An index only makes
// the search faster.
internal fn find_places(
  layout: Layout,
  board: Board,
  scrap: Bits,
  edit index: SeedIndex?,
) -> Places {
  proved require keeps(marks_alone(layout), board.cells()), is_usable(index, layout, board.cells())
  claim result.are_exact(board.cells(), scrap)
  claim is_usable(index, layout, board.cells())

  if is_quicker_to_slide(layout, scrap) { return find_places_by_sliding(board, scrap) }

  var places = Places.nowhere
  for column in 0..layout.row_size {
    first = first_row(layout, scrap, column) * layout.row_size + column
    for offset in first..layout.block_size by layout.row_size {
      seam = layout.block_size - offset
      if not (suits_block(layout, scrap, seam) and suits_block(layout, scrap, -offset)) { continue }

      try_likely_blocks(Trial { layout, board, scrap, offset }, edit index, edit places)
      if places is :several(_, _) { return places }
    }
  }

  places
}

internal spec fn is_usable(index: SeedIndex?, layout: Layout, cells: [Cell]) -> Bool {
  if index is some(seeds) { seeds.is_true_of(layout, cells) } else { true }
}

// Sliding reads the whole stream once. Otherwise there's a try at each offset that the fences
// leave, and each try may read all of the scrap's longest run of ones.
fn is_quicker_to_slide(layout: Layout, scrap: Bits) -> Bool {
  if not has_run_of_ones(scrap, 64) { return false }
  columns = open_columns(layout, scrap, layout.row_size)
  if columns == 0 { return false }
  long_run = max(layout.stream_size() / layout.row_size / columns / sliding_speedup, 64)
  scrap.size >= long_run and has_run_of_ones(scrap, long_run)
}

// Whether the scrap has the right marker and first fences for a block that begins at `block_start`.
// That counts from the scrap's first bit, so it can be negative.
fn suits_block(layout: Layout, scrap: Bits, block_start: Int) -> Bool {
  proved require block_start.abs() <= layout.block_size
  claim if has_frame(layout, scrap, block_start) { result }

  // Starting from the fence that closes the marker rules out a long run of zeros at once.
  marker_end = block_start + layout.row_size
  for at in reverse max(block_start, 0)..min(marker_end + 1, scrap.size) {
    if scrap.bit(at) != (at == marker_end) { return false }
  }

  // A cargo can have ones on the fences of most offsets, so reading them all would be slow. The
  // rest of the first block's are left to `first_row`, and the second block's marker says enough.
  first_fence = block_start + max(-block_start, 1).round_up(layout.row_size)
  end = min(block_start + layout.block_size, first_fence + few_fences * layout.row_size)
  for at in first_fence..min(end, scrap.size) by layout.row_size {
    invariant (at - block_start) % layout.row_size == 0
      and at >= block_start + layout.row_size
      and at >= 0

    if not scrap.bit(at) { return false }
  }

  true
}

// Tries each block where the scrap might fit. It goes by the scrap's part of a block number or by
// the index, whichever leaves fewer to try.
fn try_likely_blocks(trial: Trial, edit index: SeedIndex?, edit places: Places) {
  proved require trial.is_valid(), keeps(marks_alone(trial.layout), trial.board.cells())
  proved require is_usable(index, trial.layout, trial.board.cells()),
    places.are_real(trial.board.cells(), trial.scrap)
  claim is_usable(index, trial.layout, trial.board.cells()) and places.extend(old places, trial)
  claim every block in 0..trial.layout.block_count { places.account_for(trial, block) }

  layout = trial.layout
  clue = read_number(layout, trial.scrap, layout.block_size - trial.offset)
  numbered_count = layout.block_count >> clue.mask.count_ones()
  if edit index is some(seeds) {
    if seeds.shortlist(trial, numbered_count) is some(shortlist) {
      seeds.try_blocks(trial, shortlist, edit places)
      return
    }
  }

  prove every block in 0..layout.block_count - 1 {
    if trial.fits(block) { block & clue.mask == clue.value }
  } by {
    place_shows_marks(layout, trial.board.cells(), trial.scrap, block, trial.offset)
  }

  try_numbered_blocks(trial, clue, edit places)
}

// Tries each block whose number suits the clue. The last block is always tried, since a clue can be
// wrong about that one.
fn try_numbered_blocks(trial: Trial, clue: NumberClue, edit places: Places) {
  proved require trial.is_valid(),
    clue.is_valid(),
    places.are_real(trial.board.cells(), trial.scrap)
  proved require every block in 0..trial.layout.block_count - 1 {
    if trial.fits(block) { block & clue.mask == clue.value }
  }

  claim places.extend(old places, trial)
  claim every block in 0..trial.layout.block_count { places.account_for(trial, block) }

  last_block = trial.layout.block_count - 1
  var block = clue.value
  while block < last_block {
    invariant block >= 0 and block & clue.mask == clue.value and places.extend(old places, trial)
    invariant every done in 0..min(block, last_block) { places.account_for(trial, done) }

    proof counting_skips_nothing(block, clue.mask, clue.value)
    if places.try_block(trial, block) { return }

    // With the known bits set, adding one carries across them, and counts in just the other bits.
    block = (((block | clue.mask) + 1) & ~clue.mask) | clue.value
  }

  _ = places.try_block(trial, last_block)
}
