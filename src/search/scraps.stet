// Finds the places where a scrap could go. This is the way into the search, and a map of it.
//
// A piece that's shorter than a block may not show where it was cut. So `settle` asks where it
// would agree with all that the board knows: nowhere, in just one place, or in several. It asks
// `find_places_by_marks` before any piece is laid, and `find_places` in each later round.
//
// `find_places` has four ways to answer, and takes the first that doesn't give up. Each is proved
// to be exact, so the choice only changes how long it takes.
//
// 1. While the index has credit, try each start that the marks allow. That's quickest for a few
//    scraps, or for those that soon turn out to fit in two gaps. Each try costs credit, and each
//    scrap that's answered earns a little back. Once it runs out, this way isn't taken again.
// 2. Look the scrap up in the index. This gives up after about as much work as the next way takes.
// 3. If the scrap is mostly ones, which look like fences at every start, slide it along the stream.
// 4. Otherwise try each start that the marks allow after all, with no limit.
//
// The other files, from the top down:
//
//   places   The answer, which every way collects.
//   fences   Which offsets in a block the scrap's own bits allow. All but the slide begin here.
//   slide    The third way.
//   index    The second way. It plans a lookup, and keeps a sieve for each size of step.
//   census   Picks the part of a long scrap to look it up by.
//   sieve    A tree of positions on the board, which grows where lookups are slow.
//   query    One lookup in that tree.
//   hunt     What's carried through all of one scrap's lookups: its places, and its patience.
//   leaf     The positions at one end of the tree, and how a scrap is tried at each.
//   fork     How a node of the tree divides its positions by what the board has near them.
//   choice   Which fork a leaf is given, when it's divided.
//   tuning   The figures that steer all of this, and the units that work is counted in.

part proofs/scraps

import ../bits { Bits }
import ../board { Board }
import ../layout { Layout }
import ../locate { NumberClue, place_shows_marks, read_number }
import ../rules { Cell, is_place, keeps, marks_alone }
import ./fences { Walk, places_could_start, suits_offset }
import ./index { ScrapIndex, full_credit }
import ./places { Places, Trial }
import ./slide { find_places_by_sliding, is_mostly_ones }
import ./tuning { Tries, scrap_bits_per_try, tries_per_lookup }

// Returns the starts at which the scrap agrees with all that the board knows.
pub fn find_places(layout: Layout, board: Board, scrap: Bits, edit index: ScrapIndex) -> Places {
  proved require keeps(marks_alone(layout), board.cells()), index.is_true_of(layout, board.cells())
  claim result.are_exact(board.cells(), scrap)
  claim index.is_true_of(layout, board.cells())

  if index.credit > 0 and try_offsets(layout, board, scrap, edit index.credit) is some(places) {
    index.credit = min(index.credit + tries_per_lookup, full_credit(layout))
    return places
  }

  if index.look_up(layout, board, scrap) is some(places) { return places }
  if is_mostly_ones(scrap) { return find_places_by_sliding(board, scrap) }
  find_places_by_marks(layout, board, scrap)
}

// The same, with only the marks to narrow the search. That's all that a board with no pieces has.
pub fn find_places_by_marks(layout: Layout, board: Board, scrap: Bits) -> Places {
  proved require keeps(marks_alone(layout), board.cells())
  claim result.are_exact(board.cells(), scrap)

  var no_limit: Tries = 1 << 60
  try_offsets(layout, board, scrap, edit no_limit) else find_places_by_sliding(board, scrap)
}

// Tries each start that the marks allow. Returns none if that takes more tries than `credit`.
fn try_offsets(layout: Layout, board: Board, scrap: Bits, edit credit: Tries) -> Places? {
  spec cells = board.cells()
  proved require keeps(marks_alone(layout), cells), credit >= 0
  claim if result is some(places) { places.are_exact(cells, scrap) }

  proof places_could_start(layout, cells, scrap)
  var places = Places.nowhere, walk = Walk(layout)
  while walk.next(layout, scrap) is some(offset) {
    decreases walk.steps_left(layout)
    invariant every start in 0..cells.size {
      if walk.has_passed(layout, start % layout.block_size) and is_place(cells, scrap, start) {
        places.cover(start)
      }
    }

    if not suits_offset(layout, scrap, offset) { continue }

    tries = try_blocks(Trial { layout, board, scrap, offset }, edit places)
    credit -= tries + tries * min(scrap.size, layout.block_size) / scrap_bits_per_try
    if places is :several(_, _) { return places }
    if credit < 0 { return none }
  }

  places
}

// Adds the scrap's places at the trial's offset, and returns how many blocks it tried.
fn try_blocks(trial: Trial, edit places: Places) -> Int {
  spec cells = trial.board.cells()
  proved require trial.is_valid(), keeps(marks_alone(trial.layout), cells)
  proved require places.are_real(cells, trial.scrap)
  claim 0 <= result <= trial.layout.block_count and places.extend(old places, trial)
  claim every start in 0..cells.size {
    if start % trial.layout.block_size == trial.offset and is_place(cells, trial.scrap, start) {
      places.cover(start)
    }
  } by {
    prove places.account_for(trial, start / trial.layout.block_size)
  }

  layout = trial.layout
  clue = read_number(layout, trial.scrap, layout.block_size - trial.offset)
  prove every block in 0..layout.block_count - 1 {
    if trial.fits(block) { block & clue.mask == clue.value }
  } by {
    place_shows_marks(layout, cells, trial.scrap, block, trial.offset)
  }

  try_numbered_blocks(trial, clue, edit places)
}

// Tries each block whose number suits the clue. The last block is always tried, since a clue can be
// wrong about that one.
fn try_numbered_blocks(trial: Trial, clue: NumberClue, edit places: Places) -> Int {
  proved require trial.is_valid(),
    clue.is_valid(),
    places.are_real(trial.board.cells(), trial.scrap)
  proved require every block in 0..trial.layout.block_count - 1 {
    if trial.fits(block) { block & clue.mask == clue.value }
  }

  claim 0 <= result <= trial.layout.block_count and places.extend(old places, trial)
  claim every block in 0..trial.layout.block_count { places.account_for(trial, block) }

  last_block = trial.layout.block_count - 1
  var block = clue.value, tries = 1
  while block < last_block {
    invariant block >= 0 and block & clue.mask == clue.value and places.extend(old places, trial)
    invariant every done in 0..min(block, last_block) { places.account_for(trial, done) }

    proof counting_skips_nothing(block, clue.mask, clue.value)
    if places.try_block(trial, block) { return tries }
    tries += 1

    // With the known bits set, adding one carries across them, and counts in just the other bits.
    block = (((block | clue.mask) + 1) & ~clue.mask) | clue.value
  }

  _ = places.try_block(trial, last_block)
  tries
}
