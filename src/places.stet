// Collects the places where a piece could go.

import ./bits { Bits }
import ./board { Board }
import ./layout { Layout }

// A search stops at the second place that it finds.
internal type Places = nowhere | only(Int) | several(Int, Int)

// A scrap, and how far into a block it's taken to start. Which block is still to be found.
internal data Trial { layout: read Layout, board: read Board, scrap: read Bits, offset: Int }

// Adds the scrap's place in this block, if it fits there. Returns true if the search can stop.
internal inline fn Places.try_block(edit self, trial: Trial, block: Int) -> Bool {
  start = block * trial.layout.block_size + trial.offset
  if trial.board.fits(trial.scrap, start) {
    match self {
      :nowhere => self = :only(start)
      :only(first) => if first != start { self = :several(first, start) }
      :several(_, _) => {}
    }
  }

  self is :several(_, _)
}
