// Collects the places where a piece could go.

import ../bits { Bits }
import ../board { Board }
import ../layout { Layout }
import ../rules { Cell, is_place }

// A search stops at the second place that it finds.
pub type Places = nowhere | only(Int) | several(Int, Int)

// These are real places, and unless there are several, the piece has no other.
pub spec fn Places.are_exact(self, cells: [Cell], piece: Bits) -> Bool {
  @are_real(cells, piece) and every start in 0..cells.size {
    if is_place(cells, piece, start) { @cover(start) }
  }
}

internal spec fn Places.are_real(self, cells: [Cell], piece: Bits) -> Bool {
  match self {
    :nowhere => true
    :only(start) => is_place(cells, piece, start)
    :several(first, second) =>
      first != second and is_place(cells, piece, first) and is_place(cells, piece, second)
  }
}

pub spec fn Places.are_two_starts(self, stream_size: Int) -> Bool {
  self is :several(first, second)
    and first != second
    and 0 <= first < stream_size
    and 0 <= second < stream_size
}

// Finding a place at `start` would change nothing.
internal spec fn Places.cover(self, start: Int) -> Bool {
  match self {
    :nowhere => false
    :only(first) => first == start
    :several(_, _) => true
  }
}

// A scrap, and how far into a block it's taken to start. Which block is still to be found.
internal data Trial { layout: read Layout, board: read Board, scrap: read Bits, offset: Int }

internal spec fn Trial.is_valid(self) -> Bool {
  @board.cells().size == @layout.stream_size() and 0 <= @offset < @layout.block_size
}

internal spec fn Trial.fits(self, block: Int) -> Bool {
  is_place(@board.cells(), @scrap, block * @layout.block_size + @offset)
}

internal spec fn Places.keep(self, earlier: Places) -> Bool {
  match earlier {
    :nowhere => true
    :only(start) => @cover(start)
    :several(_, _) => self is :several(_, _)
  }
}

// A step of a search has kept what was found `earlier`, and added nothing false.
internal spec fn Places.extend(self, earlier: Places, trial: Trial) -> Bool {
  @keep(earlier) and @are_real(trial.board.cells(), trial.scrap)
}

internal spec fn Places.account_for(self, trial: Trial, block: Int) -> Bool {
  not trial.fits(block) or @cover(block * trial.layout.block_size + trial.offset)
}

// Adds the scrap's place in this block, if it fits there. Returns true if the search can stop.
internal inline fn Places.try_block(edit self, trial: Trial, block: Int) -> Bool {
  proved require trial.is_valid(), 0 <= block < trial.layout.block_count
  proved require @are_real(trial.board.cells(), trial.scrap)
  claim @extend(old self, trial) and @account_for(trial, block)
  claim result == (self is :several(_, _))

  @try_start(trial.board, trial.scrap, block * trial.layout.block_size + trial.offset)
}

// Adds `start` if the scrap fits there. Returns true if the search can stop.
internal inline fn Places.try_start(edit self, board: Board, scrap: Bits, start: Int) -> Bool {
  proved require 0 <= start < board.cells().size, @are_real(board.cells(), scrap)
  claim @keep(old self) and @are_real(board.cells(), scrap)
  claim if is_place(board.cells(), scrap, start) { @cover(start) }
  claim result == (self is :several(_, _))

  if board.fits(scrap, start) { @add(start) }

  self is :several(_, _)
}

// `start` has to be a place, which is up to the caller.
internal fn Places.add(edit self, start: Int) {
  match self {
    :nowhere => self = :only(start)
    :only(first) => if first != start { self = :several(first, start) }
    :several(_, _) => {}
  }
}
