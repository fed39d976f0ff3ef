// An index of the board, which narrows down the blocks where a scrap could be.
//
// When few gaps are left, showing that a scrap has only one place means ruling out the whole
// stream. Doing that block by block for every scrap would take quadratic time. So 32 bits of the
// scrap, its seed, are looked up among what all the blocks have at that offset, which is a column.

part proofs/seeds

import ./bits { around, first_one, is_set, leading_ones }
import ./board { Board, Window, window_allows_place }
import ./layout { Layout }
import ./places { Places, Trial }
import ./rules { Cell, keeps }

const column_spacing = 16

// It's quicker to try this many blocks than to look for fewer.
const few_blocks = 8

// Columns are built as they're needed, and never updated. That's sound only while no known bit of
// the board becomes disputed, since a block that's left out for that bit would be possible again.
internal type SeedIndex { columns: Map<Int, Column> = Map() }

// `known` is sorted by seed. `open` has the blocks that were missing some bit of theirs, which have
// to be tried one by one. Each keeps a copy of its window, so that doing so reads memory in order.
data Column { known: List<KnownEntry> = [], open: List<OpenEntry> = [] }
data KnownEntry { seed: u32, block: Int }
data OpenEntry { window: Window, block: Int }

// Up to 64 bits of a scrap, which begin with its seed. `mask` leaves out what's past its end.
data Probe { word: u64, mask: u64 }

fn seed_of(word: u64) -> u32 { u32(word >> 32) }

// The blocks that a probe leaves possible in the column at `offset`. They're `known[first..end]`
// and some of `open`, which makes at most `size`.
internal type Shortlist { offset: Int, probe: Probe, first: Int, end: Int, size: Int }

// Each column has every block, under bits that the cells still have.
internal spec fn SeedIndex.is_true_of(self, layout: Layout, cells: [Cell]) -> Bool {
  every offset, column in @columns { column.is_true_of(layout, cells, offset) }
}

internal spec fn SeedIndex.lists_every_fit(self, trial: Trial, shortlist: Shortlist) -> Bool {
  @columns.get(shortlist.offset) is some(column) and column.lists_every_fit(trial, shortlist)
}

internal fn SeedIndex.new() -> SeedIndex { SeedIndex {} }

// Returns a list that has every block where the scrap fits, if it can find one with
// fewer than `limit` blocks.
internal fn SeedIndex.shortlist(edit self, trial: Trial, limit: Int) -> Shortlist? {
  proved require trial.is_valid(), @is_true_of(trial.layout, trial.board.cells())
  claim @is_true_of(trial.layout, trial.board.cells())
  claim if result is some(shortlist) { @lists_every_fit(trial, shortlist) }

  if limit <= few_blocks { return none }

  Trial { layout, board, scrap, offset } = trial

  // In a repetitive message the first seed may be a common one, so this looks on for a rare one.
  var best: Shortlist? = none
  for seed_offset in offset.round_up(column_spacing)..offset + scrap.size by column_spacing {
    invariant seed_offset >= offset and @is_true_of(layout, board.cells())
    invariant if best is some(shortlist) { @lists_every_fit(trial, shortlist) }

    column = @columns.get_or_insert_by(seed_offset, () => Column(layout, board, seed_offset))
    at = seed_offset - offset
    probe = Probe { word: scrap.word_at(at), mask: leading_ones(scrap.size - at) }
    (first, end) = column.matches(probe)
    size = end - first + column.open.size
    proof probe_hides_nothing(column, trial, Shortlist {
      offset: seed_offset,
      probe,
      first,
      end,
      size,
    })

    if size < (best?.size else limit) {
      best = Shortlist { offset: seed_offset, probe, first, end, size }
    }

    if end - first <= few_blocks { break }
  }

  best
}

internal fn SeedIndex.try_blocks(self, trial: Trial, shortlist: Shortlist, edit places: Places) {
  proved require trial.is_valid(), @is_true_of(trial.layout, trial.board.cells())
  proved require @lists_every_fit(trial, shortlist),
    places.are_real(trial.board.cells(), trial.scrap)
  claim places.extend(old places, trial)
  claim every block in 0..trial.layout.block_count { places.account_for(trial, block) }

  column = @columns[shortlist.offset]
  Probe { word, mask } = shortlist.probe
  for i in shortlist.first..shortlist.end {
    invariant places.extend(old places, trial)
    invariant every done in shortlist.first..i {
      places.account_for(trial, column.known[done].block)
    }

    if places.try_block(trial, column.known[i].block) { return }
  }

  for at, entry in column.open {
    invariant places.extend(old places, trial)
    invariant every done in shortlist.first..shortlist.end {
      places.account_for(trial, column.known[done].block)
    }

    invariant every done in 0..at {
      if column.open[done].window.allows(word, mask) {
        places.account_for(trial, column.open[done].block)
      }
    }

    if entry.window.allows(word, mask) and places.try_block(trial, entry.block) { return }
  }
}

fn Column.new(layout: Layout, board: Board, offset: Int) -> Column {
  proved require board.cells().size == layout.stream_size(), 0 <= offset <= 1 << 58
  claim result.is_true_of(layout, board.cells(), offset)

  var column = Column {}
  for block in 0..layout.block_count {
    invariant column.has_true_entries(layout, board.cells(), offset)
    invariant every done in 0..block { column.has_block(done) }

    window = board.window_at((block * layout.block_size + offset) % layout.stream_size())
    prove window.is_true_of(board.cells(), column_start(layout, block, offset))
    if seed_of(window.known) == u32.max_value() {
      proof seed_is_true(window, board.cells(), column_start(layout, block, offset))
      column.known.push(KnownEntry { seed: seed_of(window.ones), block })
    } else {
      column.open.push(OpenEntry { window, block })
    }
  }

  column.known.sort_by_int(entry => entry.seed)
  column
}

// Returns the range of `known` that agrees with the probe. If that's too short for a whole seed,
// it's every seed that begins with the probe.
fn Column.matches(self, probe: Probe) -> (Int, Int) {
  proved require @is_sorted()
  claim 0 <= result.0 and result.1 <= @known.size
  claim every i, entry in @known {
    if probe.matches(entry.seed) { result.0 <= i < result.1 }
  }

  first = @known.partition_point(entry => entry.seed < seed_of(probe.word))
  (first, @known.partition_point(entry => entry.seed <= seed_of(probe.word | ~probe.mask)))
}
