// An index of the board, which narrows down the blocks where a scrap could be.
//
// When few gaps are left, showing that a scrap has only one place means ruling out the whole
// stream. Doing that block by block for every scrap would take quadratic time. So 32 bits of the
// scrap, its seed, are looked up among what all the blocks have at that offset, which is a column.

import ./bits { Bits, leading_ones }
import ./board { Board }
import ./layout { Layout }

const column_spacing = 16

// It's quicker to try this many blocks than to look for fewer.
const few_blocks = 8

// Columns are built as they're needed, and never updated. That's sound only while no known bit of
// the board becomes disputed, since a block that's left out for that bit would be possible again.
internal type SeedIndex { columns: Map<Int, Column> = Map() }

// `known` is sorted by seed. `open` has the blocks that were missing some bit of theirs.
data Column { known: List<Entry> = [], open: List<Int> = [] }
data Entry { seed: u32, block: Int }

// The blocks that a seed leaves possible: `known[first..end]` and `open` in the column at `offset`.
internal type Shortlist { offset: Int, first: Int, end: Int, size: Int }

internal fn SeedIndex.new() -> SeedIndex { SeedIndex {} }

// Returns a list that has every block where the scrap fits at `offset`, if it can find one with
// fewer than `limit` blocks.
internal fn SeedIndex.shortlist(
  edit self,
  layout: Layout,
  board: Board,
  scrap: Bits,
  offset: Int,
  limit: Int,
) -> Shortlist? {
  if limit <= few_blocks { return none }

  // In a repetitive message the first seed may be a common one, so this looks on for a rare one.
  var best: Shortlist? = none
  for seed_offset in offset.round_up(column_spacing)..offset + scrap.size by column_spacing {
    column = @columns.get_or_insert_by(seed_offset, () => Column(layout, board, seed_offset))
    (first, end) = column.matches(scrap, seed_offset - offset)
    size = end - first + column.open.size
    if size < (best?.size else limit) { best = Shortlist { offset: seed_offset, first, end, size } }
    if end - first <= few_blocks { break }
  }

  best
}

// Tries each block of the shortlist, until one passes.
internal fn SeedIndex.any_block(self, shortlist: Shortlist, passes: fn(Int) -> Bool) -> Bool {
  column = @columns[shortlist.offset]
  column.known[shortlist.first..shortlist.end].any(entry => passes(entry.block))
    or column.open.any(passes)
}

fn Column.new(layout: Layout, board: Board, offset: Int) -> Column {
  var column = Column {}
  for block in 0..layout.block_count {
    match board.known_u32_at((block * layout.block_size + offset) % layout.stream_size()) {
      some(seed) => column.known.push(Entry { seed, block })
      none => column.open.push(block)
    }
  }

  column.known.sort_by_int(entry => entry.seed)
  column
}

// Returns the range of `known` that agrees with the scrap's bits from `at` on. If too few of those
// are left for a whole seed, that's every seed that begins with them.
fn Column.matches(self, scrap: Bits, at: Int) -> (Int, Int) {
  word = scrap.word_at(at)
  least = word >> 32
  greatest = (word | ~leading_ones(scrap.size - at)) >> 32
  first = @known.partition_point(entry => entry.seed < least)
  (first, @known.partition_point(entry => entry.seed <= greatest))
}
