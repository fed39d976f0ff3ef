// Why the index never hides a block where a scrap fits.

part of seeds

spec fn column_start(layout: Layout, block: Int, offset: Int) -> Int {
  around(layout.stream_size(), block * layout.block_size + offset)
}

// A window that knows just the seed.
spec fn seed_window(seed: u32) -> Window {
  Window { known: 0xffff_ffff_0000_0000, ones: u64(seed) <<% 32 }
}

spec fn Probe.matches(self, seed: u32) -> Bool { seed_of(@word) <= seed <= seed_of(@word | ~@mask) }

spec fn Column.is_sorted(self) -> Bool {
  every j in 0..@known.size {
    every i in 0..j { @known[i].seed <= @known[j].seed }
  }
}

spec fn Column.has_block(self, block: Int) -> Bool {
  (any entry in @known { entry.block == block }) or any entry in @open { entry.block == block }
}

spec fn Column.has_true_entries(self, layout: Layout, cells: [Cell], offset: Int) -> Bool {
  are_seeds_true = every entry in @known {
    0 <= entry.block < layout.block_count
      and seed_window(entry.seed).is_true_of(cells, column_start(layout, entry.block, offset))
  }

  are_seeds_true and every entry in @open {
    0 <= entry.block < layout.block_count
      and entry.window.is_true_of(cells, column_start(layout, entry.block, offset))
  }
}

spec fn Column.is_true_of(self, layout: Layout, cells: [Cell], offset: Int) -> Bool {
  opaque
  @is_sorted()
    and @has_true_entries(layout, cells, offset)
    and every block in 0..layout.block_count { @has_block(block) }
}

spec fn Column.lists(self, shortlist: Shortlist, block: Int) -> Bool {
  (any i, entry in @known {
    shortlist.first <= i < shortlist.end and entry.block == block
  })
    or any entry in @open {
      entry.block == block and entry.window.allows(shortlist.probe.word, shortlist.probe.mask)
    }
}

spec fn Column.lists_every_fit(self, trial: Trial, shortlist: Shortlist) -> Bool {
  opaque
  0 <= shortlist.first
    and shortlist.end <= @known.size
    and every block in 0..trial.layout.block_count {
      if trial.fits(block) { @lists(shortlist, block) }
    }
}

proof fn seed_is_true(window: Window, cells: [Cell], at: Int) {
  spec seed = seed_window(seed_of(window.ones))

  require window.is_true_of(cells, at), seed_of(window.known) == u32.max_value()

  claim seed.is_true_of(cells, at)

  prove every place in 0..64 {
    if is_set(seed.known, place) {
      is_set(window.known, place) and is_set(seed.ones, place) == is_set(window.ones, place)
    }
  }
}

proof fn allowed_seed_matches(seed: u32, probe: Probe) {
  require probe.word & ~probe.mask == 0,
    (probe.word ^ (u64(seed) <<% 32)) & 0xffff_ffff_0000_0000 & probe.mask == 0
  claim probe.matches(seed) by bits
}

proof fn probe_hides_nothing(column: Column, trial: Trial, shortlist: Shortlist) {
  spec from = shortlist.offset - trial.offset
  spec probe = shortlist.probe

  require trial.is_valid(), column.is_true_of(trial.layout, trial.board.cells(), shortlist.offset)
  require 0 <= from < trial.scrap.size
  require probe.word == trial.scrap.word_at(from),
    probe.mask == leading_ones(trial.scrap.size - from)
  require 0 <= shortlist.first, shortlist.end <= column.known.size
  require every i, entry in column.known {
    if probe.matches(entry.seed) { shortlist.first <= i < shortlist.end }
  }

  claim column.lists_every_fit(trial, shortlist)

  first_one(probe.word & ~probe.mask)
  prove every entry in column.known {
    if trial.fits(entry.block) { probe.matches(entry.seed) }
  } by {
    start = entry.block * trial.layout.block_size + trial.offset
    window_allows_place(seed_window(entry.seed), trial.board.cells(), trial.scrap, start, from)
    allowed_seed_matches(entry.seed, probe)
  }

  prove every entry in column.open {
    if trial.fits(entry.block) { entry.window.allows(probe.word, probe.mask) }
  } by {
    start = entry.block * trial.layout.block_size + trial.offset
    window_allows_place(entry.window, trial.board.cells(), trial.scrap, start, from)
  }
}

// The index needn't be updated, so long as known bits stay known.
internal proof fn index_stays_true(
  index: SeedIndex,
  layout: Layout,
  earlier: [Cell],
  later: [Cell],
) {
  require index.is_true_of(layout, earlier), keeps(earlier, later)
  claim index.is_true_of(layout, later)
}
