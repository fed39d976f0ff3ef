// Why the index never hides a place where a scrap fits.

part of index

spec fn Plan.has_every_phase(self, layout: Layout, scrap: Bits) -> Bool {
  @step > 0 and every offset in 0..layout.block_size {
    if could_start(layout, scrap, offset) {
      @phases.has((offset + @base) % layout.block_size % @step)
    }
  }
}

// A loop is a whole number of blocks, so going round it doesn't change an offset.
proof fn offset_is_kept(layout: Layout, start: Int, base: Int) {
  require start >= 0, base >= 0

  claim around(layout.stream_size(), start + base) % layout.block_size
    == (start % layout.block_size + base) % layout.block_size
}

proof fn plan_has_every_place(plan: Plan, layout: Layout, cells: [Cell], scrap: Bits) {
  require plan.has_every_phase(layout, scrap), keeps(marks_alone(layout), cells)

  claim every start in 0..cells.size {
    if is_place(cells, scrap, start) {
      plan.phases.has(phase_of(layout, plan.step, start + plan.base))
    }
  } by {
    // A plan goes by offsets, and a sieve by positions in the loop.
    offset_is_kept(layout, start, plan.base)
  }

  places_could_start(layout, cells, scrap)
}

// The index needn't be updated, so long as known bits stay known.
pub proof fn index_stays_true(index: ScrapIndex, layout: Layout, earlier: [Cell], later: [Cell]) {
  require index.is_true_of(layout, earlier), keeps(earlier, later)

  claim index.is_true_of(layout, later)

  prove every _, sieve in index.sieves { sieve.is_true_of(layout, later) } by {
    sieve_stays_true(sieve, layout, earlier, later)
  }
}
