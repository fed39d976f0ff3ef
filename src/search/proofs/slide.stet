// Why a slide passes over no place where the scrap fits.

part of slide

spec fn has_no_place(cells: [Cell], scrap: Bits, from: Int, to: Int) -> Bool {
  from <= to and every start in from..to { not is_place(cells, scrap, start) }
}

// A known bit of the other value, `ahead` of the stream's start, rules out each start that would
// put the run on it.
proof fn clash_rules_out(cells: [Cell], scrap: Bits, run: Run, ahead: Int, start: Int) {
  require cells.size > 0, run.is_in(scrap), run.at <= ahead - start < run.at + run.size
  require not cells[around(cells.size, ahead)].allows(run.value)

  claim not is_place(cells, scrap, start)
}

proof fn clashes_rule_out(
  board: Board,
  scrap: Bits,
  run: Run,
  start: Int,
  done: Int,
  clashes: u64,
) {
  spec cells = board.cells()
  spec ahead = start + run.at + done
  spec at = around(cells.size, ahead)
  spec under_run = clashes & leading_ones(run.size - done)

  require 0 <= start < cells.size, run.is_in(scrap), 0 <= done < run.size, under_run != 0
  require clashes == board.window_at(at).clashes_with(run.value)

  claim has_no_place(cells, scrap, start, start + done + 64 - under_run.trailing_zeros())
  claim if clashes == u64.max_value() { has_no_place(cells, scrap, start, start + done + 64) }

  prove every place in 0..64 {
    if is_set(clashes, place) {
      not cells[around(cells.size, ahead + place)].allows(run.value)
    }
  }

  // The last clash under the run is its lowest set bit.
  last_one(under_run)
  last = 63 - under_run.trailing_zeros()

  // Every start up to the last clash under the run would put the run on that clash.
  prove every other in start..start + done + last + 1 { not is_place(cells, scrap, other) } by {
    clash_rules_out(cells, scrap, run, ahead + last, other)
  }

  if clashes == u64.max_value() {
    prove every other in start + done..start + done + 64 { not is_place(cells, scrap, other) } by {
      clash_rules_out(cells, scrap, run, other + run.at, other)
    }
  }
}
