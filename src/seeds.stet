// An index of the board, which narrows down where a scrap could be.
//
// When few gaps are left, showing that a scrap has only one place means ruling out the whole
// stream. Doing that start by start for every scrap would take quadratic time. So the scrap is
// looked up in a sieve, once for each phase that it could have.

import ./bits { Bits }
import ./board { Board }
import ./census { Census }
import ./fences { first_row, open_columns, suits_offset }
import ./layout { Layout }
import ./leaf { Hunt, Patience, cost_of_try }
import ./places { Places }
import ./rules { Cell, keeps }
import ./sieve { Sieve }
import ./slide { is_mostly_ones }

// A shorter scrap is looked up from its start, so that the same forks suit all of its size.
const long_scrap = 512

// There's a sieve for each size of step that has been needed. None is until trying starts one by
// one has used up `credit`, since that's quicker for a few scraps, or for those that fit in a gap.
internal type SeedIndex {
  sieves: Map<Int, Sieve> = Map(),
  census: Census? = none,
  longest_step: Int = 0,
  internal credit: Patience,
}

internal spec fn SeedIndex.is_true_of(self, layout: Layout, cells: [Cell]) -> Bool { true }

internal fn SeedIndex.new(layout: Layout) -> SeedIndex {
  SeedIndex { credit: layout.stream_size() / 64 }
}

internal fn SeedIndex.begin_round(edit self, layout: Layout, scrap_count: Size) {
  @sieves.retain((_, sieve) => not sieve.is_worn_out())

  // Longer steps make a smaller sieve, but each scrap then has more phases.
  if @sieves.is_empty() {
    @longest_step = (layout.stream_size() / max(scrap_count, 1)).isqrt()
  }
}

// Returns none if that's taking longer than another way would.
internal fn SeedIndex.look_up(edit self, layout: Layout, board: Board, scrap: Bits) -> Places? {
  suspect = @find_rare_word(board, scrap)
  plan = @plan(layout, scrap, suspect)
  if plan.phases.is_empty() { return :nowhere }

  var hunt = Hunt { patience: plan.patience, suspect }
  edit sieve = @sieves.get_or_insert_by(plan.step, () => Sieve(layout, board, plan.step))
  if sieve.search(board, scrap, plan.base, plan.phases, edit hunt) { hunt.places } else { none }
}

fn SeedIndex.find_rare_word(edit self, board: Board, scrap: Bits) -> Size {
  if scrap.size < long_scrap { return 0 }
  if @census is none { @census = Census(board) }
  @census?.find_rare_word(scrap) else 0
}

// The phases that the scrap's bit `base` could have, with steps of this size.
data Plan { step: Size, base: Size, phases: List<Int>, patience: Patience }

// If a step is a row, the scrap's fences usually leave it just one phase. But they say little if
// it has few of them, or many ones.
fn SeedIndex.plan(self, layout: Layout, scrap: Bits, rare_word: Size) -> Plan {
  longest = min(@longest_step, scrap.size / 4)
  step = if longest >= 256 { 256 } else if longest >= 64 { 64 } else { 16 }
  can_slide = is_mostly_ones(scrap)
  if not can_slide and (layout.row_size <= step or open_columns(layout, scrap, step + 1) <= step) {
    return plan_by_rows(layout, scrap, max(rare_word - layout.row_size + 1, 0))
  }

  Plan {
    step,
    base: max(rare_word - step + 1, 0),
    phases: List.filled_by(step, phase => phase),
    patience: if can_slide { layout.stream_size() / 32 } else { 32 * layout.stream_size() },
  }
}

fn plan_by_rows(layout: Layout, scrap: Bits, base: Size) -> Plan {
  var phases = List<Int>(), offsets = 0
  for column in 0..layout.row_size {
    first = first_row(layout, scrap, column) * layout.row_size + column
    var last = -1
    for offset in first..layout.block_size by layout.row_size {
      if last >= 0 and base == 0 { break }
      if last == (offset + base) % layout.block_size % layout.row_size { continue }
      if not suits_offset(layout, scrap, offset) { continue }

      last = (offset + base) % layout.block_size % layout.row_size
      phases.push(last)
      offsets += max(layout.block_size - offset - scrap.size, 0) / layout.row_size + 1
    }
  }

  Plan {
    step: layout.row_size,
    base,
    phases,
    patience: 1000 + layout.block_count * offsets * (cost_of_try + scrap.size / 256),
  }
}
