// An index of the board, which narrows down where a scrap could be.
//
// When few gaps are left, showing that a scrap has only one place means ruling out the whole
// stream. Doing that start by start for every scrap would take quadratic time. So the scrap is
// looked up in a sieve, once for each phase that it could have.

part proofs/index

import ../bits { Bits, around }
import ../board { Board }
import ../layout { Layout }
import ../rules { Cell, is_place, keeps, marks_alone }
import ./census { Census }
import ./fences { Walk, could_start, guess_column, open_columns, places_could_start, suits_offset }
import ./hunt { Hunt }
import ./places { Places }
import ./query { Query }
import ./sieve { Sieve, phase_of, sieve_stays_true }
import ./slide { is_mostly_ones }
import ./tuning {
  Looks, Tries, least_patience, least_prefetched_steps, long_scrap, long_step, looks_per_stream_bit,
  looks_per_try, middle_step, scrap_bits_per_look, short_step, stream_bits_per_credit,
  stream_bits_per_look,
}

// There's a sieve for each size of step that has been needed. None is until trying starts one by
// one has used up `credit`, since that's quicker for a few scraps, or for those that fit in a gap.
pub type ScrapIndex {
  sieves: Map<Int, Sieve> = Map(),
  census: Census? = none,
  longest_step: Int = 0,
  internal credit: Tries,
}

pub spec fn ScrapIndex.is_true_of(self, layout: Layout, cells: [Cell]) -> Bool {
  every step, sieve in @sieves { sieve.step == step and sieve.is_true_of(layout, cells) }
}

internal spec fn ScrapIndex.is_empty(self) -> Bool { @sieves.is_empty() }

internal fn full_credit(layout: Layout) -> Tries { layout.stream_size() / stream_bits_per_credit }

pub fn ScrapIndex.new(layout: Layout) -> ScrapIndex {
  claim result.is_empty()

  ScrapIndex { credit: full_credit(layout) }
}

// Drops any sieve that has earned a replacement, which will know what has been laid since.
pub fn ScrapIndex.begin_round(
  edit self,
  layout: Layout,
  scrap_count: Size,
  cells: ProofOnly<List<Cell>>,
) {
  proved require @is_true_of(layout, cells)
  claim @is_true_of(layout, cells)

  @sieves.retain((_, sieve) => not sieve.is_worn_out())

  // Longer steps make a smaller sieve, but each scrap then has more phases.
  if @sieves.is_empty() {
    @longest_step = (layout.stream_size() / max(scrap_count, 1)).isqrt()
  }
}

// Returns the scrap's places, or none if finding them is taking longer than another way would.
internal fn ScrapIndex.look_up(edit self, layout: Layout, board: Board, scrap: Bits) -> Places? {
  spec cells = board.cells()
  proved require keeps(marks_alone(layout), cells), @is_true_of(layout, cells)
  claim @is_true_of(layout, cells)
  claim if result is some(places) { places.are_exact(cells, scrap) }

  suspect = @find_rare_word(board, scrap)
  plan = @plan(layout, scrap, suspect)
  proof plan_has_every_place(plan, layout, cells, scrap)
  if plan.phases.is_empty() { return :nowhere }

  var hunt = Hunt { patience: plan.patience, suspect }
  edit sieve = @sieves.get_or_insert_by(plan.step, () => Sieve(layout, board, plan.step))
  if sieve.search(proof_only(layout), board, scrap, plan.base, plan.phases, edit hunt) {
    hunt.places
  } else {
    none
  }
}

// Asks for the memory that looking these scraps up is likely to need.
pub fn ScrapIndex.prefetch(self, layout: Layout, board: Board, pieces: [Bits], ids: [Int]) {
  proved require every id in ids { 0 <= id < pieces.size }

  sieve = @sieves.get(layout.row_size) else return
  var queries = List<Query>()
  for id in ids {
    if least_prefetched_steps * layout.row_size <= pieces[id].size < long_scrap
        and guess_column(layout, pieces[id]) is some(column) {
      queries.push(Query(board, pieces[id], layout.row_size, 0, -column))
    }
  }

  sieve.prefetch(queries)
}

fn ScrapIndex.find_rare_word(edit self, board: Board, scrap: Bits) -> Size {
  claim identical(@sieves, old @sieves)

  if scrap.size < long_scrap { return 0 }
  if @census is none { @census = Census(board) }
  @census?.find_rare_word(scrap) else 0
}

// The phases that the scrap's bit `base` could have, with steps of this size.
data Plan { step: Size, base: Size, phases: List<Size>, patience: Looks }

// If a step is a row, the scrap's fences usually leave it just one phase. But they say little if
// it has few of them, or many ones.
fn ScrapIndex.plan(self, layout: Layout, scrap: Bits, rare_word: Size) -> Plan {
  claim result.has_every_phase(layout, scrap)

  step = step_up_to(layout, min(@longest_step, scrap.size / 2))
  can_slide = is_mostly_ones(scrap)
  if scrap.size > step and not can_slide {
    if layout.row_size <= step or open_columns(layout, scrap, step + 1) <= step {
      return plan_by_rows(layout, scrap, max(rare_word - layout.row_size + 1, 0))
    }
  }

  phases: List<Size> = List.filled_by(step, phase => phase)
  prove every phase in 0..step { phases[phase] == phase and phases.has(phase) }

  // This is about what it would take to find the scrap's places without the index.
  patience = if can_slide {
    layout.stream_size() / stream_bits_per_look
  } else {
    looks_per_stream_bit * layout.stream_size()
  }

  Plan { step, base: max(rare_word - step + 1, 0), phases, patience }
}

// There are just three sizes, so that scraps can share their sieves.
fn step_up_to(layout: Layout, longest: Int) -> Size {
  if longest >= long_step { return long_step }
  if longest >= middle_step { return middle_step }
  min(layout.row_size, short_step)
}

fn plan_by_rows(layout: Layout, scrap: Bits, base: Size) -> Plan {
  claim result.has_every_phase(layout, scrap)

  var phases = List<Size>(), offset_count = 0, walk = Walk(layout)
  while walk.next(layout, scrap) is some(offset) {
    decreases walk.steps_left(layout)
    invariant walk.is_valid(layout) and 0 <= offset_count <= layout.block_size
    invariant every other in 0..layout.block_size {
      if walk.has_passed(layout, other) and could_start(layout, scrap, other) {
        phases.has((other + base) % layout.block_size % layout.row_size)
      }
    }

    // A column has just one phase, unless the block can end before `base`.
    phase = if base == 0 {
      walk.column
    } else {
      (offset + base) % layout.block_size % layout.row_size
    }

    if phases.last() != phase and suits_offset(layout, scrap, offset) {
      phases.push(phase)
      rows = max(layout.block_size - offset - scrap.size, 0) / layout.row_size + 1
      offset_count = min(offset_count + rows, layout.block_size)
      if base == 0 { walk.skip_rest_of_column(layout) }
    }
  }

  // The last is searched first, and a late phase leaves a short scrap the most bits to go by.
  phases.reverse()

  // This is about what it would take to try each of those offsets in every block.
  try_cost = looks_per_try + scrap.size / scrap_bits_per_look
  work = (layout.block_count * offset_count).saturating_mul(try_cost)
  Plan { step: layout.row_size, base, phases, patience: least_patience + min(work, 1 << 60) }
}
