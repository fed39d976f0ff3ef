// Sifts the whole board for the places where a scrap fits, without trying each.
//
// Each block is divided into equal steps, with an anchor at the start of each. How far a bit is
// into its step is its phase. Once the phase of one of a scrap's bits is given, so is the bit that
// goes on an anchor, and what's left is to find the anchors around which the board looks like the
// scrap.
//
// The anchors are kept in a tree. Each fork divides them by what the board has at some distance
// from each, so that a lookup can pass over the groups that clash with the scrap. The tree begins
// as one leaf, and a leaf is only divided once lookups have spent about as long on it as that
// takes. So it grows just where it's needed, and looks as far from the anchors as it takes to tell
// them apart. How a leaf is divided makes no difference to what's found.

part proofs/sieve

import ../bits { Bits, around, goes_on }
import ../board { Board }
import ../layout { Layout }
import ../rules { Cell, is_place, keeps }
import ./choice { find_fork }
import ./fork { Fork, probe_finds_group }
import ./hunt { Hunt }
import ./leaf { Entry, Leaf, are_true, entry_allows_probe, fits_on, has_anchor, keeps_anchors }
import ./places { Places }
import ./query { Distance, Query }
import ./tuning {
  Looks, least_prefetched_steps, life_per_anchor, little_work, looks_per_divided_anchor,
  looks_per_division, looks_per_try, many_phases, prefetched_entries, prefetched_levels,
  retry_delay,
}

// Windows are never updated. That's sound only while no known bit of the board becomes disputed,
// since an anchor that's passed over for that bit would be possible again. They also know nothing
// of what's laid later, which slows a sieve down. So it has a `life`, which is the work that pays
// for a new one.
internal type Sieve { internal readonly step: Size, nodes: List<Node>, life: Looks }

// `due` is the work that's left before the leaf is divided. Its entries then go to the branches.
data Node { leaf: Leaf, due: Looks, branches: Branches? = none }

// Each of the fork's groups is a node, from `first` on. `entries` are those that were divided.
data Branches { fork: Fork, first: Size, has_group_zero: Bool, entries: ProofOnly<List<Entry>> }

// A node that's still to be searched, and which of the scrap's bits goes on its anchors.
data Visit { node: Size, from: Distance } where from.abs() <= 1 << 56

fn Node.new(take leaf: Leaf) -> Node { Node { due: cost_of_dividing(leaf), leaf } }

fn cost_of_dividing(leaf: Leaf) -> Looks {
  looks_per_division + looks_per_divided_anchor * leaf.entries.size
}

internal fn Sieve.new(layout: Layout, board: Board, step: Size) -> Sieve {
  spec cells = board.cells()
  proved require cells.size == layout.stream_size(), step > 0
  claim result.step == step and result.is_true_of(layout, cells)

  var leaf = Leaf.with_room(step - 1, layout.block_count * layout.block_size.ceil_div(step))
  for block in 0..layout.block_count {
    invariant has_anchors(leaf.entries, layout, step, block * layout.block_size)

    var offset = 0
    while offset < layout.block_size {
      invariant leaf.at == step - 1 and are_true(leaf.entries, leaf.at, cells)
      invariant offset >= 0 and offset % step == 0
      invariant has_anchors(
        leaf.entries,
        layout,
        step,
        block * layout.block_size + min(offset, layout.block_size),
      )

      spec before = leaf.entries
      entry = Entry(board, block * layout.block_size + offset, leaf.at)
      leaf.entries.push(entry)
      proof one_more_anchor(before, entry, layout, step, block, offset)
      offset += step
    }
  }

  Sieve { step, life: life_per_anchor * leaf.entries.size, nodes: [Node(leaf)] }
}

internal fn Sieve.is_worn_out(self) -> Bool { @life < 0 }

// Adds the places that give the scrap's bit `base` one of these phases. Returns false if the hunt's
// patience runs out, and then it may have missed some.
internal fn Sieve.search(
  edit self,
  layout: ProofOnly<Layout>,
  board: Board,
  scrap: Bits,
  base: Size,
  phases: [Size],
  edit hunt: Hunt,
) -> Bool {
  spec cells = board.cells()
  proved require @is_true_of(layout, cells), hunt.places.are_real(cells, scrap)
  claim @is_true_of(layout, cells) and @step == old @step and hunt.places.are_real(cells, scrap)
  claim every start in 0..cells.size {
    if result
        and is_place(cells, scrap, start)
        and phases.has(phase_of(layout, @step, start + base)) {
      hunt.places.cover(start)
    }
  }

  var waiting = phases.map(phase => Visit { node: 0, from: base - phase })
  proof root_has_every_start(self, layout, cells, base, phases, waiting)

  if phases.size >= many_phases and scrap.size >= least_prefetched_steps * @step {
    @prefetch(phases.map(phase => Query(board, scrap, @step, base, base - phase)))
  }

  while hunt.patience >= 0 {
    decreases hunt.patience
    invariant @is_true_of(layout, cells) and @step == old @step
    invariant hunt.places.are_real(cells, scrap) and are_among(waiting, @nodes)
    invariant hunt.patience < 0 or every start in 0..cells.size {
      if is_place(cells, scrap, start) and phases.has(phase_of(layout, @step, start + base)) {
        hunt.places.cover(start) or is_awaited(@nodes, waiting, cells.size, start)
      }
    }

    Visit { node, from } = waiting.pop() else return true
    query = Query(board, scrap, @step, base, from)
    before = hunt.patience
    @visit(node, query, edit waiting, edit hunt)

    spec nodes = @nodes
    work = before - hunt.patience
    if @life >= 0 { @life -= min(work, 1 << 60) }
    if work > looks_per_try + little_work { @charge(node, work, query, hunt.suspect - from) }
    proof growth_loses_nothing(nodes, @nodes, waiting, cells.size)
    if hunt.places is :several(_, _) { return true }
  }

  false
}

// A lookup spends most of its time waiting for memory. This follows the likeliest paths of several
// side by side, so that their waits overlap, and changes nothing.
internal fn Sieve.prefetch(self, queries: [Query]) {
  var paths = List.filled_by(queries.size, i => (i, 0))
  for depth in 0..prefetched_levels {
    for (_, id) in paths {
      if @nodes.get(id) is some(node) { node.prefetch() }
    }

    var next = List<(Int, Int)>()
    next.reserve(2 * paths.size)
    for (i, id) in paths {
      query = queries.get(i) else continue
      node = @nodes.get(id) else continue
      Branches { fork, first, has_group_zero, .. } = node.branches else {
        node.leaf.prefetch_try(query)
        continue
      }

      child = first + fork.groups_for(query.probe(node.leaf.at)).0
      @nodes.prefetch(child)
      next.push((i, child))
      if has_group_zero and depth == 0 { next.push((i, first)) }
    }

    paths = next
  }
}

fn Node.prefetch(self) {
  if @branches is some(branches) { branches.fork.prefetch() }

  // At least two entries share a line of the cache.
  for i in 0..min(@leaf.entries.size, prefetched_entries) by 2 { @leaf.entries.prefetch(i) }
}

// Tries a leaf's anchors, or else adds the branches that have to be searched to those waiting.
fn Sieve.visit(self, id: Size, query: Query, edit waiting: List<Visit>, edit hunt: Hunt) {
  spec cells = query.board.cells()
  proved require cells.size > 0,
    is_tree(@nodes, cells),
    id < @nodes.size,
    are_among(waiting, @nodes)
  proved require query.from.abs() <= 1 << 56,
    hunt.patience >= 0,
    hunt.places.are_real(cells, query.scrap)
  claim hunt.places.keep(old hunt.places) and hunt.places.are_real(cells, query.scrap)
  claim -(1 << 58) <= hunt.patience < old hunt.patience and are_among(waiting, @nodes)
  claim hunt.patience < 0 or every start in 0..cells.size {
    if is_awaited(@nodes, old waiting, cells.size, start)
        or fits_on(query, @nodes[id].entries(), start) {
      hunt.places.cover(start) or is_awaited(@nodes, waiting, cells.size, start)
    }
  }

  node = @nodes[id]
  hunt.patience -= looks_per_try
  branches = node.branches else {
    node.leaf.try_each(query, edit hunt)
    return
  }

  probe = query.probe(node.leaf.at)
  (low, high) = branches.fork.groups_for(probe)
  @nodes.prefetch(branches.first + low)
  branches.wait_for(low, high, query.from, edit waiting)

  prove every start in 0..cells.size {
    every entry in branches.entries {
      if query.fits_at(entry.anchor, start) { is_awaited(@nodes, waiting, cells.size, start) }
    }
  } by {
    if query.fits_at(entry.anchor, start) {
      group = branches.fork.group_of(entry.window)
      entry_allows_probe(entry, node.leaf.at, query, probe)
      probe_finds_group(branches.fork, entry.window, probe)
      prove has_visit(waiting, branches.first + group, query.from)
    }
  }
}

// Adds a visit to each group from `low` to `high`, and to group 0.
fn Branches.wait_for(self, low: Size, high: Int, from: Distance, edit waiting: List<Visit>) {
  proved require from.abs() <= 1 << 56,
    high < @fork.group_count(),
    @first + @fork.group_count() <= 1 << 56
  claim every visit in old waiting { waiting.has(visit) }
  claim every visit in waiting {
    (old waiting).has(visit) or visit.node < @first + @fork.group_count()
  }

  claim every node in @first + low..@first + high + 1 { has_visit(waiting, node, from) }
  claim if @has_group_zero { has_visit(waiting, @first, from) }

  for node in @first + low..@first + high + 1 { waiting.push(Visit { node, from }) }

  // This is searched first, since a scrap that fits in a gap is soonest found there.
  if @has_group_zero { waiting.push(Visit { node: @first, from }) }
}

// Counts work against a leaf, and divides it once that has paid for it.
fn Sieve.charge(edit self, id: Size, work: Int, query: Query, clash: Distance) {
  spec cells = query.board.cells()
  proved require cells.size > 0, is_tree(@nodes, cells), id < @nodes.size, work >= 0
  claim is_tree(@nodes, cells) and has_grown(old @nodes, @nodes) and @step == old @step

  if @nodes[id].branches is not none { return }

  if work < @nodes[id].due {
    @nodes[id].due -= work
  } else if find_fork(edit @nodes[id].leaf, query, clash) is some(fork) {
    @divide(id, fork, proof_only(cells))
    return
  } else {
    // Nothing helped, so it's likely that nothing will.
    @nodes[id].due = retry_delay * cost_of_dividing(@nodes[id].leaf)
  }
}

fn Sieve.divide(edit self, id: Size, take fork: Fork, cells: ProofOnly<List<Cell>>) {
  proved require is_tree(@nodes, cells), id < @nodes.size, @nodes[id].branches is none
  claim is_tree(@nodes, cells) and has_grown(old @nodes, @nodes) and @step == old @step

  spec before = @nodes
  leaves = @nodes[id].leaf.divide(fork)
  has_group_zero = not leaves[0].entries.is_empty()
  @nodes[id].branches = Branches {
    fork,
    first: @nodes.size,
    has_group_zero,
    entries: proof_only(@nodes[id].leaf.entries),
  }

  @nodes[id].leaf.entries = []
  for leaf in take leaves { @nodes.push(Node(leaf)) }
}
