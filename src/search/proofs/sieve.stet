// Why a sieve never hides an anchor where a scrap fits, however it grows.

part of sieve

// How far a position of the loop is into its step.
internal spec fn phase_of(layout: Layout, step: Int, at: Int) -> Int {
  if step > 0 { around(layout.stream_size(), at) % layout.block_size % step } else { 0 }
}

// Each step that begins before `end` has its anchor.
spec fn has_anchors(entries: [Entry], layout: Layout, step: Int, end: Int) -> Bool {
  step > 0 and every anchor in 0..end {
    if anchor % layout.block_size % step == 0 { has_anchor(entries, anchor) }
  }
}

// What a node has, or had before it was divided.
spec fn Node.entries(self) -> [Entry] {
  if @branches is some(branches) { branches.entries } else { @leaf.entries }
}

// Each anchor has gone to its window's group.
spec fn Branches.lead_on(self, nodes: [Node]) -> Bool {
  @first + @fork.group_count() <= nodes.size and every entry in @entries {
    group = @fork.group_of(entry.window)
    (group > 0 or @has_group_zero) and has_anchor(nodes[@first + group].entries(), entry.anchor)
  }
}

spec fn is_tree(nodes: [Node], cells: [Cell]) -> Bool {
  opaque
  every node in nodes {
    are_true(node.entries(), node.leaf.at, cells)
      and if node.branches is some(branches) { branches.lead_on(nodes) } else { true }
  }
}

// The sieve has every anchor, under bits that the cells still have.
internal spec fn Sieve.is_true_of(self, layout: Layout, cells: [Cell]) -> Bool {
  cells.size == layout.stream_size()
    and @nodes.size > 0
    and has_anchors(@nodes[0].entries(), layout, @step, cells.size)
    and is_tree(@nodes, cells)
}

spec fn has_grown(earlier: [Node], later: [Node]) -> Bool {
  earlier.size <= later.size
    and every id in 0..earlier.size { keeps_anchors(earlier[id].entries(), later[id].entries()) }
}

spec fn are_among(waiting: [Visit], nodes: [Node]) -> Bool {
  every visit in waiting { visit.node < nodes.size }
}

spec fn has_visit(waiting: [Visit], node: Int, from: Int) -> Bool {
  any visit in waiting { visit.node == node and visit.from == from }
}

// The visit's node has the anchor that goes with `start`, in a loop of this size.
spec fn Visit.leads_to(self, nodes: [Node], size: Int, start: Int) -> Bool {
  @node < nodes.size and has_anchor(nodes[@node].entries(), around(size, start + @from))
}

spec fn is_awaited(nodes: [Node], waiting: [Visit], size: Int, start: Int) -> Bool {
  opaque
  any visit in waiting { visit.leads_to(nodes, size, start) }
}

proof fn one_more_anchor(
  entries: [Entry],
  entry: Entry,
  layout: Layout,
  step: Int,
  block: Int,
  offset: Int,
) {
  spec start = block * layout.block_size

  require block >= 0, 0 <= offset < layout.block_size, step > 0, offset % step == 0
  require entry.anchor == start + offset, has_anchors(entries, layout, step, start + offset)

  claim has_anchors(entries + [entry], layout, step, start + min(offset + step, layout.block_size))
}

proof fn step_begins_at_anchor(layout: Layout, step: Int, at: Int) {
  spec anchor = at - at % layout.block_size % step

  require at >= 0, step > 0

  claim 0 <= anchor <= at and anchor % layout.block_size % step == 0
}

proof fn root_has_every_start(
  sieve: Sieve,
  layout: Layout,
  cells: [Cell],
  base: Int,
  phases: [Size],
  waiting: [Visit],
) {
  require sieve.is_true_of(layout, cells), waiting.size == phases.size
  require every i, visit in waiting { visit.node == 0 and visit.from == base - phases[i] }

  claim every start in 0..cells.size {
    if phases.has(phase_of(layout, sieve.step, start + base)) {
      is_awaited(sieve.nodes, waiting, cells.size, start)
    }
  } by {
    phase = phase_of(layout, sieve.step, start + base)
    step_begins_at_anchor(layout, sieve.step, around(cells.size, start + base))
    goes_on(cells.size, start + base, -phase)
  }
}

proof fn growth_loses_nothing(earlier: [Node], later: [Node], waiting: [Visit], size: Int) {
  require has_grown(earlier, later)

  claim every start in 0..size {
    if is_awaited(earlier, waiting, size, start) { is_awaited(later, waiting, size, start) }
  }
}

// A sieve needn't be updated, so long as known bits stay known.
internal proof fn sieve_stays_true(sieve: Sieve, layout: Layout, earlier: [Cell], later: [Cell]) {
  require sieve.is_true_of(layout, earlier), keeps(earlier, later)
  claim sieve.is_true_of(layout, later)
}
