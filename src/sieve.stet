// Sifts the whole board for the places where a scrap fits, without trying each.
//
// Each block is divided into equal steps, with an anchor at the start of each. How far a bit is
// into its step is its phase. Once the phase of one of a scrap's bits is given, so is the bit that
// goes on an anchor, and what's left is to find the anchors around which the board looks like the
// scrap.
//
// The anchors are kept in a tree. Each fork divides them by what the board has at some distance
// from each, so that a lookup can pass over the groups that clash with the scrap. The tree begins
// as one leaf, and a leaf is only divided once lookups have spent about as long on it as that
// takes. So it grows just where it's needed, and looks as far from the anchors as it takes to tell
// them apart. How a leaf is divided makes no difference to what's found.

import ./bits { Bits, around }
import ./board { Board }
import ./fork { Fork, Probe }
import ./layout { Layout }
import ./leaf { Distance, Entry, Hunt, Leaf, Patience, Query, cost_of_try }
import ./places { Places }
import ./rules { Cell, is_place, keeps }

// A leaf that takes no more work than this isn't worth dividing.
const little_work = 32

// How many lookups take turns, so that each one's memory arrives while the others work.
const most_turns = 16

// Windows are never updated. That's sound only while no known bit of the board becomes disputed,
// since an anchor that's passed over for that bit would be possible again. They also know nothing
// of what's laid later, which slows a sieve down. So it has a `life`, which is the work that pays
// for a new one.
internal type Sieve { step: Size, nodes: List<Node>, life: Patience }

// `due` is the work that's left before the leaf is divided. Its entries then go to the branches.
data Node { leaf: Leaf, due: Patience, branches: Branches? = none }

// Each of the fork's groups is a node, from `first` on.
data Branches { fork: Fork, first: Size, has_group_zero: Bool }

// A node that's still to be searched, and which of the scrap's bits goes on its anchors.
data Visit { node: Size, from: Distance }

fn Node.new(take leaf: Leaf) -> Node { Node { due: cost_of_dividing(leaf), leaf } }

fn cost_of_dividing(leaf: Leaf) -> Int { 1000 + 6 * leaf.entries.size }

internal fn Sieve.new(layout: Layout, board: Board, step: Size) -> Sieve {
  var leaf = Leaf { at: step - 1, entries: [] }
  leaf.entries.reserve_exact(layout.block_count * layout.block_size.ceil_div(step))
  for block in 0..layout.block_count {
    for offset in 0..layout.block_size by step {
      leaf.entries.push(Entry(board, block * layout.block_size + offset, leaf.at))
    }
  }

  Sieve { step, life: 100 * leaf.entries.size, nodes: [Node(leaf)] }
}

internal fn Sieve.is_worn_out(self) -> Bool { @life < 0 }

// Adds the places that give the scrap's bit `base` one of these phases. Returns false if the hunt's
// patience runs out, and then it may have missed some.
internal fn Sieve.search(
  edit self,
  board: Board,
  scrap: Bits,
  base: Size,
  phases: [Int],
  edit hunt: Hunt,
) -> Bool {
  var waiting = List<Visit>()
  waiting.reserve(phases.size + 16)
  for phase in phases { waiting.push(Visit { node: 0, from: base - phase }) }

  turns = if phases.size >= most_turns and scrap.size >= 3 * @step { most_turns } else { 1 }
  while hunt.patience >= 0 {
    if waiting.is_empty() { return true }

    next = max(waiting.size - turns, 0)
    Visit { node, from } = waiting.remove(next)
    if next < waiting.size {
      @nodes[waiting[(next + waiting.size - 1) / 2].node].prefetch()
    }

    query = Query { board, scrap, from, least_from: base - @step + 1, most_from: base }
    before = hunt.patience
    hunt.patience -= cost_of_try
    if @nodes[node].branches is some(branches) {
      @follow(branches, query.probe(@nodes[node].leaf.at), from, edit waiting)
    } else {
      @nodes[node].leaf.try_each(query, edit hunt)
    }

    work = before - hunt.patience
    if @life >= 0 { @life -= work }
    if work > cost_of_try + little_work { @charge(node, work, query, hunt.suspect - from) }
    if hunt.places is :several(_, _) { return true }
  }

  false
}

fn Node.prefetch(self) {
  if @branches is some(branches) { branches.fork.prefetch() }
  for i in 0..min(@leaf.entries.size, 24) by 2 { @leaf.entries.prefetch(i) }
}

fn Sieve.follow(self, branches: Branches, probe: Probe, from: Distance, edit waiting: List<Visit>) {
  (low, high) = branches.fork.groups_for(probe)
  @nodes.prefetch(branches.first + low)
  for group in low..=high { waiting.push(Visit { node: branches.first + group, from }) }

  // This is searched first, since a scrap that fits in a gap is soonest found there.
  if branches.has_group_zero { waiting.push(Visit { node: branches.first, from }) }
}

// Counts work against a leaf, and divides it once that has paid for it.
fn Sieve.charge(edit self, id: Size, work: Int, query: Query, clash: Distance) {
  edit node = @nodes[id]
  node.due -= work
  if node.due > 0 { return }

  fork = node.leaf.find_fork(query, clash) else {
    node.due = 5 * cost_of_dividing(node.leaf)
    return
  }

  leaves = node.leaf.divide(fork)
  node.leaf.entries = []
  @nodes[id].branches = Branches {
    fork,
    first: @nodes.size,
    has_group_zero: not leaves[0].entries.is_empty(),
  }

  for leaf in take leaves { @nodes.push(Node(leaf)) }
}
