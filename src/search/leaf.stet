// Some positions of the board, and how a scrap is tried at each. The positions are called anchors.

part proofs/leaf

import ../bits { Bits, around, goes_on, is_set, leading_ones }
import ../board { Board, Window }
import ../rules { Cell, is_place }
import ./fork { Fork, Probe, View, best_mask, most_groups }
import ./places { Places }

// Work is counted in looks at a window. A try takes about this many.
internal const cost_of_try = 8

// How many anchors a fork aims to leave in a group.
const group_size = 16

// How far one bit is from another, in a scrap or in the stream.
internal type Distance = Int where -(1 << 58) <= it <= 1 << 58
internal type Patience = Int where -(1 << 61) <= it <= 1 << 61

// Each entry has a copy of the window that begins `at` bits after its anchor, so that going through
// them reads memory in order.
internal data Leaf { at: Distance, entries: List<Entry> }
internal data Entry { window: Window, anchor: Size }

// A scrap's bit `from` is to go on an anchor. Its other lookups, and those of scraps like it, put
// a bit there that's anywhere from `least_from` to `most_from`.
internal data Query {
  board: read Board,
  scrap: read Bits,
  from: Distance,
  least_from: Distance,
  most_from: Distance,
}

// What lasts from one of a scrap's tries to the next. A long scrap's next try is likely to fail
// where the last did, which was at `suspect` in the scrap and at `obstacle` in the stream.
internal data Hunt {
  places: Places = :nowhere,
  patience: Patience,
  suspect: Size,
  obstacle: Distance = 0,
}

// Each phase of the scrap's bit `base` puts a bit that's up to a step before it on an anchor.
internal fn Query.new(board: Board, scrap: Bits, step: Size, base: Size, from: Distance) -> Query {
  Query { board, scrap, from, least_from: base - step + 1, most_from: base }
}

fn probe_of(scrap: Bits, first: Int) -> Probe {
  claim is_probe_of(result, scrap, first)

  if first <= -64 or max(first, 0) >= scrap.size { return Probe { word: 0, mask: 0 } }

  (in_scrap, in_window) = (max(first, 0), max(-first, 0))
  Probe {
    word: scrap.word_at(in_scrap) >> in_window,
    mask: leading_ones(scrap.size - in_scrap) >> in_window,
  }
}

internal fn Query.probe(self, at: Distance) -> Probe {
  claim is_probe_of(result, @scrap, @from + at)

  probe_of(@scrap, @from + at)
}

// Just the bits that other lookups have too. A fork on any others makes those visit many groups.
fn Query.common_probe(self, at: Distance) -> Probe {
  mask = probe_of(@scrap, @least_from + at).mask & probe_of(@scrap, @most_from + at).mask
  Probe { ..@probe(at), mask }
}

internal fn Entry.new(board: Board, anchor: Size, at: Distance) -> Entry {
  proved require board.cells().size > 0
  claim result.anchor == anchor and result.is_true_of(board.cells(), at)

  Entry { window: board.window_at(board.position(anchor + at)), anchor }
}

internal fn Leaf.with_room(at: Distance, count: Size) -> Leaf {
  claim result.at == at and result.entries.is_empty()

  var leaf = Leaf { at, entries: [] }
  leaf.entries.reserve_exact(count)
  leaf
}

// Adds the places that put the query's bit on one of the anchors, unless patience runs out.
internal fn Leaf.try_each(self, query: Query, edit hunt: Hunt) {
  spec cells = query.board.cells()
  proved require cells.size > 0, are_true(@entries, @at, cells)
  proved require hunt.patience >= -cost_of_try, hunt.places.are_real(cells, query.scrap)
  claim hunt.places.keep(old hunt.places) and hunt.places.are_real(cells, query.scrap)
  claim -(1 << 58) <= hunt.patience <= old hunt.patience
  claim hunt.patience < 0 or every start in 0..cells.size {
    if query.fits_on(@entries, start) { hunt.places.cover(start) }
  }

  Query { board, scrap, from, .. } = query
  probe = query.probe(@at)
  for i, entry in @entries {
    invariant hunt.places.keep(old hunt.places) and hunt.places.are_real(cells, scrap)
    invariant every start in 0..cells.size {
      every done in 0..i {
        if query.fits_at(@entries[done].anchor, start) { hunt.places.cover(start) }
      }
    }

    proof entry_allows_probe(entry, @at, query, probe)
    if not entry.window.allows(probe.word, probe.mask) { continue }

    hunt.try_start(board, scrap, board.position(entry.anchor - from))
    if hunt.places is :several(_, _) or hunt.patience < i {
      hunt.patience -= i + 1
      return
    }
  }

  hunt.patience -= @entries.size
}

// Asks for the part of the board that the query's first try will read.
internal fn Leaf.prefetch_try(self, query: Query) {
  Probe { word, mask } = query.probe(@at)
  entry = @entries.first_items(64).first_where(it => it.window.allows(word, mask)) else return
  query.board.prefetch(entry.anchor - query.from)
}

fn Hunt.try_start(edit self, board: Board, scrap: Bits, start: Int) {
  spec cells = board.cells()
  proved require 0 <= start < cells.size, @patience >= -cost_of_try, @places.are_real(cells, scrap)
  claim @places.keep(old @places) and @places.are_real(cells, scrap)
  claim if is_place(cells, scrap, start) { @places.cover(start) }
  claim -(1 << 56) <= @patience <= old @patience

  @patience -= cost_of_try
  if scrap.size > 256 {
    if board.clashes_at(scrap, start, @suspect) { return }
    if board.clashes_at(scrap, start, @obstacle - start) { return }
  }

  if board.find_clash(scrap, start) is some(clash) {
    (@suspect, @obstacle) = (clash, start + clash)
    @patience -= clash / 64
  } else {
    @places.add(start)
  }
}

internal fn Leaf.move(edit self, board: Board, at: Distance) {
  proved require board.cells().size > 0, are_true(@entries, @at, board.cells())
  claim are_true(@entries, @at, board.cells()) and keeps_anchors(old @entries, @entries)

  if at == @at { return }

  @at = at
  for edit entry in @entries { entry = Entry(board, entry.anchor, at) }
}

// Finds a fork that would have saved the query work, and moves the windows to suit it. `clash` is
// how far from its anchor a try last failed. If there's no such fork, the windows go there.
internal fn Leaf.find_fork(edit self, query: Query, clash: Distance) -> Fork? {
  spec cells = query.board.cells()
  proved require cells.size > 0, are_true(@entries, @at, cells)
  claim are_true(@entries, @at, cells) and keeps_anchors(old @entries, @entries)

  choice = @choose_bits(query, clash)
  @move(query.board, if choice is some((at, _)) { at } else { clash })
  (_, mask) = try choice

  is_common = mask & query.common_probe(@at).mask == mask
  sample = @sample(min(@entries.size / group_size + 2, if is_common { most_groups } else { 8 }))
  Fork(mask, sample.map(entry => entry.window), query.probe(@at))
}

// Returns where the windows should begin, and which of their bits to go by.
fn Leaf.choose_bits(self, query: Query, clash: Distance) -> (Distance, u64)? {
  proved require query.board.cells().size > 0

  probe = query.common_probe(@at)
  var known = probe.mask
  for entry in @entries { known &= entry.window.known }

  // In a repetitive message, most anchors may look just like the scrap here. They're set apart
  // before their windows move on, since no other scrap need look at them.
  alike = @entries.count(entry => {
    ((entry.window.ones ^ probe.word) | ~entry.window.known) & probe.mask == 0
  })

  if @entries.size / 2 < alike < @entries.size { return (@at, probe.mask) }

  sample = @sample(min(@entries.size / 32 + 32, 256))
  spared = sample.count(entry => probe.is_spared(entry.window, known))
  if spared > sample.size / 2 { return (@at, known) }

  // These windows have gaps, or are all the same, so others may do better.
  ahead = min(@at, query.scrap.size)
  choices: [Distance; 4] = [@at, ahead + 64, ahead + 32, clash]
  var views = choices.map(at => View {
    windows: sample.map(entry => Entry(query.board, entry.anchor, at).window),
    probe: query.common_probe(at),
  })

  var best = best_mask(views, sample.size / 8, sample.size / 4)
  if best is none {
    for i in 0..4 { views[i].probe = query.probe(choices[i]) }
    best = best_mask(views, sample.size * 3 / 4, sample.size * 3 / 4)
  }

  (view, mask) = try best
  (choices[view], mask)
}

// They're spread unevenly, since even steps could keep meeting the same part of a block.
fn Leaf.sample(self, most: Size) -> List<Entry> {
  proved require most <= most_groups
  claim result.size <= most

  count = min(most, @entries.size)
  if count == 0 { return [] }

  gap = @entries.size / count
  List.filled_by(count, i => @entries[i * gap + i * 40_503 % gap])
}

// Returns a leaf for each of the fork's groups.
internal fn Leaf.divide(self, fork: Fork) -> List<Leaf> {
  claim result.size == fork.group_count()
  claim every leaf in result {
    leaf.at == @at and every entry in leaf.entries { @entries.has(entry) }
  }

  claim every entry in @entries { result[fork.group_of(entry.window)].entries.has(entry) }

  groups = @entries.map(entry => u16(fork.group_of(entry.window)))
  var sizes = List.filled(fork.group_count(), 0)
  for i, group in groups {
    invariant every size in sizes { 0 <= size <= i }

    sizes[group] += 1
  }

  var leaves = sizes.map(size => Leaf.with_room(@at, size))
  for i, entry in @entries { leaves[groups[i]].entries.push(entry) }

  leaves
}
