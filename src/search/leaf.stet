// Some positions of the board, and how a scrap is tried at each. The positions are called anchors.

part proofs/leaf

import ../bits { Bits, around, goes_on, is_set }
import ../board { Board, Window }
import ../rules { Cell, is_place }
import ./fork { Fork, Probe }
import ./hunt { Hunt }
import ./query { Distance, Query, is_probe_of }
import ./tuning { looks_per_try, scanned_entries }

// Each entry has a copy of the window that begins `at` bits after its anchor, so that going through
// them reads memory in order.
internal data Leaf { at: Distance, entries: List<Entry> }
internal data Entry { window: Window, anchor: Size }

internal fn Entry.new(board: Board, anchor: Size, at: Distance) -> Entry {
  proved require board.cells().size > 0
  claim result.anchor == anchor and result.is_true_of(board.cells(), at)

  Entry { window: board.window_at(board.position(anchor + at)), anchor }
}

internal fn Leaf.with_room(at: Distance, count: Size) -> Leaf {
  claim result.at == at and result.entries.is_empty()

  var leaf = Leaf { at, entries: [] }
  leaf.entries.reserve_exact(count)
  leaf
}

// Adds the places that put the query's bit on one of the anchors, unless patience runs out.
internal fn Leaf.try_each(self, query: Query, edit hunt: Hunt) {
  spec cells = query.board.cells()
  proved require cells.size > 0, are_true(@entries, @at, cells)
  proved require hunt.patience >= -looks_per_try, hunt.places.are_real(cells, query.scrap)
  claim hunt.places.keep(old hunt.places) and hunt.places.are_real(cells, query.scrap)
  claim -(1 << 58) <= hunt.patience <= old hunt.patience
  claim hunt.patience < 0 or every start in 0..cells.size {
    if fits_on(query, @entries, start) { hunt.places.cover(start) }
  }

  Query { board, scrap, from, .. } = query
  probe = query.probe(@at)
  for i, entry in @entries {
    invariant hunt.places.keep(old hunt.places) and hunt.places.are_real(cells, scrap)
    invariant every start in 0..cells.size {
      every done in 0..i {
        if query.fits_at(@entries[done].anchor, start) { hunt.places.cover(start) }
      }
    }

    proof entry_allows_probe(entry, @at, query, probe)
    if not entry.window.allows(probe.word, probe.mask) { continue }

    hunt.try_start(board, scrap, board.position(entry.anchor - from))
    if hunt.places is :several(_, _) or hunt.patience < i {
      hunt.patience -= i + 1
      return
    }
  }

  hunt.patience -= @entries.size
}

// Asks for the part of the board that the query's first try will read.
internal fn Leaf.prefetch_try(self, query: Query) {
  Probe { word, mask } = query.probe(@at)
  scanned = @entries.first_items(scanned_entries)
  entry = scanned.first_where(it => it.window.allows(word, mask)) else return
  query.board.prefetch(entry.anchor - query.from)
}

// Has each entry's window begin `at` bits after its anchor.
internal fn Leaf.move(edit self, board: Board, at: Distance) {
  proved require board.cells().size > 0, are_true(@entries, @at, board.cells())
  claim are_true(@entries, @at, board.cells()) and keeps_anchors(old @entries, @entries)

  if at == @at { return }

  @at = at
  for edit entry in @entries { entry = Entry(board, entry.anchor, at) }
}

// Returns a leaf for each of the fork's groups.
internal fn Leaf.divide(self, fork: Fork) -> List<Leaf> {
  claim result.size == fork.group_count()
  claim every leaf in result {
    leaf.at == @at and every entry in leaf.entries { @entries.has(entry) }
  }

  claim every entry in @entries { result[fork.group_of(entry.window)].entries.has(entry) }

  groups = @entries.map(entry => u16(fork.group_of(entry.window)))
  var sizes = List.filled(fork.group_count(), 0)
  for i, group in groups {
    invariant every size in sizes { 0 <= size <= i }

    sizes[group] += 1
  }

  var leaves = sizes.map(size => Leaf.with_room(@at, size))
  for i, entry in @entries { leaves[groups[i]].entries.push(entry) }

  leaves
}
