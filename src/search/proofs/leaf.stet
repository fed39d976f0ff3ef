// Why a window that's out of date still allows each scrap that fits.

part of leaf

internal spec fn Entry.is_true_of(self, cells: [Cell], at: Int) -> Bool {
  @window.is_true_of(cells, around(cells.size, @anchor + at))
}

internal spec fn are_true(entries: [Entry], at: Int, cells: [Cell]) -> Bool {
  every entry in entries { entry.is_true_of(cells, at) }
}

internal spec fn has_anchor(entries: [Entry], anchor: Int) -> Bool {
  opaque
  any entry in entries { entry.anchor == anchor }
}

internal spec fn keeps_anchors(earlier: [Entry], later: [Entry]) -> Bool {
  every anchor: Int {
    if has_anchor(earlier, anchor) { has_anchor(later, anchor) }
  }
}

// `start` is a place, and puts the query's bit on one of these anchors.
internal spec fn fits_on(query: Query, entries: [Entry], start: Int) -> Bool {
  is_place(query.board.cells(), query.scrap, start)
    and has_anchor(entries, around(query.board.cells().size, start + query.from))
}

proof fn window_allows_probe(
  window: Window,
  cells: [Cell],
  scrap: Bits,
  start: Int,
  first: Int,
  probe: Probe,
) {
  spec at = around(cells.size, start + first)

  require is_place(cells, scrap, start),
    window.is_true_of(cells, at),
    is_probe_of(probe, scrap, first)

  claim window.allows(probe.word, probe.mask)

  prove every place in 0..64 {
    if is_set(probe.mask, place) and is_set(window.known, place) {
      is_set(probe.word, place) == is_set(window.ones, place)
    }
  } by {
    prove if is_set(probe.mask, place) {
      cells[around(cells.size, start + (first + place))].allows(scrap.is_one(first + place))
    }
  }
}

internal proof fn entry_allows_probe(entry: Entry, at: Int, query: Query, probe: Probe) {
  spec cells = query.board.cells()

  require entry.is_true_of(cells, at), is_probe_of(probe, query.scrap, query.from + at)

  claim every start in 0..cells.size {
    if query.fits_at(entry.anchor, start) {
      entry.window.allows(probe.word, probe.mask)
        and around(cells.size, entry.anchor - query.from) == start
    }
  } by {
    if query.fits_at(entry.anchor, start) {
      goes_on(cells.size, start + query.from, at)
      goes_on(cells.size, start + query.from, -query.from)
      window_allows_probe(entry.window, cells, query.scrap, start, query.from + at, probe)
    }
  }
}
