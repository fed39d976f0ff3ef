// One lookup of a scrap in a sieve, and which of the scrap's bits it puts under a window.

import ../bits { Bits, around, is_set, leading_ones }
import ../board { Board }
import ../rules { is_place }
import ./fork { Probe }

// How far one bit is from another, in a scrap or in the stream.
internal type Distance = Int where -(1 << 58) <= it <= 1 << 58

// A scrap's bit `from` is to go on an anchor. Its other lookups, and those of scraps like it, put
// a bit there that's anywhere from `least_from` to `most_from`.
internal data Query {
  board: read Board,
  scrap: read Bits,
  from: Distance,
  least_from: Distance,
  most_from: Distance,
}

// Each phase of the scrap's bit `base` puts a bit that's up to a step before it on an anchor.
internal fn Query.new(board: Board, scrap: Bits, step: Size, base: Size, from: Distance) -> Query {
  Query { board, scrap, from, least_from: base - step + 1, most_from: base }
}

fn probe_of(scrap: Bits, first: Int) -> Probe {
  claim is_probe_of(result, scrap, first)

  if first <= -64 or max(first, 0) >= scrap.size { return Probe { word: 0, mask: 0 } }

  (in_scrap, in_window) = (max(first, 0), max(-first, 0))
  Probe {
    word: scrap.word_at(in_scrap) >> in_window,
    mask: leading_ones(scrap.size - in_scrap) >> in_window,
  }
}

internal fn Query.probe(self, at: Distance) -> Probe {
  claim is_probe_of(result, @scrap, @from + at)

  probe_of(@scrap, @from + at)
}

// Just the bits that other lookups have too. A fork on any others makes those visit many groups.
internal fn Query.common_probe(self, at: Distance) -> Probe {
  mask = probe_of(@scrap, @least_from + at).mask & probe_of(@scrap, @most_from + at).mask
  Probe { ..@probe(at), mask }
}

// The probe has nothing but the scrap's bits from `first` on.
internal spec fn is_probe_of(probe: Probe, scrap: Bits, first: Int) -> Bool {
  opaque
  every place in 0..64 {
    if is_set(probe.mask, place) {
      0 <= first + place < scrap.size and is_set(probe.word, place) == scrap.is_one(first + place)
    }
  }
}

// `start` is a place, and puts the query's bit on this anchor.
internal spec fn Query.fits_at(self, anchor: Int, start: Int) -> Bool {
  is_place(@board.cells(), @scrap, start) and around(@board.cells().size, start + @from) == anchor
}
