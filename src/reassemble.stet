// Decides where each piece goes.

part proofs/reassemble

import ./bits { Bits, around }
import ./board { Board }
import ./conflicts { find_conflicts }
import ./layout { Layout }
import ./locate { locate, place_is_located }
import ./outcome { decide_outcome, has_dispute }
import ./report { Placement, Report, is_all_heard, is_heard }
import ./rules {
  Cell, after_rounds, is_laid, is_only_place, is_place, keeps, marks_alone, next_round,
  place_agrees, puts, settled, stays_settled,
}
import ./search/index { ScrapIndex, index_stays_true }
import ./search/places { Places }
import ./search/scraps { find_places, find_places_by_marks }
import ./search/tuning { prefetched_scraps }

pub fn decode(layout: Layout, pieces: [Bits]) -> Report {
  spec cells = settled(layout, pieces)
  claim result.placements.size == pieces.size
  claim every id, piece in pieces { result.placements[id].is_right(layout, cells, piece) }
  claim is_all_heard(layout, pieces, result.placements, cells) and keeps(marks_alone(layout), cells)
  claim result.outcome.is_read_from(layout, cells)
  claim result.outcome.is_decided_by(layout, cells, result.voted(layout, pieces))
  claim if result.outcome is :repaired(repaired) {
    repaired.is_faithful(layout, result.voted(layout, pieces))
  }

  claim result.outcome.misses_no_repair(layout, cells)
  claim result.outcome.misses_no_vote(layout, result.voted(layout, pieces))
  claim result.lists_disputes(layout, pieces, cells)

  (board, placements) = settle(layout, pieces)
  starts = placements.map(placement => placement.start())
  conflicts = find_conflicts(board.disputed(), pieces, starts)
  prove conflicts.is_empty() == not has_dispute(cells) by {
    if not conflicts.is_empty() { prove conflicts.has(conflicts[0]) }
  }

  outcome = decide_outcome(layout, board, pieces, starts, has_conflicts: not conflicts.is_empty())
  Report { outcome, placements, conflicts }
}

// Lays every piece that has just one place.
fn settle(layout: Layout, pieces: [Bits]) -> (Board, List<Placement>) {
  spec cells = settled(layout, pieces)
  claim result.0.cells() == cells and result.1.size == pieces.size
  claim every id, piece in pieces { result.1[id].is_right(layout, cells, piece) }
  claim is_all_heard(layout, pieces, result.1, cells) and keeps(marks_alone(layout), cells)

  var board = Board(layout), placements = List.filled(pieces.size, Placement.ambiguous)
  var loose = List.filled_by(pieces.size, id => {
    Loose { id, places: places_by_marks(layout, board, pieces[id]) }
  })

  // The index isn't used until the first round has been laid. From then on a known bit stays known,
  // as the index needs, since a scrap is only laid where it agrees with every one.
  var index = ScrapIndex(layout)

  // Each piece that's laid can rule out places for the rest, so this goes in rounds. A round judges
  // all of its pieces before it lays any, so that none has an advantage from coming first.
  var is_first_round = true
  spec var round = 0
  proof nothing_is_heard(layout, pieces, placements)
  while loose.any(piece => piece.places is not :several(_, _)) {
    invariant 0 <= round <= pieces.size - loose.size and is_first_round == (round == 0)
    invariant board.cells() == after_rounds(layout, pieces, round)
    invariant keeps(marks_alone(layout), board.cells()) and index.is_true_of(layout, board.cells())
    invariant are_right_so_far(layout, pieces, placements, board.cells(), board.cells())
    invariant are_waiting(loose, placements)
    invariant every piece in loose { piece.is_current(board.cells(), pieces) }
    invariant is_first_round or marks_have_settled_all_they_can(layout, pieces, placements)

    spec before = board.cells()
    spec earlier = placements
    for at, Loose { id, places } in loose {
      invariant keeps(before, board.cells())
      invariant are_right_so_far(layout, pieces, placements, before, board.cells())
      invariant are_decided_up_to(loose, at, earlier, placements)

      // Pieces are laid all over the board, so this asks for a later one's part in good time.
      if loose.get(at + 8)?.places is some(:only(start)) { board.prefetch(start) }

      spec cells_so_far = board.cells()
      spec so_far = placements
      prove 0 <= id < placements.size
      match places {
        :nowhere => placements[id] = :misfit
        :only(start) => {
          proof place_agrees(before, pieces[id], start)
          board.lay(pieces[id], start)
          placements[id] = if is_first_round { :placed(start) } else { :fitted(start) }
        }
        :several(_, _) => {}
      }

      prove placements[id].is_right(layout, before, pieces[id])
      proof one_more_is_heard(layout, pieces, so_far, placements, id, cells_so_far, board.cells())
    }

    proof round_is_right(layout, pieces, loose, earlier, placements, before, board.cells())
    proof round_is_laid(layout, pieces, placements, before, board.cells())
    proof placements_stay_right(layout, pieces, placements, before, board.cells())
    spec round += 1
    is_first_round = false
    spec judged = loose
    loose.retain(piece => piece.places is :several(_, _))
    loose.shrink_to_fit()
    prove loose.size < judged.size
    prove are_waiting(loose, placements)

    // Short scraps go first, since an index that has grown to suit them suits long ones too.
    loose.sort_by_int(piece => pieces[piece.id].size)
    prove are_waiting(loose, placements)
    proof index_stays_true(index, layout, before, board.cells())
    search_again(layout, board, pieces, edit loose, edit index)
  }

  prove every id, piece in pieces { placements[id].is_right(layout, board.cells(), piece) }
  proof round_is_laid(layout, pieces, placements, board.cells(), board.cells())
  proof stays_settled(layout, pieces, round, pieces.size)
  (board, placements)
}

// A piece that hasn't been laid or ruled out yet.
data Loose { id: Int, places: Places }

// `marks` is a board with no pieces on it.
fn places_by_marks(layout: Layout, marks: Board, piece: Bits) -> Places {
  proved require keeps(marks_alone(layout), marks.cells())
  claim result.are_exact(marks.cells(), piece)

  if piece.size < layout.block_size { return find_places_by_marks(layout, marks, piece) }

  prove every place in 0..marks.cells().size {
    if is_place(marks.cells(), piece, place) {
      locate(layout, piece) is some(found) and found == place
    }
  } by {
    place_is_located(layout, marks.cells(), piece, place)
  }

  start = locate(layout, piece) else return :nowhere
  if marks.fits(piece, start) { :only(start) } else { :nowhere }
}

// Brings the places of pieces that had several up to date with the board.
fn search_again(
  layout: Layout,
  board: Board,
  pieces: [Bits],
  edit loose: List<Loose>,
  edit index: ScrapIndex,
) {
  spec cells = board.cells()
  proved require keeps(marks_alone(layout), cells), index.is_true_of(layout, cells)
  proved require every piece in loose {
    0 <= piece.id < pieces.size and piece.places.are_two_starts(cells.size)
  }

  claim index.is_true_of(layout, cells) and have_same_ids(loose, old loose)
  claim every piece in loose { piece.is_current(cells, pieces) }

  index.begin_round(layout, loose.size, proof_only(cells))
  is_stale = loose.map(piece => not is_still_ambiguous(board, pieces[piece.id], piece.places))
  for at in 0..loose.size {
    // Only the stale pieces that are still to come are out of date.
    invariant every i, piece in loose {
      (i >= at and is_stale[i]) or piece.is_current(cells, pieces)
    }

    if at % prefetched_scraps == 0 {
      var ids = List<Int>()
      for i in at..min(at + prefetched_scraps, loose.size) {
        if is_stale[i] { ids.push(loose[i].id) }
      }

      index.prefetch(layout, board, pieces, ids)
    }

    if is_stale[at] {
      loose[at].places = find_places(layout, board, pieces[loose[at].id], edit index)
    }
  }
}

// While the two places that were found last are still open, there's no need to search again.
fn is_still_ambiguous(board: Board, scrap: Bits, places: Places) -> Bool {
  proved require places.are_two_starts(board.cells().size)

  places is :several(first, second) and board.fits(scrap, first) and board.fits(scrap, second)
}
