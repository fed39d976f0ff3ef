// Why the sweep counts each vote once.

part of sweep

spec fn count_saying(stretches: [Stretch], pieces: [Bits], at: Int, value: Bool) -> Int {
  opaque

  claim if stretches.size == 0 { result == 0 }

  stretches.count(stretch => stretch.says(pieces, stretch.piece_id, at, value))
}

// From `from` on, the stretches say each thing just as often as the pieces do.
spec fn have_all_votes(laid: Laid, ahead: [Stretch], covering: [Stretch], from: Int) -> Bool {
  opaque
  every at in from..laid.size {
    every value: Bool {
      laid.votes(at, value)
        == count_saying(ahead, laid.pieces, at, value)
          + count_saying(covering, laid.pieces, at, value)
    }
  }
}

proof fn have_all_votes_later(
  laid: Laid,
  ahead: [Stretch],
  covering: [Stretch],
  from: Int,
  later: Int,
) {
  require have_all_votes(laid, ahead, covering, from), from <= later

  about have_all_votes(laid, ahead, covering, from), have_all_votes(laid, ahead, covering, later)
  claim have_all_votes(laid, ahead, covering, later)
}

proof fn next_piece_votes(laid: Laid, id: Int) {
  require id >= 0
  claim every at: Int {
    every value: Bool {
      laid.votes_before(id + 1, at, value)
        == laid.votes_before(id, at, value) + laid.votes_of(id, at, value)
    }
  }
}

proof fn next_stretch_votes(laid: Laid, ahead: [Stretch], next: Stretch, start: Int) {
  spec piece = laid.pieces[next.piece_id]
  spec done = next.lap.in_piece

  require next.is_valid(laid.pieces), 0 <= start < laid.size
  require next.lap.in_loop == around(laid.size, start + done),
    next.lap.in_loop + next.lap.size <= laid.size

  claim every at in 0..laid.size {
    every value: Bool {
      count_saying(ahead + [next], laid.pieces, at, value)
          - count_saying(ahead, laid.pieces, at, value)
        == times_put_early(laid.size, piece, start, done + next.lap.size, at, value)
          - times_put_early(laid.size, piece, start, done, at, value)
    }
  } by {
    lap_counts_once(laid.size, piece, start, done, next.lap.size, at, value)
  }
}

proof fn order_changes_no_count(pieces: [Bits], a: [Stretch], b: [Stretch]) {
  require is_permutation(a, b)
  claim every at: Int {
    every value: Bool {
      count_saying(a, pieces, at, value) == count_saying(b, pieces, at, value)
    }
  }
}

proof fn reaching_keeps_votes(laid: Laid, ahead: [Stretch], covering: [Stretch], from: Int) {
  spec rest = ahead[..ahead.size - 1]
  spec next = ahead[ahead.size - 1]

  require ahead.size > 0, have_all_votes(laid, ahead, covering, from)

  claim have_all_votes(laid, rest, covering + [next], from)

  prove ahead == rest + [next]
}

proof fn passed_stretches_say_nothing(
  pieces: [Bits],
  reached: [Stretch],
  from: Int,
  at: Int,
  value: Bool,
) {
  spec kept = reached.filter(stretch => from < stretch.lap.in_loop + stretch.lap.size)

  require from <= at

  claim count_saying(kept, pieces, at, value) == count_saying(reached, pieces, at, value)
}

proof fn covering_has_all_votes(laid: Laid, ahead: [Stretch], covering: [Stretch], at: Int) {
  require 0 <= at < laid.size, have_all_votes(laid, ahead, covering, at)
  require every stretch in ahead { stretch.lap.in_loop > at }
  require every stretch in covering { stretch.covers(at) and stretch.is_valid(laid.pieces) }

  claim laid.votes(at, true)
    == covering.count(stretch => stretch.says(laid.pieces, stretch.piece_id, at, true))
  claim laid.votes(at, true) + laid.votes(at, false) == covering.size

  prove count_saying(ahead, laid.pieces, at, false) == 0
  prove count_saying(ahead, laid.pieces, at, true) == 0
  prove count_saying(covering, laid.pieces, at, false)
      + count_saying(covering, laid.pieces, at, true)
    == covering.size
}

internal proof fn votes_need_a_voter(laid: Laid, end: Int, at: Int, value: Bool) {
  require end >= 0
  claim laid.votes_before(end, at, value) >= 0
  claim (laid.votes_before(end, at, value) > 0)
    == any id in 0..end { laid.votes_of(id, at, value) > 0 }

  if end == 0 { return }
  votes_need_a_voter(laid, end - 1, at, value)
}
