// Goes through the stream in order, and says what the pieces that were laid have at each bit.

part proofs/sweep, proofs/votes

import ./bits { Bits, Lap, around, each_lap }
import ./rules { Cell, keeps, lap_counts_once, puts, puts_early, times_put, times_put_early }

// Two groups of pieces, by their indexes.
pub type Sides = (List<Int>, List<Int>)

// A loop's size, some pieces, and where each was laid, if it was.
internal spec data Laid { size: Int, pieces: List<Bits>, starts: List<Int?> }

internal spec fn Laid.is_valid(self) -> Bool {
  0 <= @size <= 1 << 56 and @starts.size == @pieces.size and every start in @starts {
    if start is some(at) { 0 <= at < @size }
  }
}

internal spec fn Laid.says(self, id: Int, at: Int, value: Bool) -> Bool {
  opaque
  0 <= id < min(@pieces.size, @starts.size)
    and @starts[id] is some(start)
    and puts(@size, @pieces[id], start, at, value)
}

// One side is all the pieces that have a zero at `at`, and the other is all that have a one.
internal spec fn Laid.divides(self, at: Int, sides: Sides) -> Bool {
  opaque
  (@is_side(at, false, sides.0) and @is_side(at, true, sides.1))
    or (@is_side(at, true, sides.0) and @is_side(at, false, sides.1))
}

internal spec fn Laid.is_side(self, at: Int, value: Bool, side: [Int]) -> Bool {
  every id: Int { side.has(id) == @says(id, at, value) }
}

// How many times the pieces say that position `at` has `value`.
internal spec fn Laid.votes(self, at: Int, value: Bool) -> Int {
  @votes_before(@pieces.size, at, value)
}

internal spec fn Laid.votes_before(self, end: Int, at: Int, value: Bool) -> Int {
  opaque
  range_list(0, end).sum(id => @votes_of(id, at, value))
}

internal spec fn Laid.votes_of(self, id: Int, at: Int, value: Bool) -> Int {
  if 0 <= id < min(@pieces.size, @starts.size) and @starts[id] is some(start) {
    times_put(@size, @pieces[id], start, at, value)
  } else {
    0
  }
}

internal spec fn Laid.after_vote(self, cells: [Cell]) -> [Cell] {
  opaque

  claim result.size == cells.size and keeps(cells, result)
  claim every at in 0..cells.size {
    result[at] == cells[at].after_vote(@votes(at, false), @votes(at, true))
  }

  range_list(0, cells.size).map(at => {
    cell = cells.get(at) else Cell { zero: false, one: false }
    cell.after_vote(@votes(at, false), @votes(at, true))
  })
}

data Stretch { piece_id: Int, lap: Lap }

// `at` is a position in the stream.
fn Stretch.bit(self, pieces: [Bits], at: Int) -> Bool {
  proved require @is_valid(pieces), @covers(at)
  claim result == @says(pieces, @piece_id, at, true)

  pieces[@piece_id].bit(@lap.in_piece + at - @lap.in_loop)
}

// Moves forward through the stream, and keeps track of the pieces that cover its position and how
// they divide there. The last stretch in `ahead` is the nearest.
internal type Sweep {
  ahead: List<Stretch>,
  covering: List<Stretch> = [],
  internal readonly sides: Sides = ([], []),
}

internal fn Sweep.new(stream_size: Int, pieces: [Bits], starts: [Int?]) -> Sweep {
  spec laid = Laid { size: stream_size, pieces, starts }
  proved require laid.is_valid()
  claim result.is_ready(laid, 0)

  var ahead = List<Stretch>()
  for piece_id, piece in pieces {
    invariant every stretch in ahead { stretch.is_valid(pieces) }
    invariant every id: Int {
      every at in 0..stream_size {
        every value: Bool {
          any_says(ahead, pieces, id, at, value) == (id < piece_id and laid.says(id, at, value))
        }
      }
    }

    invariant every at in 0..stream_size {
      every value: Bool {
        count_saying(ahead, pieces, at, value) == laid.votes_before(piece_id, at, value)
      }
    }

    proof next_piece_votes(laid, piece_id)
    start = starts[piece_id] else continue
    spec var done = 0
    each_lap(stream_size, start, piece.size, lap => {
      invariant every stretch in ahead { stretch.is_valid(pieces) }
      invariant every id: Int {
        every at in 0..stream_size {
          every value: Bool {
            any_says(ahead, pieces, id, at, value)
              == if id == piece_id {
                puts_early(stream_size, piece, start, done, at, value)
              } else {
                id < piece_id and laid.says(id, at, value)
              }
          }
        }
      }

      invariant every at in 0..stream_size {
        every value: Bool {
          count_saying(ahead, pieces, at, value)
            == laid.votes_before(piece_id, at, value)
              + times_put_early(stream_size, piece, start, done, at, value)
        }
      }

      prove lap.in_piece == done
      proof next_stretch_votes(laid, ahead, Stretch { piece_id, lap }, start)
      ahead.push(Stretch { piece_id, lap })
      spec done += lap.size
    })
  }

  spec unsorted = ahead
  ahead.sort_by_int(stretch => -stretch.lap.in_loop)
  proof order_changes_no_count(pieces, unsorted, ahead)
  Sweep { ahead }
}

// Returns whether it reached any new stretches, which go at the end of `covering`.
fn Sweep.move_to(edit self, at: Int, laid: ProofOnly<Laid>) -> Bool {
  proved require 0 <= at < laid.size <= 1 << 56, @is_ready(laid, at)
  claim @is_at(laid, at)

  covering_before = @covering.size
  while @ahead.last() is some(next) and next.lap.in_loop <= at {
    invariant @is_ready(laid, at)

    proof reaching_keeps_votes(laid, @ahead, @covering, at)
    @covering.push(next)
    _ = @ahead.pop()
  }

  has_grown = @covering.size > covering_before
  spec reached = @covering
  @covering.retain(stretch => at < stretch.lap.in_loop + stretch.lap.size)
  proof passing_loses_nothing(laid, @ahead, reached, @covering, at)
  has_grown
}

// Sets `sides` to the pieces that have a zero at `at` and those that have a one, the lesser first.
internal fn Sweep.divide_at(edit self, at: Int, pieces: [Bits], laid: ProofOnly<Laid>) {
  proved require laid.pieces == pieces, 0 <= at < laid.size <= 1 << 56, @is_ready(laid, at)
  claim @is_ready(laid, at)
  claim laid.divides(at, @sides)

  has_grown = @move_to(at, laid)
  spec unsorted = @covering
  if has_grown { @covering.sort_by(stretch => stretch.piece_id) }
  proof sorting_loses_nothing(laid, @ahead, unsorted, @covering, at)
  proof covering_is_all(laid, @ahead, @covering, at)

  @sides.0.clear()
  @sides.1.clear()
  for i, stretch in @covering {
    invariant every id: Int {
      @sides.0.has(id) == any_says(@covering[..i], pieces, id, at, false)
    }

    invariant every id: Int {
      @sides.1.has(id) == any_says(@covering[..i], pieces, id, at, true)
    }

    edit side = if stretch.bit(pieces, at) { @sides.1 } else { @sides.0 }
    if side.last() != stretch.piece_id { side.push(stretch.piece_id) }
  }

  if @sides.1 < @sides.0 { swap(edit @sides.0, edit @sides.1) }
}

// Returns how many times the pieces have a zero at `at`, and how many times a one. A stretch is one
// lap of a piece, so a piece counts each time that it passes the bit.
internal fn Sweep.count_at(
  edit self,
  at: Int,
  pieces: [Bits],
  laid: ProofOnly<Laid>,
) -> (Int, Int) {
  proved require laid.pieces == pieces, 0 <= at < laid.size <= 1 << 56, @is_ready(laid, at)
  claim @is_ready(laid, at)
  claim result.0 == laid.votes(at, false) and result.1 == laid.votes(at, true)

  _ = @move_to(at, laid)
  ones = count_ones(@covering, pieces, at)
  proof covering_has_all_votes(laid, @ahead, @covering, at)
  (@covering.size - ones, ones)
}

fn count_ones(covering: [Stretch], pieces: [Bits], at: Int) -> Int {
  proved require every stretch in covering { stretch.is_valid(pieces) and stretch.covers(at) }
  claim never panics
  claim result == covering.count(stretch => stretch.says(pieces, stretch.piece_id, at, true))

  covering.count(stretch => stretch.bit(pieces, at))
}
