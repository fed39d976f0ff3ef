// Why the sweep loses track of no piece.

part of sweep

spec fn Stretch.is_valid(self, pieces: [Bits]) -> Bool {
  0 <= @piece_id < pieces.size
    and 0 <= @lap.in_loop <= 1 << 56
    and @lap.in_piece >= 0
    and @lap.size >= 0
    and @lap.in_piece + @lap.size <= pieces[@piece_id].size
}

spec fn Stretch.covers(self, at: Int) -> Bool { @lap.in_loop <= at < @lap.in_loop + @lap.size }

spec fn Stretch.says(self, pieces: [Bits], id: Int, at: Int, value: Bool) -> Bool {
  @piece_id == id
    and 0 <= id < pieces.size
    and @covers(at)
    and pieces[id].is_one(@lap.in_piece + at - @lap.in_loop) == value
}

spec fn any_says(stretches: [Stretch], pieces: [Bits], id: Int, at: Int, value: Bool) -> Bool {
  opaque

  claim if stretches.size == 0 { not result }

  any stretch in stretches { stretch.says(pieces, id, at, value) }
}

// From `from` on, the sweep's stretches say just what the pieces do.
internal spec fn Sweep.is_ready(self, laid: Laid, from: Int) -> Bool {
  (every j in 0..@ahead.size {
    every i in 0..j { @ahead[i].lap.in_loop >= @ahead[j].lap.in_loop }
  })
    and (every stretch in @covering {
      stretch.lap.in_loop <= from and stretch.is_valid(laid.pieces)
    })
    and (every stretch in @ahead { stretch.is_valid(laid.pieces) })
    and say_all(laid, @ahead, @covering, from)
    and have_all_votes(laid, @ahead, @covering, from)
}

// It has the stretches that cover `at`, and no others, in `covering`.
spec fn Sweep.is_at(self, laid: Laid, at: Int) -> Bool {
  @is_ready(laid, at)
    and (every stretch in @covering { stretch.covers(at) })
    and every stretch in @ahead { stretch.lap.in_loop > at }
}

spec fn say_all(laid: Laid, ahead: [Stretch], covering: [Stretch], from: Int) -> Bool {
  opaque
  every id: Int {
    every at in from..laid.size {
      every value: Bool {
        laid.says(id, at, value)
          == (any_says(ahead, laid.pieces, id, at, value)
            or any_says(covering, laid.pieces, id, at, value))
      }
    }
  }
}

proof fn says_all_later(laid: Laid, ahead: [Stretch], covering: [Stretch], from: Int, later: Int) {
  require say_all(laid, ahead, covering, from), from <= later

  about say_all(laid, ahead, covering, from), say_all(laid, ahead, covering, later)
  claim say_all(laid, ahead, covering, later)
}

proof fn covering_is_all(laid: Laid, ahead: [Stretch], covering: [Stretch], at: Int) {
  require 0 <= at < laid.size,
    say_all(laid, ahead, covering, at),
    every stretch in ahead { stretch.lap.in_loop > at }

  claim every id: Int {
    every value: Bool {
      any_says(covering, laid.pieces, id, at, value) == laid.says(id, at, value)
    }
  }
}

proof fn passing_loses_nothing(
  laid: Laid,
  ahead: [Stretch],
  reached: [Stretch],
  covering: [Stretch],
  from: Int,
) {
  require say_all(laid, ahead, reached, from), have_all_votes(laid, ahead, reached, from)
  require covering == reached.filter(stretch => from < stretch.lap.in_loop + stretch.lap.size)

  claim say_all(laid, ahead, covering, from)
  claim have_all_votes(laid, ahead, covering, from)

  prove every at in from..laid.size {
    every value: Bool {
      count_saying(covering, laid.pieces, at, value)
        == count_saying(reached, laid.pieces, at, value)
    }
  } by {
    passed_stretches_say_nothing(laid.pieces, reached, from, at, value)
  }
}

proof fn sorting_loses_nothing(
  laid: Laid,
  ahead: [Stretch],
  unsorted: [Stretch],
  covering: [Stretch],
  from: Int,
) {
  require say_all(laid, ahead, unsorted, from), have_all_votes(laid, ahead, unsorted, from)
  require is_permutation(unsorted, covering)

  claim say_all(laid, ahead, covering, from)
  claim have_all_votes(laid, ahead, covering, from)
}
