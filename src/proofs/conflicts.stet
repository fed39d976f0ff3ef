// Why the sweep loses track of no piece.

part of conflicts

spec fn Stretch.is_valid(self, pieces: [Bits]) -> Bool {
  0 <= @piece_id < pieces.size
    and 0 <= @lap.in_loop <= 1 << 56
    and @lap.in_piece >= 0
    and @lap.size >= 0
    and @lap.in_piece + @lap.size <= pieces[@piece_id].size
}

spec fn Stretch.says(self, pieces: [Bits], id: Int, at: Int, value: Bool) -> Bool {
  @piece_id == id
    and 0 <= id < pieces.size
    and @lap.in_loop <= at < @lap.in_loop + @lap.size
    and pieces[id].is_one(@lap.in_piece + at - @lap.in_loop) == value
}

spec fn any_says(stretches: [Stretch], pieces: [Bits], id: Int, at: Int, value: Bool) -> Bool {
  opaque

  claim if stretches.size == 0 { not result }

  any stretch in stretches { stretch.says(pieces, id, at, value) }
}

// From `from` on, the sweep's stretches say just what the pieces do.
spec fn Sweep.is_ready(self, laid: Laid, from: Int) -> Bool {
  (every j in 0..@ahead.size {
    every i in 0..j { @ahead[i].lap.in_loop >= @ahead[j].lap.in_loop }
  })
    and (every stretch in @covering {
      stretch.lap.in_loop <= from and stretch.is_valid(laid.pieces)
    })
    and (every stretch in @ahead { stretch.is_valid(laid.pieces) })
    and say_all(laid, @ahead, @covering, from)
}

spec fn say_all(laid: Laid, ahead: [Stretch], covering: [Stretch], from: Int) -> Bool {
  opaque
  every id: Int {
    every at in from..laid.size {
      every value: Bool {
        laid.says(id, at, value)
          == (any_says(ahead, laid.pieces, id, at, value)
            or any_says(covering, laid.pieces, id, at, value))
      }
    }
  }
}

proof fn says_all_later(laid: Laid, ahead: [Stretch], covering: [Stretch], from: Int, later: Int) {
  require say_all(laid, ahead, covering, from), from <= later

  about say_all(laid, ahead, covering, from), say_all(laid, ahead, covering, later)
  claim say_all(laid, ahead, covering, later)
}

proof fn one_more_stretch(stretches: [Stretch], stretch: Stretch, pieces: [Bits]) {
  claim every id: Int {
    every at: Int {
      every value: Bool {
        any_says(stretches + [stretch], pieces, id, at, value)
          == (any_says(stretches, pieces, id, at, value) or stretch.says(pieces, id, at, value))
      }
    }
  }
}

proof fn order_is_ignored(stretches: [Stretch], sorted: [Stretch], pieces: [Bits]) {
  require is_permutation(sorted, stretches)
  claim every id: Int {
    every at: Int {
      every value: Bool {
        any_says(sorted, pieces, id, at, value) == any_says(stretches, pieces, id, at, value)
      }
    }
  }
}

proof fn passed_are_ignored(stretches: [Stretch], kept: [Stretch], pieces: [Bits], from: Int) {
  require kept == stretches.filter(stretch => from < stretch.lap.in_loop + stretch.lap.size)
  claim every id: Int {
    every at: Int {
      every value: Bool {
        at < from
          or any_says(kept, pieces, id, at, value) == any_says(stretches, pieces, id, at, value)
      }
    }
  }
}

proof fn stretch_moves_over(laid: Laid, ahead: [Stretch], covering: [Stretch], from: Int) {
  spec last = ahead.size - 1

  require ahead.size > 0, say_all(laid, ahead, covering, from)

  claim say_all(laid, ahead[..last], covering + [ahead[last]], from)

  one_more_stretch(covering, ahead[last], laid.pieces)
  one_more_stretch(ahead[..last], ahead[last], laid.pieces)
  prove ahead == ahead[..last] + [ahead[last]]
}

proof fn covering_is_all(
  laid: Laid,
  ahead: [Stretch],
  reached: [Stretch],
  sorted: [Stretch],
  covering: [Stretch],
  at: Int,
) {
  require 0 <= at < laid.size,
    say_all(laid, ahead, reached, at),
    every stretch in ahead { stretch.lap.in_loop > at }
  require is_permutation(sorted, reached)
  require covering == sorted.filter(stretch => at < stretch.lap.in_loop + stretch.lap.size)

  claim say_all(laid, ahead, covering, at)
  claim every id: Int {
    every value: Bool {
      any_says(covering, laid.pieces, id, at, value) == laid.says(id, at, value)
    }
  }

  order_is_ignored(reached, sorted, laid.pieces)
  passed_are_ignored(sorted, covering, laid.pieces, at)
  prove say_all(laid, ahead, covering, at)
  prove every id: Int {
    every value: Bool { not any_says(ahead, laid.pieces, id, at, value) }
  }
}

spec fn is_reported(laid: Laid, conflicts: [Conflict], at: Int) -> Bool {
  opaque
  any conflict in conflicts {
    conflict.in_stream.has(at) and laid.divides(at, conflict.sides)
  }
}

proof fn stays_reported(laid: Laid, earlier: [Conflict], conflicts: [Conflict], end: Int) {
  require earlier.size <= conflicts.size
  require every i, conflict in earlier {
    conflicts[i].sides == conflict.sides
      and conflicts[i].in_stream.start == conflict.in_stream.start
      and conflicts[i].in_stream.end >= conflict.in_stream.end
  }

  claim every at in 0..end {
    if is_reported(laid, earlier, at) { is_reported(laid, conflicts, at) }
  }
}
