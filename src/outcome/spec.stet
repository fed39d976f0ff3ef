// What it takes for an outcome to be right, in the terms that claims use. None of this is built.

part of outcome

internal spec fn Span.has(self, at: Int) -> Bool { @start <= at < @end }

// The outcome is what the cells say of the payload.
internal spec fn Outcome.is_read_from(self, layout: Layout, cells: [Cell]) -> Bool {
  is_covered = every bit in 0..layout.payload_size() { is_known(layout, cells, bit) }
  match self {
    :complete(bytes) =>
      is_covered and spells(layout, cells, bytes) and is_checked(layout, cells, bytes)
    :corrupt(bytes) =>
      is_covered and spells(layout, cells, bytes) and not is_checked(layout, cells, bytes)
    :incomplete(partial) => not is_covered
      and spells(layout, cells, partial.bytes)
      and are_gaps(layout, cells, partial.gaps)
    :repaired(repaired) => layout.spare_size > 0
      and are_repairs(layout, cells, repaired)
      and (not is_covered or any bytes: List<u8> {
        spells(layout, cells, bytes) and not is_checked(layout, cells, bytes)
      })
  }
}

// These two take a position in the cargo.
internal spec fn is_known(layout: Layout, cells: [Cell], bit: Int) -> Bool {
  0 <= layout.home_of(bit) < cells.size and cells[layout.home_of(bit)].is_known()
}

internal spec fn is_known_one(layout: Layout, cells: [Cell], bit: Int) -> Bool {
  is_known(layout, cells, bit) and cells[layout.home_of(bit)].one
}

internal spec fn spells(layout: Layout, cells: [Cell], message: [u8]) -> Bool {
  message.size == layout.message_size and every bit in 0..8 * message.size {
    is_one_in(message, bit) == is_known_one(layout, cells, bit)
  }
}

internal spec fn is_checked(layout: Layout, cells: [Cell], message: [u8]) -> Bool {
  every bit in 0..layout.payload_size() {
    is_one_in(payload_of(message), bit) == is_known_one(layout, cells, bit)
  }
}

// A payload bit is in a gap if it isn't known, and not otherwise, by both kinds of span.
internal spec fn are_gaps(layout: Layout, cells: [Cell], gaps: [Gap]) -> Bool {
  in_stream = every bit in 0..layout.payload_size() {
    is_known(layout, cells, bit) != any gap in gaps { gap.in_stream.has(layout.home_of(bit)) }
  }

  in_stream and every bit in 0..8 * layout.message_size {
    is_known(layout, cells, bit) != any gap in gaps { gap.in_message.has(bit) }
  }
}

// Likewise, a payload bit is in a repair unless it's known, and is as the message needs it to be.
internal spec fn are_repairs(layout: Layout, cells: [Cell], repaired: Repaired) -> Bool {
  Repaired { message, repairs } = repaired
  in_stream = every bit in 0..layout.payload_size() {
    is_intact(layout, cells, message, bit)
      != any gap in repairs { gap.in_stream.has(layout.home_of(bit)) }
  }

  message.size == layout.message_size and in_stream and every bit in 0..8 * layout.message_size {
    is_intact(layout, cells, message, bit) != any gap in repairs { gap.in_message.has(bit) }
  }
}

internal spec fn is_intact(layout: Layout, cells: [Cell], message: [u8], bit: Int) -> Bool {
  is_known(layout, cells, bit)
    and is_known_one(layout, cells, bit) == is_one_in(payload_of(message), bit)
}

// No bit of the cargo that's known is wrong.
internal spec fn is_true_to(layout: Layout, cells: [Cell], sent: [u8]) -> Bool {
  opaque
  every bit in 0..layout.cargo_size() {
    if is_known(layout, cells, bit) { is_known_one(layout, cells, bit) == is_one_in(sent, bit) }
  }
}

// If the cells are true to some cargo, this is that cargo's message.
internal spec fn Repaired.is_faithful(self, layout: Layout, cells: [Cell]) -> Bool {
  opaque
  every sent: List<u8> {
    if is_cargo(layout, sent) and is_true_to(layout, cells, sent) {
      @message == sent[..layout.message_size]
    }
  }
}

// The spare data is sure to rebuild this cargo from what the cells have of it.
internal spec fn can_rebuild(layout: Layout, cells: [Cell], sent: [u8]) -> Bool {
  opaque
  layout.spare_size > 0 and is_cargo(layout, sent) and every heard: List<u8> {
    every known: List<u8> {
      if are_read_from(layout, cells, heard, known) {
        is_within_reach(heard, known, sent, layout.payload_size() / 8)
      }
    }
  }
}

// If a cargo can be rebuilt, then it is, unless there's no need.
internal spec fn Outcome.misses_no_repair(self, layout: Layout, cells: [Cell]) -> Bool {
  opaque
  self is :complete(_) or every sent: List<u8> {
    if can_rebuild(layout, cells, sent) {
      self is :repaired(repaired) and repaired.message == sent[..layout.message_size]
    }
  }
}

// If a cargo can be rebuilt from the cells after a vote, then a message comes back.
internal spec fn Outcome.misses_no_vote(self, layout: Layout, voted: [Cell]) -> Bool {
  opaque
  self is :complete(_) | :repaired(_)
    or every sent: List<u8> { not can_rebuild(layout, voted, sent) }
}

// It's what `read_outcome` makes of these cells, down to how it splits and orders the gaps.
internal spec fn Outcome.is_made_from(self, layout: Layout, cells: [Cell]) -> Bool {
  any board: Board {
    board.cells() == cells
      and read_outcome(layout, board) returns _
      and identical(read_outcome(layout, board), self)
  }
}

// It's what `repair_by_vote` makes of these cells and the vote on them, or else it's `first`.
internal spec fn Outcome.follows_vote(
  self,
  layout: Layout,
  cells: [Cell],
  voted: [Cell],
  first: Outcome,
) -> Bool {
  opaque
  if first is :complete(_) | :repaired(_) or layout.spare_size == 0 or not has_dispute(cells) {
    return identical(self, first)
  }

  any board: Board {
    any decided: Board {
      board.cells() == cells
        and decided.cells() == voted
        and repair_by_vote(layout, board, decided) returns _
        and if repair_by_vote(layout, board, decided) is some(repaired) {
          self is :repaired(same) and identical(same, repaired)
        } else {
          identical(self, first)
        }
    }
  }
}

internal spec fn has_dispute(cells: [Cell]) -> Bool {
  opaque
  any at in 0..cells.size { cells[at].is_disputed() }
}

// Nothing but the cells, before and after a vote, goes into it.
internal spec fn Outcome.is_decided_by(self, layout: Layout, cells: [Cell], voted: [Cell]) -> Bool {
  opaque
  any first: Outcome {
    first.is_made_from(layout, cells) and @follows_vote(layout, cells, voted, first)
  }
}
