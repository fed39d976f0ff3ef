// How the promises follow from what `encode` and `decode` claim.

part of promises

// Whatever the cells know is so of the stream.
spec fn are_true_of(cells: [Cell], stream: Bits) -> Bool {
  opaque
  cells.size == stream.size
    and every at in 0..cells.size { not cells[at].says(not stream.is_one(at)) }
}

proof fn cut_is_a_place(cells: [Cell], stream: Bits, piece: Bits, start: Int) {
  require are_true_of(cells, stream), piece.is_cut_from(stream, start)
  claim is_place(cells, piece, start)
}

proof fn long_cut_has_one_place(layout: Layout, stream: Bits, piece: Bits, start: Int) {
  require has_marks(layout, stream),
    piece.is_cut_from(stream, start),
    piece.size >= layout.block_size

  claim is_only_place(marks_alone(layout), piece, start)

  marks = marks_alone(layout)

  // It fits where it was cut, and `locate` names every place where it fits.
  cut_is_a_place(marks, stream, piece, start)
  place_is_located(layout, marks, piece, start)
  prove every other in 0..marks.size {
    if is_place(marks, piece, other) { other == start }
  } by {
    place_is_located(layout, marks, piece, other)
  }
}

proof fn cut_misses_one_stretch(stream: Bits, piece: Bits, start: Int, at: Int) {
  spec size = stream.size

  require piece.is_cut_from(stream, start), piece.size <= size, 0 <= at < size

  claim not puts(size, piece, start, at, not stream.is_one(at))
  claim puts(size, piece, start, at, stream.is_one(at))
    or is_in_stretch(size, around(size, start + piece.size), size - piece.size, at)

  i = if at >= start { at - start } else { at + size - start }
  prove around(size, start + i) == at
}

proof fn cargo_is_what_was_heard(layout: Layout, pieces: [Bits], report: Report) {
  spec cells = settled(layout, pieces)

  require is_decoded(layout, pieces, report)

  claim every bit in 0..layout.cargo_size() {
    agrees_on(layout, pieces, report, bit, true) == is_known_one(layout, cells, bit)
      and agrees_on(layout, pieces, report, bit, false)
        == (is_known(layout, cells, bit) and not is_known_one(layout, cells, bit))
  } by {
    at = layout.home_of(bit)
    prove cells[at].zero == is_heard(layout, pieces, report.placements, at, false)
    prove cells[at].one == is_heard(layout, pieces, report.placements, at, true)
  }
}

proof fn vote_goes_with_lead(layout: Layout, pieces: [Bits], report: Report) {
  spec voted = report.voted(layout, pieces)

  require is_decoded(layout, pieces, report)

  claim every bit in 0..layout.cargo_size() {
    is_known(layout, voted, bit) == (lead(layout, pieces, report, bit, true) != 0)
      and is_known_one(layout, voted, bit) == (lead(layout, pieces, report, bit, true) > 0)
  } by {
    at = layout.home_of(bit)
    heard_means_voted_for(layout, pieces, report, at, false)
    heard_means_voted_for(layout, pieces, report, at, true)
    prove settled(layout, pieces)[at].zero == is_heard(layout, pieces, report.placements, at, false)
    prove settled(layout, pieces)[at].one == is_heard(layout, pieces, report.placements, at, true)
  }
}

proof fn heard_means_voted_for(
  layout: Layout,
  pieces: [Bits],
  report: Report,
  at: Int,
  value: Bool,
) {
  spec laid = report.laid(layout, pieces)

  require report.placements.size == pieces.size

  claim laid.votes(at, value) >= 0
  claim (laid.votes(at, value) > 0) == is_heard(layout, pieces, report.placements, at, value)

  votes_need_a_voter(laid, pieces.size, at, value)
}

// The piece's votes, from the only place that the cells leave it.
spec fn votes_from_place(cells: [Cell], piece: Bits, at: Int, value: Bool) -> Int {
  opaque
  start =
    range_list(0, cells.size).find_where(place => is_only_place(cells, piece, place)) else return 0
  times_put(cells.size, piece, start, at, value)
}

proof fn placement_decides_votes(
  layout: Layout,
  cells: [Cell],
  piece: Bits,
  placement: Placement,
  at: Int,
  value: Bool,
) {
  require placement.is_right(layout, cells, piece)
  claim votes_from_place(cells, piece, at, value)
    == if placement.start() is some(start) {
      times_put(cells.size, piece, start, at, value)
    } else {
      0
    }

  if placement.start() is some(start) { prove range_list(0, cells.size)[start] == start }
}

proof fn cells_decide_votes(layout: Layout, pieces: [Bits], report: Report, at: Int, value: Bool) {
  spec cells = settled(layout, pieces)
  spec laid = report.laid(layout, pieces)

  require is_decoded(layout, pieces, report)

  claim laid.votes(at, value) == pieces.sum(piece => votes_from_place(cells, piece, at, value))

  prove every id in 0..pieces.size {
    laid.votes_of(id, at, value) == votes_from_place(cells, pieces[id], at, value)
  } by {
    placement_decides_votes(layout, cells, pieces[id], report.placements[id], at, value)
  }
}

proof fn vote_ignores_order(
  layout: Layout,
  pieces: [Bits],
  report: Report,
  shuffled: [Bits],
  other: Report,
) {
  require is_permutation(pieces, shuffled), settled(layout, pieces) == settled(layout, shuffled)
  require is_decoded(layout, pieces, report), is_decoded(layout, shuffled, other)

  claim report.voted(layout, pieces) == other.voted(layout, shuffled)

  cells = settled(layout, pieces)
  prove every at in 0..cells.size {
    every value: Bool {
      report.laid(layout, pieces).votes(at, value) == other.laid(layout, shuffled).votes(at, value)
    }
  } by {
    cells_decide_votes(layout, pieces, report, at, value)
    cells_decide_votes(layout, shuffled, other, at, value)

    // Each piece has the same votes in either order, so the totals are the same too.
    permutation_sum(pieces, shuffled, piece => votes_from_place(cells, piece, at, value))
  }
}

proof fn sides_are_opposed(
  layout: Layout,
  pieces: [Bits],
  report: Report,
  a: Int,
  b: Int,
  at: Int,
) {
  spec laid = report.laid(layout, pieces)
  claim every conflict in report.conflicts {
    if laid.divides(at, conflict.sides) {
      opposes(conflict, a, b) == differ_at(layout, pieces, report, a, b, at)
    }
  }
}

proof fn one_placement_is_right(
  layout: Layout,
  cells: [Cell],
  piece: Bits,
  a: Placement,
  b: Placement,
) {
  require a.is_right(layout, cells, piece), b.is_right(layout, cells, piece)
  claim a == b
}

proof fn rounds_stay_true(
  layout: Layout,
  stream: Bits,
  pieces: [Bits],
  starts: [Int],
  rounds: Int,
) {
  require has_marks(layout, stream), are_cuts(pieces, starts, stream)
  claim are_true_of(after_rounds(layout, pieces, rounds), stream)

  if rounds <= 0 { return }
  rounds_stay_true(layout, stream, pieces, starts, rounds - 1)
  cells = after_rounds(layout, pieces, rounds - 1)
  prove every id, piece in pieces { is_place(cells, piece, starts[id]) }

  prove every at in 0..cells.size { not is_laid(cells, pieces, at, not stream.is_one(at)) }
}

proof fn true_cells_spell_message(
  layout: Layout,
  message: [u8],
  stream: Bits,
  cells: [Cell],
  outcome: Outcome,
) {
  require is_stream_of(layout, message, stream),
    are_true_of(cells, stream),
    outcome.is_read_from(layout, cells)
  require any cargo: List<u8> { carries(layout, stream, message, cargo) }
  require if outcome is :repaired(repaired) { repaired.is_faithful(layout, cells) }
  claim outcome is :incomplete(_) or gives(outcome, message)

  if outcome is :complete(_) | :corrupt(_) {
    intact_cells_spell_message(layout, message, cells, outcome)
  }

  prove every cargo: List<u8> {
    if carries(layout, stream, message, cargo) { is_true_to(layout, cells, cargo) }
  }
}

proof fn faithful_repair_is_message(
  layout: Layout,
  message: [u8],
  cells: [Cell],
  repaired: Repaired,
) {
  require repaired.is_faithful(layout, cells)
  require any sent: List<u8> {
    is_cargo(layout, sent)
      and is_true_to(layout, cells, sent)
      and sent[..layout.message_size] == message
  }

  claim repaired.message == message
}

proof fn intact_cells_spell_message(
  layout: Layout,
  message: [u8],
  cells: [Cell],
  outcome: Outcome,
) {
  require message.size == layout.message_size, outcome.is_read_from(layout, cells)
  require every bit in 0..layout.payload_size() { is_intact(layout, cells, message, bit) }
  claim outcome is :complete(bytes) and bytes == message

  prove every bytes: List<u8> {
    if spells(layout, cells, bytes) { bytes == message and is_checked(layout, cells, bytes) }
  } by {
    same_bits_same_bytes(bytes, message)
  }
}

// No two payloads differ in just one bit.
proof fn checksum_shows_wrong_bit(a: [u8], b: [u8], wrong: Int) {
  require a.size == b.size, 0 <= wrong
  require every bit in 0..8 * a.size + 32 {
    bit == wrong or is_one_in(payload_of(a), bit) == is_one_in(payload_of(b), bit)
  }

  claim payload_of(a) == payload_of(b)

  prove every at in 0..a.size + 4 { at == wrong / 8 or payload_of(a)[at] == payload_of(b)[at] } by {
    same_bits_same_byte(payload_of(a), payload_of(b), at)
  }

  prove every at in 0..a.size { at == wrong / 8 or a[at] == b[at] }

  if wrong / 8 >= a.size { return }
  prove b == a.with_item_at(wrong / 8, b[wrong / 8])

  // Messages that differ in just one byte never have the same checksum.
  crc.crc32_shows_change(0, a, wrong / 8, b[wrong / 8])
}
