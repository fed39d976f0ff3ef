// How what's known of the cargo's bits carries over to its bytes, and to the outcome.

part of outcome

// `known` has a one for each bit of the cargo that the cells know, and `heard` has its value.
spec fn are_read_from(layout: Layout, cells: [Cell], heard: [u8], known: [u8]) -> Bool {
  opaque

  claim if result {
    8 * heard.size == layout.cargo_size() and known.size == heard.size
  }

  8 * heard.size == layout.cargo_size()
    and known.size == heard.size
    and every bit in 0..layout.cargo_size() {
      is_one_in(known, bit) == is_known(layout, cells, bit)
        and (is_one_in(known, bit) and is_one_in(heard, bit)) == is_known_one(layout, cells, bit)
    }
}

proof fn true_bits_make_true_bytes(layout: Layout, cells: [Cell], heard: [u8], known: [u8]) {
  require are_read_from(layout, cells, heard, known)
  claim every sent: List<u8> {
    if sent.size == heard.size and is_true_to(layout, cells, sent) {
      is_part_of(heard, known, sent)
    }
  } by {
    prove every at in 0..sent.size { known[at] != 0xff or heard[at] == sent[at] } by {
      same_bits_same_byte(heard, sent, at)
    }
  }
}

internal proof fn lost_stretch_can_be_rebuilt(
  layout: Layout,
  spare: Int,
  cells: [Cell],
  sent: [u8],
  start: Int,
  size: Int,
) {
  require 0 < spare <= 100, layout.spare_size == (spare + 2) * layout.message_size / 100 + 16
  require 0 <= start < layout.stream_size(), 0 <= 100 * size <= spare * 8 * layout.message_size
  require is_cargo(layout, sent), is_true_to(layout, cells, sent)
  require every bit in 0..layout.cargo_size() {
    is_known(layout, cells, bit)
      or is_in_stretch(layout.stream_size(), start, size, layout.home_of(bit))
  }

  claim can_rebuild(layout, cells, sent)

  first = layout.first_bit_from(start)
  prove every bit in 0..layout.cargo_size() {
    is_known(layout, cells, bit) or is_in_stretch(layout.cargo_size(), first, size, bit)
  } by {
    if not is_known(layout, cells, bit) { stretch_holds_stretch(layout, start, size, bit) }
  }

  prove every heard: List<u8> {
    every known: List<u8> {
      if are_read_from(layout, cells, heard, known) {
        is_within_reach(heard, known, sent, layout.payload_size() / 8)
      }
    }
  } by {
    true_bits_make_true_bytes(layout, cells, heard, known)
    stretch_leaves_enough(known, layout.payload_size() / 8, first / 8, size / 8 + 2)
  }
}

internal proof fn wrong_bit_can_be_rebuilt(layout: Layout, cells: [Cell], sent: [u8], wrong: Int) {
  require layout.spare_size >= 3 * layout.message_size / 100 + 16, is_cargo(layout, sent)
  require every bit in 0..layout.cargo_size() {
    is_known(layout, cells, bit)
      and (bit == wrong or is_known_one(layout, cells, bit) == is_one_in(sent, bit))
  }

  claim can_rebuild(layout, cells, sent)

  payload_size = layout.payload_size() / 8
  prove 2 * sent.size.ceil_div(255) <= layout.spare_size
  prove every heard: List<u8> {
    every known: List<u8> {
      if are_read_from(layout, cells, heard, known) {
        is_within_reach(heard, known, sent, payload_size)
      }
    }
  } by {
    prove every at in 0..sent.size {
      known[at] == 0xff and (at == wrong / 8 or heard[at] == sent[at])
    } by {
      full_byte_is_all_ones(known, at)
      same_bits_same_byte(heard, sent, at)
    }

    stretch_leaves_enough(known, payload_size, 0, 0)
  }
}

proof fn true_cells_spell_cargo(layout: Layout, cells: [Cell], message: [u8]) {
  spec is_covered = every bit in 0..layout.payload_size() { is_known(layout, cells, bit) }

  claim every sent: List<u8> {
    if is_covered
        and spells(layout, cells, message)
        and is_cargo(layout, sent)
        and is_true_to(layout, cells, sent) {
      message == sent[..layout.message_size]
    }
  } by {
    same_bits_same_bytes(message, sent[..layout.message_size])
  }
}

// If a vote leaves no bit wrong, then none was wrong before it.
proof fn stays_faithful(layout: Layout, cells: [Cell], voted: [Cell], repaired: Repaired) {
  require keeps(cells, voted), repaired.is_faithful(layout, cells)
  claim repaired.is_faithful(layout, voted)

  prove every sent: List<u8> {
    if is_true_to(layout, voted, sent) { is_true_to(layout, cells, sent) }
  }
}

internal proof fn cells_decide_outcome(
  layout: Layout,
  cells: [Cell],
  voted: [Cell],
  a: Outcome,
  b: Outcome,
) {
  require cells.size == layout.stream_size(), voted.size == cells.size
  require a.is_decided_by(layout, cells, voted), b.is_decided_by(layout, cells, voted)
  claim a == b

  prove every one: Board {
    every other: Board {
      if one.cells() == other.cells() { identical(one, other) }
    }
  } by {
    same_cells_same_board(one, other)
  }
}
