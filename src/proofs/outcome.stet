// How what's known of the cargo's bits carries over to its bytes.

part of outcome

// `known` has a one for each bit of the cargo that the cells know, and `heard` has its value.
spec fn are_read_from(layout: Layout, cells: [Cell], heard: [u8], known: [u8]) -> Bool {
  opaque

  claim if result {
    8 * heard.size == layout.cargo_size() and known.size == heard.size
  }

  8 * heard.size == layout.cargo_size()
    and known.size == heard.size
    and every bit in 0..layout.cargo_size() {
      is_one_in(known, bit) == is_known(layout, cells, bit)
        and (is_one_in(known, bit) and is_one_in(heard, bit)) == is_known_one(layout, cells, bit)
    }
}

proof fn true_bits_make_true_bytes(layout: Layout, cells: [Cell], heard: [u8], known: [u8]) {
  require are_read_from(layout, cells, heard, known)
  claim every sent: List<u8> {
    if sent.size == heard.size and is_true_to(layout, cells, sent) {
      is_part_of(heard, known, sent)
    }
  } by {
    prove every at in 0..sent.size { known[at] != 0xff or heard[at] == sent[at] } by {
      full_byte_is_all_ones(known, at)
      same_bits_same_byte(heard, sent, at)
    }
  }
}
