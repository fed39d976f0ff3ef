// Why a codeword's holes can be filled, and in just one way.

part of codeword

proof fn syndrome_of_zeros(word: [u8], degree: Int, end: Int) {
  require every at in 0..word.size { word[at] == 0 }
  claim syndrome_of(word, degree, end) == 0

  if not (0 < end <= min(word.size, max_word_size)) { return }
  syndrome_of_zeros(word, degree, end - 1)
  zero_and_one(power(label(end - 1), degree))
}

proof fn one_byte_changes(a: [u8], b: [u8], changed: Int, degree: Int, end: Int) {
  require a.size == b.size, 0 <= changed < a.size, 0 <= end <= a.size <= max_word_size
  require every at in 0..a.size { at == changed or a[at] == b[at] }

  spec change = product(a[changed] ^ b[changed], power(label(changed), degree))
  claim syndrome_of(b, degree, end)
    == syndrome_of(a, degree, end) ^ if changed < end { change } else { 0 }
  claim if degree == 0 { change == a[changed] ^ b[changed] }

  if end == 0 { return }
  one_byte_changes(a, b, changed, degree, end - 1)
  at = end - 1
  weight = power(label(at), degree)
  product_distributes(a[at], b[at], weight)
  change_is_carried(
    syndrome_of(a, degree, at),
    product(a[at], weight),
    product(b[at], weight),
    change,
  )
}

proof fn change_is_carried(sum: u8, a: u8, b: u8, change: u8) {
  claim (sum ^ a) ^ (a ^ b) == sum ^ b and (sum ^ a) ^ change == (sum ^ change) ^ a by bits
}

proof fn sums_regroup(a: u8, b: u8, c: u8, d: u8) {
  claim (a ^ b) ^ (c ^ d) == (a ^ c) ^ (b ^ d) by bits
}

proof fn syndromes_add(sum: [u8], a: [u8], b: [u8], factor: u8, degree: Int, end: Int) {
  require is_sum(sum, a, b, factor), 0 <= end <= sum.size <= max_word_size
  claim syndrome_of(sum, degree, end)
    == syndrome_of(a, degree, end) ^ product(syndrome_of(b, degree, end), factor)

  zero_and_one(factor)
  if end == 0 { return }
  at = end - 1
  weight = power(label(at), degree)
  syndromes_add(sum, a, b, factor, degree, at)
  product_distributes(a[at], product(b[at], factor), weight)
  product_distributes(syndrome_of(b, degree, at), product(b[at], weight), factor)
  factors_swap(b[at], factor, weight)
  sums_regroup(
    syndrome_of(a, degree, at),
    product(syndrome_of(b, degree, at), factor),
    product(a[at], weight),
    product(product(b[at], weight), factor),
  )
}

// Each byte of `wide` is multiplied by how its label differs from the hole's, which clears the
// hole.
spec fn is_narrowed(narrow: [u8], wide: [u8], hole: Int) -> Bool {
  narrow.size == wide.size
    and 0 <= hole < wide.size <= max_word_size
    and every at in 0..wide.size { narrow[at] == product(wide[at], label(at) ^ label(hole)) }
}

// So clearing a hole uses up just one syndrome.
proof fn syndromes_narrow(narrow: [u8], wide: [u8], hole: Int, degree: Int, end: Int) {
  require is_narrowed(narrow, wide, hole), 0 <= end <= wide.size, degree >= 0
  claim syndrome_of(narrow, degree, end)
    == syndrome_of(wide, degree + 1, end) ^ product(syndrome_of(wide, degree, end), label(hole))

  if end == 0 { return }
  at = end - 1
  weight = power(label(at), degree)
  syndromes_narrow(narrow, wide, hole, degree, at)
  factors_swap(wide[at], label(at) ^ label(hole), weight)
  factor_distributes(product(wide[at], weight), label(at), label(hole))
  factors_group(wide[at], weight, label(at))
  product_distributes(syndrome_of(wide, degree, at), product(wide[at], weight), label(hole))
  prove power(label(at), degree + 1) == product(weight, label(at))
  sums_regroup(
    syndrome_of(wide, degree + 1, at),
    product(syndrome_of(wide, degree, at), label(hole)),
    product(product(wide[at], weight), label(at)),
    product(product(wide[at], weight), label(hole)),
  )
}

proof fn zero_syndromes_widen(narrow: [u8], wide: [u8], hole: Int, degree: Int) {
  require is_narrowed(narrow, wide, hole), is_codeword(narrow, degree), degree >= 0
  require syndrome_of(wide, 0, wide.size) == 0
  claim is_codeword(wide, degree + 1)

  if degree == 0 { return }
  zero_syndromes_widen(narrow, wide, hole, degree - 1)
  syndromes_narrow(narrow, wide, hole, degree - 1, wide.size)
  zero_and_one(label(hole))
}

proof fn unit_is_widened(unit: [u8], wider: [u8], holes: [Int], hole: Int) {
  require is_unit(unit, holes), unit.size == wider.size, 0 <= hole < unit.size <= max_word_size
  require not holes.has(hole)
  require every at in 0..unit.size {
    if holes.has(at) {
      product(wider[at], label(at) ^ label(hole)) == unit[at]
    } else {
      at == hole or wider[at] == 0
    }
  }

  require syndrome_of(wider, 0, wider.size) == if holes.is_empty() { 1 } else { 0 }
  claim is_unit(wider, holes + [hole])

  if holes.is_empty() { return }
  prove every at in 0..unit.size { unit[at] == product(wider[at], label(at) ^ label(hole)) } by {
    only_zero_gives_zero(wider[at], label(at) ^ label(hole))
  }

  zero_syndromes_widen(unit, wider, hole, holes.size - 1)
  syndromes_narrow(unit, wider, hole, holes.size - 1, wider.size)
  zero_and_one(label(hole))
}

proof fn one_more_is_cleared(sum: [u8], word: [u8], unit: [u8], holes: [Int], excess: u8) {
  require is_sum(sum, word, unit, excess), is_unit(unit, holes), is_codeword(word, holes.size - 1)
  require excess == syndrome_of(word, holes.size - 1, word.size)
  claim is_codeword(sum, holes.size)

  zero_and_one(excess)
  prove every degree in 0..holes.size { syndrome_of(sum, degree, sum.size) == 0 } by {
    syndromes_add(sum, word, unit, excess, degree, sum.size)
  }
}

// A codeword that's zero outside as many holes as it has check bytes is zero in them too.
proof fn sparse_codeword_is_zero(word: [u8], holes: [Int]) {
  require is_codeword(word, holes.size), are_holes(holes, word.size)
  require every at in 0..word.size { holes.has(at) or word[at] == 0 }
  decreases holes.size
  claim every at in 0..word.size { word[at] == 0 }

  if holes.is_empty() { return }
  hole = holes[holes.size - 1]
  others = holes[..holes.size - 1]
  narrow = range_list(0, word.size).map(at => product(word[at], label(at) ^ label(hole)))
  prove every at in 0..word.size { (narrow[at] == 0) == (word[at] == 0 or at == hole) } by {
    only_zero_gives_zero(word[at], label(at) ^ label(hole))
  }

  zero_and_one(label(hole))
  prove every degree in 0..others.size { syndrome_of(narrow, degree, narrow.size) == 0 } by {
    syndromes_narrow(narrow, word, hole, degree, word.size)
  }

  sparse_codeword_is_zero(narrow, others)
  syndrome_of_zeros(narrow, 0, word.size)
  one_byte_changes(narrow, word, hole, 0, word.size)
}

proof fn holes_fill_one_way(a: [u8], b: [u8], holes: [Int]) {
  require is_codeword(a, holes.size), is_codeword(b, holes.size)
  require are_holes(holes, a.size), is_same_outside(holes, a, b)
  claim a == b

  difference = range_list(0, a.size).map(at => a[at] ^ b[at])
  prove every degree in 0..holes.size { syndrome_of(difference, degree, a.size) == 0 } by {
    syndromes_add(difference, a, b, 1, degree, a.size)
  }

  sparse_codeword_is_zero(difference, holes)
}

// One wrong byte makes the syndromes a geometric series, whose ratio is its label.
proof fn wrong_byte_shows(word: [u8], syndromes: [u8]) {
  require syndromes.size >= 2, word.size <= max_word_size
  require every degree, value in syndromes { value == syndrome_of(word, degree, word.size) }
  claim every sent: List<u8> {
    if is_codeword(sent, syndromes.size) and is_one_off(word, sent) {
      sent.size == word.size
        and every at in 0..word.size { word[at] == sent[at] or is_geometric(syndromes, label(at)) }
    }
  } by {
    prove every at in 0..word.size {
      word[at] == sent[at] or is_geometric(syndromes, label(at))
    } by {
      if word[at] != sent[at] { syndromes_are_geometric(word, sent, syndromes, at) }
    }
  }
}

proof fn syndromes_are_geometric(word: [u8], sent: [u8], syndromes: [u8], wrong: Int) {
  require is_codeword(sent, syndromes.size), sent.size == word.size, syndromes.size >= 2
  require every degree, value in syndromes { value == syndrome_of(word, degree, word.size) }
  require 0 <= wrong < word.size,
    every at in 0..word.size { (at == wrong) == (sent[at] != word[at]) }
  claim is_geometric(syndromes, label(wrong))

  error = sent[wrong] ^ word[wrong]
  prove every degree, value in syndromes {
    value == product(error, power(label(wrong), degree))
  } by {
    one_byte_changes(sent, word, wrong, degree, word.size)
  }

  prove every degree in 1..syndromes.size {
    syndromes[degree] == product(syndromes[degree - 1], label(wrong))
  } by {
    factors_group(error, power(label(wrong), degree - 1), label(wrong))
  }
}
