// A Reed-Solomon code, for up to 255 bytes at a time.
//
// Each position of a word has a label, which is a byte other than zero. The word's syndrome of
// degree d is the sum of its bytes, each times the d-th power of its label. A codeword with n check
// bytes is a word whose first n syndromes are zero. Any n of its bytes then follow from the others.

part proofs/codeword

import ./field {
  divide, factor_distributes, factors_group, factors_swap, only_zero_gives_zero, power, product,
  product_distributes, raise, times, zero_and_one,
}
import ./recurrence { is_geometric, is_root, shortest_recurrence }

internal const max_word_size = 255

// Rebuilds the bytes at `holes`, and corrects others that are wrong. A hole uses up one check byte,
// and a wrong byte two. If too many are wrong the answer is too, so the caller has to check it.
internal fn mend(word: [u8], holes: [Int], check_size: Int) -> List<u8> {
  require check_size <= word.size <= max_word_size
  proved require holes.size <= check_size, are_holes(holes, word.size)
  claim result.size == word.size
  claim every sent: List<u8> {
    if is_codeword(sent, check_size) and is_same_outside(holes, word, sent) { result == sent }
  }

  claim every sent: List<u8> {
    if is_codeword(sent, check_size)
        and is_one_off(word, sent)
        and holes.is_empty()
        and check_size >= 2 {
      result == sent
    }
  }

  filled = fill(word, holes)
  prove every sent: List<u8> {
    if is_codeword(sent, check_size) and is_same_outside(holes, word, sent) { filled == sent }
  } by {
    holes_fill_one_way(filled, sent, holes)
  }

  syndromes = List.filled_by(check_size, degree => syndrome(filled, degree))
  proof if holes.is_empty() and check_size >= 2 { wrong_byte_shows(word, syndromes) }
  if syndromes.all(value => value == 0) { return filled }

  // If the wrong bytes can't be found, they may all be check bytes, which nobody needs.
  suspects = with_wrong_bytes(holes, syndromes, word.size) else return filled
  corrected = fill(word, suspects)
  prove every sent: List<u8> {
    if is_codeword(sent, check_size) and is_same_outside(suspects, word, sent) { corrected == sent }
  } by {
    holes_fill_one_way(corrected, sent, suspects)
  }

  corrected
}

// Returns the holes and the positions of the wrong bytes, or none if too many are wrong to find.
fn with_wrong_bytes(holes: [Int], syndromes: [u8], word_size: Size) -> List<Int>? {
  proved require holes.size <= syndromes.size <= word_size <= max_word_size
  proved require are_holes(holes, word_size)
  claim if result is some(suspects) {
    are_holes(suspects, word_size) and suspects.size <= syndromes.size
  }

  claim every at in 0..word_size {
    if holes.is_empty() and is_geometric(syndromes, label(at)) {
      result is some(suspects) and suspects.has(at)
    }
  }

  // Each wrong byte adds a geometric series to the syndromes, whose ratio is its label.
  recurrence = shortest_recurrence(without_holes(syndromes, holes))
  wrong_count = recurrence.size - 1
  if holes.size + 2 * wrong_count > syndromes.size { return none }

  is_suspect = List.filled_by(word_size, at => holes.has(at) or is_root(recurrence, label(at)))
  suspects = positions_of(is_suspect)
  if suspects.size == holes.size + wrong_count { suspects } else { none }
}

// Cancels what each hole adds to the syndromes, which leaves one fewer each time.
fn without_holes(syndromes: [u8], holes: [Int]) -> List<u8> {
  proved require holes.size <= syndromes.size, are_holes(holes, max_word_size)
  claim result.size == syndromes.size - holes.size
  claim if holes.is_empty() { result == syndromes }

  var terms = copy syndromes
  for hole in holes {
    terms = List.filled_by(terms.size - 1, i => terms[i + 1] ^ times(terms[i], label(hole)))
  }

  terms
}

internal fn positions_of(is_hole: [Bool]) -> List<Int> {
  claim are_holes(result, is_hole.size) and result.size == is_hole.count_of(true)
  claim every at in 0..is_hole.size { result.has(at) == is_hole[at] }

  var holes = List<Int>()
  for at in 0..is_hole.size {
    if is_hole[at] { holes.push(at) }
  }

  holes
}

// Sets the bytes at `holes` so that the word is a codeword, with a check byte for each hole. That
// serves both to make check bytes and to rebuild lost bytes.
internal fn fill(take word: List<u8>, holes: [Int]) -> List<u8> {
  proved require word.size <= max_word_size, are_holes(holes, word.size)
  claim is_codeword(result, holes.size) and is_same_outside(holes, result, word)

  var unit = List.filled(word.size, u8(0)), filled = word
  for degree in 0..holes.size {
    // A multiple of the next unit clears one more syndrome, and leaves the earlier ones at zero.
    invariant is_codeword(filled, degree) and is_same_outside(holes, filled, old word)

    unit = widened(unit, holes[..degree], holes[degree])
    excess = syndrome(filled, degree)
    spec before = filled
    add_multiple(edit filled, unit, holes[..degree + 1], excess)
    proof one_more_is_cleared(filled, before, unit, holes[..degree + 1], excess)
  }

  filled
}

// The unit of n holes is the word that's zero outside them, and whose first n syndromes are zeros
// and then a one. Given the unit of `holes`, this returns the unit of one more.
fn widened(unit: [u8], holes: [Int], new_hole: Int) -> List<u8> {
  proved require unit.size <= max_word_size, are_holes(holes, unit.size), is_unit(unit, holes)
  proved require 0 <= new_hole < unit.size, not holes.has(new_hole)
  claim result.size == unit.size and is_unit(result, holes + [new_hole])

  var wider = List.filled(unit.size, u8(0)), sum: u8 = 0
  proof syndrome_of_zeros(wider, 0, wider.size)
  for done, at in holes {
    invariant wider.size == unit.size and sum == syndrome_of(wider, 0, wider.size)
    invariant every i in 0..unit.size {
      if holes[..done].has(i) {
        product(wider[i], label(i) ^ label(new_hole)) == unit[i]
      } else {
        wider[i] == 0
      }
    }

    spec before = wider
    wider[at] = divide(unit[at], label(at) ^ label(new_hole))
    sum ^= wider[at]
    proof one_byte_changes(before, wider, at, 0, wider.size)
  }

  spec before = wider
  wider[new_hole] = if holes.is_empty() { 1 } else { sum }
  proof one_byte_changes(before, wider, new_hole, 0, wider.size)
  proof unit_is_widened(unit, wider, holes, new_hole)
  wider
}

fn add_multiple(edit word: List<u8>, unit: [u8], holes: [Int], factor: u8) {
  proved require unit.size == word.size, are_holes(holes, word.size), is_unit(unit, holes)
  claim is_sum(word, old word, unit, factor)

  proof zero_and_one(factor)
  for done, at in holes {
    invariant every i in 0..word.size {
      word[i] == (old word)[i] ^ if holes[..done].has(i) { product(unit[i], factor) } else { 0 }
    }

    word[at] ^= times(unit[at], factor)
  }
}

fn syndrome(word: [u8], degree: Int) -> u8 {
  proved require word.size <= max_word_size, 0 <= degree < max_word_size
  claim result == syndrome_of(word, degree, word.size)

  var sum: u8 = 0
  for at, byte in word { sum ^= times(byte, raise(label(at), degree)) }

  sum
}

fn label(at: Int) -> u8 {
  proved require 0 <= at < max_word_size

  u8(at + 1)
}

// The rest is the same, in the terms that claims use.

// The syndrome of the bytes before `end`.
spec fn syndrome_of(word: [u8], degree: Int, end: Int) -> u8 {
  opaque
  if not (0 < end <= min(word.size, max_word_size)) { return 0 }
  syndrome_of(word, degree, end - 1) ^ product(word[end - 1], power(label(end - 1), degree))
}

internal spec fn is_codeword(word: [u8], check_size: Int) -> Bool {
  word.size <= max_word_size
    and every degree in 0..check_size { syndrome_of(word, degree, word.size) == 0 }
}

// They're different positions in a word of this size.
internal spec fn are_holes(holes: [Int], size: Int) -> Bool {
  holes.size <= size and every i in 0..holes.size {
    0 <= holes[i] < size and every j in 0..i { holes[j] != holes[i] }
  }
}

internal spec fn is_same_outside(holes: [Int], a: [u8], b: [u8]) -> Bool {
  a.size == b.size and every at in 0..a.size { holes.has(at) or a[at] == b[at] }
}

// They differ in no more than one byte.
internal spec fn is_one_off(a: [u8], b: [u8]) -> Bool {
  opaque
  a.size == b.size and every i in 0..a.size {
    a[i] == b[i] or every j in 0..a.size { j == i or a[j] == b[j] }
  }
}

spec fn is_unit(word: [u8], holes: [Int]) -> Bool {
  is_zero_outside = every at in 0..word.size { holes.has(at) or word[at] == 0 }
  is_zero_outside and every degree in 0..holes.size {
    syndrome_of(word, degree, word.size) == if degree == holes.size - 1 { 1 } else { 0 }
  }
}

// `sum` is `a` plus `b` times the factor.
spec fn is_sum(sum: [u8], a: [u8], b: [u8], factor: u8) -> Bool {
  sum.size == a.size
    and sum.size == b.size
    and every at in 0..sum.size { sum[at] == a[at] ^ product(b[at], factor) }
}
