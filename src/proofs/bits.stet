// What each operation on a word does to each of its bits.

part of bits

proof fn bit_of_and(a: u64, b: u64, place: Int) {
  about is_set(a & b, place)
  claim is_set(a & b, place) == (is_set(a, place) and is_set(b, place))
}

proof fn bit_of_or(a: u64, b: u64, place: Int) {
  about is_set(a | b, place)
  claim is_set(a | b, place) == (is_set(a, place) or is_set(b, place))
}

proof fn bit_of_xor(a: u64, b: u64, place: Int) {
  about is_set(a ^ b, place)
  claim is_set(a ^ b, place) == (is_set(a, place) != is_set(b, place))
}

proof fn bit_of_not(word: u64, place: Int) {
  about is_set(~word, place)
  claim is_set(~word, place) == (0 <= place < 64 and not is_set(word, place))
}

proof fn bit_of_left_shift(word: u64, count: Int, place: Int) {
  require 0 <= count < 64

  about is_set(word <<% count, place)
  claim is_set(word <<% count, place) == (place >= 0 and is_set(word, place + count))
}

proof fn bit_of_right_shift(word: u64, count: Int, place: Int) {
  require 0 <= count < 64

  about is_set(word >> count, place)
  claim is_set(word >> count, place) == (place < 64 and is_set(word, place - count))
}

proof fn bit_of_constant(word: u64, place: Int) {
  about is_set(word, place)
  claim if is_set(word, place) { 0 <= place < 64 and word != 0 }
  claim if word == 1 { is_set(word, place) == (place == 63) }
}

internal proof fn first_one(word: u64) {
  claim if word != 0 { is_set(word, word.leading_zeros()) }
  claim every place in 0..64 {
    if place < word.leading_zeros() { not is_set(word, place) }
  }
}

internal proof fn last_one(word: u64) {
  claim if word != 0 { is_set(word, 63 - word.trailing_zeros()) }
}

spec fn byte_of(word: u64, index: Int) -> u8 {
  if 0 <= index < 8 { u8.wrap(word >> (56 - 8 * index)) } else { 0 }
}

spec fn is_word_at(word: u64, bytes: [u8], at: Int) -> Bool {
  every index in 0..8 { byte_of(word, index) == (bytes.get(at + index) else 0) }
}

proof fn bit_of_bytes(word: u64, bytes: [u8], at: Int) {
  require at >= 0, byte_of(word, at / 8 % 8) == (bytes.get(at / 8) else 0)
  claim is_set(word, at % 64) == is_one_in(bytes, at)
}

// Positions in a loop count up by one as far as its seam, and then start again.
internal proof fn goes_round(loop_size: Int, start: Int, done: Int, size: Int) {
  spec at = around(loop_size, start + done)

  require loop_size > 0, start >= 0, done >= 0, size >= 0, at + size <= loop_size

  claim every i in done..done + size { around(loop_size, start + i) == at + i - done }
  claim around(loop_size, start + done + size) == if at + size == loop_size { 0 } else { at + size }
}

// Going part of the way round a loop and then on is the same as going all the way.
internal proof fn goes_on(loop_size: Int, at: Int, further: Int) {
  require loop_size > 0
  claim around(loop_size, around(loop_size, at) + further) == around(loop_size, at + further)
}

internal proof fn full_byte_is_all_ones(bytes: [u8], i: Int) {
  require 0 <= i < bytes.size
  claim (bytes[i] == 0xff) == every at in 8 * i..8 * i + 8 { is_one_in(bytes, at) }
}

internal proof fn same_bits_same_byte(a: [u8], b: [u8], i: Int) {
  require 0 <= i < min(a.size, b.size)
  claim (a[i] == b[i]) == every at in 8 * i..8 * i + 8 { is_one_in(a, at) == is_one_in(b, at) }
}

internal proof fn same_bits_same_bytes(a: [u8], b: [u8]) {
  require a.size == b.size
  claim (a == b) == every at in 0..8 * a.size { is_one_in(a, at) == is_one_in(b, at) }

  if every at in 0..8 * a.size { is_one_in(a, at) == is_one_in(b, at) } {
    prove every i in 0..a.size { a[i] == b[i] } by {
      prove every place in 0..8 { (a[i] >> (7 - place)) & 1 == (b[i] >> (7 - place)) & 1 }
    }
  }
}

// This is why `==` can compare whole words.
internal proof fn same_ones_same_bits(a: Bits, b: Bits) {
  require a.size == b.size, every at in 0..a.size { a.is_one(at) == b.is_one(at) }
  claim identical(a, b)

  prove every i in 0..a.words.size { a.words[i] == b.words[i] } by {
    difference = a.words[i] ^ b.words[i]
    first_one(difference)
    prove has_one(a.words, 64 * i + difference.leading_zeros())
      == has_one(b.words, 64 * i + difference.leading_zeros())
  }
}
