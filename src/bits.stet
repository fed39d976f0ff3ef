// A string of bits of any length, since a cut needn't fall between two bytes.

part proofs/bits

// The first bit is the highest bit of the first word. Whatever follows the last bit is kept zero,
// which `==` and `word_at` rely on.
pub type Bits { words: List<u64> = [], pub readonly size: Size = 0 }
  where words.size == (size + 63) / 64
  claim every at in @size..64 * @words.size { not has_one(@words, at) }

Bits is Equal

Bits is Shown {
  fn text(self) -> Text {
    var digits = ""
    for at in 0..@size {
      digits.push(if @bit(at) { '1' } else { '0' })
    }

    digits
  }
}

pub fn Bits.zeros(size: Size) -> Bits {
  claim result.size == size
  claim every at in 0..size { not result.is_one(at) }

  Bits { words: List.filled((size + 63) / 64, u64(0)), size }
}

// Takes each byte's highest bit first.
pub fn Bits.from_bytes(bytes: [u8]) -> Bits {
  claim result.size == 8 * bytes.size
  claim every at in 0..result.size { result.is_one(at) == is_one_in(bytes, at) }

  words = List.filled_by(bytes.size.ceil_div(8), i => load_word(bytes, 8 * i))
  prove every at in 0..64 * words.size { has_one(words, at) == is_one_in(bytes, at) } by {
    bit_of_bytes(words[at / 64], bytes, at)
  }

  Bits { words, size: 8 * bytes.size }
}

// Returns the eight bytes that begin at `at`, with zeros for any that are past the end.
fn load_word(bytes: [u8], at: Int) -> u64 {
  require 0 <= at < bytes.size

  claim is_word_at(result, bytes, at)

  bytes.be64(at) else bytes[at..].load_le64_padded().swap_bytes()
}

pub fn Bits.from_bools(values: [Bool]) -> Bits {
  claim result.size == values.size
  claim every at, value in values { result.is_one(at) == value }

  var bits = Bits.zeros(values.size)
  for at, value in values {
    invariant every i in 0..values.size { bits.is_one(i) == (i < at and values[i]) }

    if value { bits.set(at) }
  }

  bits
}

// Reads text such as "0110". Returns none if it has any other character.
pub fn Bits.parse(digits: Str) -> Bits? {
  if not digits.bytes.all(digit => digit is '0' | '1') { return none }
  Bits.from_bools(digits.bytes.map(digit => digit == '1'))
}

// Fills up the last byte with zeros. To get the same bits back, keep `size` as well, and `slice`
// what `from_bytes` returns.
pub fn Bits.to_bytes(self) -> List<u8> {
  claim result.size == (@size + 7) / 8
  claim every at in 0..8 * result.size { is_one_in(result, at) == @is_one(at) }

  var bytes = List.filled(8 * @words.size, u8(0))
  for i, word in @words {
    invariant every at in 0..8 * i { bytes[at] == byte_of(@words[at / 8], at % 8) }

    bytes.store_be64(8 * i, word)
    prove is_word_at(word, bytes, 8 * i)
  }

  prove every at in 0..64 * @words.size { has_one(@words, at) == is_one_in(bytes, at) } by {
    bit_of_bytes(@words[at / 64], bytes, at)
  }

  bytes.truncate(@size.ceil_div(8))
  bytes
}

pub fn Bits.bit(self, at: Int) -> Bool {
  require 0 <= at < @size

  claim result == @is_one(at)

  (@words[at / 64] >> (63 - at % 64)) & 1 == 1
}

// `bit`, for claims, which need an answer at every position.
pub spec fn Bits.is_one(self, at: Int) -> Bool { 0 <= at < @size and has_one(@words, at) }

// The same for bytes, each of which begins with its highest bit.
pub spec fn is_one_in(bytes: [u8], at: Int) -> Bool {
  0 <= at < 8 * bytes.size and (bytes[at / 8] >> (7 - at % 8)) & 1 == 1
}

spec fn has_one(words: [u64], at: Int) -> Bool {
  0 <= at < 64 * words.size and is_set(words[at / 64], at % 64)
}

// Counts from the word's highest bit.
internal spec fn is_set(word: u64, place: Int) -> Bool {
  opaque
  0 <= place < 64 and (word >> (63 - place)) & 1 == 1
}

// Returns the bits from `start` up to, but not including, `end`.
pub fn Bits.slice(self, start: Int, end: Int) -> Bits {
  require 0 <= start <= end <= @size

  claim result.size == end - start
  claim every i in 0..end - start { result.is_one(i) == @is_one(start + i) }

  size = end - start
  words = List.filled_by((size + 63) / 64, i => {
    @word_at(start + 64 * i) & leading_ones(size - 64 * i)
  })

  Bits { words, size }
}

// Returns `size` bits from `start` on, going round to the beginning whenever it reaches the end.
// That's what a listener catches of a looping broadcast.
pub fn Bits.snatch(self, start: Int, size: Size) -> Bits {
  require 0 <= start < @size

  claim result.is_cut_from(self, start) and result.size == size

  var caught = Bits.zeros(size)
  spec var done = 0
  each_lap(@size, start, size, lap => {
    invariant every i in 0..size {
      caught.is_one(i) == (i < done and @is_one(around(@size, start + i)))
    }

    prove lap.in_piece == done
    caught.set_from(lap.in_piece, self, lap.in_loop, lap.size)
    spec done += lap.size
  })

  caught
}

// These are the bits that a looping stream has from `start` on, with no damage.
pub spec fn Bits.is_cut_from(self, stream: Bits, start: Int) -> Bool {
  0 <= start < stream.size
    and every i in 0..@size { @is_one(i) == stream.is_one(around(stream.size, start + i)) }
}

// Where `at` falls in a loop.
pub spec fn around(loop_size: Int, at: Int) -> Int {
  opaque

  claim if loop_size > 0 { 0 <= result < loop_size }
  claim if 0 <= at < loop_size { result == at }

  if loop_size > 0 {
    at % loop_size + if at % loop_size < 0 { loop_size } else { 0 }
  } else {
    0
  }
}

// `at` is one of the `size` positions of a loop that begin at `start`, and may cross its seam.
internal spec fn is_in_stretch(loop_size: Int, start: Int, size: Int, at: Int) -> Bool {
  start <= at < start + size or at + loop_size < start + size
}

// A part of a piece that doesn't cross a loop's seam, and where it starts in each of the two.
internal data Lap { in_loop: Int, in_piece: Int, size: Int }

internal fn each_lap(loop_size: Int, start: Int, piece_size: Int, visit: fn(Lap)) {
  require 0 <= start < loop_size

  var in_loop = start, in_piece = 0
  while in_piece < piece_size {
    invariant 0 <= in_piece and 0 <= in_loop < loop_size
    invariant in_piece >= piece_size or in_loop == around(loop_size, start + in_piece)

    size = min(piece_size - in_piece, loop_size - in_loop)
    proof goes_round(loop_size, start, in_piece, size)
    visit(Lap { in_loop, in_piece, size })
    in_piece += size
    in_loop = 0
  }
}

internal fn Bits.set(edit self, at: Int) {
  require 0 <= at < @size

  claim @size == old @size
  claim every i in 0..@size { @is_one(i) == ((old self).is_one(i) or i == at) }

  @words[at / 64] |= u64(1) << (63 - at % 64)
}

internal fn Bits.clear(edit self, at: Int) {
  require 0 <= at < @size

  claim @size == old @size
  claim every i in 0..@size { @is_one(i) == ((old self).is_one(i) and i != at) }

  @words[at / 64] &= ~(u64(1) << (63 - at % 64))
}

// Returns the 64 bits that begin at `at`, with zeros for any that are past the end.
internal fn Bits.word_at(self, at: Int) -> u64 {
  require 0 <= at < @size

  claim every place in 0..64 { is_set(result, place) == @is_one(at + place) }

  head = @words[at / 64] <<% (at % 64)
  next = @words.get(at / 64 + 1) else return head
  head | (next >> 1 >> (63 - at % 64))
}

internal fn Bits.prefetch(self, at: Int) {
  @words.prefetch(at / 64)
  @words.prefetch(at / 64 + 3)
}

// Sets each bit from `at` on that is set in `word`, which mustn't have a one past the end.
internal fn Bits.set_word(edit self, at: Int, word: u64) {
  require 0 <= at < @size

  proved require every place in 0..64 {
    if is_set(word, place) { at + place < @size }
  }

  claim @size == old @size
  claim every i in 0..@size { @is_one(i) == ((old self).is_one(i) or is_set(word, i - at)) }

  @words[at / 64] |= word >> (at % 64)
  if at / 64 + 1 < @words.size { @words[at / 64 + 1] |= word <<% 1 <<% (63 - at % 64) }
  prove every i in 0..64 * @words.size {
    has_one(@words, i) == (has_one(old @words, i) or is_set(word, i - at))
  }
}

// Sets each of `size` bits from `at` on that is set in `source`, from `from` on.
internal fn Bits.set_from(edit self, at: Int, source: Bits, from: Int, size: Int) {
  require at + size <= @size, from + size <= source.size
  proved require at >= 0, from >= 0

  claim @size == old @size
  claim every i in 0..@size {
    @is_one(i) == ((old self).is_one(i) or (at <= i < at + size and source.is_one(from + i - at)))
  }

  for done in 0..size by 64 {
    @set_word(at + done, source.word_at(from + done) & leading_ones(size - done))
  }
}

internal fn Bits.inverted(self) -> Bits {
  claim result.size == @size
  claim every at in 0..@size { result.is_one(at) == not @is_one(at) }

  words = List.filled_by(@words.size, i => ~@words[i] & leading_ones(@size - 64 * i))
  Bits { words, size: @size }
}

internal fn Bits.masked(self, mask: Bits) -> Bits {
  require mask.size == @size

  claim result.size == @size
  claim every at in 0..@size { result.is_one(at) == (@is_one(at) and mask.is_one(at)) }

  Bits { words: List.filled_by(@words.size, i => @words[i] & mask.words[i]), size: @size }
}

internal fn Bits.xor(self, other: Bits) -> Bits {
  require other.size == @size

  claim result.size == @size
  claim every at in 0..@size { result.is_one(at) == (@is_one(at) != other.is_one(at)) }

  Bits { words: List.filled_by(@words.size, i => @words[i] ^ other.words[i]), size: @size }
}

// Returns the first position from `from` on whose bit is `value`, or the size if there's none.
internal fn Bits.find_or_end(self, value: Bool, from: Int) -> Int {
  proved require 0 <= from <= @size
  claim from <= result <= @size
  claim every at in from..result { @is_one(at) != value }
  claim result == @size or @is_one(result) == value

  for at in from..@size by 64 {
    invariant every i in from..min(at, @size) { @is_one(i) != value }

    word = @word_at(at)
    found = if value { word } else { ~word & leading_ones(@size - at) }
    proof first_one(found)
    if found != 0 { return at + found.leading_zeros() }
  }

  @size
}

// A mask for a word's first `count` bits, which is all of them if `count` is 64 or more.
internal fn leading_ones(count: Int) -> u64 {
  require count >= 0

  claim every place in 0..64 { is_set(result, place) == (place < count) }

  if count >= 64 { u64.max_value() } else { ~(u64.max_value() >> count) }
}
