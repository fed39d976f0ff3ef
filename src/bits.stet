// A string of bits of any length, since a cut needn't fall between two bytes.

// The first bit is the highest bit of the first word. Whatever follows the last bit is kept zero,
// which `==` and `word_at` rely on.
pub type Bits { words: List<u64> = [], pub readonly size: Size = 0 }
  where words.size == (size + 63) / 64

Bits is Equal

Bits is Shown {
  fn text(self) -> Text {
    var digits = ""
    for at in 0..@size {
      digits.push(if @bit(at) { '1' } else { '0' })
    }

    digits
  }
}

pub fn Bits.zeros(size: Size) -> Bits {
  Bits { words: List.filled((size + 63) / 64, u64(0)), size }
}

// Takes each byte's highest bit first.
pub fn Bits.from_bytes(bytes: [u8]) -> Bits {
  words = List.filled_by(bytes.size.ceil_div(8), i => {
    bytes.be64(8 * i) else bytes[8 * i..].load_le64_padded().swap_bytes()
  })

  Bits { words, size: 8 * bytes.size }
}

pub fn Bits.from_bools(values: [Bool]) -> Bits {
  var bits = Bits.zeros(values.size)
  for at, value in values {
    if value { bits.set(at) }
  }

  bits
}

// Reads text such as "0110". Returns none if it has any other character.
pub fn Bits.parse(digits: Str) -> Bits? {
  if not digits.bytes.all(digit => digit is '0' | '1') { return none }
  Bits.from_bools(digits.bytes.map(digit => digit == '1'))
}

// Fills up the last byte with zeros. To get the same bits back, keep `size` as well, and `slice`
// what `from_bytes` returns.
pub fn Bits.to_bytes(self) -> List<u8> {
  var bytes = List.filled(8 * @words.size, u8(0))
  for i, word in @words { bytes.store_be64(8 * i, word) }
  bytes.truncate(@size.ceil_div(8))
  bytes
}

pub fn Bits.bit(self, at: Int) -> Bool {
  require 0 <= at < @size

  claim result == @is_one(at)

  (@words[at / 64] >> (63 - at % 64)) & 1 == 1
}

// `bit`, for claims, which need an answer at every position.
pub spec fn Bits.is_one(self, at: Int) -> Bool {
  0 <= at < @size and (@words[at / 64] >> (63 - at % 64)) & 1 == 1
}

// Returns the bits from `start` up to, but not including, `end`.
pub fn Bits.slice(self, start: Int, end: Int) -> Bits {
  require 0 <= start <= end <= @size

  size = end - start
  words = List.filled_by((size + 63) / 64, i => {
    @word_at(start + 64 * i) & leading_ones(size - 64 * i)
  })

  Bits { words, size }
}

// Returns `size` bits from `start` on, going round to the beginning whenever it reaches the end.
// That's what a listener catches of a looping broadcast.
pub fn Bits.snatch(self, start: Int, size: Size) -> Bits {
  require 0 <= start < @size

  var caught = Bits.zeros(size)
  each_lap(@size, start, size, lap => caught.set_from(lap.in_piece, self, lap.in_loop, lap.size))
  caught
}

// A part of a piece that doesn't cross a loop's seam, and where it starts in each of the two.
internal data Lap { in_loop: Int, in_piece: Int, size: Int }

internal fn each_lap(loop_size: Int, start: Int, piece_size: Int, visit: fn(Lap)) {
  require 0 <= start < loop_size

  var in_loop = start, in_piece = 0
  while in_piece < piece_size {
    size = min(piece_size - in_piece, loop_size - in_loop)
    visit(Lap { in_loop, in_piece, size })
    in_piece += size
    in_loop = 0
  }
}

internal fn Bits.set(edit self, at: Int) {
  require 0 <= at < @size

  @words[at / 64] |= u64(1) << (63 - at % 64)
}

// Returns the 64 bits that begin at `at`, with zeros for any that are past the end.
internal fn Bits.word_at(self, at: Int) -> u64 {
  require 0 <= at < @size

  head = @words[at / 64] <<% (at % 64)
  next = @words.get(at / 64 + 1) else return head
  head | (next >> 1 >> (63 - at % 64))
}

// Sets each bit from `at` on that is set in `word`, which mustn't have a one past the end.
internal fn Bits.set_word(edit self, at: Int, word: u64) {
  require 0 <= at < @size

  @words[at / 64] |= word >> (at % 64)
  if at / 64 + 1 < @words.size { @words[at / 64 + 1] |= word <<% 1 <<% (63 - at % 64) }
}

// Sets each of `size` bits from `at` on that is set in `source`, from `from` on.
internal fn Bits.set_from(edit self, at: Int, source: Bits, from: Int, size: Int) {
  require at + size <= @size, from + size <= source.size

  for done in 0..size by 64 {
    @set_word(at + done, source.word_at(from + done) & leading_ones(size - done))
  }
}

internal fn Bits.inverted(self) -> Bits {
  words = List.filled_by(@words.size, i => ~@words[i] & leading_ones(@size - 64 * i))
  Bits { words, size: @size }
}

internal fn Bits.masked(self, mask: Bits) -> Bits {
  require mask.size == @size

  Bits { words: List.filled_by(@words.size, i => @words[i] & mask.words[i]), size: @size }
}

internal fn Bits.xor(self, other: Bits) -> Bits {
  require other.size == @size

  Bits { words: List.filled_by(@words.size, i => @words[i] ^ other.words[i]), size: @size }
}

// Returns the first position from `from` on whose bit is `value`, or the size if there's none.
internal fn Bits.find_or_end(self, value: Bool, from: Int) -> Int {
  for at in from..@size by 64 {
    word = @word_at(at)
    found = if value { word } else { ~word & leading_ones(@size - at) }
    if found != 0 { return at + found.leading_zeros() }
  }

  @size
}

// A mask for a word's first `count` bits, which is all of them if `count` is 64 or more.
internal fn leading_ones(count: Int) -> u64 {
  require count >= 0

  if count >= 64 { u64.max_value() } else { ~(u64.max_value() >> count) }
}
