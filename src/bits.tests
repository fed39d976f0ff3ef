import random

type Count = Int where 0 <= it <= 200

fn random_bools(seed: u32, size: Size) -> List<Bool> {
  random.new(seed).bytes(size).map(byte => byte < 128)
}

expect "{Bits.from_bytes([0x80, 0x05])}" == "1000000000000101"
expect Bits.parse("101000001")?.to_bytes() == [0xa0, 0x80]
expect Bits.parse("") == Bits.zeros(0)
expect Bits.parse("012") is none

test "bytes come back as they went in" (bytes: List<u8>) {
  expect Bits.from_bytes(bytes).to_bytes() == bytes
}

test "text comes back as the same bits" (values: List<Bool>) {
  bits = Bits.from_bools(values)
  expect Bits.parse("{bits}") == bits
}

test "a slice has the bits that a list's slice has" (seed: u32, start: Count, size: Count) {
  values = random_bools(seed, start + size + each(0, 70))
  sliced = Bits.from_bools(values).slice(start, start + size)
  expect sliced == Bits.from_bools(values[start..start + size])
}

test "set_from touches only its own stretch" (seed: u32, at: Count, from: Count, size: Count) {
  source = random_bools(seed, from + size + 70)
  var target = Bits.zeros(at + size + each(0, 70))
  target.set_from(at, Bits.from_bools(source), from, size)
  expected = List.filled_by(target.size, i => at <= i < at + size and source[from + i - at])
  expect target == Bits.from_bools(expected)
}

test "a snatch goes round as often as it has to" (seed: u32, start: Count, rest: Count, size: u8) {
  values = random_bools(seed, start + 1 + rest)
  expected = List.filled_by(size, i => values[(start + i) % values.size])
  expect Bits.from_bools(values).snatch(start, size) == Bits.from_bools(expected)
}

test "a search finds the one odd bit, or else the end" (from: Count, odd: Count, size: Count) {
  value = each(true, false)
  bits = Bits.from_bools(List.filled_by(size, at => (at == odd) == value))
  expect bits.find_or_end(value, from) == if from <= odd < size { odd } else { size }
}
