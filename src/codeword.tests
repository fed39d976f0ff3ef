import random
import ./model

type WordSize = Int where 1 <= it <= max_word_size

// Every position of a word, in a random order.
fn positions(size: Size, edit rng: random.Rng) -> List<Int> {
  var all = List.filled_by(size, at => at)
  rng.shuffle(edit all)
  all
}

fn random_codeword(size: Size, check_size: Size, edit rng: random.Rng) -> List<u8> {
  fill(rng.bytes(size), List.filled_by(check_size, i => size - check_size + i))
}

test "the check bytes are the model's" (size: WordSize, seed: u32) {
  var rng = random.new(seed)
  check_size = rng.between(0, min(size, 20))
  word = random_codeword(size, check_size, edit rng)
  expect word[size - check_size..] == model.check_bytes(word[..size - check_size], check_size)
}

test "any bytes can be lost, one for each check byte" (size: WordSize, seed: u32) {
  var rng = random.new(seed)
  check_size = rng.between(0, size)
  sent = random_codeword(size, check_size, edit rng)
  holes = copy positions(size, edit rng)[..check_size]
  var heard = copy sent
  for at in holes { heard[at] = 0 }
  expect fill(heard, holes) == sent
}

test "a hole uses up one check byte, and a wrong byte two" (size: WordSize, seed: u32) {
  var rng = random.new(seed)
  check_size = rng.between(0, size)
  sent = random_codeword(size, check_size, edit rng)
  hole_count = rng.between(0, check_size)
  most_wrong = (check_size - hole_count) / 2
  wrong_count = each(most_wrong, rng.between(0, most_wrong))
  spoiled = positions(size, edit rng)

  var heard = copy sent
  for at in spoiled[..hole_count + wrong_count] { heard[at] ^= u8(rng.between(1, 255)) }
  expect mend(heard, spoiled[..hole_count], check_size) == sent
}

test "a word with too many wrong bytes to find is left as it is" {
  var rng = random.new(1)
  var heard = random_codeword(100, 20, edit rng)
  for at in 80..100 { heard[at] ^= u8(rng.between(1, 255)) }
  expect mend(heard, [], 20) == heard
}
