import random
import ./model

type PayloadSize = Int where 1 <= it <= 1200
type SpareSize = Int where 0 <= it <= 40

test "the spare data is the model's" (size: PayloadSize, spare_size: SpareSize, seed: u32) {
  payload = random.new(seed).bytes(size)
  expect with_spare(payload, spare_size) == model.with_spare(payload, spare_size)
}

// This cargo has four columns, with ten check bytes in each.
test "a stretch as long as the spare data is rebuilt, and a longer one isn't" {
  sent = with_spare(random.new(1).bytes(901), 40)
  start = each(0, 1, 450, 880, 900)
  var heard = copy sent, known = List.filled(sent.size, u8(0xff))
  heard[start..start + 40].fill(0)
  known[start..start + 40].fill(0)
  expect rebuild(heard, known, 901) == sent

  known[start + 40] = 0x7f
  expect rebuild(heard, known, 901) is none
}
