import random
import ./model { Plan }
import ./samples { Spare, least_piece }

type MessageSize = Int where 0 <= it <= max_message_size

expect Layout(-1, 100) fails :bad_message_size(-1)
expect Layout(max_message_size + 1, 100) fails :bad_message_size(_)
expect Layout(10, Int.min_value()) fails :piece_too_short(16)
expect Layout(10, Int.max_value()).block_count == 1
expect Layout(34, 96, -1) fails :bad_spare(-1)
expect Layout(34, 96, 101) fails :bad_spare(101)
expect Layout(0, 72, 100) succeeds
expect Layout(max_message_size, 72, 100) succeeds

test "the block in the module's picture" {
  layout = Layout(19, 40)
  expect (layout.block_size, layout.row_size, layout.number_size) == (40, 6, 3)
  expect (layout.cargo_per_block(), layout.block_count) == (25, 8)
  expect [0, 4, 5, 27].map(slot => layout.slot_offset(slot)) == [7, 11, 13, 39]
}

test "a refusal names the shortest piece that's accepted" (message_size: MessageSize) {
  needed = least_piece(message_size)
  expect needed <= 72
  expect Layout(message_size, needed - 1) fails :piece_too_short(_)
  expect Size.of(Layout(message_size, needed).stream_size()) is not none
}

test "the blocks hold the cargo, and none is spare" (message_size: MessageSize, extra: u32) {
  shortest_piece = least_piece(message_size) + extra
  layout = Layout(message_size, shortest_piece)
  expect layout.block_size <= shortest_piece
  expect layout.block_count == layout.cargo_size().ceil_div(layout.cargo_per_block())

  slots = slot_count(layout.block_size)
  expect layout.slot_offset(slots - 1) < layout.block_size <= layout.slot_offset(slots)
}

test "no shorter block has enough slots" {
  for slots in 4..5000 {
    size = block_size_for(slots)
    expect slot_count(size - 8) < slots <= slot_count(size)
  }
}

fn Layout.plan(self) -> Plan {
  Plan {
    message_size: @message_size,
    spare_size: @spare_size,
    block_size: @block_size,
    block_count: @block_count,
    row_size: @row_size,
    number_size: @number_size,
  }
}

test "the dimensions are the model's, at every scale" (seed: u32) {
  var rng = random.new(seed)
  for _ in 0..40 {
    message_size = rng.below(1 << rng.between(0, 45))
    shortest_piece = least_piece(message_size) + rng.below(1 << rng.between(0, 50))
    expect Layout(message_size, shortest_piece).plan() == Plan(message_size, shortest_piece)
  }
}

test "with a spare, the dimensions are still the model's" (spare: Spare, seed: u32) {
  var rng = random.new(seed)
  for _ in 0..40 {
    size = rng.below(1 << rng.between(0, 45))
    needed = least_piece(size, spare)
    expect Layout(size, needed - 1, spare) fails :piece_too_short(_)

    promised = needed + rng.below(1 << rng.between(0, 50))
    expect Layout(size, promised, spare).plan() == Plan(size, promised, spare)
  }
}

fn dimensions(message_size: Int, shortest_piece: Int) -> (Int, Int, Int, Int) {
  layout = Layout(message_size, shortest_piece)
  (layout.block_size, layout.block_count, layout.row_size, layout.number_size)
}

// Stored streams depend on these, so they must never change, even if the model does.
test dimensions {
  0, 16                                         => (16, 6, 4, 3)
  100, 64                                       => (64, 19, 8, 5)
  10_000, 256                                   => (256, 371, 16, 9)
  10_000, 5_001                                 => (4_856, 17, 69, 5)
  1_000_000, 64                                 => (64, 258_066, 8, 18)
  1_000_000, 4_096                              => (4_096, 2_022, 64, 11)
  1_000_000, 65_536                             => (65_040, 124, 255, 7)
  1_000_000, 1_099_511_627_776                  => (8_005_696, 1, 2_829, 0)
  1_000_000_000, 12_000                         => (12_000, 680_215, 109, 20)
  1_000_000_000, 100_000_000                    => (98_785_320, 81, 9_939, 7)
  35_184_372_088_832, 72                        => (72, 25_588_634_246_427, 8, 45)
  35_184_372_088_832, 4_294_967_296             => (4_294_901_792, 65_539, 65_535, 17)
  35_184_372_088_832, 4_611_686_018_427_387_904 => (281_475_010_265_128, 1, 16_777_217, 0)
}
