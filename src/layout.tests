import ./samples { least_piece }

type MessageSize = Int where 0 <= it <= max_message_size

expect Layout(-1, 100) fails :bad_message_size(-1)
expect Layout(max_message_size + 1, 100) fails :bad_message_size(_)
expect Layout(10, Int.min_value()) fails :piece_too_short(16)
expect Layout(10, Int.max_value()).block_count == 1

test "the block in the module's picture" {
  layout = Layout(19, 40)
  expect (layout.block_size, layout.row_size, layout.number_size) == (40, 6, 3)
  expect (layout.payload_per_block(), layout.block_count) == (25, 8)
  expect [0, 4, 5, 27].map(slot => layout.slot_offset(slot)) == [7, 11, 13, 39]
}

test "a refusal names the shortest piece that's accepted" (message_size: MessageSize) {
  needed = least_piece(message_size)
  expect needed <= 72
  expect Layout(message_size, needed - 1) fails :piece_too_short(_)
  expect Size.of(Layout(message_size, needed).stream_size()) is not none
}

test "the blocks hold the payload, and none is spare" (message_size: MessageSize, extra: u32) {
  shortest_piece = least_piece(message_size) + extra
  layout = Layout(message_size, shortest_piece)
  expect layout.block_size <= shortest_piece
  expect layout.block_count == layout.payload_size().ceil_div(layout.payload_per_block())

  slots = slot_count(layout.block_size)
  expect layout.slot_offset(slots - 1) < layout.block_size <= layout.slot_offset(slots)
}

test "no shorter block has enough slots" {
  for slots in 4..5000 {
    size = block_size_for(slots)
    expect slot_count(size - 8) < slots <= slot_count(size)
  }
}
