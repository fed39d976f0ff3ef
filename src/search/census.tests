import ../layout { Layout }
import ../weave

test "the rare word of a sparse scrap is the one with its record" {
  var message = List.filled(2_000_000, u8(0))
  message[1_000_000] = 0xb5
  layout = Layout(message.size, 32_768)
  stream = weave.encode(layout, message)
  var board = Board(layout)
  board.lay(stream, 0)

  record = layout.position_of(8_000_000)
  found = Census(board).find_rare_word(stream.slice(record - 700, record + 700))
  expect 700 - 64 < found < 708
}
