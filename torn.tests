import codec
import sha256

fn refusal(message_size: Int, shortest_piece: Int, message: Str) -> Text {
  _ = encode(Layout(message_size, shortest_piece), message) catch e { return "{e}" }
  "accepted"
}

test refusal {
  1000, 20, "" => "a message of this size needs pieces of at least 24 bits"
  -1, 64, ""   => "a message has 0 to 35184372088832 bytes, not -1"
  3, 64, "ab"  => "the layout is for a message of 3 bytes, not 2"
  0, 16, ""    => "accepted"
}

test "a spare that's out of range is refused, and the range is named" {
  spare = each(-1, 101)
  reason = ("{Layout(34, 96, spare).spare_size} bytes") catch e { "{e}" }
  expect reason == "a spare is 0 to 100 percent, not {spare}"
}

test "with no spare, or a spare of 0, the note's stream is as it always was" {
  note = "Meet me at the north gate at dawn."
  stream = encode(each(Layout(34, 96), Layout(34, 96, 0)), note)
  expect stream.size == 440
  expect codec.hex(sha256.sha256(stream.to_bytes())[..8]) == "36f97dc1e4f18c82"
}

test "a stream can be stored and torn as plain bytes" (message: List<u8>) {
  layout = Layout(message.size, 8 * 8)
  stored = encode(layout, message).to_bytes()
  var pieces = List<Bits>(), start = 0
  while start < stored.size {
    end = if start + 17 > stored.size { stored.size } else { start + 9 }
    pieces.push(Bits.from_bytes(stored[start..end]))
    start = end
  }

  expect decode(layout, pieces.reversed()).outcome == :complete(message)
}

test "a piece from the start of each gap completes the message" (message: List<u8>) {
  layout = Layout(message.size, 64)
  stream = encode(layout, message)
  var pieces: List<Bits> = [stream.snatch(stream.size / 2, 64)]
  if decode(layout, pieces).outcome is :incomplete(partial) {
    for Gap { in_stream, .. } in partial.gaps {
      pieces.push(stream.snatch(in_stream.start, max(in_stream.end - in_stream.start, 64)))
    }
  }

  expect decode(layout, pieces).outcome == :complete(message)
}

test "a receiver with the wrong message size doesn't get a wrong message" {
  message = "Meet me at the north gate at dawn."
  stream = encode(Layout(message.size, 96), message)
  wrong_size = message.size + each(-20, -2, -1, 1, 2, 4, 20)
  expect decode(Layout(wrong_size, 96), [stream]).outcome is not :complete(_)
}
