import codec
import random
import sha256

fn refusal(message_size: Int, shortest_piece: Int, message: Str) -> Text {
  _ = encode(Layout(message_size, shortest_piece), message) catch e { return "{e}" }
  "accepted"
}

test refusal {
  1000, 20, "" => "a message of this size needs pieces of at least 24 bits"
  -1, 64, ""   => "a message has 0 to 35184372088832 bytes, not -1"
  3, 64, "ab"  => "the layout is for a message of 3 bytes, not 2"
  0, 16, ""    => "accepted"
}

test "a spare that's out of range is refused, and the range is named" {
  spare = each(-1, 101)
  reason = ("{Layout(34, 96, spare).spare_size} bytes") catch e { "{e}" }
  expect reason == "a spare is 0 to 100 percent, not {spare}"
}

test "with no spare, or a spare of 0, the note's stream is as it always was" {
  note = "Meet me at the north gate at dawn."
  stream = encode(each(Layout(34, 96), Layout(34, 96, 0)), note)
  expect stream.size == 440
  expect codec.hex(sha256.sha256(stream.to_bytes())[..8]) == "36f97dc1e4f18c82"
}

test "a stream can be stored and torn as plain bytes" (message: List<u8>) {
  layout = Layout(message.size, 8 * 8)
  stored = encode(layout, message).to_bytes()
  var pieces = List<Bits>(), start = 0
  while start < stored.size {
    end = if start + 17 > stored.size { stored.size } else { start + 9 }
    pieces.push(Bits.from_bytes(stored[start..end]))
    start = end
  }

  expect decode(layout, pieces.reversed()).outcome == :complete(message)
}

test "a piece from the start of each gap completes the message" (message: List<u8>) {
  layout = Layout(message.size, 64)
  stream = encode(layout, message)
  var pieces: List<Bits> = [stream.snatch(stream.size / 2, 64)]
  if decode(layout, pieces).outcome is :incomplete(partial) {
    for Gap { in_stream, .. } in partial.gaps {
      pieces.push(stream.snatch(in_stream.start, max(in_stream.end - in_stream.start, 64)))
    }
  }

  expect decode(layout, pieces).outcome == :complete(message)
}

test "a receiver with the wrong message size doesn't get a wrong message" {
  message = "Meet me at the north gate at dawn."
  stream = encode(Layout(message.size, 96), message)
  wrong_size = message.size + each(-20, -2, -1, 1, 2, 4, 20)
  expect decode(Layout(wrong_size, 96), [stream]).outcome is not :complete(_)
}

fn flipped(bits: Bits, at: Int) -> Bits {
  Bits.from_bools(List.filled_by(bits.size, i => bits.bit(i) != (i == at)))
}

fn erased_sector() -> Bits { Bits.from_bytes(List.filled(512, u8(0xff))) }

test "scraps that come with a whole copy are still judged, one by one" {
  message = random.new(1).bytes(10_000)
  layout = Layout(message.size, 32_768)
  stream = encode(layout, message)
  scrap = stream.slice(1000, 1160)
  report = decode(layout, [stream, scrap, flipped(scrap, 80), Bits.zeros(160), erased_sector()])
  expect report.outcome == :complete(message) and report.conflicts.is_empty()
  expect report.placements == [:placed(0), :fitted(1000), :misfit, :ambiguous, :misfit]
}

test "an erased sector is ambiguous if the message has room for it" {
  var message = random.new(1).bytes(10_000)
  message[4000..6000].fill(0xff)
  layout = Layout(message.size, 32_768)
  report = decode(layout, [encode(layout, message), erased_sector()])
  expect report.outcome == :complete(message) and report.placements == [:placed(0), :ambiguous]
}

test "a repair without a vote wins, even against ten pieces" {
  layout = Layout(34, 96, 20)
  dawn = encode(layout, "Meet me at the north gate at dawn.")
  dusk = encode(layout, "Meet me at the north gate at dusk.")

  report = decode(layout, List.filled(10, dawn.slice(0, 406)) + [dusk])
  expect report.outcome is :repaired(repaired)
    and repaired.message == "Meet me at the north gate at dusk.".bytes
  expect report.conflicts is [conflict]
    and conflict.bit_count == 18
    and conflict.sides == (List.filled_by(10, id => id), [10])

  expect decode(layout, List.filled(10, dawn) + [dusk]).outcome is :repaired(voted)
    and voted.message == "Meet me at the north gate at dawn.".bytes
}
