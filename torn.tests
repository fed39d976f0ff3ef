import codec
import random
import sha256
import ./src/samples { flipped }

const note = "Meet me at the north gate at dawn."

fn refusal(message_size: Int, shortest_piece: Int, message: Str) -> Text {
  _ = encode(Layout(message_size, shortest_piece), message) catch e { return "{e}" }
  "accepted"
}

test refusal {
  1000, 20, "" => "a message of this size needs pieces of at least 24 bits"
  -1, 64, ""   => "a message has 0 to 35184372088832 bytes, not -1"
  3, 64, "ab"  => "the layout is for a message of 3 bytes, not 2"
  0, 16, ""    => "accepted"
}

test "a spare that's out of range is refused, and the range is named" {
  spare = each(-1, 101)
  reason = ("{Layout(34, 96, spare).spare_size} bytes") catch e { "{e}" }
  expect reason == "a spare is 0 to 100 percent, not {spare}"
}

test "with no spare, or a spare of 0, the note's stream is as it always was" {
  stream = encode(each(Layout(34, 96), Layout(34, 96, 0)), note)
  expect stream.size == 440
  expect codec.hex(sha256.sha256(stream.to_bytes())[..8]) == "36f97dc1e4f18c82"
}

test "a stream can be stored and torn as plain bytes" (message: List<u8>) {
  layout = Layout(message.size, 8 * 8)
  stored = encode(layout, message).to_bytes()
  var pieces = List<Bits>(), start = 0
  while start < stored.size {
    end = if start + 17 > stored.size { stored.size } else { start + 9 }
    pieces.push(Bits.from_bytes(stored[start..end]))
    start = end
  }

  expect decode(layout, pieces.reversed()).outcome == :complete(message)
}

test "a piece from the start of each gap completes the message" (message: List<u8>) {
  layout = Layout(message.size, 64)
  stream = encode(layout, message)
  var pieces: List<Bits> = [stream.snatch(stream.size / 2, 64)]
  if decode(layout, pieces).outcome is :incomplete(partial) {
    for Gap { in_stream, .. } in partial.gaps {
      pieces.push(stream.snatch(in_stream.start, max(in_stream.end - in_stream.start, 64)))
    }
  }

  expect decode(layout, pieces).outcome == :complete(message)
}

test "a receiver with the wrong message size doesn't get a wrong message" {
  stream = encode(Layout(note.size, 96), note)
  wrong_size = note.size + each(-20, -2, -1, 1, 2, 4, 20)
  expect decode(Layout(wrong_size, 96), [stream]).outcome is not :complete(_)
}

fn erased_sector() -> Bits { Bits.from_bytes(List.filled(512, u8(0xff))) }

test "scraps that come with a whole copy are still judged, one by one" {
  message = random.new(1).bytes(10_000)
  layout = Layout(message.size, 32_768)
  stream = encode(layout, message)
  scrap = stream.slice(1000, 1160)
  report = decode(layout, [stream, scrap, flipped(scrap, 80), Bits.zeros(160), erased_sector()])
  expect report.outcome == :complete(message) and report.conflicts.is_empty()
  expect report.placements == [:placed(0), :fitted(1000), :misfit, :ambiguous, :misfit]
}

test "an erased sector is ambiguous if the message has room for it" {
  var message = random.new(1).bytes(10_000)
  message[4000..6000].fill(0xff)
  layout = Layout(message.size, 32_768)
  report = decode(layout, [encode(layout, message), erased_sector()])
  expect report.outcome == :complete(message) and report.placements == [:placed(0), :ambiguous]
}

test "a repair without a vote wins, even against ten pieces" {
  layout = Layout(34, 96, 20)
  dawn = encode(layout, note)
  dusk = encode(layout, "Meet me at the north gate at dusk.")

  report = decode(layout, List.filled(10, dawn.slice(0, 406)) + [dusk])
  expect report.outcome is :repaired(repaired)
    and repaired.message == "Meet me at the north gate at dusk.".bytes
  expect report.conflicts is [conflict]
    and conflict.bit_count == 18
    and conflict.sides == (List.filled_by(10, id => id), [10])

  expect decode(layout, List.filled(10, dawn) + [dusk]).outcome is :repaired(voted)
    and voted.message == note.bytes
}

fn span(start: Int, end: Int) -> Span { Span { start, end } }

fn gaps_of(report: Report) -> List<Gap> {
  :incomplete(partial) = report.outcome else panic("the outcome isn't incomplete")
  partial.gaps
}

// The last piece has whatever is left.
fn cut_every(size: Int, bits: Bits) -> List<Bits> {
  List.filled_by(
    bits.size.ceil_div(size),
    i => bits.slice(i * size, min((i + 1) * size, bits.size)),
  )
}

test "one lost stretch makes two gaps if it crosses the seam" {
  layout = Layout(note.size, 96)
  report = decode(layout, [encode(layout, note).slice(40, 400)])
  expect report.placements == [:placed(40)] and report.conflicts.is_empty()
  expect gaps_of(report) == [
    Gap { in_message: span(0, 24), in_stream: span(13, 40) },
    Gap { in_message: span(272, 272), in_stream: span(400, 405) },
  ]
}

test "a piece of no bits, or of one, is ambiguous" {
  layout = Layout(note.size, 96)
  report = decode(layout, [encode(layout, note), Bits.zeros(0), Bits.from_bools([true])])
  expect report.placements == [:placed(0), :ambiguous, :ambiguous]
  expect report.outcome == :complete(note.bytes) and report.conflicts.is_empty()
}

test "the zeros that fill up a piece's last byte are taken for damage" {
  layout = Layout(note.size, 96)
  stream = encode(layout, note)
  rest = stream.slice(104, 440)
  exact = decode(layout, [stream.slice(0, 108), rest])
  expect exact.outcome == :complete(note.bytes) and exact.conflicts.is_empty()

  on_payload = decode(layout, [Bits.from_bytes(stream.slice(0, 108).to_bytes()), rest])
  expect on_payload.placements == [:placed(0), :placed(104)]
  expect on_payload.conflicts
    == [Conflict { sides: ([0], [1]), in_stream: span(108, 111), bit_count: 3 }]
  expect gaps_of(on_payload) == [Gap { in_message: span(73, 76), in_stream: span(108, 111) }]

  on_fence = decode(layout, [Bits.from_bytes(stream.slice(0, 113).to_bytes()), rest])
  expect on_fence.placements == [:misfit, :placed(104)] and on_fence.conflicts.is_empty()
  expect gaps_of(on_fence) == [Gap { in_message: span(0, 70), in_stream: span(13, 104) }]
}

test "one damaged fence loses a whole recording, unless it's cut up" {
  layout = Layout(note.size, 96, 20)
  stream = encode(layout, note)
  expect stream.size == 672

  recording = flipped(stream.snatch(0, 3 * stream.size), 9)
  whole = decode(layout, [recording])
  expect whole.placements == [:misfit] and whole.conflicts.is_empty()
  expect gaps_of(whole) is [gap] and gap.in_message == span(0, 272)

  cut = decode(layout, cut_every(320, recording))
  starts = [320, 640, 288, 608, 256, 576]
  expect cut.placements == [Placement.misfit] + starts.map(start => Placement.placed(start))
  expect cut.outcome == :complete(note.bytes) and cut.conflicts.is_empty()
}

test "a damaged block number misplaces a piece, and a conflict shows it" {
  layout = Layout(note.size, 96)
  stream = encode(layout, note)
  report = decode(layout, [stream, flipped(stream.slice(0, 88), 10)])
  expect report.placements == [:placed(0), :placed(88)]
  expect report.conflicts
    == [Conflict { sides: ([0], [1]), in_stream: span(102, 173), bit_count: 30 }]
  expect gaps_of(report).size == 18
}

test "two scraps that claim the same hole are both fitted, and conflict" {
  layout = Layout(note.size, 96)
  stream = encode(layout, note)
  (snatch, scrap) = (stream.snatch(160, 390), stream.slice(110, 160))
  one = decode(layout, [snatch, scrap])
  expect one.placements == [:placed(160), :fitted(110)]
  expect one.outcome == :complete(note.bytes) and one.conflicts.is_empty()

  two = decode(layout, [snatch, scrap, flipped(scrap, 20)])
  expect two.placements == [:placed(160), :fitted(110), :fitted(110)]
  expect two.conflicts == [Conflict { sides: ([1], [2]), in_stream: span(130, 131), bit_count: 1 }]
  expect gaps_of(two) == [Gap { in_message: span(93, 94), in_stream: span(130, 131) }]
}

fn decode_without_every_512th_bit(layout: Layout, message: [u8]) -> Report {
  pieces = cut_every(512, encode(layout, message))
  decode(layout, pieces.map(piece => piece.slice(0, piece.size - 1)))
}

test "a little loss at regular intervals defeats the largest spare at one size" {
  report = decode_without_every_512th_bit(Layout(6800, 256, 100), random.new(1).bytes(6800))
  expect report.placements == List.filled_by(255, i => Placement.placed(512 * i))
  expect gaps_of(report).size == 126 and report.conflicts.is_empty()
}

test "the same loss is repaired by a smaller spare at another size" {
  message = random.new(1).bytes(10_000)
  report = decode_without_every_512th_bit(Layout(message.size, 256, 20), message)
  expect report.placements == List.filled_by(227, i => Placement.placed(512 * i))
  expect report.conflicts.is_empty()
  expect report.outcome is :repaired(repaired)
    and repaired.message == message
    and repaired.repairs.size == 185
}
