import codec
import sha256
import ./model
import ./samples { Recipe, Sample, Spare }

expect encode(Layout(3, 64), "ab") fails WrongSize { expected: 3, actual: 2 }

test "the stream is the one that the model writes" (recipe: Recipe) {
  Sample { layout, plan, message, stream, .. } = recipe.sample()
  expect stream == Bits.from_bools(model.encode(plan, message))
  expect unweave(layout, stream).to_bytes() == concat([message, checksum(message)])
}

test "with a spare, the stream is still the model's" (recipe: Recipe, spare: Spare) {
  Sample { plan, message, stream, .. } = recipe.sample(spare)
  expect stream == Bits.from_bools(model.encode(plan, message))
}

test "a row may be longer than a word" {
  Sample { layout, plan, message, stream, .. } = Sample(:noise, 2000, each(4200, 6000, 20_000))
  expect layout.row_size >= 64
  expect stream == Bits.from_bools(model.encode(plan, message))
  expect unweave(layout, stream).to_bytes().starts_with(message)
}

test "a marker shows at the start of each block, and nowhere else in the loop" (recipe: Recipe) {
  Sample { layout, stream, .. } = recipe.sample()
  marker = "0".repeat(layout.row_size) + "1"
  looped = "{stream}{stream}"
  for at in 0..stream.size {
    expect looped.bytes[at..].starts_with(marker) == (at % layout.block_size == 0)
  }
}

// Streams outlive the program that wrote them, so this must never change.
test "the format is fixed" {
  blocks = [
    "0000 1000 1110 1100 1001 1101",
    "0000 1100 1011 1101 1100 1010",
    "0000 1010 1100 1110 1010 1101",
    "0000 1110 1101 1011 1000 1000",
  ]

  expect "{encode(Layout(2, 24), "hi")}" == blocks.join("").replace(" ", "")
}

// The start of the SHA-256 of a stream, whose message is made by a fixed rule.
fn fingerprint(message_size: Size, shortest_piece: Int, spare: Int = 0) -> Text {
  message = List.filled_by(message_size, i => u8.wrap(i * i + i / 251))
  stream = encode(Layout(message_size, shortest_piece, spare), message)
  codec.hex(sha256.sha256(stream.to_bytes())[..8])
}

// Nor may these. They came from a separate encoder, and agree with the first version of this one.
test fingerprint {
  0, 16              => "41db43546ed43c7a"
  100, 64            => "e3d79d486d2c4f78"
  1_000, 24          => "df5efc3f566c2aa4"
  10_000, 256        => "506caa9db0bf7f27"
  10_000, 4_096      => "a6572cc0dd42a982"
  10_000, 5_200      => "e2194bc03d25ecec"
  100_000, 48        => "a6df3c57079cd1ae"
  100_000, 65_536    => "1f90902b5fa3c733"
  100_000, 1_000_000 => "855574380cfba51f"
}

// Nor these, which have spare data, and came from a separate encoder too.
test fingerprint {
  0, 72, 100         => "0674e459d4c6eab7"
  34, 96, 1          => "c56de65c723e7112"
  34, 4_096, 50      => "72db8b245d92d210"
  1_000, 64, 100     => "50fb72551fdd9857"
  10_000, 256, 20    => "a6f31da6b7299f02"
  100_000, 65_536, 5 => "858512358fbf55ba"
}
