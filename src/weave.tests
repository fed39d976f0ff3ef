import ./model
import ./samples { Recipe, Sample }

expect encode(Layout(3, 64), "ab") fails WrongSize { expected: 3, actual: 2 }

test "the stream is the one that the model writes" (recipe: Recipe) {
  Sample { layout, message, stream, .. } = recipe.sample()
  expect stream == Bits.from_bools(model.encode(layout, message))
  expect unweave(layout, stream).to_bytes() == concat([message, checksum(message)])
}

test "a row may be longer than a word" {
  Sample { layout, message, stream, .. } = Sample(:noise, 2000, each(4200, 6000, 20_000))
  expect layout.row_size >= 64
  expect stream == Bits.from_bools(model.encode(layout, message))
  expect unweave(layout, stream).to_bytes().starts_with(message)
}

test "a marker shows at the start of each block, and nowhere else in the loop" (recipe: Recipe) {
  Sample { layout, stream, .. } = recipe.sample()
  marker = "0".repeat(layout.row_size) + "1"
  looped = "{stream}{stream}"
  for at in 0..stream.size {
    expect looped.bytes[at..].starts_with(marker) == (at % layout.block_size == 0)
  }
}

// Streams outlive the program that wrote them, so this must never change.
test "the format is fixed" {
  blocks = [
    "0000 1000 1110 1100 1001 1101",
    "0000 1100 1011 1101 1100 1010",
    "0000 1010 1100 1110 1010 1101",
    "0000 1110 1101 1011 1000 1000",
  ]

  expect "{encode(Layout(2, 24), "hi")}" == blocks.join("").replace(" ", "")
}
