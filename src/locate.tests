import ./samples { Recipe, Sample, Texture }

fn is_located_from_every_start(sample: Sample) -> Bool {
  every start in 0..sample.stream.size {
    locate(sample.layout, sample.stream.snatch(start, sample.shortest_piece)) == start
  }
}

test "a piece of the promised length is located wherever it's cut" (recipe: Recipe) {
  expect is_located_from_every_start(recipe.sample())
}

test "the seam of a loop is located, whatever the last block's number" {
  texture = each(Texture.all)
  for size in 0..40 {
    expect is_located_from_every_start(Sample(texture, size, 24))
  }
}

test "a piece with no marker isn't located" {
  piece = Bits.from_bytes(List.filled(8, u8(each(0x00, 0x55, 0xff))))
  expect locate(Layout(100, 64), piece) is none
}
