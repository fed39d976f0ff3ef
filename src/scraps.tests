import ./model
import ./samples { Recipe, Sample, flipped }

fn agrees(places: Places, expected: [Int]) -> Bool {
  match places {
    :nowhere => expected.is_empty()
    :only(start) => expected == [start]
    :several(first, second) => first != second and expected.has(first) and expected.has(second)
  }
}

test "every scrap of a small stream has the places that the model finds by its marks" {
  Sample { layout, stream, .. } = Sample(each(:noise, :zeros, :ones), 4, 24)
  board = Board(layout)
  marks = model.marks(layout)
  for start in 0..stream.size {
    for size in 0..layout.block_size {
      scrap = stream.snatch(start, size)
      expect agrees(find_places(layout, board, scrap), model.places(marks, scrap))
    }
  }
}

test "so does a damaged scrap" (recipe: Recipe, start: u16, size: u8, damage: u8) {
  Sample { layout, stream, .. } = recipe.sample()
  whole = stream.snatch(start % stream.size, 1 + size % (layout.block_size - 1))
  scrap = flipped(whole, damage % whole.size)
  expect agrees(find_places(layout, Board(layout), scrap), model.places(model.marks(layout), scrap))
}
