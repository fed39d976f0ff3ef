import ./model
import ./samples { Recipe, Sample, Texture, flipped }

fn agrees(places: Places, expected: [Int]) -> Bool {
  match places {
    :nowhere => expected.is_empty()
    :only(start) => expected == [start]
    :several(first, second) => first != second and expected.has(first) and expected.has(second)
  }
}

test "every scrap of a small stream has the places that the model finds by its marks" {
  Sample { layout, plan, stream, .. } = Sample(each(:noise, :zeros, :ones), 4, 24)
  board = Board(layout)
  marks = model.marks(plan)
  for start in 0..stream.size {
    for size in 0..layout.block_size {
      scrap = stream.snatch(start, size)
      expect agrees(find_places_by_marks(layout, board, scrap), model.places(marks, scrap))
    }
  }
}

test "so does a damaged scrap" (recipe: Recipe, start: u16, size: u8, damage: u8) {
  Sample { layout, plan, stream, .. } = recipe.sample()
  whole = stream.snatch(start % stream.size, 1 + size % (layout.block_size - 1))
  scrap = flipped(whole, damage % whole.size)
  expect agrees(
    find_places_by_marks(layout, Board(layout), scrap),
    model.places(model.marks(plan), scrap),
  )
}

// The sample has some 350 blocks, since the index isn't used for just a few.
test "the index hides no place, even after gaps have been filled" (texture: Texture, seed: u32) {
  set_time_limit(120s)
  sample = Sample(texture, 1400, 56, seed)
  Sample { layout, plan, stream, .. } = sample
  var board = Board(layout), known = model.marks(plan), index = some(SeedIndex())
  for round in 0..2 {
    pile = sample.listen(300, (1 + seed % 6) * stream.size, seed ^ u32(round))
    for id, piece in pile.pieces {
      board.lay(piece, pile.starts[id])
      for i in 0..piece.size { known[(pile.starts[id] + i) % stream.size] = piece.bit(i) }
    }

    for scrap in sample.listen(55, 500, seed ^ u32(round + 2)).pieces {
      expect agrees(find_places(layout, board, scrap, edit index), model.places(known, scrap))
    }
  }
}

test "the index finds a scrap at every start, including across the seam" {
  Sample { layout, stream, .. } = Sample(:noise, 600, 80)
  var board = Board(layout), index = some(SeedIndex())
  board.lay(stream, 0)
  for start in 0..stream.size {
    expect find_places(layout, board, stream.snatch(start, 50), edit index) == :only(start)
  }
}
