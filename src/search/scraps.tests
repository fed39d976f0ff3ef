import ../model
import ../samples { Recipe, Sample, Texture, flipped }
import ./helpers { agrees, lay_all }

test "every scrap of a small stream has the places that the model finds by its marks" {
  Sample { layout, plan, stream, .. } = Sample(each(:noise, :zeros, :ones), 4, 24)
  board = Board(layout)
  marks = model.marks(plan)
  for start in 0..stream.size {
    for size in 0..layout.block_size {
      scrap = stream.snatch(start, size)
      expect agrees(find_places_by_marks(layout, board, scrap), model.places(marks, scrap))
    }
  }
}

test "so does a damaged scrap" (recipe: Recipe, start: u16, size: u8, damage: u8) {
  Sample { layout, plan, stream, .. } = recipe.sample()
  whole = stream.snatch(start % stream.size, 1 + size % (layout.block_size - 1))
  scrap = flipped(whole, damage % whole.size)
  expect agrees(
    find_places_by_marks(layout, Board(layout), scrap),
    model.places(model.marks(plan), scrap),
  )
}

// `find_places` only uses the index once its credit has run out, so this asks it directly too.
test "the index hides no place, even after gaps have been filled" (texture: Texture, seed: u32) {
  set_time_limit(120s)
  sample = Sample(texture, 1400, 56, seed)
  Sample { layout, plan, stream, .. } = sample
  var board = Board(layout), known = model.marks(plan), index = ScrapIndex(layout)
  for round in 0..2 {
    pile = sample.listen(300, (1 + seed % 6) * stream.size, seed ^ u32(round))
    lay_all(pile, edit board, edit known)
    for scrap in sample.listen(55, 500, seed ^ u32(round + 2)).pieces {
      expected = model.places(known, scrap)
      expect agrees(find_places(layout, board, scrap, edit index), expected)
      if index.look_up(layout, board, scrap) is some(places) { expect agrees(places, expected) }
    }
  }
}

test "the index finds a scrap at every start, including across the seam" {
  Sample { layout, stream, .. } = Sample(:noise, 600, 80)
  var board = Board(layout), index = ScrapIndex(layout)
  board.lay(stream, 0)
  for start in 0..stream.size {
    expect find_places(layout, board, stream.snatch(start, 50), edit index) == :only(start)
  }
}
