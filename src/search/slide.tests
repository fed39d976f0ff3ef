import ../model
import ../samples { Recipe, Sample, flipped }
import ./helpers { agrees, lay_all }

// A slide is right for any scrap, though it's only chosen for those that are mostly ones.
test "a slide hides no place, whether or not the scrap is damaged" (recipe: Recipe) {
  sample = recipe.sample()
  Sample { layout, plan, stream, .. } = sample
  var board = Board(layout), known = model.marks(plan)
  lay_all(sample.listen(300, each(0, 1, 4) * stream.size, recipe.seed), edit board, edit known)
  for id, whole in sample.listen(layout.block_size - 1, 400, ~recipe.seed).pieces {
    scrap = if id % 2 == 0 { whole } else { flipped(whole, whole.size / 2) }
    expect agrees(find_places_by_sliding(board, scrap), model.places(known, scrap))
  }
}

test "a slide finds a scrap of erased memory at every start, including across the seam" {
  Sample { layout, stream, .. } = Sample(:erased, 100, 400)
  var board = Board(layout)
  board.lay(stream, 0)
  known = List.filled_by(stream.size, at => some(stream.bit(at)))
  for start in 0..stream.size {
    scrap = stream.snatch(start, 200)
    expect agrees(find_places_by_sliding(board, scrap), model.places(known, scrap))
  }
}
