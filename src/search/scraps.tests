import random
import ../model
import ../samples { Pile, Recipe, Sample, Texture, flipped }
import ./leaf { Hunt }
import ./sieve { Sieve }

fn agrees(places: Places, expected: [Int]) -> Bool {
  match places {
    :nowhere => expected.is_empty()
    :only(start) => expected == [start]
    :several(first, second) => first != second and expected.has(first) and expected.has(second)
  }
}

// Lays the pieces on both the board and the model's list of what's known.
fn lay_all(pile: Pile, edit board: Board, edit known: List<Bool?>) {
  for id, piece in pile.pieces {
    board.lay(piece, pile.starts[id])
    for i in 0..piece.size { known[(pile.starts[id] + i) % known.size] = piece.bit(i) }
  }
}

test "every scrap of a small stream has the places that the model finds by its marks" {
  Sample { layout, plan, stream, .. } = Sample(each(:noise, :zeros, :ones), 4, 24)
  board = Board(layout)
  marks = model.marks(plan)
  for start in 0..stream.size {
    for size in 0..layout.block_size {
      scrap = stream.snatch(start, size)
      expect agrees(find_places_by_marks(layout, board, scrap), model.places(marks, scrap))
    }
  }
}

test "so does a damaged scrap" (recipe: Recipe, start: u16, size: u8, damage: u8) {
  Sample { layout, plan, stream, .. } = recipe.sample()
  whole = stream.snatch(start % stream.size, 1 + size % (layout.block_size - 1))
  scrap = flipped(whole, damage % whole.size)
  expect agrees(
    find_places_by_marks(layout, Board(layout), scrap),
    model.places(model.marks(plan), scrap),
  )
}

// `find_places` only uses the index once its credit has run out, so this asks it directly too.
test "the index hides no place, even after gaps have been filled" (texture: Texture, seed: u32) {
  set_time_limit(120s)
  sample = Sample(texture, 1400, 56, seed)
  Sample { layout, plan, stream, .. } = sample
  var board = Board(layout), known = model.marks(plan), index = ScrapIndex(layout)
  for round in 0..2 {
    pile = sample.listen(300, (1 + seed % 6) * stream.size, seed ^ u32(round))
    lay_all(pile, edit board, edit known)
    for scrap in sample.listen(55, 500, seed ^ u32(round + 2)).pieces {
      expected = model.places(known, scrap)
      expect agrees(find_places(layout, board, scrap, edit index), expected)
      if index.look_up(layout, board, scrap) is some(places) { expect agrees(places, expected) }
    }
  }
}

test "the index finds a scrap at every start, including across the seam" {
  Sample { layout, stream, .. } = Sample(:noise, 600, 80)
  var board = Board(layout), index = ScrapIndex(layout)
  board.lay(stream, 0)
  for start in 0..stream.size {
    expect find_places(layout, board, stream.snatch(start, 50), edit index) == :only(start)
  }
}

// Only a sieve that has been used a good deal has any forks, so this asks it the same things again.
test "a sieve hides no place as it grows, whatever its step and the bit that it goes by" {
  set_time_limit(120s)
  texture = each(Texture.all)
  (promised, step) = each((160, 12), (1200, 16), (1200, 35))
  seed = u32(Int(texture) + step)
  sample = Sample(texture, 900, promised, seed)
  Sample { layout, plan, stream, .. } = sample
  var board = Board(layout), known = model.marks(plan), rng = random.new(seed)
  lay_all(sample.listen(300, 2 * stream.size, seed), edit board, edit known)
  var sieve = Sieve(layout, board, step)
  phases: List<Size> = List.filled_by(step, phase => phase)
  for round in 1..3 {
    wholes = sample.listen(layout.block_size - 1, 5 * promised, seed ^ u32(round)).pieces
    for whole in wholes {
      scrap = flipped(whole, rng.below(2 * whole.size + 1))
      expected = model.places(known, scrap)
      for _ in 0..8 {
        var hunt = Hunt { patience: 1 << 40, suspect: rng.between(0, scrap.size) }
        base = rng.below(2) * hunt.suspect
        expect sieve.search(proof_only(layout), board, scrap, base, phases, edit hunt)
          and agrees(hunt.places, expected)
      }
    }

    lay_all(sample.listen(300, 3 * stream.size, ~seed), edit board, edit known)
  }
}

test "a sieve says so if it gives up" {
  Sample { layout, stream, .. } = Sample(:noise, 600, 80)
  var board = Board(layout)
  board.lay(stream, 0)
  var sieve = Sieve(layout, board, 16), hunt = Hunt { patience: 10, suspect: 0 }
  expect not sieve.search(proof_only(layout), board, stream.snatch(4000, 50), 0, [0, 1], edit hunt)
}

// A slide is right for any scrap, though it's only chosen for those that are mostly ones.
test "a slide hides no place, whether or not the scrap is damaged" (recipe: Recipe) {
  sample = recipe.sample()
  Sample { layout, plan, stream, .. } = sample
  var board = Board(layout), known = model.marks(plan)
  lay_all(sample.listen(300, each(0, 1, 4) * stream.size, recipe.seed), edit board, edit known)
  for id, whole in sample.listen(layout.block_size - 1, 400, ~recipe.seed).pieces {
    scrap = if id % 2 == 0 { whole } else { flipped(whole, whole.size / 2) }
    expect agrees(find_places_by_sliding(board, scrap), model.places(known, scrap))
  }
}

test "a slide finds a scrap of erased memory at every start, including across the seam" {
  Sample { layout, stream, .. } = Sample(:erased, 100, 400)
  var board = Board(layout)
  board.lay(stream, 0)
  known = List.filled_by(stream.size, at => some(stream.bit(at)))
  for start in 0..stream.size {
    scrap = stream.snatch(start, 200)
    expect agrees(find_places_by_sliding(board, scrap), model.places(known, scrap))
  }
}
