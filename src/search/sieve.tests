import random
import ../model
import ../samples { Sample, Texture, flipped }
import ./helpers { agrees, lay_all }

// Only a sieve that has been used a good deal has any forks, so this asks it the same things again.
test "a sieve hides no place as it grows, whatever its step and the bit that it goes by" {
  set_time_limit(120s)
  texture = each(Texture.all)
  (promised, step) = each((160, 12), (1200, 16), (1200, 35))
  seed = u32(Int(texture) + step)
  sample = Sample(texture, 900, promised, seed)
  Sample { layout, plan, stream, .. } = sample
  var board = Board(layout), known = model.marks(plan), rng = random.new(seed)
  lay_all(sample.listen(300, 2 * stream.size, seed), edit board, edit known)
  var sieve = Sieve(layout, board, step)
  phases: List<Size> = List.filled_by(step, phase => phase)
  for round in 1..3 {
    wholes = sample.listen(layout.block_size - 1, 5 * promised, seed ^ u32(round)).pieces
    for whole in wholes {
      scrap = flipped(whole, rng.below(2 * whole.size + 1))
      expected = model.places(known, scrap)
      for _ in 0..8 {
        var hunt = Hunt { patience: 1 << 40, suspect: rng.between(0, scrap.size) }
        base = rng.below(2) * hunt.suspect
        expect sieve.search(proof_only(layout), board, scrap, base, phases, edit hunt)
          and agrees(hunt.places, expected)
      }
    }

    lay_all(sample.listen(300, 3 * stream.size, ~seed), edit board, edit known)
  }
}

test "a sieve says so if it gives up" {
  Sample { layout, stream, .. } = Sample(:noise, 600, 80)
  var board = Board(layout)
  board.lay(stream, 0)
  var sieve = Sieve(layout, board, 16), hunt = Hunt { patience: 10, suspect: 0 }
  expect not sieve.search(proof_only(layout), board, stream.snatch(4000, 50), 0, [0, 1], edit hunt)
}
