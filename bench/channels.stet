// Ways for a stream to be torn, lost and damaged on its way to a receiver.

import random { Rng }
import torn { Bits, Layout }
import ./salvage { draw_snatches }

pub type Channel =
  // One copy, cut after each bit with a chance of 1 in 512, with every piece in hand.
  | cut
  // One copy in pieces of 512 bits, of which this percentage is lost.
  | lossy(percentage: Int)
  // Snatches of 256 to 2,048 bits that add up to this many loops.
  | clean(loops: Int)
  // The same, with each bit flipped at a chance of 1 in `odds`.
  | noisy(loops: Int, odds: Int)

pub fn Channel.pieces(self, stream: Bits, edit rng: Rng) -> List<Bits> {
  match self {
    :cut => cut_at_random(stream, edit rng)
    :lossy(percentage) => all_but_some(stream, percentage, edit rng)
    :clean(loops) => snatches(stream, loops, edit rng)
    :noisy(loops, odds) => {
      caught = snatches(stream, loops, edit rng)
      caught.map(piece => with_static(piece, odds, edit rng))
    }
  }
}

fn cut_at_random(stream: Bits, edit rng: Rng) -> List<Bits> {
  var pieces = List<Bits>(), start = 0
  for end in 1..=stream.size {
    if end < stream.size and rng.below(512) != 0 { continue }
    pieces.push(stream.slice(start, end))
    start = end
  }

  pieces
}

fn all_but_some(stream: Bits, percentage: Int, edit rng: Rng) -> List<Bits> {
  var pieces = List.filled_by(stream.size.ceil_div(512), i => {
    stream.slice(512 * i, min(512 * i + 512, stream.size))
  })

  rng.shuffle(edit pieces)
  pieces.truncate(pieces.size * (100 - percentage) / 100)
  pieces
}

fn snatches(stream: Bits, loops: Int, edit rng: Rng) -> List<Bits> {
  cuts = draw_snatches(stream.size, loops, shortest: 256, longest: 2048, edit rng)
  cuts.map(cut => stream.snatch(cut.start, cut.size))
}

fn with_static(piece: Bits, odds: Int, edit rng: Rng) -> Bits {
  Bits.from_bools(List.filled_by(piece.size, at => piece.bit(at) != (rng.below(odds) == 0)))
}

// In how many trials a random message comes back. Panics if a wrong one ever does.
pub fn Channel.successes(self, layout: Layout, trials: Int) -> Int {
  var rng = random.new(1), count = 0
  for _ in 0..trials {
    message = rng.bytes(layout.message_size)
    pieces = @pieces(torn.encode(layout, message), edit rng)
    received = match torn.decode(layout, pieces).outcome {
      :complete(bytes) => bytes
      :repaired(repaired) => repaired.message
      :incomplete(_) | :corrupt(_) => continue
    }

    if received != message { panic("a wrong message came back") }
    count += 1
  }

  count
}
