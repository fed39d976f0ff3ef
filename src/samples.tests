// Messages and layouts for the other tests to draw from.

import random
import ./bits { Bits }
import ./layout { Layout }
import ./model { Plan }
import ./weave

// Anything but noise repeats itself, which makes pieces look alike. Zeros look like a marker, and
// an echo is an encoded stream, marks and all. Erased memory is ones, with a few other bytes.
pub type Texture = noise | zeros | ones | sparse | echo | erased
pub type SmallSize = Int where 0 <= it <= 120
pub type Slack = Int where 0 <= it <= 150
pub type Spare = Int where 1 <= it <= 100

// `slack` is how much longer the promised piece is than the shortest that's allowed.
pub data Recipe { texture: Texture, size: SmallSize, slack: Slack, seed: u32 }
pub data Sample { layout: Layout, plan: Plan, shortest_piece: Int, message: List<u8>, stream: Bits }

pub fn Recipe.sample(self, spare: Int = 0) -> Sample {
  Sample(@texture, @size, least_piece(@size, spare) + @slack, @seed, spare)
}

pub fn Sample.new(
  texture: Texture,
  size: Size,
  shortest_piece: Int,
  seed: u32 = 0,
  spare: Int = 0,
) -> Sample {
  layout = Layout(size, shortest_piece, spare)
  noise = random.new(seed).bytes(size)
  message = match texture {
    :noise => noise
    :zeros => List.filled(size, u8(0))
    :ones => List.filled(size, u8(255))
    :sparse => noise.map(byte => if byte.count_ones() <= 2 { byte } else { 0 })
    :echo => copy weave.encode(layout, noise).to_bytes()[..size]
    :erased => noise.map(byte => if byte.count_ones() <= 1 { ~byte } else { 255 })
  }

  plan = Plan(size, shortest_piece, spare)
  Sample { layout, plan, shortest_piece, message, stream: weave.encode(layout, message) }
}

pub fn least_piece(message_size: Int, spare: Int = 0) -> Int {
  _ = Layout(message_size, 0, spare) catch :piece_too_short(needed) { return needed }
  panic("an empty piece was accepted")
}

// Pieces, and where each was really cut from.
pub data Pile { pieces: List<Bits> = [], starts: List<Int> = [] }

// Cuts one copy of the stream into pieces of `least` to `most` bits, apart from the last, which
// takes what's left over as well.
pub fn Sample.tear(self, least: Int, most: Int, seed: u32) -> Pile {
  var rng = random.new(seed), pile = Pile {}, start = 0
  while start < @stream.size {
    cut = start + least + rng.below(most - least + 1)
    end = if cut + least > @stream.size { @stream.size } else { cut }
    pile.pieces.push(@stream.slice(start, end))
    pile.starts.push(start)
    start = end
  }

  pile
}

pub fn flipped(bits: Bits, at: Int) -> Bits {
  Bits.from_bools(List.filled_by(bits.size, i => bits.bit(i) != (i == at)))
}

// The whole stream, with the bits flipped that hold cargo bits `start..end`.
pub fn Sample.bad_copy(self, start: Int, end: Int) -> Bits {
  cells = model.cells(@plan)
  Bits.from_bools(List.filled_by(cells.size, at => {
    @stream.bit(at) != (cells[at] is :payload(bit) | :spare(bit) and start <= bit < end)
  }))
}

// Catches snatches of up to `most` bits at random, until there are `total` bits in all.
pub fn Sample.listen(self, most: Int, total: Int, seed: u32) -> Pile {
  var rng = random.new(seed), pile = Pile {}, heard = 0
  while heard < total {
    start = rng.below(@stream.size)
    size = rng.below(most + 1)
    pile.pieces.push(@stream.snatch(start, size))
    pile.starts.push(start)
    heard += size
  }

  pile
}
