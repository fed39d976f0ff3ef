// No way of tearing any kind of message, with any promise or spare, may take minutes to decode.
// This draws combinations of them, for a megabyte.

import random { Rng }
import /bench/salvage { Content, Salvage, Tearing }

// Loose enough for a busy machine. A search whose work grows with the stream's size times the
// number of scraps takes many times longer.
const limit = 10s

fn draw_content(edit rng: Rng) -> Content {
  fill = rng.choice([u8(0), ' ', 0xaa, 0xff]) else panic("there's a choice")
  match rng.below(4) {
    0 => :noise
    1 => :letters("ACGT")
    2 => :flags(odds: 2 << rng.below(7))
    else =>
      :padded(fill: fill, longest_run: 100 << rng.below(11), longest_record: 1 << rng.below(7))
  }
}

fn draw_tearing(promised: Int, edit rng: Rng) -> Tearing {
  short = promised * rng.between(50, 95) / 100
  match rng.below(4) {
    0 => :snatches(loops: rng.between(2, 15), shortest: short, longest: short)
    1 => :snatches(loops: rng.between(2, 15), shortest: 0, longest: 2 * promised)
    2 => :second_copy(scrap_size: min(160 << rng.below(6), short))
    else => :sectors(fill: rng.choice([u8(0), 0xaa, 0xff]) else panic("there's a choice"))
  }
}

fn main() {
  var rng = random.new(1)
  for _ in 0..60 {
    promised = 256 << rng.below(13)
    salvage = Salvage {
      content: draw_content(edit rng),
      size: 1_000_000,
      promised,
      tearing: draw_tearing(promised, edit rng),
      spare: if rng.below(2) == 0 { 0 } else { rng.between(1, 100) },
    }

    _ = salvage.decode_within(limit)
  }
}
