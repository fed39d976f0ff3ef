// What a message holds mustn't make it much slower to decode. This cuts megabytes that are nearly
// all one byte, and holds each to the time that the same cuts of random bytes take.

import /bench/salvage { Content, Salvage }

// Loose enough for a busy machine. A search whose work grows with the stream's size times the
// scrap's takes many times longer.
fn allowance(for_noise: Duration) -> Duration { for_noise * 10 + 4s }

// Half of the snatches are scraps. Two loops' worth leave gaps, and ten leave hardly any.
fn check_contents(promised: Int, loops: Int) {
  noise = Salvage {
    content: :noise,
    size: 1_000_000,
    promised,
    tearing: :snatches(loops: loops, shortest: 0, longest: 2 * promised - 1),
  }

  (_, for_noise) = noise.decode()
  for fill in [u8(0x00), 0xaa, 0xff] {
    for (run, record) in [(4_000, 1), (100_000, 1), (100_000, 64), (100_000, 100_000)] {
      content = Content.padded(fill: fill, longest_run: run, longest_record: record)
      _ = Salvage { ..noise, content }.decode_within(allowance(for_noise))
    }
  }
}

fn main() {
  for promised in [1 << 15, 1 << 20, 1 << 23] {
    for loops in [2, 10] { check_contents(promised, loops) }
  }
}
