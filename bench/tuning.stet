// Times the heaps by which the figures in src/search/tuning.stet are judged, or just those named.

import ./salvage { Salvage, Tearing }

// Each leans on a different part of the search, and takes about a second or less.
fn heaps() -> List<(Text, Salvage)> {
  [
    ("snatches", noise(200_000, promised: 128, :snatches(loops: 15, shortest: 80, longest: 80))),
    ("gappy", noise(100_000, promised: 64, :snatches(loops: 5, shortest: 0, longest: 64))),
    ("mixed", noise(1_000_000, promised: 256, :snatches(loops: 5, shortest: 0, longest: 1024))),
    ("torn", noise(5_000_000, promised: 65_536, :end_to_end(shortest: 0, longest: 131_072))),
    ("long", noise(5_000_000, promised: 1 << 20, :second_copy(scrap_size: 4096))),
    ("short", noise(1_000_000, promised: 32_768, :second_copy(scrap_size: 160))),
    ("tiny", noise(100_000, promised: 256, :second_copy(scrap_size: 24))),
    ("sectors", noise(10_000_000, promised: 32_768, :sectors(fill: 0xff))),
    ("sparse", image(10_000_000, promised: 1 << 20, fill: 0, longest_run: 100_000)),
    ("erased", image(3_000_000, promised: 32_768, fill: 0xff, longest_run: 4000)),
    ("flags", flags(2_000_000)),
  ]
}

fn noise(size: Int, promised: Int, tearing: Tearing) -> Salvage {
  Salvage { content: :noise, size, promised, tearing }
}

fn image(size: Int, promised: Int, fill: u8, longest_run: Int) -> Salvage {
  Salvage {
    content: :padded(fill: fill, longest_run: longest_run, longest_record: 64),
    size,
    promised,
    tearing: :snatches(loops: 10, shortest: 0, longest: 2 * promised),
  }
}

fn flags(size: Int) -> Salvage {
  Salvage { content: :flags(odds: 2), size, promised: 256, tearing: :second_copy(scrap_size: 160) }
}

fn main() {
  names = Env.args()
  for (name, salvage) in heaps() {
    if not names.is_empty() and not names.any(wanted => wanted == name) { continue }
    (_, took) = salvage.decode()
    Console.print("{name} {took.ms()} ms")
  }
}
