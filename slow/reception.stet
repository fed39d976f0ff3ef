// Millions of snatches that are all shorter than promised have to take at most 20 s. That leaves
// little room, so run this on an idle machine, with `stet build slow/reception.stet`.

import /bench/salvage { Salvage }

fn main() -> u8 {
  for (size, promised, snatch, spare) in [
    (1_000_000, 128, 80, 0),
    (1_000_000, 128, 80, 20),
    (4_000_000, 256, 150, 0),
  ] {
    heap = Salvage {
      content: :noise,
      size,
      promised,
      tearing: :snatches(loops: 15, shortest: snatch, longest: snatch),
      spare,
    }

    (_, took) = heap.decode()
    Console.print("{heap} took {took}")
    if took > 20s { return 1 }
  }

  0
}
