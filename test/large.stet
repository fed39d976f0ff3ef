// Decodes a megabyte from a few hundred thousand snatches, a quarter of them scraps.

import /bench/salvage { Salvage }

fn main() {
  (report, _) = Salvage {
    content: :noise,
    size: 1_000_000,
    promised: 256,
    tearing: :snatches(loops: 20, shortest: 0, longest: 1023),
  }.decode()

  if report.outcome is not :complete(_) { panic("the message didn't come back") }
}
