// Times the package on a message of the given number of bytes, and checks every placement.

import random
import torn { Layout }
import ./salvage { Salvage, Tearing }

fn tearings(promised: Int) -> List<Tearing> {
  [
    :end_to_end(shortest: promised, longest: 3 * promised),
    :end_to_end(shortest: 0, longest: 4 * promised),
    :end_to_end(shortest: 0, longest: promised),
    :snatches(loops: 5, shortest: 0, longest: 4 * promised),
    :snatches(loops: 5, shortest: 0, longest: promised),
    :snatches(loops: 15, shortest: 0, longest: 4 * promised),
  ]
}

fn time_encoding(size: Int, promised: Int) -> Text {
  layout = Layout(size, promised)
  message = random.new(1).bytes(size)
  began = Clock.monotonic()
  stream = torn.encode(layout, message)
  took = Clock.monotonic() - began
  "{stream.size / 8} bytes encoded in {took.ms()} ms"
}

fn time_decoding(salvage: Salvage) -> Text {
  (report, took) = salvage.decode()
  gap_count = if report.outcome is :incomplete(partial) { partial.gaps.size } else { 0 }
  fitted = report.placements.count(placement => placement is :fitted(_))
  left = report.placements.count(placement => placement is :ambiguous)
  pieces = "{report.placements.size} pieces, {fitted} fitted, {left} left over"
  "{took.ms()} ms for {pieces}, {gap_count.with_noun("gap")}"
}

fn main() -> u8 {
  size = Env.args().first()?.to_int() else {
    Log.line("give the message's size in bytes")
    return 2
  }

  for promised in [64, 256, 4096, 1 << 20] {
    Console.print("pieces of {promised} bits: {time_encoding(size, promised)}")
    for tearing in tearings(promised) {
      line = time_decoding(Salvage { content: :noise, size, promised, tearing })
      Console.print("  {tearing}: {line}")
    }
  }

  0
}
