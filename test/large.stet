// Decodes a megabyte from a few hundred thousand snatches, a quarter of them scraps.

import random
import torn { Bits, Layout }

const promised = 256

fn main() {
  var rng = random.new(1)
  message = rng.bytes(1_000_000)
  layout = Layout(message.size, promised)
  stream = torn.encode(layout, message)

  var pieces = List<Bits>(), starts = List<Int>(), heard = 0
  while heard < 20 * stream.size {
    start = rng.below(stream.size)
    size = rng.below(4 * promised)
    pieces.push(stream.snatch(start, size))
    starts.push(start)
    heard += size
  }

  report = torn.decode(layout, pieces)
  if report.outcome != :complete(message) { panic("the message didn't come back") }
  for id, placement in report.placements {
    is_loose_scrap = placement is :ambiguous and pieces[id].size < promised
    if not is_loose_scrap and placement.start() != starts[id] { panic("a piece was misplaced") }
  }
}
