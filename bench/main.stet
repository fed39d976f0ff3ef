// Times the package on a message of the given number of bytes, and checks every placement.

import random
import torn { Bits, Layout }

// Sizes are percentages of the promised length. A torn stream is cut end to end, and otherwise
// snatches are caught at random until they add up to `loops` times the stream.
table Scenario   | least: Int | most: Int | is_torn: Bool | loops: Int {
  torn_long      | 100        | 300       | true          | 1
  torn_mixed     | 0          | 400       | true          | 1
  torn_short     | 0          | 100       | true          | 1
  snatched       | 0          | 400       | false         | 5
  snatched_short | 0          | 100       | false         | 5
  snatched_often | 0          | 400       | false         | 15
}

// Returns each piece's start and size, in a random order.
fn Scenario.cuts(self, stream_size: Int, promised: Int) -> List<(Int, Int)> {
  var rng = random.new(2), cuts = List<(Int, Int)>(), done = 0
  while done < @loops * stream_size {
    size = rng.between(promised * @least / 100, promised * @most / 100)
    cuts.push((if @is_torn { done } else { rng.below(stream_size) }, size))
    done += size
  }

  rng.shuffle(edit cuts)
  cuts
}

fn time_decoding(layout: Layout, message: [u8], stream: Bits, cuts: [(Int, Int)]) -> Text {
  pieces = cuts.map(((start, size)) => stream.snatch(start, size))
  began = Clock.monotonic()
  report = torn.decode(layout, pieces)
  took = Clock.monotonic() - began

  for id, placement in report.placements {
    if placement is not :ambiguous and placement.start() != cuts[id].0 { panic("misplaced") }
  }

  outcome = match report.outcome {
    :complete(bytes) if bytes == message => "complete"
    :incomplete(partial) => partial.gaps.size.with_noun("gap")
    else => panic("wrong message")
  }

  fitted = report.placements.count(placement => placement is :fitted(_))
  left = report.placements.count(placement => placement is :ambiguous)
  "{took.ms()} ms for {pieces.size} pieces, {fitted} fitted, {left} left over, {outcome}"
}

fn main() -> u8 {
  size = Env.args().first()?.to_int() else {
    Log.line("give the message's size in bytes")
    return 2
  }

  for promised in [64, 256, 4096, 1 << 20] {
    layout = Layout(size, promised)
    message = random.new(1).bytes(size)
    began = Clock.monotonic()
    stream = torn.encode(layout, message)
    took = Clock.monotonic() - began
    Console.print("pieces of {promised} bits: {stream.size / 8} bytes encoded in {took.ms()} ms")

    for scenario in Scenario.all {
      line = time_decoding(layout, message, stream, scenario.cuts(stream.size, promised))
      Console.print("  {scenario.name.pad_end(15)} {line}")
    }
  }

  0
}
