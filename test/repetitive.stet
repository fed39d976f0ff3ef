// What a message holds mustn't make it much slower to decode. This cuts megabytes that are nearly
// all one byte, and holds each to the time that the same cuts of random bytes take.

import random
import torn { Layout }

const size = 1_000_000

// Loose enough for a busy machine. A search whose work grows with the stream's size times the
// scrap's takes many times longer.
fn allowance(for_noise: Duration) -> Duration { for_noise * 10 + 4s }

// Stretches of `fill`, of up to `longest` bytes, with up to `record` random bytes after each.
fn padded(fill: u8, longest: Int, record: Int) -> List<u8> {
  var rng = random.new(1), message = List<u8>()
  while message.size < size {
    message.grow_by(rng.between(0, longest), fill)
    message.extend(rng.bytes(rng.between(1, record)))
  }

  message.truncate(size)
  message
}

// Half of the snatches are scraps. Two loops' worth leave gaps, and ten leave hardly any.
fn time_to_decode(message: [u8], promised: Int, loops: Int) -> Duration {
  layout = Layout(size, promised)
  stream = torn.encode(layout, message)
  var rng = random.new(2)
  starts = List.filled_by(loops * stream.size / promised, _ => rng.below(stream.size))
  pieces = starts.map(start => stream.snatch(start, rng.below(2 * promised)))

  began = Clock.monotonic()
  report = torn.decode(layout, pieces)
  took = Clock.monotonic() - began

  for id, placement in report.placements {
    if placement is not :ambiguous and placement.start() != starts[id] { panic("misplaced") }
  }

  took
}

fn main() -> u8 {
  for promised in [1 << 15, 1 << 20, 1 << 23] {
    for loops in [2, 10] {
      limit = allowance(time_to_decode(random.new(1).bytes(size), promised, loops))
      for fill in [u8(0x00), 0xaa, 0xff] {
        for (longest, record) in [(4_000, 1), (100_000, 1), (100_000, 64), (100_000, 100_000)] {
          took = time_to_decode(padded(fill, longest, record), promised, loops)
          if took > limit {
            Log.line("{loops} loops with a promise of {promised} bits took {took}, and not {limit}")
            Log.line("the message had up to {longest} bytes of {fill}, and then {record} others")
            return 1
          }
        }
      }
    }
  }

  0
}
