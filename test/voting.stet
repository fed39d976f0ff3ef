// The time for voting has to grow in step with the pieces' total length. This decodes more and more
// copies of a message that only a vote brings back, both as many snatches and as one long piece.

import random
import torn { Bits, Layout }

const size = 10_000
const snatch_size = 512

// Loose enough for a busy machine. Work that grew with the square would take 256 times as long.
fn allowance(for_a_sixteenth: Duration) -> Duration { for_a_sixteenth * 64 + 1s }

// Every third loop is another message's, so half of the cargo's bits are disputed.
fn time_to_decode(loops: Int, is_one_piece: Bool) -> Duration {
  var rng = random.new(1)
  layout = Layout(size, 256, 20)
  message = rng.bytes(size)
  good = torn.encode(layout, message).to_bytes()
  bad = torn.encode(layout, rng.bytes(size)).to_bytes()
  var heard = List<u8>()
  for i in 0..loops {
    heard.extend(if i % 3 == 0 { bad } else { good })
  }

  piece_size = if is_one_piece { heard.size } else { snatch_size / 8 }
  pieces = heard.chunks(piece_size).map(bytes => Bits.from_bytes(bytes))

  began = Clock.monotonic()
  outcome = torn.decode(layout, pieces).outcome
  took = Clock.monotonic() - began

  :repaired(repaired) = outcome else panic("the majority was ignored")
  if repaired.message != message { panic("a wrong message came back") }
  took
}

fn main() {
  for is_one_piece in [false, true] {
    limit = allowance(time_to_decode(120, is_one_piece))
    took = time_to_decode(16 * 120, is_one_piece)
    if took > limit { panic("voting took {took}, and not {limit}") }
  }
}
