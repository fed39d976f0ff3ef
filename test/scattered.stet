// A spare of 20 has to survive scattered loss and static, and to be quick on a megabyte.

import random
import torn { Layout }
import /bench/channels { Channel }

const all_channels: List<Channel> = [
  :cut,
  :clean(loops: 3),
  :noisy(loops: 4, odds: 10_000),
  :noisy(loops: 10, odds: 1000),
  :noisy(loops: 30, odds: 1000),
  :noisy(loops: 100, odds: 1000),
  :noisy(loops: 30, odds: 300),
]

fn check_survival() {
  for channel in all_channels {
    count = channel.successes(Layout(10_000, 256, 20), 20)
    if count < 19 {
      panic("the file came back just {count} times in 20 from {channel}")
    }
  }
}

fn check_speed() {
  var rng = random.new(1)
  message = rng.bytes(1_000_000)
  layout = Layout(message.size, 256, 20)

  var began = Clock.monotonic()
  stream = torn.encode(layout, message)
  if Clock.monotonic() - began >= 2s { panic("encoding took too long") }

  pieces = Channel.lossy(percentage: 5).pieces(stream, edit rng)
  began = Clock.monotonic()
  outcome = torn.decode(layout, pieces).outcome
  if Clock.monotonic() - began >= 2s { panic("decoding took too long") }

  :repaired(repaired) = outcome else panic("the megabyte wasn't repaired")
  if repaired.message != message { panic("a wrong message came back") }
}

fn main() {
  check_survival()
  check_speed()
}
