// Measures what each spare costs, and how often a message of the given number of bytes survives.

import torn { Layout }
import ./channels { Channel }

const trials = 100

const all_channels: List<Channel> = [
  :cut,
  :lossy(percentage: 5),
  :lossy(percentage: 25),
  :clean(loops: 2),
  :clean(loops: 3),
  :noisy(loops: 4, odds: 10_000),
  :noisy(loops: 10, odds: 1000),
  :noisy(loops: 30, odds: 1000),
  :noisy(loops: 100, odds: 1000),
  :noisy(loops: 10, odds: 300),
  :noisy(loops: 30, odds: 300),
  :noisy(loops: 30, odds: 100),
]

fn main() -> u8 {
  size = Env.args().first()?.to_int() else {
    Log.line("give the message's size in bytes")
    return 2
  }

  Console.print("successes in {trials} trials of {all_channels}")
  for spare in [0, 1, 5, 10, 20, 50, 100] {
    layout = Layout(size, 256, spare)
    counts = all_channels.map(channel => channel.successes(layout, trials))
    Console.print("a spare of {spare} makes {layout.stream_size() / 8} bytes: {counts}")
  }

  0
}
