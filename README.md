# torn

A Stet package that weaves position marks through a message, so that it can be put back together
after it has been cut at unknown places and shuffled. The pieces need no headers. They can be cut at
any bit, overlap, repeat, or run round the end of a looping broadcast.

Add it to your project with `stet add PATH/TO/THIS/FOLDER local/torn`.

```stet
import local/torn { Layout }

fn main() {
  message = "Meet me at the north gate at dawn."

  // Both ends agree on the message's size in bytes, and on the shortest piece in bits.
  layout = Layout(message.size, shortest_piece: 96)
  stream = torn.encode(layout, message)

  pieces = [stream.slice(250, stream.size), stream.slice(0, 101), stream.slice(101, 250)]
  match torn.decode(layout, pieces).outcome {
    :complete(bytes) => Console.print(bytes.utf8_lossy())
    :incomplete(partial) => Console.print("missing: {partial.gaps.map(gap => gap.in_stream)}")
    :corrupt(_) => Console.print("a piece is damaged")
  }
}
```

Streams and pieces are `Bits`, which convert with `Bits.from_bytes` and `to_bytes`, and can be made
by `Bits.from_bools` or `Bits.parse("0110")`. [demo/main.stet](demo/main.stet) listens to a looping
broadcast, with scraps and static.

## What `decode` reports

| Field | Value | Meaning |
|-|-|-|
| `outcome` | `:complete(message)` | Every payload bit is covered, none is disputed, and the checksum matches. |
| | `:incomplete(partial)` | The bytes so far, and each gap as a span of bits in the message and in the stream. |
| | `:corrupt(bytes)` | Every bit is covered, but the checksum is wrong. |
| `placements`, one for each piece | `:placed(start)` | Its marks show where it starts. |
| | `:fitted(start)` | It's a scrap, and the other pieces leave it just one place. |
| | `:ambiguous` | It's a scrap that could go in several places, so it wasn't used. |
| | `:misfit` | It can't go anywhere, so it wasn't used. |
| `conflicts` | `sides`, `in_stream`, `bit_count` | Two groups of pieces that disagree, where, and in how many bits. |

A disputed bit is a gap, however many pieces are on each side. Drop the piece that you distrust, or
add more pieces to fill other gaps, and decode again. The package detects damage and loss, but
doesn't repair them, and its CRC-32 is no defense against forgery.

## How it works, and what it costs

The stream is a series of blocks, none longer than the shortest piece. Each has a marker, which is a
run of zeros, and then its number and its share of the payload. Ones at fixed intervals keep those
from imitating the marker. Each payload bit has a fixed position, so a lost bit spoils no others.
[src/layout.stet](src/layout.stet) has a picture.

| Shortest piece, in bits | Added to 100 bytes | To 10 KB | To 1 MB |
|-:|-:|-:|-:|
| 64 | 52% | 73% | 106% |
| 256 | 20% | 19% | 22% |
| 4,096 | 12% | 3.5% | 3.5% |

With a shortest piece of 256 bits, a megabyte took about 6 ms to encode and 30 ms to decode.
Scraps take longer: 1.3 s for 380,000 of them. The worst case is very many scraps among very many
tiny gaps or disputes, where the time grows with their product. [bench/main.stet](bench/main.stet)
times several kinds of tearing.

## What's proved

- In any stream that has its marks, whatever its payload holds, the position that's read from an
  undamaged piece of a block or more is exactly where it was cut, even across the seam of a loop.
  So no payload can imitate a marker.
- A block is never longer than the shortest piece that you asked for.
- Reading that position always finishes and never panics, even if the piece is damaged.

## What's only tested

These are compared with a slow, plain model, on generated messages and on whole and damaged pieces.

- The encoder writes the marks that the proof relies on, and the payload between them.
- The decoder checks each piece's other marks, and lays it at the position that was read.
- A scrap is placed when just one place is possible, and not otherwise.
- Pieces that disagree are reported together, and the order of arrival changes nothing.
- A message is complete only when every payload bit is covered, and the gaps are exact.

Other indexes and sums are checked at run time, as are the positions that you pass to `Bits`.
