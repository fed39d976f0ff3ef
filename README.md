# torn

A Stet package that weaves position marks through a message, so that it can be put back together
after it has been cut at unknown places and shuffled. The pieces need no headers. They can be cut at
any bit, overlap, repeat, or run round the end of a looping broadcast.

Add it to your project with `stet add PATH/TO/THIS/FOLDER local/torn`.

```stet
import local/torn { Layout }

fn main() {
  message = "Meet me at the north gate at dawn."

  // Both ends agree on the message's size in bytes, and on the shortest piece in bits.
  layout = Layout(message.size, shortest_piece: 96)
  stream = torn.encode(layout, message)

  pieces = [stream.slice(250, stream.size), stream.slice(0, 101), stream.slice(101, 250)]
  match torn.decode(layout, pieces).outcome {
    :complete(bytes) => Console.print(bytes.utf8_lossy())
    :incomplete(partial) => Console.print("missing: {partial.gaps.map(gap => gap.in_stream)}")
    :corrupt(_) => Console.print("a piece is damaged")
  }
}
```

Streams and pieces are `Bits`, which convert with `Bits.from_bytes` and `to_bytes`, and can be made
by `Bits.from_bools` or `Bits.parse("0110")`. `to_bytes` fills up a last byte with zeros, which
`decode` would take for damage. So if you store a piece that isn't whole bytes, keep its `size` too,
and `slice` it when you read it back. [demo/main.stet](demo/main.stet) listens to a looping
broadcast, with scraps and static.

## What `decode` reports

| Field | Value | Meaning |
|-|-|-|
| `outcome` | `:complete(message)` | Every payload bit is covered, none is disputed, and the checksum matches. |
| | `:incomplete(partial)` | The bytes so far, and each gap as a span of bits in the message and in the stream. |
| | `:corrupt(bytes)` | Every bit is covered, but the checksum is wrong. |
| `placements`, one for each piece | `:placed(start)` | Its marks show where it starts. |
| | `:fitted(start)` | It's a scrap, and the other pieces leave it just one place. |
| | `:ambiguous` | It's a scrap that could go in several places, so it wasn't used. |
| | `:misfit` | It can't go anywhere, so it wasn't used. |
| `conflicts` | `sides`, `in_stream`, `bit_count` | Two groups of pieces that disagree, where, and in how many bits. |

A disputed bit is a gap, however many pieces are on each side. Drop the piece that you distrust, or
add more pieces to fill other gaps, and decode again. The package detects damage and loss, but
doesn't repair them, and its CRC-32 is no defense against forgery.

Only pieces that were used can be in a conflict, so look at the misfits too. One damaged mark makes
a whole piece a misfit, however long it is. And a misfit needn't be the piece at fault, since a good
scrap has no place left if a damaged piece was laid there first.

## How it works, and what it costs

The stream is a series of blocks, none longer than the shortest piece. Each has a marker, which is a
run of zeros, and then its number and its share of the payload. Ones at fixed intervals keep those
from imitating the marker. Each payload bit has a fixed position, so a lost bit spoils no others.
[src/layout.stet](src/layout.stet) has a picture.

| Shortest piece, in bits | Added to 100 bytes | To 10 KB | To 1 MB |
|-:|-:|-:|-:|
| 64 | 52% | 73% | 106% |
| 256 | 20% | 19% | 22% |
| 4,096 | 12% | 3.5% | 3.5% |

With a shortest piece of 256 bits, a megabyte took about 6 ms to encode and 30 ms to decode.
Scraps take longer: about 2 s for 380,000 of them. [bench/main.stet](bench/main.stet) times several
kinds of tearing. In these cases, the time for scraps grows faster than the message:

| Case | Shortest piece | Time to decode |
|-|-:|-|
| Disputes everywhere: 15 loops, with a flipped bit in a fifth of the snatches | 256 | 4 s for 1 MB, 60 s for 4 MB |
| One torn copy, in which every other piece is a scrap | 65,536 | 3 s for 5 MB, 30 s for 20 MB |
| 15 loops of a message that's mostly 0xFF | 32,768 | 0.2 s for 1 MB, 16 s for 10 MB |
| A single long scrap of a message that's nearly all one other byte | 8,388,608 | 0.2 s for 1 MB, 15 s for 10 MB |

A conflict lists every piece that has its bits, which adds up if you listen for long through static.
12 MB of snatches of a 100-byte message, with 1% of them damaged, took 1.2 GB to decode.

## What's proved

These hold for every message, layout and list of pieces, at any size.
[src/promises.stet](src/promises.stet) states the first six of `encode` and `decode` themselves.

- An undamaged piece of the promised length is reported as placed exactly where it was cut, even
  across the seam of a loop, whatever the message holds and whatever other pieces come with it.
- A message is complete only when each bit of it and of its checksum is in a piece that was used,
  and every such piece agrees with it. It's incomplete exactly when a bit is uncovered or disputed.
  The gaps then have those payload bits and no others, and the bytes have all the rest.
- Two pieces that were used and differ at a bit are on opposite sides of a conflict that spans it.
  Pieces on opposite sides of a conflict do differ.
- The order of the pieces changes neither the outcome nor any piece's placement.
- A piece is used exactly when the marks and the used pieces leave it one place, and is a misfit
  exactly when they leave it none.
- If no piece is damaged, none is misplaced, called a misfit or put in a conflict, and the outcome
  is never `:corrupt` or a wrong message. If pieces of the promised length also cover the payload,
  the message comes back.
- The encoder writes every marker, fence and block number, and the message and its checksum between
  them. It refuses only a message of the wrong size.
- A block is never longer than the shortest piece that you asked for, the blocks have room for the
  payload, and a row's length is the square root of a block's, rounded down.
- A promised length of 72 bits or more is accepted for a message of any size that's allowed.
- `Layout`, `encode` and `decode` always finish and never panic, whatever you pass them.

The proofs suppose that memory doesn't run out, and rely on Stet's standard library, including its
CRC-32. They don't say how long a call takes, or that damage is always noticed, since a CRC can miss
some.

## What's only tested

These are compared with a slow, plain model, which works out a layout's dimensions for itself. Whole
reports are compared on damaged pieces, with blocks of up to about 6,000 bits.

- Which dimensions `Layout` chooses, which promised lengths of less than 72 bits it accepts, and
  that the checksum is the CRC-32. The dimensions of 13 layouts, of up to 32 TiB, and the hashes of
  nine streams are also pinned, so that a change to the format fails a test.
- That each gap is as long as it can be, begins and ends on a payload bit, and comes in order.
- A conflict's `bit_count`, where its span ends, that there's just one for each way of dividing the
  pieces, and the order of conflicts and of their sides, however the pieces are shuffled.

`Bits.parse` and printing have tests of their own. One script decodes a megabyte of snatches, and
another checks that a repetitive megabyte isn't far slower than a random one. Nothing checks memory.
The positions that you pass to `Bits` are checked at run time.
