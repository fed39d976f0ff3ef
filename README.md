# torn

This Stet package puts a message back together after it has been cut at unknown places and shuffled.
It's for a sender who has no say in where the data gets cut, as with salvaged fragments, or snatches
of a looping broadcast. The pieces need no headers, because the encoder weaves position marks
through the message itself. They can be cut at any bit, overlap, repeat, or run round the end of the
loop. The decoder returns the message, or else a map of what's missing.

These words are used throughout:

- The **stream** is the encoded message. It's always taken to be a loop, and the **seam** is where
  its end meets its start.
- A **piece** is any unbroken part of the stream. A **snatch** is one that was caught from the loop.
- The **promise**, or promised length, is the shortest piece that you expect, in bits. Any undamaged
  piece of that length shows where it belongs. A shorter promise needs more marks.
- A **scrap** is a piece that's shorter than promised. It's used only if its marks and the other
  pieces leave it just one place. A place across the seam counts too.
- The **payload** is the message and its checksum, which is a CRC-32.
- The **spare** says how much spare data to add, from which lost and damaged bits are repaired.

## Encoding and decoding

Add the package to your project with `stet add PATH/TO/THIS/FOLDER local/torn`. This program encodes
a note, cuts the stream in three, and decodes the pieces in the wrong order.

```stet
import local/torn { Layout }

fn main() {
  message = "Meet me at the north gate at dawn."

  // Both ends agree on the message's size in bytes, the shortest piece in bits, and the spare.
  layout = Layout(message.size, shortest_piece: 96, spare: 20)
  stream = torn.encode(layout, message)

  pieces = [stream.slice(250, stream.size), stream.slice(0, 101), stream.slice(101, 250)]
  report = torn.decode(layout, pieces)
  Console.print("{report.placements}")
  match report.outcome {
    :complete(bytes) => Console.print(bytes.utf8_lossy())
    :repaired(repaired) => Console.print(repaired.message.utf8_lossy())
    :incomplete(partial) => Console.print("missing: {partial.gaps.map(gap => gap.in_stream)}")
    :corrupt(_) => Console.print("a piece is damaged")
  }
}
```

It prints where each piece belongs, and then the note:

```text
[placed(250), placed(0), placed(101)]
Meet me at the north gate at dawn.
```

The stream doesn't carry the three numbers of its layout, so the receiver has to know them
beforehand. Positions count bits from 0, and ranges leave out their end. If more pieces arrive, call
`decode` again with all of them.

Streams and pieces are `Bits`, which convert with `Bits.from_bytes` and `to_bytes`, and can be made
by `Bits.from_bools` or `Bits.parse("0110")`. `to_bytes` fills up a last byte with zeros, which
`decode` would take for damage. So if you store a piece that isn't whole bytes, keep its `size` too,
and `slice` it when you read it back. [demo/main.stet](demo/main.stet) listens to a looping
broadcast, with scraps and static.

## What `decode` reports

A report has the outcome, a placement for each piece, and the conflicts between pieces. Spare data
isn't payload, so it's never listed as a gap.

| Field | Value | Meaning |
|-|-|-|
| `outcome` | `:complete(message)` | Every payload bit is covered, none is disputed, and the checksum matches. |
| | `:repaired(repaired)` | It would be incomplete or corrupt, but the spare data, a vote or both rebuilt the whole payload, and the checksum matches. This has the `message`, and as `repairs` the payload bits that were missing, disputed or wrong, in the form of gaps. |
| | `:incomplete(partial)` | Some payload bits are missing or disputed. This has the bytes so far, and each gap as a span of bits in the message and in the stream. |
| | `:corrupt(bytes)` | Every payload bit is covered, but the checksum is wrong. |
| `placements`, one for each piece | `:placed(start)` | Its marks show where it starts. |
| | `:fitted(start)` | It's a scrap, and the other pieces leave it just one place. |
| | `:ambiguous` | It's a scrap that could go in several places, so it wasn't used. |
| | `:misfit` | It can't go anywhere, so it wasn't used. |
| `conflicts` | `sides`, `in_stream`, `bit_count` | Two groups of pieces disagree. This says which, where, and in how many bits. |

A piece was *used* if it's reported as `:placed` or `:fitted`, and a bit is *disputed* if the used
pieces disagree about it. A disputed bit counts as missing, however many pieces are on each side,
except in a repair. With a spare above 0, if the spare data alone doesn't bring the message back,
there's a vote. Each disputed bit of the payload or the spare data is taken to be what more of the
used pieces say, and a tie leaves it unknown. Identical pieces each count, and a piece that's longer
than the loop counts each time it passes the bit. The spare data then mends what's still missing or
wrong.

A repair is all or nothing, and changes no placement or conflict. Its `repairs` have every disputed
payload bit, whichever way the vote went. If the message doesn't come back, drop the piece that you
distrust, or add more pieces to fill gaps or win votes, and decode again. The CRC-32 is no defense
against forgery, and nor is a vote.

Only pieces that were used can be in a conflict, so look at the misfits too. One damaged mark makes
a whole piece a misfit, however long it is. And a misfit needn't be the piece at fault, since a good
scrap has no place left if a damaged piece was laid there first.

## Choosing a spare

The spare is a whole percentage from 0 to 100. Left out, it's 0, and nothing is added or repaired.
Any other adds (spare + 2) percent of the message's size, rounded down, plus 16 bytes. That's
`layout.spare_size`, and it gets marks like the rest. The message then always comes back when:

- No known bit is wrong, and all that's missing or disputed lies in one stretch of the stream, which
  is no longer than the spare's percentage of the message's bits. It may cross the seam.
- Nothing is missing or disputed, and the only wrong bit is one of the payload's.
- The majority is right about every bit of the payload and the spare data, however many are
  disputed, apart from any that are tied or missing in one stretch of that same length.

All three count only the pieces that were used. A scrap that's left out, or a misfit, is as good as
missing, and one damaged mark can make a misfit of a whole copy.

Scattered loss and static are repaired too, with no guarantee. This is how often 10,000 random bytes
came back in 100 trials, with a shortest piece of 256 bits. Snatches start anywhere, and have 256 to
2,048 bits. No trial gave a wrong message. [bench/survival.stet](bench/survival.stet) measures this
for a size of your choice.

| Spare | 0 | 1 | 5 | 10 | 20 | 50 | 100 |
|-|-:|-:|-:|-:|-:|-:|-:|
| **Bytes in the stream** | 11,872 | 12,256 | 12,736 | 13,312 | 14,496 | 18,144 | 24,096 |
| One whole copy, cut after 1 bit in 512 at random | 0 | 7 | 85 | 100 | 100 | 100 | 100 |
| One copy in pieces of 512 bits, with 5% lost | 0 | 0 | 97 | 100 | 100 | 100 | 100 |
| The same, with 25% lost | 0 | 0 | 0 | 0 | 0 | 100 | 100 |
| Two loops of clean snatches | 0 | 0 | 0 | 4 | 92 | 100 | 100 |
| Three loops of clean snatches | 0 | 5 | 66 | 100 | 100 | 100 | 100 |
| Four loops, with 1 bit in 10,000 flipped | 0 | 72 | 100 | 100 | 100 | 100 | 100 |
| Ten loops, with 1 bit in 1,000 flipped | 0 | 100 | 100 | 100 | 100 | 100 | 100 |
| Thirty loops, with 1 bit in 1,000 flipped | 0 | 100 | 100 | 100 | 100 | 100 | 100 |
| A hundred loops, with 1 bit in 1,000 flipped | 0 | 100 | 100 | 100 | 100 | 100 | 100 |
| Ten loops, with 1 bit in 300 flipped | 0 | 53 | 100 | 100 | 100 | 100 | 100 |
| Thirty loops, with 1 bit in 300 flipped | 0 | 100 | 100 | 100 | 100 | 100 | 100 |
| Thirty loops, with 1 bit in 100 flipped | 0 | 0 | 49 | 100 | 100 | 100 | 100 |

If you don't know your channel, start with 20. A larger message needs more margin. Its bytes are
dealt out among more codewords, which each have their own share of the spare data, and each has to
survive. A byte with any bit missing or tied uses up one byte of that share, and a wrong byte uses
two. So in just one or two copies, static costs far more than the same number of bits lost in a row.

Through static, keep listening. More loops add disputes, but they also add the votes that settle
them, so thirty loops at 1 bit in 300 needed a spare of only 1. With a spare of 0 there's no vote,
so choose at least 1 if you expect static. Heavier static needs many more loops, since a snatch with
a damaged mark is usually a misfit, and has no vote. So cut a long recording up, as "Limits" says.

## Limits

- **A listener in static has to cut a long recording up,** since one damaged mark loses a whole
  piece. With 10,000 bytes, a promise of 256 bits and a spare of 20, one recording of thirty loops
  is lost even at 1 flip in 100,000. Cut every 512 bits, it's repaired at 1 in 1,000.
- **A little loss at regular intervals can defeat any spare,** depending on the message's size. Take
  a promise of 256 bits, cut the stream every 512 bits, and drop each piece's last bit. Then 6,800
  bytes are incomplete even with a spare of 100, though a spare of 20 repairs 10,000 bytes.
- **Very short snatches are slow.** With 1 MB and a promise of 64 bits, five loops of snatches of 0
  to 64 bits took 12 s, and fifteen loops took 36 s.
- **Millions of short scraps may take over 20 s,** and over a gigabyte. The slow cases are listed
  under [Times and memory](#times-and-memory).
- **Many disputes take a lot of memory.** That section has the figures for those too.
- **A checksum can miss some damage,** or a mix of two messages. If a message is made of records
  that each end with their own CRC-32, pieces of two versions can be called complete or repaired
  with some records from each.

## What's proved

These hold for every message, layout and list of pieces, at any size and with any spare. The first
eight are in [src/promises.stet](src/promises.stet).

- An undamaged piece of the promised length is reported as placed exactly where it was cut, even
  across the seam of a loop, whatever the message holds and whatever other pieces come with it.
- A message is complete exactly when each bit of it and of its checksum is in a piece that was used,
  and every such piece agrees with it. Unless it's repaired, it's incomplete exactly when a payload
  bit is uncovered or disputed. The gaps then have those payload bits and no others, and the bytes
  have all the rest, with zeros in the gaps.
- Nothing is repaired with a spare of 0. The repairs have the bits of the repaired message, and of
  its checksum, that were missing, disputed or different, and no other payload bits.
- With a spare above 0, the message comes back in all three cases that "Choosing a spare" promises.
  Those count only the pieces that were used. The first holds even if the majority is wrong in its
  stretch. If such a stretch is lost, the rest of the loop is enough, as one undamaged piece.
- Two pieces that were used and differ at a bit are on opposite sides of a conflict that spans it.
  Pieces on opposite sides of a conflict do differ.
- The order of the pieces changes neither the outcome nor any piece's placement.
- A piece is used exactly when the marks and the used pieces leave it one place, and is a misfit
  exactly when they leave it none. A disputed bit rules out no place.
- If the pieces are undamaged and all from one message's stream, none is misplaced, called a misfit
  or put in a conflict, and the outcome is never `:corrupt` or a wrong message, even by a repair. If
  pieces of the promised length also cover the payload, the message is complete.
- A vote gives each disputed bit the value that the used pieces have more often, counting each time
  that one passes it. It leaves a tie disputed, and changes no other bit. There's no vote if the
  spare data alone gives a message, so a repair can still go against the majority.
- The encoder writes every marker, fence and block number, and the message, its checksum and any
  spare data between them. It refuses only a message of the wrong size.
- A block is never longer than the shortest piece that you asked for, the blocks have room for the
  payload and the spare data, and a marker's length is the square root of a block's, rounded down.
- A promised length of 72 bits or more is accepted for any message size and spare that are allowed.
  A spare outside 0 to 100 is refused, and the spare data has just the size that's given above.
- `Layout`, `encode` and `decode` always finish and never panic, whatever you pass them.

A rebuilt payload's checksum is checked on every call, before the message is called repaired.

The proofs suppose that memory doesn't run out, and rely on Stet's standard library, including its
CRC-32. They don't say how long a call takes, or that damage is always noticed.

## What's only tested

The following are compared with a slow, plain model, which works out a layout's dimensions for
itself. Whole reports are compared on damaged pieces, with blocks of up to about 6,000 bits.

- `Layout` chooses the right dimensions, and accepts the right promised lengths of less than 72
  bits. The checksum is the CRC-32. The dimensions of 13 layouts, of up to 32 TiB, and the hashes of
  15 streams, six of them with spare data, are also pinned, so that a change to the format fails a
  test.
- Each gap or repair is as long as it can be, begins and ends on a payload bit, and comes in order.
- Several wrong bytes are corrected, or wrong and lost ones together, so long as each codeword has
  the spare data for them. That includes the bytes that a vote gets wrong.
- A vote that restores the whole payload is enough, even if the spare data is lost or wrong.
- A conflict has the right `bit_count`, and its span ends in the right place. There's just one for
  each way of dividing the pieces. Conflicts and their sides come in order, however the pieces are
  shuffled.

`Bits.parse` and printing have tests of their own. The positions that you pass to `Bits` are checked
at run time. Speed and survival are checked by these scripts, and nothing checks memory.

| Script | What it checks |
|-|-|
| [test/large.stet](test/large.stet) | A megabyte comes back from a few hundred thousand snatches. |
| [test/repetitive.stet](test/repetitive.stet) | A repetitive megabyte isn't far slower than a random one. |
| [test/scattered.stet](test/scattered.stet) | A spare of 20 succeeds 19 times in 20 on seven of the channels above, and a megabyte takes under two seconds each way. |
| [test/voting.stet](test/voting.stet) | The time for voting keeps in step with the number of loops. |
| [test/salvage.stet](test/salvage.stet) | Short snatches, short scraps, erased sectors, sparse images and flags each take at most 20 s. |
| [test/any_scraps.stet](test/any_scraps.stet) | Sixty drawn mixtures of content, tearing, promise and spare each take at most 10 s for a megabyte. |
| [slow/reception.stet](slow/reception.stet) | The largest heaps of short snatches take at most 20 s. This one is run by hand. |

## How it works, and what it costs

The stream is a series of blocks, none longer than the shortest piece. Each has a marker, which is a
run of zeros, and then its number and its share of the payload. Ones at fixed intervals, called
fences, keep those from imitating the marker. Markers, fences and numbers are the marks. Each
payload bit has a fixed position, so a lost bit spoils no others. [src/layout.stet](src/layout.stet)
has a picture. Spare data follows the payload, and is made by interleaved Reed-Solomon codes, as
[src/grid.stet](src/grid.stet) shows. A stream that has any is at least two blocks, so that a lost
stretch can't take its only marker. This is how much longer the stream is than the message, with a
spare of 0:

| Shortest piece, in bits | Added to 100 bytes | To 10 KB | To 1 MB |
|-:|-:|-:|-:|
| 64 | 52% | 73% | 106% |
| 256 | 20% | 19% | 22% |
| 4,096 | 12% | 3.5% | 3.5% |

To read the code, begin at `decode` in [src/reassemble.stet](src/reassemble.stet), which lays the
pieces in rounds. [src/search/scraps.stet](src/search/scraps.stet) explains how a scrap's place is
found, and [src/outcome.stet](src/outcome.stet) how the message is then read, repaired or voted on.

## Times and memory

With a shortest piece of 256 bits, a megabyte took about 6 ms to encode and 30 ms to decode.

### Repairs and votes

The time for adding spare data and for repairing grows in step with the message:

| Message | Spare | Time to encode | Time to decode, without the longest stretch that's covered |
|-:|-:|-:|-:|
| 1 MB | 5 | 0.03 s | 0.07 s |
| 1 MB | 20 | 0.07 s | 0.13 s |
| 1 MB | 100 | 0.4 s | 0.5 s |
| 10 MB | 20 | 0.8 s | 1.4 s |
| 200 MB | 20 | 22 s | 36 s |

The time for voting grows in step with the pieces' total length, and there's no vote without a
dispute. With a spare of 20 and 1 bit in 1,000 flipped, decoding thirty loops took 4 ms for 10,000
bytes, and 0.65 s for a megabyte.

### Scraps

A short scrap takes about 4 µs if it has a few fences, and 20 µs if it has none. Scraps are looked
up in an index that grows where it's needed. [bench/main.stet](bench/main.stet) times several kinds
of tearing. These times are with a spare of 0, and random bytes unless it says otherwise:

| Case | Shortest piece | Time to decode |
|-|-:|-:|
| 1 MB, as a whole copy and a second in 20-byte scraps | 32,768 | 0.6 s |
| 10 MB, as a whole copy and a second in 512-byte scraps | 1,048,576 | 3 s |
| 10 MB, as a whole copy and 19,531 erased sectors | 32,768 | 0.7 s |
| 10 MB that's nearly all one byte, in 10 loops of snatches | 1,048,576 | 0.7 s |
| 10 MB that's mostly 0xFF, in 15 loops of snatches | 32,768 | 2.5 s |
| 10 MB that's nearly all one byte, as a whole copy and one long scrap | 8,388,608 | 0.5 s |
| 10 MB of bytes that are 0 or 1, as a whole copy and a second in 20-byte scraps | 256 | 4 s |

The next cases are slow. Most have millions of scraps, each of which has to be shown to have no
second place, and a spare of 100 doubles the stream, and so the scraps. They spend much of their
time waiting for memory, and at quieter times the same machine was up to a third faster.

| Case | Shortest piece | Time to decode |
|-|-:|-|
| 1 MB in 15 loops of 80-bit snatches | 128 | 10 s, or 24 s with a spare of 100 |
| 4 MB in 15 loops of 150-bit snatches | 256 | 16 s, 19 s with a spare of 20, or 41 s and 1.1 GB with 100 |
| 1 MB in 15 loops of 64-bit snatches, which leave many gaps | 128 | 21 s |
| 1 MB in 10 loops of 48-bit snatches | 64 | 26 s |
| 10 MB, as a whole copy and a second in 20-byte scraps | 32,768 | 10 s, or 27 s with a spare of 100 |
| A whole copy and a second in 3-byte scraps, which nearly fit in many places | 256 | 5 s for 250 KB, 52 s for 1 MB |
| Disputes everywhere: 15 loops, with a flipped bit in a fifth of the snatches | 256 | 1.4 s for 1 MB, 8 s for 4 MB |
| One torn copy, in which every other piece is a scrap | 65,536 | 0.5 s for 5 MB, 7 s for 20 MB |

The index takes memory too. The 10 MB of bytes that are 0 or 1 took 0.4 GB in all, or 0.8 GB with a
spare of 100.

### Disputes

A conflict lists every piece that has its bits, which adds up if you listen for long through static.
12 MB of snatches of a 100-byte message, with 1% of them damaged, took 1.2 GB to decode. Gaps and
repairs add up too. Two copies of a 100 MB message took 44 s and 14 GB to outvote one of another
message, since every other bit was disputed.
