# Reviews

## 2027-01-08, at 9ca69ac (after "Let a repair go with the majority")

One bug was found, which is slowness. Cases give `Layout(message size, shortest piece, spare)`, and
ranges of bits leave out their end.

### Bug: short scraps take minutes when the promised piece is long

Encode random bytes. Decode one whole copy of the stream, together with a second copy that's cut into
equal scraps. Nothing is damaged, lost or repetitive.

| Layout | Scraps | Whole copy alone | With the scraps |
|-|-|-:|-:|
| `Layout(1_000_000, 256)` | 61,245 of 20 bytes | 0.03 s | 0.2 s |
| `Layout(1_000_000, 4096)` | 51,764 of 20 bytes | 0.02 s | 17 s |
| `Layout(1_000_000, 32_768)` | 50,574 of 20 bytes | 0.01 s | **178 s** |
| `Layout(10_000_000, 32_768)` | 19,760 of 512 bytes | 0.1 s | 5 s |
| `Layout(10_000_000, 1_048_576)` | about as many, of 512 bytes | 0.1 s | **stopped after 480 s** |

It should be complete in seconds: the third row has just 2 MB of pieces, and less than the first.
SPEC.md allows scraps of any length, and salvage can turn up one good copy and the sectors of
another. Each run that ended gave the right message. This isn't among the accepted slow cases in
README.md. The nearest of those, a torn copy in which every other piece is a scrap, takes 3 s for
5 MB.

### For the owner to decide

Each was seen, and could hurt a user, but README.md or NOTES.md allows it.

1. **Two versions of a message can blend into one that was never sent.** It happens if the message
   is made of records that each end with their own little-endian CRC-32, since swapping such a record
   leaves the message's CRC-32 as it was. Take two records, each of 28 bytes of text padded with
   spaces, and then its CRC-32. A is `gate: north`, `time: dawn`, and B is `gate: south`,
   `time: dusk`. With `Layout(64, 96, 20)`, A's stream up to bit 344 and the rest of B's are called
   *complete*, as north at dusk, with no conflict. Add a whole copy of each, and the vote calls the
   same blend *repaired*. The spare data doesn't match the blend, but rule 6 and the second open
   question in NOTES.md ignore that. Should a broadcast that changes while you listen be safe?
2. **One piece can beat ten.** With `Layout(34, 96, 20)`, ten copies of bits 0..406 of the note's
   stream, which hold its whole payload, are complete. Add one whole stream of the note with `dusk`
   for `dawn`, and it's repaired as `dusk`, with one conflict. The first open question in NOTES.md
   chooses that, though the ticket says that a repair goes with the majority.
3. **Long pieces are useless in static, however many there are.** With `Layout(10_000, 256, 20)` and
   1 bit in 1,000 flipped, thirty whole copies are all misfits, and nothing comes back. The same
   copies, cut every 512 bits by the caller, are repaired. One unbroken recording of thirty loops is
   lost even at 1 bit in 100,000. Rule 5 asks for this, but README.md's "keep listening" doesn't tell
   a listener to cut a recording up.
4. **A little loss at regular intervals can defeat the largest spare.** With
   `Layout(6800, 256, 100)`, cut the stream every 512 bits, and drop each piece's last bit. That's
   255 bits of 130,560, and it's incomplete. With 254 bits lost at random, it came back 20 times in
   20. `Layout(11_200, 256, 20)` fails the same way, and `Layout(10_000, 256, 20)` doesn't. Scattered
   loss has no guarantee, but nothing warns that it can turn on the message's exact size.
5. **Scraps make long listening much slower.** With `Layout(1_000_000, 256, 20)` and 1 bit in 1,000
   flipped, a hundred loops took 4 s in snatches of 256 to 2,048 bits, and 38 s in snatches of 16 to
   2,048. Both took about 1.7 GB. This is the accepted "disputes everywhere" case, but the advice on
   static now leads to it.

### Tried, with nothing found

- A separate program that adds the package, README.md's example, and the demo.
- About 4,000 random decodes against a new model, comparing placements, conflicts, gaps, repairs and
  whether the message had to come back. Over 700 needed a vote to be sure of a repair. They had
  messages of 0 to 600 bytes, including runs of 0x00 and 0xFF and part of another stream, with
  shuffled, repeated, empty and foreign pieces, pieces of up to three loops, and damaged marks.
- The limits of `Layout`: 0 and 2^45 bytes, the least and greatest promise, and a spare of 101.
- Up to 1,000 noisy loops of 10,000 bytes, and 100 of a megabyte, in snatches of 256 to 2,048 bits.
- Fifteen loops, clean and noisy, of nine kinds of megabyte (random, sparse, erased, patterned and a
  log), with promises of 256, 4,096 and 32,768 bits. Each came back within 6 s.
- Losing every twentieth piece with a spare of 20, at 151 sizes from 5,000 to 20,000 bytes, and for a
  megabyte.

## 2027-01-08, at eef0bc8 (a second look at the same code)

Three more bugs were found, all of them slowness with scraps. None is the bug above, which is still
open, or one of the accepted slow cases in README.md. No run gave a wrong message. Times are for
`decode` alone, on shuffled pieces.

### Bug 1: snatches that are all somewhat shorter than promised take minutes

Encode random bytes. Decode fifteen loops' worth of undamaged snatches, all of one size, which start
anywhere.

| Layout | Snatches | Time |
|-|-|-:|
| `Layout(1_000_000, 128)` | 1.3 million of 128 bits | 1.2 s |
| `Layout(1_000_000, 128)` | 2.2 million of 80 bits | **199 s** |
| `Layout(250_000, 128)` | 530,000 of 80 bits | 7 s |
| `Layout(4_000_000, 256)` | 3 million of 200 bits | 14 s |
| `Layout(4_000_000, 256)` | 4 million of 150 bits | **314 s** |
| `Layout(1_000_000, 256)` | 1 million of 150 bits | 24 s |

It should take seconds. README.md gives about 2 s for 380,000 scraps, which would make the second row
about 11 s, and a listener whose reception is worse than the sender expected has just this input.
Four times the message takes 13 to 28 times as long. Every snatch in the table was used in the end.
Ten loops of 48-bit snatches of `Layout(1_000_000, 64)` took 156 s.

### Bug 2: erased sectors among the pieces take minutes to turn away

Encode 10,000,000 random bytes with `Layout(10_000_000, 32_768)`. Decode one whole copy, together
with 19,531 pieces of 512 bytes that are all 0xFF, as in a dump of flash memory that's half erased.

It should be complete in seconds, with the sectors as misfits, since the same number of sectors of
zeros, or of random bytes, take 2 s. It gave that answer after **283 s**. A tenth of the message with
a tenth of the sectors took 3 s. The accepted case of 0xFF is about what the message holds, and this
message is random.

### Bug 3: scraps of a message with few different bytes take minutes

Encode 10,000,000 bytes that are each 0 or 1 at random, as a mask or an array of flags is stored, with
`Layout(10_000_000, 256)`. Decode one whole copy, together with a second that's cut into 20-byte
scraps.

It should be complete in seconds, since random bytes that are cut the same way take 3.5 s, and
test/repetitive.stet says that what a message holds mustn't make it much slower. It was complete after
**119 s**. A megabyte took 1.3 s. With the letters A, C, G and T, 10 MB took 13 s.

### For the owner to decide

**Should a sparse disk image take minutes?** README.md accepts 15 s for one long scrap of a message
that's nearly all one byte, with a promise of 8,388,608 bits. Ordinary listening, with a shorter
promise, costs far more. Make 10 MB from runs of up to 100,000 zeros, with 1 to 64 random bytes after
each. With `Layout(10_000_000, 1_048_576)`, ten loops of clean snatches of up to twice the promise are
just 760 pieces, and took **221 s**, where random bytes take 2 s. Spaces for zeros took 178 s, and
with 0xAA I stopped it after 240 s. Zeros with a promise of 262,144 took 69 s. test/repetitive.stet
has such messages, but only at 1 MB, where zeros take under a second.

### Tried, with nothing found

- 400 messages of 1,000 to 60,000 bytes, with spares of 1 to 100, in which ties and wrong bytes left
  every codeword exactly at its limit after the vote. All were repaired, with exactly the right
  repairs in the message, and the conflicts' `bit_count`s added up to the disputed bits.
- A receiver with the wrong size, promise or spare, in about 42,000 decodes of random, zero and 0xFF
  messages. None gave a wrong message.
- Other damage: bursts of noise, a dropped bit, dropouts of zeros or of ones, a splice from elsewhere
  in the loop, and pieces padded to whole bytes. With 10,000 bytes, a spare of 20, promises of 40 to
  4,096 bits and 10 to 100 loops, the message came back every time.
- Nothing but 150-bit scraps, through static, with `Layout(10_000, 256, 20)` and 15 to 300 loops. It
  came back every time, so listening for longer didn't lose it.
- README.md's tables of survival and of what the marks add, whose figures all came out the same, and
  `stet release`, which passes.
