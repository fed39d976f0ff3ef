# Notes

## Open questions
- **Do the marks round the spare data count toward its limit?** They're taken not to. A longer stream
  can need wider block numbers throughout, so no limit on the whole stream could always be met.
- **Is one wrong payload bit always repaired if spare data is wrong too?** The promise is taken to be
  for one wrong bit in all. More is usually repaired, but ruined spare data can rebuild nothing.
- **Does a scrap that's left out count as lost?** It does, since rule 5 forbids a guess. So a scrap
  beside a lost stretch can make that stretch longer than rule 11 covers.

## Rules that always hold
The payload is the message and its CRC-32. Spare data isn't payload. These hold with any spare.

1. An undamaged piece of the promised length goes back exactly where it came from, wherever it was
   cut, even across the seam of a loop.
2. No message can imitate the marks, whatever it holds, and nor can its spare data.
3. The order in which the pieces arrive changes nothing.
4. Pieces that were used and disagree where they overlap are reported together, even if the bit is
   then rebuilt. Copies don't outvote each other, and a conflict names only pieces that were used.
5. A scrap is never placed by a guess, or by a rebuilt bit. It's placed when just one place is
   possible, and is left out if it has two. No piece is laid where it nearly fits.
6. A message is called complete only when every payload bit is covered, none had to be rebuilt, and
   the checksum matches, whatever became of the spare data. If it's incomplete, the gaps name exactly
   the payload bits that are missing or disputed.
7. Stored streams stay readable: the same message, promised length and spare always give the same
   stream. With a spare of 0, which is the default, it has no spare data and nothing is repaired.
8. No piece, however damaged, makes the decoder panic or hang.
9. A message is called repaired only when it isn't complete, the whole payload is rebuilt, and the
   checksum then matches. The repairs name exactly the payload bits that were missing, disputed or
   wrong. No other outcome has anything rebuilt in its bytes or taken from its gaps.
10. Undamaged pieces never give a wrong message.
11. With a spare above 0, the message comes back if no known bit is wrong, and all the missing or
    disputed bits lie in one stretch of the stream, even across the seam, that's no longer than the
    spare's percentage of the message's bits.
12. With a spare above 0, it also comes back if nothing is missing or disputed, and the only wrong
    bit is one of the payload's.
13. The spare data takes at most (spare + 2) percent of the message's size, plus 16 bytes. The time
    for adding it and for repairing grows in step with the message.

## Other rules
- Both ends agree beforehand on the message's size, the shortest piece and the spare. The stream
  carries none of them.
- A spare is a whole percentage from 0 to 100. Any other is refused, and the refusal names that range.
- Scattered loss and static are repaired too, also together. With a spare of 20 and a promise of 256
  bits, 10,000 bytes come back at least 19 times in 20 from one copy cut every 512 bits on average,
  from three clean loops of snatches, from four with 1 bit in 10,000 flipped, and from ten with 1 in
  1,000. A megabyte survives losing a twentieth of its pieces, in under two seconds each way.
- The slow cases and the memory use that README.md lists are accepted limits.
- Damage can put a piece in the wrong place, as when it hits a block number, and a damaged piece can
  push a good scrap out of its place. Conflicts and the checksum are what catch that.
- Scraps are fitted in rounds, each against what earlier rounds laid. A disputed bit rules out no
  place, and two scraps that claim the same hole in one round are both laid and may conflict.
- The stream is always taken to be a loop, so a place across the seam counts as possible for a scrap.
- The stream is a whole number of bytes, and for a short message can be shorter than the promised
  piece. A loop has to repeat it with nothing in between.
- With a spare above 0, a stream has at least two blocks, however long the promised piece is. So what
  a stretch within the spare leaves of the loop can always be placed, if it comes as one piece.
- A message has 0 to 2^45 bytes. A promised length that's too short for it is refused, and the
  refusal names the shortest that would do.
