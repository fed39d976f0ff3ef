# Notes

## Open questions
- **Is it acceptable that millions of short scraps can take over 20 s?** A large spare doubles the
  stream, so 4 MB in fifteen loops of 150-bit snatches is then eight million pieces, and takes 41 s.
  The answers are kept, and README.md lists such cases as still slow.

## Rules that always hold
The payload is the message and its CRC-32. Spare data isn't payload. These hold with any spare.

1. An undamaged piece of the promised length goes back exactly where it came from, wherever it was
   cut, even across the seam of a loop.
2. No message can imitate the marks, whatever it holds, and nor can its spare data.
3. The order in which the pieces arrive changes nothing.
4. Pieces that were used and disagree where they overlap are reported together, even if the bit is
   then rebuilt, and however a vote on it goes. A conflict names only pieces that were used.
5. A scrap is never placed by a guess, a vote or a rebuilt bit. It's placed when just one place is
   possible, and is left out if it has two. No piece is laid where it nearly fits.
6. A message is called complete only when every payload bit is covered, none had to be voted on or
   rebuilt, and the checksum matches, whatever became of the spare data. If it's incomplete, the gaps
   name exactly the payload bits that are missing or disputed, and the bytes have zeros for them.
7. Stored streams stay readable: the same message, promised length and spare always give the same
   stream. With a spare of 0, which is the default, it has no spare data, no repair and no vote.
8. No piece, however damaged, makes the decoder panic or hang.
9. A message is called repaired only when it isn't complete, the whole payload is rebuilt, and the
   checksum then matches. The repairs name exactly the payload bits that were missing, disputed or
   wrong, whichever way a vote went. No other outcome has anything rebuilt or voted in its bytes, or
   taken from its gaps.
10. Undamaged pieces never give a wrong message.
11. With a spare above 0, the message comes back if no known bit is wrong, and all the missing or
    disputed bits lie in one stretch of the stream, even across the seam, that's no longer than the
    spare's percentage of the message's bits. A scrap that's left out counts as lost.
12. With a spare above 0, it also comes back if nothing is missing or disputed, and the only wrong
    bit is one of the payload's. That's one wrong bit in all, counting the spare data.
13. The spare data takes at most (spare + 2) percent of the message's size, plus 16 bytes, not
    counting its marks. The time for adding it and for repairing grows in step with the message.
14. Copies outvote each other in a repair, and nowhere else. A disputed bit of the payload or the
    spare data is taken to be what more of the used pieces say, and a tie leaves it unknown. Identical
    pieces each count, and a piece that's longer than the loop counts each time it passes the bit.
    The spare data then mends what's still missing or wrong.
15. The time for voting grows in step with the pieces' total length, and pieces with no disputes pay
    nothing for it.
16. A repair is first tried with the disputed bits unknown, and there's a vote only if that fails.
    If the two would give different messages, each with a matching checksum, the first wins.
17. If a vote leaves a whole payload whose checksum matches, the message is repaired, whatever became
    of the spare data.
18. Speed never changes a report. No scrap is given up on, or ignored because the message is whole.

## Other rules
- Both ends agree beforehand on the message's size, the shortest piece and the spare. The stream
  carries none of them.
- A spare is a whole percentage from 0 to 100. Any other is refused, and the refusal names that range.
- Scattered loss and static are repaired too, also together. With a spare of 20 and a promise of 256
  bits, 10,000 bytes come back at least 19 times in 20 from one copy cut every 512 bits on average,
  from three clean loops of snatches, from four with 1 bit in 10,000 flipped, from ten, thirty or a
  hundred with 1 in 1,000, and from thirty with 1 in 300. A megabyte survives losing a twentieth of
  its pieces, in under two seconds each way.
- Scraps take seconds, and not minutes: at most 20, in less than a gigabyte, with any spare. That's
  for fifteen loops of up to 4 MB in snatches that are all shorter than promised. It's also for 10 MB
  with a second copy in short scraps, however long the promise, or with as much again of erased
  sectors, or of a message that's sparse or has few different bytes. README.md lists where it's missed.
- Apart from those misses, the slow cases and the memory use in README.md are accepted limits.
- Damage can put a piece in the wrong place, as when it hits a block number, and a damaged piece can
  push a good scrap out of its place. Conflicts and the checksum are what catch that.
- Scraps are fitted in rounds, each against what earlier rounds laid. A disputed bit rules out no
  place, and two scraps that claim the same hole in one round are both laid and may conflict.
- The stream is always taken to be a loop, so a place across the seam counts as possible for a scrap.
- The stream is a whole number of bytes, and for a short message can be shorter than the promised
  piece. A loop has to repeat it with nothing in between.
- With a spare above 0, a stream has at least two blocks, however long the promised piece is. So what
  a stretch within the spare leaves of the loop can always be placed, if it comes as one piece.
- A message has 0 to 2^45 bytes. A promised length that's too short for it is refused, and the
  refusal names the shortest that would do.
