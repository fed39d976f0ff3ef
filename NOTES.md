# Notes

## Rules that always hold
The payload is the message and its CRC-32. Spare data isn't payload. These hold with any spare.

1. An undamaged piece of the promised length goes back exactly where it came from, wherever it was
   cut, even across the seam of a loop. No message can imitate the marks, and nor can its spare
   data.
2. The order in which the pieces arrive changes nothing.
3. A scrap is placed when just one place is possible, however long that takes to find, and even if
   the message is already whole. It's left out if it has two. It's never placed by a guess, a vote
   or a rebuilt bit, and no piece is laid where it nearly fits.
4. Pieces that were used and disagree where they overlap are reported together, even if the bit is
   then rebuilt, and however a vote on it goes. A conflict names only pieces that were used.
5. A message is called complete only when every payload bit is covered, none had to be voted on or
   rebuilt, and the checksum matches, whatever became of the spare data. If it's incomplete, the
   gaps name exactly the payload bits that are missing or disputed, and the bytes have zeros for
   them.
6. A message is called repaired only when it isn't complete, the whole payload is rebuilt, and the
   checksum then matches. The repairs name exactly the payload bits that were missing, disputed or
   wrong, whichever way a vote went. No other outcome has anything rebuilt or voted in its bytes, or
   taken from its gaps. With a spare of 0, there's no spare data, no repair and no vote.
7. With a spare above 0, the message comes back in each of these cases. A scrap that's left out
   counts as lost.
   - No known bit is wrong, and all the missing or disputed bits lie in one stretch of the stream,
     even across the seam, that's no longer than the spare's percentage of the message's bits.
   - Nothing is missing or disputed, and just one bit is wrong in all, counting the spare data, and
     it's one of the payload's.
8. There's a vote only if a repair with the disputed bits unknown has failed, so that repair wins
   if the two would give different messages. A disputed bit of the payload or the spare data is then
   taken to be what more of the used pieces say, and a tie leaves it unknown. Identical pieces each
   count, and a piece that's longer than the loop counts each time it passes the bit. If that leaves
   a whole payload whose checksum matches, the message is repaired, whatever became of the spare
   data. Otherwise the spare data mends what's still missing or wrong.
9. Undamaged pieces never give a wrong message.
10. No piece, however damaged, makes the decoder panic or hang.
11. Stored streams stay readable: the same message, promised length and spare always give the same
    stream.
12. The spare data takes at most (spare + 2) percent of the message's size, plus 16 bytes, not
    counting its marks.
13. The time for adding spare data and for repairing grows in step with the message. The time for
    voting grows in step with the pieces' total length, and pieces with no disputes pay nothing for
    it.

## Other rules
- With a spare of 20 and a promise of 256 bits, 10,000 bytes come back at least 19 times in 20 from
  one copy cut every 512 bits on average, from three clean loops of snatches, from four with 1 bit
  in 10,000 flipped, from ten, thirty or a hundred with 1 in 1,000, and from thirty with 1 in 300. A
  megabyte survives losing a twentieth of its pieces, in under two seconds each way.
- Scraps take at most 20 s, in less than a gigabyte, with any spare. That's for fifteen loops of up
  to 4 MB in snatches that are all shorter than promised. It's also for 10 MB with a second copy in
  short scraps, however long the promise, or with as much again of erased sectors, or of a message
  that's sparse or has few different bytes. Millions of short scraps may take more, so long as
  README.md says so.
- Damage can put a piece in the wrong place, as when it hits a block number. Conflicts and the
  checksum are what catch that.
- Scraps are fitted in rounds, each against what earlier rounds laid. Two scraps that claim the same
  hole in one round are both laid, and may conflict.
- The stream is a whole number of bytes, and for a short message can be shorter than the promised
  piece. A loop has to repeat it with nothing in between.
- A message has 0 to 2^45 bytes. The refusal of a promised length that's too short for it names the
  shortest that would do, and the refusal of a spare names the range that's allowed.
