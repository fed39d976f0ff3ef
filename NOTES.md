# Notes

## Open questions
- **How does the receiver learn the message's size?** SPEC.md doesn't say. Both ends agree on it
  beforehand, along with the shortest piece, and the stream carries neither number.
- **May a scrap be taken not to overlap the other pieces?** Pieces may overlap, so no. A scrap that
  would plug a hole, but also matches bits elsewhere, has two possible places and is left out.
- **What if damage falls where no pieces overlap?** Coverage alone would call a wrong message
  complete, so the payload ends with a CRC-32 of the message, which has to be covered and to match.
- **Must pieces be reported together when one of them has no place?** Today a conflict names only
  pieces that were used. A long piece with a damaged mark is a misfit, and all of it is lost. A good
  scrap that disagrees with a damaged piece is a misfit too, and the damaged piece stands. The
  alternative is to lay a piece where it nearly fits and report the difference, which is a guess.
- **Should many good copies outvote a damaged one?** Today they don't, so a listener who keeps every
  snatch through static gets more gaps with time. The caller has to drop pieces by the conflicts.
- **How large a message has to decode quickly?** SPEC.md gives no size. README.md lists the cases
  where scraps take time that grows faster than the message, and where conflicts take much memory.

## Rules that always hold
1. An undamaged piece of the promised length goes back exactly where it came from, wherever it was
   cut, even across the seam of a loop.
2. No message can imitate the marks, whatever it holds.
3. The order in which the pieces arrive changes nothing.
4. Pieces that were used and disagree where they overlap are reported together, and neither wins.
5. A scrap is never placed by a guess. It's placed when just one place is possible, and not before.
6. A message is called complete only when every payload bit is covered. Otherwise the gaps name
   exactly the bits that are still needed.
7. Stored streams stay readable: the same message and promised length always give the same stream.
8. No piece, however damaged, makes the decoder panic or hang.

## Other rules
- Damage can put a piece in the wrong place, as when it hits a block number, and a damaged piece can
  push a good scrap out of its place. Conflicts and the checksum are what catch that.
- Scraps are fitted in rounds, each against what earlier rounds laid. A disputed bit rules out no
  place, and two scraps that claim the same hole in one round are both laid and may conflict.
- The stream is always taken to be a loop, so a place across the seam counts as possible for a scrap.
- The stream is a whole number of bytes, and for a short message can be shorter than the promised
  piece. A loop has to repeat it with nothing in between.
- A message has 0 to 2^45 bytes. A promised length that's too short for it is refused, and the
  refusal names the shortest that would do.
