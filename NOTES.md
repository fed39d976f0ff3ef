# Notes

## Open questions
- **How does the receiver learn the message's size?** SPEC.md doesn't say. Both ends agree on it
  beforehand, along with the shortest piece, and the stream carries neither number.
- **May a scrap be taken not to overlap the other pieces?** Pieces may overlap, so no. A scrap that
  would plug a hole, but also matches bits elsewhere, has two possible places and is left out.
- **What if damage falls where no pieces overlap?** Coverage alone would call a wrong message
  complete, so the payload ends with a CRC-32 of the message, which has to be covered and to match.

## Rules that always hold
1. An undamaged piece of the promised length goes back exactly where it came from, wherever it was
   cut, even across the seam of a loop.
2. No message can imitate the marks, whatever it holds.
3. The order in which the pieces arrive changes nothing.
4. Pieces that disagree where they overlap are reported together, and neither of them wins.
5. A scrap is never placed by a guess. It's placed when just one place is possible, and not before.
6. A message is called complete only when every payload bit is covered. Otherwise the gaps name
   exactly the bits that are still needed.
