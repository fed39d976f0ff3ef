// How common each word is on the board, judging by a sample.
//
// Nearly all of a scrap of a sparse message can look like nearly all of the board. It's quickest
// to look it up by the part that doesn't. This is only advice, so nothing needs it to be right.

import ../bits { Bits }
import ../board { Board }
import ./tuning { census_gap, rare_count }

// There's a slot for each value of `slot_of`, which keeps the top 16 bits of a hash.
const slot_count = 1 << 16

internal type Census { counts: List<u16> } where counts.size == slot_count

fn slot_of(word: u64) -> Int { Int((word *% 0x9e37_79b9_7f4a_7c15) >> 48) }

internal fn Census.new(board: Board) -> Census {
  var counts = List.filled(slot_count, u16(0))
  gap = max(board.ones.size / slot_count / 2, census_gap)
  for at in 0..board.ones.size - gap by gap {
    // Even steps could keep meeting the same part of a row.
    slot = slot_of(board.ones.word_at(at + slot_of(u64(at)) % gap))
    counts[slot] = counts[slot].saturating_add(1)
  }

  Census { counts }
}

// Where the scrap's first rare word begins, or else its least common one.
internal fn Census.find_rare_word(self, scrap: Bits) -> Int {
  claim 0 <= result <= scrap.size

  var best = 0, least = u16.max_value()
  for at in 0..scrap.size - 32 by 32 {
    count = @counts[slot_of(scrap.word_at(max(min(at, scrap.size - 64), 0)))]
    if count < least { (best, least) = (at, count) }
    if count <= rare_count { break }
  }

  best
}
