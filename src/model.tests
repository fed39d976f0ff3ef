// A slow, plain version of the package, for tests to compare it with. It takes a layout's
// dimensions as given, and calls none of the package's code, except to read a piece's bits.

import crc
import ./bits { Bits }
import ./layout { Layout }

// What one position of a stream holds.
pub type Cell = mark(Bool) | payload(Int)

pub fn cells(layout: Layout) -> List<Cell> {
  var all = List<Cell>(), payload_done = 0
  for block in 0..layout.block_count {
    var number = block, number_done = 0
    for offset in 0..layout.block_size {
      if offset < layout.row_size {
        all.push(:mark(false))
      } else if offset % layout.row_size == 0 {
        all.push(:mark(true))
      } else if number_done < layout.number_size {
        all.push(:mark(number % 2 == 1))
        number /= 2
        number_done += 1
      } else if payload_done < 8 * (layout.message_size + 4) {
        all.push(:payload(payload_done))
        payload_done += 1
      } else {
        all.push(:mark(false))
      }
    }
  }

  all
}

pub fn encode(layout: Layout, message: [u8]) -> List<Bool> {
  payload = concat([message, crc.crc32(0, message).be_bytes()])
  cells(layout).map(cell => match cell {
    :mark(value) => value
    :payload(at) => (payload[at / 8] >> (7 - at % 8)) & 1 == 1
  })
}

// What's known of each position before any piece has arrived.
pub fn marks(layout: Layout) -> List<Bool?> {
  cells(layout).map(cell => if cell is :mark(value) { some(value) } else { none })
}

// Tries every start in the loop.
pub fn places(known: [Bool?], piece: Bits) -> List<Int> {
  List.filled_by(known.size, start => start).filter(start => {
    piece.size.all_below(i => known[(start + i) % known.size] != some(not piece.bit(i)))
  })
}
