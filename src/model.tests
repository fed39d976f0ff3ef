// A slow, plain version of the package, for tests to compare it with. It takes a layout's
// dimensions as given, and calls none of the package's code, except to read a piece's bits.

import crc
import ./bits { Bits }
import ./conflicts { Conflict }
import ./layout { Layout }
import ./outcome { Gap, Outcome, Partial, Span }
import ./reassemble { Placement, Report }

// What one position of a stream holds.
pub type Cell = mark(Bool) | payload(Int)

pub fn cells(layout: Layout) -> List<Cell> {
  var all = List<Cell>(), payload_done = 0
  for block in 0..layout.block_count {
    var number = block, number_done = 0
    for offset in 0..layout.block_size {
      if offset < layout.row_size {
        all.push(:mark(false))
      } else if offset % layout.row_size == 0 {
        all.push(:mark(true))
      } else if number_done < layout.number_size {
        all.push(:mark(number % 2 == 1))
        number /= 2
        number_done += 1
      } else if payload_done < 8 * (layout.message_size + 4) {
        all.push(:payload(payload_done))
        payload_done += 1
      } else {
        all.push(:mark(false))
      }
    }
  }

  all
}

pub fn encode(layout: Layout, message: [u8]) -> List<Bool> {
  payload = concat([message, crc.crc32(0, message).be_bytes()])
  cells(layout).map(cell => match cell {
    :mark(value) => value
    :payload(at) => (payload[at / 8] >> (7 - at % 8)) & 1 == 1
  })
}

// What's known of each position before any piece has arrived.
pub fn marks(layout: Layout) -> List<Bool?> {
  cells(layout).map(cell => if cell is :mark(value) { some(value) } else { none })
}

// Tries every start in the loop.
pub fn places(known: [Bool?], piece: Bits) -> List<Int> {
  List.filled_by(known.size, start => start).filter(start => {
    piece.size.all_below(i => known[(start + i) % known.size] != some(not piece.bit(i)))
  })
}

// The pieces that say that a position holds a zero, and those that say a one.
data Votes { zero: List<Int> = [], one: List<Int> = [] }

fn Votes.value(self) -> Bool? {
  if @zero.is_empty() == @one.is_empty() { none } else { @zero.is_empty() }
}

pub fn decode(layout: Layout, pieces: [Bits]) -> Report {
  fixed = marks(layout)
  var votes = fixed.map(_ => Votes {}), placements = pieces.map(_ => Placement.ambiguous)
  for round in 0..pieces.size {
    known = List.filled_by(votes.size, at => fixed[at] else votes[at].value())
    before = placements
    for id, piece in pieces {
      if placements[id] is not :ambiguous { continue }
      starts = places(known, piece)
      if starts.is_empty() { placements[id] = :misfit }
      [start] = starts else continue
      placements[id] = if round == 0 { :placed(start) } else { :fitted(start) }
      for i in 0..piece.size {
        edit vote = votes[(start + i) % fixed.size]
        if piece.bit(i) { vote.one.push_unique(id) } else { vote.zero.push_unique(id) }
      }
    }

    if placements == before { break }
  }

  Report { outcome: outcome(layout, votes), placements, conflicts: conflicts(votes) }
}

fn conflicts(votes: [Votes]) -> List<Conflict> {
  var all = List<Conflict>()
  for at, vote in votes {
    if vote.zero.is_empty() or vote.one.is_empty() { continue }
    (zero, one) = (vote.zero.sorted(), vote.one.sorted())
    sides = if zero < one { (zero, one) } else { (one, zero) }
    if edit all.first_where(conflict => conflict.sides == sides) is some(earlier) {
      earlier.in_stream.end = at + 1
      earlier.bit_count += 1
    } else {
      all.push(Conflict { sides, in_stream: Span { start: at, end: at + 1 }, bit_count: 1 })
    }
  }

  all
}

fn outcome(layout: Layout, votes: [Votes]) -> Outcome {
  size = layout.message_size
  var payload = List.filled(size + 4, u8(0)), gaps = List<Gap>(), is_in_gap = false
  for at, cell in cells(layout) {
    :payload(bit) = cell else continue
    value = votes[at].value()
    if value == true { payload[bit / 8] += u8(128) >> (bit % 8) }
    if value is none {
      in_message = Span { start: min(bit, 8 * size), end: min(bit + 1, 8 * size) }
      if not is_in_gap {
        gaps.push(Gap { in_message, in_stream: Span { start: at, end: at } })
      }

      gaps[gaps.size - 1].in_message.end = in_message.end
      gaps[gaps.size - 1].in_stream.end = at + 1
    }

    is_in_gap = value is none
  }

  bytes = payload[..size]
  if not gaps.is_empty() { return :incomplete(Partial { bytes, gaps }) }
  if payload.be32(size) == crc.crc32(0, bytes) { :complete(bytes) } else { :corrupt(bytes) }
}
