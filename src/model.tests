// A slow, plain version of the package, for tests to compare it with. It calls none of the
// package's code, except to read a piece's bits.

import crc
import ./bits { Bits }
import ./conflicts { Conflict }
import ./outcome { Gap, Outcome, Partial, Span }
import ./report { Placement, Report }

// A stream's dimensions, which the package calls a layout.
pub data Plan {
  message_size: Int,
  spare_size: Int,
  block_size: Int,
  block_count: Int,
  row_size: Int,
  number_size: Int,
}

// The narrowest numbers that will do, then the fewest blocks, and then the shortest blocks. With a
// spare, there are at least two blocks.
pub fn Plan.new(message_size: Int, shortest_piece: Int, spare: Int = 0) -> Plan {
  spare_size = if spare == 0 { 0 } else { (message_size * (spare + 2) + 1600) / 100 }
  cargo_size = 8 * (message_size + 4 + spare_size)
  longest = min(shortest_piece, 1 << 50) / 8 * 8
  for number_size in 0..=50 {
    block_count = least(count => {
      count * i128(slots(longest) - number_size) >= cargo_size and (spare == 0 or count >= 2)
    })

    if slots(longest) <= number_size or block_count > 1 << number_size { continue }
    needed = number_size + cargo_size.ceil_div(block_count)
    block_size = 8 * least(bytes => slots(8 * bytes) >= needed)
    return Plan {
      message_size,
      spare_size,
      block_size,
      block_count,
      row_size: side(block_size),
      number_size,
    }
  }

  panic("the promised piece is too short")
}

// The side of the largest square that a block can fill.
fn side(block_size: Int) -> Int { least(n => i128(n) * n > block_size) - 1 }

// Every row but the first has a slot for each bit after its fence.
fn slots(block_size: Int) -> Int {
  row_size = side(block_size)
  (block_size / row_size - 1) * (row_size - 1) + max(block_size % row_size - 1, 0)
}

// Bisects for the least positive number that's enough.
fn least(is_enough: fn(Int) -> Bool) -> Int {
  var too_few = 0, enough = 1 << 52
  while enough - too_few > 1 {
    middle = (too_few + enough) / 2
    if is_enough(middle) { enough = middle } else { too_few = middle }
  }

  enough
}

// What one position of a stream holds. The bits of spare data are counted on from the payload's.
pub type Cell = mark(Bool) | payload(Int) | spare(Int)

pub fn cells(plan: Plan) -> List<Cell> {
  var all = List<Cell>(), cargo_done = 0
  for block in 0..plan.block_count {
    var number = block, number_done = 0
    for offset in 0..plan.block_size {
      if offset < plan.row_size {
        all.push(:mark(false))
      } else if offset % plan.row_size == 0 {
        all.push(:mark(true))
      } else if number_done < plan.number_size {
        all.push(:mark(number % 2 == 1))
        number /= 2
        number_done += 1
      } else if cargo_done < 8 * (plan.message_size + 4) {
        all.push(:payload(cargo_done))
        cargo_done += 1
      } else if cargo_done < 8 * (plan.message_size + 4 + plan.spare_size) {
        all.push(:spare(cargo_done))
        cargo_done += 1
      } else {
        all.push(:mark(false))
      }
    }
  }

  all
}

pub fn encode(plan: Plan, message: [u8]) -> List<Bool> {
  cargo = with_spare(concat([message, crc.crc32(0, message).be_bytes()]), plan.spare_size)
  cells(plan).map(cell => match cell {
    :mark(value) => value
    :payload(at) | :spare(at) => (cargo[at / 8] >> (7 - at % 8)) & 1 == 1
  })
}

// What's known of each position before any piece has arrived.
pub fn marks(plan: Plan) -> List<Bool?> {
  cells(plan).map(cell => if cell is :mark(value) { some(value) } else { none })
}

// Tries every start in the loop.
pub fn places(known: [Bool?], piece: Bits) -> List<Int> {
  List.filled_by(known.size, start => start).filter(start => {
    piece.size.all_below(i => known[(start + i) % known.size] != some(not piece.bit(i)))
  })
}

// The pieces that say that a position holds a zero, and those that say a one.
data Votes { zero: List<Int> = [], one: List<Int> = [] }

fn Votes.value(self) -> Bool? {
  if @zero.is_empty() == @one.is_empty() { none } else { @zero.is_empty() }
}

fn vote_for(edit votes: List<Votes>, id: Int, piece: Bits, start: Int) {
  for i in 0..piece.size {
    edit vote = votes[(start + i) % votes.size]
    if piece.bit(i) { vote.one.push_unique(id) } else { vote.zero.push_unique(id) }
  }
}

// This repairs nothing. `repairs` and `reach` say what a repair has to be, given what was sent.
pub fn decode(plan: Plan, pieces: [Bits]) -> Report {
  fixed = marks(plan)
  var votes = fixed.map(_ => Votes {}), placements = pieces.map(_ => Placement.ambiguous)
  for round in 0..pieces.size {
    known = List.filled_by(votes.size, at => fixed[at] else votes[at].value())
    before = placements
    for id, piece in pieces {
      if placements[id] is not :ambiguous { continue }
      starts = places(known, piece)
      if starts.is_empty() { placements[id] = :misfit }
      [start] = starts else continue
      placements[id] = if round == 0 { :placed(start) } else { :fitted(start) }
      vote_for(edit votes, id, piece, start)
    }

    if placements == before { break }
  }

  Report { outcome: outcome(plan, votes), placements, conflicts: conflicts(votes) }
}

fn conflicts(votes: [Votes]) -> List<Conflict> {
  var all = List<Conflict>()
  for at, vote in votes {
    if vote.zero.is_empty() or vote.one.is_empty() { continue }
    (zero, one) = (vote.zero.sorted(), vote.one.sorted())
    sides = if zero < one { (zero, one) } else { (one, zero) }
    if edit all.first_where(conflict => conflict.sides == sides) is some(earlier) {
      earlier.in_stream.end = at + 1
      earlier.bit_count += 1
    } else {
      all.push(Conflict { sides, in_stream: Span { start: at, end: at + 1 }, bit_count: 1 })
    }
  }

  all
}

fn outcome(plan: Plan, votes: [Votes]) -> Outcome {
  size = plan.message_size
  var payload = List.filled(size + 4, u8(0))
  for at, cell in cells(plan) {
    if cell is :payload(bit) and votes[at].value() == true {
      payload[bit / 8] += u8(128) >> (bit % 8)
    }
  }

  bytes = payload[..size]
  gaps = gaps_at(plan, votes.map(vote => vote.value() is none))
  if not gaps.is_empty() { return :incomplete(Partial { bytes, gaps }) }
  if payload.be32(size) == crc.crc32(0, bytes) { :complete(bytes) } else { :corrupt(bytes) }
}

// `is_lost` has an item for each position of the stream.
pub fn gaps_at(plan: Plan, is_lost: [Bool]) -> List<Gap> {
  size = plan.message_size
  var gaps = List<Gap>(), is_in_gap = false
  for at, cell in cells(plan) {
    :payload(bit) = cell else continue
    if is_lost[at] {
      in_message = Span { start: min(bit, 8 * size), end: min(bit + 1, 8 * size) }
      if not is_in_gap {
        gaps.push(Gap { in_message, in_stream: Span { start: at, end: at } })
      }

      gaps[gaps.size - 1].in_message.end = in_message.end
      gaps[gaps.size - 1].in_stream.end = at + 1
    }

    is_in_gap = is_lost[at]
  }

  gaps
}

// Multiplies two bytes as polynomials, and takes the remainder by x^8 + x^4 + x^3 + x^2 + 1.
pub fn times(a: u8, b: u8) -> u8 {
  var sum = 0
  for place in 0..8 {
    if (b >> place) & 1 == 1 { sum ^= Int(a) << place }
  }

  for place in reverse 0..7 {
    if (sum >> (place + 8)) & 1 == 1 { sum ^= 0x11d << place }
  }

  u8(sum)
}

// The bytes that follow these in a codeword, by Lagrange's formula. Positions are labeled from 1.
pub fn check_bytes(bytes: [u8], count: Size) -> List<u8> {
  labels = List.filled_by(count, i => u8(bytes.size + i + 1))
  labels.map(label => {
    others = labels.filter(other => other != label)
    var sum: u8 = 0, check: u8 = 0
    for at, byte in bytes {
      sum ^= times(byte, differences_multiplied(u8(at + 1), others))
    }

    divisor = differences_multiplied(label, others)
    while times(check, divisor) != sum { check += 1 }

    check
  })
}

fn differences_multiplied(label: u8, others: [u8]) -> u8 {
  var total: u8 = 1
  for other in others { total = times(total, label ^ other) }

  total
}

// Deals a cargo's positions out in turn, among as few codewords of up to 255 bytes as will do.
fn codewords(cargo_size: Int) -> List<List<Int>> {
  var words = List.filled(least(count => 255 * count >= cargo_size), List<Int>())
  for at in 0..cargo_size { words[at % words.size].push(at) }

  words
}

pub fn with_spare(payload: [u8], spare_size: Size) -> List<u8> {
  var cargo = concat([payload, List.filled(spare_size, u8(0))])
  for word in codewords(cargo.size) {
    bytes = word.filter_map(at => payload.get(at))
    for i, check in check_bytes(bytes, word.size - bytes.size) {
      cargo[word[bytes.size + i]] = check
    }
  }

  cargo
}

// What the pieces that were used agree on, at each position of the stream.
pub fn heard(plan: Plan, pieces: [Bits], placements: [Placement]) -> List<Bool?> {
  var votes = cells(plan).map(_ => Votes {})
  for id, piece in pieces {
    (:placed(start) | :fitted(start)) = placements[id] else continue
    vote_for(edit votes, id, piece, start)
  }

  votes.map(vote => vote.value())
}

// What more of the pieces that were used say, at each position of the stream.
pub fn majority(plan: Plan, pieces: [Bits], placements: [Placement]) -> List<Bool?> {
  var leads = cells(plan).map(_ => 0)
  for id, piece in pieces {
    (:placed(start) | :fitted(start)) = placements[id] else continue
    for i in 0..piece.size {
      leads[(start + i) % leads.size] += if piece.bit(i) { 1 } else { -1 }
    }
  }

  leads.map(lead => if lead == 0 { none } else { some(lead > 0) })
}

pub fn repairs(plan: Plan, sent: [Bool], values: [Bool?]) -> List<Gap> {
  gaps_at(plan, List.filled_by(sent.size, at => values[at] != some(sent[at])))
}

// Whether the payload is whole or can be rebuilt. Too many wrong bytes leave that to chance.
pub type Reach = sure | chancy | hopeless

pub fn reach(plan: Plan, sent: [Bool], values: [Bool?]) -> Reach {
  if repairs(plan, sent, values).is_empty() { return :sure }

  var lost = Set<Int>(), wrong = Set<Int>()
  for at, cell in cells(plan) {
    (:payload(bit) | :spare(bit)) = cell else continue
    if values[at] is none { lost.add(bit / 8) }
    if values[at] == some(not sent[at]) { wrong.add(bit / 8) }
  }

  var verdict = Reach.sure
  for word in codewords(plan.message_size + 4 + plan.spare_size) {
    check_size = word.count(at => at >= plan.message_size + 4)
    lost_count = word.count(at => lost.has(at))
    wrong_count = word.count(at => wrong.has(at) and not lost.has(at))
    if lost_count > check_size { return :hopeless }
    if lost_count + 2 * wrong_count > check_size { verdict = :chancy }
  }

  verdict
}
