// Works out which pieces are behind each disputed bit.

import ./bits { Bits, Lap, each_lap }
import ./outcome { Span }

// Each piece on one side disagrees with each piece on the other, in `bit_count` bits. `in_stream`
// runs from the first of those bits to the last.
pub data Conflict { sides: Sides, in_stream: Span, bit_count: Int }

// Pieces, by their indexes in the list that was decoded. Each side is sorted, and the lesser side
// comes first. A piece that's longer than the loop is on both sides if it contradicts itself.
pub type Sides = (List<Int>, List<Int>)

data Stretch { piece_id: Int, lap: Lap }

// Returns one conflict for each way that the disputed bits divide the pieces, in the stream's
// order. Listing pairs of pieces instead would take quadratic space where many overlap.
// `starts` says where each piece was laid, if it was.
internal fn find_conflicts(disputed: Bits, pieces: [Bits], starts: [Int?]) -> List<Conflict> {
  var at = disputed.find_or_end(true, 0)
  if at == disputed.size { return [] }

  var sweep = Sweep(disputed.size, pieces, starts)
  var conflicts = List<Conflict>(), indexes = Map<Sides, Int>(), current = 0
  while at < disputed.size {
    sweep.move_to(at, pieces)

    // Neighboring bits mostly divide the pieces in the same way, which saves the lookup.
    if conflicts.is_empty() or conflicts[current].sides != sweep.sides {
      current = indexes.get_or_insert(sweep.sides, conflicts.size)
    }

    if current == conflicts.size {
      in_stream = Span { start: at, end: at }
      conflicts.push(Conflict { sides: sweep.sides, in_stream, bit_count: 0 })
    }

    conflicts[current].in_stream.end = at + 1
    conflicts[current].bit_count += 1
    at = disputed.find_or_end(true, at + 1)
  }

  conflicts
}

// Moves forward through the stream, and keeps track of the pieces that cover its position and how
// they divide there. The last stretch in `ahead` is the nearest.
type Sweep { ahead: List<Stretch>, covering: List<Stretch> = [], sides: Sides = ([], []) }

fn Sweep.new(stream_size: Int, pieces: [Bits], starts: [Int?]) -> Sweep {
  var ahead = List<Stretch>()
  for piece_id, piece in pieces {
    start = starts[piece_id] else continue
    each_lap(stream_size, start, piece.size, lap => ahead.push(Stretch { piece_id, lap }))
  }

  ahead.sort_by_int(stretch => -stretch.lap.in_loop)
  Sweep { ahead }
}

fn Sweep.move_to(edit self, at: Int, pieces: [Bits]) {
  covering_before = @covering.size
  while @ahead.last() is some(next) and next.lap.in_loop <= at {
    @covering.push(next)
    _ = @ahead.pop()
  }

  if @covering.size > covering_before { @covering.sort_by(stretch => stretch.piece_id) }
  @covering.retain(stretch => at < stretch.lap.in_loop + stretch.lap.size)

  @sides.0.clear()
  @sides.1.clear()
  for Stretch { piece_id, lap } in @covering {
    says_one = pieces[piece_id].bit(lap.in_piece + at - lap.in_loop)
    edit side = if says_one { @sides.1 } else { @sides.0 }
    if side.last() != piece_id { side.push(piece_id) }
  }

  if @sides.1 < @sides.0 { swap(edit @sides.0, edit @sides.1) }
}
