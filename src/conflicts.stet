// Works out which pieces are behind each disputed bit.

import ./bits { Bits }
import ./outcome { Span }
import ./sweep { Laid, Sides, Sweep }

// Each piece on one side disagrees with each piece on the other, in `bit_count` bits. `in_stream`
// runs from the first of those bits to the last.
//
// The sides list pieces by their indexes in the list that was decoded. Each side is sorted, and the
// lesser side comes first. A piece that's longer than the loop is on both if it contradicts itself.
pub data Conflict { sides: Sides, in_stream: Span, bit_count: Int }

// Returns one conflict for each way that the disputed bits divide the pieces, in the stream's
// order. Listing pairs of pieces instead would take quadratic space where many overlap.
// `starts` says where each piece was laid, if it was.
internal fn find_conflicts(disputed: Bits, pieces: [Bits], starts: [Int?]) -> List<Conflict> {
  spec laid = Laid { size: disputed.size, pieces, starts }
  proved require laid.is_valid()
  claim never panics
  claim every at in 0..disputed.size {
    if disputed.is_one(at) {
      any conflict in result {
        conflict.in_stream.has(at) and laid.divides(at, conflict.sides)
      }
    }
  }

  claim every conflict in result {
    disputed.is_one(conflict.in_stream.start)
      and laid.divides(conflict.in_stream.start, conflict.sides)
  }

  var at = disputed.find_or_end(true, 0)
  if at == disputed.size { return [] }

  var sweep = Sweep(disputed.size, pieces, starts)
  var conflicts = List<Conflict>(), indexes = Map<Sides, Int>(), current = 0
  while at < disputed.size {
    invariant 0 <= at <= disputed.size and (at == disputed.size or disputed.is_one(at))
    invariant every sides, index in indexes {
      0 <= index < conflicts.size and conflicts[index].sides == sides
    }

    invariant every done in 0..at {
      if disputed.is_one(done) { is_reported(laid, conflicts, done) }
    }

    invariant every conflict in conflicts {
      conflict.in_stream.start < at
        and conflict.in_stream.end <= at
        and 0 <= conflict.bit_count <= at
        and disputed.is_one(conflict.in_stream.start)
        and laid.divides(conflict.in_stream.start, conflict.sides)
    }

    sweep.divide_at(at, pieces, proof_only(laid))

    // Neighboring bits mostly divide the pieces in the same way, which saves the lookup.
    if conflicts.is_empty() or conflicts[current].sides != sweep.sides {
      current = indexes.get_or_insert(sweep.sides, conflicts.size)
    }

    if current == conflicts.size {
      in_stream = Span { start: at, end: at }
      conflicts.push(Conflict { sides: sweep.sides, in_stream, bit_count: 0 })
    }

    conflicts[current].in_stream.end = at + 1
    conflicts[current].bit_count += 1
    at = disputed.find_or_end(true, at + 1)
  }

  conflicts
}

spec fn is_reported(laid: Laid, conflicts: [Conflict], at: Int) -> Bool {
  opaque
  any conflict in conflicts {
    conflict.in_stream.has(at) and laid.divides(at, conflict.sides)
  }
}
