// Finds a scrap's places by sliding it along the stream, a run of equal bits at a time.
//
// This is for scraps that are mostly ones, when the index is no help. They look like fences
// wherever they fall, so in a message that has long runs of ones too, nearly every start would have
// to be tried. Here, one bit that clashes with a run rules out all the starts that would put the
// run on it.

part proofs/slide

import ../bits { Bits, around, is_set, last_one, leading_ones }
import ../board { Board }
import ../rules { Cell, is_place }
import ./places { Places }

// `size` bits of a scrap, from `at` on, that are all `value`.
data Run { at: Int, size: Int, value: Bool }

spec fn Run.is_in(self, scrap: Bits) -> Bool {
  0 <= @at < @at + @size <= scrap.size and every i in @at..@at + @size { scrap.is_one(i) == @value }
}

fn run_at(scrap: Bits, at: Int) -> Run {
  proved require 0 <= at < scrap.size
  claim result.at == at and result.is_in(scrap)

  value = scrap.bit(at)
  Run { at, size: scrap.find_or_end(not value, at) - at, value }
}

// Whether most of the scrap's words are all ones.
internal fn is_mostly_ones(scrap: Bits) -> Bool {
  var lead = 0
  for at in 0..scrap.size by 64 {
    lead += if scrap.word_at(at) == u64.max_value() { 1 } else { -1 }
  }

  lead > 0
}

internal fn find_places_by_sliding(board: Board, scrap: Bits) -> Places {
  claim result.are_exact(board.cells(), scrap)

  var places = Places.nowhere, start = 0
  while start < board.ones.size {
    // No start that has been passed over is a place, apart from those that were collected.
    invariant every done in 0..start {
      if is_place(board.cells(), scrap, done) { places.cover(done) }
    }

    next = slide_every_run(board, scrap, start)
    if next > start {
      start = next
    } else {
      if places.try_start(board, scrap, start) { break }
      start += 1
    }
  }

  places
}

// Lets each run in turn push the scrap on. If none does, they all have room.
fn slide_every_run(board: Board, scrap: Bits, from: Int) -> Int {
  proved require from >= 0
  claim has_no_place(board.cells(), scrap, from, result)

  var start = from, at = 0
  while at < scrap.size and start < board.ones.size {
    decreases scrap.size - at

    run = run_at(scrap, at)
    start = find_room(board, proof_only(scrap), run, start)
    at += run.size
  }

  start
}

// Returns the first start from `from` on where no known bit clashes with the run, or one that's
// past the stream's end.
fn find_room(board: Board, scrap: ProofOnly<Bits>, run: Run, from: Int) -> Int {
  proved require from >= 0, run.is_in(scrap)
  claim has_no_place(board.cells(), scrap, from, result)

  stream_size = board.ones.size
  var start = from, done = 0
  while start < stream_size and done < run.size {
    decreases (max(stream_size - start, 0), max(run.size - done, 0))

    // Dividing only at the seam, and giving a word of clashes its own branch, keep this loop fast.
    ahead = start + run.at + done
    at = if ahead < stream_size { ahead } else { ahead % stream_size }
    clashes = board.window_at(at).clashes_with(run.value)
    under_run = clashes & leading_ones(run.size - done)
    if under_run == 0 {
      done += min(64, stream_size - at)
      continue
    }

    // The run has to begin after the last clash that's under it, and can't begin on any other.
    proof clashes_rule_out(board, scrap, run, start, done, clashes)
    if clashes == u64.max_value() {
      start += done + 64
    } else {
      start += done + 64 - under_run.trailing_zeros()
    }

    done = 0
  }

  start
}
