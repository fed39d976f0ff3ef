// The harness that the benchmarks and scripts share. It makes a message, tears its stream into a
// heap of undamaged pieces, times their decoding, and checks the report.

import random { Rng }
import torn { Bits, Layout, Report }

pub type Content =
  | noise
  // Each byte is one of these, at random.
  | letters(Text)
  // Each byte is 1 at a chance of 1 in `odds`, and otherwise 0.
  | flags(odds: Int)
  // Runs of `fill`, with a record of random bytes after each. The sizes are in bytes.
  | padded(fill: u8, longest_run: Int, longest_record: Int)

// The sizes are in bits, and a piece may have either the `shortest` or the `longest`.
pub type Tearing =
  // Snatches that start anywhere, and add up to this many loops.
  | snatches(loops: Int, shortest: Int, longest: Int)
  // One loop, cut end to end.
  | end_to_end(shortest: Int, longest: Int)
  // One whole copy, and a second that's cut into equal scraps.
  | second_copy(scrap_size: Int)
  // One whole copy, and as much again in sectors of 512 bytes that hold only `fill`.
  | sectors(fill: u8)

// `size` is the message's, in bytes, and `promised` is the shortest piece, in bits.
pub data Salvage { content: Content, size: Int, promised: Int, tearing: Tearing, spare: Int = 0 }

// Where a piece is cut from the loop.
pub data Cut { start: Int, size: Int }

// Pieces, and where each was cut from. A sector wasn't cut from anywhere.
data Heap { pieces: List<Bits> = [], starts: List<Int?> = [] }

fn Content.message(self, size: Int) -> List<u8> {
  var rng = random.new(1)
  match self {
    :noise => rng.bytes(size)
    :letters(letters) => List.filled_by(size, _ => letters[rng.below(letters.size)])
    :flags(odds) => List.filled_by(size, _ => u8(Int(rng.below(odds) == 0)))
    :padded(fill, longest_run, longest_record) => {
      var message = List<u8>()
      while message.size < size {
        message.grow_by(rng.between(0, longest_run), fill)
        message.extend(rng.bytes(rng.between(1, longest_record)))
      }

      message.truncate(size)
      message
    }
  }
}

pub fn draw_snatches(
  stream_size: Int,
  loops: Int,
  shortest: Int,
  longest: Int,
  edit rng: Rng,
) -> List<Cut> {
  var cuts = List<Cut>(), heard = 0
  while heard < loops * stream_size {
    size = rng.between(shortest, longest)
    cuts.push(Cut { start: rng.below(stream_size), size })
    heard += size
  }

  cuts
}

// The cuts are shuffled. The last in the stream has whatever is left, so it may be shorter.
fn draw_end_to_end(stream_size: Int, shortest: Int, longest: Int, edit rng: Rng) -> List<Cut> {
  var cuts = List<Cut>(), start = 0
  while start < stream_size {
    size = min(rng.between(shortest, longest), stream_size - start)
    cuts.push(Cut { start, size })
    start += size
  }

  rng.shuffle(edit cuts)
  cuts
}

fn Heap.add(edit self, stream: Bits, cuts: [Cut]) {
  for Cut { start, size } in cuts {
    @pieces.push(stream.snatch(start, size))
    @starts.push(start)
  }
}

// The cuts have a seed of their own, so that they're the same whatever the message holds.
fn Tearing.heap(self, layout: Layout, stream: Bits) -> Heap {
  var heap = Heap {}, rng = random.new(2)
  if @has_whole_copy() { heap.add(stream, [Cut { start: 0, size: stream.size }]) }
  match self {
    :snatches(loops, shortest, longest) =>
      heap.add(stream, draw_snatches(stream.size, loops, shortest, longest, edit rng))
    :end_to_end(shortest, longest) =>
      heap.add(stream, draw_end_to_end(stream.size, shortest, longest, edit rng))
    :second_copy(size) => heap.add(stream, draw_end_to_end(stream.size, size, size, edit rng))
    :sectors(fill) => for _ in 0..layout.message_size / 512 {
      heap.pieces.push(Bits.from_bytes(List.filled(512, fill)))
      heap.starts.push(none)
    }
  }

  heap
}

fn Tearing.has_whole_copy(self) -> Bool { self is :second_copy(_) | :sectors(_) }

// Returns the report, and the time for decoding alone. Panics if the report is wrong.
pub fn Salvage.decode(self) -> (Report, Duration) {
  message = @content.message(@size)
  layout = Layout(@size, @promised, @spare)
  heap = @tearing.heap(layout, torn.encode(layout, message))

  began = Clock.monotonic()
  report = torn.decode(layout, heap.pieces)
  took = Clock.monotonic() - began

  @check(message, heap, report)
  (report, took)
}

fn Salvage.check(self, message: [u8], heap: Heap, report: Report) {
  for id, placement in report.placements {
    start = heap.starts[id] else continue
    is_loose_scrap = placement is :ambiguous and heap.pieces[id].size < @promised
    if not is_loose_scrap and placement.start() != start { panic("a piece was misplaced") }
  }

  is_right = match report.outcome {
    :complete(bytes) => bytes == message
    :repaired(repaired) => repaired.message == message and not @tearing.has_whole_copy()
    :incomplete(_) => not @tearing.has_whole_copy()
    :corrupt(_) => false
  }

  if not is_right { panic("the message didn't come back") }
  if not report.conflicts.is_empty() { panic("a piece was blamed") }
}

// Decodes, and also panics if that takes longer than `limit`.
pub fn Salvage.decode_within(self, limit: Duration) -> Report {
  (report, took) = @decode()
  if took > limit {
    Log.line("{self} took {took}, and the limit is {limit}")
    panic("decoding took too long")
  }

  report
}
