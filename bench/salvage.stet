// Messages, and heaps of undamaged pieces of them, for timing the search for a scrap's place.

import random { Rng }
import torn { Bits, Layout, Report }

pub type Content =
  | noise
  // Each byte is one of these, at random.
  | letters(Text)
  // Each byte is 1 at a chance of 1 in this many, and otherwise 0.
  | flags(Int)
  // Runs of this byte, of up to the first size, with up to the second of random bytes after each.
  | padded(u8, Int, Int)

pub type Tearing =
  // This many loops of snatches, of a size in bits from the second number to the third.
  | snatches(Int, Int, Int)
  // One whole copy, and a second that's cut into scraps of this many bits.
  | second_copy(Int)
  // One whole copy, and as much again in sectors of 512 bytes that hold only this byte.
  | sectors(u8)

pub data Salvage { content: Content, size: Int, promised: Int, tearing: Tearing, spare: Int = 0 }

// Pieces, and where each was cut from. A sector wasn't cut from anywhere.
data Heap { pieces: List<Bits> = [], starts: List<Int?> = [] }

fn Content.message(self, size: Int, edit rng: Rng) -> List<u8> {
  match self {
    :noise => rng.bytes(size)
    :letters(letters) => List.filled_by(size, _ => letters[rng.below(letters.size)])
    :flags(odds) => List.filled_by(size, _ => u8(Int(rng.below(odds) == 0)))
    :padded(fill, longest, record) => {
      var message = List<u8>()
      while message.size < size {
        message.grow_by(rng.between(0, longest), fill)
        message.extend(rng.bytes(rng.between(1, record)))
      }

      message.truncate(size)
      message
    }
  }
}

fn Heap.cut(edit self, stream: Bits, start: Int, size: Int) {
  @pieces.push(stream.snatch(start, size))
  @starts.push(start)
}

fn Tearing.heap(self, layout: Layout, stream: Bits, edit rng: Rng) -> Heap {
  var heap = Heap {}
  match self {
    :snatches(loops, least, most) => for _ in 0..2 * loops * stream.size / (least + most) {
      heap.cut(stream, rng.below(stream.size), rng.between(least, most))
    }
    :second_copy(size) => {
      var starts = List.filled_by(stream.size.ceil_div(size), i => i * size)
      rng.shuffle(edit starts)
      heap.cut(stream, 0, stream.size)
      for start in starts { heap.cut(stream, start, min(size, stream.size - start)) }
    }
    :sectors(fill) => {
      heap.cut(stream, 0, stream.size)
      for _ in 0..layout.message_size / 512 {
        heap.pieces.push(Bits.from_bytes(List.filled(512, fill)))
        heap.starts.push(none)
      }
    }
  }

  heap
}

// Returns the report, and the time for decoding alone. Panics if a piece is misplaced or blamed.
pub fn Salvage.decode(self) -> (Report, Duration) {
  var rng = random.new(1)
  message = @content.message(@size, edit rng)
  layout = Layout(@size, @promised, @spare)
  Heap { pieces, starts } = @tearing.heap(layout, torn.encode(layout, message), edit rng)

  began = Clock.monotonic()
  report = torn.decode(layout, pieces)
  took = Clock.monotonic() - began

  for id, placement in report.placements {
    if starts[id] is none or placement is :ambiguous { continue }
    if placement.start() != starts[id] { panic("a piece was misplaced") }
  }

  is_right = match report.outcome {
    :complete(bytes) => bytes == message
    :repaired(repaired) => repaired.message == message and @tearing is :snatches(_, _, _)
    :incomplete(_) => @tearing is :snatches(_, _, _)
    :corrupt(_) => false
  }

  if not is_right or not report.conflicts.is_empty() { panic("the message didn't come back") }
  (report, took)
}
