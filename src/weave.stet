// Threads the marks through a cargo, and pulls the cargo out again.

part proofs/weave

import crc
import ./bits { Bits, is_one_in }
import ./layout { Layout, has_bit, offset_is_found, position_in_block, slot_is_found }
import ./spare { is_protected, with_spare }

// The message isn't of the size that the layout was made for. Both sizes are in bytes.
pub data WrongSize { expected: Int, actual: Int }

WrongSize is Shown {
  fn text(self) -> Text {
    "the layout is for a message of {@expected} bytes, not {@actual}"
  }
}

pub fn encode(layout: Layout, message: [u8]) -> Bits fails WrongSize {
  claim fails == (message.size != layout.message_size)
  claim if succeeds { is_stream_of(layout, message, result) }
  claim if succeeds {
    any cargo: List<u8> { carries(layout, result, message, cargo) }
  }

  if message.size != layout.message_size {
    fail WrongSize { expected: layout.message_size, actual: message.size }
  }

  cargo = with_spare(concat([message, checksum(message)]), layout.spare_size)
  stream = weave(layout, Bits.from_bytes(cargo))
  prove carries(layout, stream, message, cargo)
  stream
}

internal fn checksum(message: [u8]) -> [u8; 4] { crc.crc32(0, message).be_bytes() }

internal fn weave(layout: Layout, cargo: Bits) -> Bits {
  require cargo.size == layout.cargo_size()

  claim result.size == layout.stream_size()
  claim every at in 0..result.size {
    result.is_one(at)
      == if layout.holds_cargo(at) {
        cargo.is_one(layout.cargo_bit_at(at))
      } else {
        layout.mark_at(at)
      }
  }

  var stream = marks(layout)
  spec var done = 0
  each_cargo_run(layout, run => {
    invariant every at in 0..stream.size {
      stream.is_one(at)
        == if layout.holds_cargo(at) {
          layout.cargo_bit_at(at) < done and cargo.is_one(layout.cargo_bit_at(at))
        } else {
          layout.mark_at(at)
        }
    }

    prove run.in_cargo == done
    stream.set_from(run.in_stream, cargo, run.in_cargo, run.size)
    spec done += run.size
  })

  stream
}

// A stream with its marks, and zeros for a cargo.
fn marks(layout: Layout) -> Bits {
  claim result.size == layout.stream_size()
  claim every at in 0..result.size { result.is_one(at) == layout.mark_at(at) }

  var stream = Bits.zeros(layout.stream_size())
  block_fences = fences(layout)
  for block in 0..layout.block_count {
    spec next_start = block * layout.block_size

    invariant every at in 0..stream.size {
      stream.is_one(at) == (at < next_start and layout.mark_at(at))
    }

    start = block * layout.block_size
    spec before = stream
    stream.set_from(start, block_fences, 0, layout.block_size)
    for slot in 0..layout.number_size {
      invariant every at in 0..stream.size {
        stream.is_one(at)
          == if start <= at < start + layout.block_size {
            mark_so_far(layout, block, at - start, slot)
          } else {
            before.is_one(at)
          }
      }

      proof next_slot(layout, block, slot)
      prove has_bit(block, slot) == ((block >> slot) & 1 == 1)
      if (block >> slot) & 1 == 1 { stream.set(start + layout.slot_offset(slot)) }
    }

    prove every at in start..start + layout.block_size {
      layout.mark_at(at) == mark_so_far(layout, block, at - start, layout.number_size)
    }
  }

  stream
}

// The stream has all of its marks, and between them the message and then its checksum.
pub spec fn is_stream_of(layout: Layout, message: [u8], stream: Bits) -> Bool {
  message.size == layout.message_size
    and has_marks(layout, stream)
    and every bit in 0..layout.payload_size() {
      stream.is_one(layout.home_of(bit)) == is_one_in(payload_of(message), bit)
    }
}

internal spec fn payload_of(message: [u8]) -> [u8] { message + checksum(message) }

// The stream has this cargo between its marks, and the cargo begins with this message.
internal spec fn carries(layout: Layout, stream: Bits, message: [u8], cargo: [u8]) -> Bool {
  opaque
  is_cargo(layout, cargo)
    and cargo[..layout.message_size] == message
    and every bit in 0..layout.cargo_size() {
      stream.is_one(layout.home_of(bit)) == is_one_in(cargo, bit)
    }
}

// It's a message, its checksum and the spare data for those.
internal spec fn is_cargo(layout: Layout, cargo: [u8]) -> Bool {
  payload_size = layout.payload_size() / 8
  8 * cargo.size == layout.cargo_size()
    and cargo[..payload_size] == payload_of(cargo[..layout.message_size])
    and (layout.spare_size == 0 or is_protected(cargo, payload_size))
}

// Every bit that isn't cargo is as the layout says.
internal spec fn has_marks(layout: Layout, stream: Bits) -> Bool {
  stream.size == layout.stream_size() and every at in 0..stream.size {
    layout.holds_cargo(at) or stream.is_one(at) == layout.mark_at(at)
  }
}

internal fn unweave(layout: Layout, stream: Bits) -> Bits {
  require stream.size == layout.stream_size()

  claim result.size == layout.cargo_size()
  claim every bit in 0..result.size { result.is_one(bit) == stream.is_one(layout.home_of(bit)) }

  var cargo = Bits.zeros(layout.cargo_size())
  spec var done = 0
  each_cargo_run(layout, run => {
    invariant every bit in 0..cargo.size {
      cargo.is_one(bit) == (bit < done and stream.is_one(layout.home_of(bit)))
    }

    prove run.in_cargo == done
    cargo.set_from(run.in_cargo, stream, run.in_stream, run.size)
    spec done += run.size
  })

  cargo
}

// One block, with a one at each fence.
fn fences(layout: Layout) -> Bits {
  claim result.size == layout.block_size
  claim every at in 0..result.size {
    result.is_one(at) == (at >= layout.row_size and at % layout.row_size == 0)
  }

  var block = Bits.zeros(layout.block_size)
  for offset in layout.row_size..layout.block_size by layout.row_size {
    invariant block.size == layout.block_size and offset % layout.row_size == 0
    invariant every at in 0..block.size {
      block.is_one(at) == (layout.row_size <= at < offset and at % layout.row_size == 0)
    }

    block.set(offset)
  }

  block
}

// The cargo bits of one row, and where they start in the stream and in the cargo.
data Run { in_stream: Int, in_cargo: Int, size: Int }

fn each_cargo_run(layout: Layout, visit: fn(Run)) {
  cargo_size = layout.cargo_size()
  first_offset = layout.slot_offset(layout.number_size)
  first_fence = first_offset.round_up(layout.row_size)
  proof first_row(layout, first_offset, first_fence)
  var in_cargo = 0
  for block in 0..layout.block_count {
    invariant in_cargo == min(block * layout.share(), cargo_size)

    var offset = first_offset, fence = first_fence
    while offset < layout.block_size and in_cargo < cargo_size {
      invariant first_offset <= offset and is_in_row(layout, offset, fence)
      invariant in_cargo == min(block * layout.share() + cargo_before(layout, offset), cargo_size)

      size = min(min(fence, layout.block_size) - offset, cargo_size - in_cargo)
      proof row_is_a_run(layout, block, offset, fence, in_cargo, size)
      proof next_row(layout, offset, fence)
      visit(Run { in_stream: block * layout.block_size + offset, in_cargo, size })
      in_cargo += size
      offset = fence + 1
      fence += layout.row_size
    }
  }
}
