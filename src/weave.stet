// Threads the marks through a payload, and pulls the payload out again.

import crc
import ./bits { Bits }
import ./layout { Layout, has_bit }

// The message isn't of the size that the layout was made for. Both sizes are in bytes.
pub data WrongSize { expected: Int, actual: Int }

WrongSize is Shown {
  fn text(self) -> Text {
    "the layout is for a message of {@expected} bytes, not {@actual}"
  }
}

pub fn encode(layout: Layout, message: [u8]) -> Bits fails WrongSize {
  if message.size != layout.message_size {
    fail WrongSize { expected: layout.message_size, actual: message.size }
  }

  weave(layout, Bits.from_bytes(concat([message, checksum(message)])))
}

internal fn checksum(message: [u8]) -> [u8; 4] { crc.crc32(0, message).be_bytes() }

internal fn weave(layout: Layout, payload: Bits) -> Bits {
  require payload.size == layout.payload_size()

  tested claim is_marked(layout, result)

  var stream = Bits.zeros(layout.stream_size())
  block_fences = fences(layout)
  for block in 0..layout.block_count {
    start = block * layout.block_size
    stream.set_from(start, block_fences, 0, layout.block_size)
    for slot in 0..layout.number_size {
      if (block >> slot) & 1 == 1 { stream.set(start + layout.slot_offset(slot)) }
    }
  }

  each_payload_run(layout, run => stream.set_from(run.in_stream, payload, run.in_payload, run.size))
  stream
}

// Every block has its marker, its fences and its number. The payload may be anything.
internal spec fn is_marked(layout: Layout, stream: Bits) -> Bool {
  stream.size == layout.block_count * layout.block_size
    and every block in 0..layout.block_count { is_block_marked(layout, stream, block) }
}

internal spec fn is_block_marked(layout: Layout, stream: Bits, block: Int) -> Bool {
  start = block * layout.block_size
  has_marker = every offset in 0..layout.row_size { not stream.is_one(start + offset) }
  has_fences = every offset in layout.row_size..layout.block_size {
    if offset % layout.row_size == 0 { stream.is_one(start + offset) }
  }

  has_number = every slot in 0..layout.number_size {
    stream.is_one(start + layout.slot_offset(slot)) == has_bit(block, slot)
  }

  has_marker and has_fences and has_number
}

internal fn unweave(layout: Layout, stream: Bits) -> Bits {
  require stream.size == layout.stream_size()

  var payload = Bits.zeros(layout.payload_size())
  each_payload_run(layout, run => payload.set_from(run.in_payload, stream, run.in_stream, run.size))
  payload
}

// One block, with a one at each fence.
fn fences(layout: Layout) -> Bits {
  var block = Bits.zeros(layout.block_size)
  for offset in layout.row_size..layout.block_size by layout.row_size { block.set(offset) }
  block
}

// The payload bits of one row, and where they start in the stream and in the payload.
data Run { in_stream: Int, in_payload: Int, size: Int }

fn each_payload_run(layout: Layout, visit: fn(Run)) {
  payload_size = layout.payload_size()
  first_offset = layout.slot_offset(layout.number_size)
  first_fence = first_offset.round_up(layout.row_size)
  var in_payload = 0
  for block in 0..layout.block_count {
    var offset = first_offset, fence = first_fence
    while offset < layout.block_size and in_payload < payload_size {
      size = min(min(fence, layout.block_size) - offset, payload_size - in_payload)
      visit(Run { in_stream: block * layout.block_size + offset, in_payload, size })
      in_payload += size
      offset = fence + 1
      fence += layout.row_size
    }
  }
}
