// Where everything goes in a stream.
//
// A stream is a series of equal blocks, none longer than the shortest promised piece. A block is
// easiest to picture folded into rows. This one has 40 bits:
//
//     0 0 0 0 0 0    The first row is the marker.
//     1 n n n c c    Every other row starts with a fence, which is always a one, so no other run
//     1 c c c c c    of zeros before a one is as long as the marker.
//     1 c c c c c
//     1 c c c c c    The remaining bits are slots. The first few hold the block's number (n), with
//     1 c c c c c    its lowest bit first, and the rest hold the cargo (c).
//     1 c c c
//
// The cargo is the payload, which is the message followed by its checksum, and then any spare data.
// Slots that are left over in the last block hold zeros. All the bits that aren't cargo are the
// marks, which both ends know in advance.

part proofs/layout

import ./bits { is_in_stretch }

// 32 TiB. Up to here, even the least efficient layout's bit positions fit in a Size.
pub const max_message_size = 1 << 45

const max_size_with_spare = max_message_size + spare_size_for(max_message_size, 100)

internal const checksum_size = 32

// Every size is in bits, except for the message's and the spare data's, which are in bytes.
pub type Layout {
  pub readonly message_size: Size,
  pub readonly spare_size: Size,
  internal readonly block_size: Size,
  internal readonly block_count: Size,
  internal readonly row_size: Size,
  internal readonly number_size: Size,
}
  where 2 <= row_size < block_size
    and block_size % 8 == 0
    and number_size <= 56
    and number_size + number_size / (row_size - 1) + row_size + 1 < block_size
    and 1 <= block_count <= 1 << number_size
    and block_count * block_size <= 1 << 56
  // A row is as long as the side of the largest square that a block can fill.
  claim @row_size * @row_size <= @block_size < (@row_size + 1) * (@row_size + 1)

  // A list can hold the whole cargo, and the blocks have room for it.
  claim @message_size + @spare_size <= max_size_with_spare
  claim cargo_size_for(@message_size, @spare_size)
    <= @block_count * (@block_size - @row_size - (@block_size - 1) / @row_size - @number_size)

Layout is Equal

pub type LayoutError =
  | bad_message_size(Int)
  // Holds the shortest piece that would do for a message of this size, with this spare.
  | piece_too_short(Int)
  | bad_spare(Int)

LayoutError is Shown {
  fn text(self) -> Text {
    match self {
      :bad_message_size(size) => "a message has 0 to {max_message_size} bytes, not {size}"
      :piece_too_short(needed) => "a message of this size needs pieces of at least {needed} bits"
      :bad_spare(spare) => "a spare is 0 to 100 percent, not {spare}"
    }
  }
}

// Plans the stream for a message of `message_size` bytes, so that any `shortest_piece` bits in a
// row show where they belong. `spare` is the percentage of the message that can be lost in one
// stretch, and still be rebuilt. The sender and the receiver have to pass the same three numbers.
pub fn Layout.new(message_size: Int, shortest_piece: Int, spare: Int = 0) -> Layout
    fails LayoutError {
  claim terminates
  claim never panics

  // 72 bits are enough for any message, so only a shorter promise is ever refused.
  claim if 0 <= message_size <= max_message_size and 0 <= spare <= 100 and shortest_piece >= 72 {
    succeeds
  }

  claim if succeeds {
    result.block_size <= shortest_piece and result.message_size == message_size
  }

  // There's spare data only if it's asked for, and then as much as the spare allows.
  spec allowed = (spare + 2) * message_size / 100 + 16
  claim if succeeds {
    0 <= spare <= 100 and result.spare_size == if spare == 0 { 0 } else { allowed }
  }

  claim if succeeds and spare > 0 { result.block_count >= 2 }

  if not (0 <= message_size <= max_message_size) { fail :bad_message_size(message_size) }
  if not (0 <= spare <= 100) { fail :bad_spare(spare) }

  spare_size = spare_size_for(message_size, spare)
  cargo_size = cargo_size_for(message_size, spare_size)

  // Wider numbers allow more blocks, and so shorter ones, but they take slots from the cargo.
  shortest_blocks = List.filled_by(cargo_size.bit_width() + 1, width => {
    block_size_for(width + cargo_size.ceil_div(1 << width))
  })

  // With the widest numbers, a block needs a slot for just one cargo bit.
  spec widest = cargo_size.bit_width()
  prove widest <= 50 and cargo_size.ceil_div(1 << widest) == 1
  prove slot_count(72) == 56
  prove shortest_blocks[widest] <= 72

  // With just one block, a lost stretch could take the only marker, and leave the rest of the loop
  // with no place. So a stream that has to survive that is never one block.
  limit = if spare == 0 { shortest_piece } else { min(shortest_piece, shortest_blocks[0] - 8) }
  number_size = shortest_blocks.find_where(size => size <= limit)
    else fail :piece_too_short(shortest_blocks.min() else panic("there's always a width to try"))

  longest_block = min(limit, shortest_blocks[0]).round_down(8)
  proof longer_has_more_slots(shortest_blocks[number_size], longest_block)
  Layout.of_fewest_blocks(message_size, spare_size, number_size, longest_block)
}

// What's added to the spare itself pays for the bytes that a lost stretch takes only part of, and
// for the codewords that it takes a byte more from than the others.
fn spare_size_for(message_size: Size, spare: Int) -> Int {
  proved require message_size <= max_message_size, 0 <= spare <= 100

  if spare == 0 { 0 } else { (spare + 2) * message_size / 100 + 16 }
}

fn cargo_size_for(message_size: Size, spare_size: Size) -> Int {
  8 * message_size + checksum_size + 8 * spare_size
}

// Uses as few blocks as will do, and then shrinks them until the last one is nearly full too.
fn Layout.of_fewest_blocks(
  message_size: Size,
  spare_size: Size,
  number_size: Size,
  longest_block: Size,
) -> Layout {
  proved require message_size + spare_size <= max_size_with_spare, number_size <= 50
  proved require longest_block % 8 == 0, longest_block >= 8
  proved require cargo_size_for(message_size, spare_size).ceil_div(1 << number_size)
    <= slot_count(longest_block) - number_size
  claim result.block_size <= longest_block and result.message_size == message_size
  claim result.spare_size == spare_size

  cargo_size = cargo_size_for(message_size, spare_size)
  proof blocks_are_enough(cargo_size, 1 << number_size, slot_count(longest_block) - number_size)
  block_count = cargo_size.ceil_div(slot_count(longest_block) - number_size)
  prove 1 <= block_count <= 1 << number_size
  block_size = block_size_for(number_size + cargo_size.ceil_div(block_count))
  proof cargo_has_room(cargo_size, block_count, slot_count(block_size) - number_size)
  Layout {
    message_size,
    spare_size,
    block_size,
    block_count,
    row_size: row_size_for(block_size),
    number_size,
  }
}

// A square block spends the fewest bits on its marker and fences together.
fn row_size_for(block_size: Size) -> Int { block_size.isqrt() }

fn slot_count(block_size: Size) -> Int {
  require block_size > 0

  row_size = row_size_for(block_size)
  fence_count = (block_size - 1) / row_size
  block_size - row_size - fence_count
}

// The shortest block that has this many slots. A block is a whole number of bytes, so that a
// stream can be stored or looped as bytes with nothing added.
fn block_size_for(slots: Int) -> Int {
  require 0 < slots <= 1 << 50

  claim result % 8 == 0 and 8 <= result <= 2 * slots + 16
  claim slot_count(result) >= slots
  claim every shorter in 8..result {
    if shorter % 8 == 0 { slot_count(shorter) < slots }
  }

  least = slots + 2 * slots.isqrt()
  prove every shorter in 8..least { slot_count(shorter) < slots }

  var size = least.round_up(8)
  while slot_count(size) < slots { size += 8 }

  size
}

// The number of bits in the encoded stream, which is a multiple of 8.
pub fn Layout.stream_size(self) -> Int { @block_count * @block_size }

internal fn Layout.payload_size(self) -> Int { 8 * @message_size + checksum_size }

internal fn Layout.cargo_size(self) -> Int { cargo_size_for(@message_size, @spare_size) }

internal fn Layout.cargo_per_block(self) -> Int {
  claim result == @share()

  slot_count(@block_size) - @number_size
}

// How far a slot is from the start of its block.
internal fn Layout.slot_offset(self, slot: Int) -> Int {
  proved require 0 <= slot <= 1 << 56

  slot + slot / (@row_size - 1) + @row_size + 1
}

// Where a bit of the cargo is in the stream.
internal fn Layout.position_of(self, cargo_bit: Int) -> Int {
  proved require 0 <= cargo_bit < @cargo_size()
  claim result == @home_of(cargo_bit)

  per_block = @cargo_per_block()
  cargo_bit / per_block * @block_size + @slot_offset(@number_size + cargo_bit % per_block)
}

// The rest is the module's picture, in the terms that claims use.

// How many cargo bits a block has room for.
internal spec fn Layout.share(self) -> Int {
  opaque

  claim result > 0 and @cargo_size() <= @block_count * result

  @block_size - @row_size - (@block_size - 1) / @row_size - @number_size
}

// Whether this far into a block is a slot, and not the marker or a fence.
internal spec fn Layout.is_slot(self, offset: Int) -> Bool {
  offset > @row_size and offset % @row_size != 0
}

// Which slot that is.
internal spec fn Layout.slot_at(self, offset: Int) -> Int {
  offset - @row_size - offset / @row_size
}

// Whether this position of the stream has a cargo bit, and not a mark.
pub spec fn Layout.holds_cargo(self, at: Int) -> Bool {
  opaque
  0 <= at < @stream_size()
    and @is_slot(at % @block_size)
    and @slot_at(at % @block_size) >= @number_size
    and @cargo_bit_at(at) < @cargo_size()
}

// Which cargo bit that is.
pub spec fn Layout.cargo_bit_at(self, at: Int) -> Int {
  opaque
  at / @block_size * @share() + @slot_at(at % @block_size) - @number_size
}

// Whether this position of the stream has a bit of the message or of its checksum.
pub spec fn Layout.holds_payload(self, at: Int) -> Bool {
  @holds_cargo(at) and @cargo_bit_at(at) < @payload_size()
}

// The position that holds this cargo bit.
pub spec fn Layout.home_of(self, cargo_bit: Int) -> Int {
  opaque
  slot = @number_size + cargo_bit % @share()
  cargo_bit / @share() * @block_size + slot + slot / (@row_size - 1) + @row_size + 1
}

// Whether this position of the stream has a mark that's a one.
internal spec fn Layout.mark_at(self, at: Int) -> Bool {
  opaque
  @mark_in(at / @block_size, at % @block_size)
}

internal spec fn Layout.mark_in(self, block: Int, offset: Int) -> Bool {
  if not @is_slot(offset) { return offset >= @row_size }
  @slot_at(offset) < @number_size and has_bit(block, @slot_at(offset))
}

internal spec fn has_bit(number: Int, place: Int) -> Bool {
  place >= 0 and (number >> place) % 2 == 1
}
