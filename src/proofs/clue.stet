// Why the part of a block number that a scrap has never rules out its real block.

part of locate

// What `read_number` has gathered from the first `slots` slots is well formed.
spec fn is_partial_clue(slots: Int, mask: Int, high: Int, next_low: Int, low_size: Int) -> Bool {
  opaque

  claim if slots == 0 and mask == 0 and high == 0 and next_low == 0 and low_size == 0 { result }

  if not (0 <= low_size <= slots <= 56 and 0 <= mask < 1 << slots and 0 <= high <= mask) {
    return false
  }

  low_mask = (1 << low_size) - 1
  0 <= next_low <= low_mask and mask & low_mask == low_mask and high & (mask - low_mask) == high
}

// And it's true of `block`.
spec fn is_partial_clue_of(block: Int, mask: Int, high: Int, next_low: Int, low_size: Int) -> Bool {
  opaque

  claim if 0 <= block < 1 << 56 and mask == 0 and high == 0 and next_low == 0 and low_size == 0 {
    result
  }

  if not (0 <= low_size <= 56 and 0 <= block < 1 << 56 and 0 <= mask < 1 << 56) { return false }
  low_mask = (1 << low_size) - 1
  (block + 1) & low_mask == next_low and block & (mask - low_mask) == high
}

proof fn slot_is_added(slot: Int, mask: Int, high: Int, next_low: Int, low_size: Int) {
  spec bit = 1 << slot

  require 0 <= slot < 56, is_partial_clue(slot, mask, high, next_low, low_size)

  claim is_partial_clue(slot + 1, mask, high, next_low, low_size)
  claim is_partial_clue(slot + 1, mask + bit, high, next_low, low_size)
  claim is_partial_clue(slot + 1, mask + bit, high + bit, next_low, low_size)
  claim if low_size == slot {
    is_partial_clue(slot + 1, mask + bit, high, next_low, low_size + 1)
      and is_partial_clue(slot + 1, mask + bit, high, next_low + bit, low_size + 1)
  }

  claim every block: Int {
    if is_partial_clue_of(block, mask, high, next_low, low_size) {
      is_partial_clue_of(
        block,
        mask + bit,
        high + if has_bit(block, slot) { bit } else { 0 },
        next_low,
        low_size,
      )
    }
  } by {
    high_slot_is_added(block, slot, mask, high, next_low, low_size)
  }

  claim every block: Int {
    if low_size == slot and is_partial_clue_of(block, mask, high, next_low, low_size) {
      is_partial_clue_of(
        block,
        mask + bit,
        high,
        next_low + if has_bit(block + 1, slot) { bit } else { 0 },
        low_size + 1,
      )
    }
  }
}

proof fn high_slot_is_added(
  block: Int,
  slot: Int,
  mask: Int,
  high: Int,
  next_low: Int,
  low_size: Int,
) {
  spec bit = 1 << slot

  require 0 <= slot < 56, is_partial_clue(slot, mask, high, next_low, low_size)
  require is_partial_clue_of(block, mask, high, next_low, low_size)

  claim is_partial_clue_of(
    block,
    mask + bit,
    high + if has_bit(block, slot) { bit } else { 0 },
    next_low,
    low_size,
  )

  mask_grows(block, mask - ((1 << low_size) - 1), slot)
}

proof fn mask_grows(block: Int, mask: Int, slot: Int) {
  require 0 <= slot < 56, 0 <= block < 1 << 56, 0 <= mask < 1 << slot
  claim block & (mask + (1 << slot))
    == (block & mask) + if has_bit(block, slot) { 1 << slot } else { 0 } by bits
}

proof fn clue_is_finished(slots: Int, mask: Int, high: Int, next_low: Int, low_size: Int) {
  spec value = high + if next_low == 0 { (1 << low_size) - 1 } else { next_low - 1 }

  require 0 <= low_size <= 56, is_partial_clue(slots, mask, high, next_low, low_size)

  claim 0 <= value <= mask < 1 << 56 and value & mask == value
  claim every block: Int {
    if is_partial_clue_of(block, mask, high, next_low, low_size) { block & mask == value }
  } by {
    masks_add_up(block, mask, low_size)
    low_bits_count_up(block, low_size)
  }

  parts_add_up(mask, high, value - high, low_size)
}

proof fn masks_add_up(block: Int, mask: Int, low_size: Int) {
  spec low_mask = (1 << low_size) - 1

  require 0 <= low_size <= 56,
    0 <= block < 1 << 56,
    0 <= mask < 1 << 56,
    mask & low_mask == low_mask

  claim block & mask == (block & (mask - low_mask)) + (block & low_mask) by bits
}

proof fn low_bits_count_up(block: Int, low_size: Int) {
  spec low_mask = (1 << low_size) - 1
  spec next_low = (block + 1) & low_mask

  require 0 <= low_size <= 56, 0 <= block < 1 << 56

  claim block & low_mask == if next_low == 0 { low_mask } else { next_low - 1 } by bits
}

proof fn parts_add_up(mask: Int, high: Int, low: Int, low_size: Int) {
  spec low_mask = (1 << low_size) - 1

  require 0 <= low_size <= 56, 0 <= high <= mask < 1 << 56, 0 <= low <= low_mask
  require mask & low_mask == low_mask, high & (mask - low_mask) == high

  claim (high + low) & mask == high + low by bits
}
