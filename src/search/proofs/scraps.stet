// Why a search's shortcuts pass over no place where a scrap fits.

part of scraps

proof fn counting_skips_nothing(block: Int, mask: Int, value: Int) {
  spec next = (((block | mask) + 1) & ~mask) | value

  require 0 <= block < 1 << 56, 0 <= mask < 1 << 56, 0 <= value <= mask, block & mask == value

  claim next > block and next & mask == value by bits
  claim every other in block + 1..next { other & mask != value }
}
