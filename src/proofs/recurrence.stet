// Why two terms are enough to find the ratio of a geometric series.

part of recurrence

// The part of a miss that's from the first `count` coefficients.
spec fn miss_of(recurrence: [u8], terms: [u8], at: Int, count: Int) -> u8 {
  if not (0 < count <= recurrence.size and count - 1 <= at < terms.size) { return 0 }
  miss_of(recurrence, terms, at, count - 1) ^ product(terms[at - count + 1], recurrence[count - 1])
}

// What the search has after `done` terms of a geometric series.
spec fn is_on_course(terms: [u8], done: Int, ratio: u8, current: [u8], fallback: [u8]) -> Bool {
  require terms.size > 0

  if done >= 2 { return is_single_step(current, ratio) }
  fallback.size == 1
    and if done == 0 {
      current.size == 1 and current[0] == 1 and fallback[0] == 1
    } else {
      is_single_step(current, terms[0]) and product(fallback[0], terms[0]) == 1
    }
}

proof fn geometric_misses(terms: [u8], at: Int, current: [u8], fallback: [u8], miss: u8) {
  require 0 <= at < terms.size, miss == miss_of(current, terms, at, current.size)
  claim product(0, miss) == 0 and product(1, miss) == miss
  claim every ratio: u8 {
    if is_geometric(terms, ratio) and is_on_course(terms, at, ratio, current, fallback) {
      match at {
        0 => miss == terms[0]
        1 => terms[0] ^ product(fallback[0], miss) == ratio
        else => miss == 0
      }
    }
  } by {
    unfold miss_of(current, terms, at, current.size) 3
    if at == 1 and fallback.size == 1 {
      factor_distributes(terms[0], ratio, terms[0])
      factors_group(fallback[0], terms[0], ratio ^ terms[0])
      zero_and_one(ratio ^ terms[0])
    }
  }

  zero_and_one(terms[at])
}
