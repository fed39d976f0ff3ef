// Finds the shortest linear recurrence that a series of bytes follows, by Berlekamp and Massey's
// method. If the series is a sum of a few geometric ones, the recurrence's roots are their ratios.

part proofs/recurrence

import ./field { divide, factor_distributes, factors_group, product, times, zero_and_one }

// Returns the coefficients, beginning with a one. Multiplying them by any term and the terms before
// it, in turn, gives a sum of zero.
internal fn shortest_recurrence(terms: [u8]) -> List<u8> {
  proved require terms.size < 256
  claim every ratio: u8 {
    if is_geometric(terms, ratio) { is_single_step(result, ratio) }
  }

  // `fallback` is an earlier recurrence, scaled so that it missed by one. It moves on with the
  // terms.
  var current: List<u8> = [1], fallback: List<u8> = [1]
  for at in 0..terms.size {
    invariant current.size + fallback.size == at + 2 and fallback.size > 0 and current.size > 0
    invariant every ratio: u8 {
      if is_geometric(terms, ratio) { is_on_course(terms, at, ratio, current, fallback) }
    }

    miss = miss_at(current, terms, at)
    proof geometric_misses(terms, at, current, fallback, miss)
    fallback.insert(0, 0)
    if miss == 0 { continue }

    corrected = List.filled_by(max(current.size, fallback.size), i => {
      coefficient(current, i) ^ times(coefficient(fallback, i), miss)
    })

    if corrected.size > current.size { fallback = current.map(value => divide(value, miss)) }
    current = corrected
  }

  current
}

// What the recurrence sums to at this term, which is zero if it holds there.
fn miss_at(recurrence: [u8], terms: [u8], at: Int) -> u8 {
  proved require recurrence.size - 1 <= at < terms.size
  claim result == miss_of(recurrence, terms, at, recurrence.size)

  var sum: u8 = 0
  for back, factor in recurrence { sum ^= times(terms[at - back], factor) }

  sum
}

// A polynomial's coefficients are zero past the last that's listed.
fn coefficient(polynomial: [u8], i: Int) -> u8 { polynomial.get(i) else 0 }

internal fn is_root(recurrence: [u8], x: u8) -> Bool {
  claim every ratio: u8 {
    if is_single_step(recurrence, ratio) { result == (x == ratio) }
  }

  proof zero_and_one(x)
  var value: u8 = 0
  for done, factor in recurrence {
    invariant if done == 1 { value == recurrence[0] }
    invariant if done == 2 { value == product(recurrence[0], x) ^ recurrence[1] }

    value = times(value, x) ^ factor
  }

  value == 0
}

// The claims here cover just one geometric series, which is what one wrong byte makes.
internal spec fn is_geometric(terms: [u8], ratio: u8) -> Bool {
  terms.size >= 2
    and terms[0] != 0
    and every at in 1..terms.size { terms[at] == product(terms[at - 1], ratio) }
}

internal spec fn is_single_step(recurrence: [u8], ratio: u8) -> Bool {
  recurrence.size == 2 and recurrence[0] == 1 and recurrence[1] == ratio
}
