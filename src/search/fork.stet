// Divides windows into groups by some of their bits, so that a scrap can pass over most of them.

part proofs/fork

import ../board { Window }
import ./tuning { most_groups, prefetched_keys }

// The bits of a scrap that would lie under a window. `mask` leaves out what's beyond its ends.
internal data Probe { word: u64, mask: u64 }

// Whether a fork with this mask could let the probe pass over the window.
internal fn Probe.is_spared(self, window: Window, mask: u64) -> Bool {
  (window.known & mask == mask) & ((window.ones ^ @word) & mask != 0)
}

// A window's key is its bits in `mask`. Group 0 has the windows that don't know all of those. The
// rest are in order of their keys, and a new group begins at each of `keys`.
internal type Fork { mask: u64, keys: List<u64> }
  claim @keys.size <= most_groups + 2
  claim every j in 0..@keys.size {
    every i in 0..j { @keys[i] <= @keys[j] }
  }

// Begins a group at each key in the sample. The probe's key gets a group to itself, and so does any
// that's in the sample twice.
internal fn Fork.new(mask: u64, sample: [Window], probe: Probe) -> Fork {
  proved require sample.size <= most_groups

  var keys: List<u64> = [probe.word & mask, probe.word & mask]
  for window in sample {
    if window.known & mask == mask { keys.push(window.ones & mask) }
  }

  keys.sort()
  for i in reverse 1..keys.size {
    if keys[i] == keys[i - 1] { keys[i] +%= 1 }
  }

  keys.dedup()
  keys.sort()
  Fork { mask, keys }
}

internal fn Fork.group_count(self) -> Int {
  claim 2 <= result <= most_groups + 4

  @keys.size + 2
}

internal fn Fork.group_of(self, window: Window) -> Int {
  claim 0 <= result < @group_count()

  if window.known & @mask == @mask { @group_of_key(window.ones & @mask) } else { 0 }
}

fn Fork.group_of_key(self, key: u64) -> Int { 1 + @keys.partition_point(first => first <= key) }

// The first and the last group that could allow the probe, apart from group 0, which always could.
internal fn Fork.groups_for(self, probe: Probe) -> (Int, Int) {
  claim 1 <= result.0 and result.1 < @group_count() and result.0 < @group_count()

  least = probe.word & probe.mask & @mask
  most = (probe.word | ~probe.mask) & @mask
  first = @group_of_key(least)
  (first, if most == least { first } else { @group_of_key(most) })
}

// Eight keys share a line of the cache.
internal fn Fork.prefetch(self) {
  for i in 0..min(@keys.size, prefetched_keys) by 8 { @keys.prefetch(i) }
}
