// Why a probe passes over no group with a window that allows it.

part of fork

proof fn key_is_in_range(window: Window, probe: Probe, mask: u64) {
  spec key = window.ones & mask

  require window.known & mask == mask, (probe.word ^ window.ones) & window.known & probe.mask == 0

  claim probe.word & probe.mask & mask <= key <= (probe.word | ~probe.mask) & mask by bits
}

internal proof fn probe_finds_group(fork: Fork, window: Window, probe: Probe) {
  spec group = fork.group_of(window)

  require window.allows(probe.word, probe.mask)

  claim group == 0 or fork.groups_for(probe).0 <= group <= fork.groups_for(probe).1

  if window.known & fork.mask != fork.mask { return }
  key_is_in_range(window, probe, fork.mask)
}
