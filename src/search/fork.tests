test "a window that allows a probe is in a group that the probe visits" (
  sample: List<u8>,
  window: (u8, u8),
  mask: u8,
  probe: (u8, u8),
) {
  fork = Fork(mask, sample.map(ones => Window { known: 0xff, ones }), Probe { word: 0, mask: 0xff })

  // The probe has the window's bits wherever both have any.
  ones = (probe.0 & window.0 & probe.1) | (window.1 & ~(window.0 & probe.1))
  group = fork.group_of(Window { known: window.0, ones })
  (low, high) = fork.groups_for(Probe { word: probe.0, mask: probe.1 })
  expect group == 0 or low <= group <= high
}

test "the probe's key has a group to itself, and so has one that's common" {
  sample = [u64(3), 9, 9, 9, 20].map(ones => Window { known: 0xff, ones })
  fork = Fork(0xff, sample, Probe { word: 5, mask: 0xff })
  groups = [u64(4), 5, 6, 8, 9, 10].map(ones => fork.group_of(Window { known: 0xff, ones }))
  expect groups == [2, 3, 4, 4, 5, 6]
}
