// Scraps have to take seconds, and not minutes. Each of these heaps once took minutes.

import /bench/salvage { Salvage }

const limit = 20s

// The full sizes take too much of the limit for a busy machine, so they're in slow/reception.stet.
fn check_poor_reception() {
  for (size, promised, snatch) in [(500_000, 128, 80), (1_000_000, 256, 150)] {
    _ = Salvage {
      content: :noise,
      size,
      promised,
      tearing: :snatches(loops: 15, shortest: snatch, longest: snatch),
    }.decode_within(limit)
  }
}

fn check_long_promises() {
  for (size, promised, scrap) in [(1_000_000, 32_768, 160), (10_000_000, 1 << 20, 4096)] {
    _ = Salvage {
      content: :noise,
      size,
      promised,
      tearing: :second_copy(scrap_size: scrap),
    }.decode_within(limit)
  }
}

fn check_erased_sectors() {
  report = Salvage {
    content: :noise,
    size: 10_000_000,
    promised: 32_768,
    tearing: :sectors(fill: 0xff),
  }.decode_within(limit)

  if report.placements.count(it => it is :misfit) != 19_531 { panic("a sector was given a place") }
}

fn check_sparse_images() {
  for fill in [u8(0), ' ', 0xaa] {
    _ = Salvage {
      content: :padded(fill: fill, longest_run: 100_000, longest_record: 64),
      size: 10_000_000,
      promised: 1 << 20,
      tearing: :snatches(loops: 10, shortest: 0, longest: 1 << 21),
    }.decode_within(limit)
  }
}

fn check_flags() {
  report = Salvage {
    content: :flags(odds: 2),
    size: 10_000_000,
    promised: 256,
    tearing: :second_copy(scrap_size: 160),
  }.decode_within(limit)

  percentage = 100 * report.placements.count(it => it is :ambiguous) / report.placements.size
  if not (5 <= percentage <= 15) { panic("about a tenth should be ambiguous") }
}

fn main() {
  check_poor_reception()
  check_long_promises()
  check_erased_sectors()
  check_sparse_images()
  check_flags()
}
