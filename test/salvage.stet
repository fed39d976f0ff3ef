// Scraps have to take seconds, and not minutes. Each of these heaps once took minutes.

import torn { Report }
import /bench/salvage { Salvage }

const limit = 20s

fn decode_in_time(salvage: Salvage) -> Report {
  (report, took) = salvage.decode()
  if took > limit {
    Log.line("{salvage} took {took}")
    panic("decoding took too long")
  }

  report
}

// The full sizes take too much of the limit for a busy machine, so they're in slow/reception.stet.
fn check_poor_reception() {
  for (size, promised, snatch) in [(500_000, 128, 80), (1_000_000, 256, 150)] {
    _ = decode_in_time(Salvage {
      content: :noise,
      size,
      promised,
      tearing: :snatches(15, snatch, snatch),
    })
  }
}

fn check_long_promises() {
  for (size, promised, scrap) in [(1_000_000, 32_768, 160), (10_000_000, 1 << 20, 4096)] {
    _ = decode_in_time(Salvage { content: :noise, size, promised, tearing: :second_copy(scrap) })
  }
}

fn check_erased_sectors() {
  report = decode_in_time(Salvage {
    content: :noise,
    size: 10_000_000,
    promised: 32_768,
    tearing: :sectors(0xff),
  })

  if report.placements.count(it => it is :misfit) != 19_531 { panic("a sector was given a place") }
}

fn check_sparse_images() {
  for fill in [u8(0), ' ', 0xaa] {
    _ = decode_in_time(Salvage {
      content: :padded(fill, 100_000, 64),
      size: 10_000_000,
      promised: 1 << 20,
      tearing: :snatches(10, 0, 1 << 21),
    })
  }
}

fn check_flags() {
  report = decode_in_time(Salvage {
    content: :flags(2),
    size: 10_000_000,
    promised: 256,
    tearing: :second_copy(160),
  })

  percentage = 100 * report.placements.count(it => it is :ambiguous) / report.placements.size
  if not (5 <= percentage <= 15) { panic("about a tenth should be ambiguous") }
}

fn main() {
  check_poor_reception()
  check_long_promises()
  check_erased_sectors()
  check_sparse_images()
  check_flags()
}
