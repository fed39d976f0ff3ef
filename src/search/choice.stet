// Chooses the fork that divides a leaf. Any fork gives the same answers, so only speed is at stake.

import ../bits { leading_ones }
import ../board { Window }
import ./fork { Fork, Probe }
import ./leaf { Entry, Leaf, are_true, keeps_anchors }
import ./query { Distance, Query }
import ./tuning {
  ample_eighths, anchors_per_sample, common_bits_eighths, few_groups, group_size,
  known_bits_eighths, least_sample, lookalike_eighths, most_groups, most_sample, own_bits_eighths,
  score_if_moved, score_in_place, stretch_stride, stretch_widths,
}

// This is 2^16 over the golden ratio, so its multiples spread well. Any large odd number would do.
const scatter = 40_503

// How far from its anchor each window should begin, and which of its bits to go by.
data Choice { at: Distance, mask: u64 }

// The windows that a sample would have if they began at `at`, and a scrap's bits for them.
data View { at: Distance, windows: List<Window>, probe: Probe }

// Finds a fork that would have saved the query work, and moves the windows to suit it. `clash` is
// how far from its anchor a try last failed. If there's no such fork, the windows go there.
internal fn find_fork(edit leaf: Leaf, query: Query, clash: Distance) -> Fork? {
  spec cells = query.board.cells()
  proved require cells.size > 0, are_true(leaf.entries, leaf.at, cells)
  claim are_true(leaf.entries, leaf.at, cells) and keeps_anchors(old leaf.entries, leaf.entries)

  choice = choose_bits(leaf, query, clash)
  leaf.move(query.board, choice?.at else clash)
  Choice { mask, .. } = try choice

  is_common = mask & query.common_probe(leaf.at).mask == mask
  most = if is_common { most_groups } else { few_groups }
  group_count = min(leaf.entries.size / group_size + 2, most)
  Fork(mask, sample_of(leaf, group_count).map(entry => entry.window), query.probe(leaf.at))
}

// Takes the first of four strategies that works. The first two leave the windows where they are.
fn choose_bits(leaf: Leaf, query: Query, clash: Distance) -> Choice? {
  proved require query.board.cells().size > 0

  probe = query.common_probe(leaf.at)
  if set_apart_lookalikes(leaf, probe) is some(choice) { return choice }

  sample = sample_of(leaf, min(least_sample + leaf.entries.size / anchors_per_sample, most_sample))
  if go_by_known_bits(leaf, sample, probe) is some(choice) { return choice }

  // These windows have gaps, or are all the same, so others may do better.
  views = views_of(leaf, sample, query, clash)
  go_by_common_bits(views, sample.size) else go_by_own_bits(views, sample.size, query)
}

// In a repetitive message, most anchors may look just like the scrap here. They're set apart before
// their windows move on, since no other scrap need look at them.
fn set_apart_lookalikes(leaf: Leaf, probe: Probe) -> Choice? {
  alike = leaf.entries.count(entry => {
    ((entry.window.ones ^ probe.word) | ~entry.window.known) & probe.mask == 0
  })

  if not (eighths_of(leaf.entries.size, lookalike_eighths) < alike < leaf.entries.size) {
    return none
  }

  Choice { at: leaf.at, mask: probe.mask }
}

// Goes by all the bits that every window knows, if those spare the scrap most of the sample.
fn go_by_known_bits(leaf: Leaf, sample: [Entry], probe: Probe) -> Choice? {
  var known = probe.mask
  for entry in leaf.entries { known &= entry.window.known }

  spared = sample.count(entry => probe.is_spared(entry.window, known))
  if spared <= eighths_of(sample.size, known_bits_eighths) { return none }
  Choice { at: leaf.at, mask: known }
}

// Goes by a stretch that the scrap has at every phase. That helps many lookups, so it needn't spare
// each very much.
fn go_by_common_bits(views: [View], sample_size: Size) -> Choice? {
  least = eighths_of(sample_size, common_bits_eighths)
  best_mask(views, least, enough: eighths_of(sample_size, ample_eighths))
}

// Goes by a stretch that perhaps only this lookup has. That can slow the others, so it has to spare
// this one a good deal.
fn go_by_own_bits(take views: List<View>, sample_size: Size, query: Query) -> Choice? {
  for edit view in views { view.probe = query.probe(view.at) }

  least = eighths_of(sample_size, own_bits_eighths)
  best_mask(views, least, enough: least)
}

fn eighths_of(count: Size, eighths: Int) -> Size {
  proved require 0 <= eighths <= 8

  count * eighths / 8
}

// The windows could stay, move on by a whole window or by half of one, or go to the clash.
fn views_of(leaf: Leaf, sample: [Entry], query: Query, clash: Distance) -> List<View> {
  proved require query.board.cells().size > 0

  ahead = min(leaf.at, query.scrap.size)
  distances: [Distance; 4] = [leaf.at, ahead + 64, ahead + 32, clash]
  distances.map(at => View(sample, query, at))
}

fn View.new(sample: [Entry], query: Query, at: Distance) -> View {
  proved require query.board.cells().size > 0

  windows = sample.map(entry => Entry(query.board, entry.anchor, at).window)
  View { at, windows, probe: query.common_probe(at) }
}

// Finds a view, and a stretch of its bits, that would spare the scrap more than `least` windows.
// A wide stretch is best, but every scrap has to look in group 0, so this tries narrower ones until
// one spares more than `enough`. The first view is the one that leaves the windows in place.
fn best_mask(views: [View], least: Size, enough: Size) -> Choice? {
  var best: Choice? = none, best_score = highest_score(least)
  for size in stretch_widths {
    for i, View { at, windows, probe } in views {
      weight = if i == 0 { score_in_place } else { score_if_moved }
      for first in 0..=64 - size by min(size, stretch_stride) {
        mask = leading_ones(size) >> first
        if mask & probe.mask != mask { continue }

        score = windows.count(window => probe.is_spared(window, mask)) * weight
        if score > best_score { (best, best_score) = (Choice { at, mask }, score) }
      }
    }

    if best_score > highest_score(enough) { break }
  }

  best
}

// The highest score that falls short of moving the windows to spare more than `count` of them.
fn highest_score(count: Size) -> Int { score_if_moved * (count + 1) - 1 }

// They're spread unevenly, since even steps could keep meeting the same part of a block.
fn sample_of(leaf: Leaf, most: Size) -> List<Entry> {
  proved require most <= most_groups
  claim result.size <= most

  count = min(most, leaf.entries.size)
  if count == 0 { return [] }

  gap = leaf.entries.size / count
  List.filled_by(count, i => leaf.entries[i * gap + i * scatter % gap])
}
