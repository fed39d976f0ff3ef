import ./reassemble { decode }
import ./samples { Sample, flipped }

// In this sample, bits 100, 103 and 201 are payload.
fn sample() -> Sample { Sample(:noise, 40, 80) }

fn conflict_at(at: Int, take sides: Sides) -> Conflict {
  Conflict { sides, in_stream: Span { start: at, end: at + 1 }, bit_count: 1 }
}

test "two pieces that disagree are reported together, and their neighbor isn't" {
  Sample { layout, stream, .. } = sample()
  damaged = flipped(flipped(stream, 100), 103)
  pieces = [stream.slice(0, 120), stream.slice(150, stream.size), damaged.slice(70, 160)]
  in_stream = Span { start: 100, end: 104 }
  conflict = Conflict { sides: ([0], [2]), in_stream, bit_count: 2 }
  expect decode(layout, pieces).conflicts == [conflict]
}

test "with no spare, a majority doesn't settle a dispute" {
  Sample { layout, stream, .. } = sample()
  report = decode(layout, [stream, flipped(stream, 100), stream, stream])
  expect report.conflicts == [conflict_at(100, ([0, 2, 3], [1]))]
  expect report.outcome is :incomplete(partial)
    and partial.gaps.map(gap => gap.in_stream) == [Span { start: 100, end: 101 }]
}

test "each way of dividing the pieces is a conflict of its own" {
  Sample { layout, stream, .. } = sample()
  report = decode(layout, [stream, flipped(stream, 201), flipped(stream, 100)])
  expect report.conflicts == [conflict_at(100, ([0, 1], [2])), conflict_at(201, ([0, 2], [1]))]
}

test "a snatch of several loops can contradict itself" {
  Sample { layout, stream, .. } = sample()
  snatch = flipped(stream.snatch(50, 3 * stream.size), stream.size + 50)
  expect decode(layout, [snatch]).conflicts == [conflict_at(100, ([0], [0]))]
}

test "a scrap that its marks place is held to its overlaps too" {
  Sample { layout, stream, .. } = sample()
  report = decode(layout, [flipped(stream, 100).slice(80, 110), stream])
  expect report.placements == [:placed(80), :placed(0)]
  expect report.conflicts == [conflict_at(100, ([0], [1]))]
}
