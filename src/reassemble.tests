import random
import ./model
import ./outcome { Gap, Span }
import ./samples { Recipe, Sample, flipped }

fn gaps_of(report: Report) -> List<Gap> {
  if report.outcome is :incomplete(partial) { partial.gaps } else { [] }
}

// A piece that has the whole loop, apart from `start..end`.
fn all_but(stream: Bits, start: Int, end: Int) -> Bits {
  stream.snatch(end % stream.size, stream.size - (end - start))
}

test "shuffled pieces of the promised length give the message back" (recipe: Recipe) {
  sample = recipe.sample()
  var pile = sample.tear(sample.shortest_piece, each(1, 3) * sample.shortest_piece, recipe.seed)
  random.new(recipe.seed).shuffle(edit pile.pieces)
  random.new(recipe.seed).shuffle(edit pile.starts)
  report = decode(sample.layout, pile.pieces)
  expect report.outcome == :complete(sample.message)
  expect report.placements == pile.starts.map(start => Placement.placed(start))
}

test "one snatch of a whole loop or more is enough" (recipe: Recipe, start: u16, extra: u8) {
  Sample { layout, message, stream, .. } = recipe.sample()
  snatch = stream.snatch(start % stream.size, each(1, 3) * stream.size + extra)
  expect decode(layout, [snatch]).outcome == :complete(message)
}

test "with no pieces, the whole message is one gap" {
  gap = Gap { in_message: Span { start: 0, end: 16 }, in_stream: Span { start: 7, end: 91 } }
  expect gaps_of(decode(Layout(2, 24), [])) == [gap]
}

test "one missing payload bit is a gap, even a zero, and one missing mark isn't" {
  Sample { layout, message, stream, .. } = Sample(each(:zeros, :noise), 20, 48)
  for at, cell in model.cells(layout) {
    report = decode(layout, [all_but(stream, at, at + 1)])
    match cell {
      :mark(_) => expect report.outcome == :complete(message)
      :payload(bit) => {
        in_message = Span { start: min(bit, 160), end: min(bit + 1, 160) }
        expect gaps_of(report) == [Gap { in_message, in_stream: Span { start: at, end: at + 1 } }]
      }
    }
  }
}

test "a flipped bit that nothing overlaps is still noticed" {
  Sample { layout, stream, .. } = Sample(:noise, 20, 48)
  for at, cell in model.cells(layout) {
    report = decode(layout, [flipped(stream, at)])
    match cell {
      :mark(_) => expect report.placements == [:misfit] and report.outcome is :incomplete(_)
      :payload(_) => expect report.outcome is :corrupt(_)
    }
  }
}
