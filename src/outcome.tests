import ./conflicts { Conflict }
import ./model { Plan }
import ./reassemble { decode }
import ./report { Report }
import ./samples { Recipe, Sample, Spare, flipped }
import ./sweep { Sides }
import ./weave

fn the_note(spare: Int) -> Sample {
  message = copy "Meet me at the north gate at dawn.".bytes
  layout = Layout(34, 96, spare)
  stream = weave.encode(layout, message)
  Sample { layout, plan: Plan(34, 96, spare), shortest_piece: 96, message, stream }
}

fn the_file(spare: Int) -> Sample { Sample(:noise, 10_000, 256, spare: spare) }

fn Sample.position(self, cell: model.Cell) -> Int {
  model.cells(@plan).find(cell) else panic("the stream has no such bit")
}

// The outcome in which the message comes back without `size` bits of the loop, from `start` on.
fn Sample.back_without(self, start: Int, size: Int) -> Outcome {
  is_lost = List.filled_by(@stream.size, at => (at - start).floor_mod(@stream.size) < size)
  repairs = model.gaps_at(@plan, is_lost)
  if repairs.is_empty() { return :complete(@message) }
  :repaired(Repaired { message: @message, repairs })
}

// Passes the rest of the loop as one piece.
fn Sample.decode_without(self, start: Int, size: Int) -> Outcome {
  decode(@layout, [@stream.snatch((start + size) % @stream.size, @stream.size - size)]).outcome
}

test "the note comes back without any one stretch of half its size" {
  note = the_note(50)
  for start in 0..note.stream.size {
    expect note.decode_without(start, 136) == note.back_without(start, 136)
  }
}

test "the file comes back without a tenth of its size, even across the seam" {
  file = the_file(10)
  start = each(0, 40_003, file.stream.size - 4000)
  expect file.decode_without(start, 8000) == file.back_without(start, 8000)
}

test "no stretch within the spare costs the message" (recipe: Recipe, spare: Spare, at: u16) {
  sample = recipe.sample(spare)
  start = at % sample.stream.size
  size = 8 * recipe.size * spare / 100
  expect sample.decode_without(start, size) == sample.back_without(start, size)
}

test "nor does it when the promised piece is longer than the stream" {
  sample = Sample(each(:noise, :ones), 34, 4096, spare: 50)
  for start in 0..sample.stream.size {
    expect sample.decode_without(start, 136) == sample.back_without(start, 136)
  }
}

test "a flipped bit is repaired with the least spare, and is corrupt with none" {
  note = the_note(1)
  at = note.position(:payload(100))
  outcome = note.back_with([note.gap(100, 101)])
  expect decode(note.layout, [flipped(note.stream, at)])
    == Report { outcome, placements: [:placed(0)], conflicts: [] }

  bare = the_note(0)
  damaged = flipped(bare.stream, bare.position(:payload(100)))
  expect decode(bare.layout, [damaged]).outcome is :corrupt(_)
}

test "any one wrong payload bit is repaired" (recipe: Recipe, spare: Spare, bit: u16) {
  sample = recipe.sample(each(1, spare))
  at = sample.position(:payload(bit % sample.layout.payload_size()))
  expect decode(sample.layout, [flipped(sample.stream, at)]).outcome == sample.back_without(at, 1)
}

test "a disputed bit is repaired, and its conflict is still reported" {
  note = the_note(1)
  at = note.position(:payload(100))
  pieces: List<Bits> = [flipped(note.stream, at), note.stream]
  expect decode(note.layout, each(pieces, pieces.reversed())) == Report {
    outcome: note.back_without(at, 1),
    placements: [:placed(0), :placed(0)],
    conflicts: [
      Conflict { sides: ([0], [1]), in_stream: Span { start: at, end: at + 1 }, bit_count: 1 },
    ],
  }
}

test "wrong or disputed spare data doesn't keep a message from being complete" {
  Sample { layout, plan, message, stream, .. } = the_note(50)
  for at, cell in model.cells(plan) {
    if cell is not :spare(_) { continue }
    expect decode(layout, [flipped(stream, at)]).outcome == :complete(message)
    expect decode(layout, [flipped(stream, at), stream]).outcome == :complete(message)
  }
}

test "when too much is lost, nothing is rebuilt, and no spare data is a gap" {
  Sample { layout, plan, message, stream, .. } = the_file(10)
  half = stream.size / 2
  gaps = model.gaps_at(plan, List.filled_by(stream.size, at => at >= half))
  var bytes = Bits.from_bytes(message).slice(0, gaps[0].in_message.start).to_bytes()
  bytes.grow_to(message.size, 0)
  expect decode(layout, [stream.slice(0, half)]).outcome == :incomplete(Partial { bytes, gaps })
}

test "an empty message is complete from its stream, and isn't repaired from nothing" {
  layout = Layout(0, 72, 100)
  expect decode(layout, [weave.encode(layout, "")]).outcome == :complete([])
  expect decode(layout, []).outcome is :incomplete(_)
}

test "a payload that's rebuilt with a wrong checksum isn't called repaired" {
  var note = the_note(50)
  cargo = model.with_spare(concat([note.message, "oops"]), note.plan.spare_size)
  note.stream = weave.weave(note.layout, Bits.from_bytes(cargo))
  expect note.decode_without(0, 0) == :corrupt(note.message)
  expect note.decode_without(0, 40) is :incomplete(_)
}

// Message bits `start..end`.
fn Sample.gap(self, start: Int, end: Int) -> Gap {
  Gap {
    in_message: Span { start, end },
    in_stream: Span { start: @position(:payload(start)), end: @position(:payload(end - 1)) + 1 },
  }
}

// A conflict in each of message bits `start..end`.
fn Sample.conflict(self, take sides: Sides, start: Int, end: Int) -> Conflict {
  Conflict { sides, in_stream: @gap(start, end).in_stream, bit_count: end - start }
}

fn Sample.back_with(self, take repairs: List<Gap>) -> Outcome {
  :repaired(Repaired { message: @message, repairs })
}

test "two good copies outvote a bad one, in any order, and the conflict is still reported" {
  note = the_note(1)
  bad = each(0..3)
  pieces = List.filled_by(3, id => if id == bad { note.bad_copy(0, 200) } else { note.stream })
  sides: List<Sides> = [([0], [1, 2]), ([0, 2], [1]), ([0, 1], [2])]
  expect decode(note.layout, pieces) == Report {
    outcome: note.back_with([note.gap(0, 200)]),
    placements: [:placed(0), :placed(0), :placed(0)],
    conflicts: [note.conflict(sides[bad], 0, 200)],
  }
}

test "a tie, a wrong majority or a spare of 0 leaves the disputed bits as a gap of zeros" {
  (spare, good, bad) = each((1, 1, 1), (1, 2, 2), (1, 1, 2), (0, 2, 1))
  note = the_note(spare)
  pieces = List.filled(good, note.stream) + List.filled(bad, note.bad_copy(0, 200))
  bytes = concat([List.filled(25, u8(0)), note.message[25..]])
  expect decode(note.layout, each(pieces, pieces.reversed())).outcome
    == :incomplete(Partial { bytes, gaps: [note.gap(0, 200)] })
}

test "three copies repair each other, though none of them is good" {
  note = the_note(1)
  pieces = [note.bad_copy(0, 88), note.bad_copy(88, 176), note.bad_copy(176, 272)]
  report = decode(note.layout, pieces)
  expect report.outcome == note.back_with([note.gap(0, 272)])
  expect report.conflicts == [
    note.conflict(([0], [1, 2]), 0, 88),
    note.conflict(([0, 2], [1]), 88, 176),
    note.conflict(([0, 1], [2]), 176, 272),
  ]
}

test "a piece has a vote for each time that it passes a bit" {
  note = the_note(1)
  good = note.stream.to_bytes()
  piece = Bits.from_bytes(concat([good, note.bad_copy(0, 200).to_bytes(), good]))
  expect decode(note.layout, [piece]) == Report {
    outcome: note.back_with([note.gap(0, 200)]),
    placements: [:placed(0)],
    conflicts: [note.conflict(([0], [0]), 0, 200)],
  }
}

test "the spare data mends what's still missing after a vote" {
  note = the_note(1)
  copies = [note.stream, note.stream, note.bad_copy(100, 272)]
  report = decode(note.layout, copies.map(whole => whole.slice(80, whole.size)))
  expect report.placements == [:placed(80), :placed(80), :placed(80)]
  expect report.outcome == note.back_with([note.gap(0, 60), note.gap(100, 272)])
}

test "the spare data mends what a vote got wrong, or left tied" {
  note = the_note(1)
  wrong = note.bad_copy(240, 272)
  pieces = [note.bad_copy(0, 200), wrong, wrong] + each(List<Bits>(), [note.stream])
  expect decode(note.layout, pieces).outcome
    == note.back_with([note.gap(0, 200), note.gap(240, 272)])
}

test "a vote on the spare data repairs a message that would be corrupt" {
  note = the_note(1)
  spoiled = note.bad_copy(note.layout.payload_size(), note.layout.cargo_size())
  at = note.position(:payload(100))
  pieces = [spoiled, note.stream, note.stream].map(piece => flipped(piece, at))
  expect decode(note.layout, pieces[..2]).outcome is :corrupt(_)
  expect decode(note.layout, pieces).outcome == note.back_with([note.gap(100, 101)])
}

// With most of the spare data lost, two wrong bytes of it can look like one in the payload.
test "a vote that restores the payload is enough, whatever became of the spare data" {
  note = the_note(1)
  spare = List.filled_by(17, bit => note.position(:spare(note.layout.payload_size() + bit)))
  copies = [note.stream, note.stream, note.bad_copy(0, 200)]
  for first in spare[..8] {
    for second in spare[8..16] {
      pieces = copies.map(whole => flipped(flipped(whole, first), second).slice(0, spare[16]))
      expect decode(note.layout, pieces).outcome == note.back_with([note.gap(0, 200)])
    }
  }
}

test "a wrong majority in one stretch within the spare doesn't cost the message" {
  file = Sample(:noise, 200, 256, spare: 50)
  size = 8 * 100
  start = file.position(:payload(0))
  end = model.cells(file.plan)[start..start + size].count(cell => cell is :payload(_))
  bad = file.bad_copy(0, end)
  expect decode(file.layout, [bad, bad]).outcome is :corrupt(_)
  expect decode(file.layout, [bad, file.stream, bad]).outcome == file.back_with([file.gap(0, end)])
}
