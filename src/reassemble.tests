import random
import ./model
import ./outcome { Gap, Outcome, Repaired, Span }
import ./samples { Recipe, Sample, Spare, Texture, flipped }
import ./weave

fn gaps_of(report: Report) -> List<Gap> {
  if report.outcome is :incomplete(partial) { partial.gaps } else { [] }
}

// A piece that has the whole loop, apart from `start..end`.
fn all_but(stream: Bits, start: Int, end: Int) -> Bits {
  stream.snatch(end % stream.size, stream.size - (end - start))
}

test "shuffled pieces of the promised length give the message back" (recipe: Recipe) {
  sample = recipe.sample()
  var pile = sample.tear(sample.shortest_piece, each(1, 3) * sample.shortest_piece, recipe.seed)
  random.new(recipe.seed).shuffle(edit pile.pieces)
  random.new(recipe.seed).shuffle(edit pile.starts)
  report = decode(sample.layout, pile.pieces)
  expect report.outcome == :complete(sample.message)
  expect report.placements == pile.starts.map(start => Placement.placed(start))
}

test "one snatch of a whole loop or more is enough" (recipe: Recipe, start: u16, extra: u8) {
  Sample { layout, message, stream, .. } = recipe.sample()
  snatch = stream.snatch(start % stream.size, each(1, 3) * stream.size + extra)
  expect decode(layout, [snatch]).outcome == :complete(message)
}

test "with no pieces, the whole message is one gap" {
  gap = Gap { in_message: Span { start: 0, end: 16 }, in_stream: Span { start: 7, end: 91 } }
  expect gaps_of(decode(Layout(2, 24), [])) == [gap]
}

test "one missing payload bit is a gap, even a zero, and one missing mark isn't" {
  Sample { layout, plan, message, stream, .. } = Sample(each(:zeros, :noise), 20, 48)
  for at, cell in model.cells(plan) {
    report = decode(layout, [all_but(stream, at, at + 1)])
    match cell {
      :mark(_) => expect report.outcome == :complete(message)
      :spare(_) => panic("this layout has no spare data")
      :payload(bit) => {
        in_message = Span { start: min(bit, 160), end: min(bit + 1, 160) }
        expect gaps_of(report) == [Gap { in_message, in_stream: Span { start: at, end: at + 1 } }]
      }
    }
  }
}

test "a flipped bit that nothing overlaps is still noticed" {
  Sample { layout, plan, stream, .. } = Sample(:noise, 20, 48)
  for at, cell in model.cells(plan) {
    report = decode(layout, [flipped(stream, at)])
    match cell {
      :mark(_) => expect report.placements == [:misfit] and report.outcome is :incomplete(_)
      :spare(_) => panic("this layout has no spare data")
      :payload(_) => expect report.outcome is :corrupt(_)
    }
  }
}

// In these two, blocks have 256 bits and rows 16, and the scraps come from the middles of blocks.
test "a scrap with no marker fills the only hole that it fits" {
  Sample { layout, message, stream, .. } = Sample(:noise, 215, 256)
  report = decode(layout, [stream.slice(340, 460), all_but(stream, 340, 460)])
  expect report.placements == [:fitted(340), :placed(460)]
  expect report.outcome == :complete(message)
}

test "a scrap that fits two holes waits until another scrap has filled one" {
  Sample { layout, message, stream, .. } = Sample(:noise, 215, 256)
  var pieces: List<Bits> = [
    stream.slice(340, 460),
    stream.slice(460, 596),
    all_but(stream, 340, 716),
  ]
  expect decode(layout, pieces).placements[0] == :ambiguous

  pieces.push(stream.slice(580, 730))
  report = decode(layout, pieces)
  expect report.placements == [:fitted(340), :placed(460), :placed(716), :fitted(580)]
  expect report.outcome == :complete(message)
}

test "undamaged pieces of any length are never misplaced or blamed" (recipe: Recipe) {
  sample = recipe.sample()
  pile = sample.listen(2 * sample.layout.block_size, each(1, 4) * sample.stream.size, recipe.seed)
  report = decode(sample.layout, pile.pieces)
  for id, placement in report.placements {
    is_scrap = pile.pieces[id].size < sample.shortest_piece
    expect placement.start() == pile.starts[id] or (is_scrap and placement is :ambiguous)
  }

  expect report.conflicts.is_empty()
  expect report.outcome == :complete(sample.message) or report.outcome is :incomplete(_)
}

// Mostly scraps, with a bit flipped in about one piece of every five.
fn damaged_pieces(sample: Sample, loops: Int, seed: u32) -> List<Bits> {
  var rng = random.new(seed)
  pile = sample.listen(sample.layout.block_size * 5 / 4, loops * sample.stream.size, seed)
  pile.pieces.map(piece => flipped(piece, rng.below(5 * piece.size + 1)))
}

test "the whole report is the model's" (recipe: Recipe) {
  sample = recipe.sample()
  pieces = damaged_pieces(sample, each(1, 4), recipe.seed)
  expect decode(sample.layout, pieces) == model.decode(sample.plan, pieces)
}

fn check_against_model(sample: Sample, pieces: [Bits]) {
  report = decode(sample.layout, pieces)
  bare = model.decode(sample.plan, pieces)
  expect report.placements == bare.placements and report.conflicts == bare.conflicts

  sent = model.encode(sample.plan, sample.message)
  heard = model.heard(sample.plan, pieces, bare.placements)
  repairs = model.repairs(sample.plan, sent, heard)
  repaired = Outcome.repaired(Repaired { message: sample.message, repairs })
  back = if repairs.is_empty() { Outcome.complete(sample.message) } else { repaired }
  majority = model.majority(sample.plan, pieces, bare.placements)
  match (model.reach(sample.plan, sent, heard), model.reach(sample.plan, sent, majority)) {
    (:sure, _) | (_, :sure) => expect report.outcome == back
    (:hopeless, :hopeless) => expect report.outcome == bare.outcome
    else => expect report.outcome == back or report.outcome == bare.outcome
  }
}

test "with a spare, the report is the model's, and so is what's repaired" (
  recipe: Recipe,
  spare: Spare,
) {
  set_time_limit(120s)
  sample = Recipe { ..recipe, size: recipe.size / 3 }.sample(spare)
  check_against_model(sample, damaged_pieces(sample, each(2, 5), recipe.seed))
}

test "loss and static together are repaired as far as each codeword reaches" {
  set_time_limit(120s)
  seed = u32(each(0..30))
  var rng = random.new(seed)
  sample = Sample(:noise, rng.between(300, 900), 256, seed, spare: rng.between(1, 6))
  cargo = List.filled_by(sample.layout.cargo_size(), bit => sample.layout.position_of(bit))
  var stream = sample.stream
  for _ in 0..rng.below(sample.layout.spare_size / 3) {
    stream = flipped(stream, cargo[rng.below(cargo.size)])
  }

  kept = stream.size - rng.below(11 * sample.layout.spare_size)
  check_against_model(sample, [stream.snatch(rng.below(stream.size), kept)])
}

// Snatches of up to two loops, and some scraps, with static on the cargo alone so that they're
// used.
fn noisy_pieces(sample: Sample, odds: Int, edit rng: random.Rng) -> List<Bits> {
  cells = model.cells(sample.plan)
  var pieces = List<Bits>()
  for _ in 0..rng.between(3, 12) {
    start = rng.below(cells.size)
    size = rng.below(if rng.below(3) == 0 { sample.layout.block_size } else { 2 * cells.size })
    pieces.push(Bits.from_bools(List.filled_by(size, i => {
      at = (start + i) % cells.size
      sample.stream.bit(at) != (cells[at] is not :mark(_) and rng.below(odds) == 0)
    })))
  }

  pieces
}

test "in heavy static, what's repaired is what the model's vote reaches, in any order" {
  set_time_limit(120s)
  seed = u32(each(0..120))
  var rng = random.new(seed)
  sample = Sample(:noise, rng.between(20, 60), rng.between(64, 160), seed, rng.between(1, 20))
  var pieces = noisy_pieces(sample, rng.between(8, 40), edit rng)
  check_against_model(sample, pieces)

  outcome = decode(sample.layout, pieces).outcome
  rng.shuffle(edit pieces)
  expect decode(sample.layout, pieces).outcome == outcome
}

test "a rebuilt bit doesn't place a scrap" {
  Sample { layout, stream, .. } = Sample(:noise, 215, 256, spare: 50)
  start = layout.block_size + 80
  scrap = stream.slice(start, start + 120)
  expect decode(layout, [scrap, stream]).placements[0] == :fitted(start)

  report = decode(layout, [scrap, all_but(stream, start, start + layout.block_size + 120)])
  expect report.outcome is :repaired(_) and report.placements[0] == :ambiguous
}

test "nor does a bit that was voted on" {
  sample = Sample(:noise, 215, 256, spare: 1)
  Sample { layout, stream, .. } = sample
  start = layout.block_size + 80
  scrap = stream.slice(start, start + 120)
  expect decode(layout, [scrap, stream]).placements[0] == :fitted(start)

  report = decode(layout, [scrap, stream, stream, sample.bad_copy(0, layout.payload_size())])
  expect report.outcome is :repaired(_) and report.placements[0] == :ambiguous
}

test "the order of arrival changes nothing, even with damage" (recipe: Recipe, shuffle: u32) {
  sample = recipe.sample()
  pieces = damaged_pieces(sample, 3, recipe.seed)
  var order = List.filled_by(pieces.size, id => id)
  random.new(shuffle).shuffle(edit order)

  first = decode(sample.layout, pieces)
  var second = decode(sample.layout, order.map(id => pieces[id]))
  expect second.outcome == first.outcome
  expect second.placements == order.map(id => first.placements[id])

  for edit conflict in second.conflicts {
    one = conflict.sides.0.map(id => order[id]).sorted()
    other = conflict.sides.1.map(id => order[id]).sorted()
    conflict.sides = if one < other { (one, other) } else { (other, one) }
  }

  expect second.conflicts == first.conflicts
}

test "pieces of no stream at all get the model's report too" (junk: List<List<Bool>>) {
  Sample { layout, plan, .. } = Sample(:zeros, each(0, 3), 16)
  pieces = junk.map(values => Bits.from_bools(values))
  expect decode(layout, pieces) == model.decode(plan, pieces)
}

// Blocks and rows run to many words here, and scraps to thousands of bits.
test "the whole report is the model's when blocks are long" {
  set_time_limit(120s)
  texture = each(Texture.all)
  seed = u32(each(0..6) * Texture.all.size + Int(texture))
  var rng = random.new(seed)
  promised = rng.between(300, 6000)
  sample = Sample(texture, promised * rng.between(2, 4) / 8, promised, seed)
  pieces = damaged_pieces(sample, 1 + rng.below(3), seed)
  expect decode(sample.layout, pieces) == model.decode(sample.plan, pieces)
}

// Blocks are short here, so there are many scraps, and each has many starts to try.
test "the whole report is the model's when blocks are many" {
  set_time_limit(120s)
  texture = each(Texture.all)
  seed = u32(each(0..6) * Texture.all.size + Int(texture))
  var rng = random.new(seed)
  sample = Sample(texture, rng.between(300, 600), rng.between(64, 160), seed)
  pieces = damaged_pieces(sample, 1 + rng.below(3), seed)
  expect decode(sample.layout, pieces) == model.decode(sample.plan, pieces)
}

test "a damaged mark makes a misfit, however far into the piece it is" {
  Sample { layout, stream, .. } = Sample(:noise, 20_000, 9000)
  block = each(1, 2, 8, layout.block_count - 1)
  fence = block * layout.block_size + each(1, 90) * layout.row_size
  expect decode(layout, [flipped(stream, fence)]).placements == [:misfit]
}

test "a long scrap is fitted when only its last bit tells its places apart" {
  Sample { layout, stream, .. } = Sample(:zeros, 2900, 12_000)
  expect layout.block_count == 2

  // Both blocks' payloads begin with a one, and so does the scrap, which makes those the first two
  // places that a search finds. It ends with a one that just one of the blocks has.
  offset = layout.slot_offset(layout.number_size)
  size = each(2, 4, 50, 100) * layout.row_size
  start = each(0, layout.block_size) + offset
  whole = flipped(flipped(flipped(stream, offset), layout.block_size + offset), start + size - 1)
  scrap = whole.slice(start, start + size)
  expect decode(layout, [scrap]).placements == [:ambiguous]
  expect decode(layout, [scrap, whole]).placements == [:fitted(start), :placed(0)]
}

// Erased flash memory is all ones, which look like fences wherever they fall. A search that tries
// each of those starts in full takes minutes here, and runs into the test's time limit.
test "a scrap of a mostly erased flash image is fitted in good time" {
  var message = List.filled(200_000, u8(0xff))
  message[100_000] = 0x34
  message[180_000] = 0x12
  layout = Layout(message.size, 1 << 21)
  stream = weave.encode(layout, message)
  report = decode(layout, [stream, stream.slice(300_000, 1_500_000)])
  expect report.placements == [:placed(0), :fitted(300_000)]
}
