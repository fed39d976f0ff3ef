// A station repeats a forecast, and a listener with poor reception catches snatches of it.

import torn { Bits, Layout, Report }

const forecast =
  "Gale warning: southwest 8, veering west by dawn. Harbor closed until noon on Friday."

// The text so far, with an underscore for each character that's missing a bit.
fn with_blanks(partial: torn.Partial) -> Text {
  var bytes = copy partial.bytes
  for gap in partial.gaps {
    bytes[gap.in_message.start / 8..gap.in_message.end.ceil_div(8)].fill('_')
  }

  bytes.utf8_lossy()
}

fn print_report(title: Str, report: Report) {
  Console.print(title)
  Console.print("  {report.placements}")
  for conflict in report.conflicts {
    (one_side, other_side) = conflict.sides
    Console.print("  Pieces {one_side} and {other_side} disagree in bits {conflict.in_stream}.")
  }

  match report.outcome {
    :complete(message) => Console.print("  Complete: {message.utf8_lossy()}")
    :repaired(repaired) => Console.print("  Repaired: {repaired.message.utf8_lossy()}")
    :incomplete(partial) => Console.print("  So far:   {with_blanks(partial)}")
    :corrupt(_) => Console.print("  Every bit is covered, but the checksum is wrong.")
  }
}

fn with_bit_flipped(piece: Bits, at: Int) -> Bits {
  Bits.from_bools(List.filled_by(piece.size, i => piece.bit(i) != (i == at)))
}

fn main() {
  layout = Layout(forecast.size, shortest_piece: 160)
  stream = torn.encode(layout, forecast)
  Console.print("The forecast's {8 * forecast.size} bits go out as a loop of {stream.size}.")

  var pieces: List<Bits> = [stream.snatch(420, 200), stream.snatch(730, 464)]
  print_report("Two snatches, one across the seam:", torn.decode(layout, pieces))

  pieces.push(stream.snatch(315, 112))
  pieces.push(stream.snatch(640, 6))
  print_report("Two scraps, one too short to place:", torn.decode(layout, pieces))

  pieces.push(with_bit_flipped(stream.snatch(560, 180), 45))
  print_report("A snatch with a burst of static:", torn.decode(layout, pieces))

  pieces[4] = stream.snatch(590, 160)
  print_report("A clean one in its place:", torn.decode(layout, pieces))
}
