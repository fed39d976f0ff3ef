// Why a lost stretch, or one wrong byte, leaves each codeword enough.

part of spare

// A stretch across the seam has two parts, each of which can take an extra byte from a column.
internal proof fn stretch_leaves_enough(known: [u8], payload_size: Int, start: Int, size: Int) {
  require 0 < payload_size <= known.size <= max_cargo_size, 0 <= start <= known.size, size >= 0
  require size + 2 * Grid(known.size).width <= known.size - payload_size
  require every at in 0..known.size {
    known[at] == 0xff or is_in_stretch(known.size, start, size, at)
  }

  claim is_enough(known, payload_size)

  grid = Grid(known.size)
  prove every column in 0..grid.width {
    lost_count(grid, known, column) <= grid.check_size(column, payload_size)
  } by {
    column_loses_its_share(grid, known, start, size, column)
    rows_share_evenly(grid, column, payload_size, grid.size)
  }
}

proof fn column_loses_its_share(grid: Grid, known: [u8], start: Int, size: Int, column: Int) {
  require known.size == grid.size,
    0 <= column < grid.width,
    0 <= start <= grid.size,
    0 <= size <= grid.size
  require every at in 0..known.size {
    known[at] == 0xff or is_in_stretch(known.size, start, size, at)
  }

  claim lost_count(grid, known, column) * grid.width < size + 2 * grid.width

  end = min(start + size, grid.size)
  past_seam = start + size - end
  rows_share_evenly(grid, column, 0, past_seam)
  rows_share_evenly(grid, column, start, end)
  two_runs_limit_count(
    grid.column_of(known, column).map(mask => mask != 0xff),
    grid.rows_before(column, past_seam),
    grid.rows_before(column, start),
    grid.rows_before(column, end),
  )
}

proof fn rows_share_evenly(grid: Grid, column: Int, start: Int, end: Int) {
  spec rows = grid.rows_before(column, end) - grid.rows_before(column, start)

  require 0 <= column < grid.width, 0 <= start <= end <= grid.size

  claim rows >= 0 and end - start - grid.width < rows * grid.width < end - start + grid.width
}

proof fn two_runs_limit_count(is_lost: [Bool], first_end: Int, start: Int, end: Int) {
  require 0 <= first_end, 0 <= start <= end
  require every row in 0..is_lost.size {
    if is_lost[row] { row < first_end or start <= row < end }
  }

  claim is_lost.count_of(true)
    <= min(first_end, is_lost.size) + min(end, is_lost.size) - min(start, is_lost.size)

  if not is_lost.is_empty() {
    two_runs_limit_count(is_lost[..is_lost.size - 1], first_end, start, end)
  }
}

proof fn column_has_one_slip(
  grid: Grid,
  cargo: [u8],
  known: [u8],
  sent: [u8],
  payload_size: Int,
  column: Int,
) {
  require 0 < payload_size <= cargo.size <= max_cargo_size, known.size == cargo.size
  require grid == Grid(cargo.size), 0 <= column < grid.width
  require has_one_slip(cargo, known, sent, payload_size)

  claim lost_count(grid, known, column) == 0 and grid.check_size(column, payload_size) >= 2
  claim sent.size == cargo.size
    and is_one_off(grid.column_of(cargo, column), grid.column_of(sent, column))
}
