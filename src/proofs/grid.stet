// Why each byte of a cargo is in just one place in the grid.

part of grid

proof fn bytes_have_places(grid: Grid, end: Int) {
  require 0 <= end <= grid.size
  claim every at in 0..end {
    0 <= at / grid.width < grid.rows_before(at % grid.width, end)
  }
}

proof fn places_have_bytes(grid: Grid, column: Int) {
  require 0 <= column < grid.width
  claim every row in 0..max_word_size {
    grid.index(column, row) % grid.width == column and grid.index(column, row) / grid.width == row
  }
}

internal proof fn same_columns_same_bytes(grid: Grid, a: [u8], b: [u8], end: Int) {
  require a.size == grid.size, b.size == grid.size, 0 <= end <= grid.size
  require every column in 0..grid.width {
    every row in 0..grid.rows_before(column, end) {
      grid.column_of(a, column)[row] == grid.column_of(b, column)[row]
    }
  }

  claim every at in 0..end { a[at] == b[at] } by {
    column = at % grid.width
    row = at / grid.width
    prove 0 <= row < grid.rows_before(column, end)
    prove grid.index(column, row) == at and row < grid.height(column)
    prove grid.column_of(a, column)[row] == grid.column_of(b, column)[row]
  }
}
