// Why each byte of a cargo is in just one place in the grid.

part of grid

internal proof fn same_columns_same_bytes(grid: Grid, a: [u8], b: [u8], end: Int) {
  require a.size == grid.size, b.size == grid.size, 0 <= end <= grid.size
  require every column in 0..grid.width {
    every row in 0..grid.rows_before(column, end) {
      grid.column_of(a, column)[row] == grid.column_of(b, column)[row]
    }
  }

  claim every at in 0..end { a[at] == b[at] } by {
    column = at % grid.width
    row = at / grid.width
    prove grid.column_of(a, column)[row] == grid.column_of(b, column)[row]
  }
}
