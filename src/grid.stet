// How the bytes of a cargo are dealt out among codewords.
//
// Picture the cargo written in rows, which are as narrow as they can be without there being more
// than 255 of them. Each column is a codeword, whose check bytes are its part of the spare data.
//
//     p p p p    A lost stretch runs along the rows, so it takes an even share of each column,
//     p p p p    even if it runs from the spare data (s) round to the payload (p). And no
//     : : : :    codeword grows with the message, so the work for each byte doesn't either.
//     p p p s
//     s s s s
//     s s

part proofs/grid

import ./codeword { max_word_size }

// The most that a list can hold, which is more than any layout has.
internal const max_cargo_size = 1 << 48

internal type Grid { internal readonly size: Size, internal readonly width: Size }
  where 1 <= width <= size <= max_cargo_size and size <= max_word_size * width

internal fn Grid.new(size: Size) -> Grid {
  proved require 0 < size <= max_cargo_size

  Grid { size, width: size.ceil_div(max_word_size) }
}

// Where a byte of a column is in the cargo.
internal fn Grid.index(self, column: Int, row: Int) -> Int {
  proved require 0 <= column < @width, 0 <= row <= max_word_size

  row * @width + column
}

// How many of a column's bytes are among the cargo's first `end`.
internal fn Grid.rows_before(self, column: Int, end: Int) -> Int {
  proved require 0 <= column < @width, 0 <= end <= @size
  claim 0 <= result <= max_word_size
  claim every row in 0..=max_word_size { (row < result) == (@index(column, row) < end) }

  (end - column + @width - 1) / @width
}

internal fn Grid.height(self, column: Int) -> Int {
  proved require 0 <= column < @width

  @rows_before(column, @size)
}

internal fn Grid.check_size(self, column: Int, payload_size: Int) -> Int {
  proved require 0 <= column < @width, 0 <= payload_size <= @size
  claim result >= 0

  @height(column) - @rows_before(column, payload_size)
}

internal fn Grid.column(self, cargo: [u8], column: Int) -> List<u8> {
  proved require cargo.size == @size, 0 <= column < @width
  claim result == @column_of(cargo, column)

  List.filled_by(@height(column), row => cargo[@index(column, row)])
}

// `column`, for claims.
internal spec fn Grid.column_of(self, cargo: [u8], column: Int) -> [u8] {
  opaque

  require cargo.size == @size, 0 <= column < @width

  claim result.size == @height(column)
  claim every row in 0..result.size { result[row] == cargo[@index(column, row)] }

  range_list(0, @height(column)).map(row => cargo.get(row * @width + column) else 0)
}

// Returns the cargo that has these columns.
internal fn Grid.join(self, columns: [List<u8>]) -> List<u8> {
  proved require columns.size == @width
  proved require every column in 0..@width { columns[column].size == @height(column) }
  claim result.size == @size
  claim every column in 0..@width { @column_of(result, column) == columns[column] }

  cargo = List.filled_by(@size, at => columns[at % @width][at / @width])

  cargo
}
