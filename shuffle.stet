// Shuffles any number of records in constant time and memory for each, by working out which record
// is at a place when it's asked for.
//
// The records are laid out in rows, in a grid that's about square. Each round rotates every row
// and then every column by its own random amount. That's a Feistel network, except that a short
// last row rotates within its own length, so no record can land outside the source.
import ./chance

// The last row has only `extra` cells, and may have none.
type Grid { width: Int, full_rows: Int, extra: Int }
type Cell { row: Int, column: Int }

pub type Deck { pub readonly size: Int, grid: Grid, rounds: Int }

pub fn Deck.new(size: Int) -> Deck {
  require size >= 0

  // Rotating an odd number of cells is always an even permutation, so with an odd width, some sizes
  // would never get half of their orders.
  width = max(size.isqrt().round_up(2), 2)
  grid = Grid { width, full_rows: size / width, extra: size % width }

  // A small grid mixes slowly. After 8 rounds, a deck of 5 to 8 records still favors some orders.
  Deck { size, grid, rounds: if size < 100 { 24 } else { 8 } }
}

// Returns the record that's at this place in the order that the key picks.
pub fn Deck.record_at(self, key: u64, place: Int) -> Int {
  require 0 <= place < @size

  var cell = Cell { row: place / @grid.width, column: place % @grid.width }
  for round in 0..@rounds {
    cell = @grid.rotate_row(chance.bits(key, 2 * round), cell)
    cell = @grid.rotate_column(chance.bits(key, 2 * round + 1), cell)
  }

  cell.row * @grid.width + cell.column
}

fn Grid.rotate_row(self, key: u64, cell: Cell) -> Cell {
  length = if cell.row < @full_rows { @width } else { @extra }
  Cell { ..cell, column: rotate(cell.column, chance.below(key, cell.row, length), length) }
}

fn Grid.rotate_column(self, key: u64, cell: Cell) -> Cell {
  length = if cell.column < @extra { @full_rows + 1 } else { @full_rows }
  Cell { ..cell, row: rotate(cell.row, chance.below(key, cell.column, length), length) }
}

fn rotate(index: Int, amount: Int, length: Int) -> Int {
  if index < length - amount { index + amount } else { index - (length - amount) }
}
