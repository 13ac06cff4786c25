// Shuffles any number of records in constant time and memory for each, by working out which record
// is at a place when it's asked for.
//
// The records are laid out in rows, in a grid that's about square. Each round rotates every row
// and then every column by its own random amount. That's a Feistel network, except that a short
// last row rotates within its own length, so no record can land outside the source.
import ./chance
import ./version_1

// The last row has only `extra` cells, and may have none.
type Grid { width: Int, full_rows: Int, extra: Int }
  claim 0 <= @extra < @width, 0 <= @full_rows < Int.max_value()

type Cell { row: Int, column: Int }

pub type Deck { pub readonly size: Int, grid: Grid, rounds: u8 }
  claim @size == @grid.full_rows * @grid.width + @grid.extra
  claim @size >= 0 and @grid.width == version_1.width_for(@size)
  claim @rounds == version_1.rounds_for(@size)

pub fn Deck.new(size: Int) -> Deck {
  require size >= 0
  claim result.size == size

  // Rotating an odd number of cells is always an even permutation, so with an odd width, some sizes
  // would never get half of their orders.
  width = max(size.isqrt().round_up(2), 2)
  grid = Grid { width, full_rows: size / width, extra: size % width }

  // A small grid mixes slowly. After 8 rounds, a deck of 5 to 8 records still favors some orders.
  Deck { size, grid, rounds: if size < 100 { 24 } else { 8 } }
}

// Returns the record that's at this place in the order that the key picks.
pub fn Deck.record_at(self, key: u64, place: Int) -> Int {
  require 0 <= place < @size
  claim never panics
  claim 0 <= result < @size
  claim result == @order(key)[place]

  var cell = @grid.cell_at(place)
  for round in 0..Int(@rounds) {
    invariant @grid.has(cell) and cell == @grid.after_rounds(key, @grid.cell_at(place), round)

    cell = @grid.shuffle_once(key, round, cell)
  }

  cell.row * @grid.width + cell.column
}

fn Grid.cell_at(self, index: Int) -> Cell { Cell { row: index / @width, column: index % @width } }

fn Grid.shuffle_once(self, key: u64, round: Int, cell: Cell) -> Cell {
  require 0 <= round < 256, @has(cell)
  claim never panics
  claim @has(result)

  @rotate_column(chance.bits(key, 2 * round + 1), @rotate_row(chance.bits(key, 2 * round), cell))
}

fn Grid.rotate_row(self, key: u64, cell: Cell) -> Cell {
  length = if cell.row < @full_rows { @width } else { @extra }
  Cell { ..cell, column: rotate(cell.column, chance.below(key, cell.row, length), length) }
}

fn Grid.rotate_column(self, key: u64, cell: Cell) -> Cell {
  length = if cell.column < @extra { @full_rows + 1 } else { @full_rows }
  Cell { ..cell, row: rotate(cell.row, chance.below(key, cell.column, length), length) }
}

fn rotate(index: Int, amount: Int, length: Int) -> Int {
  if index < length - amount { index + amount } else { index - (length - amount) }
}

fn Grid.has(self, cell: Cell) -> Bool {
  0 <= cell.row <= @full_rows
    and 0 <= cell.column < (if cell.row < @full_rows { @width } else { @extra })
}

// The rest of this file is only for proofs.

// Lists the records in the order that the key picks.
pub spec fn Deck.order(self, key: u64) -> List<Int> {
  claim result.size == @size

  range_list(0, @size).map(place => @shuffled(key, place))
}

pub proof fn no_record_is_repeated(deck: Deck, key: u64, a: Int, b: Int) {
  require 0 <= a < deck.size, 0 <= b < deck.size, a != b
  claim deck.order(key)[a] != deck.order(key)[b]

  rounds_keep_apart(deck.grid, key, deck.grid.cell_at(a), deck.grid.cell_at(b), deck.rounds)
}

pub proof fn no_record_is_missed(deck: Deck, key: u64, record: Int) {
  require 0 <= record < deck.size
  claim deck.order(key).has(record)

  prove every a in 0..deck.size {
    every b in 0..a { deck.order(key)[a] != deck.order(key)[b] }
  } by {
    no_record_is_repeated(deck, key, a, b)
  }

  pigeonhole_in_range(deck.order(key), each_record => each_record, 0, deck.size)
}

pub proof fn order_is_version_1(deck: Deck, key: u64, place: Int) {
  require 0 <= place < deck.size
  claim deck.order(key)[place] == version_1.record_at(deck.size, key, place)

  rounds_are_version_1(deck.grid, key, place, deck.rounds)
}

spec fn Deck.shuffled(self, key: u64, place: Int) -> Int {
  claim if 0 <= place < @size { 0 <= result < @size }

  if not (0 <= place < @size) { return 0 }
  cell = @grid.after_rounds(key, @grid.cell_at(place), @rounds)
  cell.row * @grid.width + cell.column
}

spec fn Grid.after_rounds(self, key: u64, cell: Cell, rounds: Int) -> Cell {
  require @has(cell), 0 <= rounds <= 256
  claim @has(result)

  if rounds == 0 {
    cell
  } else {
    @shuffle_once(key, rounds - 1, @after_rounds(key, cell, rounds - 1))
  }
}

proof fn rounds_keep_apart(grid: Grid, key: u64, a: Cell, b: Cell, rounds: Int) {
  require grid.has(a), grid.has(b), a != b, 0 <= rounds <= 256
  claim grid.after_rounds(key, a, rounds) != grid.after_rounds(key, b, rounds)

  if rounds > 0 { rounds_keep_apart(grid, key, a, b, rounds - 1) }
}

spec fn Grid.size(self) -> Int { @full_rows * @width + @extra }

spec fn Grid.index_of(self, cell: Cell) -> Int { cell.row * @width + cell.column }

proof fn rounds_are_version_1(grid: Grid, key: u64, place: Int, rounds: Int) {
  require 0 <= place < grid.size() <= Int.max_value(), 0 <= rounds <= 256
  claim grid.index_of(grid.after_rounds(key, grid.cell_at(place), rounds))
    == version_1.after_rounds(grid.size(), grid.width, key, place, rounds)

  if rounds > 0 {
    rounds_are_version_1(grid, key, place, rounds - 1)
    spec cell = grid.after_rounds(key, grid.cell_at(place), rounds - 1)
    spec row_key = chance.bits(key, 2 * rounds - 2)
    rotations_are_version_1(grid, row_key, cell)
    rotations_are_version_1(grid, chance.bits(key, 2 * rounds - 1), grid.rotate_row(row_key, cell))
  }
}

proof fn rotations_are_version_1(grid: Grid, key: u64, cell: Cell) {
  require grid.has(cell)
  claim grid.index_of(grid.rotate_row(key, cell))
    == version_1.along_row(grid.size(), grid.width, key, grid.index_of(cell))
  claim grid.index_of(grid.rotate_column(key, cell))
    == version_1.along_column(grid.size(), grid.width, key, grid.index_of(cell))

  prove grid.index_of(cell) / grid.width == cell.row
    and grid.index_of(cell) % grid.width == cell.column
  prove grid.size() / grid.width == grid.full_rows and grid.size() % grid.width == grid.extra
}
