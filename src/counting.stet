// Adds up a value for each cell of the grid, which is how claims say what an area is.
import ./cells { Cell }
import ./geometry { max_coordinate }

const edge = max_coordinate

// The number of cells on the grid that pass a test.
pub spec fn count_cells(is_counted: fn(Cell) -> Bool) -> Int {
  grid_total(cell => if is_counted(cell) { 1 } else { 0 })
}

pub spec fn grid_total(value: fn(Cell) -> Int) -> Int { total_below(value, edge) }

spec fn total_below(value: fn(Cell) -> Int, y: Int) -> Int {
  opaque

  decreases y + edge

  if y <= -edge { 0 } else { total_below(value, y - 1) + total_before(value, edge, y - 1) }
}

spec fn total_before(value: fn(Cell) -> Int, x: Int, y: Int) -> Int {
  opaque

  decreases x + edge

  if x <= -edge { 0 } else { total_before(value, x - 1, y) + value(Cell { x: x - 1, y }) }
}

pub proof fn totals_add(a: fn(Cell) -> Int, b: fn(Cell) -> Int, both: fn(Cell) -> Int) {
  require every cell: Cell { both(cell) == a(cell) + b(cell) }
  claim grid_total(both) == grid_total(a) + grid_total(b)

  rows_add(a, b, both, edge)
}

proof fn rows_add(a: fn(Cell) -> Int, b: fn(Cell) -> Int, both: fn(Cell) -> Int, y: Int) {
  require every cell: Cell { both(cell) == a(cell) + b(cell) }
  decreases y + edge
  claim total_below(both, y) == total_below(a, y) + total_below(b, y)

  if y > -edge {
    rows_add(a, b, both, y - 1)
    cells_add(a, b, both, edge, y - 1)
  }
}

proof fn cells_add(a: fn(Cell) -> Int, b: fn(Cell) -> Int, both: fn(Cell) -> Int, x: Int, y: Int) {
  require every cell: Cell { both(cell) == a(cell) + b(cell) }
  decreases x + edge
  claim total_before(both, x, y) == total_before(a, x, y) + total_before(b, x, y)

  if x > -edge { cells_add(a, b, both, x - 1, y) }
}

// A rectangle of cells, each with the same weight.
pub spec data Patch { low: Cell, high: Cell, weight: Int }

pub spec fn Patch.at(self, cell: Cell) -> Int {
  if @low.x <= cell.x < @high.x and @low.y <= cell.y < @high.y { @weight } else { 0 }
}

spec fn Patch.is_on_grid(self) -> Bool {
  -edge <= @low.x <= @high.x <= edge and -edge <= @low.y <= @high.y <= edge
}

pub proof fn total_of_patch(value: fn(Cell) -> Int, patch: Patch) {
  require patch.is_on_grid(), every cell: Cell { value(cell) == patch.at(cell) }
  claim grid_total(value)
    == patch.weight * (patch.high.x - patch.low.x) * (patch.high.y - patch.low.y)

  rows_of_patch(value, patch, edge)
}

proof fn rows_of_patch(value: fn(Cell) -> Int, patch: Patch, y: Int) {
  require patch.is_on_grid(), every cell: Cell { value(cell) == patch.at(cell) }
  decreases y + edge
  claim total_below(value, y)
    == patch.weight * (patch.high.x - patch.low.x) * max(min(y, patch.high.y) - patch.low.y, 0)

  if y > -edge {
    rows_of_patch(value, patch, y - 1)
    cells_of_patch(value, patch, edge, y - 1)
  }
}

proof fn cells_of_patch(value: fn(Cell) -> Int, patch: Patch, x: Int, y: Int) {
  require patch.is_on_grid(), every cell: Cell { value(cell) == patch.at(cell) }
  decreases x + edge
  claim total_before(value, x, y)
    == if patch.low.y <= y < patch.high.y {
      patch.weight * max(min(x, patch.high.x) - patch.low.x, 0)
    } else {
      0
    }

  if x > -edge { cells_of_patch(value, patch, x - 1, y) }
}

pub proof fn total_of_nothing(value: fn(Cell) -> Int) {
  require every cell: Cell { value(cell) == 0 }
  claim grid_total(value) == 0

  total_of_patch(value, Patch { low: Cell { x: 0, y: 0 }, high: Cell { x: 0, y: 0 }, weight: 0 })
}

pub proof fn counts_add(a: fn(Cell) -> Bool, b: fn(Cell) -> Bool, either: fn(Cell) -> Bool) {
  require every cell: Cell {
    either(cell) == (a(cell) or b(cell)) and not (a(cell) and b(cell))
  }

  claim count_cells(either) == count_cells(a) + count_cells(b)

  totals_add(
    cell => if a(cell) { 1 } else { 0 },
    cell => if b(cell) { 1 } else { 0 },
    cell => if either(cell) { 1 } else { 0 },
  )
}

// A count is no more than the size of the grid, and isn't zero if some cell there passes.
pub proof fn count_is_bounded(is_counted: fn(Cell) -> Bool, witness: Cell) {
  claim 0 <= count_cells(is_counted) <= 4 * edge * edge
  claim if is_counted(witness) and -edge <= witness.x < edge and -edge <= witness.y < edge {
    count_cells(is_counted) > 0
  }

  rows_are_bounded(cell => if is_counted(cell) { 1 } else { 0 }, witness, edge)
}

proof fn rows_are_bounded(value: fn(Cell) -> Int, witness: Cell, y: Int) {
  require y >= -edge, every cell: Cell { 0 <= value(cell) <= 1 }
  decreases y + edge
  claim 0 <= total_below(value, y) <= 2 * edge * (y + edge)
  claim if -edge <= witness.x < edge and -edge <= witness.y < y {
    total_below(value, y) >= value(witness)
  }

  if y > -edge {
    rows_are_bounded(value, witness, y - 1)
    cells_are_bounded(value, witness, edge, y - 1)
  }
}

proof fn cells_are_bounded(value: fn(Cell) -> Int, witness: Cell, x: Int, y: Int) {
  require x >= -edge, every cell: Cell { 0 <= value(cell) <= 1 }
  decreases x + edge
  claim 0 <= total_before(value, x, y) <= x + edge
  claim if -edge <= witness.x < x and witness.y == y { total_before(value, x, y) >= value(witness) }

  if x > -edge { cells_are_bounded(value, witness, x - 1, y) }
}
