// Which rows of a table add up to which, in every column. The result of a sum is a subtotal or the
// last row, and comes after its parts.

// Both lists have an item for each row but the last. `part_of` is the result it's directly under.
pub data Sums { part_of: List<Size>, subtotal_flags: List<Bool> }
  where subtotal_flags.size == part_of.size and every row, sum in part_of {
    sum == part_of.size or (row < sum < part_of.size and subtotal_flags[sum])
  }

// The one sum of a table that has this many rows before its last, and no subtotals.
pub fn Sums.flat(rows: Size) -> Sums {
  Sums { part_of: List.filled(rows, rows), subtotal_flags: List.filled(rows, false) }
}

pub fn Sums.height(self) -> Size { @part_of.size + 1 }

pub fn Sums.subtotal_count(self) -> Size { @subtotal_flags.count(flag => flag) }

pub fn Sums.is_subtotal(self, row: Int) -> Bool { @subtotal_flags.get(row) == true }

pub fn Sums.is_result(self, row: Int) -> Bool { row == @part_of.size or @is_subtotal(row) }

// The parts of the sum whose result is in this row, and then the row itself.
pub fn Sums.rows_in(self, sum: Size) -> List<Size> {
  List.filled_by(sum + 1, row => Size(row)).filter(row => row == sum or @part_of[row] == sum)
}

pub spec fn Sums.parts_total(self, sum: Int, column: [Int]) -> Int {
  @parts_above(@part_of.size, sum, column)
}

// This leaves out the rows from `end` on.
pub spec fn Sums.parts_above(self, end: Int, sum: Int, column: [Int]) -> Int {
  range_list(0, end).sum(row => {
    if @part_of.get(row) == sum { column.get(row) else 0 } else { 0 }
  })
}

// For each row, the total of the numbers that are directly under it in this column.
pub fn Sums.add_up(self, column: [Int]) -> List<Int> {
  require column.size == @height()

  claim result.size == column.size
  claim every sum in 0..result.size { result[sum] == @parts_total(sum, column) }

  var totals = List.filled(column.size, 0)
  for row, sum in @part_of { totals[sum] += column[row] }
  totals
}
