// A table as the public gets it. It doesn't hold the hidden counts, so nothing made from it can
// print one.
part proofs/published

import ./counts { Counts }
import ./floors { Floor, Floors }
import ./sums { Sums }

// Counts below this are hidden. A threshold of 1 would hide nothing.
pub type Threshold = Int where it >= 2

pub fn is_small(count: Int, threshold: Threshold) -> Bool { 0 < count < threshold }

// Whether a count has to be hidden for its own sake. A total at its floor would say that each of
// the categories under it has exactly one record.
pub fn is_sensitive(count: Int, floor: Floor, threshold: Threshold) -> Bool {
  is_small(count, threshold) or count == floor
}

// A hidden cell is none. As in Counts, the last row and the last column are the totals.
pub type Published {
  pub readonly threshold: Threshold,
  pub readonly width: Size,
  pub readonly cells: List<List<Int?>>,
  pub readonly sums: Sums,
}
  claim @cells.size == @sums.height()
  claim every row in @cells { row.size == @width }
  // No published count is above zero and below the threshold.
  claim every row in @cells {
    every cell in row {
      if cell is some(count) { count <= 0 or count >= @threshold }
    }
  }
  // No row or column has exactly one hidden cell, counting its total as one of its cells.
  claim every row in @cells { row.count(cell => cell is none) != 1 }
  claim every column in 0..@width { @cells.count(row => row[column] is none) != 1 }
  // Nor has any sum within a column, counting its result.
  claim every column in 0..@width { has_no_lone_count(@sums, hidden_in(@cells, column)) }

pub fn Published.hides_grand_total(self) -> Bool { @cells[@cells.size - 1][@width - 1] is none }

// A 1 for each cell of this column that's hidden, and a 0 for each other.
spec fn hidden_in(cells: [List<Int?>], column: Int) -> [Int] {
  cells.map(row => if 0 <= column < row.size and row[column] is none { 1 } else { 0 })
}

spec fn has_no_lone_count(sums: Sums, hidden: [Int]) -> Bool {
  every sum in 0..hidden.size {
    if sums.is_result(sum) { sums.parts_total(sum, hidden) + hidden[sum] != 1 }
  }
}

// Hides the sensitive counts and the proposed cells, and then goes on until no hidden cell is alone
// in a sum. So the rules hold whatever is proposed, and a good proposal only saves detail.
pub fn Published.new(
  counts: Counts,
  floors: Floors,
  threshold: Threshold,
  proposed: [List<Bool>],
) -> Published {
  // Every published count is the true one.
  claim result.threshold == threshold
  claim result.cells.size == counts.height and result.width == counts.width
  claim result.sums == counts.sums
  claim every row in 0..counts.height {
    every column in 0..counts.width {
      if result.cells[row][column] is some(count) { count == counts.cells[row][column] }
    }
  }

  // No published count is at its floor.
  claim every row in 0..counts.height {
    every column in 0..counts.width { result.cells[row][column] != floors.at(row, column) }
  }

  var cells: List<List<Int?>> = List.filled_by(
    counts.height,
    row => List.filled_by(counts.width, column => {
      count = counts.cells[row][column]
      is_hidden = proposed[row][column] or is_sensitive(count, floors.at(row, column), threshold)
      if is_hidden { none } else { some(count) }
    }),
  )

  while next_to_hide(cells, counts.width, counts.sums) is some((row, column)) {
    cells[row][column] = none
  }

  prove every column in 0..counts.width { cells.count(row => row[column] is none) != 1 } by {
    no_lone_count_in_column(counts.sums, hidden_in(cells, column))
  }

  Published { threshold, width: counts.width, cells, sums: counts.sums }
}

fn next_to_hide(cells: [List<Int?>], width: Size, sums: Sums) -> (Int, Int)? {
  require cells.size == sums.height(), cells.all(row => row.size == width)

  claim if result is none {
    (every row in cells { row.count(cell => cell is none) != 1 })
      and every column in 0..width { has_no_lone_count(sums, hidden_in(cells, column)) }
  }

  for at, row in cells {
    if row.count(cell => cell is none) == 1 { return (at, best_companion(row)) }
  }

  for column in 0..width {
    hidden = cells.map(row => if row[column] is none { 1 } else { 0 })
    for sum, hidden_parts in sums.add_up(hidden) {
      if sums.is_result(sum) and hidden_parts + hidden[sum] == 1 {
        rows = sums.rows_in(sum)
        return (rows[best_companion(rows.map(row => cells[row][column]))], column)
      }
    }
  }

  none
}

// The smallest count that's still shown, and a zero only if there's nothing else.
fn best_companion(line: [Int?]) -> Int {
  line.find_min_by(cell => (cell is none, cell == 0, cell else 0))
    else panic("the line has a hidden cell")
}
