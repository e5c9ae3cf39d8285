// A table as the public gets it. It doesn't hold the hidden counts, so nothing made from it can
// print one.
import ./counts { Counts }
import ./floors { Floor, Floors }

// Counts below this are hidden. A threshold of 1 would hide nothing.
pub type Threshold = Int where it >= 2

pub fn is_small(count: Int, threshold: Threshold) -> Bool { 0 < count < threshold }

// Whether a count has to be hidden for its own sake. A total at its floor would say that each of
// the categories under it has exactly one record.
pub fn is_sensitive(count: Int, floor: Floor, threshold: Threshold) -> Bool {
  is_small(count, threshold) or count == floor
}

// A hidden cell is none. As in Counts, the last row and the last column are the totals.
pub type Published {
  pub readonly threshold: Threshold,
  pub readonly width: Size,
  pub readonly cells: List<List<Int?>>,
}
  claim every row in @cells { row.size == @width }
  // No published count is above zero and below the threshold.
  claim every row in @cells {
    every cell in row {
      if cell is some(count) { count <= 0 or count >= @threshold }
    }
  }
  // No row or column has exactly one hidden cell, counting its total as one of its cells.
  claim every row in @cells { row.count(cell => cell is none) != 1 }
  claim every column in 0..@width { @cells.count(row => row[column] is none) != 1 }

// Hides the sensitive counts and the proposed cells, and then goes on until no hidden cell is alone
// in its row or column. So the rules hold whatever is proposed, and a good proposal only saves
// detail.
pub fn Published.new(
  counts: Counts,
  floors: Floors,
  threshold: Threshold,
  proposed: [List<Bool>],
) -> Published {
  // Every published count is the true one.
  claim result.threshold == threshold
  claim result.cells.size == counts.height and result.width == counts.width
  claim every row in 0..counts.height {
    every column in 0..counts.width {
      if result.cells[row][column] is some(count) { count == counts.cells[row][column] }
    }
  }

  // No published count is at its floor.
  claim every row in 0..counts.height {
    every column in 0..counts.width { result.cells[row][column] != floors.at(row, column) }
  }

  var cells: List<List<Int?>> = List.filled_by(
    counts.height,
    row => List.filled_by(counts.width, column => {
      count = counts.cells[row][column]
      is_hidden = proposed[row][column] or is_sensitive(count, floors.at(row, column), threshold)
      if is_hidden { none } else { some(count) }
    }),
  )

  while next_to_hide(cells, counts.width) is some((row, column)) { cells[row][column] = none }

  Published { threshold, width: counts.width, cells }
}

fn next_to_hide(cells: [List<Int?>], width: Size) -> (Int, Int)? {
  require cells.all(row => row.size == width)

  claim if result is none {
    (every row in cells { row.count(cell => cell is none) != 1 })
      and every column in 0..width { cells.count(row => row[column] is none) != 1 }
  }

  for at, row in cells {
    if row.count(cell => cell is none) == 1 { return (at, best_companion(row)) }
  }

  for column in 0..width {
    if cells.count(row => row[column] is none) == 1 {
      return (best_companion(cells.map(row => row[column])), column)
    }
  }

  none
}

// The smallest count that's still shown, and a zero only if there's nothing else.
fn best_companion(line: [Int?]) -> Int {
  line.find_min_by(cell => (cell is none, cell == 0, cell else 0))
    else panic("the line has a hidden cell")
}
