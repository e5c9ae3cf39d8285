// A table seen as points, with each cell as a link between two of them.
//
// Each row and each column is a point. Going round a loop of links, you can add 1 and take 1 by
// turns and every total still adds up. So a cell on a loop of hidden cells has a second possible
// value.
//
// With subtotals, a column has a point for each of its sums. An ordinary cell links its row to the
// sum that it's part of, and a subtotal's cell links its own sum to the one around that. So a
// subtotal's row has no links: it adds up whenever the rows under it do.
import ./counts { Counts }

// Rows are numbered first, and then the columns of each sum, in the order of the sums' results.
pub type Point = Size

pub type Amount = Int where -1 <= it <= 1

// What a step along a link does to its cell.
pub data Change { row: Size, column: Size, amount: Amount }

pub type Links {
  height: Size,
  width: Size,
  // The ends of each row's first cell.
  first_ends: List<(Point, Point)>,
  // The parts of each sum, and then its result.
  rows_in: List<List<Size>>,
  // Each point's cells that aren't zero. A row's are listed by column, and a sum's by row.
  filled: List<List<Size>>,
}

pub fn Links.new(counts: Counts) -> Links {
  (height, width) = (counts.height, counts.width)
  var first_ends = List.filled_by(height, row => (Point(row), Point(row)))
  var parts = List.filled(height, List<Size>()), rows_in = List<List<Size>>()
  for row, sum in counts.sums.part_of { parts[sum].push(row) }
  for sum in 0..height {
    if not counts.sums.is_result(sum) { continue }
    point = height + rows_in.size * width
    for row in parts[sum] { first_ends[row].1 = point }
    if sum == height - 1 { first_ends[sum].1 = point } else { first_ends[sum].0 = point }
    rows_in.push(parts[sum] + [sum])
  }

  filled = List.filled(height + rows_in.size * width, List<Size>())
  var links = Links { height, width, first_ends, rows_in, filled }
  for row, cells in counts.cells {
    for column, count in cells {
      if count == 0 { continue }
      (low, high) = links.ends(row, column)
      links.filled[low].push(if links.is_row(low) { column } else { row })
      links.filled[high].push(row)
    }
  }

  links
}

pub fn Links.point_count(self) -> Size { @filled.size }

// Any other point is one sum in one column.
fn Links.is_row(self, point: Point) -> Bool { point < @height }

// The rows in the sum that this point stands for.
fn Links.rows_at(self, point: Point) -> [Size] { @rows_in[(point - @height) / @width] }

// The column of the sum that this point stands for.
fn Links.column_at(self, point: Point) -> Size { (point - @height) % @width }

// The two points that a cell links, the lower first.
pub fn Links.ends(self, row: Size, column: Size) -> (Point, Point) {
  (low, high) = @first_ends[row]
  (if @is_row(low) { low } else { low + column }, high + column)
}

// This counts the zeros, though no step goes along one. It decides where a search for cover starts,
// and earlier versions counted them, so leaving them out would change exports.
pub fn Links.cell_count(self, point: Point) -> Size {
  if not @is_row(point) { return @rows_at(point).size }
  if @first_ends[point].0 == point { @width } else { 0 }
}

// The work that `each_step` does, so it leaves out the zeros. It affects only speed.
pub fn Links.step_count(self, from: Point) -> Size { @filled[from].size }

// A zero is never hidden, so no step goes along one.
pub fn Links.each_step(self, from: Point, visit: fn(Point, Change)) {
  if @is_row(from) {
    first = @first_ends[from].1
    for column in @filled[from] { visit(first + column, @change(from, column, true)) }
  } else {
    column = @column_at(from)
    for row in @filled[from] {
      (low, high) = @ends(row, column)
      visit(if from == low { high } else { low }, @change(row, column, from == low))
    }
  }
}

// Returns none if no cell links the two.
pub fn Links.step(self, from: Point, to: Point) -> Change? {
  (low, high) = (min(from, to), max(from, to))
  row = if @is_row(low) { low } else { try @rows_at(low).last() }
  column = high - @first_ends[row].1
  if not (0 <= column < @width) or @ends(row, column).0 != low { return none }
  @change(row, column, from < to)
}

pub fn Links.changes_along(self, route: [Point]) -> List<Change> {
  List.filled_by(route.size - 1, at => {
    @step(route[at], route[at + 1]) else panic("a route follows links")
  })
}

// A step up to a higher point adds 1, and a step down takes 1. A total is on the other side of its
// sum, so there it's the reverse, and for the grand total it's reversed twice.
fn Links.change(self, row: Size, column: Size, is_upward: Bool) -> Change {
  is_reversed = (row == @height - 1) != (column == @width - 1)
  Change { row, column, amount: if is_upward != is_reversed { 1 } else { -1 } }
}
