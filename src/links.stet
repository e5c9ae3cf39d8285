// A table seen as points, with each cell as a link between two of them.
//
// Each row and each column is a point. Going round a loop of links, you can add 1 and take 1 by
// turns and every total still adds up. So a cell on a loop of hidden cells has a second possible
// value.
import ./counts { Counts }

// Rows are numbered first, and then columns.
pub type Point = Size

pub type Amount = Int where -1 <= it <= 1

// What a step along a link does to its cell.
pub data Change { row: Size, column: Size, amount: Amount }

pub type Links { height: Size, width: Size }

pub fn Links.new(counts: Counts) -> Links { Links { height: counts.height, width: counts.width } }

pub fn Links.point_count(self) -> Size { @height + @width }

// The two points that a cell links, the lower first.
pub fn Links.ends(self, row: Size, column: Size) -> (Point, Point) { (row, @height + column) }

pub fn Links.count_at(self, point: Point) -> Size {
  if point < @height { @width } else { @height }
}

pub fn Links.each_step(self, from: Point, visit: fn(Point, Change)) {
  if from < @height {
    for column in 0..@width { visit(@height + column, @change(from, column, true)) }
  } else {
    for row in 0..@height { visit(row, @change(row, from - @height, false)) }
  }
}

// Returns none if no cell links the two.
pub fn Links.step(self, from: Point, to: Point) -> Change? {
  if (from < @height) == (to < @height) { return none }
  @change(min(from, to), max(from, to) - @height, from < to)
}

pub fn Links.changes_along(self, route: [Point]) -> List<Change> {
  List.filled_by(route.size - 1, at => {
    @step(route[at], route[at + 1]) else panic("a route follows links")
  })
}

// A step up to a higher point adds 1, and a step down takes 1. A total is on the other side of its
// sum, so there it's the reverse, and for the grand total it's reversed twice.
fn Links.change(self, row: Size, column: Size, is_upward: Bool) -> Change {
  is_reversed = (row == @height - 1) != (column == @width - 1)
  Change { row, column, amount: if is_upward != is_reversed { 1 } else { -1 } }
}
