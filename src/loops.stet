// Finds loops of hidden cells, round which 1 can be added and taken by turns. cover.stet says why
// that keeps every total right. The audit checks each loop, so a slip here can only refuse a table.
import ./counts { Counts }
import ./floors { Floors }
import ./published { Published }

pub type Amount = Int where -1 <= it <= 1

pub data Change { row: Size, column: Size, amount: Amount }

// Rows are numbered first, and then columns.
type Point = Size

type Table { counts: read Counts, public: read Published, floors: read Floors }

// What a step from a row to a column, or from a column to a row, does to the cell between them. The
// first adds 1 and the second takes 1, and that's reversed for each of the two that's the totals.
fn Table.change(self, from: Point, to: Point) -> Change {
  (row, column) = (min(from, to), max(from, to) - @counts.height)
  is_reversed = (row == @counts.height - 1) != (column == @counts.width - 1)
  Change { row, column, amount: if (from < to) != is_reversed { 1 } else { -1 } }
}

fn Table.can_step(self, from: Point, to: Point) -> Bool {
  if (from < @counts.height) == (to < @counts.height) { return false }
  Change { row, column, amount } = @change(from, to)
  @public.cells[row][column] is none
    and @counts.cells[row][column] + amount >= @floors.at(row, column)
}

pub type Finder { table: Table, steps_from: List<List<Point>> }

pub fn Finder.new(counts: Counts, public: Published, floors: Floors) -> Finder {
  grid = Table { counts, public, floors }
  var steps_from = List.filled(counts.height + counts.width, List<Point>())
  for row in 0..counts.height {
    for column in counts.height..steps_from.size {
      if grid.can_step(row, column) { steps_from[row].push(column) }
      if grid.can_step(column, row) { steps_from[column].push(row) }
    }
  }

  Finder { table: grid, steps_from }
}

// Returns nothing if this cell is on no loop.
pub fn Finder.loop_through(self, row: Size, column: Size) -> List<Change> {
  point = @table.counts.height + column
  @loop_after(row, point) else @loop_after(point, row) else []
}

// A breadth-first search for another way back, after a step from `goal` to `start`.
fn Finder.loop_after(self, goal: Point, start: Point) -> List<Change>? {
  if not @table.can_step(goal, start) { return none }

  var previous = List.filled(@steps_from.size, -1), queue = Deque<Point>()
  previous[start] = goal
  queue.push_back(start)
  while queue.pop_front() is some(from) {
    for to in @steps_from[from] {
      if to == goal or previous[to] >= 0 { continue }
      previous[to] = from
      if @table.can_step(to, goal) {
        var changes: List<Change> = [@table.change(to, goal)], at = to
        while at != goal {
          changes.push(@table.change(previous[at], at))
          at = previous[at]
        }

        return changes
      }

      queue.push_back(to)
    }
  }

  none
}
