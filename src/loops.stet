// Finds loops of hidden cells, round which 1 can be added and taken by turns. links.stet says why
// that keeps every total right. The audit checks each loop, so a slip here can only refuse a table.
import ./counts { Counts }
import ./floors { Floors }
import ./links { Change, Links, Point }
import ./published { Published }

type Table { counts: read Counts, public: read Published, floors: read Floors, links: Links }

fn Table.allows(self, change: Change) -> Bool {
  Change { row, column, amount } = change
  @public.cells[row][column] is none
    and @counts.cells[row][column] + amount >= @floors.at(row, column)
}

fn Table.can_step(self, from: Point, to: Point) -> Bool {
  @links.step(from, to) is some(change) and @allows(change)
}

// The last search that reached a point, and where it came from. Numbering the searches saves
// clearing these for each one.
data Visit { search: Int = 0, previous: Point = 0 }

pub type Finder {
  table: Table,
  steps_from: List<List<Point>>,
  visits: List<Visit>,
  searches: Int = 0,
}

pub fn Finder.new(counts: Counts, public: Published, floors: Floors) -> Finder {
  grid = Table { counts, public, floors, links: Links.new(counts) }
  var steps_from = List.filled(grid.links.point_count(), List<Point>())
  for from, edit steps in steps_from {
    grid.links.each_step(from, (to, change) => {
      if grid.allows(change) { steps.push(to) }
    })
  }

  Finder { table: grid, visits: List.filled(steps_from.size, Visit {}), steps_from }
}

// Returns nothing if this cell is on no loop.
pub fn Finder.loop_through(edit self, row: Size, column: Size) -> List<Change> {
  (low, high) = @table.links.ends(row, column)
  points = @loop_after(low, high) else @loop_after(high, low) else return []
  @table.links.changes_along(points)
}

// A breadth-first search for another way back, after a step from `goal` to `start`.
fn Finder.loop_after(edit self, goal: Point, start: Point) -> List<Point>? {
  if not @table.can_step(goal, start) { return none }

  @searches += 1
  @visits[start] = Visit { search: @searches, previous: goal }
  var queue = Deque<Point>()
  queue.push_back(start)
  while queue.pop_front() is some(from) {
    for to in @steps_from[from] {
      if to == goal or @visits[to].search == @searches { continue }
      @visits[to] = Visit { search: @searches, previous: from }
      if @table.can_step(to, goal) {
        var points: List<Point> = [goal, to], at = to
        while at != goal {
          at = @visits[at].previous
          points.push(at)
        }

        return points.reversed()
      }

      queue.push_back(to)
    }
  }

  none
}
