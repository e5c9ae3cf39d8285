// Finds loops of hidden cells, round which 1 can be added and taken by turns. links.stet says why
// that keeps every total right. The audit checks each loop, so a slip here can only refuse a table.
import ./counts { Counts }
import ./floors { Floors }
import ./links { Change, Links, Point }
import ./published { Published }

type Table { counts: read Counts, public: read Published, floors: read Floors, links: Links }

fn Table.allows(self, change: Change) -> Bool {
  Change { row, column, amount } = change
  @public.cells[row][column] is none
    and @counts.cells[row][column] + amount >= @floors.at(row, column)
}

fn Table.can_step(self, from: Point, to: Point) -> Bool {
  @links.step(from, to) is some(change) and @allows(change)
}

// The last search that reached a point, and where it came from. Numbering the searches saves
// clearing these for each one.
data Visit { search: Int = 0, previous: Point = 0 }

// A column may be far longer than a row, and one of its first few cells usually leads to a loop. So
// a long one goes back in the queue after this many.
const steps_per_turn = 16

// `done` is how many of the point's neighbors have been tried.
data Turn { point: Point, done: Size = 0 }

// A search from one end of a link, which tries near points first.
type Side {
  neighbors: List<List<Point>>,
  visits: List<Visit>,
  table_width: Size,
  search: Int = 0,
  start: Point = 0,
  queue: Deque<Turn> = Deque(),
  steps_tried: Int = 0,
}

fn Side.new(points: Size, table_width: Size) -> Side {
  Side {
    neighbors: List.filled(points, List<Point>()),
    visits: List.filled(points, Visit {}),
    table_width,
  }
}

fn Side.has_reached(self, point: Point) -> Bool { @visits[point].search == @search }

fn Side.restart(edit self, start: Point) {
  @search += 1
  (@start, @steps_tried) = (start, 0)
  @visits[start] = Visit { search: @search, previous: start }
  @queue.clear()
  @queue.push_back(Turn { point: start })
}

// The steps that it will have tried once it has advanced again, or none if it can't.
fn Side.next_effort(self) -> Int? { @steps_tried + @steps_in(try @queue.first()) }

fn Side.steps_in(self, turn: Turn) -> Size {
  count = @neighbors[turn.point].size
  if count <= @table_width { count } else { min(count - turn.done, steps_per_turn) }
}

// Goes on from the next point in the queue. Returns any new point that has a way on to the far end.
fn Side.advance(edit self, far_end: Point, has_way_on: fn(Point) -> Bool) -> Point? {
  turn = try @queue.pop_front()
  (from, end) = (turn.point, turn.done + @steps_in(turn))
  @steps_tried += end - turn.done
  for to in @neighbors[from][turn.done..end] {
    if @has_reached(to) or to == far_end { continue }
    @visits[to] = Visit { search: @search, previous: from }
    if has_way_on(to) { return to }
    @queue.push_back(Turn { point: to })
  }

  if end < @neighbors[from].size { @queue.push_back(Turn { point: from, done: end }) }
  none
}

// `from` has been reached, or else is next to the start.
fn Side.way_back(self, from: Point) -> List<Point> {
  var points = List<Point>(), at = from
  while at != @start {
    at = if @has_reached(at) { @visits[at].previous } else { @start }
    points.push(at)
  }

  points
}

// `ahead` follows the steps that are allowed, and `behind` follows them backward.
pub type Finder { table: Table, ahead: Side, behind: Side }

pub fn Finder.new(counts: Counts, public: Published, floors: Floors) -> Finder {
  grid = Table { counts, public, floors, links: Links.new(counts) }
  points = grid.links.point_count()
  var ahead = Side.new(points, counts.width), behind = Side.new(points, counts.width)
  for row, cells in public.cells {
    for column, cell in cells {
      if cell is not none { continue }
      (low, high) = grid.links.ends(row, column)
      for (from, to) in [(low, high), (high, low)] {
        if not grid.can_step(from, to) { continue }
        ahead.neighbors[from].push(to)
        behind.neighbors[to].push(from)
      }
    }
  }

  Finder { table: grid, ahead, behind }
}

// Returns nothing if this cell is on no loop.
pub fn Finder.loop_through(edit self, row: Size, column: Size) -> List<Change> {
  (low, high) = @table.links.ends(row, column)
  points = @loop_after(low, high) else @loop_after(high, low) else return []
  @table.links.changes_along(points)
}

// Looks for another way back, after a step from `goal` to `start`. It searches from both ends,
// since a loop through subtotals is so long that a search from one would cover most of the table.
fn Finder.loop_after(edit self, goal: Point, start: Point) -> List<Point>? {
  if not @table.can_step(goal, start) { return none }

  grid = @table
  edit ahead = @ahead
  edit behind = @behind
  ahead.restart(start)
  behind.restart(goal)
  while ahead.queue.size > 0 {
    // Most loops are short, and `ahead` finds them by itself, so `behind` only ever catches up.
    meeting = if ahead.steps_tried <= (try behind.next_effort()) {
      ahead.advance(goal, point => behind.has_reached(point) or grid.can_step(point, goal))
    } else {
      behind.advance(start, point => ahead.has_reached(point) or grid.can_step(start, point))
    }

    if meeting is some(point) {
      return [goal] + ahead.way_back(point).reversed() + [point] + behind.way_back(point)
    }
  }

  none
}
