// Chooses which cells to hide along with the sensitive ones, so that none can be worked out.
//
// Think of each row and each column as a point, and of each cell as a link between its two. Going
// round a loop of links, you can add 1 and take 1 by turns and every total still adds up. So a cell
// on a loop of hidden cells has a second possible value. A reader knows that no count is below its
// floor, so a loop mustn't take 1 from a count that's at its floor.
//
// Each sensitive count in turn gets the cheapest loop, where cells that are already hidden are
// free.
import graph { UnionFind }
import ./counts { Counts }
import ./floors { Floors }
import ./published { Threshold, is_sensitive }

// Rows are numbered first, and then columns.
type Point = Size

data Route { cost: Int, points: List<Point> }

type Cover {
  counts: read Counts,
  floors: read Floors,
  hidden: List<List<Bool>>,
  // Within one of these sets, the loops found so far lead from any point to any other.
  looped: UnionFind = UnionFind.new(),
  is_on_a_loop: List<Bool>,
}

// Returns whether to hide each cell.
pub fn propose(counts: Counts, floors: Floors, threshold: Threshold) -> List<List<Bool>> {
  sensitive = List.filled_by(counts.height, row => List.filled_by(counts.width, column => {
    is_sensitive(counts.cells[row][column], floors.at(row, column), threshold)
  }))

  var cover = Cover {
    counts,
    floors,
    hidden: sensitive,
    is_on_a_loop: List.filled(counts.height + counts.width, false),
  }

  for row, cells in sensitive {
    for column, needs_cover in cells {
      if needs_cover { cover.put_on_loop(row, counts.height + column) }
    }
  }

  take cover.hidden
}

fn Cover.put_on_loop(edit self, row: Point, column: Point) {
  if @looped.find(row) == @looped.find(column) { return }

  (start, goal) = if @starts_at_row(row, column) { (row, column) } else { (column, row) }
  routes = [true, false].filter_map(is_forward => @cheapest_route(start, goal, is_forward))
  route = routes.min_by(each => each.cost) else panic("a cell makes a loop with its totals")
  for step in 1..route.points.size {
    (at_row, at_column) = @cell_between(route.points[step - 1], route.points[step])
    @hidden[at_row][at_column] = true
  }

  for point in route.points {
    _ = @looped.union(point, goal)
    @is_on_a_loop[point] = true
  }
}

// A search is far quicker from the end that's on no loop yet, or else the one with fewer links.
fn Cover.starts_at_row(self, row: Point, column: Point) -> Bool {
  if @is_on_a_loop[row] != @is_on_a_loop[column] { return @is_on_a_loop[column] }
  @counts.width <= @counts.height
}

fn Cover.cell_between(self, from: Point, to: Point) -> (Int, Int) {
  (min(from, to), max(from, to) - @counts.height)
}

// What it costs to have this link in a loop, or none if it can't be in one that runs this way.
fn Cover.link_cost(self, from: Point, to: Point, is_forward: Bool) -> Int? {
  (row, column) = @cell_between(from, to)
  count = @counts.cells[row][column]
  (is_last_row, is_last_column) = (row == @counts.height - 1, column == @counts.width - 1)

  // A step from a row to a column adds 1. A total is on the other side of its sum, so there it's
  // the reverse, and for the grand total it's reversed twice.
  is_row_to_column = (from < to) == is_forward
  adds_one = is_row_to_column == (is_last_row == is_last_column)
  if count == 0 or (not adds_one and count == @floors.at(row, column)) { return none }
  if @hidden[row][column] { return 0 }

  // A total costs more than any route through ordinary cells.
  if is_last_row or is_last_column { count + @counts.grand_total() } else { count }
}

// Dijkstra's search for the rest of a loop through the link from `goal` to `start`. It can stop at
// any point that's already looped with the goal.
fn Cover.cheapest_route(edit self, start: Point, goal: Point, is_forward: Bool) -> Route? {
  _ = try @link_cost(goal, start, is_forward)

  (rows, points) = (@counts.height, @counts.height + @counts.width)
  goal_set = @looped.find(goal)
  var costs = List.filled(points, Int.max_value()), previous = List.filled(points, start)
  var queue = Heap<(Int, Bool, Point)>()
  costs[start] = 0
  queue.push((0, true, start), (a, b) => a < b)
  while queue.pop((a, b) => a < b) is some((cost, is_short_of_goal, from)) {
    if not is_short_of_goal { return Route { cost, points: trace_back(previous, from) } }
    if cost > costs[from] { continue }

    (first, end) = if from < rows { (rows, points) } else { (0, rows) }
    for to in first..end {
      if from == start and to == goal { continue }
      total = cost + (@link_cost(from, to, is_forward) else continue)
      if total >= costs[to] { continue }
      costs[to] = total
      previous[to] = from
      queue.push((total, @looped.find(to) != goal_set, to), (a, b) => a < b)
    }
  }

  none
}

// The start is its own previous point.
fn trace_back(previous: [Point], end: Point) -> List<Point> {
  var points: List<Point> = [end], at = end
  while previous[at] != at {
    at = previous[at]
    points.push(at)
  }

  points
}
