// Chooses which cells to hide along with the sensitive ones, so that none can be worked out.
//
// Each sensitive count in turn is put on the cheapest loop of links, where cells that are already
// hidden are free. A reader knows that no count is below its floor, so a loop mustn't take 1 from a
// count that's at its floor.
import graph { UnionFind }
import ./counts { Counts }
import ./floors { Floors }
import ./links { Change, Links, Point }
import ./published { Threshold, is_sensitive }

type Cost = i128

// In a table with subtotals, each of these is more than any route costs without such a cell.
const subtotal_cost: Cost = 1 << 80
const total_row_cost: Cost = 1 << 120

data Route { cost: Cost, points: List<Point> }

type Cover {
  counts: read Counts,
  floors: read Floors,
  links: read Links,
  has_subtotals: Bool,
  hidden: List<List<Bool>>,
  // Within one of these sets, the loops found so far lead from any point to any other.
  looped: UnionFind = UnionFind.new(),
  is_on_a_loop: List<Bool>,
}

// Returns whether to hide each cell.
pub fn propose(counts: Counts, floors: Floors, threshold: Threshold) -> List<List<Bool>> {
  sensitive = List.filled_by(counts.height, row => List.filled_by(counts.width, column => {
    is_sensitive(counts.cells[row][column], floors.at(row, column), threshold)
  }))

  network = Links.new(counts)
  var cover = Cover {
    counts,
    floors,
    links: network,
    has_subtotals: counts.sums.subtotal_flags.has(true),
    hidden: sensitive,
    is_on_a_loop: List.filled(network.point_count(), false),
  }

  for row, cells in sensitive {
    for column, needs_cover in cells {
      if needs_cover { cover.put_on_loop(row, column) }
    }
  }

  take cover.hidden
}

fn Cover.put_on_loop(edit self, row: Size, column: Size) {
  (low, high) = @links.ends(row, column)
  if @looped.find(low) == @looped.find(high) { return }

  (start, goal) = if @is_better_start(low, high) { (low, high) } else { (high, low) }
  routes = [true, false].filter_map(is_forward => @cheapest_route(start, goal, is_forward))
  route = routes.min_by(each => each.cost) else panic("a cell makes a loop with its totals")
  for change in @links.changes_along(route.points) { @hidden[change.row][change.column] = true }

  for point in route.points {
    _ = @looped.union(point, goal)
    @is_on_a_loop[point] = true
  }
}

// A search is far quicker from the end that's on no loop yet, or else the one with fewer links.
fn Cover.is_better_start(self, point: Point, other: Point) -> Bool {
  if @is_on_a_loop[point] != @is_on_a_loop[other] { return @is_on_a_loop[other] }
  @links.count_at(point) <= @links.count_at(other)
}

// What it costs to have this step in a loop, or none if it can't be in one that runs this way.
fn Cover.step_cost(self, change: Change, is_forward: Bool) -> Cost? {
  Change { row, column, amount } = change
  count = @counts.cells[row][column]
  adds_one = (amount > 0) == is_forward
  if count == 0 or (not adds_one and count == @floors.at(row, column)) { return none }
  if @hidden[row][column] { return 0 }

  if @has_subtotals {
    if row == @counts.height - 1 { return total_row_cost + count }
    if @counts.sums.is_subtotal(row) { return subtotal_cost + count }
  }

  // A total costs more than any route through ordinary cells.
  is_total = row == @counts.height - 1 or column == @counts.width - 1
  if is_total { count + @counts.grand_total() } else { count }
}

// Dijkstra's search for the rest of a loop through the link from `goal` to `start`. It can stop at
// any point that's already looped with the goal.
fn Cover.cheapest_route(edit self, start: Point, goal: Point, is_forward: Bool) -> Route? {
  _ = try @step_cost(try @links.step(goal, start), is_forward)

  network = @links
  points = network.point_count()
  goal_set = @looped.find(goal)
  var costs = List.filled(points, i128.max_value()), previous = List.filled(points, start)
  var queue = Heap<(Cost, Bool, Point)>()
  costs[start] = 0
  queue.push((0, true, start), (a, b) => a < b)
  while queue.pop((a, b) => a < b) is some((cost, is_short_of_goal, from)) {
    if not is_short_of_goal { return Route { cost, points: trace_back(previous, from) } }
    if cost > costs[from] { continue }

    network.each_step(from, (to, change) => {
      if from == start and to == goal { return }
      total = cost + (@step_cost(change, is_forward) else return)
      if total >= costs[to] { return }
      costs[to] = total
      previous[to] = from
      queue.push((total, @looped.find(to) != goal_set, to), (a, b) => a < b)
    })
  }

  none
}

// The start is its own previous point.
fn trace_back(previous: [Point], end: Point) -> List<Point> {
  var points: List<Point> = [end], at = end
  while previous[at] != at {
    at = previous[at]
    points.push(at)
  }

  points
}
