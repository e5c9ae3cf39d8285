// Chooses which cells to hide along with the sensitive ones, so that none can be worked out.
//
// Each sensitive count in turn is put on the cheapest loop of links, where cells that are already
// hidden are free. A reader knows that no count is below its floor, so a loop mustn't take 1 from a
// count that's at its floor.
//
// Two different tables of the same records can undo each other, so this has to go on choosing just
// the same cells. They depend on the costs in preference.stet, on the order of the counts, on the
// end that each search starts from, and on how ties are broken. Only `Reached` and the narrowing by
// `look_back` are there for speed alone.
import graph { UnionFind }
import ./counts { Counts }
import ./floors { Floors }
import ./links { Change, Links, Point }
import ./preference { Cost, Preference }
import ./published { Threshold, is_sensitive }

const no_route: Cost = i128.max_value()

// Most searches are over by then.
const steps_before_looking_back = 256

data Route { cost: Cost, points: List<Point> }

// One search for a route from `start` to `goal`. No route that costs more than `most` is wanted.
data RouteHunt {
  start: Point,
  goal: Point,
  is_forward: Bool,
  most: Cost,
  is_narrowed: Bool = false,
}

type Cover {
  counts: read Counts,
  floors: read Floors,
  links: read Links,
  preference: Preference,
  hidden: List<List<Bool>>,
  // Within one of these sets, the loops found so far lead from any point to any other.
  looped: UnionFind = UnionFind.new(),
  is_on_a_loop: List<Bool>,
  reached: Reached,
  // Once a search is narrowed, this has the cost from each point that matters to the goal.
  behind: Reached,
}

// The cheapest way that a search has found to each point. Searches share it, since with subtotals
// there are very many points, and each search reaches few of them.
type Reached { costs: List<Cost>, previous: List<Point>, points: List<Point> = [] }

fn Reached.new(points: Size) -> Reached {
  Reached { costs: List.filled(points, no_route), previous: List.filled(points, Point(0)) }
}

fn Reached.add(edit self, point: Point, previous: Point, cost: Cost) {
  if @costs[point] == no_route { @points.push(point) }
  @costs[point] = cost
  @previous[point] = previous
}

// The start is its own previous point.
fn Reached.restart(edit self, start: Point) {
  for point in @points { @costs[point] = no_route }
  @points.clear()
  @add(start, start, 0)
}

fn Reached.route_to(self, end: Point) -> Route {
  var points: List<Point> = [end], at = end
  while @previous[at] != at {
    at = @previous[at]
    points.push(at)
  }

  Route { cost: @costs[end], points }
}

// Returns whether to hide each cell.
pub fn propose(counts: Counts, floors: Floors, threshold: Threshold) -> List<List<Bool>> {
  sensitive = List.filled_by(counts.height, row => List.filled_by(counts.width, column => {
    is_sensitive(counts.cells[row][column], floors.at(row, column), threshold)
  }))

  if Preference.new(counts).is_total_row_last_resort() {
    sparing_total_row(counts, floors, sensitive)
  } else {
    with_cover(counts, floors, sensitive, sensitive[counts.height - 1])
  }
}

// Costs choose the cover of one count at a time. This keeps cover out of the Total row across all
// of them, so that none is left there that could be spared.
fn sparing_total_row(counts: Counts, floors: Floors, sensitive: [List<Bool>]) -> List<List<Bool>> {
  total_row = counts.height - 1
  unavoidable = List.filled_by(counts.width, column => {
    sensitive[total_row][column] or can_only_rise(counts, floors, column)
  })

  // Cover that one count took from the Total row may not be needed once another has taken its own.
  var hidden = with_cover(counts, floors, sensitive, unavoidable)
  for column in 0..counts.width {
    if unavoidable[column] or not hidden[total_row][column] { continue }
    var fewer = copy hidden[total_row]
    fewer[column] = false
    if fewer == unavoidable { continue }
    attempt = with_cover(counts, floors, sensitive, fewer)
    if attempt[total_row] == fewer { hidden = attempt }
  }

  hidden
}

// Whether each count in a column is as low as a reader knows it can be, as its total would show.
fn can_only_rise(counts: Counts, floors: Floors, column: Size) -> Bool {
  (total_row, total_column) = (counts.height - 1, counts.width - 1)
  counts.cells[total_row][column] > 0 and every row in 0..total_row {
    count = counts.cells[row][column]
    counts.sums.is_subtotal(row)
      or count <= 1
      or (count == counts.cells[row][total_column] and count == floors.at(row, total_column))
  }
}

// `hidden_in_total_row` says which cells of the Total row are hidden from the start.
fn with_cover(
  counts: Counts,
  floors: Floors,
  sensitive: [List<Bool>],
  hidden_in_total_row: [Bool],
) -> List<List<Bool>> {
  network = Links.new(counts)
  var cover = Cover {
    counts,
    floors,
    links: network,
    preference: Preference.new(counts),
    hidden: sensitive[..counts.height - 1] + [copy hidden_in_total_row],
    is_on_a_loop: List.filled(network.point_count(), false),
    reached: Reached.new(network.point_count()),
    behind: Reached.new(network.point_count()),
  }

  for row in covering_order(counts) {
    for column, needs_cover in sensitive[row] {
      if needs_cover { cover.put_on_loop(row, column) }
    }
  }

  take cover.hidden
}

// Changing this order changes exports, since each count uses the cover of those before it for free.
//
// It was chosen because a search may wander through the whole table if neither of its ends is
// looped with the rest. That happens for each group when going down the rows, and for each column
// when going up.
fn covering_order(counts: Counts) -> List<Size> {
  downward = List.filled_by(counts.height, row => Size(row))
  if counts.sums.subtotal_count() > counts.width { downward.reversed() } else { downward }
}

fn Cover.put_on_loop(edit self, row: Size, column: Size) {
  (low, high) = @links.ends(row, column)
  if @looped.find(low) == @looped.find(high) { return }

  (start, goal) = if @starts_search(low, high) { (low, high) } else { (high, low) }

  // The loop can run either way round, and forward wins a tie.
  forward = @cheapest_route(start, goal, true, no_route)
  backward = @cheapest_route(start, goal, false, forward?.cost else no_route)
  route = backward else forward else panic("a cell makes a loop with its totals")
  for change in @links.changes_along(route.points) { @hidden[change.row][change.column] = true }

  for point in route.points {
    _ = @looped.union(point, goal)
    @is_on_a_loop[point] = true
  }
}

// Changing this choice changes exports, since a search from the other end may find another route.
//
// It was chosen because a search is far quicker from the end that's on no loop yet, or else the one
// with fewer cells.
fn Cover.starts_search(self, point: Point, other: Point) -> Bool {
  if @is_on_a_loop[point] != @is_on_a_loop[other] { return @is_on_a_loop[other] }
  @links.cell_count(point) <= @links.cell_count(other)
}

// What it costs to have this step in a loop, or none if it can't be in one that runs this way.
fn Cover.step_cost(self, change: Change, is_forward: Bool) -> Cost? {
  Change { row, column, amount } = change
  count = @counts.cells[row][column]
  adds_one = (amount > 0) == is_forward
  if not adds_one and count == @floors.at(row, column) { return none }
  if @hidden[row][column] { 0 } else { @preference.cost(row, column, count) }
}

// Dijkstra's search for the rest of a loop through the link from `goal` to `start`, for less than
// `to_beat`. It can stop at any point that's already looped with the goal. Among points that cost
// the same, one of those comes first, and then the lowest.
//
// Hidden cells are free, so it could wander through all of them before it paid for one beside the
// goal. So each time its work doubles, it looks back from the goal for the points that still
// matter.
fn Cover.cheapest_route(
  edit self,
  start: Point,
  goal: Point,
  is_forward: Bool,
  to_beat: Cost,
) -> Route? {
  network = @links
  _ = try @step_cost(try network.step(goal, start), is_forward)

  goal_set = @looped.find(goal)
  var hunt = RouteHunt { start, goal, is_forward, most: to_beat - 1 }
  var queue = Heap<(Cost, Bool, Point)>(), steps = 0, next_look = steps_before_looking_back
  @reached.restart(start)
  queue.push((0, true, start), (a, b) => a < b)
  while queue.pop((a, b) => a < b) is some((cost, is_short_of_goal, from)) {
    if not is_short_of_goal { return @reached.route_to(from) }
    if cost > @reached.costs[from] { continue }

    steps += network.step_count(from)
    if steps >= next_look and not hunt.is_narrowed {
      @look_back(edit hunt, cost, steps / 2)
      next_look = 2 * steps
    }

    if not @may_matter(hunt, from, cost) { continue }
    network.each_step(from, (to, change) => {
      if from == start and to == goal { return }
      total = cost + (@step_cost(change, is_forward) else return)
      if not @may_matter(hunt, to, total) or total >= @reached.costs[to] { return }
      @reached.add(to, from, total)
      is_at_goal = @looped.find(to) == goal_set
      if is_at_goal { hunt.most = total }
      queue.push((total, not is_at_goal, to), (a, b) => a < b)
    })
  }

  none
}

// Whether a point that's reached at this cost could be on a cheapest route. All such points are
// kept, and come up in the same order without the others, so narrowing never changes the route.
fn Cover.may_matter(self, hunt: RouteHunt, point: Point, cost: Cost) -> Bool {
  to_go = if hunt.is_narrowed { @behind.costs[point] } else { 0 }
  to_go <= hunt.most - cost
}

// Searches back from the goal, and narrows the search if that's over within `max_steps`. It needn't
// go past a point that has been reached for `spent` or less, since the way there is settled.
fn Cover.look_back(edit self, edit hunt: RouteHunt, spent: Cost, max_steps: Int) {
  network = @links
  var queue = Heap<(Cost, Point)>(), steps = 0
  @behind.restart(hunt.goal)
  queue.push((0, hunt.goal), (a, b) => a < b)
  while queue.pop((a, b) => a < b) is some((cost, to)) and cost <= hunt.most - spent {
    if cost > @behind.costs[to] { continue }
    steps += network.step_count(to)
    if steps > max_steps { return }

    network.each_step(to, (from, change) => {
      if from == hunt.start and to == hunt.goal { return }
      to_go = cost + (@step_cost(change, not hunt.is_forward) else return)
      if to_go > hunt.most - spent or to_go >= @behind.costs[from] { return }
      @behind.add(from, to, to_go)
      so_far = @reached.costs[from]
      if so_far < hunt.most - to_go { hunt.most = so_far + to_go }
      if so_far > spent { queue.push((to_go, from), (a, b) => a < b) }
    })
  }

  hunt.is_narrowed = true
}
