import random
import ./audit
import ./draft { Draft, Plan }
import ./floors { Floor }
import ./helpers {
  ShortSide, drawn_districts, drawn_table, given_away, sketch, unaided, ungrouped, with_subtotals,
  with_totals,
}
import ./published { Published }
import ./tally { Tally }

fn publish(rows: [List<Int>], threshold: Threshold = 5) -> List<List<Int?>> {
  covered(with_totals(rows), threshold)
}

fn covered(counts: Counts, threshold: Threshold = 5) -> List<List<Int?>> {
  Published.new(
    counts,
    ungrouped(counts),
    threshold,
    propose(counts, ungrouped(counts), threshold),
  ).cells
}

test "the cheapest rectangle is hidden, and zeros and totals are spared" {
  expect sketch(publish([[4, 0, 6, 30], [7, 20, 8, 40], [50, 5, 60, 5]]))
    == "x 0 x 30 40 / x 20 x 40 75 / 50 5 60 5 120 / 61 25 74 75 235"
}

test "small counts that cover each other need nothing more" {
  expect sketch(publish([[2, 3, 9], [4, 2, 9]])) == "x x 9 14 / x x 9 15 / 6 5 18 29"
}

test "a large total is hidden if nothing else will do" {
  expect sketch(publish([[1, 0], [0, 50]])) == "x 0 x / 0 50 50 / x 50 x"
}

test "two hidden cells that add up to 2 aren't left that way" {
  rows: List<List<Int>> = [[1, 1, 9], [1, 1, 9], [9, 9, 9]]
  expect given_away(rows, unaided(with_totals(rows)).cells).size == 4
  expect given_away(rows, publish(rows)) == []
}

test "a cell that adding two rows and subtracting two columns would give away is covered" {
  rows: List<List<Int>> = [[2, 2, 3, 9], [2, 2, 9, 9], [9, 9, 2, 2], [9, 9, 2, 2]]
  expect given_away(rows, unaided(with_totals(rows)).cells) == [(0, 2)]
  expect given_away(rows, publish(rows)) == []
}

test "cover comes from under the same subtotal, however many records that hides" {
  expect sketch(covered(with_subtotals([[[3, 9], [900, 900]], [[6, 7]]])))
    == "x x 12 / x x 1800 / 903 909 1812 / 6 7 13 / 6 7 13 / 909 916 1825"
}

test "the totals of ordinary rows are hidden sooner than a subtotal" {
  expect sketch(covered(with_subtotals([[[3, 9], [50, 0]], [[6, 7]]])))
    == "x 9 x / x 0 x / 53 9 62 / 6 7 13 / 6 7 13 / 59 16 75"
}

test "any number of subtotals are hidden sooner than the Total row" {
  expect sketch(covered(with_subtotals([[[3, 0]], [[900, 900]]])))
    == "x 0 x / x 0 x / x 900 x / x 900 x / 903 900 1803"
}

test "the Total row gives cover if no subtotal can" {
  expect sketch(covered(with_subtotals([[[3, 9]], [[0, 50]]])))
    == "x x 12 / x x 12 / 0 50 50 / 0 50 50 / x x 62"
}

// The last column's total has to be hidden, or it would show that each of its cells is 1.
test "a column's total isn't hidden where one that has to be hidden will do" {
  rows: List<List<Int>> = [[3, 5, 1]] + List.filled(9, [0, 0, 1])
  expect sketch(covered(with_subtotals([rows])).last_items(1)) == "x 5 x 18"
}

// The second row has 21 categories, so one of its two columns' totals has to be hidden.
test "a column's total isn't hidden where one that a later count chooses will do" {
  counts = with_subtotals([[[3, 5, 0, 0], [0, 0, 10, 11], [0, 9, 0, 0]]])
  floors = Floors { ..ungrouped(counts), rows: [1, 21, 1, 23] }
  public = Published.new(counts, floors, 5, propose(counts, floors, 5))
  expect sketch(public.cells.last_items(1)) == "x 14 x 11 38"
  expect audit.passes(counts, public, floors)
}

type LongSide = Int where 1 <= it <= 12
type Limit = Int where 2 <= it <= 12

test "no hidden count can be worked out" (
  height: ShortSide,
  width: ShortSide,
  seed: u64,
  threshold: Limit,
) {
  rows = drawn_table(height, width, seed)
  expect given_away(rows, publish(rows, threshold)) == []
}

test "a proposal is complete, and hides no zero" (
  height: LongSide,
  width: LongSide,
  seed: u64,
  threshold: Limit,
) {
  rows = drawn_table(height, width, seed)
  counts = with_totals(rows)
  proposed = propose(counts, ungrouped(counts), threshold)
  expect publish(rows, threshold).map(row => row.map(cell => cell is none)) == proposed
  for row, cells in counts.cells {
    for column, count in cells { expect count > 0 or not proposed[row][column] }
  }
}

type AuditedSide = Int where 1 <= it <= 24

// Long loops need a table that's mostly zeros, and one-way links need many counts of 1, so each
// table has its own mix of counts.
fn drawn_mix(edit rng: random.Rng) -> List<Int> {
  [0, 0, 1, 2, 4, 9, 70].flat_map(count => List.filled(rng.below(6), count)) + [0, 1]
}

fn drawn_floor(total: Int, edit rng: random.Rng) -> Floor { max(total - rng.below(2), 1) }

test "tables with no subtotals pass the audit, even if many totals are at their floors" (
  height: AuditedSide,
  width: AuditedSide,
  seed: u64,
  threshold: Limit,
) {
  var rng = random.new(seed)
  mix = drawn_mix(edit rng)
  counts =
    with_totals(List.filled_by(height, _ => List.filled_by(width, _ => mix[rng.below(mix.size)])))
  grouped = Floors {
    rows: counts.cells[..height].map(row => drawn_floor(row[width], edit rng)),
    columns: counts.cells[height][..width].map(total => drawn_floor(total, edit rng)),
  }

  for floors in [ungrouped(counts), grouped] {
    public = Published.new(counts, floors, threshold, propose(counts, floors, threshold))
    expect audit.passes(counts, public, floors)
  }
}

fn drawn_draft(height: Size, width: Size, seed: u64, threshold: Threshold) -> Draft {
  var rng = random.new(seed), pairs = Map<(Text, Text), Size>()
  mix = drawn_mix(edit rng)
  pairs[("0", "0")] = 3
  for row in 0..height {
    for column in 0..width {
      count = mix[rng.below(mix.size)]
      if count > 0 { pairs[("{row}", "{column}")] = count }
    }
  }

  records = Tally.of(pairs)
  Draft.of(records, drawn_districts(records, threshold, edit rng))
}

test "tables with subtotals pass the audit, with no more hidden than was proposed" (
  height: AuditedSide,
  width: AuditedSide,
  seed: u64,
  threshold: Limit,
) {
  Draft { layouts, counts, public, .. } = drawn_draft(height, width, seed, threshold)
  floors = Floors.of(layouts.rows, layouts.columns)
  expect audit.passes(counts, public, floors)
  expect public.cells.map(row => row.map(cell => cell is none))
    == propose(counts, floors, threshold)
}

// Ordinary cells matter least, then the totals of ordinary rows, subtotals, and the Total row.
// Where no group has a subtotal, all totals matter alike.
fn importance(counts: Counts, row: Int, column: Int) -> Int {
  if row == counts.height - 1 {
    return if counts.sums.subtotal_count() > 0 { 3 } else { 1 }
  }

  if counts.sums.is_subtotal(row) { 2 } else if column == counts.width - 1 { 1 } else { 0 }
}

// Tries every table whose ordinary cells are within 1 of the true ones. For each that a reader
// could believe, returns the cells that differ.
fn possible_covers(counts: Counts, floors: Floors) -> List<List<(Int, Int)>> {
  cells = List
    .filled_by(counts.height * counts.width, at => (at / counts.width, at % counts.width))
    .filter(((row, column)) => counts.cells[row][column] > 0)
  ordinary = cells.filter(((row, column)) => importance(counts, row, column) == 0)
  var found = List<List<(Int, Int)>>()
  for attempt in 0..3.pow(ordinary.size) {
    var other = copy counts.cells
    for place, (own_row, column) in ordinary {
      var next: Int? = own_row
      while next is some(row) {
        for at in [column, counts.width - 1] { other[row][at] += attempt / 3.pow(place) % 3 - 1 }
        next = counts.sums.part_of.get(row)
      }
    }

    if cells.all(((row, column)) => other[row][column] >= floors.at(row, column)) {
      found.push(cells.filter(((row, column)) => other[row][column] != counts.cells[row][column]))
    }
  }

  found
}

test "with subtotals, every hidden count has a second value, and no cover matters more than it must" (
  seed: u64,
  threshold: Limit,
) {
  (height, width) = each((3, 2), (2, 3), (5, 1))
  Draft { layouts, counts, public, .. } = drawn_draft(height, width, seed, threshold)
  floors = Floors.of(layouts.rows, layouts.columns)
  covers = possible_covers(counts, floors)

  // A sensitive count is hidden in any case, so nothing is lost by using it as cover.
  losses = List.filled_by(counts.height, row => List.filled_by(counts.width, column => {
    count = counts.cells[row][column]
    if count < threshold or count == floors.at(row, column) {
      -1
    } else {
      importance(counts, row, column)
    }
  }))

  var needed = 0, lost = 0
  for row, cells in public.cells {
    for column, cell in cells {
      if cell is not none { continue }
      choices = covers.filter(cover => cover.has((row, column)))
      expect choices.any(cover => cover.all(((r, c)) => public.cells[r][c] is none))
      lost = max(lost, losses[row][column])
      if losses[row][column] >= 0 { continue }
      while not choices.any(cover => cover.all(((r, c)) => losses[r][c] <= needed)) { needed += 1 }
    }
  }

  expect lost == needed
}

test "no cover in the Total row could be spared, whatever else were hidden" (seed: u64) {
  (height, width) = each((3, 2), (2, 3))
  threshold: Threshold = each(2, 3)
  Draft { layouts, counts, public, .. } = drawn_draft(height, width, seed, threshold)
  if counts.sums.subtotal_count() == 0 { return }

  floors = Floors.of(layouts.rows, layouts.columns)
  last = counts.height - 1
  covers = possible_covers(counts, floors)
    .filter(cover => cover.all(((r, c)) => r < last or public.cells[r][c] is none))
  sensitive = Set.of(covers.flat_map(cover => cover))
    .keys()
    .filter(((r, c)) => is_sensitive(counts.cells[r][c], floors.at(r, c), threshold))
  for column, total in public.cells[last] {
    if total is not none or sensitive.has((last, column)) { continue }
    others = covers.filter(cover => not cover.has((last, column)))
    expect sensitive.any(cell => not others.any(cover => cover.has(cell)))
  }
}

// The choice of cover with no shortcuts. Two different tables of the same records can undo each
// other, so a faster search has to choose just the same cells, even among equally cheap routes.
type Plain {
  counts: read Counts,
  floors: read Floors,
  links: Links,
  neighbors: List<List<Point>>,
  hidden: List<List<Bool>>,
  // Points that are looped together have the same label.
  labels: List<Int>,
}

fn Plain.cost(self, from: Point, to: Point, direction: Int) -> Cost? {
  Change { row, column, amount } = try @links.step(from, to)
  count = @counts.cells[row][column]
  if count == 0 or count + amount * direction < @floors.at(row, column) { return none }
  if @hidden[row][column] { return 0 }
  penalties: [Cost; 4] = [0, @counts.grand_total(), 1 << 80, 1 << 120]
  count + penalties[importance(@counts, row, column)]
}

fn Plain.route(self, start: Point, goal: Point, direction: Int) -> Route? {
  _ = try @cost(goal, start, direction)
  var best = Map<Point, Route>(), queue = Heap<(Cost, Bool, Point)>()
  best[start] = Route { cost: 0, points: [start] }
  queue.push((0, true, start), (a, b) => a < b)
  while queue.pop((a, b) => a < b) is some((_, _, from)) {
    route = copy best[from]
    if @labels[from] == @labels[goal] { return route }
    for to in @neighbors[from] {
      cost = route.cost + (@cost(from, to, direction) else continue)
      if (from, to) == (start, goal) or (best.has(to) and best[to].cost <= cost) { continue }
      best[to] = Route { cost, points: route.points + [to] }
      queue.push((cost, @labels[to] != @labels[goal], to), (a, b) => a < b)
    }
  }

  none
}

fn Plain.cover(edit self, row: Size, column: Size) {
  (low, high) = @links.ends(row, column)
  if @labels[low] == @labels[high] { return }
  ends = [low, high].sorted_by(end => {
    (@labels.count(label => label == @labels[end]) > 1, @neighbors[end].size)
  })

  routes = [1, -1].filter_map(direction => @route(ends[0], ends[1], direction))
  points = routes.min_by(route => route.cost)?.points else panic("there's no loop")
  for change in @links.changes_along(points) { @hidden[change.row][change.column] = true }
  joined = points.map(point => @labels[point])
  @labels = @labels.map(label => if joined.has(label) { joined[0] } else { label })
}

fn plain_cover(counts: Counts, floors: Floors, sensitive: List<List<Bool>>) -> List<List<Bool>> {
  network = Links.new(counts)
  var neighbors = List.filled(network.point_count(), List<Point>())
  var cells = List<(Size, Size)>()
  for row in 0..counts.height {
    for column in 0..counts.width {
      (low, high) = network.ends(row, column)
      neighbors[low].push(high)
      neighbors[high].push(low)
      if sensitive[row][column] { cells.push((row, column)) }
    }
  }

  labels = List.filled_by(neighbors.size, point => point)
  var plain = Plain { counts, floors, links: network, neighbors, hidden: sensitive, labels }
  if counts.sums.subtotal_count() > counts.width { cells.sort_by(((row, _)) => -row) }
  for (row, column) in cells { plain.cover(row, column) }
  plain.hidden
}

// Shortcuts are only taken in long searches, so these tables are tall, or else wide and sparse.
// They have few different counts, so that routes often tie.
fn drawn_large_draft(seed: u64) -> Draft {
  var rng = random.new(seed), pairs = Map<(Text, Text), Size>(), plan = Plan {}
  (height, width) = (50 + rng.below(150), 2 + rng.below([4, 10, 150][rng.below(3)]))
  mix = [1, 2, 5, 6, 11].flat_map(count => List.filled(rng.below(5), count)) + [2, 5]
  groups = 1 + rng.below(min(height, 600 / width))
  depth = rng.below(3)
  for row in 0..height {
    for _ in 0..=rng.below(6) {
      pairs[("{row}", "{rng.below(width)}")] = mix[rng.below(mix.size)]
    }

    group = rng.below(groups)
    branch: List<Text> = ["Borough {group % 3}", "Tract {group}"]
    plan.trees.rows.branches["{row}"] = branch.last_items(depth)
  }

  plan.trees.rows.subtotals = true
  Draft.of(Tally.of(pairs), plan)
}

test "the cover is just what a search with no shortcuts would choose" (seed: u64) {
  set_time_limit(120s)
  Draft { layouts, counts, .. } = drawn_large_draft(seed)
  floors = Floors.of(layouts.rows, layouts.columns)
  sensitive = List.filled_by(counts.height, row => List.filled_by(counts.width, column => {
    is_sensitive(counts.cells[row][column], floors.at(row, column), 5)
  }))

  expect with_cover(counts, floors, sensitive, sensitive[counts.height - 1])
    == plain_cover(counts, floors, sensitive)
}

test "tall tables, and wide sparse ones, pass the audit" (seed: u64) {
  Draft { layouts, counts, public, .. } = drawn_large_draft(seed)
  expect audit.passes(counts, public, Floors.of(layouts.rows, layouts.columns))
}
