import random
import ./helpers {
  base_and, districts, drawn_districts, edit_trees, four_places, merging, noise_and_potholes, north,
  one_noise_each, open_with_subtotals, outer, records_named, records_of, south, town,
}
import ./tree { Node, Tree }

const titles = PerAxis<Text> { rows: "area", columns: "type" }
const default_titles = PerAxis<Text> { rows: "neighborhood", columns: "type" }

data Parts { counts: Text, shares: Text, definitions: Text }

// Exports with shares, and checks that the file is otherwise as it is without them.
fn Parts.of(records: Tally, plan: Plan) -> Parts {
  text = to_csv(records, titles, plan, with_shares: true)
  [counts, shares, definitions] = text.split_text("\r\n\r\n").list() else panic("not three parts")
  expect "{counts}\r\n\r\n{definitions}" == to_csv(records, titles, plan)
  Parts { counts, shares, definitions }
}

fn below_header(part: Str) -> List<Text> { part.lines()[1..].map(line => "{line}") }

fn table_of(records: Tally, plan: Plan) -> List<Text> {
  below_header(Parts.of(records, plan).counts)
}

fn shares_of(records: Tally, plan: Plan) -> List<Text> {
  below_header(Parts.of(records, plan).shares)
}

test "the table is followed by its definitions, which leave out categories that have no records" {
  var plan = Plan {}
  east =
    plan.trees.rows.add_group([:category("Cove"), :category("Dell"), :category("Gone")], "East")
  city = plan.trees.rows.add_group([:group(east), :category("Bay")], "City")
  plan.trees.rows.toggle_merged(city)
  expect to_csv(town(), titles, plan).replace("\r\n", "\n") == """
    area by type,Litter,Noise,Rats,Total
    East,130,60,160,350
    Bay,hidden,40,hidden,63
    Ash,hidden,30,hidden,42
    Total,160,130,165,455

    Field,Category,Counted under,Group level 1,Group level 2
    area,Cove,East,City,East
    area,Dell,East,City,East
    area,Bay,Bay,City,
    area,Ash,Ash,,
    type,Litter,Litter,,
    type,Noise,Noise,,
    type,Rats,Rats,,

    """
}

test "the columns' groups come from their own tree, even for a name that's in both" {
  var pairs = Map<(Text, Text), Size>(), plan = Plan {}
  pairs[("Other", "Other")] = 9
  plan.trees.rows.branches["Other"] = ["West"]
  plan.trees.columns.branches["Other"] = ["Street", "Minor", "Rest"]
  plan.trees.columns.toggle_merged(["Street", "Minor"])
  expect to_csv(Tally.of(pairs), titles, plan).lines()[4..] == [
    "Field,Category,Counted under,Group level 1,Group level 2,Group level 3",
    "area,Other,Other,West,,",
    "type,Other,Minor,Street,Minor,Rest",
  ]
}

test "a category can't run as a formula in a spreadsheet" {
  var pairs = Map<(Text, Text), Size>()
  pairs[("=1+1", "@a,b")] = 9
  cells = csv.rows(to_csv(Tally.of(pairs), titles, Plan {}), ',').flat_map(row => row)
  expect cells.count(cell => cell == "'=1+1") == 3 and cells.count(cell => cell == "'@a,b") == 3
}

fn export_with_place(name: Text) -> Text {
  to_csv(base_and([(name, "Noise", 8), (name, "Pothole", 9)]), default_titles, Plan {})
}

test "the file begins with a byte-order mark only if it has a character outside ASCII" {
  accented = export_with_place("Café")
  expect accented.bytes.starts_with(concat([[0xEF, 0xBB, 0xBF], "neighborhood"]))
  expect accented.lines().has("Café,8,9,17")
  expect export_with_place("Cafe").starts_with("neighborhood")
}

test "the file has a byte-order mark even if only its definitions need one" {
  var plan = Plan {}
  plan.trees.rows.branches["Ash"] = ["Côte"]
  expect to_csv(town(), titles, plan).starts_with("\u{feff}area")
}

test "two Unicode spellings of one name are two categories" {
  records = noise_and_potholes([("Caf\u{e9}", 8, 20), ("Cafe\u{301}", 30, 40)])
  expect table_of(records, Plan {})
    == ["Cafe\u{301},30,40,70", "Caf\u{e9},8,20,28", "Total,38,60,98"]
}

// West and Cove add up to 3, and the definitions would say that West has at least 2.
test "the categories that are listed for a group don't give its count away" {
  var plan = Plan {}
  _ = plan.trees.rows.add_group([:category("Ash"), :category("Bay")], "West")
  expect to_csv(records_of([[1], [1], [1], [50]]), titles, plan).lines()[1..5]
    == ["West,hidden,hidden", "Cove,hidden,hidden", "Dell,hidden,hidden", "Total,53,53"]
}

// Outer could have 6 requests about noise, and Glen 9.
test "a row with one record for each of its categories has its total hidden, and covered" {
  expect table_of(base_and(one_noise_each(outer)), merging(outer))
    == ["Outer,hidden,0,hidden", "Fern,20,30,50", "Glen,hidden,12,hidden", "Total,35,42,77"]
}

test "a row with one more record than it has categories isn't hidden" {
  expect table_of(base_and([("Ash", "Noise", 2)] + one_noise_each(outer[1..])), merging(outer))
    == ["Outer,6,0,6", "Fern,20,30,50", "Glen,10,12,22", "Total,36,42,78"]
}

test "a column's categories count at any depth, but only if they have records" {
  kinds: List<Text> = ["Bees", "Rats", "Eviction", "Hoarding", "Smoke"]
  var plan = Plan {}
  pests = plan.trees.columns.add_group([:category("Bees"), :category("Rats")], "Pests")
  others = kinds[2..].map(kind => Node.category(kind)) + [:group(pests), :category("Geese")]
  _ = plan.trees.columns.add_group(others, "Other")
  expect table_of(base_and(kinds.map(kind => ("Fern", kind, 1))), plan)
    == ["Fern,hidden,hidden,30,55", "Glen,0,10,12,22", "Total,hidden,hidden,42,77"]
}

test "the grand total is hidden if it would show that each category has one record" {
  expect table_of(records_named(one_noise_each(outer)), merging(outer))
    == ["Outer,hidden,hidden", "Total,hidden,hidden"]
}

test "each open group has a subtotal after its members, and the definitions are as before" {
  records = noise_and_potholes(north + south)
  expect table_of(records, districts()) == [
    "Ash,hidden,hidden,23",
    "Bay,hidden,hidden,70",
    "North total,33,60,93",
    "Cove,6,7,13",
    "Dell,50,60,110",
    "South total,56,67,123",
    "Total,89,127,216",
  ]
  expect Parts.of(records, districts()).definitions
    == Parts.of(records, districts(subtotals: false)).definitions
}

test "a group of one row has a subtotal, and another subtotal covers it if it's small" {
  expect table_of(noise_and_potholes(north[..1] + south), districts()) == [
    "Ash,hidden,hidden,23",
    "North total,hidden,hidden,23",
    "Cove,hidden,hidden,13",
    "Dell,50,60,110",
    "South total,hidden,hidden,123",
    "Total,59,87,146",
  ]
}

test "a subtotal doesn't show that two of its rows have one record each" {
  records = noise_and_potholes([("Ash", 1, 20), ("Bay", 30, 40), ("Elm", 1, 10)] + south)
  expect table_of(records, districts()) == [
    "Ash,hidden,hidden,21",
    "Bay,hidden,hidden,70",
    "Elm,hidden,hidden,11",
    "North total,32,70,102",
    "Cove,6,7,13",
    "Dell,50,60,110",
    "South total,56,67,123",
    "Total,88,137,225",
  ]
}

test "a subtotal with one record for each of its categories is hidden" {
  places: List<Text> = ["Fern", "Glen", "Holt", "Ivy", "Kew"]
  var plan = merging(places)
  plan.trees.rows.toggle_merged(["Outer"])
  plan.trees.rows.subtotals = true
  rows = table_of(noise_and_potholes(places.map(place => (place, Size(1), Size(0))) + south), plan)
  expect rows[5] == "Outer total,hidden,0,hidden" and rows.last() == "Total,61,67,128"
}

test "groups have subtotals at any depth, unless they're merged or have no records" {
  records = noise_and_potholes([("Ash", 8, 20), ("Bay", 30, 40), ("North total", 5, 5)] + south)
  var plan = districts()
  plan.trees.rows.branches["Skye"] = ["Isles"]
  plan.trees.rows.toggle_merged(["South"])
  city = plan.trees.rows.add_group([:group(["North"]), :group(["South"])], "City")
  expect table_of(records, plan) == ["City,94,127,221", "North total,5,5,10", "Total,99,132,231"]

  plan.trees.rows.toggle_merged(city)
  expect table_of(records, plan) == [
    "Ash,8,20,28",
    "Bay,30,40,70",
    "North total (subtotal),38,60,98",
    "South,56,67,123",
    "City total,94,127,221",
    "North total,5,5,10",
    "Total,99,132,231",
  ]
}

test "the setting does nothing if no group gets a subtotal" {
  var plan = merging(["Ash", "Cove"])
  before = to_csv(town(), titles, plan)
  plan.trees.rows.subtotals = true
  expect to_csv(town(), titles, plan) == before
}

test "shares come between the counts and the definitions" {
  records = noise_and_potholes(four_places)
  expect to_csv(records, default_titles, Plan {}, with_shares: true).lines()[5..15] == [
    "Total,94,127,221",
    "",
    "neighborhood by type (% of row),Noise,Pothole,Total",
    "Ash,28.6,71.4,100.0",
    "Bay,42.9,57.1,100.0",
    "Cove,46.2,53.8,100.0",
    "Dell,45.5,54.5,100.0",
    "Total,42.5,57.5,100.0",
    "",
    "Field,Category,Counted under",
  ]
}

test "a subtotal and a merged group have shares of their own totals" {
  var plan = districts()
  plan.trees.rows.toggle_merged(["South"])
  expect shares_of(noise_and_potholes(four_places), plan) == [
    "Ash,28.6,71.4,100.0",
    "Bay,42.9,57.1,100.0",
    "North total,38.8,61.2,100.0",
    "South,45.5,54.5,100.0",
    "Total,42.5,57.5,100.0",
  ]
}

test "a row's shares needn't add up to 100" {
  records =
    noise_and_potholes([("Elm", 5, 75), ("Fern", 0, 12), ("Glen", 201, 199), ("Holt", 5, 19_995)])
  expect shares_of(records, Plan {}) == [
    "Elm,6.3,93.8,100.0",
    "Fern,0.0,100.0,100.0",
    "Glen,50.3,49.8,100.0",
    "Holt,0.0,100.0,100.0",
    "Total,1.0,99.0,100.0",
  ]
}

test "shares add no second byte-order mark" {
  records = noise_and_potholes(four_places[..2] + [("Café", 6, 7), ("Dell", 50, 60)])
  text = to_csv(records, titles, Plan {}, with_shares: true)
  expect text.lines().has("Café,46.2,53.8,100.0")
  expect text.starts_with("\u{feff}") and text.count("\u{feff}") == 1
}

test "a small count has no share, and nor has its cover" {
  expect shares_of(noise_and_potholes(north + south), districts())[..3]
    == ["Ash,,,100.0", "Bay,,,100.0", "North total,35.5,64.5,100.0"]
}

// If Bay's 40 were given as 57.1%, its total would have to be 70, and so Ash's 3.
test "a published count has no share of a hidden total, unless it's zero" {
  records = noise_and_potholes([("Ash", 3, 0), ("Bay", 30, 40)])
  expect table_of(records, Plan {})
    == ["Ash,hidden,0,hidden", "Bay,hidden,40,hidden", "Total,33,40,73"]
  expect shares_of(records, Plan {}) == ["Ash,,0.0,", "Bay,,,", "Total,45.2,54.8,100.0"]
}

// Ash and Cove cover each other, so Bay needn't be hidden. But earlier versions hid it.
test "cover that a later count makes needless stays hidden, and has no share" {
  records = noise_and_potholes([("Ash", 0, 3), ("Bay", 0, 14), ("Cove", 26, 2)])
  expect table_of(records, Plan {})
    == ["Ash,0,hidden,hidden", "Bay,0,hidden,hidden", "Cove,26,hidden,hidden", "Total,26,19,45"]
  expect shares_of(records, Plan {})
    == ["Ash,0.0,,", "Bay,0.0,,", "Cove,,,", "Total,57.8,42.2,100.0"]
}

// The cells of an export. The tests from here on go by these alone, as a reader would. In `counts`
// and `shares`, the first row and the first column are the headings.
data Export { counts: List<List<Text>>, shares: List<List<Text>>, definitions: List<List<Text>> }

fn Export.of(records: Tally, plan: Plan) -> Export {
  parts = Parts.of(records, plan)
  Export {
    counts: csv.rows(parts.counts, ','),
    shares: csv.rows(parts.shares, ','),
    definitions: csv.rows(parts.definitions, ','),
  }
}

fn Export.total_row(self) -> Int { @counts.size - 1 }

fn Export.total_column(self) -> Int { @counts[0].size - 1 }

fn Export.is_hidden(self, row: Int, column: Int) -> Bool { @counts[row][column] == "hidden" }

fn Export.only_definition(self, field: Str, category: Str) -> List<Text> {
  matches = @definitions.filter(row => row[0] == field and row[1] == category)
  expect matches.size == 1
  matches[0]
}

fn only_position(labels: [Text], heading: Str) -> Int {
  expect labels.count(label => label == heading) == 1
  labels.find(heading) else panic("it was just counted")
}

// The rows that count an area: its own, then any subtotals from the innermost outward, then Total.
fn Export.rows_counting(self, area: Str) -> List<Int> {
  labels = @counts.map(cells => cells[0])
  definition = @only_definition("area", area)
  subtotals = definition[3..].reversed().filter_map(group => labels.find("{group} total"))
  [only_position(labels, definition[2])] + subtotals.map(at => Int(at)) + [@total_row()]
}

fn Export.columns_counting(self, kind: Str) -> List<Int> {
  [only_position(@counts[0], @only_definition("type", kind)[2]), @total_column()]
}

// `originals` has the area and the type of each record.
data Drawn { originals: List<(Text, Text)>, records: Tally, plan: Plan, file: Export }

// Up to 200 records, exported with groups that were edited at random.
fn Drawn.new(seed: u64, is_subtotals_on: Bool) -> Drawn {
  var rng = random.new(seed), pairs = Map<(Text, Text), Size>()
  originals: List<(Text, Text)> = List.filled_by(
    1 + rng.below(200),
    _ => ("{rng.below(1 + rng.below(8))}", "{rng.below(1 + rng.below(6))}"),
  )
  for pair in originals { pairs.get_or_insert(pair, 0) += 1 }
  records = Tally.of(pairs)
  var plan = Plan { threshold: 2 + rng.below(9) }
  edit_trees(edit plan, records, 12, edit rng)
  if is_subtotals_on { open_with_subtotals(edit plan, edit rng) }
  Drawn { originals, records, plan, file: Export.of(records, plan) }
}

// Counts the original records again, in a table that lines up with the file's.
fn Drawn.true_counts(self) -> List<List<Int>> {
  var truth = @file.counts.map(cells => cells.map(_ => 0))
  for (area, kind) in @originals {
    for row in @file.rows_counting(area) {
      for column in @file.columns_counting(kind) { truth[row][column] += 1 }
    }
  }

  truth
}

// A category is listed with its groups, under the outermost one that's merged or else its own name.
fn expect_definition(row: [Text], tree: Tree) {
  groups = tree.branches.get(row[1]) else []
  expect row[3..] == groups + List.filled(row.size - 3 - groups.size, "")

  var name = copy row[1]
  for at, group in reverse groups {
    if tree.merged.has(groups[..at + 1]) { name = group }
  }

  expect row[2].cut(' ').0 == name.cut(' ').0  // What follows a space keeps headings apart.
}

test "the definitions match both trees, however they're edited" (seed: u64) {
  Drawn { records, plan, file, .. } = Drawn.new(seed, each(false, true))
  expect file.definitions.size == 1 + records.rows.size + records.columns.size
  for row in file.definitions[1..] {
    expect_definition(row, if row[0] == "area" { plan.trees.rows } else { plan.trees.columns })
  }
}

test "each published count is the true one, and isn't small" (seed: u64) {
  drawn = Drawn.new(seed, each(false, true))
  (file, truth) = (drawn.file, drawn.true_counts())
  for row in 1..=file.total_row() {
    for column in 1..=file.total_column() {
      if file.is_hidden(row, column) { continue }
      expect file.counts[row][column] == "{truth[row][column]}"
      expect truth[row][column] == 0 or truth[row][column] >= drawn.plan.threshold
    }
  }
}

test "no row or column has exactly one hidden cell" (seed: u64) {
  file = Drawn.new(seed, each(false, true)).file
  for cells in file.counts[1..] { expect cells.count(cell => cell == "hidden") != 1 }
  for column in 1..=file.total_column() {
    expect file.counts.count(cells => cells[column] == "hidden") != 1
  }
}

test "each subtotal and total follows its rows, and no sum has exactly one hidden cell" (
  seed: u64,
) {
  Drawn { records, file, .. } = Drawn.new(seed, each(false, true))

  // A sum is of the rows directly under its result, or else of all the ordinary rows under it.
  var direct = Map<Int, Set<Int>>(), ordinary = Map<Int, Set<Int>>()
  for area in records.rows {
    rows = file.rows_counting(area)
    for level in 1..rows.size {
      direct.get_or_insert(rows[level], Set()).add(rows[level - 1])
      ordinary.get_or_insert(rows[level], Set()).add(rows[0])
    }
  }

  expect ordinary[file.total_row()].size + direct.size == file.total_row()
  for sum, parts in direct {
    expect parts.keys().max() == sum - 1
    for column in 1..=file.total_column() {
      for rows in [parts.keys(), ordinary[sum].keys()] {
        expect (rows + [sum]).count(row => file.is_hidden(row, column)) != 1
      }
    }
  }
}

// This uses long division, so as to have no arithmetic in common with the program.
fn percentage(count: Int, total: Int) -> Text {
  var tenths = 1000 * count / total
  if 2 * (1000 * count % total) >= total { tenths += 1 }
  "{tenths / 10}.{tenths % 10}"
}

test "each cell has its true share, unless that could give a hidden count away" (seed: u64) {
  drawn = Drawn.new(seed, each(false, true))
  (file, truth) = (drawn.file, drawn.true_counts())
  var expected = copy file.counts
  expected[0][0].add(" (% of row)")
  last = file.total_column()
  for row in 1..=file.total_row() {
    for column in 1..=last {
      count = truth[row][column]
      is_withheld = file.is_hidden(row, column) or (file.is_hidden(row, last) and count > 0)
      expected[row][column] = if is_withheld { "" } else { percentage(count, truth[row][last]) }
    }
  }

  expect file.shares == expected
}

// Every way to share out at most `most` records among this many places.
fn ways_to_share(places: Size, most: Int) -> List<List<Int>> {
  if places == 0 { return [[]] }

  var ways = List<List<Int>>()
  for count in 0..=most {
    for rest in ways_to_share(places - 1, most - count) { ways.push(rest + [count]) }
  }

  ways
}

// A set of records. `cells` is its table, and `own_counts` has the number of records for each
// category and for each pair of an area and a type.
data World { cells: List<Int>, own_counts: List<Int> }

// Plays a reader who has only the file, and who knows that zeros are never hidden and that each
// listed category has records. Returns all the sets of records that would fit.
fn Export.worlds_that_fit(self, most: Int) -> List<World> {
  (height, width) = (@total_row(), @total_column())
  rows = @definitions
    .filter(line => line[0] == "area")
    .map(line => @rows_counting(line[1]).map(row => row - 1))
  columns = @definitions
    .filter(line => line[0] == "type")
    .map(line => @columns_counting(line[1]).map(column => column - 1))
  shown = @counts[1..].flat_map(cells => cells[1..].map(cell => cell.to_int()))

  var worlds = List<World>()
  for way in ways_to_share(rows.size * columns.size, most) {
    var cells = List.filled(height * width, 0), totals = List.filled(rows.size + columns.size, 0)
    for at, count in way {
      if count == 0 { continue }
      (area, kind) = (at / columns.size, at % columns.size)
      totals[area] += count
      totals[rows.size + kind] += count
      for row in rows[area] {
        for column in columns[kind] { cells[row * width + column] += count }
      }
    }

    agrees = every at, cell in shown {
      if cell is some(count) { cells[at] == count } else { cells[at] > 0 }
    }

    if agrees and not totals.has(0) { worlds.push(World { cells, own_counts: totals + way }) }
  }

  worlds
}

test "no hidden count can be worked out from the whole file" (seed: u64) {
  var rng = random.new(seed), pairs = Map<(Text, Text), Size>()
  (areas, kinds) = [(5, 1), (1, 5), (3, 2), (2, 3)][rng.below(4)]
  total = 1 + rng.below(8)
  for _ in 0..total {
    pairs.get_or_insert(("{rng.below(areas)}", "{rng.below(kinds)}"), 0) += 1
  }

  records = Tally.of(pairs)
  var plan = Plan { threshold: 2 + rng.below(4) }
  edit_trees(edit plan, records, 3, edit rng)
  expect_nothing_given_away(records, plan, total)
}

// Most of these categories have one record, and most are in a merged group.
test "the count of a rare category can't be worked out, however it's merged" (seed: u64) {
  var rng = random.new(seed), pairs = Map<(Text, Text), Size>()
  (areas, kinds) = [(5, 1), (1, 5), (3, 2), (2, 3)][rng.below(4)]
  total = max(areas, kinds) + rng.below(3)
  for at in 0..total {
    pairs.get_or_insert(("{at % areas}", "{at % kinds}"), 0) += 1
  }

  records = Tally.of(pairs)
  var plan = Plan { threshold: 2 + rng.below(4) }
  for axis in Axis.all {
    for name in ["A", "B"] {
      members =
        plan.trees.on(axis).outline(categories(records, axis)).filter(_ => rng.below(2) == 0)
      if not members.is_empty() { _ = plan.trees.on(axis).add_group(members, name) }
    }
  }

  expect_nothing_given_away(records, plan, total)
}

test "no subtotal gives away a hidden count, or that of a rare category" (seed: u64) {
  var rng = random.new(seed), pairs = Map<(Text, Text), Size>()
  (areas, kinds) = [(5, 1), (4, 1), (3, 2), (2, 3)][rng.below(4)]
  total = areas + rng.below(9 - areas)
  for at in 0..total {
    area = if at < areas { at } else { rng.below(1 + rng.below(areas)) }
    pairs.get_or_insert(("{area}", "{rng.below(kinds)}"), 0) += 1
  }

  records = Tally.of(pairs)
  expect_nothing_given_away(records, drawn_districts(records, 2 + rng.below(2), edit rng), total)
}

// The reader can't be sure of any hidden count, or that a category has some small number of
// records. Nor do the shares rule out any set of records that fits the counts.
fn expect_nothing_given_away(records: Tally, plan: Plan, total: Int) {
  file = Export.of(records, plan)
  worlds = file.worlds_that_fit(total + 1)
  for at, cell in file.counts[1..].flat_map(cells => copy cells[1..]) {
    expect cell != "hidden" or worlds.any(world => world.cells[at] != worlds[0].cells[at])
  }

  for at, count in worlds[0].own_counts {
    expect not (0 < count < plan.threshold) or worlds.any(world => world.own_counts[at] != count)
  }

  width = file.total_column()
  for row, cells in file.shares[1..] {
    for world in worlds {
      counts = world.cells[row * width..(row + 1) * width]
      for column, share in cells[1..] {
        expect share == "" or share == percentage(counts[column], counts[width - 1])
      }
    }
  }
}
