import random
import ./counts { Counts }
import ./draft { Axis, Plan, categories }
import ./floors { Floor, Floors }
import ./published { Published, Threshold }
import ./sums { Sums }
import ./tally { Tally }
import ./tree { Branch, Node, Tree }

// Adds the totals to a table.
pub fn with_totals(rows: [List<Int>]) -> Counts {
  var cells = rows.map(row => row + [row.sum()])
  cells.push(List.filled_by(cells[0].size, column => cells.sum(row => row[column])))
  Counts { height: cells.size, width: cells[0].size, cells, sums: Sums.flat(rows.size) }
}

// Adds the totals to a table, and a subtotal after each of these groups of its rows.
pub fn with_subtotals(groups: [List<List<Int>>]) -> Counts {
  var cells = List<List<Int>>(), part_of = List<Size>()
  total_row = groups.sum(rows => rows.size + 1)
  for rows in groups {
    cells.extend(with_totals(rows).cells)
    part_of.grow_by(rows.size, cells.size - 1)
    part_of.push(total_row)
  }

  cells.extend(with_totals(groups.flat_map(rows => rows)).cells.last_items(1))
  sums = Sums { subtotal_flags: part_of.map(sum => sum == total_row), part_of }
  Counts { height: cells.size, width: cells[0].size, cells, sums }
}

// The floors of a table in which each line is one category.
pub fn ungrouped(counts: Counts) -> Floors {
  Floors {
    rows: List.filled(counts.height - 1, Floor(1)),
    columns: List.filled(counts.width - 1, Floor(1)),
  }
}

// A table that's published with no cover proposed, so it hides only what SPEC.md's rules ask for.
pub fn unaided(counts: Counts) -> Published {
  Published.new(counts, ungrouped(counts), 5, counts.cells.map(row => row.map(_ => false)))
}

// Writes a table on one line, with an x for each hidden cell.
pub fn sketch(cells: [List<Int?>]) -> Text {
  cells
    .map(row => row.map(cell => if cell is some(count) { "{count}" } else { "x" }).join(" "))
    .join(" / ")
}

// Records with these counts. The rows are Ash, Bay, Cove and so on, and the columns are Litter,
// Noise, Rats and so on.
pub fn records_of(rows: [List<Int>]) -> Tally {
  var pairs = Map<(Text, Text), Size>()
  for row, counts in rows {
    for column, count in counts {
      place: Text = ["Ash", "Bay", "Cove", "Dell", "Elm", "Fen"][row]
      kind: Text = ["Litter", "Noise", "Rats", "Snow", "Trees"][column]
      if count > 0 { pairs[(place, kind)] = count }
    }
  }

  Tally.of(pairs)
}

// Ash and Bay each have few Rats, but enough between them.
pub fn town() -> Tally {
  records_of([[10, 30, 2], [20, 40, 3], [50, 60, 70], [80, 0, 90]])
}

// Records with these counts, each of a place and a type.
pub fn records_named(counts: [(Text, Text, Size)]) -> Tally {
  Tally.of(Map.of(counts, ((place, kind, count)) => ((place, kind), count)))
}

// These records, and two places that have nothing to hide.
pub fn base_and(more: [(Text, Text, Size)]) -> Tally {
  base: List<(Text, Text, Size)> = [
    ("Fern", "Noise", 20),
    ("Fern", "Pothole", 30),
    ("Glen", "Noise", 10),
    ("Glen", "Pothole", 12),
  ]
  records_named(base + more)
}

pub const outer: List<Text> = ["Ash", "Bay", "Cove", "Dell", "Elm"]

pub fn one_noise_each(places: [Text]) -> List<(Text, Text, Size)> {
  places.map(place => (place, "Noise", 1))
}

// A plan in which these places are merged as Outer.
pub fn merging(places: [Text], threshold: Threshold = 5) -> Plan {
  var plan = Plan { threshold }
  _ = plan.trees.rows.add_group(places.map(place => Node.category(place)), "Outer")
  plan
}

// Each place has a number of requests about noise, and then about potholes.
pub fn noise_and_potholes(places: [(Text, Size, Size)]) -> Tally {
  var counts = List<(Text, Text, Size)>()
  for (place, noise, potholes) in places {
    if noise > 0 { counts.push((place, "Noise", noise)) }
    if potholes > 0 { counts.push((place, "Pothole", potholes)) }
  }

  records_named(counts)
}

pub const north: List<(Text, Size, Size)> = [("Ash", 3, 20), ("Bay", 30, 40)]
pub const south: List<(Text, Size, Size)> = [("Cove", 6, 7), ("Dell", 50, 60)]

// These have no small count.
pub const four_places: List<(Text, Size, Size)> = [("Ash", 8, 20), ("Bay", 30, 40)] + south

// A plan in which North and South are open groups.
pub fn districts(subtotals: Bool = true) -> Plan {
  var plan = Plan {}
  plan.trees.rows.subtotals = subtotals
  for place in ["Ash", "Bay", "Elm"] { plan.trees.rows.branches[place] = ["North"] }
  for place in ["Cove", "Dell"] { plan.trees.rows.branches[place] = ["South"] }
  plan
}

pub const place_names: List<Text> = ["Ash", "Bay", "Cove", "Dell"]

// North holds Dell and Shore, and Shore holds Bay and Cove.
pub fn nested(merged: [Branch] = []) -> Tree {
  var tree = Tree { merged: Set.of(merged) }
  tree.branches["Bay"] = ["North", "Shore"]
  tree.branches["Cove"] = ["North", "Shore"]
  tree.branches["Dell"] = ["North"]
  tree
}

// The height or width of a table that's small enough for `given_away`.
pub type ShortSide = Int where 1 <= it <= 3

// Plays a reader who knows that zeros are never hidden, by trying every table that's within 1 of
// the true one. Returns the hidden cells that have the same value in all the tables that fit.
pub fn given_away(rows: [List<Int>], public: [List<Int?>]) -> List<(Int, Int)> {
  truth = with_totals(rows)
  var hidden = List<(Int, Int)>(), shown = List<(Int, Int)>()
  for row, cells in public {
    for column, cell in cells {
      if cell is none { hidden.push((row, column)) } else { shown.push((row, column)) }
    }
  }

  unknowns = hidden.filter(((row, column)) => row < rows.size and column < rows[0].size)
  var certain = copy hidden, guess = copy rows
  for attempt in 0..3.pow(unknowns.size) {
    if certain.is_empty() { break }
    for place, (row, column) in unknowns {
      guess[row][column] = rows[row][column] + [0, 1, -1][attempt / 3.pow(place) % 3]
    }

    if unknowns.any(((row, column)) => guess[row][column] < 1) { continue }
    other = with_totals(guess).cells
    if shown.all(((row, column)) => public[row][column] == other[row][column]) {
      certain.retain(((row, column)) => other[row][column] == truth.cells[row][column])
    }
  }

  certain
}

pub fn drawn_table(height: Size, width: Size, seed: u64) -> List<List<Int>> {
  var rng = random.new(seed)
  List.filled_by(
    height,
    _ => List.filled_by(width, _ => [0, 0, 1, 1, 2, 4, 5, 9, 30, 70][rng.below(10)]),
  )
}

// The names are few, and some are those of categories, so that they clash.
fn edit_at_random(edit tree: Tree, names: [Text], edit rng: random.Rng) {
  nodes = tree.outline(names)
  picked = List.filled_by(1 + rng.below(3), _ => nodes[rng.below(nodes.size)])
  name = ["0", "1", "Total", "A", "B", "C", "D", "0 (group)"][rng.below(8)]
  other = nodes[rng.below(nodes.size)]
  match (rng.below(6), other) {
    (0, :group(group)) => tree.dissolve(group)
    (1, :group(group)) => _ = tree.rename(group, name) catch :name_taken { return }
    (2 | 3, :group(group)) => tree.toggle_merged(group)
    (4, _) => tree.move(picked, tree.parent(other)) catch :into_itself { return }
    else => _ = tree.add_group(picked, name) catch :name_taken { return }
  }
}

// Tries fewer than `limit` edits of each tree.
pub fn edit_trees(edit plan: Plan, records: Tally, limit: Int, edit rng: random.Rng) {
  for axis in Axis.all {
    for _ in 0..rng.below(limit) {
      edit_at_random(edit plan.trees.on(axis), categories(records, axis), edit rng)
    }
  }
}

// Turns subtotals on, and opens most of the rows' groups so that they get them.
pub fn open_with_subtotals(edit plan: Plan, edit rng: random.Rng) {
  for axis in Axis.all { plan.trees.on(axis).subtotals = true }
  plan.trees.rows.merged.retain(_ => rng.below(4) == 0)
}

// A plan with subtotals, and with groups beside and inside one another.
pub fn drawn_districts(records: Tally, threshold: Threshold, edit rng: random.Rng) -> Plan {
  var plan = Plan { threshold }
  for number in 0..=rng.below(records.rows.size + 1) {
    axis: Axis = if rng.below(6) == 0 { :columns } else { :rows }
    nodes = plan.trees.on(axis).outline(categories(records, axis))
    members = List.filled_by(1 + rng.below(4), _ => nodes[rng.below(nodes.size)])
    _ = plan.trees.on(axis).add_group(members, "Group {number}")
  }

  open_with_subtotals(edit plan, edit rng)
  plan
}
