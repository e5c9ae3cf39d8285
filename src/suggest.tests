import random
import ./helpers {
  base_and, districts, drawn_table, edit_trees, merging, noise_and_potholes, north, one_noise_each,
  records_of, sketch, south, town, with_totals,
}
import ./layout { line_for }

fn summary(found: [Suggestion]) -> List<Text> {
  found.map(each => "{each.group.join("/")}: {each.more_records} {each.more_cells}")
}

test "the merge that reveals the most records and keeps the most cells comes first" {
  expect summary(merges(town(), Plan {}))[..2] == ["Ash + Bay: 35 1", "Noise + Rats: 35 1"]
}

test "nothing is suggested when nothing is hidden, or when nothing can help" {
  expect merges(town(), Plan { threshold: 2 }).is_empty()
  expect merges(records_of([[1, 1], [1, 1]]), Plan {}).is_empty()
}

test "an open group is suggested whole, and no pair crosses its edge" {
  records = records_of([[2, 9], [2, 9], [2, 9], [9, 9]])
  var plan = Plan {}
  west = plan.trees.rows.add_group([:category("Ash"), :category("Bay"), :category("Cove")], "West")
  plan.trees.rows.toggle_merged(west)
  expect summary(merges(records, plan, (:rows, :category("Ash")))) == ["West: 33 2"]
}

test "with subtotals, a pair is suggested within a group, but the whole group isn't" {
  records = noise_and_potholes(north + south + [("Elm", 2, 10)])
  found = merges(records, districts())
  expect summary(found) == ["North/Ash + Elm: 35 2", "Noise + Pothole: 35 -1"]
  expect sketch(Draft.of(records, found[0].plan).public.cells)
    == "5 30 35 / 30 40 70 / 35 70 105 / 6 7 13 / 50 60 110 / 56 67 123 / 91 137 228"
}

test "with subtotals, a pair that's all of its group isn't suggested" {
  expect summary(merges(noise_and_potholes(north + south), districts()))
    == ["Noise + Pothole: 93 0"]
}

test "the columns have no subtotals, so their groups are still suggested whole" {
  var plan = districts()
  plan.trees.columns.subtotals = true
  for kind in ["Noise", "Pothole"] { plan.trees.columns.branches[kind] = ["Street"] }
  expect summary(merges(noise_and_potholes(north + south), plan)).has("Street: 93 0")
}

test "merging two categories of one record each doesn't reveal them" {
  pair: List<Text> = ["Ash", "Bay"]
  records = base_and(one_noise_each(pair))
  expect sketch(Draft.of(records, merging(pair, 2)).public.cells[..1]) == "x 0 x"
  expect merges(records, Plan { threshold: 2 }).all(each => each.group != ["Ash + Bay"])
}

// Only the likeliest merges are tried in a table this large.
test "pairs that would still be hidden don't crowd out a merge that helps" {
  records = base_and(one_noise_each(List.filled_by(600, at => "Block {at}")))
  found = merges(records, Plan { threshold: 2 }, (:rows, :category("Block 0")))
  expect summary(found) == ["Block 0 + Fern: 1 0"]  // Glen's noise is hidden to cover the blocks.
}

test "a merge that would reveal a group of single records is among the likeliest" {
  blocks: List<Text> = List.filled_by(600, at => "Block {at}")
  records = base_and(one_noise_each(blocks[..50]) + blocks[50..].map(block => (block, "Noise", 2)))
  expect summary(merges(records, merging(blocks[..50], 3)))[0] == "Outer + Block 50: 52 1"
}

test "an estimate is the records at risk before the merge, less those at risk after it" (
  seed: u64,
) {
  var rng = random.new(seed +% 1)
  rows = with_totals(drawn_table(each(2, 4), 6, seed)).cells
  lines = rows[..rows.size - 1].map(counts => Line {
    node: :category(""),
    parent: [],
    counts,
    filled: filled_cells(counts),
    is_at_floor: rng.below(2) == 0,
  })

  before = lines.sum(line => line.counts[..6].sum(count => at_risk(count, line.is_at_floor, 5)))
  stays_at_floor = lines.all(line => line.is_at_floor)
  after = rows[lines.size][..6].sum(count => at_risk(count, stays_at_floor, 5))
  expect estimate_group(lines, 5).rescued == before - after
}

test "a new group's name is free, and doesn't grow without end" {
  long = "a".repeat(40)
  var tree = Tree {}
  _ = tree.add_group([:category("Cove")], "Ash + Bay")
  _ = tree.add_group([:category("Dell"), :category("Elm")], long)
  names: List<Text> = ["Ash", "Bay", "Cove", "Dell", "Elm"]
  expect pair_name(tree, :category("Ash"), :category("Bay"), names) == "Ash + Bay (new)"
  expect pair_name(tree, :group([long]), :category("Bay"), names) == "Bay + 2 more"
}

test "each suggestion keeps its promise, and no pair in a small table does better" (seed: u64) {
  var rng = random.new(seed)
  records =
    records_of(List.filled_by(5, _ => List.filled_by(4, _ => [0, 1, 3, 6, 9, 20][rng.below(6)])))
  before = Draft.of(records, Plan {}).detail
  found = merges(records, Plan {})
  for suggestion in found {
    after = Draft.of(records, suggestion.plan).detail
    expect suggestion.more_records > 0
    expect after.shown_records == before.shown_records + suggestion.more_records
    expect after.shown_cells == before.shown_cells + suggestion.more_cells
  }

  best = before.shown_records + (found.first()?.more_records else 0)
  for axis in Axis.all {
    names = categories(records, axis)
    for at, first in names {
      for second in names[..at] {
        var plan = Plan {}
        _ = plan.trees.on(axis).add_group([:category(first), :category(second)], "Both")
        expect Draft.of(records, plan).detail.shown_records <= best
      }
    }
  }
}

// The counts above zero that a reader would see, leaving out the totals and subtotals.
fn shown_counts(records: Tally, plan: Plan) -> List<Int> {
  result = Draft.of(records, plan)
  Set.of(result.layouts.rows.line_of)
    .map(row => result.public.cells[row])
    .flat_map(row => row[..row.size - 1].filter_map(cell => cell))
    .filter(count => count > 0)
}

fn row_count(records: Tally, plan: Plan, group: Branch) -> Int {
  members = records.rows.filter(name => plan.trees.rows.holds(:group(group), name))
  Set.of(members.map(name => line_for(plan.trees.rows, name))).size
}

test "among nested groups, a suggestion makes one merge, and the table shows its promise" (
  seed: u64,
) {
  records = records_of(drawn_table(5, 5, seed) + [[1, 1, 1, 1, 1]])
  var rng = random.new(seed +% 1)
  var plan = Plan { threshold: 2 + rng.below(9) }
  edit_trees(edit plan, records, 6, edit rng)
  plan.trees.rows.subtotals = each(false, true)
  before = shown_counts(records, plan)
  for suggestion in merges(records, plan) {
    after = shown_counts(records, suggestion.plan)
    expect after.sum() == before.sum() + suggestion.more_records
    expect after.size == before.size + suggestion.more_cells

    if plan.trees.rows.subtotals {
      for group in plan.trees.rows.groups() {
        if plan.trees.rows.merged.any(merged => group.starts_with(merged)) { continue }
        expect row_count(records, suggestion.plan, group) >= min(row_count(records, plan, group), 2)
      }
    }

    // Taking the merge back gives the plan that she had.
    var undone = copy suggestion.plan
    edit groups = undone.trees.on(suggestion.axis)
    if plan.trees.on(suggestion.axis).groups().has(suggestion.group) {
      groups.toggle_merged(suggestion.group)
    } else {
      groups.dissolve(suggestion.group)
    }

    expect undone == plan
  }
}
