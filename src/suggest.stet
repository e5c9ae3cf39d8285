// Finds merges that would put more records in cells that are shown. A quick estimate picks the
// likely ones, and each of those is then tried in full.
import unicode
import ./draft { Axis, Detail, Draft, Plan, categories }
import ./floors { Floors }
import ./published { Threshold, is_small }
import ./tally { Tally }
import ./tree { Branch, Node, Tree }

const max_suggestions = 20

// A search tries about this many cells' worth of tables, which for a small table is every merge.
const work_budget = 3_000_000
const work_per_category = 50
const min_trials = 10

const max_joined_name_chars = 40

// `plan` is the plan after the merge, and `group` is the merged group in it.
pub data Suggestion { axis: Axis, group: Branch, plan: Plan, more_records: Int, more_cells: Int }

spec fn Suggestion.is_gain(self, before: Detail, after: Detail) -> Bool {
  @more_records > 0
    and after.shown_records == before.shown_records + @more_records
    and after.shown_cells == before.shown_cells + @more_cells
}

// Two lines are paired only if they're directly in the same group, so that the analyst's nesting
// says which merges make sense.
type Merge = pair(Node, Node) | open_group(Branch)

data Candidate { merge: Merge, estimate: Estimate }

// `rescued` is the records that would no longer be at risk, and `size` is all that are
// merged.
data Estimate { rescued: Int, size: Int }

fn Estimate.rank(self) -> (Int, Int) { (-@rescued, @size) }

// Returns the best first. With `about`, it considers only merges that take in that line.
pub fn merges(records: Tally, plan: Plan, about: (Axis, Node)? = none) -> List<Suggestion> {
  // Each reveals what it promises, and not by lowering the threshold or dropping the subtotals.
  claim every each in result {
    each.plan.threshold == plan.threshold
      and each.plan.trees.rows.subtotals == plan.trees.rows.subtotals
      and each.is_gain(Draft.of(records, plan).detail, Draft.of(records, each.plan).detail)
  }

  current = Draft.of(records, plan)
  work = current.counts.height * current.counts.width
    + records.entries.size
    + work_per_category * (records.rows.size + records.columns.size)
  trials = max(work_budget / work, min_trials)

  var found = List<Suggestion>()
  for axis in Axis.all {
    if about is some((wanted, _)) and wanted != axis { continue }
    for candidate in shortlist(current, plan, axis, about.map(((_, line)) => line), trials / 2) {
      // Stating this keeps the proof quick.
      invariant every each in found {
        each.plan.threshold == plan.threshold
          and each.plan.trees.rows.subtotals == plan.trees.rows.subtotals
          and each.is_gain(current.detail, Draft.of(records, each.plan).detail)
      }

      var changed = copy plan
      group = apply(edit changed.trees.on(axis), candidate.merge, categories(records, axis))
      detail = Draft.of(records, changed).detail
      more_records = detail.shown_records - current.detail.shown_records
      more_cells = detail.shown_cells - current.detail.shown_cells
      if more_records > 0 {
        found.push(Suggestion { axis, group, plan: changed, more_records, more_cells })
      }
    }
  }

  found.sort_by(each => (-each.more_records, -each.more_cells))
  found.truncate(max_suggestions)
  found
}

// An ordinary row or a column, without any subtotals. Its total is the last of its counts, and is
// at its floor if each of the line's categories has just one record. `filled` has the positions of
// its cells that aren't zero.
data Line { node: Node, parent: Branch, counts: List<Int>, filled: List<Int>, is_at_floor: Bool }

fn filled_cells(counts: [Int]) -> List<Int> {
  List.filled_by(counts.size - 1, at => at).filter(at => counts[at] > 0)
}

fn mergeable_lines(current: Draft, tree: Tree, axis: Axis) -> List<Line> {
  cells = current.counts.cells
  nodes = current.layouts.on(axis).lines
  rows = current.layouts.rows.ordinary_lines() + [current.layouts.rows.lines.size]
  floors = Floors.of(current.layouts.rows, current.layouts.columns)
  current.layouts.on(axis).ordinary_lines().map(at => {
    counts = if axis is :rows { cells[at] } else { rows.map(row => cells[row][at]) }
    floor = if axis is :rows { floors.rows[at] } else { floors.columns[at] }
    Line {
      node: nodes[at],
      parent: tree.parent(nodes[at]),
      is_at_floor: counts.last() == floor,
      filled: filled_cells(counts),
      counts,
    }
  })
}

fn shortlist(current: Draft, plan: Plan, axis: Axis, about: Node?, limit: Size) -> List<Candidate> {
  tree = plan.trees.on(axis)
  lines = mergeable_lines(current, tree, axis)
  subjects =
    List.filled_by(lines.size, at => at).filter(at => about is none or about == lines[at].node)

  // A subtotal is already the row that merging all of its group would give.
  is_subtotals_on = axis is :rows and tree.subtotals

  // Each line gets a share of the list, so that one sparse line can't fill it.
  var found = List<Candidate>(), seen = Set<(Int, Int)>()
  for at in subjects {
    if is_subtotals_on and is_group_of_two(lines, lines[at].parent) { continue }
    for (other, estimate) in partners(lines, at, plan.threshold)
        .first_items(limit.ceil_div(subjects.size)) {
      (first, second) = (min(at, other), max(at, other))
      if seen.add((first, second)) {
        found.push(Candidate { merge: :pair(lines[first].node, lines[second].node), estimate })
      }
    }
  }

  for group in tree.groups() {
    if is_subtotals_on or not subjects.any(at => lines[at].parent.starts_with(group)) { continue }
    members = lines.filter(line => line.parent.starts_with(group))
    found.push(Candidate {
      merge: :open_group(group),
      estimate: estimate_group(members, plan.threshold),
    })
  }

  found.sort_by(each => each.estimate.rank())
  found.truncate(limit)
  found
}

fn is_group_of_two(lines: [Line], branch: Branch) -> Bool {
  not branch.is_empty() and lines.count(line => line.parent.starts_with(branch)) == 2
}

// The lines that the one at `at` could be paired with, the likeliest first.
fn partners(lines: [Line], at: Int, threshold: Threshold) -> List<(Int, Estimate)> {
  var found = List<(Int, Estimate)>()
  for other, line in lines {
    if other != at and line.parent == lines[at].parent {
      found.push((other, estimate_pair(lines[at], line, threshold)))
    }
  }

  found.sort_by(((_, estimate)) => estimate.rank())
  found
}

fn estimate_pair(first: Line, second: Line, threshold: Threshold) -> Estimate {
  last = first.counts.size - 1
  var rescued = first.filled.sum(at => rescued_at(at, first, second, threshold))

  // A count that's merged with a zero gains only if its line leaves its floor.
  if second.is_at_floor {
    for at in second.filled {
      if first.counts[at] == 0 { rescued += rescued_at(at, first, second, threshold) }
    }
  }

  Estimate { rescued, size: first.counts[last] + second.counts[last] }
}

fn rescued_at(at: Int, first: Line, second: Line, threshold: Threshold) -> Int {
  stays_at_floor = first.is_at_floor and second.is_at_floor
  at_risk(first.counts[at], first.is_at_floor, threshold)
    + at_risk(second.counts[at], second.is_at_floor, threshold)
    - at_risk(first.counts[at] + second.counts[at], stays_at_floor, threshold)
}

fn estimate_group(members: [Line], threshold: Threshold) -> Estimate {
  var merged = copy members[0], rescued = 0
  for member in members[1..] {
    rescued += estimate_pair(merged, member, threshold).rescued
    for at, count in member.counts { merged.counts[at] += count }
    merged.filled = filled_cells(merged.counts)
    merged.is_at_floor = merged.is_at_floor and member.is_at_floor
  }

  Estimate { rescued, size: merged.counts[merged.counts.size - 1] }
}

// A small cell is hidden, and any cell of a line at its floor may be, to cover the line's total.
fn at_risk(count: Int, is_at_floor: Bool, threshold: Threshold) -> Int {
  if is_at_floor or is_small(count, threshold) { count } else { 0 }
}

// Returns the merged group.
fn apply(edit tree: Tree, merge: Merge, names: [Text]) -> Branch {
  match merge {
    :pair(first, second) => tree.add_group(
      [first, second],
      pair_name(tree, first, second, names),
    ) catch _ {
      panic("pair_name chooses a free name")
    }
    :open_group(group) => {
      tree.toggle_merged(group)
      group
    }
  }
}

fn pair_name(tree: Tree, first: Node, second: Node, names: [Text]) -> Text {
  var name: Text = unicode.trim("{first.name()} + {second.name()}")
  if name.char_count() > max_joined_name_chars {
    members = names.filter(each => tree.holds(first, each) or tree.holds(second, each))
    if members.size > 2 { name = "{members[0]} + {members.size - 1} more" }
  }

  while tree.has_group_named(name) { name.add(" (new)") }
  name
}
