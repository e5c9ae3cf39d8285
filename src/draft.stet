// What the analyst has chosen, and the table that comes of it.
import ./counts { Counts, is_in_line }
import ./cover
import ./floors { Floors }
import ./layout { Layout }
import ./published { Published, Threshold, is_small }
import ./tally { Tally }
import ./tree { Kind, Node, Tree }

pub type Axis = rows | columns

pub data PerAxis<T> { rows: T, columns: T }

pub fn PerAxis.on(self, axis: Axis) -> edit T {
  if axis is :rows { @rows } else { @columns }
}

pub fn categories(records: Tally, axis: Axis) -> [Text] {
  if axis is :rows { records.rows } else { records.columns }
}

pub const default_threshold = 5

pub data Plan {
  threshold: Threshold = default_threshold,
  trees: PerAxis<Tree> = PerAxis { rows: Tree {}, columns: Tree {} },
}

pub data Draft { layouts: PerAxis<Layout>, counts: Counts, public: Published, detail: Detail }

// Whether the line at this position holds a category. The totals, which come last, hold them all.
spec fn line_holds(tree: Tree, lines: [Node], at: Int, categories: [Text], category: Int) -> Bool {
  at == lines.size
    or (lines.get(at) is some(line)
      and categories.get(category) is some(name)
      and tree.holds(line, name))
}

spec fn true_count(
  records: Tally,
  plan: Plan,
  layouts: PerAxis<Layout>,
  row: Int,
  column: Int,
) -> Int {
  records.entries.sum(entry => {
    is_in_cell = line_holds(plan.trees.rows, layouts.rows.lines, row, records.rows, entry.row)
      and line_holds(
        plan.trees.columns, layouts.columns.lines, column, records.columns, entry.column,
      )
    if is_in_cell { entry.count } else { 0 }
  })
}

pub fn Draft.of(records: Tally, plan: Plan) -> Draft {
  // The table keeps to the chosen threshold, and each published cell counts just the records whose
  // categories are in its row and its column.
  claim result.public.threshold == plan.threshold
  claim result.public.cells.size == result.layouts.rows.lines.size + 1
  claim result.public.width == result.layouts.columns.lines.size + 1
  claim every row in 0..result.public.cells.size {
    every column in 0..result.public.width {
      if result.public.cells[row][column] is some(count) {
        count == true_count(records, plan, result.layouts, row, column)
      }
    }
  }

  // The sums that it protects are those of the rows' groups.
  claim result.public.sums == result.layouts.rows.sums

  // No published total says that each of the categories under it has exactly one record.
  claim every row, line in result.layouts.rows.lines {
    result.public.cells[row][result.public.width - 1]
      != records.rows.count(name => plan.trees.rows.holds(line, name))
  }

  claim every column, line in result.layouts.columns.lines {
    result.public.cells[result.public.cells.size - 1][column]
      != records.columns.count(name => plan.trees.columns.holds(line, name))
  }

  rows = Layout.of(plan.trees.rows, records.rows, with_subtotals: plan.trees.rows.subtotals)
  columns = Layout.of(plan.trees.columns, records.columns)
  counts = Counts.of(records.entries, rows, columns)

  floors = Floors.of(rows, columns)
  proposed = cover.propose(counts, floors, plan.threshold)
  public = Published.new(counts, floors, plan.threshold, proposed)
  detail = Detail.of(counts, public)
  Draft { layouts: PerAxis { rows, columns }, counts, public, detail }
}

// How much of the table survives. Totals and subtotals are counted only in `hidden_totals`.
pub data Detail {
  shown_records: Int = 0,
  shown_cells: Int = 0,  // Zeros aren't included.
  small_cells: Int = 0,
  covering_cells: Int = 0,
  hidden_totals: Int = 0,
}

fn Detail.of(counts: Counts, public: Published) -> Detail {
  var detail = Detail {}
  for row, cells in counts.cells {
    is_sum = counts.sums.is_result(row)
    for column, count in cells {
      is_hidden = public.cells[row][column] is none
      if is_sum or column == counts.width - 1 {
        if is_hidden { detail.hidden_totals += 1 }
      } else if is_small(count, public.threshold) {
        detail.small_cells += 1
      } else if is_hidden {
        detail.covering_cells += 1
      } else if count > 0 {
        detail.shown_cells += 1
        detail.shown_records += count
      }
    }
  }

  detail
}

// A heading for each line and then for the totals, no two of them alike. Where two would be, a
// subtotal's changes sooner than a group's, and a group's sooner than a category's.
pub fn headings(layout: Layout) -> List<Text> {
  var found: List<Text> = layout.lines.map(line => line.name()), taken = Set<Text>()
  found.push("Total")
  taken.add("Total")
  for kind in [Kind.category, Kind.group, Kind.subtotal] {
    for at in 0..layout.lines.size {
      if layout.kind(at) != kind { continue }
      if kind is :subtotal { found[at].add(" total") }
      while not taken.add(found[at]) { found[at].add(" ({kind.name})") }
    }
  }

  found
}
