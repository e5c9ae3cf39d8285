// The state of the interface, and what the analyst can do to it. Nothing here uses a port.
import ./draft { Axis, PerAxis, Plan }
import ./published { Threshold }
import ./sheet { Sheet }
import ./tally { Tally }
import ./tree { Node, Tree }

pub type App {
  pub readonly sheet: Frozen<Sheet>,
  // The axis whose tree is on the screen.
  pub readonly axis: Axis = :rows,
  // A position in each axis's outline.
  pub readonly cursors: PerAxis<Size> = PerAxis { rows: 0, columns: 0 },
  pub is_peeking: Bool = false,
  // What came of the last key.
  pub notice: Text = "",
}

pub fn App.new(take records: Tally, plan: Plan) -> App {
  App { sheet: Frozen.of(Sheet.new(Frozen.of(records), plan)) }
}

pub fn App.tree(self) -> read Tree { @sheet.plan.trees.on(@axis) }

pub fn App.outline(self) -> [Node] { @sheet.outlines.on(@axis) }

pub fn App.selected(self) -> Node { @selected_on(@axis) }

pub fn App.selected_on(self, axis: Axis) -> Node { @sheet.outlines.on(axis)[@cursors.on(axis)] }

pub fn App.selected_lines(self, axis: Axis) -> List<Size> {
  @sheet.lines_of(axis, @selected_on(axis))
}

pub fn App.move_cursor(edit self, at: Size) { @cursors.on(@axis) = at }

// If the node has gone, the cursor stays as near as it can to where it was.
fn App.select(edit self, axis: Axis, node: Node) {
  outline = @sheet.outlines.on(axis)
  @cursors.on(axis) = outline.find(node) else min(@cursors.on(axis), outline.size - 1)
}

pub fn App.switch_axis(edit self) {
  @axis = if @axis is :rows { :columns } else { :rows }
}

// Selects the table's next or previous column, whichever tree is on the screen.
pub fn App.step_column(edit self, step: Int) {
  at = (@selected_lines(:columns).first() else 0) + step
  if @sheet.draft.layouts.columns.lines.get(at) is some(line) { @select(:columns, line) }
}

fn App.show_plan(edit self, plan: Plan) {
  (row, column) = (@selected_on(:rows), @selected_on(:columns))
  @sheet = Frozen.of(Sheet.new(@sheet.records, plan))
  @select(:rows, row)
  @select(:columns, column)
}

pub fn App.step_threshold(edit self, step: Int) {
  threshold = Threshold.of(@sheet.plan.threshold + step) else {
    @notice = "The threshold can't go past {@sheet.plan.threshold}."
    return
  }

  @show_plan(Plan { ..@sheet.plan, threshold })
}
