// A plan with all that the screen needs of it, worked out once and not for every frame.
import ./draft { Axis, Draft, PerAxis, Plan, categories, headings }
import ./tally { Tally }
import ./tree { Node }

pub type Sheet {
  pub readonly records: Frozen<Tally>,
  pub readonly plan: Plan,
  pub readonly draft: Draft,
  pub readonly outlines: PerAxis<List<Node>>,
  pub readonly headings: PerAxis<List<Text>>,
}
  // The table on the screen keeps to the threshold that's shown above it.
  claim @draft.public.threshold == @plan.threshold

pub fn Sheet.new(records: Frozen<Tally>, plan: Plan) -> Sheet {
  result = Draft.of(records.value, plan)
  Sheet {
    records,
    plan,
    outlines: PerAxis {
      rows: plan.trees.rows.outline(records.rows),
      columns: plan.trees.columns.outline(records.columns),
    },
    headings: PerAxis {
      rows: headings(result.layouts.rows),
      columns: headings(result.layouts.columns),
    },
    draft: result,
  }
}

// The positions of the ordinary lines that count this node's records, in order. An open group has
// several, and a category with no records has none.
pub fn Sheet.line_positions(self, axis: Axis, node: Node) -> List<Size> {
  var found = List<Size>()
  for at, name in categories(@records.value, axis) {
    if @plan.trees.on(axis).holds(node, name) { found.push(@draft.layouts.on(axis).line_of[at]) }
  }

  found.sort()
  found.dedup()
  found
}

// The positions of a group's subtotal and of those inside it, in order, so its own is the last.
pub fn Sheet.subtotal_positions(self, axis: Axis, node: Node) -> List<Size> {
  :group(branch) = node else return []
  layout = @draft.layouts.on(axis)
  var found = List<Size>()
  for at, line in layout.lines {
    if layout.sums.is_subtotal(at) and line is :group(inner) and inner.starts_with(branch) {
      found.push(at)
    }
  }

  found
}
