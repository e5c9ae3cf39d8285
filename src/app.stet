// The state of the interface, and what the analyst can do to it. Nothing here uses a port.
import unicode
import ./draft { Axis, PerAxis, Plan }
import ./published { Threshold }
import ./sheet { Sheet }
import ./suggest { Suggestion }
import ./tally { Tally }
import ./tree { Branch, Node, Tree }

pub type Dialog =
  | new_group(typed: Text)
  | rename(group: Branch, typed: Text)
  | move(choice: Size)
  | find(typed: Text)
  | replace_export
  | searching
  | help

// Merges that the analyst is looking through. `preview` is what the selected one would give.
pub data Offer { suggestions: Frozen<List<Suggestion>>, choice: Size, preview: Frozen<Sheet> }

fn Offer.new(records: Frozen<Tally>, suggestions: Frozen<List<Suggestion>>, choice: Size) -> Offer {
  Offer {
    suggestions,
    choice,
    preview: Frozen.of(Sheet.new(records, suggestions.value[choice].plan)),
  }
}

pub fn Offer.selected(self) -> read Suggestion { @suggestions.value[@choice] }

// A search for merges. With `about`, it's only for those that take in that line.
pub data Query { records: Frozen<Tally>, plan: Plan, about: (Axis, Node)? }

pub type Outcome = found(Offer) | nothing | failed(Text)

// This can take minutes. It includes the first preview, which is slow too in a large table.
pub fn Query.answer(self) -> Outcome {
  found = suggest.merges(@records.value, @plan, @about)
  if found.is_empty() { :nothing } else { :found(Offer.new(@records, Frozen.of(found), 0)) }
}

pub type App {
  pub readonly sheet: Frozen<Sheet>,
  // The axis whose tree is on the screen.
  pub readonly axis: Axis = :rows,
  // A position in each axis's outline.
  pub readonly cursors: PerAxis<Size> = PerAxis { rows: 0, columns: 0 },
  // Nodes of the tree that's on the screen. Any change of plan clears them.
  pub readonly marked: List<Node> = [],
  past: List<Frozen<Plan>> = [],
  undone: List<Frozen<Plan>> = [],
  pub readonly offer: Offer? = none,
  pub dialog: Dialog? = none,
  pub is_peeking: Bool = false,
  // What came of the last key.
  pub notice: Text = "",
  // Why the last save failed. It stays until the groups file holds the plan.
  pub save_failure: Text? = none,
}

pub fn App.new(take records: Tally, plan: Plan) -> App {
  App { sheet: Frozen.of(Sheet.new(Frozen.of(records), plan)) }
}

pub fn App.tree(self) -> read Tree { @sheet.plan.trees.on(@axis) }

pub fn App.outline(self) -> [Node] { @sheet.outlines.on(@axis) }

pub fn App.selected(self) -> Node { @selected_on(@axis) }

pub fn App.selected_on(self, axis: Axis) -> Node { @sheet.outlines.on(axis)[@cursors.on(axis)] }

pub fn App.selected_lines(self, axis: Axis) -> List<Size> {
  @sheet.line_positions(axis, @selected_on(axis))
}

pub fn App.highlighted_lines(self, axis: Axis) -> List<Size> {
  @selected_lines(axis) + @sheet.subtotal_positions(axis, @selected_on(axis))
}

pub fn App.move_cursor(edit self, at: Size) { @cursors.on(@axis) = at }

// If the node has gone, the cursor stays as near as it can to where it was.
fn App.select(edit self, axis: Axis, node: Node) {
  outline = @sheet.outlines.on(axis)
  @cursors.on(axis) = outline.find(node) else min(@cursors.on(axis), outline.size - 1)
}

// Selects the next item whose name has this text, going round to the top if need be.
pub fn App.find(edit self, text: Str) {
  wanted = unicode.lower(text)
  for step in 1..=@outline().size {
    at = (@cursors.on(@axis) + step) % @outline().size
    if unicode.lower(@outline()[at].name()).contains(wanted) { return @move_cursor(at) }
  }

  @tell("Nothing in this tree has that in its name.")
}

pub fn App.switch_axis(edit self) {
  @axis = if @axis is :rows { :columns } else { :rows }
  @clear_marks()
}

// Selects the table's next or previous column, whichever tree is on the screen.
pub fn App.step_column(edit self, step: Int) {
  at = (@selected_lines(:columns).first() else 0) + step
  if @sheet.draft.layouts.columns.lines.get(at) is some(line) { @select(:columns, copy line) }
}

fn App.show_plan(edit self, plan: Plan) {
  (row, column) = (@selected_on(:rows), @selected_on(:columns))
  @sheet = Frozen.of(Sheet.new(@sheet.records, plan))
  @select(:rows, row)
  @select(:columns, column)
  @clear_marks()
  @close_offer()
}

// Every change that can be undone comes through here.
fn App.change_plan(edit self, plan: Plan) {
  if plan != @sheet.plan {
    @past.push(Frozen.of(@sheet.plan))
    @undone.clear()
  }

  @show_plan(plan)
}

// `change` returns the node to select afterward.
fn App.change_tree<E>(edit self, change: fn(edit Tree) -> Node fails E) {
  var plan = copy @sheet.plan
  node = change(edit plan.trees.on(@axis))
  @change_plan(plan)
  @select(@axis, node)
}

pub fn App.undo(edit self) {
  plan = @past.pop() else return @tell("There's nothing to undo.")
  @undone.push(Frozen.of(@sheet.plan))
  @show_plan(plan.value)
}

pub fn App.redo(edit self) {
  plan = @undone.pop() else return @tell("There's nothing to redo.")
  @past.push(Frozen.of(@sheet.plan))
  @show_plan(plan.value)
}

pub fn App.tell(edit self, notice: Str) { @notice = notice }

pub fn App.step_threshold(edit self, step: Int) {
  current = @sheet.plan.threshold
  if current.checked_add(step) is some(next) and Threshold.of(next) is some(threshold) {
    @change_plan(Plan { ..@sheet.plan, threshold })
  } else {
    @tell("The threshold can't go past {current}.")
  }
}

pub fn App.toggle_subtotals(edit self) {
  var plan = copy @sheet.plan
  plan.trees.rows.subtotals = not plan.trees.rows.subtotals
  @change_plan(plan)
}

// This moves down too, so that a run of items can be marked with one key.
pub fn App.toggle_mark(edit self) {
  node = @selected()
  if @marked.has(node) { @marked.retain(each => each != node) } else { @marked.push(node) }
  @move_cursor(min(@cursors.on(@axis) + 1, @outline().size - 1))
}

pub fn App.clear_marks(edit self) { @marked.clear() }

// What grouping and moving act on.
pub fn App.chosen(self) -> List<Node> {
  if @marked.is_empty() { [@selected()] } else { @marked }
}

pub fn App.add_group(edit self, name: Str) {
  nodes = @chosen()
  @change_tree((edit groups) => :group(groups.add_group(nodes, name)))
}

pub fn App.rename(edit self, group: Branch, name: Str) {
  @change_tree((edit groups) => :group(groups.rename(group, name)))
}

// The top level, and then every group.
pub fn App.destinations(self) -> List<Branch> {
  var found: List<Branch> = [[]]
  for node in @outline() {
    if node is :group(group) { found.push(group) }
  }

  found
}

pub fn App.move_to(edit self, destination: Branch) {
  nodes = @chosen()
  @change_tree((edit groups) => {
    groups.move(nodes, destination)
    if nodes[0] is :group(moved) { :group(destination + moved.last_items(1)) } else { nodes[0] }
  })
}

fn App.selected_group(edit self) -> Branch? {
  if @selected() is :group(group) { return group }
  @tell("That isn't a group. To make one, mark items with Space and press g.")
  none
}

pub fn App.start_rename(edit self) {
  group = @selected_group() else return
  @dialog = :rename(group, @selected().name())
}

pub fn App.toggle_merged(edit self) {
  group = @selected_group() else return
  @change_tree((edit groups) => {
    groups.toggle_merged(group)
    :group(group)
  })
}

pub fn App.dissolve(edit self) {
  group = @selected_group() else return
  @change_tree((edit groups) => {
    groups.dissolve(group)
    :group(group)
  })
}

pub fn App.table_query(self) -> Query {
  Query { records: @sheet.records, plan: @sheet.plan, about: none }
}

pub fn App.selection_query(edit self) -> Query? {
  if @selected_lines(@axis) is [at] {
    return Query { ..@table_query(), about: (@axis, @sheet.draft.layouts.on(@axis).lines[at]) }
  }

  @tell("Select just one row or column of the table.")
  none
}

pub fn App.show_outcome(edit self, outcome: Outcome) {
  match outcome {
    :found(offer) => @offer = offer
    :nothing => @tell("No single merge was found that would reveal more.")
    :failed(reason) => @tell("The search failed: {reason}")
  }
}

pub fn App.preview(edit self, choice: Size) {
  if @offer is some(open) and open.choice != choice {
    @offer = Offer.new(@sheet.records, open.suggestions, choice)
  }
}

pub fn App.accept_offer(edit self) {
  open = @offer.take() else return
  suggestion = open.selected()
  @change_plan(suggestion.plan)
  @axis = suggestion.axis
  @select(@axis, :group(suggestion.group))
  @tell("Merged. Press r to rename the group, or u to undo.")
}

pub fn App.close_offer(edit self) { @offer = none }
