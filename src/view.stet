// What the screen shows, and what each key does.
import extra/term_ui as ui
import extra/tui { Run, Style }
import ./app { App, Offer }
import ./dialogs
import ./draft { PerAxis }
import ./sheet { Sheet }
import ./suggest { Suggestion }
import ./table_view { covering_style, muted, small_style }
import ./tree { Node }
import ./workspace { Workspace }

const save_interval = 500ms
const side_width: ui.Length = :percent(30)

pub fn show(edit app: App, edit files: Workspace) {
  // No key is read while the view runs, so it never does a search itself.
  claim suggest.merges never called

  autosave(edit app, edit files)
  ui.intercept_keys(_ => {
    app.notice.clear()
    false
  })

  if copy app.offer is some(offer) {
    offer_screen(edit app, offer)
  } else {
    tree_screen(edit app, files)
  }

  if ui.is_pressed(:char('v')) { app.is_peeking = not app.is_peeking }
  if ui.is_pressed(:char('?'), help: "keys") { app.dialog = :help }
  if ui.is_pressed(:char('q'), help: "quit") { ui.quit() }
  if app.save_failure is some(reason) {
    ui.text(" Groups not saved: {reason}", style: ui.theme().error)
  }

  ui.key_help()
  dialogs.show(edit app, files)
}

// This comes before the next key is handled, since that may start an export which holds the program
// up until it's killed. The timer tries a failed save again, and notices what happens to the file
// between keys.
fn autosave(edit app: App, edit files: Workspace) {
  if ui.every("save", save_interval) or app.save_failure is none {
    app.save_failure = none
    files.save_changes(app.sheet.plan) catch e { app.save_failure = "{e}" }
  } else {
    // The warning goes as soon as the file holds the plan, as it may after an undo.
    files.reread_groups() catch _ { return }
    if files.was_seen_to_hold(app.sheet.plan) { app.save_failure = none }
  }
}

fn tree_screen(edit app: App, files: Workspace) {
  claim before table_view.draw(_, _, _, is_peeking) { is_peeking == (old app).is_peeking }

  summary(app.sheet.value, app.is_peeking)
  ui.row(height: :fill, () => {
    tree_panel(edit app, files.fields)
    selected = PerAxis {
      rows: app.highlighted_lines(:rows),
      columns: app.highlighted_lines(:columns),
    }

    table_panel("Table", app.sheet.value, selected, app.is_peeking)
  })

  status_line(app, app.sheet.value)
  tree_keys(edit app)
  if ui.is_pressed(:char('e'), help: "export") { dialogs.start_export(edit app, files) }
}

fn offer_screen(edit app: App, offer: Offer) {
  claim before table_view.draw(_, _, _, is_peeking) { is_peeking == (old app).is_peeking }

  preview = offer.preview.value
  summary(preview, app.is_peeking)
  ui.row(height: :fill, () => {
    ui.panel("Suggested merges", width: side_width, () => {
      suggestions = offer.suggestions.value
      app.preview(
        ui.list("offer", suggestions.size, offer.choice, at => offer_item(suggestions[at]))
      )
    })

    merge = offer.selected()
    var selected = PerAxis<List<Size>> { rows: [], columns: [] }
    selected.on(merge.axis) = preview.line_positions(merge.axis, :group(merge.group))
    table_panel("Preview", preview, selected, app.is_peeking)
  })

  status_line(app, preview)
  if ui.is_pressed(:enter, help: "merge") { app.accept_offer() }
  if ui.is_pressed(:escape, help: "back") { app.close_offer() }
}

fn offer_item(suggestion: Suggestion) {
  ui.text(Node.group(suggestion.group).name())
  ui.styled_text([
    Run { text: "  {signed(suggestion.more_records, "record")}", style: Style { color: :green } },
    Run { text: "\n  {signed(suggestion.more_cells, "count")}", style: muted },
  ])
}

fn signed(change: Int, noun: Str) -> Text {
  "{if change < 0 { "-" } else { "+" }}{change.abs().with_noun(noun, "{noun}s")}"
}

fn tree_keys(edit app: App) {
  if ui.is_pressed(:char(' '), help: "mark") { app.toggle_mark() }
  if ui.is_pressed(:escape) { app.clear_marks() }
  if ui.is_pressed(:char('g'), help: "group") { app.dialog = :new_group("") }
  if ui.is_pressed(:enter) { app.toggle_merged() }
  if ui.is_pressed(:char('m')) { app.dialog = :move(0) }
  if ui.is_pressed(:char('r')) { app.start_rename() }
  if ui.is_pressed(:char('d')) { app.dissolve() }
  if ui.is_pressed(:char('t')) { app.toggle_subtotals() }
  if ui.is_pressed(:char('u')) { app.undo() }
  if ui.is_pressed(:char('U')) { app.redo() }
  if ui.is_pressed(:char('s'), help: "suggest") {
    dialogs.start_search(edit app, app.table_query())
  }

  if ui.is_pressed(:char('S')) and app.selection_query() is some(query) {
    dialogs.start_search(edit app, query)
  }

  if ui.is_pressed(:char('/')) { app.dialog = :find("") }
  if ui.is_pressed(:left) { app.step_column(-1) }
  if ui.is_pressed(:right) { app.step_column(1) }
  if ui.is_pressed(:tab, help: "other tree") { app.switch_axis() }
  if ui.is_pressed(:char('+')) or ui.is_pressed(:char('=')) { app.step_threshold(1) }
  if ui.is_pressed(:char('-')) { app.step_threshold(-1) }
}

fn summary(sheet: Sheet, is_peeking: Bool) {
  detail = sheet.draft.detail
  total = sheet.draft.counts.grand_total()
  cells = detail.shown_cells + detail.small_cells + detail.covering_cells
  is_total_shown = is_peeking or not sheet.draft.public.hides_grand_total()
  whole: Text = if is_total_shown { "{total.with_commas()} records" } else { "records" }

  // This rounds down, so 100% means every record.
  records = "{detail.shown_records * 100 / total}% of {whole} shown"
  ui.row(gap: 2, padding: (1, 0), () => {
    ui.label("Threshold {sheet.plan.threshold}", style: Style { bold: true })
    ui.progress_bar(detail.shown_records, total, style: Style { color: :green })
    ui.label("{records}, in {detail.shown_cells.with_commas()} of {cells.with_commas()} counts")
  })
}

// Shows the notice until the next key, and otherwise the legend.
fn status_line(app: App, sheet: Sheet) {
  if not app.notice.is_empty() { return ui.text(" {app.notice}", style: Style { bold: true }) }

  detail = sheet.draft.detail
  legend: List<Run> = [
    Run {
      text: if app.is_peeking { " (n)" } else { " <{sheet.plan.threshold}" },
      style: small_style,
    },
    Run { text: " too small: {detail.small_cells}   " },
    Run { text: if app.is_peeking { "[n]" } else { "×" }, style: covering_style },
    Run { text: " hidden to cover them: {detail.covering_cells}   " },
    Run { text: "hidden totals: {detail.hidden_totals}" },
  ]
  ui.styled_text(legend, wraps: false)
}

fn tree_panel(edit app: App, fields: PerAxis<Text>) {
  ui.panel(fields.on(app.axis), width: side_width, () => {
    at = ui.list(
      app.axis.name,
      app.outline().size,
      app.cursors.on(app.axis),
      index => tree_item(app, app.outline()[index]),
    )
    app.move_cursor(at)
  })
}

// What isn't a line of the table is dimmed, unless it's an open group.
fn tree_item(app: App, node: Node) {
  lines = app.sheet.line_positions(app.axis, node)
  parent = app.tree().parent(node)
  is_absorbed = app.tree().merged.any(group => parent.starts_with(group))
  icon = match node {
    :category(_) => ""
    :group(branch) => if app.tree().merged.has(branch) { "■ " } else { "□ " }
  }

  note = if lines.is_empty() { " (no records)" } else { "" }
  style = Style {
    bold: node is :group(_) and not is_absorbed,
    dim: is_absorbed or lines.is_empty(),
  }

  mark = if app.marked.has(node) { "*" } else { " " }
  ui.label("{mark}{"  ".repeat(parent.size)}{icon}{node.name()}{note}", style: style)
}

fn table_panel(title: Str, sheet: Sheet, selected: PerAxis<List<Size>>, is_peeking: Bool) {
  subtotals_note = if sheet.plan.trees.rows.subtotals { " (Subtotals on)" } else { "" }
  peeking_note = if is_peeking { ", with its hidden counts" } else { "" }
  ui.panel("{title}{subtotals_note}{peeking_note}", width: :fill, () => {
    ui.canvas((edit frame) => table_view.draw(edit frame, sheet, selected, is_peeking))
  })
}
