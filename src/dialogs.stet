// The boxes that open over the main screen.
import extra/term_ui as ui
import ./app { App, Query }
import ./search { Search }
import ./tree { Branch, Node, Refusal }
import ./workspace { Workspace }

// A search that's over this soon opens no dialog, and keys typed ahead act on its suggestions.
const moment = 300ms
const search_poll_interval = 100ms

const help_text = """
  Up, Down     move in the tree. The table follows
  Left, Right  move across the table
  Tab          switch between the rows' and the columns' trees
  /            find a name
  Space, Esc   mark an item, or clear the marks
  g            put the marked items in a new group
  m            move them into a group, or out of one
  Enter        merge a group (■), or open it (□)
  r, d         rename or dissolve a group
  s, S         suggest merges for the table, or for this item
  t            turn the rows' subtotals on or off
  +, -         raise or lower the threshold
  v            view the hidden counts, on this screen only
  u, U         undo or redo
  e            export the table with its group definitions
  q            quit. The groups are saved as you go
  """

pub fn show(edit app: App, files: Workspace) {
  var open = app.dialog else return
  is_done = match edit open {
    :new_group(typed) => {
      title = "New group of {app.chosen().size.with_noun("item", "items")}"
      ask(title, edit typed, edit app, (edit state, name) => state.add_group(name))
    }
    :rename(group, typed) =>
      ask("Rename the group", edit typed, edit app, (edit state, name) => state.rename(group, name))
    :move(choice) => ask_destination(edit choice, edit app)
    :find(typed) => ask("Find", edit typed, edit app, (edit state, text) => state.find(text))
    :replace_export => confirm_export(edit app, files)
    :searching => searching(edit app)
    :help => help()
  }

  app.dialog = if is_done { none } else { open }
}

// Like the other dialogs, this returns true when it should close. A refusal leaves it open.
fn ask(title: Str, edit typed: Text, edit app: App, act: fn(edit App, Str) fails Refusal) -> Bool {
  var is_done = false
  ui.dialog("ask", title, () => {
    if ui.text_input("answer", edit typed) {
      is_done = attempt(edit app, (edit state) => act(edit state, typed))
    }

    if ui.is_pressed(:escape, help: "cancel") { is_done = true }
  })

  is_done
}

fn ask_destination(edit choice: Size, edit app: App) -> Bool {
  places = app.destinations()
  var is_done = false
  ui.dialog("move", "Move {app.chosen().size.with_noun("item", "items")} to", () => {
    choice = ui.list("places", places.size, choice, height: :fixed(min(places.size, 12)), at => {
      ui.label("{"  ".repeat(places[at].size)}{Node.group(places[at]).name()}")
    })

    if ui.is_pressed(:enter, help: "move") {
      is_done = attempt(edit app, (edit state) => state.move_to(places[choice]))
    }

    if ui.is_pressed(:escape, help: "cancel") { is_done = true }
  })

  is_done
}

fn attempt(edit app: App, act: fn(edit App) fails Refusal) -> Bool {
  act(edit app) catch refusal {
    app.tell(refusal.message)
    return false
  }

  true
}

pub fn start_search(edit app: App, query: Query) {
  Search.start(query)
  if search.outcome_within(moment) is some(outcome) {
    app.show_outcome(outcome)
  } else {
    app.dialog = :searching
  }
}

// A dialog takes every key, so the plan can't change under the search.
fn searching(edit app: App) -> Bool {
  var is_done = false
  ui.dialog("search", "Suggest merges", () => {
    ui.text("Searching. Escape stops it.")
    if ui.is_pressed(:escape, help: "stop") {
      Search.stop()
      is_done = true
    }

    if ui.is_pressed(:char('q'), help: "quit") { ui.quit() }
    if ui.every("poll", search_poll_interval) and Search.take_outcome() is some(outcome) {
      app.show_outcome(outcome)
      is_done = true
    }
  })

  is_done
}

pub fn start_export(edit app: App, files: Workspace) {
  is_there = files.has_export() catch e { return app.tell("Not exported: {e}") }
  if is_there { app.dialog = :replace_export } else { export(edit app, files) }
}

fn confirm_export(edit app: App, files: Workspace) -> Bool {
  var is_done = false
  ui.dialog("export", "Export", () => {
    ui.text("{files.paths.export.display()} is already there. Replace it?")
    if ui.is_pressed(:char('y'), help: "replace") {
      export(edit app, files)
      is_done = true
    }

    if ui.is_pressed(:char('n'), help: "keep") or ui.is_pressed(:escape) { is_done = true }
  })

  is_done
}

fn export(edit app: App, files: Workspace) {
  files.write_export(app.sheet.records.value, app.sheet.plan) catch e {
    return app.tell("Not exported: {e}")
  }

  app.tell("Exported the table and its groups to {files.paths.export.display()}.")
}

fn help() -> Bool {
  var is_done = false
  ui.dialog("help", "Keys", width: :fixed(66), () => {
    ui.text(help_text)
    is_done = ui.is_pressed(:escape, help: "close") or ui.is_pressed(:char('?'))
  })

  is_done
}
