// A Session runs the view with no terminal.
import system { FakeDisk }
import ./draft { Plan }
import ./helpers { town }
import ./workspace { Paths }

with Fs, Disk, FileInfo, FileControl = FakeDisk.new()

const down = "\x1b[B"
const right = "\x1b[C"

type Desk { app: App, files: Workspace, session: ui.Session }

fn Desk.new(size: (Int, Int) = (80, 24)) -> Desk {
  paths = Paths { records: "in.csv", groups: "groups.json", export: "out.csv" }
  files = Workspace.open(paths, PerAxis<Text> { rows: "area", columns: "type" })
  Desk { app: App.new(town(), files.saved_plan()), files, session: ui.Session.new(size) }
}

// Returns the screen, with each run of spaces and line breaks as one space.
fn Desk.press(edit self, keys: Str) -> Text {
  @session.send_keys(keys, uses_alt: false)
  frame = @session.render((edit provider) => with ui.View = edit provider {
    show(edit @app, edit @files)
  })

  frame.text().words().list().join(" ")
}

test "the screen says how much survives, and follows the threshold" {
  var desk = Desk.new()
  screen = desk.press("")
  expect screen.contains("92% of 455 records shown, in 7 of 11 counts")
  expect screen.contains("Ash × 30 <5 42") and screen.contains("<5 too small: 2")
  expect desk.press("+").contains("Ash × 30 <6 42")
  expect desk.press("----").contains("100% of 455")
  expect desk.press("-").contains("The threshold can't go past 2.")
  expect not desk.press(down).contains("can't go past")
}

test "v shows the hidden counts, and hides them again" {
  var desk = Desk.new()
  expect desk.press("v").contains("Ash [10] 30 (2) 42")
  expect desk.press("v").contains("Ash × 30 <5 42")
}

test "each tree keeps its own selection" {
  var desk = Desk.new()
  _ = desk.press("{down}{right}\t{down}")
  expect desk.app.selected() == :category("Rats")
  _ = desk.press("\t")
  expect desk.app.selected() == :category("Bay")
}
