// Runs the built program, PROGRAM, on a terminal of its own, for the Stet scripts beside this one.
import exec
import settings
import tasks
import extra/tui

// `screen` is a terminal emulator, which plays the program's output.
pub type Grouper { child: exec.Child, screen: tui.Pane }

// Opens in.csv, and waits for the first screen.
pub fn Grouper.start(limit: Duration) -> Grouper {
  program = settings.program("PROGRAM") else panic("PROGRAM isn't set")
  options = exec.Start {
    input: :terminal,
    output: :terminal,
    rows: 24,
    columns: 80,
    input_permit: exec.any_input(),
  }

  :started(child) = exec.start("{program} in.csv", options) else panic("it didn't start")
  var grouper = Grouper { child, screen: tui.Pane.new(80, 24, 0) }
  grouper.press("", limit, text => text.contains("q quit"))
  grouper
}

pub fn Grouper.text(self) -> Text { @screen.frame(0).text() }

fn Grouper.send(self, keys: Str) {
  terminal = Exec.stream(@child, :input) else panic("it has no terminal")
  terminal.add(keys.bytes)
}

// Returns whether the screen came to pass the test within this time.
pub fn Grouper.watch(edit self, limit: Duration, is_awaited: fn(Str) -> Bool) -> Bool {
  terminal = Exec.stream(@child, :input) else panic("it has no terminal")
  tasks.limit_waits(limit, () => {
    while not is_awaited(@text()) {
      output = terminal.next() catch _ { none }
      _ = @screen.push(output else return false)
    }

    true
  })
}

pub fn Grouper.press(edit self, keys: Str, limit: Duration, is_awaited: fn(Str) -> Bool) {
  @send(keys)
  if not @watch(limit, is_awaited) { panic("{limit} after {keys}, it showed {@text()}") }
}

pub fn Grouper.end(edit self, key: Str, limit: Duration, code: Int) {
  start = Clock.monotonic()
  @send(key)
  _ = @watch(limit, _ => false)  // It can't end while the terminal's buffer is full.
  if exec.wait_for_end(@child) != :exited(code) { panic("it didn't exit with {code}") }
  if Clock.monotonic() - start > limit { panic("it took more than {limit} to end") }
}
