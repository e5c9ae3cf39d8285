// Starts searches in the built program that would take many seconds, and stops them.
import exec
import io
import random
import settings
import tasks
import extra/tui

// `screen` is a terminal emulator, which plays the program's output.
type Grouper { child: exec.Child, screen: tui.Pane }

fn Grouper.start() -> Grouper {
  program = settings.program("PROGRAM") else panic("PROGRAM isn't set")
  options = exec.Start {
    input: :terminal,
    output: :terminal,
    rows: 24,
    columns: 80,
    input_permit: exec.any_input(),
  }

  :started(child) = exec.start("{program} in.csv", options) else panic("it didn't start")
  var grouper = Grouper { child, screen: tui.Pane.new(80, 24, 0) }
  grouper.press("", 60s, text => text.contains("q quit"))
  grouper
}

fn Grouper.text(self) -> Text { @screen.frame(0).text() }

fn Grouper.send(self, keys: Str) {
  terminal = Exec.stream(@child, :input) else panic("it has no terminal")
  terminal.add(keys.bytes)
}

// Returns whether the screen came to pass the test within this time.
fn Grouper.watch(edit self, limit: Duration, is_awaited: fn(Str) -> Bool) -> Bool {
  terminal = Exec.stream(@child, :input) else panic("it has no terminal")
  tasks.limit_waits(limit, () => {
    while not is_awaited(@text()) {
      output = terminal.next() catch _ { none }
      _ = @screen.push(output else return false)
    }

    true
  })
}

fn Grouper.press(edit self, keys: Str, limit: Duration, is_awaited: fn(Str) -> Bool) {
  @send(keys)
  if not @watch(limit, is_awaited) { panic("{limit} after {keys}, it showed {@text()}") }
}

fn Grouper.search(edit self, key: Str) {
  @press(key, 2s, text => text.contains("Searching") and text.contains("Escape stops"))
}

fn Grouper.end(edit self, key: Str, code: Int) {
  start = Clock.monotonic()
  @send(key)
  _ = @watch(1s, _ => false)  // It can't end while the terminal's buffer is full.
  if exec.wait_for_end(@child) != :exited(code) { panic("it didn't exit with {code}") }
  if Clock.monotonic() - start > 1s { panic("it took more than a second to end") }
}

fn save_records(count: Int, blocks: Int, kinds: Int) {
  var rng = random.new(1), text = "neighborhood,type\n"
  for _ in 0..count {
    text.add("Block {rng.below(blocks)},Type {rng.below(kinds)}\n")
  }

  io.save("in.csv", text)
}

const groups = `{"threshold":5,"trees":{"type":{"branches":{"Type 0":["Street"]}}}}`

// Whatever is typed during the search, Escape brings back the table as it was, and `quit_key` ends
// the program.
fn stop_searches(search_key: Str, quit_key: Str, exit_code: Int) {
  io.save("groups.json", groups)
  var grouper = Grouper.start()
  before = grouper.text()
  grouper.search(search_key)
  grouper.press("+ gWest\r\tdu\x1b", 1s, text => text == before)
  if grouper.watch(2s, text => text != before) { panic("it went on to show {grouper.text()}") }

  grouper.search(search_key)
  grouper.end(quit_key, exit_code)
  if io.read_text("groups.json") != groups { panic("the groups were changed") }
}

fn main() {
  // Here the time goes on ranking pairs of lines.
  save_records(400_000, 10_000, 20)
  stop_searches("s", "q", 0)

  // Here it goes on trying merges.
  save_records(1_000_000, 2000, 2000)
  stop_searches("S", "\x03", 130)
}
