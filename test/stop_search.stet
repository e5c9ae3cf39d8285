// Starts searches in the built program that would take many seconds, and stops them.
import io
import random
import ./driver { Grouper }

fn start_search(edit grouper: Grouper, key: Str) {
  grouper.press(key, 2s, text => text.contains("Searching") and text.contains("Escape stops"))
}

fn save_records(count: Int, blocks: Int, kinds: Int) {
  var rng = random.new(1), text = "neighborhood,type\n"
  for _ in 0..count {
    text.add("Block {rng.below(blocks)},Type {rng.below(kinds)}\n")
  }

  io.save("in.csv", text)
}

const groups = `{"threshold":5,"trees":{"type":{"branches":{"Type 0":["Street"]}}}}`

// Whatever is typed during the search, Escape brings back the table as it was, and `quit_key` ends
// the program.
fn stop_searches(search_key: Str, quit_key: Str, exit_code: Int) {
  io.save("groups.json", groups)
  var grouper = Grouper.start(60s)
  before = grouper.text()
  start_search(edit grouper, search_key)
  grouper.press("+ gWest\r\tdu\x1b", 1s, text => text == before)
  if grouper.watch(2s, text => text != before) { panic("it went on to show {grouper.text()}") }

  start_search(edit grouper, search_key)
  grouper.end(quit_key, 1s, exit_code)
  if io.read_text("groups.json") != groups { panic("the groups were changed") }
}

fn main() {
  // Here the time goes on ranking pairs of lines.
  save_records(400_000, 10_000, 20)
  stop_searches("s", "q", 0)

  // Here it goes on trying merges.
  save_records(1_000_000, 2000, 2000)
  stop_searches("S", "\x03", 130)
}
