// A Session runs the view with no terminal.
import random
import system { FakeDisk }
import tasks
import ./draft { Plan }
import ./helpers {
  base_and, districts, four_places, merging, noise_and_potholes, north, one_noise_each, outer,
  records_of, south, town,
}
import ./search { Search }
import ./tally { Tally }
import ./workspace { Paths }

with Fs, Disk, FileInfo, FileControl = FakeDisk.new(), Search = search.Latest.new()

const up = "\x1b[A"
const down = "\x1b[B"
const right = "\x1b[C"
const left = "\x1b[D"

type Desk { app: App, files: Workspace, session: ui.Session }

// With no plan, it has the saved one, as the next session would.
fn Desk.new(records: Tally = town(), plan: Plan? = none, size: (Int, Int) = (80, 24)) -> Desk {
  paths = Paths { records: "in.csv", groups: "groups.json", export: "out.csv" }
  files = Workspace.open(paths, PerAxis<Text> { rows: "area", columns: "type" })
  Desk { app: App.new(records, plan else files.saved_plan()), files, session: ui.Session.new(size) }
}

// Returns the screen, with each run of spaces and line breaks as one space.
fn Desk.press(edit self, keys: Str) -> Text {
  tasks.cancel_when(() => @press_while_busy(keys), () => search.serve())
}

// Nothing does the searches meanwhile, so each is as slow as the test likes.
fn Desk.press_while_busy(edit self, keys: Str) -> Text {
  @session.send_keys(keys, uses_alt: false)
  @frame().text().words().list().join(" ")
}

fn Desk.frame(edit self) -> tui.Frame {
  @session.render((edit provider) => with ui.View = edit provider { show(edit @app, edit @files) })
}

fn exported() -> Text { Fs.files["out.csv"].utf8_lossy() }

// No single merge brings back all of the small counts.
fn sparse_town() -> Tally {
  records_of([[10, 30, 2], [20, 40, 3], [1, 60, 70], [80, 1, 90]])
}

// What's shown and what's hidden

test "the screen says how much survives, and follows the threshold" {
  var desk = Desk.new()
  screen = desk.press("")
  expect screen.contains("92% of 455 records shown, in 7 of 11 counts")
  expect screen.contains("Ash × 30 <5 42") and screen.contains("<5 too small: 2")
  expect desk.press("+").contains("Ash × 30 <6 42")
  expect desk.press("----").contains("100% of 455")
  expect desk.press("-").contains("The threshold can't go past 2.")
  expect not desk.press(down).contains("can't go past")
}

test "the largest threshold hides everything, and can't be raised" {
  var desk = Desk.new(town(), Plan { threshold: Int.max_value() })
  screen = desk.press("+")
  expect screen.contains("can't go past") and screen.contains(" 0% of records")
  expect desk.press("v").contains(" 0% of 455")
}

test "v shows the hidden counts, and hides them again" {
  var desk = Desk.new()
  expect desk.press("v").contains("Ash [10] 30 (2) 42")
  expect desk.press("v").contains("Ash × 30 <5 42")
}

test "a total with one record for each of its categories is hidden, though it isn't small" {
  var desk = Desk.new(base_and(one_noise_each(outer)), merging(outer))
  screen = desk.press("")
  expect screen.contains("Outer × 0 ×") and screen.contains("hidden totals: 2")
  expect screen.contains("80% of 77 records shown, in 3 of 5 counts")
  expect desk.press("v").contains("Outer [5] 0 [5]")
  expect desk.press("v+").contains("Outer <6 0 <6")
}

fn shows_a_hidden_count(screen: Str) -> Bool {
  any digit in 0..10 { screen.contains("({digit}") or screen.contains("[{digit}") }
}

test "a preview hides its counts too, until v is pressed" {
  var desk = Desk.new(sparse_town())
  screen = desk.press("s")
  expect screen.contains("Preview") and not shows_a_hidden_count(screen)
  expect not shows_a_hidden_count(desk.press(down))
  expect shows_a_hidden_count(desk.press("v"))
  expect not shows_a_hidden_count(desk.press("v"))
}

test "no key but v shows a hidden count, on any screen" (choices: List<u8>) {
  keys: List<Text> =
    [down, right, "\r", "\t", "\x1b", "gA\r"] + "sS gmrdtuU+-/?eyn".char_list().map(key => "{key}")
  var desk = Desk.new(sparse_town())
  for choice in choices.first_items(30) {
    expect not shows_a_hidden_count(desk.press(keys[choice % keys.size]))
  }
}

test "the top line leaves out a hidden grand total, until v is pressed" {
  var desk = Desk.new(noise_and_potholes([("Ash", 12, 0), ("Bay", 0, 1)]))
  expect desk.press("").contains(" 92% of records shown, in 1 of 2 counts")
  expect desk.press("v").contains(" 92% of 13 records shown, in 1 of 2 counts")
  desk = Desk.new(noise_and_potholes([("Ash", 2, 1)]))
  expect desk.press("").contains(" 0% of records shown, in 0 of 2 counts")
  desk = Desk.new(noise_and_potholes(four_places))
  expect desk.press("").contains(" 100% of 221 records shown, in 8 of 8 counts")
}

test "the top line of a preview leaves out a hidden grand total" {
  var desk =
    Desk.new(noise_and_potholes([("Ash", 12, 0), ("Bay", 0, 1), ("Cove", 3, 0), ("Dell", 4, 0)]))
  screen = desk.press("s")
  expect screen.contains("Cove + Dell 7 0 7")
  expect screen.contains(" 95% of records shown, in 2 of 3 counts")
}

fn numbers_in(screen: Str) -> List<Int> {
  screen
    .replace(",", "")
    .replace("│", " ")
    .split_in(ascii_set(" []()"))
    .filter_map(word => word.parse_digits(10))
}

// The large counts are too large to be mistaken for a percentage or a number of cells. What a
// suggestion gains has a sign, so it isn't among the numbers.
test "without v, any count that's anywhere on the screen is one that its table publishes" (
  seed: u64,
) {
  var rng = random.new(seed)
  rows = List.filled_by(1 + rng.below(4), _ => {
    List.filled_by(3, _ => [0, 0, 0, 1, 4, 200 + rng.below(2000)][rng.below(6)])
  })

  // A small count that's alone in its row and its column needs the grand total as cover.
  records = records_of(rows + [[0, 0, each(0, 300), 1]])
  var desk = Desk.new(records, districts(subtotals: false), (120, 24))
  for _ in 0..8 {
    screen = desk.press(["s", "s", down, "\r", "\x1b", "t", "+", "-", "u", "vv"][rng.below(10)])
    sheet = desk.app.offer?.preview else desk.app.sheet
    for number in numbers_in(screen) {
      expect number < 200 or sheet.draft.public.cells.any(row => row.has(number))
    }
  }
}

// Moving about, and editing groups

test "each tree keeps its own selection" {
  var desk = Desk.new()
  _ = desk.press("{down}{right}\t{down}")
  expect desk.app.selected() == :category("Rats")
  _ = desk.press("\t")
  expect desk.app.selected() == :category("Bay")
}

test "/ finds the next name that matches, and ? lists the keys" {
  var desk = Desk.new()
  _ = desk.press("/E\r/E\r/E\r")
  expect desk.app.selected() == :category("Cove")
  expect desk.press("/z\r").contains("Nothing in this tree")
  expect desk.press("?").contains("undo or redo") and not desk.press("?").contains("undo or redo")
}

test "marked items become a merged group, which can be opened, renamed and dissolved" {
  var desk = Desk.new()
  expect desk.press("  g").contains("New group of 2 items")
  expect desk.press("West\r").contains("West 30 70 5 105")
  screen = desk.press("\r")
  expect screen.contains("□ West") and screen.contains("Ash × 30 <5 42")
  expect desk.press("\rrern quarter\r").contains("Western quarter 30 70 5 105")
  _ = desk.press("d")
  expect desk.app.sheet.plan == Plan {}
  expect desk.press(each("d", "r", "\r")).contains("That isn't a group.")
}

test "Space takes a mark back, and Escape closes a dialog before it clears the marks" {
  var desk = Desk.new(noise_and_potholes(four_places))
  expect desk.press("   {up} g").contains("New group of 2 items")
  expect not desk.press("\x1b").contains("New group")
  expect desk.app.marked == [:category("Ash"), :category("Bay")]
  _ = desk.press("\x1b")
  expect desk.press("g").contains("New group of 1 item ")
  _ = desk.press("West\re")
  expect exported().lines().has("West,50,60,110")
}

test "= raises the threshold, and Left stops at the first column" {
  var desk = Desk.new(noise_and_potholes(four_places))
  screen = desk.press("==")
  expect screen.contains("Threshold 7")
  expect screen.contains("81% of 221 records shown, in 4 of 8 counts")
  expect desk.press("u").contains("Threshold 6")
  _ = desk.press("{right}{left}{left}\tgLoud\re")
  expect exported().lines()[0] == "area by type,Loud,Pothole,Total"
}

test "columns are grouped in the other tree, and marks don't follow there" {
  var desk = Desk.new()
  expect desk.press(" \t{down}  gPests\r").contains("Ash 32 10 42")
}

test "items move into a group, but a group doesn't move into itself" {
  var desk = Desk.new()
  expect desk.press("gWest\r{down}{down}m{down}\r").contains("West 30 70 5 105")
  expect desk.press("\x1b[Hm{down}\r").contains("A group can't go inside itself.")
}

test "a name that's refused can be corrected or given up" {
  var desk = Desk.new()
  expect desk.press("g\r").contains("A group needs a name.")
  expect desk.press("A\rgA\r").contains("Another group already has that name.")
  expect not desk.press("\x1b").contains("New group") and desk.app.tree().groups().size == 1
}

test "changes are undone and redone, until a new one is made" {
  var desk = Desk.new()
  _ = desk.press("  gWest\r+")
  changed = desk.app.sheet.plan
  expect desk.press("uuu").contains("nothing to undo") and desk.app.sheet.plan == Plan {}
  _ = desk.press("UU")
  expect desk.app.sheet.plan == changed
  expect desk.press("u-U").contains("nothing to redo")
}

test "no keys break the screen, at any size" (choices: List<u8>, width: u8, height: u8) {
  var desk = Desk.new(size: (width, height % 40))
  _ = desk.press("")
  for choice in choices.first_items(60) {
    events = desk.session.active_events()
    desk.session.send_event(events[choice % events.size])
    _ = desk.press("")
    expect desk.app.sheet.draft.counts.grand_total() == 455
    expect desk.app.marked.all(node => desk.app.outline().has(node))
  }
}

// Suggestions

test "a suggestion is previewed, and changes nothing until it's accepted" {
  var desk = Desk.new()
  screen = desk.press("s")
  expect screen.contains("+35 records") and screen.contains("Ash + Bay 30 70 5 105")
  expect desk.press("\x1b").contains("92% of 455") and desk.app.sheet.plan == Plan {}
  expect desk.press("s{down}\r").contains("100% of 455")
  expect desk.app.selected() == :group(["Noise + Rats"])
  expect desk.press("s").contains("No single merge")
  expect desk.press("u").contains("92% of 455")
}

test "the suggestion that's selected is the one that's previewed and accepted" {
  var desk = Desk.new(sparse_town())
  before = desk.app.sheet.draft.detail.shown_records
  choice = each(0..3)
  screen = desk.press("s{down.repeat(choice)}")
  promised = (desk.app.offer else panic("nothing was offered")).suggestions.value[choice]
  summary_text = "{(before + promised.more_records) * 100 / 407}% of 407"
  expect screen.contains(summary_text) and desk.press("\r").contains(summary_text)
  expect desk.app.sheet.plan == promised.plan
}

test "a suggestion that leaves fewer counts says so" {
  var desk = Desk.new(records_of([[2, 9, 9, 9, 9], [9, 20, 20, 20, 20]]))
  expect desk.press("s").contains("-1 count")
}

test "S suggests only merges of the selected line" {
  var desk = Desk.new()
  screen = desk.press("S")
  expect screen.contains("Ash + Bay") and not screen.contains("Noise + Rats")
}

test "S refuses an open group of several rows, and a category with no records" {
  var plan = Plan {}
  for place in ["Ash", "Bay", "Elm"] { plan.trees.rows.branches[place] = ["North"] }
  var desk = Desk.new(noise_and_potholes(four_places), plan)
  name: Str = each("North", "Elm")
  expect desk.press("/{name}\r").contains("Elm (no records)") and desk.app.selected().name() == name
  expect desk.press("S").contains("Select just one row or column of the table.")
}

// Slow searches

fn let_search_finish() {
  tasks.cancel_when(() => { _ = tasks.sleep(1m) }, () => search.serve())
}

// Returns the screen once any search has finished, and the screen has had time to notice.
fn Desk.wait(edit self) -> Text {
  let_search_finish()
  @session.advance(1s)
  @press("")
}

test "a slow search says so, and then offers what a quick one would" {
  key = each("s", "S")
  var quick = Desk.new(sparse_town()), slow = Desk.new(sparse_town())
  offered = quick.press(key)
  expect slow.press_while_busy(key).contains("Searching. Escape stops it.")
  slow.session.advance(1m)
  expect slow.press_while_busy("").contains("Searching")
  expect slow.wait() == offered
}

test "a slow search that finds nothing says so" {
  var desk = Desk.new()
  expect desk.press_while_busy("---s").contains("Searching")
  screen = desk.wait()
  expect screen.contains("No single merge") and not screen.contains("Searching")
}

test "q quits during a search" {
  var desk = Desk.new()
  expect desk.press_while_busy("sq").contains("Searching") and desk.session.has_quit()
}

test "whatever is typed during a search, stopping it leaves everything as it was" (seed: u64) {
  keys: List<Text> =
    [down, right, "\r", "\t", "gA\r"] + "sS mrdtuU+-=/?evy".char_list().map(key => "{key}")
  var rng = random.new(seed), desk = Desk.new(sparse_town())
  before = desk.press("+ ")
  (plan, files) = (desk.app.sheet.plan, Fs.files)
  _ = desk.press_while_busy(["s", "S"][rng.below(2)])
  for _ in 0..rng.below(10) {
    expect desk.press_while_busy(keys[rng.below(keys.size)]).contains("Searching")
  }

  // The search may have finished by now, with the screen yet to notice.
  if rng.below(2) == 0 { let_search_finish() }
  expect desk.press_while_busy("\x1b") == before and desk.wait() == before
  expect desk.app.sheet.plan == plan and Fs.files == files
}

test "a search after a stopped one keeps its promise about the table as it is now" {
  var desk = Desk.new(sparse_town())
  _ = desk.press_while_busy("s")
  let_search_finish()
  expect desk.press_while_busy("\x1b-s").contains("Searching")
  before = desk.app.sheet.draft.detail.shown_records
  _ = desk.wait()
  promised = (desk.app.offer else panic("nothing was offered")).selected().more_records
  expect desk.press("\r").contains("Threshold 4")
  expect desk.app.sheet.draft.detail.shown_records == before + promised
}

// Saving and exporting

test "each change to either tree is saved within a second, without quitting" {
  var desk = Desk.new()
  for keys in ["  gWest\r", "\r", "\t  gStreet\r", "+", "rs\r", "d", "u", "uuuuu", "U"] {
    before = desk.app.sheet.plan
    _ = desk.press(keys)
    desk.session.advance(1s)
    expect not desk.press("").contains("not saved")
    expect desk.app.sheet.plan != before and Desk.new().app.sheet.plan == desk.app.sheet.plan
  }
}

test "a new group is saved even if a search for merges starts at once" {
  var desk = Desk.new(sparse_town())
  expect desk.press("  gWest\rs").contains("Preview")
  expect Desk.new().app.tree().has_group_named("West")
}

test "wherever the program is stopped, the groups on the screen have been saved" (seed: u64) {
  keys: List<Text> =
    [down, "\r", "\t", "\x1b", "gA\r", "gB\r"] + " smrdtuU+-".char_list().map(key => "{key}")
  var rng = random.new(seed), desk = Desk.new(sparse_town())
  for _ in 0..20 {
    _ = desk.press(keys[rng.below(keys.size)])
    expect Desk.new().app.sheet.plan == desk.app.sheet.plan
  }
}

test "a full disk is reported, and the groups are saved once there's room" {
  var desk = Desk.new()
  Fs.free_bytes = 0
  expect desk.press("+e").contains("Not exported")
  desk.session.advance(1s)
  expect desk.press("").contains("Groups not saved")
  expect desk.press(down).contains("Groups not saved")

  Fs.free_bytes = 1 << 20
  desk.session.advance(1s)
  expect not desk.press("").contains("not saved") and Desk.new().app.sheet.plan.threshold == 6
}

test "whichever call fails, the groups are saved or I'm told, and they're saved in the end" (
  seed: u64,
) {
  var rng = random.new(seed), desk = Desk.new()
  for _ in 0..8 {
    Disk.failing_calls = [rng.below(80)]
    screen = desk.press(["+", "-", "gWest\r\x1b", "d", "u", "U"][rng.below(6)])
    Disk.failing_calls = []
    expect screen.contains("not saved") or Desk.new().app.sheet.plan == desk.app.sheet.plan

    if rng.below(2) == 0 {
      desk.session.advance(save_interval)
      expect not desk.press("").contains("not saved")
      expect Desk.new().app.sheet.plan == desk.app.sheet.plan
    }
  }
}

test "one failed call raises no warning, if the file holds my groups" {
  var desk = Desk.new()
  _ = desk.press("+")
  if each(false, true) { desk.session.advance(save_interval) }
  Disk.failing_calls = [each(0..80)]
  expect not desk.press(each("", down)).contains("not saved")
}

test "taking a change back doesn't end the warning, if the file has lost my groups" {
  var desk = Desk.new()
  _ = desk.press("  gEast\r")
  Fs.files["groups.json"] = copy `{"threshold":5,"trees":{}}`.bytes
  expect desk.press("+").contains("Groups not saved")
  expect desk.press(each("-", "u")).contains("Groups not saved")
}

// Whether the next session would open with what's on the screen.
fn Desk.would_reopen(self) -> Bool {
  next = Desk.new() catch _ { return false }
  Fs.files.has("groups.json") and next.app.sheet.plan == @app.sheet.plan
}

test "whatever something else does to the file, it isn't saved over, and I'm warned unless it has my groups" (
  seed: u64,
) {
  var rng = random.new(seed), desk = Desk.new()
  _ = desk.press("+")
  var mine = copy Fs.files["groups.json"]
  var versions = [
    `{"threshold":5,"trees":{}}`,
    `{"threshold":6,"trees":{"ward":{}}}`,
    `{"thre`,
  ].map(text => copy text.bytes)
  for _ in 0..12 {
    match rng.below(4) {
      0 => Fs.files["groups.json"] = versions[rng.below(versions.size)]
      1 => Fs.files.swap_remove("groups.json")
      else => {}
    }

    before = copy (Fs.files.get("groups.json") else mine)
    _ = desk.press(["", down, "+", "-", "t", "gWest\r\x1b", "d", "u", "U"][rng.below(9)])
    desk.session.advance(1s)
    is_warned = desk.press("").contains("Groups not saved")
    expect is_warned != desk.would_reopen()
    if before != mine {
      expect Fs.files["groups.json"] == before
    } else {
      expect not is_warned
      mine = Fs.files["groups.json"]
      versions.push(mine)
    }
  }
}

test "an export hides its counts even while they're on the screen, and asks before replacing" {
  var desk = Desk.new()
  expect desk.press("ve").contains("Exported") and exported().contains("Ash,hidden,30,hidden,42")
  expect desk.press("s\re").contains("Replace it?")
  expect not desk.press("n").contains("Exported") and exported().contains("hidden")
  expect desk.press("ey").contains("Exported")
    and exported().contains(`"Ash + Bay","30","70","5","105"`)
}

// Subtotals

test "t turns subtotals on and off from either tree, and can be undone" {
  var desk = Desk.new(noise_and_potholes(north + south), districts(subtotals: false))
  off = desk.press(each("", "\t"))
  expect off.contains("83% of 216") and not off.contains("Subtotals")
  expect off.contains("Ash <5 × 23") and off.contains("Cove × × 13")

  on = desk.press("t")
  expect on.contains("56% of 216 records shown, in 4 of 8 counts")
  expect on.contains("hidden totals: 0")
  expect on.contains("Subtotals") and on.contains("North total 33 60 93")
  expect desk.press("u") == off and desk.press("U") == on and desk.press("t") == off
  expect desk.press("?").contains("t turn the rows' subtotals on or off")
}

test "a subtotal's hidden counts look like any others" {
  var desk = Desk.new(noise_and_potholes(north[..1] + south), districts())
  screen = desk.press("")
  expect screen.contains("Ash <5 × 23") and screen.contains("North total <5 × 23")
  expect screen.contains("South total × × 123")
  expect desk.press("v").contains("South total [56] [67] 123")
}

test "a subtotal with one record for each of its categories is hidden, though it isn't small" {
  places: List<Text> = ["Fern", "Glen", "Holt", "Ivy", "Kew"]
  var desk = Desk.new(
    noise_and_potholes(places.map(place => (place, Size(1), Size(0))) + south),
    merging(places),
  )
  expect desk.press("\rt").contains("Outer total × 0 ×")
}

test "a preview has the subtotals, and so has the table once it's accepted" {
  var desk = Desk.new(noise_and_potholes(north + south + [("Elm", 2, 10)]), districts())
  screen = desk.press("s")
  expect screen.contains("+35 records") and screen.contains("+2 counts")
  expect screen.contains("Subtotals") and screen.contains("North total 35 70 105")
  expect desk.press("\re").contains("100% of 228")
  expect exported().contains("North total,35,70,105") and not exported().contains("hidden")
}

test "S takes an open group of one row for that row, even if it has a subtotal" {
  var desk = Desk.new(noise_and_potholes(north[..1] + south), districts())
  expect desk.press("S").contains("No single merge")
}

fn Desk.texts_in(edit self, has_style: fn(Style) -> Bool) -> List<Text> {
  runs = @frame().runs().flat_map(row => row)
  runs.filter(run => has_style(run.style)).map(run => run.text)
}

test "subtotals stand out, and are highlighted with their groups" {
  var desk = Desk.new(noise_and_potholes(north + south), districts())
  expect desk.texts_in(style => style.bold and style.italic)
    == ["North total", "33", "60", "93", "South total", "56", "67", "123"]
  expect desk.texts_in(style => style.underline) == ["Noise", "Ash", "Bay", "North total"]

  _ = desk.press("gCity\r\r")
  expect desk.texts_in(style => style.underline)
    == ["Noise", "Ash", "Bay", "North total", "City total"]
  _ = desk.press("{down}{down}")
  expect desk.texts_in(style => style.underline) == ["Noise", "Ash"]
}

test "selecting a group brings its subtotal into view, even on a page of nothing else" {
  groups: List<Text> = List.filled_by(40, depth => "Zone {depth}")
  var plan = districts()
  plan.trees.rows.branches = Map.of_pairs([("Ash", groups)])
  var desk = Desk.new(noise_and_potholes(north[..1]), plan)
  for group in groups {
    expect desk.press("").contains("{group} total <5")
    _ = desk.press(down)
  }
}
