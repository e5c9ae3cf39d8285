// These tests run the real main on a fake terminal. Time is simulated, so waiting takes no time.
import sockets { FakeSignals }
import system { FakeDisk, FakeEnv, FakeLog, FakeStdin, FakeStdout }
import unix { FakeTerminal }
import extra/tui
import ./helpers { four_places, north, south }

fn disk_with_records() -> FakeDisk {
  var disk = FakeDisk.new()
  disk.files["in.csv"] =
    concat(["neighborhood,type\n", "Ash,Rats\n".repeat(2), "Bay,Rats\n".repeat(7)])
  disk
}

with Env = FakeEnv { vars: Map(), arguments: ["in.csv"] },
  Fs, Disk, FileInfo, FileControl = disk_with_records(),
  Log = FakeLog.new(),
  Signals = FakeSignals.new(),
  Stdin = FakeStdin { input: [], stays_open: true },
  Stdout, Console = FakeStdout.new(),
  Terminal = FakeTerminal.new()

fn text_of(path: Str) -> Text { Fs.files[path].utf8_lossy() }

fn screen_text() -> Text {
  var screen = tui.Pane.new(80, 24, 0)
  _ = screen.push(Stdout.out)
  screen.frame(0).text()
}

fn export_with(arguments: Str) {
  Env.arguments = arguments.words().map(word => "{word}")
  Stdin.after(1s, "eq")
  expect main() == 0
}

fn write_noise_and_potholes(places: [(Text, Size, Size)]) {
  Fs.files["in.csv"] = copy "neighborhood,type\n".bytes
  for (place, noise, potholes) in places {
    Fs.files["in.csv"].extend(
      "{place},Noise\n".repeat(noise) + "{place},Pothole\n".repeat(potholes)
    )
  }
}

const example_records: [u8] = embed "../examples/four_places.csv"

// The table of those records, with subtotals for North and South.
const district_rows: List<Text> = [
  "Ash,hidden,hidden,23",
  "Bay,hidden,hidden,70",
  "North total,33,60,93",
  "Cove,6,7,13",
  "Dell,50,60,110",
  "South total,56,67,123",
  "Total,89,127,216",
  "",
]

test "the examples in README.md run as they're shown" {
  run_as_written()
  Fs.files["in.csv"] = copy example_records
  Stdin.after(1s, "  gNorth\req")
  expect main() == 0
  expect text_of("published.csv").replace("\r\n", "\n") == """
    neighborhood by type,Noise,Pothole,Total
    North,33,60,93
    Cove,6,7,13
    Dell,50,60,110
    Total,89,127,216

    Field,Category,Counted under,Group level 1
    neighborhood,Ash,North,North
    neighborhood,Bay,North,North
    neighborhood,Cove,Cove,
    neighborhood,Dell,Dell,
    type,Noise,Noise,
    type,Pothole,Pothole,

    """

  Stdin.after(1s, "\r{"\x1b[B".repeat(3)}  gSouth\r\rteyq")
  expect main() == 0
    and text_of("published.csv").lines()[1..9].map(line => "{line}") == district_rows
}

test "q quits, and the terminal is put back" {
  // If the q were lost, the program would rightly keep running.
  run_as_written()
  Stdin.after(1s, "+")
  Stdin.after(2s, "q")
  expect main() == 0 and Terminal.mode is :normal
  expect Stdout.out.contains("Rats")
}

test "Ctrl-C isn't a success" {
  run_as_written()
  Stdin.after(1s, "\x03")
  expect main() == 130
}

test "the terminal is put back after SIGTERM" {
  run_as_written()  // If the signal were lost, the program would rightly keep running.
  Signals.after(1s, :term)
  _ = main()
  expect Terminal.mode is :normal and Signals.exit_signal == :term
}

test "the program says so if there's no terminal" {
  Terminal.attached = false
  expect main() == 1 and Log.lines.any(line => line.contains("can't use the terminal"))
}

test "the program says why it can't start" {
  Fs.files["groups.json"] = copy "shopping list".bytes
  expect main() == 1 and Log.lines[0].contains("can't read the groups in")
  Env.arguments = ["in.csv", "--rows", "ward"]
  expect main() == 1 and Log.lines[1].contains("there's no column ward")
  Env.arguments = ["in.csv", "--threshold", "1"]
  expect main() == 2
}

test "the program names the group that a groups file has twice" {
  Fs.files["groups.json"] =
    copy `{"threshold":5,"trees":{"type":{"branches":{"a":["In"],"b":["N","In"]}}}}`.bytes
  expect main() == 1 and Log.lines[0].contains("more than one group is called In")
}

test "a groups file that has a column twice is refused, and left as it was" {
  groups = `{"threshold":5,"trees":{"type":{},"Type":{}}}`
  Fs.files["groups.json"] = copy groups.bytes
  expect main() == 1 and Log.lines[0].contains("the column Type is there more than once")
  expect text_of("groups.json") == groups
}

test "a stray quote is reported by its line, and a short row by its row" {
  (damaged, message) =
    each((`B"ay,Noise`, "on line 5"), ("Bay", "row 4 doesn't have as many cells as the header"))
  Fs.files["in.csv"] = "neighborhood,type\n\"Old\nTown\",Noise\n\n{damaged}\n".into_bytes()
  expect main() == 1 and Log.lines[0].contains(message)
}

test "a spreadsheet's empty rows change nothing in the export" {
  run_as_written()
  write_noise_and_potholes(four_places)
  export_with("in.csv --out plain.csv")
  Fs.files["in.csv"].extend(",\n".repeat(7) + " , \n\"\",\"\"\n,,,\n")
  export_with("in.csv")
  expect text_of("published.csv") == text_of("plain.csv")
  expect text_of("published.csv").contains("Total,94,127,221")
}

test "--threshold wins over the saved one, and is then saved in its place" {
  run_as_written()
  Fs.files["in.csv"] = concat(["neighborhood,type\n", "Ash,Rats\n".repeat(7)])
  (saved, asked) = (each(2, 5, 7, 8), each(2, 5, 7, 8))
  Fs.files["groups.json"] = concat([`{"trees":{},"threshold":`, "{saved}}"])
  expected: Str = if asked <= 7 { "Ash,7,7" } else { "Ash,hidden,hidden" }

  export_with("in.csv --threshold {asked} --out first.csv")
  export_with("in.csv --out second.csv")
  expect text_of("first.csv").contains(expected) and text_of("second.csv").contains(expected)
}

test "each option chooses its column or its file, and no other file is written" {
  run_as_written()
  records = Fs.files["in.csv"]
  export_with("in.csv --rows type --columns neighborhood --threshold 2 --groups g.json --out t.csv")
  expect Fs.files.keys().sorted() == ["g.json", "in.csv", "t.csv"]
  expect Fs.files["in.csv"] == records and text_of("g.json").contains(`"threshold": 2`)
  expect text_of("t.csv").starts_with("type by neighborhood,Ash,Bay,Total\r\nRats,2,7,9\r\n")
}

test "the records are left alone, even if they're named as the export or the groups" {
  run_as_written()
  records = Fs.files["in.csv"]
  Env.arguments = ["in.csv", "--out", "in.csv"]
  Stdin.after(1s, "ey")
  Stdin.after(2s, "q")
  expect main() == 0 and Stdout.out.contains("Not exported")
  Env.arguments = ["in.csv", "--groups", "in.csv", "--threshold", "9"]
  expect main() == 1 and Fs.files["in.csv"] == records
}

test "subtotals are off in older groups, and stay with their field while it gives the columns" {
  run_as_written()
  write_noise_and_potholes(north + south)
  branches = `{"Ash":["North"],"Bay":["North"],"Cove":["South"],"Dell":["South"]}`
  Fs.files["groups.json"] =
    concat([`{"threshold":5,"trees":{"neighborhood":{"merged":[],"branches":`, branches, "}}}"])
  export_with("in.csv --out before.csv")
  expect not text_of("before.csv").contains("North total")

  Stdin.after(1s, "tq")
  expect main() == 0

  Env.arguments = ["in.csv", "--rows", "type", "--columns", "neighborhood"]
  Stdin.after(1s, "+-eq")
  expect main() == 0 and not text_of("published.csv").contains("North total")

  export_with("in.csv --out after.csv")
  expect text_of("after.csv").lines()[1..9].map(line => "{line}") == district_rows
}

test "shares are of whichever field gives the rows" {
  run_as_written()
  write_noise_and_potholes(four_places)
  export_with("--shares in.csv --rows type --columns neighborhood")
  expect text_of("published.csv").lines()[4..10] == [
    "",
    "type by neighborhood (% of row),Ash,Bay,Cove,Dell,Total",
    "Noise,8.5,31.9,6.4,53.2,100.0",
    "Pothole,15.7,31.5,5.5,47.2,100.0",
    "Total,12.7,31.7,5.9,49.8,100.0",
    "",
  ]
}

test "--shares isn't saved, and changes nothing else in the export" {
  run_as_written()
  write_noise_and_potholes(four_places)
  Fs.files["groups.json"] = concat([
    `{"threshold":5,"trees":{"neighborhood":{"merged":[["South"]],"branches":`,
    `{"Ash":["North"],"Bay":["North"],"Cove":["South"],"Dell":["South"]}}}}`,
  ])
  Env.arguments = ["in.csv", "--shares"]
  Stdin.after(1s, "teq")
  expect main() == 0

  export_with("in.csv --out plain.csv")
  text = text_of("published.csv")
  parts = text.split_text("\r\n\r\n").list()
  expect parts.size == 3 and parts[1].lines().has("North total,38.8,61.2,100.0")
  expect text_of("plain.csv") == "{parts[0]}\r\n\r\n{parts[2]}"
}

test "groups and a threshold that were set just before SIGTERM are there the next time" {
  run_as_written()
  Env.arguments = ["in.csv", "--threshold", "10"]
  Stdin.after(1s, "  gWest\r")
  Signals.after(1100ms, :term)
  _ = main()

  Env.arguments = ["in.csv"]
  Stdin.after(1s, "eq")
  expect main() == 0 and Fs.files["published.csv"].contains("West,hidden,hidden")
}

test "a save that has just failed is made at the end, even after SIGTERM" {
  run_as_written()
  Disk.failing_changes = [0]
  Stdin.after(1s, "gWest\r")
  Signals.after(1100ms, :term)
  _ = main()
  expect Stdout.out.contains("not saved") and text_of("groups.json").contains("West")
}

test "groups that can't be saved are printed at the end" {
  run_as_written()
  Fs.free_bytes = 0
  Stdin.after(1s, "gWest\rq")
  expect main() == 1 and Stdout.out.contains(`"West"`)
}

const older_groups = `{"threshold":5,"trees":{}}`
const ctrl_c = "\x03"

// Between the two runs of keys, something else replaces the groups file, or with none deletes it.
fn run_meddled(first_keys: Str, groups: Str?, last_keys: Str) -> u8 {
  write_noise_and_potholes(four_places)
  Stdin.after(1s, first_keys)
  Stdin.after(1200ms, last_keys)
  tasks.cancel_when(
    () => main(),
    () => {
      _ = tasks.sleep(1100ms)
      if groups is some(text) {
        Fs.files["groups.json"] = copy text.bytes
      } else {
        Fs.files.swap_remove("groups.json")
      }

      _ = tasks.sleep(1m)
    },
  )
}

test "groups whose file was replaced are printed at the end, and the file is left alone" {
  run_as_written()
  expect run_meddled("  gEast\r", older_groups, each("+-q", "+uq", "q", "eq", ctrl_c)) == 1
  expect Stdout.out.contains(`"East"`) and text_of("groups.json") == older_groups
}

test "a groups file that was deleted is there again at the end" {
  run_as_written()
  key: Str = each("q", ctrl_c)
  expect run_meddled("  gEast\r", none, key) == if key == "q" { 0 } else { 130 }
  export_with("in.csv")
  expect text_of("published.csv").contains("East,38,60,98")
}

test "groups that I only looked at aren't lost either" {
  run_as_written()
  Fs.files["groups.json"] =
    copy `{"threshold":5,"trees":{"neighborhood":{"branches":{"Ash":["East"]}}}}`.bytes
  expect run_meddled("v", none, "q") == 0 and Fs.files.has("groups.json")
  expect run_meddled("v", older_groups, "q") == 1 and Stdout.out.contains(`"East"`)
}

test "with no key pressed, the warning comes when the file is changed, and goes when it's put back" {
  run_as_written()
  write_noise_and_potholes(four_places)
  trees = `{"neighborhood":{"branches":{"Ash":["North"],"Bay":["North"],"Elm":["North"]}}}`
  mine = concat([`{"threshold":5,"trees":`, trees, "}"])
  Fs.files["groups.json"] = mine
  Stdin.after(6s, "q")
  var warnings = List<Bool>()
  exit_code = tasks.cancel_when_with(
    edit warnings,
    () => main(),
    (edit seen) => {
      _ = tasks.sleep(1s)
      for groups in [mine.replace("5", "9"), mine] {
        Fs.files["groups.json"] = groups
        _ = tasks.sleep(2s)
        seen.push(screen_text().contains("Groups not saved"))
      }

      _ = tasks.sleep(1m)
    },
  )
  expect warnings == [true, false] and exit_code == 0
}

test "only looking makes no groups file" {
  run_as_written()
  Stdin.after(1s, "vq")
  expect main() == 0 and Fs.files.keys() == ["in.csv"]
}
