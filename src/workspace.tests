import file_details
import random
import system { FakeDisk }
import tasks
import unicode
import ./flaws { Flaw }
import ./helpers { town }

with Fs, Disk, FileInfo, FileControl = FakeDisk.new()

fn start(rows: Str = "area", columns: Str = "type", out: Path = "out.csv") -> Workspace {
  Workspace.open(
    Paths { records: "in.csv", groups: "groups.json", export: out },
    PerAxis<Text> { rows, columns },
  )
}

fn plan_with(group: Str) -> Plan {
  var plan = Plan { threshold: 7 }
  _ = plan.trees.rows.add_group([:category("Ash"), :category("Bay")], group)
  plan
}

fn save_new(take session: Workspace, group: Str) { session.save_changes(plan_with(group)) }

fn write_tree(tree: Str) {
  Fs.files["groups.json"] = concat([`{"threshold":5,"trees":{"area":`, tree, "}}"])
}

test "groups follow their column, and outlast a session on other columns" {
  save_new(start(), "West")
  save_new(start("ward", "month"), "Inner")
  expect start().saved_plan() == plan_with("West")
  expect start("type", "AREA").saved_plan().trees.columns == plan_with("West").trees.rows
}

test "a file that isn't a groups file is refused" {
  Fs.files["groups.json"] = copy each("area,type", `{}`, `{"threshold":1,"trees":{}}`).bytes
  expect start() fails json.Error { .. }
}

test "a groups file that may not be read isn't taken to be missing" {
  save_new(start(), "West")
  Fs.denied = ["groups.json"]
  expect start() fails io.Error { reason: :denied, .. }
}

test "groups that no edit could have made are refused" {
  write_tree(`{"branches":{"Ash":["In"],"Bay":["N","In"]},"merged":[["In"],["N","In"]]}`)
  expect start() fails Flaw.repeated_name("In")
  write_tree(`{"branches":{"Ash":["In","In"]}}`)
  expect start() fails Flaw.repeated_name("In")

  // Dissolving N would merge In.
  write_tree(`{"branches":{"Ash":["N","In"]},"merged":[["In"]]}`)
  expect start() fails Flaw.merged_but_empty("In")
  write_tree(`{"branches":{"Ash":["N"],"Ash":["In"]}}`)
  expect start() fails json.Error { .. }
}

test "a group with no name is refused" {
  write_tree(`{"branches":{"Ash":[""]},"merged":[[""]]}`)
  expect start() fails Flaw.nameless
}

test "groups that were written by hand apply under the column's name as the records spell it" {
  Fs.files["groups.json"] = copy `{"threshold":5,"trees":{"Area":{"branches":{"Ash":["N"]}}}}`.bytes
  expect start("Area").saved_plan().trees.rows.branch_of("Ash") == ["N"]
}

test "a groups file is used whole, with a name for each group, or else refused" (seed: u64) {
  var rng = random.new(seed), trees = Map<Text, Tree>(), places = List<(Axis, Text, Text)>()
  for at in 0..rng.below(4) {
    (axis, column) = [(Axis.rows, "Área"), (Axis.columns, "Type")][rng.below(2)]
    spelling = [column, unicode.lower(column), unicode.upper(column), " {column} "][rng.below(4)]
    group: Text = ["N{at}", "S {at}", "W{at}", "", "\u{a0}"][rng.below(5)]
    trees.get_or_insert(spelling, Tree {}).branches["{at}"] = [group]
    places.push((axis, "{at}", group))
  }

  Fs.files["groups.json"] = SavedGroups { threshold: 5, trees }.file_text().into_bytes()
  is_unclear = places.any(((_, _, group)) => unicode.trim(group).is_empty())
    or trees.size > Set.of(places.map(((axis, _, _)) => axis)).size
  session = start("Área", "Type") catch _ {
    expect is_unclear
    return
  }

  expect not is_unclear
  for (axis, category, group) in places {
    expect session.saved_plan().trees.on(axis).branch_of(category) == [group]
  }

  save_new(session, "West")
}

test "a power cut leaves the old groups or the new, and the new if the save had ended" {
  save_new(start(), "West")
  var session = start(), is_saved = true
  Disk.power_loss_after = each(0..12)
  session.save_changes(plan_with("Shore")) catch _ { is_saved = false }
  Disk.restart(each(0..10))
  found = start().saved_plan()
  expect found == plan_with("Shore") or (found == plan_with("West") and not is_saved)
}

test "when two sessions save at once, one is kept and the other is told" {
  session = start()
  saved = tasks.map(["West", "Shore"], group => {
    save_new(session, group) catch :groups_changed { return false }
    true
  })

  expect saved.count(is_saved => is_saved) == 1
  expect start().saved_plan() == plan_with(if saved[0] { "West" } else { "Shore" })
}

test "a save that failed after it had replaced the file doesn't cost me my groups" {
  save_new(start(), "West")
  var session = start()
  Disk.syncs_before_failure = 1  // The new file is synced, but its folder isn't.
  expect session.save_changes(Plan {}) fails io.Error { .. }
  expect start().saved_plan() == Plan {}

  Disk.syncs_before_failure = none
  wanted = each(plan_with("West"), plan_with("Shore"))  // She undoes the change, or makes another.
  session.save_changes(wanted)
  expect start().saved_plan() == wanted
}

test "two failed saves in a row aren't taken for somebody else's change" {
  save_new(start(), "West")
  var session = start()
  for group in ["Shore", "Hills"] {
    Disk.failing_changes = [each(0..12)]
    session.save_changes(plan_with(group)) catch io.Error(_) {}
  }

  Disk.failing_changes = []
  session.save_changes(plan_with("Pier"))
  expect start().saved_plan() == plan_with("Pier")
}

test "a change by hand isn't saved over, even if it has a mistake" {
  write_tree(`{"branches":{"Ash":["N"]}}`)
  session = start()
  write_tree(
    each(
      `{"branches":{"Ash":["N"]},"merge":[["N"]]}`,
      `{"brances":{"Bay":["S"]},"branches":{"Ash":["N"]}}`,
      `{"branches":{"Ash":["S"],"Ash":["N"]}}`,
      `{"branches":`,
    )
  )
  before = Fs.files
  expect save_new(session, "West") fails :groups_changed
  expect Fs.files == before
}

test "groups that came from a stream aren't taken to be lost once it's empty" {
  Fs.files["/dev/groups"] = start().groups_json(plan_with("West")).into_bytes()
  session = Workspace.open(Paths { ..start().paths, groups: "/dev/groups" }, start().fields)
  Fs.files["/dev/groups"] = []
  save_new(session, "West")
  expect Fs.files["/dev/groups"].is_empty()
}

test "an export never replaces the records or the groups" {
  Fs.files["in.csv"] = copy "area,type".bytes
  save_new(start(), "West")
  before = Fs.files
  expect start(out: "./in.csv").write_export(town(), Plan {}) fails :export_is_input
  expect start(out: "groups.json").write_export(town(), Plan {}) fails :export_is_input
  expect Fs.files == before
}

test "an export doesn't take the place of groups that haven't been saved yet" {
  Fs.ignores_case = true
  file_details.make_symlink("groups.json", "link.csv")
  session = start(out: match each(0..4) {
    0 => "groups.json"
    1 => "./groups.json"
    2 => "link.csv"
    else => "Groups.json"
  })

  expect session.write_export(town(), Plan {}) fails :export_is_input
  save_new(session, "West")
  expect start().saved_plan() == plan_with("West")
}

test "groups that can't be saved don't hold up an export" {
  paths = Paths { records: "in.csv", groups: "nowhere/groups.json", export: "out.csv" }
  Workspace.open(paths, start().fields).write_export(town(), Plan {})
  expect Fs.files.keys() == ["out.csv"]
}
