// The three files of a session: the records, the saved groups and the export.
import io
import json { Json }
import ./draft { Axis, PerAxis, Plan, default_threshold }
import ./export
import ./published { Threshold }
import ./tally { Tally, column_key }
import ./tree { Tree }

pub data Paths { records: Path, groups: Path, export: Path }

// Trees are kept by the name of their column, so one file serves any table made from the records.
data SavedGroups { threshold: Threshold, trees: Map<Text, Tree> }

SavedGroups is Json { is_saved = true }

pub data RepeatedColumn { name: Text }

pub RepeatedColumn is Shown {
  fn text(self) -> LogLine { "the column {@name} is there more than once" }
}

fn SavedGroups.parse(bytes: [u8]) -> SavedGroups {
  written = json.decode_strict<SavedGroups>(bytes)
  var trees = Map<Text, Tree>()
  for name, tree in written.trees {
    tree.check()
    if trees.has(column_key(name)) { fail RepeatedColumn { name } }
    trees[column_key(name)] = tree
  }

  SavedGroups { ..written, trees }
}

fn SavedGroups.file_text(self) -> Text { "{json.pretty(json.encode(self))}\n" }

fn SavedGroups.plan(self, fields: PerAxis<Text>) -> Plan {
  var plan = Plan { threshold: @threshold }
  for axis in Axis.all {
    if @trees.get(column_key(fields.on(axis))) is some(found) { plan.trees.on(axis) = found }
  }

  plan
}

// What was found in the groups file. `groups` is none if it wasn't valid.
data Reading { bytes: List<u8>, groups: SavedGroups? }

pub type Workspace {
  pub readonly paths: Paths,
  pub readonly fields: PerAxis<Text>,
  exports_shares: Bool,
  // What the groups file held when this session opened it or last wrote it.
  saved: SavedGroups,
  // What it may hold instead, since a save can fail after it has replaced the file.
  unconfirmed: SavedGroups? = none,
  // This is none until there has been a file. It's kept because a large one is slow to parse.
  latest: Frozen<Reading>? = none,
  // Groups that came through a pipe can't be read a second time.
  is_streamed: Bool = false,
}

pub table Conflict | message: LogLine {
  groups_changed   | "something else has changed the groups file"
  export_is_input  | "that's the file of records or of groups"
}

pub Conflict is Shown {
  fn text(self) -> LogLine { @message }
}

pub fn read_records(path: Path, fields: PerAxis<Text>) -> Tally {
  var input = io.reader(path)
  tally.read(fields.rows, fields.columns, () => input.next())
}

// Fails if the groups file is there but isn't one, so that it's never saved over.
pub fn Workspace.open(
  paths: Paths,
  fields: PerAxis<Text>,
  exports_shares: Bool = false,
) -> Workspace {
  bytes = io.read(paths.groups) catch io.Error { reason: :missing, .. } {
    empty = SavedGroups { threshold: default_threshold, trees: Map() }
    return Workspace { paths, fields, exports_shares, saved: empty }
  }

  saved = SavedGroups.parse(bytes)
  latest = Frozen.of(Reading { bytes, groups: saved })
  is_streamed = io.stat(paths.groups) is some(stat) and stat.kind is not :file
  Workspace { paths, fields, exports_shares, saved, latest, is_streamed }
}

pub fn Workspace.saved_plan(self) -> Plan { @saved.plan(@fields) }

fn Workspace.with_plan(self, plan: Plan) -> SavedGroups {
  var updated = SavedGroups { ..@saved, threshold: plan.threshold }
  for axis in Axis.all {
    updated.trees[column_key(@fields.on(axis))] = plan.trees.on(axis)
  }

  updated
}

// What the groups file holds once this plan is saved.
pub fn Workspace.groups_json(self, plan: Plan) -> Text { @with_plan(plan).file_text() }

// Whether the next session would open with this plan. Anything may have changed the file, so it's
// read each time.
pub fn Workspace.is_saved(edit self, plan: Plan) -> Bool {
  if @is_streamed { return plan == @saved_plan() }

  bytes = io.read(@paths.groups) catch io.Error { reason: :missing, .. } {
    return @latest is none and @unconfirmed is none and plan == Plan {}
  }

  if @latest?.bytes != bytes {
    groups: SavedGroups? = SavedGroups.parse(bytes) catch _ { none }
    @latest = Frozen.of(Reading { bytes, groups })
  }

  @latest?.groups is some(found) and found != @unconfirmed and found.plan(@fields) == plan
}

pub fn Workspace.save_changes(edit self, plan: Plan) {
  claim never uses files except [files.read, io.update]

  if @is_saved(plan) { return }

  wanted = @with_plan(plan)
  contents = wanted.file_text().into_bytes()
  io.update(@paths.groups, wait: 2s, had => {
    if had is some(bytes) {
      found = SavedGroups.parse(bytes) catch _ { fail Conflict.groups_changed }
      if found != @saved and found != @unconfirmed { fail Conflict.groups_changed }
      @saved = found
    }

    @unconfirmed = wanted
    contents
  })

  @latest = Frozen.of(Reading { bytes: contents, groups: wanted })
  (@saved, @unconfirmed, @is_streamed) = (wanted, none, false)
}

pub fn Workspace.has_export(self) -> Bool { io.exists(@paths.export) }

pub fn Workspace.write_export(self, records: Tally, plan: Plan) {
  claim never uses files except [files.read, io.save, Workspace.create_missing_groups]
  claim before io.save(path, _, _) {
    io.is_same_file(path, @paths.records) returned false
      and io.is_same_file(path, @paths.groups) returned false
  }

  claim before io.save(_, contents, _) {
    last export.to_csv returned text and contents == text.bytes
  }

  @create_missing_groups()
  if io.is_same_file(@paths.export, @paths.records)
      or io.is_same_file(@paths.export, @paths.groups) {
    fail Conflict.export_is_input
  }

  io.save(@paths.export, export.to_csv(records, @fields, plan, with_shares: @exports_shares))
}

// Links, and disks that ignore case, give a file other names, which can only be recognized once it
// exists.
fn Workspace.create_missing_groups(self) {
  if io.stat(@paths.groups) is not none { return }

  text = @saved.file_text()
  io.update(@paths.groups, wait: 2s, had => copy (had else text.bytes)) catch e {
    // If no file can be made there, the export can't take its place either.
    if e.reason is not :missing | :denied | :read_only { fail e }
  }
}
