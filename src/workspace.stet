// The three files of a session: the records, the saved groups and the export.
import io
import json { Json }
import ./draft { Axis, PerAxis, Plan, default_threshold }
import ./export
import ./flaws
import ./published { Threshold }
import ./tally { Tally, column_key }
import ./tree { Tree }

pub data Paths { records: Path, groups: Path, export: Path }

// Trees are kept by the name of their column, so one file serves any table made from the records.
data SavedGroups { threshold: Threshold, trees: Map<Text, Tree> }

SavedGroups is Json { is_saved = true }

pub data RepeatedColumn { name: Text }

pub RepeatedColumn is Shown {
  fn text(self) -> LogLine { "the column {@name} is there more than once" }
}

fn SavedGroups.parse(bytes: [u8]) -> SavedGroups {
  written = json.decode_strict<SavedGroups>(bytes)
  var trees = Map<Text, Tree>()
  for name, tree in written.trees {
    flaws.check(tree)
    if trees.has(column_key(name)) { fail RepeatedColumn { name } }
    trees[column_key(name)] = tree
  }

  SavedGroups { ..written, trees }
}

fn SavedGroups.file_text(self) -> Text { "{json.pretty(json.encode(self))}\n" }

fn SavedGroups.plan(self, fields: PerAxis<Text>) -> Plan {
  var plan = Plan { threshold: @threshold }
  for axis in Axis.all {
    if @trees.get(column_key(fields.on(axis))) is some(found) { plan.trees.on(axis) = found }
  }

  plan
}

// The groups that are this session's own, and so the only ones that it may save over.
type OwnGroups =
  // These were opened or last written.
  | confirmed(SavedGroups)
  // A save failed, perhaps after it had replaced the file, so the file may hold either.
  | in_doubt(before: SavedGroups, attempted: SavedGroups)

fn OwnGroups.last_known(self) -> read SavedGroups {
  match self {
    :confirmed(groups) | :in_doubt(groups, _) => groups
  }
}

fn OwnGroups.is_failed_save(self, groups: SavedGroups) -> Bool {
  self is :in_doubt(_, attempted) and groups == attempted
}

// Returns the groups in a file, and fails unless they're this session's own.
fn OwnGroups.recognize(self, bytes: [u8]) -> SavedGroups {
  found = SavedGroups.parse(bytes) catch _ { fail Conflict.groups_changed }
  if found != @last_known() and not @is_failed_save(found) { fail Conflict.groups_changed }
  found
}

// `groups` is none if the file wasn't valid. A large file is slow to parse, so the bytes are kept
// to tell whether it has changed.
data Reading { bytes: List<u8>, groups: SavedGroups? }

// The groups file as it was last seen, whoever wrote it.
type Sighting =
  | never_there
  | deleted
  | found(Frozen<Reading>)
  // The groups came through a pipe, which can't be read a second time.
  | streamed

pub type Workspace {
  pub readonly paths: Paths,
  pub readonly fields: PerAxis<Text>,
  exports_shares: Bool,
  // Every combination of these two can occur, since a save can fail whatever was last seen.
  own: OwnGroups,
  last_seen: Sighting,
}

pub table Conflict | message: LogLine {
  groups_changed   | "something else has changed the groups file"
  export_is_input  | "that's the file of records or of groups"
}

pub Conflict is Shown {
  fn text(self) -> LogLine { @message }
}

pub fn read_records(path: Path, fields: PerAxis<Text>) -> Tally {
  var input = io.reader(path)
  tally.read(fields.rows, fields.columns, () => input.next())
}

// Fails if the groups file is there but isn't one, so that it's never saved over.
pub fn Workspace.open(
  paths: Paths,
  fields: PerAxis<Text>,
  exports_shares: Bool = false,
) -> Workspace {
  bytes = io.read(paths.groups) catch io.Error { reason: :missing, .. } {
    empty = SavedGroups { threshold: default_threshold, trees: Map() }
    return Workspace {
      paths,
      fields,
      exports_shares,
      own: :confirmed(empty),
      last_seen: :never_there,
    }
  }

  groups = SavedGroups.parse(bytes)
  is_streamed = io.stat(paths.groups) is some(stat) and stat.kind is not :file
  last_seen: Sighting = if is_streamed {
    :streamed
  } else {
    :found(Frozen.of(Reading { bytes, groups }))
  }

  Workspace { paths, fields, exports_shares, own: :confirmed(groups), last_seen }
}

pub fn Workspace.saved_plan(self) -> Plan { @own.last_known().plan(@fields) }

fn Workspace.with_plan(self, plan: Plan) -> SavedGroups {
  var updated = SavedGroups { ..@own.last_known(), threshold: plan.threshold }
  for axis in Axis.all {
    updated.trees[column_key(@fields.on(axis))] = plan.trees.on(axis)
  }

  updated
}

// What the groups file holds once this plan is saved.
pub fn Workspace.groups_json(self, plan: Plan) -> Text { @with_plan(plan).file_text() }

pub fn Workspace.reread_groups(edit self) {
  if @last_seen is :streamed { return }

  bytes = io.read(@paths.groups) catch io.Error { reason: :missing, .. } {
    if @last_seen is :found(_) { @last_seen = :deleted }
    return
  }

  if @last_seen is :found(reading) and reading.bytes == bytes { return }
  groups: SavedGroups? = SavedGroups.parse(bytes) catch _ { none }
  @last_seen = :found(Frozen.of(Reading { bytes, groups }))
}

// Whether the next session would open with this plan, going by the file as it was last seen. What a
// failed save left there doesn't count, since a power cut could still lose it.
pub fn Workspace.was_seen_to_hold(self, plan: Plan) -> Bool {
  match @last_seen {
    :never_there => @own is :confirmed(_) and plan == Plan {}
    :deleted => false
    :found(reading) => reading.groups is some(groups)
      and not @own.is_failed_save(groups)
      and groups.plan(@fields) == plan
    :streamed => plan == @saved_plan()
  }
}

pub fn Workspace.save_changes(edit self, plan: Plan) {
  claim never uses files except [files.read, io.update]

  @reread_groups()
  if @was_seen_to_hold(plan) { return }

  wanted = @with_plan(plan)
  contents = wanted.file_text().into_bytes()
  io.update(@paths.groups, wait: 2s, had => {
    before: SavedGroups = if had is some(bytes) { @own.recognize(bytes) } else { @own.last_known() }
    @own = :in_doubt(before, wanted)
    contents
  })

  @last_seen = :found(Frozen.of(Reading { bytes: contents, groups: wanted }))
  @own = :confirmed(wanted)
}

pub fn Workspace.has_export(self) -> Bool { io.exists(@paths.export) }

pub fn Workspace.write_export(self, records: Tally, plan: Plan) {
  claim never uses files except [files.read, io.save, Workspace.create_missing_groups]
  claim before io.save(path, _, _) {
    io.is_same_file(path, @paths.records) returned false
      and io.is_same_file(path, @paths.groups) returned false
  }

  claim before io.save(_, contents, _) {
    last export.to_csv returned text and contents == text.bytes
  }

  @create_missing_groups()
  if io.is_same_file(@paths.export, @paths.records)
      or io.is_same_file(@paths.export, @paths.groups) {
    fail Conflict.export_is_input
  }

  io.save(@paths.export, export.to_csv(records, @fields, plan, with_shares: @exports_shares))
}

// Links, and disks that ignore case, give a file other names, which can only be recognized once it
// exists.
fn Workspace.create_missing_groups(self) {
  if io.stat(@paths.groups) is not none { return }

  text = @own.last_known().file_text()
  io.update(@paths.groups, wait: 2s, had => copy (had else text.bytes)) catch e {
    // If no file can be made there, the export can't take its place either.
    if e.reason is not :missing | :denied | :read_only { fail e }
  }
}
