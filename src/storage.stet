// The files that the program reads and writes.
import csv
import file_changes { Snapshot }
import io
import json
import ./junction { Junction, Plan }
import ./schedule { Schedule, has_distinct_columns, repeated_column }

pub type JunctionFile {
  path: Path,
  // What the file holds, or none while there isn't one.
  known: List<u8>?,
  // A save that fails may still have replaced the file, and that isn't someone else's change.
  attempted: List<u8>? = none,
  pub readonly saved: Junction,
}

pub data ChangedElsewhere {}

ChangedElsewhere is Shown {
  fn text(self) -> LogLine { "another program has changed the file" }
}

pub data RepeatedName { name: Text }

RepeatedName is Shown {
  fn text(self) -> LogLine { "the name {@name} is used twice" }
}

pub data MarkWithoutGreen {}

MarkWithoutGreen is Shown {
  fn text(self) -> LogLine { "a stage has a mark without its green" }
}

// A missing file stands for a new junction.
pub fn JunctionFile.open(path: Path) -> JunctionFile {
  claim never uses files except [file_changes.snapshot]

  known = file_changes.snapshot(path).bytes
  saved = if known is some(bytes) { json.decode_saved<Junction>(bytes) } else { Junction() }
  if saved.repeated_name() is some(name) { fail RepeatedName { name } }
  if not saved.marks_only_greens() { fail MarkWithoutGreen {} }
  JunctionFile { path, known, saved }
}

pub fn to_json(junction: Junction) -> Text { json.pretty(json.encode(junction)) + "\n" }

pub fn JunctionFile.is_behind(self, junction: Junction) -> Bool {
  junction != @saved or @attempted is not none
}

// Looks at the file, since another program may have changed or deleted it after the last save.
pub fn JunctionFile.holds(self, junction: Junction) -> Bool {
  claim never uses files except [file_changes.snapshot]

  if @is_behind(junction) { return false }
  current = file_changes.snapshot(@path) catch _ { return false }
  current.bytes is not none and current.bytes == @known
}

pub fn JunctionFile.save(edit self, junction: Junction) {
  // It replaces only what this program read or wrote, and a save that fails is still owed.
  claim before Snapshot.replace_if_unchanged(seen, _, _, _) {
    seen.bytes is none or seen.bytes == old @known or seen.bytes == old @attempted
  }

  claim never uses files except [file_changes.snapshot, Snapshot.replace_if_unchanged]
  claim if succeeds {
    Snapshot.replace_if_unchanged returned _ and @saved == junction
  } else {
    @saved == old @saved
  }

  current = file_changes.snapshot(@path)
  is_ours = current.bytes == @known or (@attempted is not none and current.bytes == @attempted)

  // If the file is gone, there's nothing to overwrite.
  if not is_ours and current.bytes is not none { fail ChangedElsewhere {} }

  bytes = to_json(junction).into_bytes()
  (@known, @attempted) = (current.bytes, bytes)
  current.replace_if_unchanged(@path, bytes)
  (@known, @attempted, @saved) = (bytes, none, junction)
}

// Where the simulator's plans go. Each is named after its junction and its plan.
pub type PlanFolder {
  path: Path,
  junction_name: Text,
  // The junction as it was opened.
  opened: Frozen<Junction>,
  // What this run last saved, by the plan's name. It's Frozen, since each key copies the state.
  written: Map<Text, Frozen<List<u8>>> = Map(),
}

pub fn PlanFolder.new(path: Path, junction_name: Str, opened: Junction) -> PlanFolder {
  PlanFolder { path, junction_name, opened: Frozen.of(opened) }
}

pub fn PlanFolder.file_name(self, plan_name: Str) -> Text { "{@junction_name}-{plan_name}.csv" }

pub fn PlanFolder.path_of(self, plan_name: Str) -> Path { "{@path}/{@file_name(plan_name)}" }

pub data RepeatedColumn { name: Text }

RepeatedColumn is Shown {
  fn text(self) -> LogLine {
    "rename the movement {@name}, since the simulator's file has another column of that name"
  }
}

// The plan's file was left alone, since it takes the designer's yes to replace what it holds.
pub data OtherLights {}

pub fn PlanFolder.save(edit self, junction: Junction, plan: Plan, is_confirmed: Bool) {
  proved require junction.plans.has(plan)
  claim never uses files except [PlanFolder.write]
  claim before PlanFolder.write(folder, name, bytes, may_replace_any) {
    identical(folder, old self)
      and name == plan.name
      and bytes == Schedule(junction, plan.stages).to_csv()
      and may_replace_any == is_confirmed
  }

  claim before PlanFolder.write(_, _, _, _) {
    if csv.rows(Schedule(junction, plan.stages).to_csv(), ',') returns rows {
      has_distinct_columns(rows)
    }
  }

  claim if succeeds { PlanFolder.write returned _ }

  if repeated_column(junction.movements) is some(name) { fail RepeatedColumn { name } }

  @write(plan.name, Schedule(junction, plan.stages).to_csv().into_bytes(), is_confirmed)
}

fn PlanFolder.write(edit self, plan_name: Str, take contents: List<u8>, is_confirmed: Bool) {
  claim never uses files except [
    file_changes.snapshot,
    io.make_folders,
    io.save,
    Snapshot.replace_if_unchanged,
  ]

  claim before io.save(path, bytes, _) {
    is_confirmed and path == (old self).path_of(plan_name) and bytes == old contents
  }

  // Without a yes, there are just three things that it replaces.
  claim before Snapshot.replace_if_unchanged(seen, path, bytes, _) {
    path == (old self).path_of(plan_name)
      and bytes == old contents
      and if seen.bytes is some(held) {
        held == bytes
          or ((old @written).get(plan_name) is some(last) and held == last.value)
          or would_write(old @opened.value, plan_name, held)
      }
  }

  claim if succeeds {
    (io.save returned _ or Snapshot.replace_if_unchanged returned _)
      and @written.get(plan_name) is some(last)
      and last.value == old contents
  }

  claim @opened == old @opened
  claim every name: Text {
    if fails or name != plan_name { @written.get(name) == (old @written).get(name) }
  }

  path = @path_of(plan_name)
  io.make_folders(@path)
  if is_confirmed {
    io.save(path, contents)
  } else {
    seen = file_changes.snapshot(path) catch e {
      if means_no_file(e) { fail e }
      fail OtherLights {}
    }

    if seen.bytes is some(held) and held != contents and not @knows(plan_name, held) {
      fail OtherLights {}
    }

    seen.replace_if_unchanged(path, contents) catch io.Error { reason: :changed, .. } {
      fail OtherLights {}
    }
  }

  @written[plan_name] = Frozen.of(contents)
}

// Returns none if the plan has no file, and fails if it has one that can't be read.
pub fn PlanFolder.read(self, plan_name: Str) -> List<u8>? {
  claim never uses files except [file_changes.snapshot]

  seen = file_changes.snapshot(@path_of(plan_name)) catch e {
    if means_no_file(e) { return none }
    fail e
  }

  seen.bytes
}

// Two names can lead to one file, through a link or on a disk that ignores case.
pub fn PlanFolder.may_share_file(self, plan_name: Str, other_name: Str) -> Bool {
  claim never uses files except [io.is_same_file]

  plan_name == other_name
    or (io.is_same_file(@path_of(plan_name), @path_of(other_name)) catch _ { true })
}

// No file can have the path, as when a name is too long. After other failures there may be one.
fn means_no_file(failure: io.Error) -> Bool { failure.reason is :invalid | :not_folder }

// Whether this run last wrote this in the plan's file, or would have when the junction was opened.
fn PlanFolder.knows(self, plan_name: Str, held: [u8]) -> Bool {
  (@written.get(plan_name) is some(last) and held == last.value)
    or would_write(@opened.value, plan_name, held)
}

// Whether `s` would write exactly this for the junction's plan of this name.
fn would_write(junction: Junction, plan_name: Str, held: [u8]) -> Bool {
  claim if result {
    any each in junction.plans {
      each.name == plan_name and held == Schedule(junction, each.stages).to_csv().bytes
    }
  }

  plan = junction.plans.first_where(each => each.name == plan_name) else return false
  can_be_saved(junction) and held == Schedule(junction, plan.stages).to_csv().bytes
}

// Otherwise `s` is refused, and there's nothing that it would write.
pub fn can_be_saved(junction: Junction) -> Bool {
  not junction.movements.is_empty() and repeated_column(junction.movements) is none
}
