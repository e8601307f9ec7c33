// The folder of the simulator's files, and when `s` may write one.
import csv
import file_changes { Snapshot }
import io
import ./junction { Junction, Plan }
import ./plan_csv { has_distinct_columns, repeated_column, to_csv }
import ./schedule { Schedule }

// Each plan's file is named after its junction and its plan.
pub type PlanFolder {
  path: Path,
  junction_name: Text,
  // The junction as it was opened.
  opened: Frozen<Junction>,
  // What this run last saved, by the plan's name. It's Frozen, since each key copies the state.
  written: Map<Text, Frozen<List<u8>>> = Map(),
}

pub fn PlanFolder.new(path: Path, junction_name: Str, opened: Junction) -> PlanFolder {
  PlanFolder { path, junction_name, opened: Frozen.of(opened) }
}

pub fn PlanFolder.file_name(self, plan_name: Str) -> Text { "{@junction_name}-{plan_name}.csv" }

pub fn PlanFolder.path_of(self, plan_name: Str) -> Path { "{@path}/{@file_name(plan_name)}" }

pub type Unsavable = no_movements | repeated_column(name: Text)

// Why `s` is refused for each of the junction's plans. There's then nothing that it would write.
pub fn why_unsavable(junction: Junction) -> Unsavable? {
  if junction.movements.is_empty() { return :no_movements }
  :repeated_column(name: try repeated_column(junction.movements))
}

// The plan's file was left alone, since it takes the designer's yes to replace what it contains.
pub data OtherLights {}

pub fn PlanFolder.save(edit self, junction: Junction, plan: Plan, is_confirmed: Bool) {
  proved require junction.plans.has(plan)
  claim never uses files except [PlanFolder.write]
  claim before PlanFolder.write(folder, name, bytes, may_replace_any) {
    identical(folder, old self)
      and name == plan.name
      and bytes == to_csv(Schedule(junction, plan.stages))
      and may_replace_any == is_confirmed
  }

  claim before PlanFolder.write(_, _, _, _) {
    if csv.rows(to_csv(Schedule(junction, plan.stages)), ',') returns rows {
      has_distinct_columns(rows)
    }
  }

  claim if succeeds { PlanFolder.write returned _ }

  if why_unsavable(junction) is some(reason) { fail reason }

  @write(plan.name, to_csv(Schedule(junction, plan.stages)).into_bytes(), is_confirmed)
}

fn PlanFolder.write(edit self, plan_name: Str, take contents: List<u8>, is_confirmed: Bool) {
  claim never uses files except [
    file_changes.snapshot,
    io.make_folders,
    io.save,
    Snapshot.replace_if_unchanged,
  ]

  claim before io.save(path, bytes, _) {
    is_confirmed and path == (old self).path_of(plan_name) and bytes == old contents
  }

  // Without a yes, there are just three things that it replaces.
  claim before Snapshot.replace_if_unchanged(seen, path, bytes, _) {
    path == (old self).path_of(plan_name)
      and bytes == old contents
      and if seen.bytes is some(existing) {
        existing == bytes
          or ((old @written).get(plan_name) is some(last) and existing == last.value)
          or would_write(old @opened.value, plan_name, existing)
      }
  }

  claim if succeeds {
    (io.save returned _ or Snapshot.replace_if_unchanged returned _)
      and @written.get(plan_name) is some(last)
      and last.value == old contents
  }

  claim @opened == old @opened
  claim every name: Text {
    if fails or name != plan_name { @written.get(name) == (old @written).get(name) }
  }

  path = @path_of(plan_name)
  io.make_folders(@path)
  if is_confirmed {
    io.save(path, contents)
  } else {
    seen = file_changes.snapshot(path) catch e {
      if means_no_file(e) { fail e }
      fail OtherLights {}
    }

    if seen.bytes is some(existing) and existing != contents and not @knows(plan_name, existing) {
      fail OtherLights {}
    }

    seen.replace_if_unchanged(path, contents) catch io.Error { reason: :changed, .. } {
      fail OtherLights {}
    }
  }

  @written[plan_name] = Frozen.of(contents)
}

// Returns none if the plan has no file, and fails if it has one that can't be read.
pub fn PlanFolder.read(self, plan_name: Str) -> List<u8>? {
  claim never uses files except [file_changes.snapshot]

  seen = file_changes.snapshot(@path_of(plan_name)) catch e {
    if means_no_file(e) { return none }
    fail e
  }

  seen.bytes
}

// Two names can lead to one file, through a link or on a disk that ignores case.
pub fn PlanFolder.may_share_file(self, plan_name: Str, other_name: Str) -> Bool {
  claim never uses files except [io.is_same_file]

  plan_name == other_name
    or (io.is_same_file(@path_of(plan_name), @path_of(other_name)) catch _ { true })
}

// No file can have the path, as when a name is too long. After other failures there may be one.
fn means_no_file(failure: io.Error) -> Bool { failure.reason is :invalid | :not_folder }

// Whether this run last wrote this in the plan's file, or would have when the junction was opened.
fn PlanFolder.knows(self, plan_name: Str, existing: [u8]) -> Bool {
  (@written.get(plan_name) is some(last) and existing == last.value)
    or would_write(@opened.value, plan_name, existing)
}

// Whether `s` would write exactly this for the junction's plan of this name.
fn would_write(junction: Junction, plan_name: Str, existing: [u8]) -> Bool {
  claim if result {
    any each in junction.plans {
      each.name == plan_name and existing == to_csv(Schedule(junction, each.stages)).bytes
    }
  }

  plan = junction.plans.first_where(each => each.name == plan_name) else return false
  why_unsavable(junction) is none and existing == to_csv(Schedule(junction, plan.stages)).bytes
}
