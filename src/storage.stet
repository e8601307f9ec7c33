// The files that the program reads and writes.
import csv
import file_changes { Snapshot }
import io
import json
import ./junction { Junction, Plan }
import ./schedule { Schedule, has_distinct_columns }

pub type JunctionFile {
  path: Path,
  // What the file holds, or none while there isn't one.
  known: List<u8>?,
  // A save that fails may still have replaced the file, and that isn't someone else's change.
  attempted: List<u8>? = none,
  pub readonly saved: Junction,
}

pub data ChangedElsewhere {}

ChangedElsewhere is Shown {
  fn text(self) -> LogLine { "another program has changed the file" }
}

pub data RepeatedName { name: Text }

RepeatedName is Shown {
  fn text(self) -> LogLine { "the name {@name} is used twice" }
}

// A missing file stands for a new junction.
pub fn JunctionFile.open(path: Path) -> JunctionFile {
  claim never uses files except [file_changes.snapshot]

  known = file_changes.snapshot(path).bytes
  saved = if known is some(bytes) { json.decode_saved<Junction>(bytes) } else { Junction() }
  if saved.repeated_name() is some(name) { fail RepeatedName { name } }
  JunctionFile { path, known, saved }
}

pub fn to_json(junction: Junction) -> Text { json.pretty(json.encode(junction)) + "\n" }

pub fn JunctionFile.is_behind(self, junction: Junction) -> Bool {
  junction != @saved or @attempted is not none
}

pub fn JunctionFile.save(edit self, junction: Junction) {
  // It replaces only what this program read or wrote, and a save that fails is still owed.
  claim before Snapshot.replace_if_unchanged(seen, _, _, _) {
    seen.bytes is none or seen.bytes == old @known or seen.bytes == old @attempted
  }

  claim never uses files except [file_changes.snapshot, Snapshot.replace_if_unchanged]
  claim if succeeds {
    Snapshot.replace_if_unchanged returned _ and @saved == junction
  } else {
    @saved == old @saved
  }

  current = file_changes.snapshot(@path)
  is_ours = current.bytes == @known or (@attempted is not none and current.bytes == @attempted)

  // If the file is gone, there's nothing to overwrite.
  if not is_ours and current.bytes is not none { fail ChangedElsewhere {} }

  bytes = to_json(junction).into_bytes()
  (@known, @attempted) = (current.bytes, bytes)
  current.replace_if_unchanged(@path, bytes)
  (@known, @attempted, @saved) = (bytes, none, junction)
}

// Where the simulator's plans go. Each is named after its junction and its plan.
pub data PlanFolder { path: Path, junction_name: Text }

pub data RepeatedColumn { name: Text }

RepeatedColumn is Shown {
  fn text(self) -> LogLine {
    "rename the movement {@name}, since the simulator's file has another column of that name"
  }
}

// Returns the path that it saved.
pub fn PlanFolder.save(self, junction: Junction, plan: Plan) -> Path {
  proved require junction.plans.has(plan)
  claim never uses files except [io.make_folders, io.save]
  claim before io.save(_, bytes, _) { bytes == Schedule(junction, plan.stages).to_csv() }
  claim before io.save(_, _, _) {
    if csv.rows(Schedule(junction, plan.stages).to_csv(), ',') returns rows {
      has_distinct_columns(rows)
    }
  }

  claim if succeeds {
    any io.save(saved, _, _) returned _ { saved == result }
  }

  schedule = Schedule(junction, plan.stages)
  if schedule.repeated_column() is some(name) { fail RepeatedColumn { name } }

  contents = schedule.to_csv()
  file_name = "{@junction_name}-{plan.name}.csv"
  path: Path = "{@path}/{file_name}"
  io.make_folders(@path)
  io.save(path, contents)
  path
}
