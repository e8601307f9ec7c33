// The file that keeps the designer's junction, which another program may change meanwhile.
import file_changes { Snapshot }
import json
import ./junction { Junction }

pub type JunctionFile {
  path: Path,
  // What the file contains, or none while there isn't one.
  known: List<u8>?,
  // A save that fails may still have replaced the file, and that isn't someone else's change.
  attempted: List<u8>? = none,
  pub readonly saved: Junction,
}

pub data ChangedElsewhere {}

ChangedElsewhere is Shown {
  fn text(self) -> LogLine { "another program has changed the file" }
}

pub data RepeatedName { name: Text }

RepeatedName is Shown {
  fn text(self) -> LogLine { "the name {@name} is used twice" }
}

pub data MarkWithoutGreen {}

MarkWithoutGreen is Shown {
  fn text(self) -> LogLine { "a stage has a mark without its green" }
}

// A missing file stands for a new junction.
pub fn JunctionFile.open(path: Path) -> JunctionFile {
  claim never uses files except [file_changes.snapshot]

  known = file_changes.snapshot(path).bytes
  saved = if known is some(bytes) { json.decode_saved<Junction>(bytes) } else { Junction() }
  if saved.repeated_name() is some(name) { fail RepeatedName { name } }
  if not saved.marks_only_greens() { fail MarkWithoutGreen {} }
  JunctionFile { path, known, saved }
}

pub fn to_json(junction: Junction) -> Text { json.pretty(json.encode(junction)) + "\n" }

pub fn JunctionFile.is_behind(self, junction: Junction) -> Bool {
  junction != @saved or @attempted is not none
}

// Looks at the file, since another program may have changed or deleted it after the last save.
pub fn JunctionFile.contains(self, junction: Junction) -> Bool {
  claim never uses files except [file_changes.snapshot]

  if @is_behind(junction) { return false }
  current = file_changes.snapshot(@path) catch _ { return false }
  current.bytes is not none and current.bytes == @known
}

pub fn JunctionFile.save(edit self, junction: Junction) {
  // It replaces only what this program read or wrote, and a save that fails is still owed.
  claim before Snapshot.replace_if_unchanged(seen, _, _, _) {
    seen.bytes is none or seen.bytes == old @known or seen.bytes == old @attempted
  }

  claim never uses files except [file_changes.snapshot, Snapshot.replace_if_unchanged]
  claim if succeeds {
    Snapshot.replace_if_unchanged returned _ and @saved == junction
  } else {
    @saved == old @saved
  }

  current = file_changes.snapshot(@path)
  is_ours = current.bytes == @known or (@attempted is not none and current.bytes == @attempted)

  // If the file is gone, there's nothing to overwrite.
  if not is_ours and current.bytes is not none { fail ChangedElsewhere {} }

  bytes = to_json(junction).into_bytes()
  (@known, @attempted) = (current.bytes, bytes)
  current.replace_if_unchanged(@path, bytes)
  (@known, @attempted, @saved) = (bytes, none, junction)
}
