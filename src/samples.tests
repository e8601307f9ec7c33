// Junctions for the tests of several modules.
import json
import ./junction { Junction }
import ./movement { Kind }

pub const crossroads_json: [u8] = embed "../examples/crossroads.json"

pub fn crossroads() -> Junction { json.decode<Junction>(crossroads_json) }

// Makes a junction whose movements' ids count from 1. A stage is its seconds and its ids.
pub fn junction_of(kinds: [Kind], conflicts: [(Int, Int)], stages: [(Int, List<Int>)]) -> Junction {
  var made = Junction()
  for at, kind in kinds { made.add_movement("M{at + 1}", kind) }
  for (a, b) in conflicts { made.toggle_conflict(a, b) }
  for at, (seconds, green) in stages {
    if at > 0 { made.insert_stage(0, at) }
    made.set_seconds(0, at, seconds)
    for id in green { made.toggle_green(0, at, id) }
  }

  made
}
