// Junctions for the tests of several modules.
import json
import ./junction { Junction }
import ./movement { Kind, Movement }

pub const crossroads_json: [u8] = embed "../examples/crossroads.json"

pub fn crossroads() -> Junction { json.decode<Junction>(crossroads_json) }

// Makes a junction whose movements' ids count from 1. A stage is its seconds and its ids.
pub fn junction_of(kinds: [Kind], conflicts: [(Int, Int)], stages: [(Int, List<Int>)]) -> Junction {
  var made = Junction()
  for at, kind in kinds { made.add_movement("M{at + 1}", kind) }
  for (a, b) in conflicts { made.toggle_conflict(a, b) }
  for at, (seconds, green) in stages {
    if at > 0 { made.insert_stage(0, at) }
    made.set_seconds(0, at, seconds)
    for id in green { made.toggle_green(0, at, id) }
  }

  made
}

type Slot = Int where 0 <= it < 6
type Short = Int where 1 <= it <= 25
type Length = Int where 1 <= it <= 40
type Speed = Int where 5 <= it <= 90
type Demand = Int where 0 <= it <= 1500

pub data MovementSketch { kind: Kind, metres: Length, km_per_hour: Speed, arrivals: Demand }
pub data StageSketch { seconds: Short, green: [Slot; 3], is_used: Bool }

// A junction to generate. It's small and crowded, with short stages and long clearances, so that
// those often reach past a stage and past the end of the cycle.
pub data Sketch {
  movements: [MovementSketch; 6],
  conflicts: [(Slot, Slot); 8],
  stages: [StageSketch; 6],
}

pub fn Sketch.junction(self) -> Junction {
  var made = Junction()
  for at, sketch in @movements {
    made.add_movement("M{at + 1}", sketch.kind)
    made.replace_movement(at, Movement {
      ..made.movements[at],
      metres: movement.Tenths.units(sketch.metres * 10),
      km_per_hour: if sketch.kind is :vehicle {
        movement.Tenths.units(sketch.km_per_hour * 10)
      } else {
        4
      },
      arrivals_per_hour: sketch.arrivals,
    })
  }

  for (a, b) in @conflicts {
    if a != b and not made.crosses(a + 1, b + 1) { made.toggle_conflict(a + 1, b + 1) }
  }

  for at, sketch in @stages {
    if at > 0 and not sketch.is_used { continue }
    if at > 0 { made.insert_stage(0, 0) }
    made.set_seconds(0, 0, sketch.seconds)
    for slot in sketch.green {
      made.toggle_green(0, 0, slot + 1) catch :crosses_green(_) {}
    }
  }

  made
}
