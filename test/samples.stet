// Junctions that are made by hand, for the tests in src/ and the scripts in this folder.
import json
import /src/junction { Junction, Mark, Stages }
import /src/movement { Kind, Movement, PerHour }
import /src/schedule { Light, Schedule }
import /src/timing { Timing }

pub const crossroads_json: [u8] = embed "../examples/crossroads.json"

pub fn crossroads() -> Junction { json.decode<Junction>(crossroads_json) }

// Most tests only have one plan, so these are about the first.
pub fn stages_of(junction: Junction) -> read Stages { junction.plans[0].stages }
pub fn timing_of(junction: Junction) -> Timing { Timing(junction, junction.plans[0].stages) }
pub fn schedule_of(junction: Junction) -> Schedule { Schedule(junction, junction.plans[0].stages) }

// G is green, A is amber and any other letter is red.
pub fn lights(letters: Str) -> List<Light> {
  letters.char_list().map(letter => match letter {
    'G' => :green
    'A' => :amber
    else => :red
  })
}

// Makes a junction whose movements' ids count from 1. A stage is its seconds and its ids.
pub fn junction_of(kinds: [Kind], conflicts: [(Int, Int)], stages: [(Int, List<Int>)]) -> Junction {
  var made = Junction()
  for at, kind in kinds { made.add_movement("M{at + 1}", kind) }
  for (a, b) in conflicts { made.toggle_conflict(a, b) }
  for at, (seconds, green) in stages {
    if at > 0 { made.insert_stage(0, at) }
    made.set_seconds(0, at, seconds)
    for id in green { made.toggle_green(0, at, id) }
  }

  made
}

// Gives these marks to every green of the first plan, which has none yet.
pub fn marked(take junction: Junction, marks: [Mark]) -> Junction {
  for mark in marks { junction.toggle_all_marks(0, mark) }
  junction
}

// Takes every mark from the first plan.
pub fn unmarked(junction: Junction) -> Junction {
  var bare = copy junction
  for at, stage in stages_of(junction) {
    for mark in Mark.all {
      for id in stage.marked(mark) { bare.toggle_mark(0, at, id, mark) }
    }
  }

  bare
}

// Holds these stages of the first plan, which count from 1.
pub fn holding(take junction: Junction, numbers: [Int]) -> Junction {
  for number in numbers { junction.toggle_hold(0, number - 1) }
  junction
}

// Roads that cross nothing, dealt out over stages that are too long for the first and too short for
// the rest, so that there's a better division to propose.
pub fn roads_in_stages(roads: Size, stages: Size) -> Junction {
  var dealt: List<(Int, List<Int>)> =
    List.filled_by(stages, at => (if at == 0 { 90 } else { 5 }, []))
  for at in 0..roads { dealt[at % stages].1.push(at + 1) }
  junction_of(List.filled(roads, Kind.vehicle), [], dealt)
}

// Identical roads that all cross one another, each with a stage of these seconds to itself.
pub fn equal_roads(arrivals_per_hour: PerHour, seconds: [Int]) -> Junction {
  stages: List<(Int, List<Int>)> = List.filled_by(seconds.size, at => (seconds[at], [at + 1]))
  var made = junction_of(List.filled(seconds.size, Kind.vehicle), [], stages)
  for at in 0..seconds.size {
    made.replace_movement(at, Movement { ..made.movements[at], arrivals_per_hour })
    for other in 0..at { made.toggle_conflict(at + 1, other + 1) }
  }

  made
}

// One road that has no arrivals and no green.
pub fn unused_road() -> Junction {
  var made = equal_roads(0, [20])
  made.toggle_green(0, 0, 1)
  made
}
