// Junctions for the tests of several modules.
import json
import ./junction { Junction, Mark, StageSeconds }
import ./movement { Id, Kind, KmPerHour, Lanes, Metres, Movement, PerHour, Tenths }
import ./schedule { Light }

pub const crossroads_json: [u8] = embed "../examples/crossroads.json"

pub fn crossroads() -> Junction { json.decode<Junction>(crossroads_json) }

// G is green, A is amber and any other letter is red.
pub fn lights(letters: Str) -> List<Light> {
  letters.char_list().map(letter => match letter {
    'G' => :green
    'A' => :amber
    else => :red
  })
}

// Makes a junction whose movements' ids count from 1. A stage is its seconds and its ids.
pub fn junction_of(kinds: [Kind], conflicts: [(Int, Int)], stages: [(Int, List<Int>)]) -> Junction {
  var made = Junction()
  for at, kind in kinds { made.add_movement("M{at + 1}", kind) }
  for (a, b) in conflicts { made.toggle_conflict(a, b) }
  for at, (seconds, green) in stages {
    if at > 0 { made.insert_stage(0, at) }
    made.set_seconds(0, at, seconds)
    for id in green { made.toggle_green(0, at, id) }
  }

  made
}

// Gives these marks to every green of the first plan, which has none yet.
pub fn marked(take junction: Junction, marks: [Mark]) -> Junction {
  for mark in marks { junction.toggle_all_marks(0, mark) }
  junction
}

// Takes every mark from the first plan.
pub fn unmarked(junction: Junction) -> Junction {
  var bare = copy junction
  for at, stage in junction.plans[0].stages {
    for mark in Mark.all {
      for id in stage.marked(mark) { bare.toggle_mark(0, at, id, mark) }
    }
  }

  bare
}

// Holds these stages of the first plan, which count from 1.
pub fn holding(take junction: Junction, numbers: [Int]) -> Junction {
  for number in numbers { junction.toggle_hold(0, number - 1) }
  junction
}

// Whether to hold each stage of a generated junction.
pub data Holds { is_held: [Bool; 12] }

pub fn Holds.put_on(self, take junction: Junction) -> Junction {
  for at in 0..junction.plans[0].stages.size {
    if @is_held[at] { junction.toggle_hold(0, at) }
  }

  junction
}

// Roads that cross nothing, dealt out over stages that are too long for the first and too short for
// the rest, so that there's a better division to propose.
pub fn roads_in_stages(roads: Size, stages: Size) -> Junction {
  var dealt: List<(Int, List<Int>)> =
    List.filled_by(stages, at => (if at == 0 { 90 } else { 5 }, []))
  for at in 0..roads { dealt[at % stages].1.push(at + 1) }
  junction_of(List.filled(roads, Kind.vehicle), [], dealt)
}

// Identical roads that all cross one another, each with a stage of these seconds to itself.
pub fn equal_roads(arrivals_per_hour: PerHour, seconds: [Int]) -> Junction {
  stages: List<(Int, List<Int>)> = List.filled_by(seconds.size, at => (seconds[at], [at + 1]))
  var made = junction_of(List.filled(seconds.size, Kind.vehicle), [], stages)
  for at in 0..seconds.size {
    made.replace_movement(at, Movement { ..made.movements[at], arrivals_per_hour })
    for other in 0..at { made.toggle_conflict(at + 1, other + 1) }
  }

  made
}

// One road that has no arrivals and no green.
pub fn unused_road() -> Junction {
  var made = equal_roads(0, [20])
  made.toggle_green(0, 0, 1)
  made
}

// Two junctions to generate, one of each sort, and the marks to deal out over their greens.
pub data Sketch { crowded: Crowded, wide: Wide, marks: [(Bool, Bool); 23] }

// The test that calls this runs with each of the two, both with marks and without.
pub fn Sketch.junction(self) -> Junction {
  if each(true, false) { @bare_junction() } else { @marked_junction() }
}

pub fn Sketch.bare_junction(self) -> Junction {
  if each(true, false) { @crowded.junction() } else { @wide.junction() }
}

pub fn Sketch.marked_junction(self) -> Junction {
  var made = @bare_junction(), dealt = 0
  for at, stage in copy made.plans[0].stages {
    for id in stage.green {
      (runs_on, starts_early) = @marks[dealt % @marks.size]
      if runs_on { made.toggle_mark(0, at, id, :run_on) }
      if starts_early { made.toggle_mark(0, at, id, :start_early) }
      dealt += 1
    }
  }

  made
}

type Slot = Int where 0 <= it < 6
type Short = Int where 1 <= it <= 25
type Length = Int where 1 <= it <= 40
type Speed = Int where 5 <= it <= 90
type Demand = Int where 0 <= it <= 1500

data CrowdedMovement { kind: Kind, metres: Length, km_per_hour: Speed, arrivals: Demand }
data CrowdedStage { seconds: Short, green: [Slot; 3], is_used: Bool }

// It's small, with short stages and long clearances, so that those often reach past a stage and
// past the end of the cycle.
data Crowded {
  movements: [CrowdedMovement; 6],
  conflicts: [(Slot, Slot); 8],
  stages: [CrowdedStage; 6],
}

fn Crowded.junction(self) -> Junction {
  var made = Junction()
  for sketch in @movements {
    add_like(edit made, Movement {
      ..Movement(0, "Like", sketch.kind),
      metres: Tenths.units(sketch.metres * 10),
      km_per_hour: if sketch.kind is :vehicle { Tenths.units(sketch.km_per_hour * 10) } else { 4 },
      arrivals_per_hour: sketch.arrivals,
    })
  }

  for (a, b) in @conflicts { add_conflict(edit made, a + 1, b + 1) }
  for at, sketch in @stages {
    if at > 0 and not sketch.is_used { continue }
    if at > 0 { made.insert_stage(0, 0) }
    fill_first_stage(edit made, sketch.seconds, sketch.green.map(slot => slot + 1))
  }

  made
}

type WideSlot = Int where 0 <= it < 8

data WideMovement {
  kind: Kind,
  metres: Metres,
  km_per_hour: KmPerHour,
  lanes: Lanes,
  arrivals: PerHour,
}

data WideStage { seconds: StageSeconds, green: [WideSlot; 5], is_used: Bool }

// It has up to twelve stages, and any number that the designer may enter.
data Wide {
  movements: [WideMovement; 8],
  conflicts: [(WideSlot, WideSlot); 8],
  stages: [WideStage; 12],
}

fn Wide.junction(self) -> Junction {
  var made = Junction()
  for sketch in @movements {
    add_like(edit made, Movement {
      ..Movement(0, "Like", sketch.kind),
      metres: sketch.metres,
      km_per_hour: sketch.km_per_hour,
      lanes: sketch.lanes,
      arrivals_per_hour: sketch.arrivals,
    })
  }

  for (a, b) in @conflicts { add_conflict(edit made, a + 1, b + 1) }
  for at, sketch in @stages {
    if at > 0 and not sketch.is_used { continue }
    if at > 0 { made.insert_stage(0, 0) }
    fill_first_stage(edit made, sketch.seconds, sketch.green.map(slot => slot + 1))
  }

  made
}

fn add_like(edit made: Junction, model: Movement) {
  id = made.movements.size + 1
  made.add_movement("M{id}", model.kind)
  made.replace_movement(id - 1, Movement { ..model, id, name: "M{id}" })
}

fn add_conflict(edit made: Junction, a: Id, b: Id) {
  if a != b and not made.crosses(a, b) { made.toggle_conflict(a, b) }
}

fn fill_first_stage(edit made: Junction, seconds: StageSeconds, green: [Id]) {
  made.set_seconds(0, 0, seconds)
  for id in green {
    made.toggle_green(0, 0, id) catch :crosses_green(_) {}
  }
}
