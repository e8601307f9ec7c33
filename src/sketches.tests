// Junctions that are generated, for the tests of several modules.
import ./junction { Junction, StageSeconds }
import ./movement { Kind, KmPerHour, Lanes, Metres, Movement, PerHour, Tenths }
import /test/samples { stages_of }

// Whether to hold each stage of a generated junction.
pub data Holds { is_held: [Bool; 12] }

pub fn Holds.put_on(self, take junction: Junction) -> Junction {
  for at in 0..stages_of(junction).size {
    if @is_held[at] { junction.toggle_hold(0, at) }
  }

  junction
}

// Two junctions to generate, one of each sort, and the marks to deal out over their greens.
pub data Sketch { crowded: Crowded, wide: Wide, marks: [(Bool, Bool); 23] }

// The test that calls this runs with each of the two, both with marks and without.
pub fn Sketch.junction(self) -> Junction {
  if each(true, false) { @bare_junction() } else { @marked_junction() }
}

pub fn Sketch.bare_junction(self) -> Junction {
  if each(true, false) { @crowded.junction() } else { @wide.junction() }
}

pub fn Sketch.marked_junction(self) -> Junction {
  var made = @bare_junction(), dealt = 0
  for at, stage in copy stages_of(made) {
    for id in stage.green {
      (runs_on, starts_early) = @marks[dealt % @marks.size]
      if runs_on { made.toggle_mark(0, at, id, :run_on) }
      if starts_early { made.toggle_mark(0, at, id, :start_early) }
      dealt += 1
    }
  }

  made
}

type Slot = Int where 0 <= it < 6
type Short = Int where 1 <= it <= 25
type Length = Int where 1 <= it <= 40
type Speed = Int where 5 <= it <= 90
type Demand = Int where 0 <= it <= 1500

data CrowdedMovement { kind: Kind, metres: Length, km_per_hour: Speed, arrivals: Demand }
data CrowdedStage { seconds: Short, green: [Slot; 3], is_used: Bool }

// It's small, with short stages and long clearances, so that those often reach past a stage and
// past the end of the cycle.
data Crowded {
  movements: [CrowdedMovement; 6],
  conflicts: [(Slot, Slot); 8],
  stages: [CrowdedStage; 6],
}

fn Crowded.junction(self) -> Junction {
  assemble(
    @movements.map(drawn => WideMovement {
      kind: drawn.kind,
      metres: Tenths.units(drawn.metres * 10),
      km_per_hour: if drawn.kind is :vehicle { Tenths.units(drawn.km_per_hour * 10) } else { 4 },
      lanes: if drawn.kind is :vehicle { 1 } else { 2 },
      arrivals: drawn.arrivals,
    }),
    @conflicts.map(((a, b)) => (WideSlot(a), WideSlot(b))),
    @stages.map(drawn => WideStage<3> {
      seconds: drawn.seconds,
      green: [drawn.green[0], drawn.green[1], drawn.green[2]],
      is_used: drawn.is_used,
    }),
  )
}

type WideSlot = Int where 0 <= it < 8

data WideMovement {
  kind: Kind,
  metres: Metres,
  km_per_hour: KmPerHour,
  lanes: Lanes,
  arrivals: PerHour,
}

data WideStage<n> { seconds: StageSeconds, green: [WideSlot; n], is_used: Bool }

// It has up to twelve stages, and any number that the designer may enter.
data Wide {
  movements: [WideMovement; 8],
  conflicts: [(WideSlot, WideSlot); 8],
  stages: [WideStage<5>; 12],
}

fn Wide.junction(self) -> Junction { assemble(@movements, @conflicts, @stages) }

// A slot is a movement's position. Conflicts and greens that would be refused are left out.
fn assemble<n>(
  movements: [WideMovement],
  conflicts: [(WideSlot, WideSlot)],
  stages: [WideStage<n>],
) -> Junction {
  var made = Junction()
  for at, drawn in movements {
    made.add_movement("M{at + 1}", drawn.kind)
    made.replace_movement(at, Movement {
      ..made.movements[at],
      metres: drawn.metres,
      km_per_hour: drawn.km_per_hour,
      lanes: drawn.lanes,
      arrivals_per_hour: drawn.arrivals,
    })
  }

  for (a, b) in conflicts {
    if a != b and not made.crosses(a + 1, b + 1) { made.toggle_conflict(a + 1, b + 1) }
  }

  for at, stage in stages {
    if at > 0 and not stage.is_used { continue }
    if at > 0 { made.insert_stage(0, 0) }
    made.set_seconds(0, 0, stage.seconds)
    for slot in stage.green {
      made.toggle_green(0, 0, slot + 1) catch :crosses_green(_) {}
    }
  }

  made
}
