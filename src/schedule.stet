// A plan second by second, and the check that it has to pass before the simulator gets it.
import csv
import ./junction { Junction, Stage, Stages }
import ./movement { Movement }
import ./timing { Place, Timing }

pub type Light = green | amber | red

pub fn light_at(movement: Movement, stages: [Stage], timing: Timing, place: Place) -> Light {
  if not stages[place.stage].green.has(movement.id) { return :red }

  since_stage_ended = place.offset - timing.steps[place.stage].seconds
  stays_green = stages[(place.stage + 1) % stages.size].green.has(movement.id)
  if since_stage_ended < 0 or stays_green { return :green }
  if since_stage_ended < movement.amber_seconds() { :amber } else { :red }
}

// A movement's light in each second of the cycle.
pub data Signal { movement: Movement, lights: List<Light> }

pub type Schedule { pub readonly timing: Timing, pub readonly signals: List<Signal> }
  claim every signal in @signals { signal.lights.size == @timing.cycle }

// The lights repeat, so any second belongs to some cycle.
pub spec fn is_green(lights: [Light], second: Int) -> Bool {
  lights.size > 0 and lights[second.floor_mod(lights.size)] is :green
}

// `entering` never has green together with `leaving`, or within `clearance` seconds after it.
pub spec fn stays_clear(leaving: [Light], entering: [Light], clearance: Int) -> Bool {
  every second in 0..leaving.size {
    every later in 0..=clearance {
      not (is_green(leaving, second) and is_green(entering, second + later))
    }
  }
}

pub fn Schedule.new(junction: Junction, stages: Stages) -> Schedule {
  claim result.signals.size == junction.movements.size
  claim every at, signal in result.signals { signal.movement == junction.movements[at] }
  claim every at, stage in stages { result.timing.steps[at].seconds == stage.seconds }
  claim every leaving in result.signals {
    every entering in result.signals {
      if junction.crosses(leaving.movement.id, entering.movement.id) {
        stays_clear(leaving.lights, entering.lights, leaving.movement.clearance_seconds())
      }
    }
  }

  timing = Timing(junction, stages)
  places = List.filled_by(timing.cycle, second => timing.place(second))
  signals = junction.movements.map(movement => {
    Signal { movement, lights: places.map(place => light_at(movement, stages, timing, place)) }
  })

  for leaving in signals {
    for entering in signals {
      if not junction.crosses(leaving.movement.id, entering.movement.id) { continue }
      if not is_clear(leaving.lights, entering.lights, leaving.movement.clearance_seconds()) {
        panic("the timing leaves every movement time to clear")
      }
    }
  }

  Schedule { timing, signals }
}

// This looks ahead only from the last second of each green.
fn is_clear(leaving: [Light], entering: [Light], clearance: Size) -> Bool {
  require leaving.size == entering.size
  claim result == stays_clear(leaving, entering, clearance)

  cycle = leaving.size
  for second, light in leaving {
    invariant every done in 0..second { is_clear_at(leaving, entering, clearance, done) }

    if light is not :green { continue }
    reach = if leaving[(second + 1) % cycle] is :green { 0 } else { clearance }
    for later in 0..=reach {
      if entering[(second + later) % cycle] is :green {
        prove is_green(leaving, second) and is_green(entering, second + later)
        return false
      }
    }
  }

  prove every second in 0..cycle {
    every later in 0..=clearance {
      not (is_green(leaving, second) and is_green(entering, second + later))
    }
  } by {
    ends_are_enough(leaving, entering, clearance, second, later)
  }

  true
}

spec fn is_clear_at(leaving: [Light], entering: [Light], clearance: Int, second: Int) -> Bool {
  reach = if is_green(leaving, second + 1) { 0 } else { clearance }
  not is_green(leaving, second)
    or every later in 0..=reach { not is_green(entering, second + later) }
}

// A green that goes on is covered by the check of its next second, and in the end of its last.
proof fn ends_are_enough(
  leaving: [Light],
  entering: [Light],
  clearance: Int,
  second: Int,
  later: Int,
) {
  require leaving.size == entering.size, 0 <= second < leaving.size, 0 <= later <= clearance
  require every each in 0..leaving.size { is_clear_at(leaving, entering, clearance, each) }
  claim not (is_green(leaving, second) and is_green(entering, second + later))
  decreases later

  if later > 0 and is_green(leaving, second + 1) {
    next = if second + 1 == leaving.size { 0 } else { second + 1 }
    ends_are_enough(leaving, entering, clearance, next, later - 1)
  }
}

// The stage's number, or both numbers during a change, as in "3>1".
pub fn stage_label(timing: Timing, place: Place) -> Text {
  number = place.stage + 1
  if place.offset < timing.steps[place.stage].seconds { return "{number}" }
  "{number}>{number % timing.steps.size + 1}"
}

pub fn Schedule.to_csv(self) -> Text {
  var out = csv.Writer.for_programs(',', line_ending: :lf)
  out.write_cell("second")
  out.write_cell("stage")
  for signal in @signals { out.write_cell(signal.movement.name) }
  out.end_row()

  for second in 0..@timing.cycle {
    out.write_cell("{second}")
    out.write_cell(stage_label(@timing, @timing.place(second)))
    for signal in @signals { out.write_cell(signal.lights[second].name) }
    out.end_row()
  }

  out.take_text()
}
