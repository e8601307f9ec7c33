// A plan's lights, second by second.
part proofs/schedule

import ./junction { Junction, Stage, Stages, differ_only_in_holds }
import ./marks { extras_of, follow_marks, untimed }
import ./movement { Movement }
import ./safety { is_clear }
import ./timing {
  Extra, Place, Step, Timing, all_last, clear_in, gap, green_before, is_membership, lasts, next_of,
  stage_of, stages_are_in_order, start_of, starts_in, stay_in_changes, lineups, seconds_of,
  previous_of, amber_fits,
}

pub type Light = green | amber | red

// `extras` is what the movement's marks give it in each stage.
pub fn light_at(
  movement: Movement,
  extras: [Extra],
  stages: [Stage],
  timing: Timing,
  place: Place,
) -> Light {
  require place.stage < stages.size
    and stages.size == timing.steps.size
    and extras.size == stages.size
  claim result == light_due(movement, extras, stages, timing.steps, place.stage, place.offset)

  (step, next) = (timing.steps[place.stage], (place.stage + 1) % stages.size)
  if not stages[place.stage].green.has(movement.id) {
    has_started = place.offset >= step.length() - extras[next].early
    return if has_started and stages[next].green.has(movement.id) { :green } else { :red }
  }

  since_green_ended = place.offset - step.seconds - extras[place.stage].late
  if since_green_ended < 0 or stages[next].green.has(movement.id) { return :green }
  if since_green_ended < movement.amber_seconds() { :amber } else { :red }
}

// A movement's light in each second of the cycle.
pub data Signal { movement: Movement, lights: List<Light> }

pub type Schedule { pub readonly timing: Timing, pub readonly signals: List<Signal> }
  claim every signal in @signals { signal.lights.size == @timing.cycle }

// The lights repeat, so any second belongs to some cycle.
pub spec fn is_green(lights: [Light], second: Int) -> Bool {
  lights.size > 0 and lights[second.floor_mod(lights.size)] is :green
}

pub spec fn seconds_of_green(lights: [Light]) -> Int { lights.count(light => light is :green) }

// `entering` never has green together with `leaving`, or within `clearance` seconds after it.
pub spec fn stays_clear(leaving: [Light], entering: [Light], clearance: Int) -> Bool {
  every second in 0..leaving.size {
    every later in 0..=clearance {
      not (is_green(leaving, second) and is_green(entering, second + later))
    }
  }
}

// A movement has green in its own stages, and through the change between two of them. Any other
// change after one of its stages starts with its running on, and then its amber. Any other change
// before one ends with its early start. The rest is red.
pub spec fn follows_stages(
  signal: Signal,
  extras: [Extra],
  stages: [Stage],
  steps: [Step],
) -> Bool {
  stages.size == steps.size
    and stay_in_changes(extras, steps)
    and signal.lights.size == start_of(steps, steps.size)
    and every at in 0..steps.size {
      every second in 0..signal.lights.size {
        if start_of(steps, at) <= second < start_of(steps, at + 1) {
          signal.lights[second]
            == light_due(signal.movement, extras, stages, steps, at, second - start_of(steps, at))
        }
      }
    }
}

spec fn light_due(
  movement: Movement,
  extras: [Extra],
  stages: [Stage],
  steps: [Step],
  at: Int,
  offset: Int,
) -> Light {
  require 0 <= at < stages.size, steps.size == stages.size, extras.size == stages.size

  next = next_of(at, stages.size)
  into_change = offset - steps[at].seconds
  match (stages[at].green.has(movement.id), stages[next].green.has(movement.id)) {
    (false, true) if steps[at].amber + steps[at].all_red - into_change <= extras[next].early =>
      :green
    (false, _) => :red
    (true, true) => :green
    (true, false) if into_change < extras[at].late => :green
    (true, false) if into_change < extras[at].late + movement.amber_seconds() => :amber
    (true, false) => :red
  }
}

// Each time that the light turns green, it stays green for this long.
pub spec fn greens_last(lights: [Light], seconds: Int) -> Bool {
  every start in 0..lights.size {
    if is_green(lights, start) and not is_green(lights, start - 1) {
      every later in 0..seconds { is_green(lights, start + later) }
    }
  }
}

// Every green that ends is followed by exactly this much amber, and then by red.
pub spec fn ends_with_amber(lights: [Light], amber: Int) -> Bool {
  every last in 0..lights.size {
    if is_green(lights, last) and not is_green(lights, last + 1) {
      every later in 1..=amber + 1 {
        lights[(last + later).floor_mod(lights.size)]
          == if later <= amber { Light.amber } else { Light.red }
      }
    }
  }
}

pub fn Schedule.new(junction: Junction, stages: Stages) -> Schedule {
  proved require junction.keeps_apart(stages)
  claim result.signals.size == junction.movements.size
  claim every at, signal in result.signals { signal.movement == junction.movements[at] }
  claim result.timing == Timing(junction, stages)
  claim every at, stage in stages { result.timing.steps[at].seconds == stage.seconds }
  claim every at, signal in result.signals {
    follows_stages(
      signal,
      extras_of(junction, stages, result.timing)[at],
      stages,
      result.timing.steps,
    )
  }

  claim every signal in result.signals {
    ends_with_amber(signal.lights, signal.movement.amber_seconds())
  }

  claim every leaving in result.signals {
    every entering in result.signals {
      if junction.crosses(leaving.movement.id, entering.movement.id) {
        stays_clear(leaving.lights, entering.lights, leaving.movement.clearance_seconds())
      }
    }
  }

  timing = Timing(junction, stages)
  extras = extras_of(junction, stages, timing)
  signals = signals_of(junction.movements, extras, stages, timing)
  prove every at, signal in signals {
    ends_with_amber(signal.lights, signal.movement.amber_seconds())
  } by {
    amber_is_whole(signal, extras[at], stages, timing.steps)
  }

  for a, leaving in signals {
    for b, entering in signals {
      if not junction.crosses(leaving.movement.id, entering.movement.id) { continue }
      if not is_clear(leaving.lights, entering.lights, leaving.movement.clearance_seconds()) {
        // The check is proved never to fail. It stays for a build that's made without the proofs.
        prove false by {
          marks_leave_time(junction, stages, timing.steps, extras, a, b)
          marks_leave_time(junction, stages, timing.steps, extras, b, a)
          clearance_is_kept(stages, timing.steps, leaving, extras[a], entering, extras[b])
        }

        panic("the timing leaves every movement time to clear")
      }
    }
  }

  Schedule { timing, signals }
}

fn signals_of(
  movements: [Movement],
  extras: [List<Extra>],
  stages: [Stage],
  timing: Timing,
) -> List<Signal> {
  require stages.size == timing.steps.size and extras.size == movements.size
  proved require every own in extras { stay_in_changes(own, timing.steps) }
  claim result.size == movements.size
  claim every at, signal in result { signal.movement == movements[at] }
  claim every at, signal in result { follows_stages(signal, extras[at], stages, timing.steps) }

  places = List.filled_by(timing.cycle, second => timing.place(second))
  List.filled_by(movements.size, at => signal_of(movements[at], extras[at], stages, timing, places))
}

fn signal_of(
  movement: Movement,
  extras: [Extra],
  stages: [Stage],
  timing: Timing,
  places: [Place],
) -> Signal {
  proved require stages.size == timing.steps.size and places.size == timing.cycle
  proved require stay_in_changes(extras, timing.steps)
  proved require every second, place in places { place.is_at(timing.steps, second) }
  claim result.movement == movement and follows_stages(result, extras, stages, timing.steps)

  Signal {
    movement,
    lights: places.map(place => light_at(movement, extras, stages, timing, place)),
  }
}

// The stage's number, or both numbers during a change, as in "3>1".
pub fn stage_label(timing: Timing, place: Place) -> Text {
  number = place.stage + 1
  if place.offset < timing.steps[place.stage].seconds { return "{number}" }
  "{number}>{number % timing.steps.size + 1}"
}
