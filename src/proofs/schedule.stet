// Why lights that follow their stages keep the rules.
part of schedule

proof fn amber_is_whole(signal: Signal, stages: [Stage], steps: [Step]) {
  require follows_stages(signal, stages, steps)
  require every at in 0..stages.size {
    if stages[at].green.has(signal.movement.id)
        and not stages[next_of(at, stages.size)].green.has(signal.movement.id) {
      signal.movement.amber_seconds() <= steps[at].amber
    }
  }

  claim ends_with_amber(signal.lights, signal.movement.amber_seconds())

  lights = signal.lights
  amber = signal.movement.amber_seconds()
  prove every last in 0..lights.size {
    if is_green(lights, last) and not is_green(lights, last + 1) {
      every later in 1..=amber + 1 {
        lights[(last + later).floor_mod(lights.size)]
          == if later <= amber { Light.amber } else { Light.red }
      }
    }
  } by {
    stages_are_in_order(steps)
    at = stage_of(steps, last)
    next = next_of(at, steps.size)
    light_is_due(signal, stages, steps, at, last)
    light_is_due(signal, stages, steps, at, last + 1)
    prove stages[at].green.has(signal.movement.id)
      and not stages[next].green.has(signal.movement.id)
    prove last + 1 == start_of(steps, at) + steps[at].seconds
    prove every later in 1..=amber + 1 {
      lights[(last + later).floor_mod(lights.size)]
        == if later <= amber { Light.amber } else { Light.red }
    } by {
      light_is_due(signal, stages, steps, at, last + later)
    }
  }
}

// The light in any second from a stage's start, up to and including the first of the next stage.
proof fn light_is_due(signal: Signal, stages: [Stage], steps: [Step], at: Int, second: Int) {
  require follows_stages(signal, stages, steps), 0 <= at < steps.size
  require start_of(steps, at) <= second <= start_of(steps, at + 1)
  claim signal.lights.size > 0
    and signal.lights[second.floor_mod(signal.lights.size)]
      == if second < start_of(steps, at + 1) {
        light_due(signal.movement, stages, at, second - start_of(steps, at) - steps[at].seconds)
      } else if stages[next_of(at, steps.size)].green.has(signal.movement.id) {
        Light.green
      } else {
        Light.red
      }

  stages_are_in_order(steps)
  next = next_of(at, steps.size)
  if second == start_of(steps, at + 1) {
    prove second.floor_mod(signal.lights.size) == start_of(steps, next) < start_of(steps, next + 1)
  } else {
    prove second.floor_mod(signal.lights.size) == second
  }
}
