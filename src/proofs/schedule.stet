// Why lights that follow their stages keep the rules.
part of schedule

proof fn amber_is_whole(signal: Signal, extras: [Extra], stages: [Stage], steps: [Step]) {
  require follows_stages(signal, extras, stages, steps)
  require every at in 0..stages.size {
    if stages[at].green.has(signal.movement.id)
        and not stages[next_of(at, stages.size)].green.has(signal.movement.id) {
      signal.movement.amber_seconds() <= steps[at].amber
    }
  }

  claim ends_with_amber(signal.lights, signal.movement.amber_seconds())

  lights = signal.lights
  amber = signal.movement.amber_seconds()
  prove every last in 0..lights.size {
    if is_green(lights, last) and not is_green(lights, last + 1) {
      every later in 1..=amber + 1 {
        lights[(last + later).floor_mod(lights.size)]
          == if later <= amber { Light.amber } else { Light.red }
      }
    }
  } by {
    at = stage_of(steps, last)
    next = next_of(at, steps.size)
    light_is_due(signal, extras, stages, steps, at, last)
    light_is_due(signal, extras, stages, steps, at, last + 1)
    prove stages[at].green.has(signal.movement.id)
      and not stages[next].green.has(signal.movement.id)
    prove last + 1 == start_of(steps, at) + steps[at].seconds
  }
}

proof fn clearance_is_kept(
  junction: Junction,
  stages: [Stage],
  steps: [Step],
  leaving: Signal,
  leaving_extras: [Extra],
  entering: Signal,
  entering_extras: [Extra],
) {
  require follows_stages(leaving, leaving_extras, stages, steps),
    follows_stages(entering, entering_extras, stages, steps)
  require junction.keeps_apart(stages), junction.movements.has(leaving.movement)
  require junction.crosses(leaving.movement.id, entering.movement.id)
  require every from, a in stages {
    every to, b in stages {
      from == to or clear_in(junction, a.green, b.green, gap(steps, from, to))
    }
  }

  claim stays_clear(leaving.lights, entering.lights, leaving.movement.clearance_seconds())

  clearance = leaving.movement.clearance_seconds()
  cycle = leaving.lights.size
  prove every second in 0..cycle {
    every later in 0..=clearance {
      not (is_green(leaving.lights, second) and is_green(entering.lights, second + later))
    }
  } by {
    if is_green(leaving.lights, second) and is_green(entering.lights, second + later) {
      entry = (second + later).floor_mod(cycle)
      (at, to) = (stage_of(steps, second), stage_of(steps, entry))
      light_is_due(leaving, leaving_extras, stages, steps, at, second)
      light_is_due(entering, entering_extras, stages, steps, to, entry)
      prove stages[to].green.has(entering.movement.id) and stages[at].green.has(leaving.movement.id)

      // A green that's in a change goes on at least to the end of the next stage.
      from = if second < start_of(steps, at) + steps[at].seconds {
        at
      } else {
        next_of(at, steps.size)
      }

      prove clear_in(junction, stages[from].green, stages[to].green, gap(steps, from, to))

      // So the whole gap between two stages would have to lie between these two seconds.
      prove clearance <= gap(steps, from, to) < later
    }
  }
}

// The light in any second from a stage's start, up to and including the first of the next stage.
proof fn light_is_due(
  signal: Signal,
  extras: [Extra],
  stages: [Stage],
  steps: [Step],
  at: Int,
  second: Int,
) {
  require follows_stages(signal, extras, stages, steps), 0 <= at < steps.size
  require start_of(steps, at) <= second <= start_of(steps, at + 1)
  claim signal.lights.size > 0
    and signal.lights[second.floor_mod(signal.lights.size)]
      == if second < start_of(steps, at + 1) {
        light_due(signal.movement, extras, stages, steps, at, second - start_of(steps, at))
      } else if stages[next_of(at, steps.size)].green.has(signal.movement.id) {
        Light.green
      } else {
        Light.red
      }

  next = next_of(at, steps.size)
  if second == start_of(steps, at + 1) {
    prove second.floor_mod(signal.lights.size) == start_of(steps, next) < start_of(steps, next + 1)
  }
}

pub proof fn greens_add_up(
  signal: Signal,
  extras: [Extra],
  stages: [Stage],
  steps: [Step],
  is_in_stage: [Bool],
  stage: Int,
) {
  require follows_stages(signal, extras, stages, steps),
    is_membership(is_in_stage, stages, signal.movement.id)
  require 0 <= stage <= steps.size
  claim 0 <= start_of(steps, stage) <= signal.lights.size
    and seconds_of_green(signal.lights[..start_of(steps, stage)])
      == green_before(steps, is_in_stage, extras, stage)
  decreases stage

  if stage > 0 {
    at = stage - 1
    greens_add_up(signal, extras, stages, steps, is_in_stage, at)
    start = start_of(steps, at)
    end = start
      + green_before(steps, is_in_stage, extras, stage)
      - green_before(steps, is_in_stage, extras, at)

    count_of_one_green(signal.lights, start, end, start_of(steps, stage))
  }
}

proof fn count_of_one_green(lights: [Light], start: Int, end: Int, to: Int) {
  require 0 <= start <= to <= lights.size, start <= end
  require every second in start..to { (lights[second] is :green) == (second < end) }
  claim seconds_of_green(lights[..to]) == seconds_of_green(lights[..start]) + min(end, to) - start
  decreases to

  if start < to { count_of_one_green(lights, start, end, to - 1) }
}

pub proof fn lights_last(
  signal: Signal,
  extras: [Extra],
  stages: [Stage],
  steps: [Step],
  is_in_stage: [Bool],
  seconds: Int,
) {
  require follows_stages(signal, extras, stages, steps),
    is_membership(is_in_stage, stages, signal.movement.id)
  require all_last(steps, is_in_stage, extras, seconds)
  claim greens_last(signal.lights, seconds)

  lights = signal.lights
  prove every start in 0..lights.size {
    if is_green(lights, start) and not is_green(lights, start - 1) {
      every later in 0..seconds { is_green(lights, start + later) }
    }
  } by {
    at = stage_of(steps, start)
    light_is_due(signal, extras, stages, steps, at, start)
    if start > start_of(steps, at) { light_is_due(signal, extras, stages, steps, at, start - 1) }

    previous = if at == 0 { steps.size - 1 } else { at - 1 }
    light_is_due(signal, extras, stages, steps, previous, start_of(steps, previous + 1) - 1)

    // A light only turns green as a stage starts, and when it wasn't in the one before.
    prove start == start_of(steps, at) and starts_in(is_in_stage, at)
    prove every later in 0..seconds { is_green(lights, start + later) } by {
      green_goes_on(signal, extras, stages, steps, is_in_stage, at, seconds, later)
    }
  }
}

proof fn green_goes_on(
  signal: Signal,
  extras: [Extra],
  stages: [Stage],
  steps: [Step],
  is_in_stage: [Bool],
  at: Int,
  seconds: Int,
  later: Int,
) {
  require follows_stages(signal, extras, stages, steps),
    is_membership(is_in_stage, stages, signal.movement.id)
  require 0 <= at < steps.size, is_in_stage[at], lasts(steps, is_in_stage, extras, at, seconds)
  require 0 <= later < seconds
  claim is_green(signal.lights, start_of(steps, at) + later)
  decreases later

  stages_are_in_order(steps)
  length = start_of(steps, at + 1) - start_of(steps, at)
  if later >= length {
    green_goes_on(
      signal,
      extras,
      stages,
      steps,
      is_in_stage,
      next_of(at, steps.size),
      seconds - length,
      later - length,
    )
  }
}
