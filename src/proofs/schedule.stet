// Why lights that follow their stages keep the rules.
part of schedule

proof fn amber_is_whole(signal: Signal, extras: [Extra], stages: [Stage], steps: [Step]) {
  require follows_stages(signal, extras, stages, steps)
  require every at in 0..stages.size {
    if stages[at].green.has(signal.movement.id)
        and not stages[next_of(at, stages.size)].green.has(signal.movement.id) {
      extras[at].late + signal.movement.amber_seconds() <= steps[at].amber + steps[at].all_red
    }
  }

  claim ends_with_amber(signal.lights, signal.movement.amber_seconds())

  lights = signal.lights
  amber = signal.movement.amber_seconds()
  prove every last in 0..lights.size {
    if is_green(lights, last) and not is_green(lights, last + 1) {
      every later in 1..=amber + 1 {
        lights[(last + later).floor_mod(lights.size)]
          == if later <= amber { Light.amber } else { Light.red }
      }
    }
  } by {
    at = stage_of(steps, last)
    light_is_due(signal, extras, stages, steps, at, last)
    light_is_due(signal, extras, stages, steps, at, last + 1)

    // A green only ends after one of its own stages, once it has run on.
    prove last + 1 == start_of(steps, at) + steps[at].seconds + extras[at].late
  }
}

// The two never share a stage, and the first clears between any green of its own and any of the
// second's, however far those run on or start early.
spec fn leaves_time(
  stages: [Stage],
  steps: [Step],
  leaving: Movement,
  leaving_extras: [Extra],
  entering: Movement,
  entering_extras: [Extra],
) -> Bool {
  stages.size == steps.size
    and leaving_extras.size == steps.size
    and entering_extras.size == steps.size
    and every from in 0..steps.size {
      every to in 0..steps.size {
        if stages[from].green.has(leaving.id) and stages[to].green.has(entering.id) {
          from != to
            and leaving_extras[from].late + leaving.clearance_seconds() + entering_extras[to].early
              <= gap(steps, from, to)
        }
      }
    }
}

proof fn marks_leave_time(
  junction: Junction,
  stages: [Stage],
  steps: [Step],
  extras: [List<Extra>],
  a: Int,
  b: Int,
) {
  require follow_marks(extras, junction, stages, steps), junction.keeps_apart(stages)
  require 0 <= a < junction.movements.size, 0 <= b < junction.movements.size
  require junction.crosses(junction.movements[a].id, junction.movements[b].id)
  require every from, leaving in stages {
    every to, entering in stages {
      from == to or clear_in(junction, leaving.green, entering.green, gap(steps, from, to))
    }
  }

  claim leaves_time(
    stages,
    steps,
    junction.movements[a],
    extras[a],
    junction.movements[b],
    extras[b],
  )
}

proof fn clearance_is_kept(
  stages: [Stage],
  steps: [Step],
  leaving: Signal,
  leaving_extras: [Extra],
  entering: Signal,
  entering_extras: [Extra],
) {
  require follows_stages(leaving, leaving_extras, stages, steps),
    follows_stages(entering, entering_extras, stages, steps)
  require leaves_time(
    stages, steps, leaving.movement, leaving_extras, entering.movement, entering_extras,
  )
  require leaves_time(
    stages, steps, entering.movement, entering_extras, leaving.movement, leaving_extras,
  )
  claim stays_clear(leaving.lights, entering.lights, leaving.movement.clearance_seconds())

  clearance = leaving.movement.clearance_seconds()
  cycle = leaving.lights.size
  prove every second in 0..cycle {
    every later in 0..=clearance {
      not (is_green(leaving.lights, second) and is_green(entering.lights, second + later))
    }
  } by {
    if is_green(leaving.lights, second) and is_green(entering.lights, second + later) {
      entry = (second + later).floor_mod(cycle)
      (at, entry_at) = (stage_of(steps, second), stage_of(steps, entry))
      light_is_due(leaving, leaving_extras, stages, steps, at, second)
      light_is_due(entering, entering_extras, stages, steps, entry_at, entry)
      stages_are_in_order(steps)

      // Any other green in a change goes on at least to the end of the next stage.
      is_ending = stages[at].green.has(leaving.movement.id)
        and second < start_of(steps, at) + steps[at].seconds + leaving_extras[at].late
      from = if is_ending { at } else { next_of(at, steps.size) }
      is_early = not stages[entry_at].green.has(entering.movement.id)
      to = if is_early { next_of(entry_at, steps.size) } else { entry_at }
      prove stages[from].green.has(leaving.movement.id)
        and stages[to].green.has(entering.movement.id)

      between = gap(steps, from, to) - leaving_extras[from].late - entering_extras[to].early
      prove from != to and clearance <= between < cycle
      prove second + later == entry or second + later == entry + cycle

      // One doesn't start early while the other is still running on.
      prove if not is_ending and to == at { entry < second }

      // So the whole time between two greens would have to lie between these two seconds.
      prove between < later
    }
  }
}

// The light in any second from a stage's start, up to and including the first of the next stage.
proof fn light_is_due(
  signal: Signal,
  extras: [Extra],
  stages: [Stage],
  steps: [Step],
  at: Int,
  second: Int,
) {
  require follows_stages(signal, extras, stages, steps), 0 <= at < steps.size
  require start_of(steps, at) <= second <= start_of(steps, at + 1)
  claim signal.lights.size > 0
    and signal.lights[second.floor_mod(signal.lights.size)]
      == if second < start_of(steps, at + 1) {
        light_due(signal.movement, extras, stages, steps, at, second - start_of(steps, at))
      } else if stages[next_of(at, steps.size)].green.has(signal.movement.id) {
        Light.green
      } else {
        Light.red
      }
}

pub proof fn greens_add_up(
  signal: Signal,
  extras: [Extra],
  stages: [Stage],
  steps: [Step],
  is_in_stage: [Bool],
  stage: Int,
) {
  require follows_stages(signal, extras, stages, steps),
    is_membership(is_in_stage, stages, signal.movement.id)
  require 0 <= stage <= steps.size
  claim 0 <= start_of(steps, stage) <= signal.lights.size
    and seconds_of_green(signal.lights[..start_of(steps, stage)])
      == green_before(steps, is_in_stage, extras, stage)
  decreases stage

  if stage > 0 {
    at = stage - 1
    greens_add_up(signal, extras, stages, steps, is_in_stage, at)
    (from, to) = (start_of(steps, at), start_of(steps, stage))
    seconds =
      green_before(steps, is_in_stage, extras, stage) - green_before(steps, is_in_stage, extras, at)
    start = if is_in_stage[at] { from } else { to - seconds }
    count_of_one_green(signal.lights, from, start, start + seconds, to)
  }
}

proof fn count_of_one_green(lights: [Light], from: Int, start: Int, end: Int, to: Int) {
  require 0 <= from <= to <= lights.size, from <= start <= end
  require every second in from..to { (lights[second] is :green) == (start <= second < end) }
  claim seconds_of_green(lights[..to])
    == seconds_of_green(lights[..from]) + min(end, to) - min(start, to)
  decreases to

  if from < to { count_of_one_green(lights, from, start, end, to - 1) }
}

pub proof fn lights_last(
  signal: Signal,
  extras: [Extra],
  stages: [Stage],
  steps: [Step],
  is_in_stage: [Bool],
  seconds: Int,
) {
  require follows_stages(signal, extras, stages, steps),
    is_membership(is_in_stage, stages, signal.movement.id)
  require all_last(steps, is_in_stage, extras, seconds)
  claim greens_last(signal.lights, seconds)

  lights = signal.lights
  prove every start in 0..lights.size {
    if is_green(lights, start) and not is_green(lights, start - 1) {
      every later in 0..seconds { is_green(lights, start + later) }
    }
  } by {
    at = stage_of(steps, start)
    light_is_due(signal, extras, stages, steps, at, start)
    if start > start_of(steps, at) { light_is_due(signal, extras, stages, steps, at, start - 1) }

    previous = if at == 0 { steps.size - 1 } else { at - 1 }
    light_is_due(signal, extras, stages, steps, previous, start_of(steps, previous + 1) - 1)

    // A light only turns green for a stage that follows one which it wasn't in, and just as early
    // as its mark says.
    stage = if is_in_stage[at] { at } else { next_of(at, steps.size) }
    early = extras[stage].early
    prove starts_in(is_in_stage, stage)
    prove start + early == start_of(steps, if is_in_stage[at] { at } else { at + 1 })
    prove every later in 0..seconds { is_green(lights, start + later) } by {
      if later < early {
        // These seconds are the early start, in the change before the stage.
        light_is_due(signal, extras, stages, steps, at, start + later)
      } else {
        prove (start + later).floor_mod(lights.size)
          == (start_of(steps, stage) + later - early).floor_mod(lights.size)
        green_goes_on(
          signal,
          extras,
          stages,
          steps,
          is_in_stage,
          stage,
          seconds - early,
          later - early,
        )
      }
    }
  }
}

proof fn green_goes_on(
  signal: Signal,
  extras: [Extra],
  stages: [Stage],
  steps: [Step],
  is_in_stage: [Bool],
  at: Int,
  seconds: Int,
  later: Int,
) {
  require follows_stages(signal, extras, stages, steps),
    is_membership(is_in_stage, stages, signal.movement.id)
  require 0 <= at < steps.size, is_in_stage[at], lasts(steps, is_in_stage, extras, at, seconds)
  require 0 <= later < seconds
  claim is_green(signal.lights, start_of(steps, at) + later)
  decreases later

  length = start_of(steps, at + 1) - start_of(steps, at)
  if later >= length {
    green_goes_on(
      signal,
      extras,
      stages,
      steps,
      is_in_stage,
      next_of(at, steps.size),
      seconds - length,
      later - length,
    )
  }
}

// Marks never change the stages, the changes or the cycle, and never take away a second of green.
pub proof fn marks_only_add_green(junction: Junction, marked: Stages, bare: Stages) {
  require junction.keeps_apart(marked), junction.keeps_apart(bare), is_bare_copy(bare, marked)
  claim if Timing(junction, marked) returns timing and Timing(junction, bare) returns bare_timing {
    timing == bare_timing
  }

  claim if Timing(junction, marked) returns timing
      and Timing(junction, bare) returns _
      and extras_of(junction, marked, timing) returns _
      and extras_of(junction, bare, timing) returns _
      and Schedule(junction, marked) returns after
      and Schedule(junction, bare) returns before {
    every which, signal in before.signals {
      keeps_greens(after.signals[which].lights, signal.lights)
    }
  }

  if Timing(junction, marked) returns timing and Timing(junction, bare) returns bare_timing {
    prove timing == bare_timing by {
      prove identical(lineups(marked), lineups(bare))
      prove seconds_of(marked) == seconds_of(bare)
    }

    if extras_of(junction, marked, timing) returns extras
        and extras_of(junction, bare, timing) returns nothing
        and Schedule(junction, marked) returns after
        and Schedule(junction, bare) returns before {
      prove every which, signal in before.signals {
        keeps_greens(after.signals[which].lights, signal.lights)
      } by {
        prove every extra in nothing[which] { extra == Extra {} }
        extras_only_add_green(
          after.signals[which],
          extras[which],
          marked,
          signal,
          nothing[which],
          bare,
          timing.steps,
        )
      }
    }
  }
}

spec fn is_bare_copy(bare: [Stage], marked: [Stage]) -> Bool {
  bare.size == marked.size and every at, stage in bare {
    stage.seconds == marked[at].seconds
      and stage.green == marked[at].green
      and stage.runs_on.is_empty()
      and stage.starts_early.is_empty()
  }
}

spec fn keeps_greens(lights: [Light], before: [Light]) -> Bool {
  lights.size == before.size
    and every second, light in before { light is not :green or lights[second] is :green }
}

proof fn extras_only_add_green(
  after: Signal,
  extras: [Extra],
  marked: [Stage],
  before: Signal,
  nothing: [Extra],
  bare: [Stage],
  steps: [Step],
) {
  require follows_stages(after, extras, marked, steps), follows_stages(before, nothing, bare, steps)
  require after.movement == before.movement, every extra in nothing { extra == Extra {} }
  require every at, stage in bare { stage.green == marked[at].green }
  claim keeps_greens(after.lights, before.lights)

  prove every second, light in before.lights {
    light is not :green or after.lights[second] is :green
  } by {
    at = stage_of(steps, second)
    light_is_due(before, nothing, bare, steps, at, second)
    light_is_due(after, extras, marked, steps, at, second)
  }
}

// Holding stages, or letting them go, changes no light.
pub proof fn holds_change_no_light(junction: Junction, stages: Stages, held: Stages) {
  require junction.keeps_apart(stages) and junction.keeps_apart(held)
  require differ_only_in_holds(held, stages)
  claim if Timing(junction, stages) returns now and Timing(junction, held) returns then {
    if extras_of(junction, stages, now) returns _
        and extras_of(junction, held, then) returns _
        and Schedule(junction, stages) returns before
        and Schedule(junction, held) returns after {
      after.timing == before.timing
        and every at, signal in after.signals { signal.lights == before.signals[at].lights }
    }
  }

  if Timing(junction, stages) returns now and Timing(junction, held) returns then {
    prove identical(lineups(held), lineups(stages)) and seconds_of(held) == seconds_of(stages)
    prove then == now
    if extras_of(junction, stages, now) returns extras
        and extras_of(junction, held, then) returns held_extras
        and Schedule(junction, stages) returns before
        and Schedule(junction, held) returns after {
      // The marks' seconds are worked out from the stages without their holds.
      prove identical(untimed(held), untimed(stages))
      prove held_extras == extras
      prove every at, signal in after.signals { signal.lights == before.signals[at].lights } by {
        same_greens_same_lights(signal, before.signals[at], extras[at], held, stages, now.steps)
      }
    }
  }
}

proof fn same_greens_same_lights(
  a: Signal,
  b: Signal,
  extras: [Extra],
  held: [Stage],
  stages: [Stage],
  steps: [Step],
) {
  require a.movement == b.movement and differ_only_in_holds(held, stages)
  require follows_stages(a, extras, held, steps) and follows_stages(b, extras, stages, steps)
  claim a.lights == b.lights

  prove every second in 0..a.lights.size { a.lights[second] == b.lights[second] } by {
    prove 0 <= stage_of(steps, second) < steps.size
  }
}
