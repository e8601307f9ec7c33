// Decides what to propose for a cycle. The search suggests a division, and this checks it.
import ./junction { Junction, Stage, Stages }
import ./marks { extras_of }
import ./queue { Queue, queues }
import ./safety { has_lasting_greens }
import ./schedule { Schedule, greens_last, lights_last }
import ./search { can_walk, divide, fills, gives_walking_times }
import ./timing { Timing, membership }

// Total waits that differ by no more than this share count as equal, since floats aren't exact.
const wait_tolerance = 0.000_001

// No division was found for that cycle. `nearest` is the closest one that has a division. Held
// stages can leave a crossing too short in every cycle, and then it's none.
pub data NoFit { nearest: Int? }

// Returns the same stages with new lengths, which with their clearance fill the cycle. A held stage
// keeps its length.
pub fn propose(junction: Junction, stages: Stages, cycle: Size) -> Stages {
  proved require junction.keeps_apart(stages)
  claim if succeeds { result.size == stages.size }
  claim if succeeds {
    every at, stage in stages { result[at] == Stage { ..stage, seconds: result[at].seconds } }
  }

  claim if succeeds { Schedule(junction, result).timing.cycle == cycle }
  claim if succeeds {
    every signal in Schedule(junction, result).signals {
      if signal.movement.kind is :pedestrian {
        greens_last(signal.lights, signal.movement.travel_seconds())
      }
    }
  }

  // No stage is shortened to less than 5 s.
  claim if succeeds {
    every at, stage in stages {
      result[at].seconds >= 5 or result[at].seconds >= stage.seconds
    }
  }

  claim if succeeds {
    every at, stage in stages {
      if stage.is_held { result[at].seconds == stage.seconds }
    }
  }

  // Only a hold can leave a refusal with no cycle to name.
  claim if fails NoFit { nearest: none } {
    any stage in stages { stage.is_held }
  }

  // A plan whose crossings have their walking time always gets a proposal for its own cycle. That's
  // the plan itself, or a better one.
  claim if Timing(junction, stages) returns now and extras_of(junction, stages, now) returns given {
    if now.cycle == cycle and every at, movement in junction.movements {
      can_walk(movement, membership(stages, movement.id), given[at], now.steps)
    } {
      succeeds and (result == stages or is_better(junction, result, stages))
    }
  }

  found = divide(junction, stages, cycle) else fail NoFit { nearest: none }
  keeps_plan = found.plan_fits and not is_better(junction, found.division, stages)
  proposed = if keeps_plan { stages } else { found.division }
  check_lights(junction, proposed, cycle)
  proposed
}

// The search works on whole stages. This checks the lights that they would really show.
fn check_lights(junction: Junction, proposed: Stages, cycle: Size) {
  proved require junction.keeps_apart(proposed) and gives_walking_times(junction, proposed)
  claim if succeeds { Schedule(junction, proposed).timing.cycle == cycle }
  claim if fails { not fills(junction, proposed, cycle) }
  claim never fails NoFit { nearest: none }
  claim if succeeds {
    every signal in Schedule(junction, proposed).signals {
      if signal.movement.kind is :pedestrian {
        greens_last(signal.lights, signal.movement.travel_seconds())
      }
    }
  }

  schedule = Schedule(junction, proposed)
  if schedule.timing.cycle != cycle { fail NoFit { nearest: schedule.timing.cycle } }
  for at, signal in schedule.signals {
    if signal.movement.kind is not :pedestrian { continue }
    if not has_lasting_greens(signal.lights, signal.movement.travel_seconds()) {
      // The check is proved never to fail. It stays for a build that's made without the proofs.
      prove false by {
        lights_last(
          signal,
          extras_of(junction, proposed, schedule.timing)[at],
          proposed,
          schedule.timing.steps,
          membership(proposed, signal.movement.id),
          signal.movement.travel_seconds(),
        )
      }

      panic("the search gives every crossing its walking time")
    }
  }
}

// Compares two divisions of one cycle, by the queues that the screens would show for them.
fn is_better(junction: Junction, proposed: Stages, stages: Stages) -> Bool {
  before = queues(junction, stages, Timing(junction, stages))
  after = queues(junction, proposed, Timing(junction, proposed))
  saved = before.sum(each => each.excess) - after.sum(each => each.excess)
  if saved != 0 { return saved > 0 }
  total_waiting(junction, after) < total_waiting(junction, before) * (1 - wait_tolerance)
}

// A movement that never has green waits alike in every division, so it's left out.
fn total_waiting(junction: Junction, estimates: [Queue]) -> F64 {
  var total = 0.0
  for at, movement in junction.movements {
    service = estimates[at].service else continue
    total += F64(movement.arrivals_per_hour) * service.wait_seconds
  }

  total
}
