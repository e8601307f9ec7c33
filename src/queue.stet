// Estimates the queue that a movement has under a plan.
import ./junction { Junction, Stage, Stages }
import ./marks { extras_of }
import ./movement { Movement }
import ./schedule {
  Schedule, Signal, follows_stages, greens_add_up, greens_last, lights_last, seconds_of_green,
}
import ./timing { Extra, Green, Timing, membership, none_shorter, stay_in_changes }

// Averages over an hour that starts with no backlog.
pub data Service {
  // The arrivals as a share of what the green can let through, rounded up.
  load_percent: Int,
  // The queue at its longest in the cycle.
  length: F64,
  wait_seconds: F64,
}

pub data Queue {
  // How many more are left waiting after each cycle. It counts in 3600ths, so that it's exact.
  excess: Int,
  // The same for each hour, rounded up. It's for showing, so add up and compare `excess` instead.
  growth_per_hour: Int,
  // This is none for a movement that never has green.
  service: Service?,
  // A crossing's shortest green, if that's less than its walking time.
  too_short_to_cross: Int?,
}

pub fn Queue.grows(self) -> Bool { @growth_per_hour > 0 }

// More arrives in a cycle of these lights than their seconds of green can let through.
pub spec fn is_overloaded(signal: Signal) -> Bool {
  signal.movement.arrivals_per_hour * signal.lights.size
    > signal.movement.kind.lane_flow * signal.movement.lanes * seconds_of_green(signal.lights)
}

spec fn has_time_to_walk(signal: Signal) -> Bool {
  signal.movement.kind is not :pedestrian
    or greens_last(signal.lights, signal.movement.travel_seconds())
}

// The queue of each of the junction's movements.
pub fn queues(junction: Junction, stages: Stages, timing: Timing) -> List<Queue> {
  proved require timing == Timing(junction, stages)
  claim result.size == junction.movements.size

  // These are the lights that the simulator gets.
  claim if junction.keeps_apart(stages) and Schedule(junction, stages) returns schedule {
    every at, signal in schedule.signals { result[at].grows() == is_overloaded(signal) }
  }

  claim if junction.keeps_apart(stages) and Schedule(junction, stages) returns schedule {
    every at, signal in schedule.signals {
      result[at].too_short_to_cross is not none or has_time_to_walk(signal)
    }
  }

  extras = extras_of(junction, stages, timing)
  List.filled_by(extras.size, at => queue_of(junction.movements[at], extras[at], stages, timing))
}

fn queue_of(movement: Movement, extras: [Extra], stages: [Stage], timing: Timing) -> Queue {
  proved require stay_in_changes(extras, timing.steps)
  claim every signal: Signal {
    if signal.movement == movement and follows_stages(signal, extras, stages, timing.steps) {
      result.grows() == is_overloaded(signal)
        and (result.too_short_to_cross is not none or has_time_to_walk(signal))
    }
  }

  is_in_stage = membership(stages, movement.id)
  greens = timing.greens(is_in_stage, extras)
  prove every signal: Signal {
    if signal.movement == movement and follows_stages(signal, extras, stages, timing.steps) {
      seconds_of_green(signal.lights) == greens.sum(green => green.seconds)
        and signal.lights.size == timing.cycle
    }
  } by {
    greens_add_up(signal, extras, stages, timing.steps, is_in_stage, stages.size)
  }

  prove every signal: Signal {
    if signal.movement == movement
        and follows_stages(signal, extras, stages, timing.steps)
        and is_walkable(movement, greens) {
      has_time_to_walk(signal)
    }
  } by {
    if movement.kind is :pedestrian {
      lights_last(signal, extras, stages, timing.steps, is_in_stage, movement.travel_seconds())
    }
  }

  estimate(movement, greens, timing.cycle)
}

pub spec fn is_walkable(movement: Movement, greens: [Green]) -> Bool {
  movement.kind is not :pedestrian or none_shorter(greens, movement.travel_seconds())
}

pub fn estimate(movement: Movement, greens: [Green], cycle: Int) -> Queue {
  require cycle > 0
  claim result.grows()
    == (movement.arrivals_per_hour * cycle
      > movement.flow_per_hour() * greens.sum(green => green.seconds))

  claim (result.too_short_to_cross is none) == is_walkable(movement, greens)

  // Both are for one cycle, and count in 3600ths, so that they're exact.
  arriving = movement.arrivals_per_hour * cycle
  capacity = movement.flow_per_hour() * greens.sum(green => green.seconds)
  excess = max(arriving - capacity, 0)
  short_greens = greens.filter(green => walking_shortfall(movement, green) > 0)

  Queue {
    excess,
    growth_per_hour: excess.ceil_div(cycle),
    service: if capacity > 0 { service(movement, greens, cycle, capacity) } else { none },
    too_short_to_cross: short_greens.map(green => green.seconds).min(),
  }
}

// How much longer a crossing's green has to be to last for its walking time.
pub fn walking_shortfall(movement: Movement, green: Green) -> Int {
  if movement.kind is not :pedestrian or green.after == 0 { return 0 }
  max(movement.travel_seconds() - green.seconds, 0)
}

// The queue has two parts, as in the Highway Capacity Manual. One is what even arrivals build up in
// each red. The other is left over from earlier cycles, since arrivals come in bunches or are more
// than the capacity.
fn service(movement: Movement, greens: [Green], cycle: Int, capacity: Int) -> Service {
  if movement.arrivals_per_hour == 0 {
    return Service { load_percent: 0, length: 0, wait_seconds: 0 }
  }

  arrivals_per_hour = F64(movement.arrivals_per_hour)
  capacity_per_hour = F64(capacity) / F64(cycle)
  served_per_second = min(arrivals_per_hour, capacity_per_hour) / 3600
  even = even_queue(greens, served_per_second, F64(movement.flow_per_hour()) / 3600)

  load = arrivals_per_hour / capacity_per_hour
  overload = load - 1
  left_over =
    capacity_per_hour / 4 * (overload + (overload * overload + 4 * load / capacity_per_hour).sqrt())

  Service {
    load_percent: (100 * movement.arrivals_per_hour * cycle).ceil_div(capacity),
    length: even.longest + left_over,
    wait_seconds: even.waited / (served_per_second * F64(cycle))
      + 3600 * left_over / capacity_per_hour,
  }
}

// `waited` is the seconds that everyone together waits in one cycle.
data EvenQueue { longest: F64 = 0, waited: F64 = 0 }

// The rates are per second. The queue empties at least once in each cycle, so from the second cycle
// on they're all alike.
fn even_queue(greens: [Green], arriving: F64, leaving: F64) -> EvenQueue {
  var length = 0.0, even = EvenQueue {}
  for _ in 0..2 {
    even = EvenQueue {}
    for green in greens {
      (red, seconds) = (F64(green.after), F64(green.seconds))
      peak = length + arriving * red
      even.longest = max(even.longest, peak)
      even.waited += (length + peak) / 2 * red

      length = max(peak - (leaving - arriving) * seconds, 0)
      draining = if length > 0 or peak == 0 { seconds } else { peak / (leaving - arriving) }
      even.waited += (peak + length) / 2 * draining
    }
  }

  even
}
