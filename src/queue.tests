import ./movement { PerHour }
import ./schedule { Schedule }
import ./sketches { Sketch }
import /test/samples { schedule_of, stages_of }

// One lane, which can take 900 an hour in its 30 s of each minute.
fn half_green(arrivals_per_hour: PerHour) -> Queue {
  road = Movement { ..Movement(1, "Road", :vehicle), arrivals_per_hour }
  estimate(road, [Green { after: 30, seconds: 30 }], 60)
}

fn figures(queue: Queue) -> Text {
  found = queue.service else return "never green"
  "{found.load_percent}% {found.length.to_fixed(1)} {found.wait_seconds.to_fixed(1)} s"
}

test "a queue grows from the first arrival that the green can't take" {
  expect not half_green(900).grows() and figures(half_green(900)).starts_with("100%")
  expect half_green(901).growth_per_hour == 1 and figures(half_green(901)).starts_with("101%")
  expect half_green(1200).growth_per_hour == 300
}

test "the figures match the manual's formulas, worked by hand" {
  // 11.25 s for even arrivals, and 900 × (-1/3 + √(1/9 + 4 × (2/3) / 900)) = 3.97 s for the rest.
  expect figures(half_green(600)) == "67% 6.0 15.2 s"
  expect figures(half_green(1200)) == "134% 159.5 622.9 s"
  expect figures(half_green(0)) == "0% 0.0 0.0 s"
}

test "those who miss one green of two wait through the next red as well" {
  // The queue reaches 5, falls to 3, reaches 4⅔ and empties in 14 s. That's 75 + 24 + 38⅓ + 32⅔ s
  // for 11⅔ vehicles, or 14.57 s each, and the manual's formula adds 1.72 vehicles and 8.01 s.
  road = Movement { ..Movement(1, "Road", :vehicle), arrivals_per_hour: 600 }
  (short, long) = (Green { after: 30, seconds: 6 }, Green { after: 10, seconds: 24 })
  expect figures(estimate(road, each([short, long], [long, short]), 70)) == "78% 6.7 22.6 s"
}

test "a short red can end with the longest queue" {
  // The queue reaches 5, falls to 4, reaches 7 and empties in 21 s: 75 + 13½ + 99 + 73½ s for 13½.
  road = Movement { ..Movement(1, "Road", :vehicle), arrivals_per_hour: 600 }
  greens = [Green { after: 30, seconds: 3 }, Green { after: 18, seconds: 30 }]
  expect figures(estimate(road, greens, 81)) == "82% 9.2 30.0 s"
}

test "with no green, everyone who arrives stays" {
  queue = estimate(Movement(1, "Road", :vehicle), [], 60)
  expect queue.growth_per_hour == 300 and queue.service is none
}

test "a green that never ends has figures, even when it's overloaded" {
  road = Movement { ..Movement(1, "Road", :vehicle), arrivals_per_hour: 3600 }
  expect figures(estimate(road, [Green { after: 0, seconds: 60 }], 60)) == "200% 901.0 1802.0 s"
}

test "each of a crossing's greens has to last for its walking time" {
  crossing = Movement(1, "Crossing", :pedestrian)
  long = Green { after: 20, seconds: 9 }
  expect estimate(crossing, [long], 29).too_short_to_cross is none
  expect estimate(crossing, [long, Green { after: 20, seconds: 8 }], 57).too_short_to_cross == 8
  expect estimate(crossing, [Green { after: 0, seconds: 5 }], 5).too_short_to_cross is none
}

test "the estimates match a queue that's played second by second" (sketch: Sketch) {
  junction = sketch.junction()
  schedule = schedule_of(junction)
  cycle = schedule.timing.cycle
  for at, queue in queues(junction, stages_of(junction), schedule.timing) {
    signal = schedule.signals[at]

    // These count in 3600ths of a vehicle or a person.
    var waiting = 0, before = 0, longest = 0
    for _ in 0..3 {
      (before, longest) = (waiting, 0)
      for light in signal.lights {
        waiting += signal.movement.arrivals_per_hour
        if light is :green { waiting = max(waiting - signal.movement.flow_per_hour(), 0) }
        longest = max(longest, waiting)
      }
    }

    expect queue.growth_per_hour == (waiting - before).ceil_div(cycle)
    if not queue.grows() {
      stages = stages_of(junction)
      extras = extras_of(junction, stages, schedule.timing)[at]
      greens = schedule.timing.greens(membership(stages, signal.movement.id), extras)
      arriving = F64(signal.movement.arrivals_per_hour)
      even = even_queue(greens, arriving, F64(signal.movement.flow_per_hour()))
      expect even.longest == F64(longest)
    }
  }
}

// Works out the figures from the lights alone. Arrivals beyond the capacity are left to the
// manual's formula, and the rest are played second by second until the cycles repeat.
fn played_length_and_wait(signal: Signal) -> (F64, F64) {
  cycle = F64(signal.lights.size)
  leaving = F64(signal.movement.lanes * if signal.movement.kind is :vehicle { 1800 } else { 3600 })
  capacity = leaving * F64(signal.lights.count(light => light is :green)) / cycle
  arrivals = F64(signal.movement.arrivals_per_hour)
  arriving = min(arrivals, capacity)

  // These count in 3600ths of a vehicle or a person.
  var waiting = 0.0, longest = 0.0, waited = 0.0
  for _ in 0..3 {
    (longest, waited) = (0, 0)
    for light in signal.lights {
      change = if light is :green { arriving - leaving } else { arriving }
      part = if waiting + change < 0 { waiting / -change } else { 1.0 }
      waited += (waiting + change * part / 2) * part
      waiting = max(waiting + change, 0)
      longest = max(longest, waiting)
    }
  }

  load = arrivals / capacity
  extra_wait = 900 * (load - 1 + ((load - 1).powi(2) + 4 * load / capacity).sqrt())
  ((longest + extra_wait * capacity) / 3600, waited / (arriving * cycle) + extra_wait)
}

fn is_close(a: F64, b: F64) -> Bool { (a - b).abs() <= 1e-6 * max(b, 1) }

test "the wait and the length match the played lights, with any number of greens" (sketch: Sketch) {
  junction = sketch.junction()
  schedule = schedule_of(junction)
  for at, queue in queues(junction, stages_of(junction), schedule.timing) {
    signal = schedule.signals[at]
    expect (queue.service is not none) == signal.lights.has(:green)
    found = queue.service else continue
    if signal.movement.arrivals_per_hour == 0 { continue }

    (length, wait_seconds) = played_length_and_wait(signal)
    expect is_close(found.length, length) and is_close(found.wait_seconds, wait_seconds)
  }
}
