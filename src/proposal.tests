import ./junction { Mark, Stage }
import ./movement { Kind, KmPerHour, Metres, Movement, PerHour, Tenths }
import ./sketches { Holds, Sketch }
import /test/samples {
  crossroads, equal_roads, holding, junction_of, schedule_of, stages_of, timing_of, unmarked,
}

fn proposed_seconds(junction: Junction, cycle: Size) -> List<Int> {
  propose(junction, stages_of(junction), cycle).map(stage => stage.seconds)
}

// How many more are left waiting after each cycle, in 3600ths. It counts the simulator's lights.
fn growth(junction: Junction, stages: Stages) -> Int {
  Schedule(junction, stages).signals.sum(signal => {
    arriving = signal.movement.arrivals_per_hour * signal.lights.size
    leaving = signal.movement.flow_per_hour() * signal.lights.count(light => light is :green)
    max(arriving - leaving, 0)
  })
}

fn total_wait(junction: Junction, stages: Stages) -> F64 {
  var total = 0.0
  for at, each in queues(junction, stages, Timing(junction, stages)) {
    total += F64(junction.movements[at].arrivals_per_hour) * (each.service?.wait_seconds else 0)
  }

  total
}

// Of two divisions of one cycle, whether the first is better by more than waits that count as
// equal.
fn beats(junction: Junction, first: Stages, second: Stages) -> Bool {
  saved = growth(junction, second) - growth(junction, first)
  saved > 0
    or (saved == 0 and total_wait(junction, first) < 0.999_999 * total_wait(junction, second))
}

fn has_walking_times(junction: Junction, stages: Stages) -> Bool {
  queues(junction, stages, Timing(junction, stages)).all(each => each.too_short_to_cross is none)
}

// What must be true of a proposal for the plan's own cycle.
fn expect_better_or_kept(junction: Junction, proposed: Stages) {
  stages = stages_of(junction)
  expect Timing(junction, proposed).cycle == timing_of(junction).cycle
  if has_walking_times(junction, stages) {
    expect proposed == stages or beats(junction, proposed, stages)
  } else {
    expect proposed != stages
  }
}

fn NoFit.named(self) -> Int { @nearest else panic("the refusal names a cycle") }

// A cycle of 0 is always refused, and the nearest that's named is then the shortest.
fn shortest_cycle(junction: Junction) -> Int {
  _ = proposed_seconds(junction, 0) catch refusal { return refusal.named() }
  panic("no cycle takes no time")
}

// The changes take 5 s and 9 s, and the crossing needs 9 s.
fn road_and_crossing(arrivals_per_hour: PerHour, crossing_seconds: Int) -> Junction {
  var made = junction_of([:vehicle, :pedestrian], [(1, 2)], [(20, [1]), (crossing_seconds, [2])])
  made.replace_movement(0, Movement { ..made.movements[0], arrivals_per_hour })
  made
}

test "at the crossroads, no queue grows any more" {
  junction = crossroads()
  expect growth(junction, stages_of(junction)) > 0
  expect growth(junction, propose(junction, stages_of(junction), 120)) == 0
}

test "however busy the road is, the crossing keeps its walking time" {
  expect proposed_seconds(road_and_crossing(100_000, 26), 60) == [37, 9]
}

test "a crossing that was too short is lengthened" {
  expect proposed_seconds(road_and_crossing(100_000, 2), 36) == [13, 9]
}

test "a cycle that's too short or too long is refused, with the nearest that fits" {
  junction = road_and_crossing(300, 20)
  expect proposed_seconds(junction, 28) == [5, 9]
  expect proposed_seconds(junction, each(0, 27)) fails NoFit { nearest: 28 }
  expect proposed_seconds(junction, Size.largest()) fails NoFit { nearest: 7214 }
}

test "crossings that share a stage get their walking time from it together" {
  junction = junction_of([:pedestrian, :pedestrian], [], [(8, [1]), (1, [1, 2]), (8, [2]), (1, [])])
  expect proposed_seconds(junction, 15) == [5, 4, 5, 1]
}

test "a crossing is lengthened even where that takes all-red out of the green of others" {
  // M3 and M4 get 16 of their 18 s from the all-red in which M1 clears. Each second that's added to
  // M2's stage takes one from both of them.
  var junction = junction_of(
    [:pedestrian, :pedestrian, :pedestrian, :pedestrian, :vehicle],
    [(1, 5)],
    [(18, [1]), (1, [2]), (1, [3, 4]), (1, [3, 4, 5])],
  )
  for at in [0, 2, 3] {
    junction.replace_movement(at, Movement { ..junction.movements[at], metres: 20 })
  }

  expect timing_of(junction).cycle == 42
  expect proposed_seconds(junction, 42) fails NoFit { nearest: 50 }
  expect proposed_seconds(junction, 50)[..2] == [18, 9]
}

test "the shortest cycle is found again when it's asked for by name" {
  var junction = junction_of(
    [:vehicle, :pedestrian, :pedestrian, :vehicle],
    [(2, 3), (1, 4)],
    [(1, [4]), (1, [2]), (1, [1]), (17, [3]), (1, [1])],
  )
  distances: List<Metres> = [0.1, 0.1, 997.8, 1.7]
  for at, metres in distances {
    junction.replace_movement(at, Movement {
      ..junction.movements[at],
      metres,
      km_per_hour: 1,
      arrivals_per_hour: if at == 3 { 1 } else { 0 },
    })
  }

  expect shortest_cycle(junction) == 7191
  expect proposed_seconds(junction, 7191) succeeds
}

test "a cycle is found even where the moves that help the queues lead away from it" {
  var junction = junction_of(
    [Kind.vehicle; 5],
    [(4, 5), (1, 3)],
    [(6, [1]), (17, [4]), (149, [2]), (253, [3]), (6, [5, 2])],
  )
  measurements: List<(Metres, KmPerHour)> = [
    (0.1, 1),
    (0.1, 1),
    (421.8, 1.3),
    (14.8, 1),
    (452.7, 1.4),
  ]
  for at, (metres, km_per_hour) in measurements {
    junction.replace_movement(at, Movement {
      ..junction.movements[at],
      metres,
      km_per_hour,
      arrivals_per_hour: if at == 1 { 1 } else { 0 },
    })
  }

  expect shortest_cycle(junction) == 1235
  expect proposed_seconds(junction, each(1235..1240)) succeeds
}

test "a cycle is found even where two stages have to give up time for a third" {
  // Each crossing has two of the three stages, and they take 26 s, 18 s and 24 s to walk.
  var junction = junction_of(
    [:pedestrian, :pedestrian, :pedestrian, :vehicle],
    [],
    [(16, [1, 3, 4]), (27, [1, 2]), (25, [2, 3, 4])],
  )
  distances: List<Metres> = [28, 20, 26]
  for at, metres in distances {
    junction.replace_movement(at, Movement { ..junction.movements[at], metres })
  }

  expect proposed_seconds(junction, 36) succeeds
  expect proposed_seconds(junction, each(0, 35)) fails NoFit { nearest: 36 }
}

test "a junction with no movements is left as it is" {
  expect proposed_seconds(Junction(), 20) == [20]
}

test "the nearest cycle that a refusal names can be had" (sketch: Sketch) {
  junction = sketch.junction()
  longest: Stages = stages_of(junction).map(stage => Stage { ..stage, seconds: 3600 })
  shortest = shortest_cycle(junction)
  expect proposed_seconds(junction, shortest) succeeds
  expect proposed_seconds(
    junction,
    min(shortest + each(1, 30), Timing(junction, longest).cycle),
  ) succeeds
}

type RingSize = Int where 3 <= it <= 8
type RingPlace = Int where 0 <= it < 8
type RingSeconds = Int where 5 <= it <= 60

data RingStage { fitting: RingSeconds, given: RingSeconds, crosses_next: Bool }
data RingCrossing { first: RingPlace, further: RingPlace }

// Each stage has a road of its own, which may cross the next one, so no all-red depends on how long
// a stage is. Each crossing has a run of stages, and needs all of their `fitting` seconds to walk.
data Ring { size: RingSize, stages: [RingStage; 8], crossings: [RingCrossing; 8] }

fn Ring.fitting_junction(self, marks: [Mark] = []) -> Junction {
  stages: List<(Int, List<Int>)> = List.filled_by(@size, at => (@stages[at].fitting, [at + 1]))
  var made = junction_of(List.filled(@size, Kind.vehicle), [], stages)
  for at in 0..@size {
    if @stages[at].crosses_next { made.toggle_conflict(at + 1, (at + 1) % @size + 1) }
  }

  for crossing in @crossings {
    id = made.movements.size + 1
    made.add_movement("M{id}", :pedestrian)
    for further in 0..=crossing.further % (@size - 1) {
      made.toggle_green(0, (crossing.first + further) % @size, id)
    }

    for at, stage in copy stages_of(made) {
      if not stage.green.has(id) { continue }
      for mark in marks { made.toggle_mark(0, at, id, mark) }
    }

    // It's walked at a metre a second.
    signal = schedule_of(made).signals[id - 1]
    metres = Tenths.units(10 * signal.lights.count(light => light is :green))
    made.replace_movement(id - 1, Movement { ..signal.movement, metres, km_per_hour: 3.6 })
  }

  made
}

// Gives the stages that aren't held other seconds than those that fit.
fn Ring.redivided(self, take junction: Junction) -> Junction {
  for at in 0..@size {
    if not stages_of(junction)[at].is_held { junction.set_seconds(0, at, @stages[at].given) }
  }

  junction
}

test "a cycle that's known to have a division is found, from any other division" (ring: Ring) {
  fitting = ring.fitting_junction()
  (junction, cycle) = (ring.redivided(fitting), timing_of(fitting).cycle)
  expect proposed_seconds(junction, cycle) succeeds
  expect shortest_cycle(junction) <= cycle
}

test "no stage is shortened to less than 5 s, even for the shortest cycle" (sketch: Sketch) {
  junction = sketch.junction()
  stages = stages_of(junction)
  cycle = each(0, Timing(junction, stages).cycle)
  proposed = proposed_seconds(junction, cycle) catch refusal {
    proposed_seconds(junction, refusal.named())
  }

  for at, stage in stages { expect proposed[at] >= 5 or proposed[at] >= stage.seconds }
}

test "without marks, a queue grows under every division of 80 s at the crossroads" {
  junction = crossroads()
  for first in 1..=46 {
    for second in 1..=47 - first {
      seconds = [first, second, 48 - first - second]
      stages: Stages =
        List.filled_by(3, at => Stage { ..stages_of(junction)[at], seconds: seconds[at] })
      expect Timing(junction, stages).cycle == 80 and growth(junction, stages) > 0
    }
  }
}

test "a proposal gives crossings their walking time in the marked lights" (sketch: Sketch) {
  junction = sketch.marked_junction()
  shortest = propose(junction, stages_of(junction), shortest_cycle(junction))
  for signal in Schedule(junction, shortest).signals {
    if signal.movement.kind is not :pedestrian { continue }

    // The first and the last may be parts of a green.
    runs = (signal.lights + signal.lights + signal.lights).chunks_by(light => light).list()
    for at in 1..runs.size - 1 {
      expect runs[at][0] is :red or runs[at].size >= signal.movement.travel_seconds()
    }
  }
}

test "a cycle that's found without marks is found with them" (sketch: Sketch) {
  junction = sketch.marked_junction()
  expect proposed_seconds(junction, shortest_cycle(unmarked(junction))) succeeds
}

test "marks don't make the queues grow more under a proposal" (sketch: Sketch) {
  junction = sketch.marked_junction()
  bare = unmarked(junction)
  cycle = timing_of(bare).cycle
  without = propose(bare, stages_of(bare), cycle) catch _ { return }
  expect growth(junction, propose(junction, stages_of(junction), cycle)) <= growth(bare, without)
}

test "no queue is left growing because a mark's seconds shrink as a stage grows" {
  // M3 runs on in the all-red in which M2 clears, and loses that as its own stage gets longer.
  var junction = junction_of([Kind.vehicle; 4], [(1, 2)], [(27, [1, 4]), (6, [2]), (12, [3])])
  measurements: List<(Metres, PerHour)> = [(79, 585), (104, 27), (113, 332), (21, 101)]
  for at, (metres, arrivals_per_hour) in measurements {
    junction.replace_movement(at, Movement { ..junction.movements[at], metres, arrivals_per_hour })
  }

  junction.toggle_mark(0, 0, 1, :run_on)
  junction.toggle_mark(0, 1, 2, :start_early)
  junction.toggle_mark(0, 2, 3, :run_on)
  expect growth(junction, propose(junction, stages_of(junction), 47)) == 0
}

test "a cycle that takes the marks' seconds is found, from any other division" (ring: Ring) {
  fitting = ring.fitting_junction(Mark.all)
  expect proposed_seconds(ring.redivided(fitting), timing_of(fitting).cycle) succeeds
}

test "a hold that leaves a crossing too short is refused, and no cycle is named" {
  junction = holding(road_and_crossing(300, 8), each([2], [1, 2]))
  expect proposed_seconds(junction, each(0, 42, 43, 10_000)) fails NoFit { nearest: none }
  expect proposed_seconds(holding(road_and_crossing(300, 9), [2]), 50) == [27, 9]
}

test "a held crossing gets its walking time from a stage that it shares, or from a mark" {
  sharing = junction_of([:pedestrian, :vehicle], [(1, 2)], [(2, [1]), (2, [1]), (20, [2])])
  expect shortest_cycle(holding(sharing, [1])) == 28
  expect proposed_seconds(holding(sharing, [1]), 28) == [2, 7, 5]

  var early = holding(crossroads(), [1])
  early.set_seconds(0, 0, 5)
  expect proposed_seconds(early, 92) fails NoFit { nearest: none }
  early.toggle_mark(0, 0, 7, :start_early)
  expect proposed_seconds(early, 92)[0] == 5
}

test "a stage is kept short where a held crossing needs the all-red that this leaves" {
  // M3 has 4 s in its own stages, and the rest of its 9 s from the all-red in which M1 clears.
  var junction = junction_of(
    [:pedestrian, :vehicle, :pedestrian],
    [(1, 2)],
    [(18, [1]), (40, []), (2, [3]), (2, [2, 3])],
  )
  junction.replace_movement(0, Movement { ..junction.movements[0], metres: 20 })
  junction = holding(junction, [1, 3, 4])

  expect proposed_seconds(junction, each(0, 44, 1000)) fails NoFit { nearest: 43 }
  expect proposed_seconds(junction, 43)[1] <= 11
}

test "with any holds, those stages keep their seconds, and a cycle that's named can be had" (
  sketch: Sketch,
  holds: Holds,
) {
  set_time_limit(120s)
  junction = holds.put_on(sketch.junction())
  (stages, own_cycle) = (stages_of(junction), timing_of(junction).cycle)
  is_sound = has_walking_times(junction, stages)
  cycle = each(0, own_cycle, 1_000_000)
  proposed = propose(junction, stages, cycle) catch refusal {
    expect not is_sound or (refusal.nearest is not none and cycle != own_cycle)
    propose(junction, stages, refusal.nearest else return)
  }

  for at, stage in stages { expect not stage.is_held or proposed[at] == stage }
  expect has_walking_times(junction, proposed)
  if is_sound and cycle == own_cycle { expect_better_or_kept(junction, proposed) }
}

test "a cycle that has a division with its holds is found, from any other division" (
  ring: Ring,
  holds: Holds,
) {
  marks: List<Mark> = each([], [:run_on, :start_early])
  fitting = holds.put_on(ring.fitting_junction(marks))
  expect proposed_seconds(ring.redivided(fitting), timing_of(fitting).cycle) succeeds
}

test "a cycle is found even where the one free stage has to outlast an all-red first" {
  // M1 clears in 28 s, through stage 2. So the cycle is the same until that stage is longer.
  var junction = junction_of([:pedestrian, :vehicle], [(1, 2)], [(28, [1]), (10, []), (20, [2])])
  junction.replace_movement(0, Movement { ..junction.movements[0], metres: 28, km_per_hour: 3.6 })
  junction = holding(junction, [1, 3])
  expect shortest_cycle(junction) == 81

  more = each(1..=40)
  expect proposed_seconds(junction, 81 + more) == [28, 28 + more, 20]
}

type RoadCount = Int where 2 <= it <= 6
type RoadDemand = Int where 1 <= it <= 20

// Roads that are all alike, so that many divisions tie. `hundreds` arrive at each in an hour.
data EqualRoads { count: RoadCount, hundreds: RoadDemand, seconds: [RingSeconds; 6] }

fn EqualRoads.junction(self) -> Junction {
  equal_roads(100 * @hundreds, @seconds[..@count].map(seconds => Int(seconds)))
}

// It's for junctions in which no all-red depends on how long a stage is.
fn expect_no_move_helps(junction: Junction, cycle: Size) {
  proposed = propose(junction, stages_of(junction), cycle)
  for from in 0..proposed.size {
    for to in 0..proposed.size {
      if from == to or proposed[from].seconds == 5 { continue }
      var moved = copy proposed
      moved[from].seconds -= 1
      moved[to].seconds += 1
      expect not has_walking_times(junction, moved) or not beats(junction, moved, proposed)
    }
  }
}

test "moving a second between two equal roads makes no proposal better" (roads: EqualRoads) {
  junction = roads.junction()
  expect_no_move_helps(junction, timing_of(junction).cycle + each(0, 7))
}

test "moving a second makes no proposal for the crossroads better" {
  expect_no_move_helps(crossroads(), each(61..=130))
}

// Checks the proposal for the own cycle of a plan with no holds, and takes it if there is one.
fn with_own_cycle_divided(take junction: Junction) -> Junction {
  cycle = timing_of(junction).cycle
  proposed = propose(junction, stages_of(junction), cycle) catch refusal {
    expect not has_walking_times(junction, stages_of(junction)) and refusal.named() > cycle
    return junction
  }

  expect_better_or_kept(junction, proposed)
  junction.retime(0, proposed)
  junction
}

test "a proposal for a plan's own cycle fits it, and is better than the plan or is the plan" (
  sketch: Sketch,
) {
  set_time_limit(120s)
  _ = with_own_cycle_divided(with_own_cycle_divided(sketch.junction()))
}

test "however equal roads share out the best seconds, that's kept" (roads: EqualRoads) {
  best = stages_of(with_own_cycle_divided(roads.junction())).map(stage => Int(stage.seconds))
  for at in 0..best.size {
    dealt = equal_roads(100 * roads.hundreds, best[at..] + best[..at])
    expect with_own_cycle_divided(dealt) == dealt
  }
}
