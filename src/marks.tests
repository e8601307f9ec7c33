import ./junction { Mark }
import ./schedule { Light, Schedule }
import ./sketches { Sketch }
import /test/samples { crossroads, junction_of, marked, schedule_of, stages_of, unmarked }

fn first_extras(junction: Junction) -> List<List<Extra>> {
  stages = stages_of(junction)
  extras_of(junction, stages, Timing(junction, stages))
}

// Each green that gets any seconds, as its movement's id, its stage's number and those seconds.
fn gains(junction: Junction) -> List<Text> {
  var found = List<Text>()
  for which, extras in first_extras(junction) {
    for at, extra in extras {
      if extra != Extra {} {
        found.push("{which + 1} in {at + 1}: {extra.early}+{extra.late}")
      }
    }
  }

  found
}

test "at the crossroads, running on leaves nothing for starting early" {
  expect gains(crossroads()).is_empty()
  expect gains(marked(crossroads(), [:start_early])) == ["7 in 1: 9+0"]
  expect gains(marked(crossroads(), if each(true, false) { [:run_on] } else { Mark.all }))
    == ["1 in 2: 0+3", "2 in 1: 0+4", "4 in 3: 0+9", "5 in 3: 0+9"]
}

test "a green that crosses nothing may have the whole change, apart from its amber" {
  // The changes take 9 s and 5 s. A vehicle's amber is 3 s, and a crossing has none.
  junction = junction_of(
    [:pedestrian, :vehicle, :vehicle, :pedestrian],
    [(1, 2)],
    [(20, [1, 3, 4]), (20, [2])],
  )
  expect gains(marked(junction, Mark.all)) == ["3 in 1: 5+6", "4 in 1: 5+9"]
}

test "a green that crosses nothing runs on even if it takes longer than the cycle to clear" {
  // The crossing takes 9 s to walk, and the cycle is 5 s.
  junction = marked(junction_of([:pedestrian, :vehicle], [], [(1, [1, 2]), (1, [])]), [:run_on])
  expect gains(junction) == ["1 in 1: 0+3"]
  expect first_extras(junction) == extras_from_lights(junction)
}

test "a mark gives nothing while there's green on both sides of the change" {
  junction = junction_of([:vehicle, :vehicle, :vehicle], [(1, 2)], [(9, [1, 3]), (9, [2, 3])])
  expect gains(marked(junction, Mark.all)).is_empty()
  expect gains(marked(junction_of([:vehicle], [], [(9, [1])]), Mark.all)).is_empty()
}

fn has_green(lights: [Light], second: Int) -> Bool {
  lights[second.floor_mod(lights.size)] is :green
}

// Works out the seconds by the three rules in README.md, by looking along the lights that have no
// marks.
fn extras_from_lights(junction: Junction) -> List<List<Extra>> {
  stages = stages_of(junction)
  bare = unmarked(junction)
  schedule = schedule_of(bare)
  (steps, cycle) = (schedule.timing.steps, schedule.timing.cycle)
  var extras = List.filled(junction.movements.size, List.filled(stages.size, Extra {}))
  var running_on = schedule.signals.map(signal => signal.lights)

  for mark in [Mark.run_on, Mark.start_early] {
    for which, signal in schedule.signals {
      movement = signal.movement
      crossed = List
        .filled_by(extras.size, other => other)
        .filter(other => { junction.crosses(movement.id, junction.movements[other].id) })

      for at, stage in stages {
        if not stage.marked(mark).has(movement.id) { continue }
        start = steps[..at].sum(step => step.length())
        end = start + stage.seconds
        if mark is :run_on and not has_green(signal.lights, end) {
          var clear_by = end
          while clear_by < end + cycle
              and not crossed.any(other => has_green(schedule.signals[other].lights, clear_by)) {
            clear_by += 1
          }

          is_never_crossed = clear_by == end + cycle
          var last = end
          while last + 1 + movement.amber_seconds() <= start + steps[at].length()
              and (is_never_crossed or last + 1 + movement.clearance_seconds() <= clear_by) {
            running_on[which][last] = :green
            last += 1
          }

          extras[which][at].late = last - end
        }

        if mark is :start_early and not has_green(signal.lights, start - 1) {
          var first = start - steps[(at - 1).floor_mod(steps.size)].change()
          for other in crossed {
            clearance = junction.movements[other].clearance_seconds()
            for second in first - clearance..start {
              if has_green(running_on[other], second) { first = max(first, second + 1 + clearance) }
            }
          }

          extras[which][at].early = start - first
        }
      }
    }
  }

  extras
}

test "each mark gives the seconds that are found by looking along the lights" (sketch: Sketch) {
  junction = sketch.marked_junction()
  expect first_extras(junction) == extras_from_lights(junction)
}
