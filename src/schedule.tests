import csv
import ./plan_csv { to_csv }
import ./sketches { Holds, Sketch }
import /test/samples { lights, schedule_of, stages_of, timing_of, unmarked }

// Plays three cycles of the rows, with someone entering at every second of green or amber. Returns
// whether a green ever shows while a movement that it crosses is still in the junction.
fn has_collision(junction: Junction, rows: [List<Text>]) -> Bool {
  // The distance that each movement's last entrant has left, in 1/360 of a metre.
  var left = List.filled(junction.movements.size, 0)
  for second in 0..3 * rows.size {
    row = rows[second % rows.size]
    for at, movement in junction.movements {
      if row[at + 2] != "red" { left[at] = movement.metres.units * 36 }
    }

    for at, movement in junction.movements {
      for other_at, other in junction.movements {
        is_entering = row[at + 2] == "green" and junction.crosses(movement.id, other.id)
        if is_entering and left[other_at] > 0 { return true }
      }
    }

    for at, movement in junction.movements {
      if row[at + 2] == "red" { left[at] -= movement.km_per_hour.units * 10 }
    }
  }

  false
}

fn saved_rows(junction: Junction) -> List<List<Text>> {
  copy csv.rows(to_csv(schedule_of(junction)), ',')[1..]
}

test "nobody meets crossing traffic in a saved plan" (sketch: Sketch) {
  junction = sketch.junction()
  expect not has_collision(junction, saved_rows(junction))
}

test "no second of all-red could be left out" (sketch: Sketch) {
  junction = sketch.bare_junction()
  rows = saved_rows(junction)
  for at, row in rows {
    is_last_of_change = row[1].contains(">") and rows[(at + 1) % rows.size][1] != row[1]
    if is_last_of_change and not row.has("amber") {
      expect has_collision(junction, rows[..at] + rows[at + 1..])
    }
  }
}

test "each stage is saved with its own seconds and its own greens" (sketch: Sketch) {
  junction = sketch.junction()
  rows = saved_rows(junction)
  expect rows.size == timing_of(junction).cycle
  for at, stage in stages_of(junction) {
    own = rows.filter(row => row[1] == "{at + 1}")
    expect own.size == stage.seconds
    for column, movement in junction.movements {
      expected = if stage.green.has(movement.id) { "green" } else { "red" }
      expect own.all(row => row[column + 2] == expected)
    }
  }
}

test "every green ends with the movement's whole amber, and then red" (sketch: Sketch) {
  junction = sketch.junction()
  for signal in schedule_of(junction).signals {
    twice = signal.lights + signal.lights
    amber = signal.movement.amber_seconds()
    var ends = 0
    for second, light in signal.lights {
      if light is not :green or twice[second + 1] is :green { continue }
      expect twice[second + 1..second + 2 + amber] == lights("A".repeat(amber) + ".")
      ends += 1
    }

    expect signal.lights.count(light => light is :amber) == ends * amber
  }
}

test "marks add just their own seconds of green, and leave the stage column alone" (
  sketch: Sketch,
) {
  junction = sketch.marked_junction()
  (rows, bare_rows) = (saved_rows(junction), saved_rows(unmarked(junction)))
  expect rows.map(row => row[1]) == bare_rows.map(row => row[1])

  stages = stages_of(junction)
  for which, extras in extras_of(junction, stages, Timing(junction, stages)) {
    var is_due = bare_rows.map(row => row[which + 2] == "green")
    for at, extra in extras {
      start = rows.find_where(row => row[1] == "{at + 1}") else panic("each stage has a row")
      for second in start - extra.early..start { is_due[second.floor_mod(rows.size)] = true }
      for later in 0..extra.late { is_due[start + stages[at].seconds + later] = true }
    }

    expect rows.map(row => row[which + 2] == "green") == is_due
  }
}

test "holds change nothing in the simulator's file" (sketch: Sketch, holds: Holds) {
  junction = sketch.junction()
  held = holds.put_on(junction)
  expect to_csv(schedule_of(held)) == to_csv(schedule_of(junction))
}
