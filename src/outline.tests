import ./movement { Movement, Name, Tenths }
import ./plan_csv { to_csv }
import ./sketches { Sketch }
import /test/samples { crossroads, junction_of, schedule_of, stages_of }

fn csv_of(junction: Junction) -> List<u8> { to_csv(schedule_of(junction)).into_bytes() }

fn is_found_in(junction: Junction, contents: [u8]) -> Bool {
  Outline.of_file(contents) == Outline.of_plan(junction, stages_of(junction))
}

test "a plan has the outline of its own file" (sketch: Sketch) {
  junction = sketch.junction()
  expect is_found_in(junction, csv_of(junction))
}

fn crossroads_with_name(name: Name) -> Junction {
  var junction = crossroads()
  junction.replace_movement(0, Movement { ..junction.movements[0], name })
  junction
}

test "that's so whatever a movement is named" (drawn: Name) {
  junction = crossroads_with_name(each("x{drawn}", "a,b", `6" kerb`, "a\n0,1,red\n", "\"\n", "a\r"))
  expect is_found_in(junction, csv_of(junction))
}

test "a file with any byte changed, left out or added has another outline, and so has a part" {
  junction = junction_of([:vehicle, :pedestrian], [(1, 2)], [(2, [1]), (1, [2])])
  whole = csv_of(junction)
  for at in 0..=whole.size {
    (before, after) = (whole[..at], whole[at..])
    if not after.is_empty() {
      expect not is_found_in(junction, before)
      expect not is_found_in(junction, before + after[1..])
    }

    for byte in "019+ ,\"\r\nx".bytes {
      expect not is_found_in(junction, before + [byte] + after)
      if after.first() is some(was) and was != byte {
        expect not is_found_in(junction, before + [byte] + after[1..])
      }
    }
  }
}

test "a file with one more numbered row has another outline" {
  junction = junction_of([:vehicle], [], [(1, [1])])
  expect is_found_in(junction, "second,stage,M1\n0,1,green\n")
  expect not is_found_in(junction, "second,stage,M1\n0,1,green\n1,1,green\n")
}

type Speed = Int where 1 <= it <= 200

test "after an edit, the old file is found exactly when the CSV is the same" (
  sketch: Sketch,
  speed: Speed,
) {
  var junction = sketch.junction()
  before = csv_of(junction)
  first = copy junction.movements[0]
  match each(0..6) {
    0 => junction.replace_movement(0, Movement { ..first, km_per_hour: Tenths.units(speed * 10) })
    1 => junction.toggle_green(0, 0, first.id) catch :crosses_green(_) {}
    2 => junction.toggle_conflict(1, 2) catch :green_together(_, _) {}
    3 => junction.toggle_all_marks(0, :run_on)
    4 => junction.toggle_all_marks(0, :start_early)
    else => junction.swap_stages(0, 0, stages_of(junction).size - 1)
  }

  expect is_found_in(junction, before) == (csv_of(junction) == before)
}
