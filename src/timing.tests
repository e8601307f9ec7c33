import /test/samples { crossroads, junction_of, timing_of }

// A new vehicle has 3 s of amber and 2 s of travel, and a new crossing takes 9 s to walk.
fn changes(junction: Junction) -> List<(Int, Int)> {
  timing_of(junction).steps.map(step => (step.amber, step.all_red))
}

test "the crossroads" {
  junction = crossroads()
  expect changes(junction) == [(3, 6), (3, 5), (3, 12)]
  expect timing_of(junction).cycle == 92
}

test "clearance is inserted after the last stage too" {
  junction = junction_of([:vehicle, :pedestrian], [(1, 2)], [(20, [1]), (20, [2])])
  expect changes(junction) == [(3, 2), (0, 9)]
}

test "there's no all-red unless movements cross, and no amber unless a green ends" {
  expect changes(junction_of([:vehicle, :vehicle], [], [(9, [1]), (9, [1, 2])])) == [(0, 0), (3, 0)]
  expect changes(junction_of([:vehicle], [], [(9, [1])])) == [(0, 0)]
}

test "a stage in between counts toward the clearance, wherever the cycle starts" {
  first = each(0..3)
  (seconds, all_red) = each((1, 5), (5, 1), (6, 0), (30, 0))
  stages: List<(Int, List<Int>)> = [(20, [1]), (seconds, [2]), (20, [3])]
  junction =
    junction_of([:pedestrian, :vehicle, :vehicle], [(1, 3)], stages[first..] + stages[..first])

  expected: List<(Int, Int)> = [(0, 0), (3, all_red), (3, 2)]
  expect changes(junction) == expected[first..] + expected[..first]
}

test "all-red that a later wait makes unnecessary is taken back" {
  // M4 has to clear before M2, and the 7 s that this takes also let M1 clear before M3.
  junction = junction_of(
    [:pedestrian, :vehicle, :vehicle, :pedestrian],
    [(1, 3), (2, 4)],
    [(2, [1]), (2, [2]), (2, [3]), (2, [4])],
  )
  expect changes(junction) == [(0, 7), (3, 0), (3, 0), (0, 0)]
}

test "a green carries on through a change, and over the end of the cycle" {
  junction = junction_of([:vehicle, :vehicle], [], [(10, [1]), (20, [2]), (30, [1, 2]), (7, [1])])
  timing = timing_of(junction)
  expect timing.cycle == 73
  no_marks = [Extra {}; 4]
  expect timing.greens([true, false, true, true], no_marks)
    == [Green { after: 3 + 20, seconds: 30 + 3 + 7 + 10 }]
  expect timing.greens([true, false, true, false], no_marks).map(green => green.seconds) == [30, 10]
  expect timing.greens([true; 4], no_marks) == [Green { after: 0, seconds: 73 }]
  expect timing.greens([false; 4], no_marks).is_empty()
}

test "a green that starts early and runs on is that much longer, and its red that much shorter" {
  junction = junction_of([:vehicle, :pedestrian], [(1, 2)], [(20, [1]), (20, [2])])
  timing = timing_of(junction)
  expect timing.greens([true, false], [Extra { early: 4, late: 1 }, Extra {}])
    == [Green { after: 5 + 20 + 9 - 5, seconds: 25 }]
}
