import ../driver { after_keys }
import ../junction { Mark }
import /test/keys { end_key, right }
import /test/samples { crossroads, junction_of, marked }

test "each second of the cycle has a column" {
  junction = junction_of([:vehicle, :pedestrian], [(1, 2)], [(4, [1]), (3, [2])])
  outcome = after_keys(junction, "4{right.repeat(5)}")
  expect outcome.shows("M1 ████▒▒▒────────────── amber")
  expect outcome.shows("M2 ─────────███───────── red")
  expect outcome.shows("Second 5 of a cycle of 21, in stage 1>2.")
}

test "a marked green is shown as the simulator gets it" {
  junction = junction_of([:vehicle, :pedestrian, :vehicle], [(1, 2)], [(4, [1, 3]), (3, [2])])
  outcome = after_keys(marked(junction, Mark.all), "4{right.repeat(5)}")
  expect outcome.shows("M1 ████▒▒▒────────────── amber")
  expect outcome.shows("M3 ██████▒▒▒───█████████ green")
}

test "the cursor stays in the cycle when that gets shorter" {
  expect after_keys(crossroads(), "4>><").shows("Second 10 of")
  expect after_keys(crossroads(), "4{end_key}3-4").shows("Second 90 of a cycle of 91")
}
