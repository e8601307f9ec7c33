import ../driver { after_keys }
import /test/keys { clear_line, down, end_key, right }
import /test/samples { crossroads, unused_road }

fn names_after(keys: Str) -> List<Text> {
  after_keys(crossroads(), keys).app.junction.plans.map(plan => copy plan.name)
}

test "it shows whose queue grows under each plan" {
  outcome = after_keys(crossroads(), "5")
  expect outcome.shows("South ahead 147% grows 368/h 127% grows 238/h")
  expect outcome.shows("Cycle 92 s 71 s")
  expect outcome.shows("Under Even, 2 queues grow: South ahead, East ahead.")
  expect after_keys(crossroads(), "5{right}").shows("Under Short, 3 queues grow")
}

test "a movement with two warnings shows both in full" {
  // The East crossing gets 3 s for 3000 an hour, and then South ahead loses its only green.
  crowded = "1{down.repeat(6)}{right.repeat(3)}\r3000\r3\r3\r"
  expect after_keys(crossroads(), "{crowded}5").shows("1042% grows 2712/h, too short")
  expect after_keys(crossroads(), "3{down} 5").shows("no green, grows 1150/h")
}

test "the average wait counts everyone who arrives" {
  // 3310 arrive in an hour, and wait for 1,150,000 s in all.
  expect after_keys(crossroads(), "5").shows("Average wait 349 s")
  expect after_keys(crossroads(), "3{down} 5").shows("Average wait endless")
}

test "a proposal is kept as a new plan, beside the one that it came from" {
  outcome = after_keys(crossroads(), "3c110\raPeak\r5")
  expect outcome.shows("Cycle 92 s 71 s 110 s") and outcome.shows("No queue grows under Peak.")
  expect outcome.app.junction.plans[..2] == crossroads().plans
}

test "Enter opens the selected plan's stages" {
  outcome = after_keys(crossroads(), "5{right}\r")
  expect outcome.app.selection.screen is :stages
  expect outcome.shows("Plan Short, 71 s") and outcome.shows("Green 18 6 15 =")
}

test "a road with no arrivals and no green has no average wait, and no queue that grows" {
  outcome = after_keys(unused_road(), "5")
  expect outcome.shows("M1 no green Cycle 20 s Average wait No queue grows under Main.")
}

test "plans are copied, renamed and deleted, apart from the last" {
  expect names_after("5aNight\r") == ["Even", "Short", "Night"]
  expect names_after("5{right}ner\r") == ["Even", "Shorter"]
  expect names_after("5{right}dd") == ["Even"]
  expect after_keys(crossroads(), "5dd").shows("needs at least one plan")
}

test "a plan's name has to be its own, and fit in a file's name" {
  keys = each("5ashort\r", "5a../x\r", "5n{clear_line}SHORT\r", "5n/\r")
  expect names_after(keys) == ["Even", "Short"]
}

test "the brackets change plan on any screen, and the selection fits the new plan" {
  outcome = after_keys(crossroads(), "3{end_key}a]+")
  expect outcome.shows("Plan Short, 72 s") and outcome.shows("Green 18 6 16")
  expect after_keys(crossroads(), "1][").shows("Plan Even, 92 s")
}
