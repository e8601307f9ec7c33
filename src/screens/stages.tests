import ../driver { after_keys, down, right, up }
import ../junction { Junction }
import ../samples { crossroads }

fn seconds_after(keys: Str) -> List<Int> {
  after_keys(crossroads(), "3{keys}").app.plan().stages.map(stage => stage.seconds)
}

test "the table shows the clearance, the cycle and whose queue grows" {
  outcome = after_keys(crossroads(), "3{down}")
  expect outcome.shows("Green 20 20 20 = 60 s then amber 3 3 3 = 9 s then all-red 6 5 12 = 23 s")
  expect outcome.shows("Whole cycle 29 28 35 = 92 s")
  expect outcome.shows("grows 368/h") and outcome.shows("South ahead grows by 368 an hour.")
  expect after_keys(crossroads(), "3").shows("The queue at North ahead doesn't grow.")
}

test "a plan is built from nothing" {
  outcome = after_keys(Junction(), "vRoad\rcZebra\r2 3a {up}\x1b[H ")
  expect outcome.app.plan().stages.map(stage => stage.green) == [[1], [2]]
  expect outcome.shows("Whole cycle 25 29 = 54 s")
}

test "green is refused beside a movement that crosses" {
  outcome = after_keys(crossroads(), "3{down.repeat(3)} ")
  expect outcome.shows("It crosses North ahead, which has green in this stage.")
  expect outcome.app.junction == crossroads()
}

test "a stage's seconds are typed or stepped, within their range" {
  expect seconds_after("++{right}-") == [22, 19, 20]
  expect seconds_after("\r1\r-{right}\r3600\r+") == [1, 3600, 20]
  expect seconds_after("\r{each("0", "3601", "2.5")}\r") == [20, 20, 20]
}

test "stages are moved and deleted, apart from the last" {
  expect seconds_after("+>>>") == [20, 20, 21]
  expect seconds_after("+><<") == [21, 20, 20]
  expect seconds_after("+{right}{right}ddd") == [21]
}

test "it warns of a crossing that's too short, and of a movement with no green" {
  outcome = after_keys(crossroads(), "3{down.repeat(5)}{right}{right}\r14\r")
  expect outcome.shows("too short") and outcome.shows("a green of 14 s, but takes 15 s to walk")
  expect after_keys(crossroads(), "3{down} ").shows("South ahead never has green.")
}
