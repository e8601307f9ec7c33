import ../driver { after_keys }
import ../junction { Junction, Mark }
import /test/keys { down, right }
import /test/samples { crossroads, marked }

test "Space says that two movements cross, both ways round" {
  keys = "vRoad\rcZebra\r2 "
  outcome = after_keys(Junction(), keys)
  expect outcome.shows("1 Road - 5 s 2 Zebra 9 s -")
  expect outcome.shows("Road has to wait 9 s after the green of Zebra.")
  expect not outcome.shows("In this plan")
  expect after_keys(Junction(), "{keys} ").shows("Zebra and Road don't cross")
}

test "it shows the wait that the plan gives, over the end of the cycle too" {
  outcome = after_keys(crossroads(), "2{down.repeat(3)}")
  expect outcome.shows("North ahead has to wait 6 s after the green of East ahead.")
  expect outcome.shows("In this plan it waits 15 s.")
}

test "the wait is from the end of running on, and until an early start" {
  east_to_its_crossing = "2{down.repeat(3)}{right.repeat(6)}"
  expect after_keys(crossroads(), east_to_its_crossing).shows("In this plan it waits 15 s.")
  junction = marked(crossroads(), [each(Mark.all)])
  expect after_keys(junction, east_to_its_crossing).shows("In this plan it waits 6 s.")
}

test "it says which stage stands in the way of a conflict" {
  outcome = after_keys(crossroads(), "2{right} ")
  expect outcome.shows("Both have green in stage 1 of Even.")
  expect outcome.app.junction == crossroads()
}

test "a lone movement has nothing to cross" {
  expect after_keys(Junction(), "vRoad\r2 ").shows("It takes two")
  expect after_keys(crossroads(), "2 ").shows("A movement doesn't cross itself.")
}
