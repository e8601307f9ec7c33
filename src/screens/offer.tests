import ../driver { after_keys, escape }
import ../samples { crossroads }

test "a proposal is shown beside the plan, and changes nothing until it's taken" {
  shown = after_keys(crossroads(), "3p")
  expect shown.shows("Cycle 92 s 92 s") and shown.shows("Stage 1 20 s 30 s (+10)")
  expect shown.shows("South ahead 147% 888 s grows 368/h 98%")
  expect shown.app.junction == crossroads()
  expect after_keys(crossroads(), "3p{escape}").app.junction == crossroads()
}

test "taking it keeps the cycle, and can be undone" {
  taken = after_keys(crossroads(), "3p\r")
  expect taken.shows("Green 30 9 21 = 60 s") and taken.shows("= 92 s")
  expect taken.app.junction.plans[1] == crossroads().plans[1]
  expect after_keys(crossroads(), "3p\ru").app.junction == crossroads()
  expect after_keys(crossroads(), "3p\rp").shows("No better division of these 92 s")
}

test "the stages are fitted to a cycle that's typed" {
  // The crossroads has more traffic than 92 s can take, however that's divided.
  longer = after_keys(crossroads(), "3c110\r\r")
  expect longer.shows("= 110 s") and not longer.shows("grows")
  expect after_keys(crossroads(), "3c60\r").shows("is 61 s.")
  expect after_keys(crossroads(), "3c9999999999\r").shows("is 10832 s.")
  expect after_keys(crossroads(), "3c{each("-1", "1.5", "soon")}\r").shows("That isn't a whole")
}

test "a cycle that has no room for a crossing gets no proposal" {
  expect after_keys(crossroads(), "3\r1\r\x1b[F\r1\rp").shows("No division fits that cycle")
}
