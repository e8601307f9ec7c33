import ../driver { after_keys }
import ../junction { Junction }
import /test/keys { clear_line, down, escape, right }
import /test/samples { crossroads }

test "an empty junction says how to start" {
  expect after_keys(Junction(), "\rnd").shows("Press v to add")
}

test "movements are added with typical measurements, which can be changed" {
  outcome = after_keys(Junction(), "vquay road\r\r32.5\r{right}\r60\rc Zebra \r")
  expect outcome.shows("quay road 32.5 60 1 300 vehicle 4 s 2 s")
  expect outcome.shows("Zebra 10 4 2 100 pedestrian 9 s")
}

test "a number outside its range is refused, and can be corrected" {
  typed = each("0", "-3", "1000.1", "2.55", "far", "99999999999999999999999")
  outcome = after_keys(crossroads(), "1\r{typed}\r")
  expect outcome.shows("That isn't a number from 0.1 to 1000")
  expect outcome.app.junction == crossroads()
  expect after_keys(crossroads(), "1\r{typed}\r{clear_line}7\r").shows("North ahead 7 50")
}

test "each field takes the ends of its range, and nothing beyond" {
  (at, least, most, below, above) = each(
    (0, "0.1", "1000", "0", "1001"),
    (1, "1", "200", "0.9", "200.1"),
    (2, "1", "100", "0", "101"),
    (3, "0", "100000", "-1", "100001"),
  )
  for typed in [least, most, below, above] {
    outcome = after_keys(crossroads(), "1{right.repeat(at)}\r{typed}\r")
    is_taken = Field.all[at].text_of(outcome.app.junction.movements[0]) == typed
    expect is_taken == (typed == least or typed == most)
    expect outcome.shows("from {least} to {most}") == not is_taken
  }
}

test "Esc and an empty answer change nothing" {
  outcome = after_keys(crossroads(), each("1\r5{escape}", "1\r\r", "1v  \r"))
  expect outcome.app.junction == crossroads() and outcome.app.dialog is none
}

test "a movement is renamed, but not to another's name" {
  expect after_keys(crossroads(), "1n too\r").shows("North ahead too 24")
  expect after_keys(crossroads(), "1n{clear_line}south AHEAD\r").shows("is taken")
}

test "a deletion is undone and redone" {
  keys = "1{down.repeat(6)}d"
  expect after_keys(crossroads(), keys).app.junction.movements.size == 6
  expect after_keys(crossroads(), "{keys}du").app.junction.movements.size == 6
  expect after_keys(crossroads(), "{keys}duu").app.junction == crossroads()
  expect after_keys(crossroads(), "{keys}duurr").app.junction.movements.size == 5
  expect after_keys(crossroads(), "{keys}udr").shows("There's nothing to redo.")
  expect not after_keys(crossroads(), "1u{down}").shows("nothing to undo")
}
