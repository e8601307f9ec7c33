// Types into the built program, PROGRAM, on a terminal of its own, and checks the files it saves.
import io
import ./keys { clear_line, end_key, home_key, right, up }
import ./running { start }
import ./samples { marked, timing_of }
import /src/junction { Junction, Mark, StageSeconds }
import /src/junction_file
import /src/movement { Kind, Movement, Tenths }

// Types each group of keys, waits for the text that goes with it, and then quits.
fn play(steps: [(Str, Str)]) {
  var running = start()
  for (keys, text) in steps { running.press(keys, text) }
  running.quit()
}

fn check_seconds(cycle: Int) {
  seconds = io.read_text("plans/junction-Main.csv").lines().size - 1
  if seconds != cycle { panic("the plan has {seconds} seconds, and not {cycle}") }
}

fn design_from_nothing() {
  play([
    ("vRoad\rcZebra\r2 ", "Road has to wait 9 s"),
    ("3a {up}{home_key} ", "Plan Main, 54 s"),
    ("p", "Proposal for Main"),
    ("\r", "Whole cycle"),
    ("OE", "0+green+0"),
  ])
  play([("s", "Saved 54 s")])
  check_seconds(54)
}

// Sixty copies of a movement in twelve stages. Each crosses all of those in other stages.
fn large_junction(model: Movement, seconds: StageSeconds) -> Junction {
  var made = Junction()
  for stage in 0..12 {
    if stage > 0 { made.insert_stage(0, stage) }
    made.set_seconds(0, stage, seconds)
  }

  for id in 1..=60 {
    kind: Kind = if id % 7 == 0 { :pedestrian } else { :vehicle }
    made.add_movement("M{id}", kind)
    made.replace_movement(id - 1, Movement { ..model, id, name: "M{id}", kind })
    made.toggle_green(0, id % 12, id)
    for other in 1..id {
      if other % 12 != id % 12 { made.toggle_conflict(id, other) }
    }
  }

  made
}

// Every green gets both marks, and the distances differ, so that the marks give different seconds.
fn with_marks(take large: Junction) -> Junction {
  for at, movement in copy large.movements {
    large.replace_movement(at, Movement { ..movement, metres: Tenths.units(10_000 - 150 * at) })
  }

  marked(large, Mark.all)
}

fn use_every_screen(large: Junction, cycle: Int) {
  io.save("junction.json", junction_file.to_json(large))
  play([
    ("2", "Clears before"),
    ("4{end_key}", "Second {cycle - 1} of"),
    ("5", "Load under"),
    ("3c{cycle - 1}\r", "Proposal for Main"),
    // The file still has the last junction's lights.
    ("\rs", "holds other lights"),
    ("\r", "Saved {cycle - 1} s"),
  ])
  check_seconds(cycle - 1)

  // Writing the longest plan's CSV for each of these keys would take minutes.
  began = Clock.monotonic()
  play([
    ("3-", "Out of date for the simulator: Main"),
    ("{"ur".repeat(400)}s", "Saved {cycle - 2} s"),
  ])
  check_seconds(cycle - 2)
  if Clock.monotonic() - began > 60s { panic("edits are slow once the plan has a file") }
}

// Every stage of a large junction is held but the last, and then that one too.
fn propose_with_holds(large: Junction) {
  cycle = timing_of(large).cycle
  io.save("junction.json", junction_file.to_json(large))
  play([
    ("3{("h" + right).repeat(11)}c{cycle + 1}\r", "found is {cycle} s."),
    ("{clear_line}{cycle - 1}\r", "3600 s (held)"),
    ("\rh", "[3599]"),
    ("c0\r", "found is {cycle - 1} s."),
    ("{clear_line}\rp", "No better division"),
  ])
}

fn main() {
  design_from_nothing()

  usual = Movement(0, "Usual", :vehicle)
  use_every_screen(large_junction(usual, 20), 12 * (20 + 5))

  extreme = Movement {
    ..usual,
    metres: 1000,
    km_per_hour: 1,
    lanes: 100,
    arrivals_per_hour: 100_000,
  }

  use_every_screen(large_junction(extreme, 3600), 12 * (3600 + 3603))

  largest = with_marks(large_junction(extreme, 3600))
  use_every_screen(largest, timing_of(largest).cycle)
  propose_with_holds(largest)
}
