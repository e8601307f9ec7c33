// Types into the built program, PROGRAM, on a terminal of its own, and checks the files it saves.
import exec
import io
import json
import net
import settings
import tasks
import unix
import extra/tui
import /src/junction { Junction, Mark, StageSeconds }
import /src/movement { Kind, Movement, Tenths }
import /src/storage
import /src/timing { Timing }

type Running { child: exec.Child, terminal: net.ConnId, screen: tui.Pane }

fn start() -> Running {
  program = settings.program("PROGRAM") else panic("PROGRAM isn't set")
  options = exec.Start {
    input: :terminal,
    output: :terminal,
    rows: 24,
    columns: 80,
    input_permit: exec.any_input(),
  }

  :started(child) = exec.start("{program} junction.json", options) else panic("it didn't start")
  terminal = Exec.stream(child, :input) else panic("it has no terminal")
  var running = Running { child, terminal, screen: tui.Pane.new(80, 24, 0) }
  running.press("", "1 Movements")
  running
}

// Types the keys, and plays the output on a terminal emulator until that shows `text`.
fn Running.press(edit self, keys: Str, text: Str) {
  @terminal.add(keys.bytes)
  while not @screen.frame(0).text().contains(text) {
    output = tasks.limit_waits(60s, () => @terminal.next()) catch _ { none }
    _ = @screen.push(output else panic("it didn't show {text}, but {@screen.frame(0).text()}"))
  }
}

// Reads to the end, since it can't end while the terminal's buffer is full. Returns what it printed
// after it left its own screen.
fn Running.last_words(self) -> Text {
  var output = List<u8>()
  while tasks.limit_waits(10s, () => @terminal.next()) is some(more) { output.extend(more) }
  output.utf8_lossy().split_text("\x1b[?1049l").last().map(text => Text(text.trim())) else ""
}

// Types each group of keys, waits for the text that goes with it, and then quits.
fn play(steps: [(Str, Str)]) {
  var running = start()
  for (keys, text) in steps { running.press(keys, text) }
  running.terminal.add("q".bytes)
  _ = running.last_words()
  if not exec.wait_for_end(running.child) is :exited(0) { panic("it didn't end cleanly") }
}

fn check_seconds(cycle: Int) {
  seconds = io.read_text("plans/junction-Main.csv").lines().size - 1
  if seconds != cycle { panic("the plan has {seconds} seconds, and not {cycle}") }
}

fn design_from_nothing() {
  play([
    ("vRoad\rcZebra\r2 ", "Road has to wait 9 s"),
    ("3a \x1b[A\x1b[H ", "Plan Main, 54 s"),
    ("p", "Proposal for Main"),
    ("\r", "Whole cycle"),
    ("OE", "0+green+0"),
  ])
  play([("s", "Saved 54 s")])
  check_seconds(54)
}

// Sixty copies of a movement in twelve stages. Each crosses all of those in other stages.
fn large_junction(model: Movement, seconds: StageSeconds) -> Junction {
  var made = Junction()
  for stage in 0..12 {
    if stage > 0 { made.insert_stage(0, stage) }
    made.set_seconds(0, stage, seconds)
  }

  for id in 1..=60 {
    kind: Kind = if id % 7 == 0 { :pedestrian } else { :vehicle }
    made.add_movement("M{id}", kind)
    made.replace_movement(id - 1, Movement { ..model, id, name: "M{id}", kind })
    made.toggle_green(0, id % 12, id)
    for other in 1..id {
      if other % 12 != id % 12 { made.toggle_conflict(id, other) }
    }
  }

  made
}

// Every green gets both marks, and the distances differ, so that the marks give different seconds.
fn with_marks(take large: Junction) -> Junction {
  for at, movement in copy large.movements {
    large.replace_movement(at, Movement { ..movement, metres: Tenths.units(10_000 - 150 * at) })
  }

  for mark in Mark.all { large.toggle_all_marks(0, mark) }
  large
}

fn use_every_screen(large: Junction, cycle: Int) {
  io.save("junction.json", storage.to_json(large))
  play([
    ("2", "Clears before"),
    ("4\x1b[F", "Second {cycle - 1} of"),
    ("5", "Load under"),
    ("3c{cycle - 1}\r", "Proposal for Main"),
    // The file still has the last junction's lights.
    ("\rs", "holds other lights"),
    ("\r", "Saved {cycle - 1} s"),
  ])
  check_seconds(cycle - 1)

  // Writing the longest plan's CSV for each of these keys would take minutes.
  began = Clock.monotonic()
  play([
    ("3-", "Out of date for the simulator: Main"),
    ("{"ur".repeat(400)}s", "Saved {cycle - 2} s"),
  ])
  check_seconds(cycle - 2)
  if Clock.monotonic() - began > 60s { panic("edits are slow once the plan has a file") }
}

// Every stage of a large junction is held but the last, and then that one too.
fn propose_with_holds(large: Junction) {
  cycle = Timing(large, large.plans[0].stages).cycle
  io.save("junction.json", storage.to_json(large))
  play([
    ("3{"h\x1b[C".repeat(11)}c{cycle + 1}\r", "found is {cycle} s."),
    ("\x15{cycle - 1}\r", "3600 s (held)"),
    ("\rh", "[3599]"),
    ("c0\r", "found is {cycle - 1} s."),
    ("\x15\rp", "No better division"),
  ])
}

// Sixty roads that all cross, each with 20 s to itself and both marks. A search for a cycle of 60 s
// takes far longer than the program has after a signal.
fn sixty_roads() -> Junction {
  var made = Junction()
  for id in 1..=60 {
    made.add_movement("M{id}", :vehicle)
    if id > 1 { made.insert_stage(0, id - 1) }
    made.toggle_green(0, id - 1, id)
    for other in 1..id { made.toggle_conflict(id, other) }
  }

  for mark in Mark.all { made.toggle_all_marks(0, mark) }
  made
}

// Sends the signal a moment after the keys, and returns what the program prints as it ends.
fn signal_after(running: Running, keys: Str, signal: unix.SignalKind) -> Text {
  running.terminal.add(keys.bytes)
  _ = tasks.sleep(2s)
  sent = Clock.monotonic()
  _ = Exec.signal(running.child, signal, false)
  printed = running.last_words()
  if exec.wait_for_end(running.child) != :killed(signal.number) { panic("it ignored the signal") }
  if Clock.monotonic() - sent >= 5s { panic("it took too long to end") }
  printed
}

fn check_first_stage(text: Str, seconds: Int) {
  found = json.decode<Junction>(text).plans[0].stages[0].seconds
  if found != seconds { panic("stage 1 has {found} s, and not {seconds}") }
}

fn signal_during_search() {
  original = storage.to_json(sixty_roads())
  io.save("junction.json", original)
  if signal_after(start(), "3+c60\r", :hup) != "" { panic("it printed a junction that it saved") }
  check_first_stage(io.read_text("junction.json"), 21)

  io.save("junction.json", original)
  var running = start()
  io.save("junction.json", original + "\n")
  running.press("3+++++", "Not saved")
  check_first_stage(signal_after(running, "c60\r", :term), 25)
  if io.read_text("junction.json") != original + "\n" { panic("it overwrote a change") }
}

fn main() {
  signal_during_search()
  design_from_nothing()

  usual = Movement(0, "Usual", :vehicle)
  use_every_screen(large_junction(usual, 20), 12 * (20 + 5))

  extreme = Movement {
    ..usual,
    metres: 1000,
    km_per_hour: 1,
    lanes: 100,
    arrivals_per_hour: 100_000,
  }

  use_every_screen(large_junction(extreme, 3600), 12 * (3600 + 3603))

  marked = with_marks(large_junction(extreme, 3600))
  use_every_screen(marked, Timing(marked, marked.plans[0].stages).cycle)
  propose_with_holds(marked)
}
