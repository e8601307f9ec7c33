// Types into the built program, PROGRAM, on a terminal of its own, and checks the files it saves.
import exec
import io
import json
import net
import settings
import tasks
import unix
import extra/tui
import /src/junction { Junction, Mark, StageSeconds }
import /src/movement { Kind, Movement, Tenths }
import /src/storage
import /src/timing { Timing }

type Running { child: exec.Child, terminal: net.ConnId, screen: tui.Pane }

fn start(ignores_hangup: Bool = false) -> Running {
  program = settings.program("PROGRAM") else panic("PROGRAM isn't set")
  options = exec.Start {
    input: :terminal,
    output: :terminal,
    rows: 24,
    columns: 80,
    input_permit: exec.any_input(),
  }

  command: exec.Command = if ignores_hangup {
    "env --ignore-signal=HUP {exec.any_argument(program.words())} junction.json"
  } else {
    "{program} junction.json"
  }

  :started(child) = exec.start(command, options) else panic("it didn't start")
  terminal = Exec.stream(child, :input) else panic("it has no terminal")
  var running = Running { child, terminal, screen: tui.Pane.new(80, 24, 0) }
  running.press("", "1 Movements")
  running
}

// Types the keys, and plays the output on a terminal emulator until that shows `text`.
fn Running.press(edit self, keys: Str, text: Str) {
  @terminal.add(keys.bytes)
  while not @screen.frame(0).text().contains(text) {
    output = tasks.limit_waits(60s, () => @terminal.next()) catch _ { none }
    _ = @screen.push(output else panic("it didn't show {text}, but {@screen.frame(0).text()}"))
  }
}

// Reads to the end, since it can't end while the terminal's buffer is full. Returns what it printed
// after it left its own screen.
fn Running.last_words(self) -> Text {
  var output = List<u8>()
  while tasks.limit_waits(10s, () => @terminal.next()) is some(more) { output.extend(more) }
  output.utf8_lossy().split_text("\x1b[?1049l").last().map(text => Text(text.trim())) else ""
}

fn Running.quit(self) {
  @terminal.add("q".bytes)
  _ = @last_words()
  if not exec.wait_for_end(@child) is :exited(0) { panic("it didn't end cleanly") }
}

// Types each group of keys, waits for the text that goes with it, and then quits.
fn play(steps: [(Str, Str)]) {
  var running = start()
  for (keys, text) in steps { running.press(keys, text) }
  running.quit()
}

fn check_seconds(cycle: Int) {
  seconds = io.read_text("plans/junction-Main.csv").lines().size - 1
  if seconds != cycle { panic("the plan has {seconds} seconds, and not {cycle}") }
}

fn design_from_nothing() {
  play([
    ("vRoad\rcZebra\r2 ", "Road has to wait 9 s"),
    ("3a \x1b[A\x1b[H ", "Plan Main, 54 s"),
    ("p", "Proposal for Main"),
    ("\r", "Whole cycle"),
    ("OE", "0+green+0"),
  ])
  play([("s", "Saved 54 s")])
  check_seconds(54)
}

// Sixty copies of a movement in twelve stages. Each crosses all of those in other stages.
fn large_junction(model: Movement, seconds: StageSeconds) -> Junction {
  var made = Junction()
  for stage in 0..12 {
    if stage > 0 { made.insert_stage(0, stage) }
    made.set_seconds(0, stage, seconds)
  }

  for id in 1..=60 {
    kind: Kind = if id % 7 == 0 { :pedestrian } else { :vehicle }
    made.add_movement("M{id}", kind)
    made.replace_movement(id - 1, Movement { ..model, id, name: "M{id}", kind })
    made.toggle_green(0, id % 12, id)
    for other in 1..id {
      if other % 12 != id % 12 { made.toggle_conflict(id, other) }
    }
  }

  made
}

// Every green gets both marks, and the distances differ, so that the marks give different seconds.
fn with_marks(take large: Junction) -> Junction {
  for at, movement in copy large.movements {
    large.replace_movement(at, Movement { ..movement, metres: Tenths.units(10_000 - 150 * at) })
  }

  for mark in Mark.all { large.toggle_all_marks(0, mark) }
  large
}

fn use_every_screen(large: Junction, cycle: Int) {
  io.save("junction.json", storage.to_json(large))
  play([
    ("2", "Clears before"),
    ("4\x1b[F", "Second {cycle - 1} of"),
    ("5", "Load under"),
    ("3c{cycle - 1}\r", "Proposal for Main"),
    // The file still has the last junction's lights.
    ("\rs", "holds other lights"),
    ("\r", "Saved {cycle - 1} s"),
  ])
  check_seconds(cycle - 1)

  // Writing the longest plan's CSV for each of these keys would take minutes.
  began = Clock.monotonic()
  play([
    ("3-", "Out of date for the simulator: Main"),
    ("{"ur".repeat(400)}s", "Saved {cycle - 2} s"),
  ])
  check_seconds(cycle - 2)
  if Clock.monotonic() - began > 60s { panic("edits are slow once the plan has a file") }
}

// Every stage of a large junction is held but the last, and then that one too.
fn propose_with_holds(large: Junction) {
  cycle = Timing(large, large.plans[0].stages).cycle
  io.save("junction.json", storage.to_json(large))
  play([
    ("3{"h\x1b[C".repeat(11)}c{cycle + 1}\r", "found is {cycle} s."),
    ("\x15{cycle - 1}\r", "3600 s (held)"),
    ("\rh", "[3599]"),
    ("c0\r", "found is {cycle - 1} s."),
    ("\x15\rp", "No better division"),
  ])
}

// Roads that all cross, each with 20 s to itself and both marks. With sixty, a search for a cycle
// of 60 s takes far longer than the program has after a signal.
fn equal_roads(count: Size) -> Junction {
  var made = Junction()
  for id in 1..=count {
    made.add_movement("M{id}", :vehicle)
    if id > 1 { made.insert_stage(0, id - 1) }
    made.toggle_green(0, id - 1, id)
    for other in 1..id { made.toggle_conflict(id, other) }
  }

  for mark in Mark.all { made.toggle_all_marks(0, mark) }
  made
}

type End = signal(unix.SignalKind) | close | close_with_no_signal

// Asks for a long search after these keys, and ends the program during it. Returns what it printed.
fn end_during_search(running: Running, keys: Str, end: End) -> Text {
  // The keys after Enter would delete a stage, if they ever took effect.
  running.terminal.add("{keys}c60\r\x1b\x1bd".bytes)
  _ = tasks.sleep(2s)
  began = Clock.monotonic()
  var printed = ""
  if end is :signal(signal) {
    _ = Exec.signal(running.child, signal, false)
    printed = running.last_words()
  } else {
    _ = Net.close(running.terminal)
  }

  ended = exec.wait_for_end(running.child)
  if Clock.monotonic() - began >= 5s { panic("it took too long to end after {end}") }
  as_usual: exec.StopResult = match end {
    :signal(signal) => :killed(signal.number)
    :close => :killed(unix.SignalKind.hup.number)
    :close_with_no_signal => :exited(130)
  }

  if ended != as_usual {
    panic("after {end}, it didn't end as it does with no search")
  }

  printed
}

// The text is the junction, with these seconds in its first stage.
fn check_edited(text: Str, junction: Junction, seconds: StageSeconds) {
  var edited = copy junction
  edited.set_seconds(0, 0, seconds)
  if json.decode<Junction>(text) != edited { panic("it isn't the junction with {seconds} s") }
}

fn end_during_searches() {
  junction = equal_roads(60)
  original = storage.to_json(junction)
  ends: List<End> = [:signal(:hup), :signal(:term), :signal(:int), :close, :close_with_no_signal]
  for end in ends {
    io.save("junction.json", original)
    running = start(ignores_hangup: end is :close_with_no_signal)
    if end_during_search(running, "3+", end) != "" { panic("it printed a junction that it saved") }
    check_edited(io.read_text("junction.json"), junction, 21)
    if end is not :signal(_) { continue }

    io.save("junction.json", original)
    var unsaved = start()
    io.save("junction.json", original + "\n")
    unsaved.press("3+++++", "Not saved")
    check_edited(end_during_search(unsaved, "", end), junction, 25)
    if io.read_text("junction.json") != original + "\n" { panic("it overwrote a change") }
  }
}

fn type_during_search() {
  junction = equal_roads(35)
  io.save("junction.json", storage.to_json(junction))
  var running = start()
  running.press("3c60", "Enter accepts it")
  running.terminal.add("\r".bytes)
  _ = tasks.sleep(100ms)
  running.press("\x15\r+", "Plan Main, {35 * 25 + 1} s")
  running.quit()
  check_edited(io.read_text("junction.json"), junction, 21)
}

fn main() {
  design_from_nothing()
  end_during_searches()
  type_during_search()

  usual = Movement(0, "Usual", :vehicle)
  use_every_screen(large_junction(usual, 20), 12 * (20 + 5))

  extreme = Movement {
    ..usual,
    metres: 1000,
    km_per_hour: 1,
    lanes: 100,
    arrivals_per_hour: 100_000,
  }

  use_every_screen(large_junction(extreme, 3600), 12 * (3600 + 3603))

  marked = with_marks(large_junction(extreme, 3600))
  use_every_screen(marked, Timing(marked, marked.plans[0].stages).cycle)
  propose_with_holds(marked)
}
