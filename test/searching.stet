// Ends the built program, or types into it, during a long search. That takes no time in a
// simulation.
import exec
import io
import json
import tasks
import unix
import ./keys { clear_line, escape }
import ./running { Running, start }
import ./samples { equal_roads, marked }
import /src/junction { Junction, Mark, StageSeconds }
import /src/junction_file

// Roads that all cross, each with 20 s to itself and both marks. With sixty, a search for a cycle
// of 60 s takes far longer than the program has after a signal.
fn slow_to_search(roads: Size) -> Junction {
  marked(equal_roads(300, List.filled(roads, 20)), Mark.all)
}

type End = signal(unix.SignalKind) | close | close_with_no_signal

// Asks for a long search after these keys, and ends the program during it. Returns what it printed.
fn end_during_search(running: Running, keys: Str, end: End) -> Text {
  // The keys after Enter would delete a stage, if they ever took effect.
  running.terminal.add("{keys}c60\r{escape}{escape}d".bytes)
  _ = tasks.sleep(2s)
  began = Clock.monotonic()
  var printed = ""
  if end is :signal(signal) {
    _ = Exec.signal(running.child, signal, false)
    printed = running.last_words()
  } else {
    _ = Net.close(running.terminal)
  }

  ended = exec.wait_for_end(running.child)
  if Clock.monotonic() - began >= 5s { panic("it took too long to end after {end}") }
  as_usual: exec.StopResult = match end {
    :signal(signal) => :killed(signal.number)
    :close => :killed(unix.SignalKind.hup.number)
    :close_with_no_signal => :exited(130)
  }

  if ended != as_usual {
    panic("after {end}, it didn't end as it does with no search")
  }

  printed
}

// The text is the junction, with these seconds in its first stage.
fn check_edited(text: Str, junction: Junction, seconds: StageSeconds) {
  var edited = copy junction
  edited.set_seconds(0, 0, seconds)
  if json.decode<Junction>(text) != edited { panic("it isn't the junction with {seconds} s") }
}

fn end_during_searches() {
  junction = slow_to_search(60)
  original = junction_file.to_json(junction)
  ends: List<End> = [:signal(:hup), :signal(:term), :signal(:int), :close, :close_with_no_signal]
  for end in ends {
    io.save("junction.json", original)
    running = start(ignores_hangup: end is :close_with_no_signal)
    if end_during_search(running, "3+", end) != "" { panic("it printed a junction that it saved") }
    check_edited(io.read_text("junction.json"), junction, 21)
    if end is not :signal(_) { continue }

    io.save("junction.json", original)
    var unsaved = start()
    io.save("junction.json", original + "\n")
    unsaved.press("3+++++", "Not saved")
    check_edited(end_during_search(unsaved, "", end), junction, 25)
    if io.read_text("junction.json") != original + "\n" { panic("it overwrote a change") }
  }
}

fn type_during_search() {
  junction = slow_to_search(35)
  io.save("junction.json", junction_file.to_json(junction))
  var running = start()
  running.press("3c60", "Enter accepts it")
  running.terminal.add("\r".bytes)
  _ = tasks.sleep(100ms)
  running.press("{clear_line}\r+", "Plan Main, {35 * 25 + 1} s")
  running.quit()
  check_edited(io.read_text("junction.json"), junction, 21)
}

fn main() {
  end_during_searches()
  type_during_search()
}
