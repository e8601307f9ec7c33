// Runs the real main on a simulated machine, for the tests of starting, saving and ending.
import json
import extra/tui
import server/scenarios { HostProcess, becomes_true, read_file, start_command, wait, write_file }
import ./junction { Junction }
import ./main
import /test/keys { ctrl_c }
import /test/samples { crossroads_json }

// Part of what `s` asks before it replaces a file.
pub const question = "holds other lights, perhaps another junction's"

pub const warning = "Out of date for the simulator: "

// Runs the scene on a machine that has no files yet, and where the program isn't running.
pub fn on_machine(scene: fn()) { scenarios.run(main.main, autostart: false, scene) }

// Runs the scene with the crossroads open from j.json.
pub fn with_crossroads(scene: fn(HostProcess)) {
  on_machine(() => {
    write_file("j.json", crossroads_json)
    scene(open())
  })
}

// Runs the scene with the crossroads open, and its plan Even just saved.
pub fn with_even_saved(scene: fn(HostProcess)) {
  with_crossroads(program => {
    press(program, "s", "Saved 92 s")
    scene(program)
  })
}

pub fn open(arguments: Str = "j.json") -> HostProcess {
  program = start_command(arguments, has_terminal: true)
  press(program, "", "1 Movements")
  program
}

pub fn screen(program: HostProcess) -> Text {
  var pane = tui.Pane.new(80, 24, 0)
  _ = pane.push(program.terminal_output().bytes)
  pane.frame(0).text()
}

// The names that the screen gives as out of date, or nothing.
pub fn named(program: HostProcess) -> Text {
  shown = screen(program)
  line = shown.lines().first_where(line => line.contains(warning)) else return ""
  line.trim().trim_prefix(warning)
}

// Types the keys, and waits for the screen to show the text.
pub fn press(program: HostProcess, keys: Str, expected: Str) {
  program.type_text(keys)
  expect becomes_true(2s, () => screen(program).contains(expected))
}

// Types the keys, and gives the program time to act on them.
pub fn type_keys(program: HostProcess, keys: Str) {
  program.type_text(keys)
  wait(100ms)
}

// The ways to end the program, with its exit code if the junction is saved and if it can't be.
pub table End | code: Int | code_if_unsaved: Int {
  quit        | 0         | 1
  ctrl_c      | 130       | 1
  term        | 143       | 143
  hup         | 129       | 129
  int         | 130       | 130
}

// Returns the exit code, or none if the program is still running a second later.
pub fn End.apply(self, program: HostProcess) -> Int? {
  match self {
    :quit => program.type_text("q")
    :ctrl_c => program.type_text(ctrl_c)
    :term => program.signal(:term)
    :hup => program.signal(:hup)
    :int => program.signal(:int)
  }

  program.wait_for_exit(1s)
}

// What's printed once the program has left its own screen.
pub fn last_words(program: HostProcess) -> Text {
  program.terminal_output().split_text("\x1b[?1049l").last().map(text => Text(text.trim())) else ""
}

// Expects these names, or none, to be printed as out of date.
pub fn quit(program: HostProcess, names: Str = "") {
  expect End.quit.apply(program) == 0
  expect last_words(program) == if names.is_empty() { "" } else { "{warning}{names}" }
}

// The crossroads' JSON, with this text replaced.
pub fn crossroads_with(before: Str, after: Str) -> Text {
  crossroads_json.utf8_lossy().replace(before, after)
}

// Two junctions whose plans have the same files. Even lasts 92 s in north, and 102 s in south.
pub fn write_north_and_south() {
  write_file("north/main.json", crossroads_json)
  write_file("south/main.json", crossroads_with(`20, "green": [1, 2`, `30, "green": [1, 2`))
}

// The movements' names in j.json.
pub fn saved_names() -> List<Text> {
  saved = read_file("j.json") else return []
  json.decode<Junction>(saved).movements.map(movement => movement.name)
}

// The seconds in a simulator's file.
pub fn seconds_in(path: Str) -> Int? { (try read_file(path)).lines().size - 1 }
