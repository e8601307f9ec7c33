// Runs the built program, PROGRAM, on a terminal of its own, for the scripts in this folder.
import exec
import net
import settings
import tasks
import extra/tui

pub type Running {
  pub readonly child: exec.Child,
  pub readonly terminal: net.ConnId,
  screen: tui.Pane,
}

pub fn start(ignores_hangup: Bool = false) -> Running {
  program = settings.program("PROGRAM") else panic("PROGRAM isn't set")
  options = exec.Start {
    input: :terminal,
    output: :terminal,
    rows: 24,
    columns: 80,
    input_permit: exec.any_input(),
  }

  command: exec.Command = if ignores_hangup {
    "env --ignore-signal=HUP {exec.any_argument(program.words())} junction.json"
  } else {
    "{program} junction.json"
  }

  :started(child) = exec.start(command, options) else panic("it didn't start")
  terminal = Exec.stream(child, :input) else panic("it has no terminal")
  var running = Running { child, terminal, screen: tui.Pane.new(80, 24, 0) }
  running.press("", "1 Movements")
  running
}

// Types the keys, and plays the output on a terminal emulator until that shows `text`.
pub fn Running.press(edit self, keys: Str, text: Str) {
  @terminal.add(keys.bytes)
  while not @screen.frame(0).text().contains(text) {
    output = tasks.limit_waits(60s, () => @terminal.next()) catch _ { none }
    _ = @screen.push(output else panic("it didn't show {text}, but {@screen.frame(0).text()}"))
  }
}

// Reads to the end, since it can't end while the terminal's buffer is full. Returns what it printed
// after it left its own screen.
pub fn Running.last_words(self) -> Text {
  var output = List<u8>()
  while tasks.limit_waits(10s, () => @terminal.next()) is some(more) { output.extend(more) }
  output.utf8_lossy().split_text("\x1b[?1049l").last().map(text => Text(text.trim())) else ""
}

pub fn Running.quit(self) {
  @terminal.add("q".bytes)
  _ = @last_words()
  if not exec.wait_for_end(@child) is :exited(0) { panic("it didn't end cleanly") }
}
