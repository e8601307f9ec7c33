// signals FILE
//
// A timing table for the traffic lights of one road junction.
import cli
import io
import screen_io { ScreenIo }
import terminal
import extra/term_ui as ui
import ./app { App }
import ./storage { JunctionFile }
import ./view

// Times the traffic lights of the junction in FILE, and saves each change there. If there's no such
// file, it starts a new junction.
data Options { file: cli.File }

Options is cli.Cli { file as "FILE" }

// How long the program has to finish after a signal such as SIGTERM.
const time_to_stop = 5s

const save_interval = 250ms

type State { app: App, file: JunctionFile }

// The designer can carry on after a failure, and the save is tried again.
fn autosave(edit state: State) {
  is_due = state.file.is_behind(state.app.junction) or state.app.save_failure is not none
  if is_due and ui.every("save", save_interval) {
    state.app.save_failure = none
    state.file.save(state.app.junction) catch e { state.app.save_failure = "{e}" }
  }
}

// Takes over the terminal, runs the view until it ends, and then puts the terminal back.
fn run_on_screen(edit state: State) -> ui.Ending {
  // Without Alt, Esc and a quick second key are two keys.
  options = ui.Options { uses_mouse: false, uses_alt: false }
  (ending, received) = terminal.full_screen(time_to_stop, screen => with ScreenIo = screen.io() {
    ui.run(edit state, options, (edit draft, edit provider) => with ui.View = edit provider {
      view.show(edit draft.app)
      autosave(edit draft)
    })
  })

  // If a signal stopped the program, it exits by that signal once main has returned.
  if received is some(signal) { Signals.exit_with_signal(signal) }
  ending
}

fn main() -> u8 {
  options = cli.read<Options>("signals") catch e { return cli.report(e) }
  file = JunctionFile.open(options.file.path()) catch e {
    return io.report(1, "signals: can't read a junction from {options.file}: {e}")
  }

  var state = State { app: App(file.saved), file }
  ending = run_on_screen(edit state) catch e {
    return io.report(1, "signals: can't use the terminal: {e}")
  }

  if state.file.is_behind(state.app.junction) {
    state.file.save(state.app.junction) catch e {
      Console.print(storage.to_json(state.app.junction))
      return io.report(1, "signals: can't save the junction, so it's printed above: {e}")
    }
  }

  match ending {
    :quit => 0
    :interrupted => 130  // as a shell reports Ctrl-C
  }
}
