// signals FILE [--out FOLDER]
//
// A timing table for the traffic lights of one road junction.
import cli
import io
import screen_io { ScreenIo }
import terminal
import extra/term_ui as ui
import ./app { App }
import ./queue { queues }
import ./storage { JunctionFile, PlanFolder }
import ./view

// Each of these has claims on what it reads or writes.
claim never uses files except [JunctionFile.open, JunctionFile.save, PlanFolder.save]

// Times the traffic lights of the junction in FILE, and saves each change there. If there's no such
// file, it starts a new junction.
data Options {
  file: cli.File,
  out: cli.File?,  // where to save plans for the simulator, in place of ./plans
}

Options is cli.Cli { file as "FILE", out as "--out FOLDER" }

// How long the program has to finish after a signal such as SIGTERM.
const time_to_stop = 5s

const save_interval = 250ms

type State { app: App, file: JunctionFile, plans: PlanFolder }

fn plan_folder(options: Options) -> PlanFolder {
  (whole, last_part) = options.file.text().cut_last('/')
  PlanFolder {
    path: if options.out is some(folder) { folder.path() } else { "plans" },
    junction_name: (last_part else whole).trim_suffix(".json"),
  }
}

fn save_for_simulator(edit state: State) {
  // What's saved is the plan that's on the screen.
  claim before PlanFolder.save(_, junction, plan) {
    junction == old state.app.junction and plan == (old state.app).plan()
  }

  edit app = state.app
  if app.junction.movements.is_empty() { return app.refuse("There are no lights to save yet.") }

  path = state.plans.save(app.junction, app.plan()) catch e {
    return app.refuse("The plan wasn't saved: {e}")
  }

  timing = app.timing()
  var message = "Saved {timing.cycle} s in {path.display()}."
  for at, queue in queues(app.junction, app.plan().stages, timing) {
    name = app.junction.movements[at].name
    if queue.service is none { message.add(" {name} never has green.") }
    if queue.too_short_to_cross is not none { message.add(" {name} has too short a green.") }
  }

  app.notice = :done(message)
}

// The designer can carry on after a failure, and the save is tried again.
fn autosave(edit state: State) {
  is_due = state.file.is_behind(state.app.junction) or state.app.save_failure is not none
  if is_due and ui.every("save", save_interval) {
    state.app.save_failure = none
    state.file.save(state.app.junction) catch e { state.app.save_failure = "{e}" }
  }
}

// Takes over the terminal, runs the view until it ends, and then puts the terminal back.
fn run_on_screen(edit state: State) -> ui.Ending {
  // Without Alt, Esc and a quick second key are two keys.
  options = ui.Options { uses_mouse: false, uses_alt: false }
  (ending, received) = terminal.full_screen(time_to_stop, screen => with ScreenIo = screen.io() {
    ui.run(edit state, options, (edit draft, edit provider) => with ui.View = edit provider {
      view.show(edit draft.app)
      if ui.is_pressed(:char('s')) { save_for_simulator(edit draft) }

      autosave(edit draft)
    })
  })

  // If a signal stopped the program, it exits by that signal once main has returned.
  if received is some(signal) { Signals.exit_with_signal(signal) }
  ending
}

fn main() -> u8 {
  options = cli.read<Options>("signals") catch e { return cli.report(e) }
  file = JunctionFile.open(options.file.path()) catch e {
    return io.report(1, "signals: can't read a junction from {options.file}: {e}")
  }

  var state = State { app: App(file.saved), file, plans: plan_folder(options) }
  ending = run_on_screen(edit state) catch e {
    return io.report(1, "signals: can't use the terminal: {e}")
  }

  if state.file.is_behind(state.app.junction) {
    state.file.save(state.app.junction) catch e {
      Console.print(storage.to_json(state.app.junction))
      return io.report(1, "signals: can't save the junction, so it's printed above: {e}")
    }
  }

  match ending {
    :quit => 0
    :interrupted => 130  // as a shell reports Ctrl-C
  }
}
