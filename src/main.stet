// signals FILE [--out FOLDER]
//
// A timing table for the traffic lights of one road junction.
import cli
import io
import printf
import screen_io { ScreenIo }
import tasks
import terminal
import extra/term_ui as ui
import ./app { App }
import ./junction { Junction }
import ./junction_file { JunctionFile }
import ./out_of_date { OutOfDate, lead }
import ./plan_folder { OtherLights, PlanFolder, Unsavable }
import ./proposal { propose }
import ./queue { queues }
import ./screens/offer
import ./screens/replace_file
import ./search { divide }
import ./view

// Each of these has claims on what it reads or writes.
claim never uses files except [
  JunctionFile.contains,
  JunctionFile.open,
  JunctionFile.save,
  PlanFolder.may_share_file,
  PlanFolder.read,
  PlanFolder.save,
]

// Only `s` and the answer to its question write a plan's file.
claim never uses PlanFolder.save except [handle_saving]

// A search can take any time, so it's only started where a signal can cut it short.
claim never uses propose except [offer.open]
claim never uses divide except [propose]

// Times the traffic lights of the junction in FILE, and saves each change there. If there's no such
// file, it starts a new junction.
data Options {
  file: cli.File,
  out: cli.File?,  // where to save plans for the simulator, in place of ./plans
}

Options is cli.Cli { file as "FILE", out as "--out FOLDER" }

// How long the program has to finish after a signal such as SIGTERM.
const time_to_stop = 5s

const save_interval = 250ms
const terminal_check_interval = 1s

type State { app: App, file: JunctionFile, plans: PlanFolder, out_of_date: OutOfDate }

fn folder_for_plans(options: Options, opened: Junction) -> PlanFolder {
  (whole, last_part) = options.file.text().cut_last('/')
  path: Path = if options.out is some(folder) { folder.path() } else { "plans" }
  PlanFolder(path, (last_part else whole).trim_suffix(".json"), opened)
}

// Handles `s`, and the question that it may ask.
fn handle_saving(edit state: State) {
  claim before PlanFolder.save(_, _, _, is_confirmed) {
    not is_confirmed or last replace_file.confirm returned true
  }

  name = copy state.app.plan().name
  if ui.is_pressed(:char('s')) {
    save_for_simulator(edit state, is_confirmed: false)
    state.out_of_date.look_again(state.plans, name)
  }

  if state.app.dialog is not :replace_file { return }

  (file_name, path) = (state.plans.file_name(name), state.plans.path_of(name))
  if replace_file.confirm(edit state.app, file_name, path.display()) {
    save_for_simulator(edit state, is_confirmed: true)
    state.out_of_date.look_again(state.plans, name)
  }
}

fn save_for_simulator(edit state: State, is_confirmed: Bool) {
  // What's saved is the plan that's on the screen.
  claim before PlanFolder.save(_, junction, plan, _) {
    junction == old state.app.junction and plan == (old state.app).plan()
  }

  edit app = state.app
  state.plans.save(app.junction, app.plan(), is_confirmed) catch e {
    match e {
      OtherLights(_) => app.dialog = :replace_file
      Unsavable(reason) => app.refuse(explain_unsavable(reason))
      io.Error(reason) => app.refuse("The plan wasn't saved: {reason}")
    }

    return
  }

  path = state.plans.path_of(app.plan().name)
  timing = app.timing()
  var message = "Saved {timing.cycle} s in {path.display()}."
  for at, queue in queues(app.junction, app.plan().stages, timing) {
    name = app.junction.movements[at].name
    if queue.service is none { message.add(" {name} never has green.") }
    if queue.too_short_to_cross is not none { message.add(" {name} has too short a green.") }
  }

  app.notice = :done(message)
}

fn explain_unsavable(reason: Unsavable) -> Text {
  match reason {
    :no_movements => "There are no lights to save yet."
    :repeated_column(name) => "The plan wasn't saved: rename the movement {name}, since the simulator's file has another column of that name"
  }
}

// The designer can carry on after a failure, and the save is tried again.
fn autosave(edit state: State) {
  is_due = state.file.is_behind(state.app.junction) or state.app.save_failure is not none
  if is_due and ui.every("save", save_interval) {
    state.app.save_failure = none
    state.file.save(state.app.junction) catch e { state.app.save_failure = "{e}" }
  }
}

fn run_view(edit state: State) -> ui.Ending {
  // Without Alt, Esc and a quick second key are two keys.
  options = ui.Options { uses_mouse: false, uses_alt: false }
  ending = ui.run(edit state, options, (edit draft, edit provider) => with ui.View = edit provider {
    view.show(edit draft.app, draft.out_of_date.names)
    draft.out_of_date.follow(draft.plans, draft.app.junction)
    handle_saving(edit draft)
    autosave(edit draft)
  })

  // A search that's cut short quits the view, but the designer didn't ask for that.
  if tasks.is_canceled() { :interrupted } else { ending }
}

// A terminal can close with no signal, as under nohup. The view would notice that as it next reads
// a key, but it reads none during a search.
fn wait_for_closed_terminal() {
  while tasks.sleep(terminal_check_interval) is :woke and Terminal.is_terminal(:output) {}
}

// Takes over the terminal, runs the view until it ends, and then puts the terminal back.
fn run_on_screen(edit state: State) -> ui.Ending {
  (ending, received) = terminal.full_screen(time_to_stop, screen => with ScreenIo = screen.io() {
    tasks.cancel_when(() => run_view(edit state), wait_for_closed_terminal)
  })

  // If a signal stopped the program, it exits by that signal once main has returned.
  if received is some(signal) { Signals.exit_with_signal(signal) }
  ending
}

// Saves what's left of the designer's work, and returns the exit code.
fn finish(edit state: State, ending: ui.Ending) -> u8 {
  claim if (old state).app.is_edited() {
    JunctionFile.contains(junction: old state.app.junction) returned true
      or JunctionFile.save(junction: old state.app.junction) returned _
      or (Console.print(junction_file.to_json(old state.app.junction)) called and result == 1)
  } else {
    JunctionFile.save never called and Console.print never called
  }

  if state.app.is_edited() and not state.file.contains(state.app.junction) {
    state.file.save(state.app.junction) catch e {
      Console.print(junction_file.to_json(state.app.junction))
      return io.report(1, "signals: can't save the junction, so it's printed above: {e}")
    }
  }

  match ending {
    :quit => 0
    :interrupted => 130  // as a shell reports Ctrl-C
  }
}

fn main() -> u8 {
  claim run_on_screen never called or finish called

  options = cli.read<Options>("signals") catch e { return cli.report(e) }
  file = JunctionFile.open(options.file.path()) catch e {
    return io.report(1, "signals: can't read a junction from {options.file}: {e}")
  }

  plans = folder_for_plans(options, file.saved)
  var state = State { app: App(file.saved), out_of_date: OutOfDate(plans, file.saved), file, plans }
  ending = run_on_screen(edit state) catch e {
    _ = finish(edit state, :interrupted)
    return io.report(1, "signals: can't use the terminal: {e}")
  }

  // The work is saved first, since printing can block.
  exit_code = finish(edit state, ending)
  if not state.out_of_date.names.is_empty() {
    io.print_error("{lead} {printf.replace_control_chars(state.out_of_date.names.join(", "))}")
  }

  exit_code
}
