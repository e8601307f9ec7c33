// What's around every screen, and the keys that work on all of them.
import unicode
import extra/term_ui as ui
import extra/tui { Run, Style }
import ./app { App, Screen }
import ./out_of_date { lead }
import ./prompt
import ./screens/conflicts
import ./screens/lights
import ./screens/movements
import ./screens/offer
import ./screens/plans
import ./screens/stages
import ./styles { muted, plain }

const alarm = Style { color: :red, bold: true }

// main.stet handles s, since that writes a file.
const common_keys: [(Str, Str)] = [
  ("1-5 tab", "screen"),
  ("[ ]", "plan"),
  ("s", "save for the simulator"),
  ("u", "undo"),
  ("r", "redo"),
  ("q", "quit"),
]

// This runs again after every key or timer, so change the state only inside a handler.
pub fn show(edit app: App, out_of_date: [Text]) {
  ui.intercept_keys(_ => {
    app.notice = none
    false
  })

  ui.column(height: :fill, padding: (1, 0), () => {
    ui.row(gap: 1, () => {
      tabs(edit app)
      plan_switch(edit app)
    })

    ui.separator()
    match app.selection.screen {
      :movements => movements.show(edit app)
      :conflicts => conflicts.show(edit app)
      :stages => stages.show(edit app)
      :lights => lights.show(edit app)
      :plans => plans.show(edit app)
    }

    match app.notice {
      some(:done(message)) => ui.text(message, style: Style { color: :green })
      some(:refused(message)) => ui.text(message, style: alarm)
      none => ui.label("")
    }

    if not out_of_date.is_empty() {
      ui.with_size(
        height: :fit,
        (columns, _) => ui.text(warning(out_of_date, columns), style: alarm),
      )
    }

    if app.save_failure is some(reason) { ui.text("Not saved: {reason}", style: alarm) }
    ui.separator()
    if ui.is_pressed(:char('u')) { app.undo() }
    if ui.is_pressed(:char('r')) { app.redo() }
    if ui.is_pressed(:char('q')) { ui.quit() }
    for keys in key_lines_of(app.selection.screen) { hints(app, keys) }
    hints(app, common_keys)
  })

  match copy app.dialog {
    some(:prompt(asked)) => prompt.show(edit app, asked)
    some(:offer(proposed)) => offer.show(edit app, proposed)
    some(:replace_file) => {}  // main.stet shows it, since its answer writes a file.
    none => {}
  }
}

// Names as many plans as fit on one row, and counts the rest. The first is named even if that
// wraps.
fn warning(names: [Text], columns: Size) -> Text {
  // Each name takes at least a column.
  for count in reverse 1..min(names.size, columns) + 1 {
    line = listing(names[..count].join(", "), more: names.size - count)
    if unicode.display_width(line) <= columns { return line }
  }

  listing(unicode.truncate(names[0], columns), more: names.size - 1)
}

fn listing(names: Str, more: Int) -> Text {
  if more == 0 { "{lead} {names}" } else { "{lead} {names} and {more} more" }
}

fn tabs(edit app: App) {
  var runs = List<Run>()
  for at, screen in Screen.all {
    style = Style { reverse: screen == app.selection.screen }
    runs.push(Run { text: " {at + 1} {screen.title} ", style })
    if ui.is_pressed(:char(Char(u8(Int('1') + at)))) { app.selection.screen = screen }
  }

  next = Screen.all[(Int(app.selection.screen) + 1) % Screen.all.size]
  if ui.is_pressed(:tab) { app.selection.screen = next }
  ui.styled_text(runs, wraps: false)
}

fn plan_switch(edit app: App) {
  ui.label("Plan {app.plan().name}, {app.timing().cycle} s", align: :right, width: :fill)
  (plan, count) = (app.selection.plan, app.junction.plans.size)
  if ui.is_pressed(:char('[')) { app.choose_plan((plan + count - 1) % count) }
  if ui.is_pressed(:char(']')) { app.choose_plan((plan + 1) % count) }
}

// Each key and its meaning, in the lines that they take.
table key_lines_of(screen: Screen) -> [[(Str, Str)]] {
  :movements => movements.key_lines
  :conflicts => conflicts.key_lines
  :stages    => stages.key_lines
  :lights    => lights.key_lines
  :plans     => plans.key_lines
}

// A dialog has keys of its own, and these don't work while it's open.
fn hints(app: App, keys: [(Str, Str)]) {
  if app.dialog is not none { return ui.label("") }

  var runs = List<Run>()
  for (key, meaning) in keys {
    runs.push(plain(if runs.is_empty() { key } else { "  {key}" }))
    runs.push(muted(" {meaning}"))
  }

  ui.styled_text(runs)
}
