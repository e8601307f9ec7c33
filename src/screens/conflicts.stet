// Which movements cross, and the clearance that each pair needs and gets.
import extra/term_ui as ui
import ../app { App }
import ../marks { extras_of }
import ../movement { Movement }
import ../sheet { Line, Sheet }
import ../styles { colored, heading, movement_label, muted }
import ../timing { lineups, stages_with, time_between }

pub const key_lines: [[(Str, Str)]] = [
  [("arrows", "choose two movements"), ("space", "they cross, or don't")],
]

pub fn show(edit app: App) {
  movements = app.junction.movements
  if movements.size < 2 {
    ui.text("It takes two movements to cross. Press 1 to add them.")
    return ui.spacer()
  }

  table = Sheet {
    head: [Line { label: heading("Clears before") }],
    body: List.filled_by(movements.size, at => {
      label = movement_label(movements[at])
      Line { label: colored("{at + 1} {label.text}", label.style.color) }
    }),
    columns: movements.size,
    cell_width: 6,
  }

  sheet.show(table, edit app.selection.movement, edit app.selection.other, (row, column) => {
    :body(at) = row else return heading("{column + 1}")
    if at == column { return muted("-") }
    if not app.junction.crosses(movements[at].id, movements[column].id) { return muted("·") }
    colored("{movements[at].clearance_seconds()} s", :red)
  })

  (leaving, entering) = (movements[app.selection.movement], movements[app.selection.other])
  ui.text(describe(app, leaving, entering))
  if ui.is_pressed(:char(' ')) {
    app.attempt((edit junction, edit _) => junction.toggle_conflict(leaving.id, entering.id))
  }
}

fn describe(app: App, leaving: Movement, entering: Movement) -> Text {
  if leaving.id == entering.id {
    return "Move to the column of a movement that {leaving.name} crosses."
  }

  if not app.junction.crosses(leaving.id, entering.id) {
    return "{leaving.name} and {entering.name} don't cross, so they may have green together."
  }

  need =
    "{entering.name} has to wait {leaving.clearance_seconds()} s after the green of {leaving.name}."
  given = shortest_wait(app, app.selection.movement, app.selection.other) else return need
  "{need} In this plan it waits {given} s."
}

// Takes two movements' positions, and returns none unless both have green at some time.
fn shortest_wait(app: App, leaving: Size, entering: Size) -> Int? {
  stages = lineups(app.plan().stages)
  timing = app.timing()
  extras = extras_of(app.junction, app.plan().stages, timing)
  entries = stages_with(stages, app.junction.movements[entering].id)
  stages_with(stages, app.junction.movements[leaving].id)
    .flat_map(from => entries.map(to => {
      time_between(timing.steps, from, to) - extras[leaving][from].late - extras[entering][to].early
    }))
    .min()
}
