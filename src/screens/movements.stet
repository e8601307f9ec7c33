// The movements, their measurements, and the times that follow from those.
import extra/term_ui as ui
import extra/tui { Run }
import ../app { App }
import ../movement { Movement }
import ../prompt { Field }
import ../sheet { Line, Sheet }
import ../styles { heading, movement_label, plain }

pub const key_lines: [[(Str, Str)]] = [
  [
    ("v", "add vehicles"),
    ("c", "add crossing"),
    ("enter", "edit"),
    ("n", "rename"),
    ("d", "delete"),
  ],
]

pub fn show(edit app: App) {
  if ui.is_pressed(:char('v')) { app.ask(:new_movement(:vehicle)) }
  if ui.is_pressed(:char('c')) { app.ask(:new_movement(:pedestrian)) }
  if app.junction.movements.is_empty() {
    ui.text("Start with the movements. Press v to add a stream of vehicles, or c for a crossing.")
    return ui.spacer()
  }

  movements = app.junction.movements
  table = Sheet {
    head: [Line { label: heading("Movement"), remarks: [heading("Kind        Amber  Travel")] }],
    body: movements.map(movement => Line {
      label: movement_label(movement),
      remarks: times(movement),
    }),
    columns: Field.all.size,
    cell_width: 9,
  }

  sheet.show(table, edit app.selection.movement, edit app.selection.field, (row, column) => {
    field = Field.all[column]
    if row is :body(at) { plain(field.text_of(movements[at])) } else { heading(field.heading) }
  })

  field = Field.all[app.selection.field]
  name = copy movements[app.selection.movement].name
  ui.text("{field.meaning}.")
  if ui.is_pressed(:enter) { app.ask(:field(field)) }
  if ui.is_pressed(:char('n')) { app.ask(:movement_name, typed: name) }
  if ui.is_pressed(:char('d')) {
    app.attempt((edit junction, edit selected) => junction.remove_movement(selected.movement))
    app.notice = :done("Deleted {name}. Press u to get it back.")
  }
}

fn times(movement: Movement) -> List<Run> {
  amber = if movement.kind is :vehicle { "{movement.amber_seconds()} s" } else { "" }
  travel = "{movement.travel_seconds()} s"
  [plain("{movement.kind.name.pad_end(10)}{amber.pad_start(7)}{travel.pad_start(8)}")]
}
