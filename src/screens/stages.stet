// The table of movements against stages, with the clearance and the queues that result.
import extra/term_ui as ui
import extra/tui { Color, Run }
import ./offer
import ../app { App }
import ../figures { length_text, load_text, wait_text, with_warnings }
import ../junction { Mark, Stage, StageSeconds }
import ../marks { extras_of }
import ../movement { Id, Movement }
import ../queue { Queue, queues }
import ../sheet { Line, Sheet }
import ../styles { colored, heading, movement_label, muted, plain }
import ../timing { Extra, Step, Timing }

pub const key_lines: [[(Str, Str)]] = [
  [
    ("space", "green"),
    ("enter + -", "seconds"),
    ("a", "add"),
    ("d", "delete"),
    ("< >", "move"),
    ("p", "propose"),
    ("c", "cycle"),
  ],
  [("o", "run on"), ("e", "start early"), ("O E", "the same for every green"), ("h", "hold")],
]

// The columns are wider where that's needed to show a mark's seconds in full.
const least_cell_width = 7

pub fn show(edit app: App) {
  movements = app.junction.movements
  if movements.is_empty() {
    ui.text("There's nothing to give green to yet. Press 1 to add movements.")
    return ui.spacer()
  }

  stages = app.plan().stages
  timing = app.timing()
  estimates = queues(app.junction, stages, timing)
  extras = extras_of(app.junction, stages, timing)
  var cell_width: Size = least_cell_width
  for at, movement in movements {
    for column, stage in stages {
      if not stage.green.has(movement.id) { continue }
      cell_width = max(cell_width, green_cell(stage, movement.id, extras[at][column]).size + 1)
    }
  }

  table = Sheet {
    head: [Line { label: heading("Stage"), remarks: [heading(columns("Load", "Queue", "Wait"))] }],
    body: List.filled_by(movements.size, at => movement_line(movements[at], estimates[at])),
    foot: Total.all.map(total => total.line(timing)),
    columns: timing.steps.size,
    cell_width,
    label_slack: cell_width - least_cell_width,
  }

  sheet.show(table, edit app.selection.movement, edit app.selection.stage, (row, stage) => {
    match row {
      :head(_) => heading("{stage + 1}")
      :body(at) if stages[stage].green.has(movements[at].id) =>
        colored(green_cell(stages[stage], movements[at].id, extras[at][stage]), :green)
      :body(_) => muted("·")
      :foot(at) => Total.all[at].cell(timing.steps[stage], stages[stage].is_held)
    }
  })

  ui.text(describe(movements[app.selection.movement], estimates[app.selection.movement]))
  handle_keys(edit app)
}

// Each mark shows its seconds, even 0, as in "2+green+0".
fn green_cell(stage: Stage, id: Id, extra: Extra) -> Text {
  early = if stage.starts_early.has(id) { "{extra.early}+" } else { "" }
  late = if stage.runs_on.has(id) { "+{extra.late}" } else { "" }
  "{early}green{late}"
}

// The rows under the table, in order.
table Total | label: Str     | color: Color {
  green     | "Green"        | :green
  amber     | "then amber"   | :yellow
  all_red   | "then all-red" | :red
  whole     | "Whole cycle"  | :usual
}

fn Total.seconds_in(self, step: Step) -> Int {
  match self {
    :green => step.seconds
    :amber => step.amber
    :all_red => step.all_red
    :whole => step.length()
  }
}

fn Total.line(self, timing: Timing) -> Line {
  seconds = timing.steps.sum(step => @seconds_in(step))
  Line { label: heading(@label), remarks: [plain("= {"{seconds}".pad_start(3)} s")] }
}

fn Total.cell(self, step: Step, is_held: Bool) -> Run {
  seconds = @seconds_in(step)
  colored(if self is :green and is_held { "[{seconds}]" } else { "{seconds}" }, @color)
}

fn columns(load: Str, length: Str, wait: Str) -> Text {
  "{load.pad_start(5)} {length.pad_start(5)} {wait.pad_start(6)}  "
}

// Where a row has no room for both, whole figures give way to its warnings. With none of them left,
// the longest warnings fit in 80 columns.
fn movement_line(movement: Movement, queue: Queue) -> Line {
  label = movement_label(movement)
  service = queue.service else return Line { label, remarks: [remark(queue, "", "", "")] }
  (load, length) = (load_text(service), length_text(service))
  Line {
    label,
    remarks: [remark(queue, load, length, wait_text(service))],
    shorter: [
      remark(queue, load, length, "…"),
      remark(queue, "…", length, "…"),
      remark(queue, "…", "…", "…"),
    ],
  }
}

fn remark(queue: Queue, load: Str, length: Str, wait: Str) -> Run {
  with_warnings(queue, columns(load, length, wait))
}

fn describe(movement: Movement, queue: Queue) -> Text {
  if queue.service is none {
    return "{movement.name} never has green. Press Space to give it some."
  }

  var text = if queue.grows() {
    "The queue at {movement.name} grows by {queue.growth_per_hour} an hour."
  } else {
    "The queue at {movement.name} doesn't grow."
  }

  if queue.too_short_to_cross is some(seconds) {
    text.add(" It has a green of {seconds} s, but takes {movement.travel_seconds()} s to walk.")
  }

  text
}

fn handle_keys(edit app: App) {
  if ui.is_pressed(:char(' ')) {
    app.attempt((edit junction, edit at) => {
      junction.toggle_green(at.plan, at.stage, junction.movements[at.movement].id)
    })
  }

  if ui.is_pressed(:char('o')) { mark_one(edit app, :run_on) }
  if ui.is_pressed(:char('e')) { mark_one(edit app, :start_early) }
  if ui.is_pressed(:char('O')) { mark_all(edit app, :run_on) }
  if ui.is_pressed(:char('E')) { mark_all(edit app, :start_early) }
  if ui.is_pressed(:enter) { app.ask(:stage_seconds) }
  if ui.is_pressed(:char('+')) or ui.is_pressed(:char('=')) { lengthen(edit app, 1) }

  if ui.is_pressed(:char('-')) { lengthen(edit app, -1) }
  if ui.is_pressed(:char('h')) {
    app.attempt((edit junction, edit at) => junction.toggle_hold(at.plan, at.stage))
  }

  if ui.is_pressed(:char('a')) {
    app.attempt((edit junction, edit at) => {
      at.stage += 1
      junction.insert_stage(at.plan, at.stage)
    })
  }

  if ui.is_pressed(:char('d')) {
    app.attempt((edit junction, edit at) => junction.remove_stage(at.plan, at.stage))
  }

  if ui.is_pressed(:char('<')) { shift(edit app, -1) }
  if ui.is_pressed(:char('>')) { shift(edit app, 1) }
  if ui.is_pressed(:char('p')) {
    offer.open(edit app, app.timing().cycle) catch e {
      app.refuse(offer.explain_no_fit(e, app.plan().stages))
    }
  }

  if ui.is_pressed(:char('c')) { app.ask(:cycle) }
}

fn mark_one(edit app: App, mark: Mark) {
  app.attempt((edit junction, edit at) => {
    junction.toggle_mark(at.plan, at.stage, junction.movements[at.movement].id, mark)
  })
}

fn mark_all(edit app: App, mark: Mark) {
  app.attempt((edit junction, edit at) => junction.toggle_all_marks(at.plan, mark))
}

fn lengthen(edit app: App, by_seconds: Int) {
  seconds = StageSeconds.of(app.stage().seconds + by_seconds)
    else return app.refuse("A stage lasts from 1 to 3600 seconds.")
  app.attempt((edit junction, edit at) => junction.set_seconds(at.plan, at.stage, seconds))
}

fn shift(edit app: App, distance: Int) {
  app.attempt((edit junction, edit at) => {
    to = sheet.stepped(at.stage, distance, junction.plans[at.plan].stages.size)
    junction.swap_stages(at.plan, at.stage, to)
    at.stage = to
  })
}
