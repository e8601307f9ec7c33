// The plans side by side, with whose queue grows under each.
import unicode
import extra/term_ui as ui
import extra/tui { Run }
import ../app { App }
import ../figures { load_text, with_warnings }
import ../junction { Junction, Plan }
import ../queue { Queue, queues }
import ../sheet { Line, Sheet }
import ../styles { heading, movement_label, plain }
import ../timing { Timing }

// The columns are wider where that's needed to show a warning in full.
const least_cell_width = 19

data Column { cycle: Int, queues: List<Queue> }

pub const key_lines: [[(Str, Str)]] = [
  [("← →", "choose"), ("enter", "open"), ("a", "add a copy"), ("n", "rename"), ("d", "delete")],
]

pub fn show(edit app: App) {
  movements = app.junction.movements
  plans = app.junction.plans
  columns = plans.map(plan => column_for(app.junction, plan))
  var cell_width: Size = least_cell_width
  for column in columns {
    for queue in column.queues { cell_width = max(cell_width, load(queue).text.size + 1) }
  }

  table = Sheet {
    head: [Line { label: heading("Load under") }],
    body: movements.map(movement => Line { label: movement_label(movement) }),
    foot: [Line { label: heading("Cycle") }, Line { label: heading("Average wait") }],
    columns: plans.size,
    cell_width,
  }

  var movement = app.selection.movement, plan = app.selection.plan
  sheet.show(table, edit movement, edit plan, (row, at) => {
    run = match row {
      :head(_) => heading(plans[at].name)
      :body(line) => load(columns[at].queues[line])
      :foot(0) => plain("{"{columns[at].cycle}".pad_start(4)} s")
      :foot(_) => plain(average_wait(app.junction, columns[at].queues))
    }

    Run { ..run, text: unicode.fit(run.text, cell_width - 1) }
  })

  ui.text(describe(app.junction, plans[plan], columns[plan].queues))
  app.selection.movement = movement
  if plan != app.selection.plan { app.choose_plan(plan) }

  name = copy app.plan().name
  if ui.is_pressed(:enter) { app.selection.screen = :stages }
  if ui.is_pressed(:char('a')) { app.ask(:new_plan(app.plan().stages)) }
  if ui.is_pressed(:char('n')) { app.ask(:plan_name, typed: name) }
  if ui.is_pressed(:char('d')) {
    app.notice = :done("Deleted {name}. Press u to get it back.")
    app.attempt((edit junction, edit selected) => junction.remove_plan(selected.plan))
  }
}

fn column_for(junction: Junction, plan: Plan) -> Column {
  timing = Timing(junction, plan.stages)
  Column { cycle: timing.cycle, queues: queues(junction, plan.stages, timing) }
}

fn load(queue: Queue) -> Run {
  service = queue.service else return with_warnings(queue)
  with_warnings(queue, "{load_text(service).pad_start(5)} ")
}

// Over everyone who arrives.
fn average_wait(junction: Junction, estimates: [Queue]) -> Text {
  var arrivals = 0, waited = 0.0
  for at, movement in junction.movements {
    if movement.arrivals_per_hour == 0 { continue }
    service = estimates[at].service else return "endless"
    arrivals += movement.arrivals_per_hour
    waited += F64(movement.arrivals_per_hour) * service.wait_seconds
  }

  if arrivals == 0 { "" } else { "{(waited / F64(arrivals)).to_fixed(0).pad_start(4)} s" }
}

fn describe(junction: Junction, plan: Plan, estimates: [Queue]) -> Text {
  var names = List<Text>()
  for at, queue in estimates {
    if queue.grows() { names.push(junction.movements[at].name) }
  }

  if names.is_empty() { return "No queue grows under {plan.name}." }
  "Under {plan.name}, {names.size.with_noun("queue grows", "queues grow")}: {unicode.truncate(names.join(", "), 120)}."
}
