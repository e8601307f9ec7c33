// Sets a proposal beside the plan, for the designer to take or leave.
import unicode
import extra/term_ui as ui
import extra/tui { Run }
import ../app { App }
import ../junction { Junction, Stages }
import ../proposal { NoFit, propose }
import ../queue { Queue, queues }
import ../styles { colored, heading, movement_label, plain, queue_color, verdict }
import ../timing { Timing }

const label_width = 18
const column_width = 26

pub fn open(edit app: App, cycle: Size) {
  proposed = propose(app.junction, app.plan().stages, cycle)
  if proposed == app.plan().stages {
    app.notice = :done("No better division of these {cycle} s was found.")
  } else {
    app.dialog = :offer(proposed)
  }
}

pub fn explain_no_fit(refusal: NoFit) -> Text {
  "No division fits that cycle with every clearance and walking time. The nearest cycle that was found is {refusal.nearest} s."
}

pub fn show(edit app: App, proposed: Stages) {
  stages = copy app.plan().stages
  (before, after) = (app.timing(), Timing(app.junction, proposed))
  ui.dialog("offer", "Proposal for {app.plan().name}", width: :fixed(76), () => {
    line(plain(""), heading("Now"), heading("Proposed"))
    line(heading("Cycle"), plain("{before.cycle} s"), plain("{after.cycle} s"))
    for at, stage in stages {
      line(
        heading("Stage {at + 1}"),
        plain("{stage.seconds} s"),
        change(stage.seconds, proposed[at].seconds),
      )
    }

    ui.label("")
    line(plain(""), heading("Load   Wait"), heading("Load   Wait"))
    (old_queues, new_queues) =
      (queues(app.junction, stages, before), queues(app.junction, proposed, after))
    for at, movement in app.junction.movements {
      line(movement_label(movement), outcome(old_queues[at]), outcome(new_queues[at]))
    }

    if ui.is_pressed(:escape, help: "leave it") { app.dialog = none }
    if ui.is_pressed(:enter, help: "use it") {
      app.dialog = none
      app.attempt((edit junction, edit selected) => retime(edit junction, selected.plan, proposed))
    }

    if ui.is_pressed(:char('a'), help: "add it as a new plan") { app.ask(:new_plan(proposed)) }
    ui.label("")
    ui.key_help()
  })
}

pub fn retime(edit junction: Junction, plan: Size, proposed: Stages) {
  for at, stage in proposed { junction.set_seconds(plan, at, stage.seconds) }
}

fn line(label: Run, now: Run, proposed: Run) {
  ui.styled_text([cell(label, label_width), cell(now, column_width), proposed], wraps: false)
}

fn cell(run: Run, width: Int) -> Run { Run { ..run, text: unicode.fit(run.text, width) + " " } }

fn change(now: Int, proposed: Int) -> Run {
  if proposed == now { return plain("{proposed} s") }
  heading("{proposed} s ({if proposed > now { "+" } else { "" }}{proposed - now})")
}

fn outcome(queue: Queue) -> Run {
  service = queue.service else return colored(verdict(queue), queue_color(queue))
  load = "{service.load_percent}%".pad_start(4)
  wait = "{service.wait_seconds.to_fixed(0)} s".pad_start(6)
  colored("{load} {wait}  {verdict(queue)}", queue_color(queue))
}
