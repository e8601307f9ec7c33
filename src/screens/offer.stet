// Sets a proposal beside the plan, for the designer to take or leave.
import cores
import extra/term_ui as ui
import extra/tui { Run }
import ../app { App }
import ../figures { load_text, wait_text, with_warnings }
import ../junction { Junction, Plan, PlanName, Stage, Stages }
import ../proposal { NoFit, propose }
import ../queue { Queue, queues }
import ../search { least_stage, longest_stage }
import ../styles { heading, movement_label, plain }
import ../timing { Timing }

const label_width = 18

pub fn open(edit app: App, cycle: Size) {
  claim app.junction == old app.junction and app.selection == old app.selection
  claim if succeeds and app.dialog != old app.dialog {
    app.dialog is some(:offer(offered))
      and offered == propose(app.junction, app.plan().stages, cycle)
  }

  // It runs on another thread, so that a signal can end the program meanwhile. Keys that were typed
  // ahead were meant for its answer, so then quitting drops them.
  proposed =
    cores.compute(() => propose(app.junction, app.plan().stages, cycle)) else return ui.quit()
  if proposed == app.plan().stages {
    app.notice = :done("No better division of these {cycle} s was found.")
  } else {
    app.dialog = :offer(proposed)
  }
}

pub fn explain_no_fit(refusal: NoFit, stages: Stages) -> Text {
  var text = "No division was found for that cycle. "
  if name_held(stages) is some(sentence) { text.add("{sentence} ") }
  text.add(
    "A proposal keeps every clearance and walking time, shortens no stage to less than {least_stage} s, and makes none longer than {longest_stage} s. "
  )
  text + match refusal.nearest {
    some(nearest) => "The nearest cycle that was found is {nearest} s."
    none => "No cycle was found that gives every crossing its walking time."
  }
}

// As in "Stages 1, 2 and 4 are held."
fn name_held(stages: Stages) -> Text? {
  var numbers = List<Text>()
  for at, stage in stages {
    if stage.is_held { numbers.push("{at + 1}") }
  }

  last = try numbers.pop()
  if numbers.is_empty() { return "Stage {last} is held." }
  "Stages {numbers.join(", ")} and {last} are held."
}

pub fn show(edit app: App, proposed: Stages) {
  ui.dialog("offer", "Proposal for {app.plan().name}", width: :fixed(78), () => {
    ui.scroll("comparison", height: :fit, () => compare(app.junction, app.plan().stages, proposed))
    if ui.is_pressed(:escape, help: "leave it") { app.dialog = none }
    if ui.is_pressed(:enter, help: "use it") {
      app.dialog = none
      use(edit app, proposed)
    }

    if ui.is_pressed(:char('a'), help: "add it as a new plan") { app.ask(:new_plan(proposed)) }
    ui.label("")
    ui.key_help()
  })
}

fn compare(junction: Junction, stages: Stages, proposed: Stages) {
  (before, after) = (Timing(junction, stages), Timing(junction, proposed))
  line(plain(""), heading("Now"), heading("Proposed"))
  line(heading("Cycle"), plain("{before.cycle} s"), plain("{after.cycle} s"))
  for at, stage in stages {
    line(heading("Stage {at + 1}"), plain("{stage.seconds} s"), change(stage.seconds, proposed[at]))
  }

  ui.label("")
  line(plain(""), heading("Load   Wait"), heading("Load   Wait"))
  (old_queues, new_queues) = (queues(junction, stages, before), queues(junction, proposed, after))
  for at, movement in junction.movements {
    line(movement_label(movement), outcome(old_queues[at]), outcome(new_queues[at]))
  }
}

// Puts the proposal in the selected plan.
fn use(edit app: App, proposed: Stages) {
  spec plan = (old app).selection.plan
  claim app.selection.plan == plan and app.junction.has_same_movements(old app.junction)
  claim app.junction.plans == (old app.junction.plans).with_item_at(plan, Plan {
    name: (old app).plan().name,
    stages: proposed,
  })

  // allow(slow-guard): it runs once, as a proposal is taken.
  app.attempt((edit junction, edit selected) => junction.retime(selected.plan, proposed))
}

// Adds a plan with these stages, which are the selected plan's or a proposal for it, and selects
// that.
pub fn add_as_plan(edit app: App, name: PlanName, stages: Stages) {
  claim app.junction.has_same_movements(old app.junction)
  claim if succeeds {
    app.junction.plans == old app.junction.plans + [Plan { name, stages }]
      and app.selection.plan == old app.junction.plans.size
  }

  app.change((edit junction, edit selected) => {
    junction.copy_plan(selected.plan, name)
    selected.plan = junction.plans.size - 1

    // allow(slow-guard): it runs once, as a plan is added.
    junction.retime(selected.plan, stages)
  })
}

// The two columns wrap, so that no warning is cut off.
fn line(label: Run, now: Run, proposed: Run) {
  ui.row(gap: 1, () => {
    ui.styled_text([label], wraps: false, width: :fixed(label_width))
    ui.styled_text([now], width: :fill)
    ui.styled_text([proposed], width: :fill)
  })
}

fn change(now: Int, stage: Stage) -> Run {
  proposed = stage.seconds
  if stage.is_held { return plain("{proposed} s (held)") }
  if proposed == now { return plain("{proposed} s") }
  heading("{proposed} s ({if proposed > now { "+" } else { "" }}{proposed - now})")
}

fn outcome(queue: Queue) -> Run {
  service = queue.service else return with_warnings(queue)
  with_warnings(queue, "{load_text(service).pad_start(4)} {wait_text(service).pad_start(6)}  ")
}
