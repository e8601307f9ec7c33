// The questions that take a typed answer, and what each answer does.
import unicode
import extra/term_ui as ui
import ./app { App, explain }
import ./junction { PlanName, Refusal, StageSeconds, Stages }
import ./movement { Kind, KmPerHour, Lanes, Metres, Movement, Name, PerHour, Tenths }
import ./proposal { NoFit }
import ./screens/offer

pub table Field | heading: Str | meaning: Str                             | range: Str {
  metres        | "Metres"     | "Metres to travel until clear"           | "a number from 0.1 to 1000, with one decimal at most"
  speed         | "km/h"       | "Speed in km/h"                          | "a number from 1 to 200, with one decimal at most"
  lanes         | "Lanes"      | "Lanes, or a crossing's width in metres" | "a whole number from 1 to 100"
  arrivals      | "Per hour"   | "Arrivals in an hour"                    | "a whole number from 0 to 100000"
}

pub fn Field.text_of(self, movement: Movement) -> Text {
  match self {
    :metres => movement.metres.text().without_trailing_zeros()
    :speed => movement.km_per_hour.text().without_trailing_zeros()
    :lanes => "{movement.lanes}"
    :arrivals => "{movement.arrivals_per_hour}"
  }
}

// Returns none if the text isn't in the field's range.
fn Field.set(self, movement: Movement, typed: Str) -> Movement? {
  match self {
    :metres => Movement { ..movement, metres: try Metres.of(try Tenths.read(typed)) }
    :speed => Movement { ..movement, km_per_hour: try KmPerHour.of(try Tenths.read(typed)) }
    :lanes => Movement { ..movement, lanes: try Lanes.of(try typed.to_int()) }
    :arrivals => Movement { ..movement, arrivals_per_hour: try PerHour.of(try typed.to_int()) }
  }
}

// Each is about what's selected.
pub type Question =
  | new_movement(Kind)
  | movement_name
  | field(Field)
  | stage_seconds
  | cycle
  | new_plan(Stages)
  | plan_name

pub data Prompt { question: Question, typed: Text, problem: Text? = none }

data Expected { what: Text }

pub fn show(edit app: App, take prompt: Prompt) {
  (title, current) = wording(app, prompt.question)
  ui.dialog("prompt", title, width: :fixed(64), () => {
    is_entered = ui.text_input("answer", edit prompt.typed, placeholder: current)
    if prompt.problem is some(problem) { ui.text(problem, style: ui.theme().error) }
    ui.label("Enter accepts it, and Esc cancels.", style: ui.theme().muted)

    app.dialog = :prompt(prompt)
    if is_entered { submit(edit app, prompt) }
    if ui.is_pressed(:escape) { app.dialog = none }
  })
}

// The dialog's title, and the value that an answer would replace.
fn wording(app: App, question: Question) -> (Text, Text) {
  match question {
    :new_movement(kind) => ("Name of the new {kind.name} movement", "")
    :movement_name => ("Name of the movement", "")
    :field(field) => {
      movement = app.junction.movements[app.selection.movement]
      ("{movement.name}: {field.meaning}", field.text_of(movement))
    }
    :new_plan(_) => ("Name of the new plan", "")
    :plan_name => ("Name of the plan", "")
    :cycle => ("Seconds in the cycle to propose for", "{app.timing().cycle}")
    :stage_seconds =>
      ("Seconds of green in stage {app.selection.stage + 1}", "{app.stage().seconds}")
  }
}

// An empty answer changes nothing, and a wrong one stays in the dialog to be corrected.
fn submit(edit app: App, prompt: Prompt) {
  app.dialog = none
  typed = Name.of(unicode.trim(prompt.typed)) else return
  answer(edit app, prompt.question, typed) catch e {
    problem = match e {
      Expected(expected) => "That isn't {expected.what}."
      Refusal(refusal) => explain(refusal)
      NoFit(refusal) => offer.explain_no_fit(refusal, app.plan().stages)
    }

    app.dialog = :prompt(Prompt { ..prompt, problem })
  }
}

fn answer(edit app: App, question: Question, typed: Name) {
  match question {
    :new_movement(kind) => app.change((edit junction, edit selected) => {
      junction.add_movement(typed, kind)
      (selected.movement, selected.field) = (junction.movements.size - 1, 0)
    })
    :movement_name => app.change((edit junction, edit selected) => {
      renamed = Movement { ..junction.movements[selected.movement], name: typed }
      junction.replace_movement(selected.movement, renamed)
    })
    :field(field) => app.change((edit junction, edit selected) => {
      changed = field.set(junction.movements[selected.movement], typed)
        else fail Expected { what: field.range }
      junction.replace_movement(selected.movement, changed)
    })
    :stage_seconds => app.change((edit junction, edit selected) => {
      seconds = read_seconds(typed) else fail Expected { what: "a whole number from 1 to 3600" }
      junction.set_seconds(selected.plan, selected.stage, seconds)
    })
    :cycle => {
      cycle = read_cycle(typed) else fail Expected { what: "a whole number of seconds" }
      offer.open(edit app, cycle)
    }
    :new_plan(stages) => offer.add_as_plan(edit app, read_plan_name(typed), stages)
    :plan_name => app.change((edit junction, edit selected) => {
      junction.rename_plan(selected.plan, read_plan_name(typed))
    })
  }
}

fn read_seconds(typed: Str) -> StageSeconds? { StageSeconds.of(try typed.to_int()) }
fn read_cycle(typed: Str) -> Size? { Size.of(try typed.to_int()) }

fn read_plan_name(typed: Name) -> PlanName {
  PlanName.of(typed) else fail Expected { what: "a name that a file can have, since it has a /" }
}
