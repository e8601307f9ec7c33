// Generated runs of the real main, beside a model of the simulator's files.
import json
import server/scenarios { HostProcess, read_file, remove_file, write_file }
import ./app { App }
import ./driver { after_keys }
import ./junction { Junction }
import ./machine {
  named, on_machine, open, press, question, quit, screen, type_keys, write_north_and_south,
}
import ./plan_csv { to_csv }
import ./schedule { Schedule }
import /test/keys { clear_line, escape }

// One run of the program, and what the designer knows of it.
type Sitting {
  program: HostProcess,
  opened: Junction,
  edits: Text = "",
  // What she last saved in each file.
  written: Map<Text, Text> = Map(),
}

fn Sitting.new(file: Str) -> Sitting {
  opened = json.decode<Junction>(read_file(file) else panic("the junction has a file"))
  Sitting { program: open(file), opened }
}

fn Sitting.app(self) -> App { after_keys(@opened, @edits).app }

fn file_of(plan: Str) -> Text { "plans/main-{plan}.csv" }

// What `s` would write for the plan of this name, or none if there's no such plan or it refuses.
fn csv_of(junction: Junction, name: Str) -> Text? {
  plan = try junction.plans.first_where(plan => plan.name == name)
  if junction.movements.any(movement => movement.name == "stage") { return none }
  to_csv(Schedule(junction, plan.stages))
}

// The plans whose file exists and doesn't contain what `s` would write now.
fn Sitting.names_due(self) -> Text {
  junction = @app().junction
  junction.plans
    .map(plan => copy plan.name[..])
    .filter(
      name => read_file(file_of(name)) is some(existing) and csv_of(junction, name) != existing
    )
    .join(", ")
}

// What another program does to a plan's file.
type Meddling = delete | change_a_light | put_back_opened | put_back_written

fn Sitting.meddle(self, meddling: Meddling) {
  name = copy @app().plan().name
  file = file_of(name)
  contents = match meddling {
    :delete => none
    :change_a_light => read_file(file).map(text => text.replace("\n0,1,green", "\n0,1,amber"))
    :put_back_opened => csv_of(@opened, name)
    :put_back_written => copy @written.get(file)
  }

  if contents is some(text) {
    write_file(file, text)
  } else if read_file(file) is not none {
    remove_file(file)
  }
}

// Presses `s`, and answers the question that's due if the file has other lights.
fn Sitting.save(edit self, says_yes: Bool) {
  app = @app()
  file = file_of(app.plan().name)
  existing = read_file(file)
  type_keys(@program, "s")
  due = csv_of(app.junction, app.plan().name) else {
    expect screen(@program).contains("wasn't saved: rename") and read_file(file) == existing
    return
  }

  harmless = [none, some(due), copy @written.get(file), csv_of(@opened, app.plan().name)]
  if not harmless.has(existing) {
    type_keys(@program, "sy 3+u5]q")
    expect read_file(file) == existing
    expect screen(@program).contains(question)
    if not says_yes {
      press(@program, escape, "The plan wasn't saved")
      expect read_file(file) == existing
      return
    }

    type_keys(@program, "\r")
  }

  expect screen(@program).contains("Saved") and read_file(file) == due
  @written[file] = due
}

// Each ends with no dialog open, even if it's refused.
table Edit        | keys: Str {
  lengthen        | "3+"
  shorten         | "3-"
  undo            | "u"
  redo            | "r"
  next_plan       | "5]"
  rename_to_day   | "5n{clear_line}Day\r{escape}"
  rename_to_even  | "5n{clear_line}Even\r{escape}"
  add_short       | "5aShort\r{escape}"
  delete_plan     | "5d"
  move_stage      | "3>"
  run_on          | "3O"
  start_early     | "3E"
  hold            | "3h"
  longer_distance | "1\r60\r"
  same_seconds    | "1\r25\r"
  repeat_a_column | "1n{clear_line}stage\r"
}

type Act =
  | change(Edit)
  | save(says_yes: Bool)
  | meddle_and_save(Meddling, says_yes: Bool)
  | reopen(is_north: Bool)

const plan_names: List<Text> = ["Even", "Short", "Day"]

test "whatever is done, other lights need a yes, and just the plans out of date are named" (
  acts: [Act; 12],
) with scenarios {
  set_time_limit(120s)
  on_machine(() => {
    write_north_and_south()
    var sitting = Sitting("north/main.json")
    for act in [Act.save(says_yes: false)] + acts[..] {
      may_change = if act is :save(_) | :meddle_and_save(_, _) {
        some(copy sitting.app().plan().name)
      } else {
        none
      }

      others = plan_names.filter(name => name != may_change)
      before = others.map(name => read_file(file_of(name)))
      match act {
        :change(edit_made) => {
          type_keys(sitting.program, edit_made.keys)
          sitting.edits.add(edit_made.keys)
        }
        :save(says_yes) => sitting.save(says_yes)
        :meddle_and_save(meddling, says_yes) => {
          sitting.meddle(meddling)
          sitting.save(says_yes)
        }
        :reopen(is_north) => {
          quit(sitting.program, sitting.names_due())
          sitting = Sitting(if is_north { "north/main.json" } else { "south/main.json" })
        }
      }

      expect others.map(name => read_file(file_of(name))) == before
      expect named(sitting.program) == sitting.names_due()
    }
  })
}
