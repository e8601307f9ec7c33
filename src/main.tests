// These tests run the real main on a simulated machine.
import json
import sim
import server/scenarios {
  HostProcess, becomes_true, main_host, power_loss, read_file, remove_file, run_command,
  set_disk_fault, wait, write_file,
}
import ./app { App }
import ./driver { after_keys }
import ./junction { Junction }
import ./machine {
  End, crossroads_with, last_words, named, on_machine, open, press, question, quit, saved_names,
  screen, seconds_in, type_keys, warning, with_crossroads, with_even_saved, write_north_and_south,
}
import ./plan_csv { to_csv }
import ./schedule { Schedule }
import /test/keys { clear_line, down, end_key, escape, right, up }
import /test/samples {
  crossroads, crossroads_json, junction_of, schedule_of, stages_of, unused_road,
}

test "the work is saved however the program ends, and is there the next time" with scenarios {
  on_machine(() => {
    (program, end) = (open(), each(End.all))
    press(program, "vQuay\r", "Metres")
    expect end.apply(program) == end.code
    expect saved_names() == ["Quay"]
    press(open(), "1", "Quay")
  })
}

test "a change survives a power cut a second later" with scenarios {
  on_machine(() => {
    press(open(), "vQuay\r", "Metres")
    wait(1s)
    power_loss()
    expect saved_names() == ["Quay"]
  })
}

test "a power cut during a save leaves the old junction or the new one" with scenarios {
  with_crossroads(program => {
    simulate(() => {
      program.type_text("1vQuay\r")
      wait(1s)
    })

    power_loss()
    before = crossroads().movements.map(movement => movement.name)
    expect saved_names() == before or saved_names() == before + ["Quay"]
  })
}

test "two copies don't overwrite each other" with scenarios {
  on_machine(() => {
    (first, second) = (open(), open())
    first.type_text("vQuay\rq")
    second.type_text("vMill\rq")
    codes = (first.wait_for_exit(5s), second.wait_for_exit(5s))

    (kept, loser, printed) = if codes.0 == 0 {
      ("Quay", second, "Mill")
    } else {
      ("Mill", first, "Quay")
    }

    expect saved_names() == [kept] and loser.exit_code() == 1
    expect loser.terminal_output().contains(`"name": "` + printed)
  })
}

test "a file that was changed elsewhere is left alone until it's moved away" with scenarios {
  on_machine(() => {
    program = open()
    write_file("j.json", "mine")
    press(program, "vQuay\r", "Not saved: another program has changed the file")
    expect read_file("j.json") == "mine"

    remove_file("j.json")
    expect becomes_true(1s, () => saved_names() == ["Quay"])
  })
}

test "a full disk is reported, and the save is tried again" with scenarios {
  on_machine(() => {
    program = open()
    set_disk_fault(:full)
    press(program, "vQuay\r", "Not saved")
    set_disk_fault(:ok)
    expect becomes_true(1s, () => not screen(program).contains("Not saved"))
    expect saved_names() == ["Quay"]
  })
}

test "a file that isn't a sound junction is refused and left alone" with scenarios {
  (sound, damaged, reason) = each(
    (`"plans"`, "shopping list", "can't read a junction"),
    ("[1, 3]}", "[1, 4]}", "two movements that cross have green"),
    ("[1, 3]}", "[1, 9]}", "an id that no movement has"),
    ("[1, 3]}", `[1, 3], "runs_on": [2]}`, "a mark without its green"),
    ("[1, 3]}", `[1, 3], "starts_early": [1, 9]}`, "a mark without its green"),
    ("[5, 7]", "[5, 5]", "two different movements"),
    (`"id": 7`, `"id": 6`, "the same id"),
    (`"metres": 9`, `"metres": 0`, "metres"),
    (`"Short"`, `"../Short"`, "can't have a /"),
    (`"Short"`, `"even"`, "even is used twice"),
    ("West ahead", "East ahead", "is used twice"),
    (`"lanes"`, `"lines"`, "movements[0]"),
  )
  on_machine(() => {
    contents = crossroads_json.utf8_lossy().replace(sound, damaged)
    write_file("j.json", contents)
    outcome = run_command("j.json")
    expect outcome.exit_code == 1 and outcome.stderr.contains(reason)
    expect read_file("j.json") == contents
  })
}

test "it says so if there's no terminal" with scenarios {
  on_machine(() => {
    outcome = run_command("j.json")
    expect outcome.exit_code == 1 and outcome.stderr.contains("can't use the terminal")
  })
}

test "s saves the plan as it is now, for the simulator" with scenarios {
  (arguments, saved) =
    each(("j.json", "plans/j-Even.csv"), ("./j.json --out a/b", "a/b/j-Even.csv"))
  on_machine(() => {
    write_file("j.json", crossroads_json)
    press(open(arguments), "3+s", "Saved 93 s in {saved}.")

    var junction = crossroads()
    junction.set_seconds(0, 0, 21)
    expect read_file(saved) == to_csv(schedule_of(junction))
  })
}

test "an s that's typed in a dialog saves nothing, and nor does an empty junction" with scenarios {
  on_machine(() => {
    program = open()
    press(program, "s", "no lights to save")
    press(program, "vQuay\rvStairs\r", "Stairs")
    expect read_file("plans/j-Main.csv") is none
    press(program, "s", "Quay never has green.")
  })
}

test "a plan that can't be saved is reported" with scenarios {
  with_crossroads(program => {
    set_disk_fault(:full)
    press(program, "s", "The plan wasn't saved")
    expect read_file("plans/j-Even.csv") is none
  })
}

test "a movement that's named like the column of seconds has to be renamed first" with scenarios {
  on_machine(() => {
    program = open()
    press(program, "vsecond\rs", "The plan wasn't saved: rename the movement second")
    expect read_file("plans/j-Main.csv") is none
    press(program, "n street\rs", "Saved 20 s")
  })
}

fn save_and_quit(arguments: Str) {
  program = open(arguments)
  press(program, "s", "Saved")
  quit(program)
}

test "the plan of a junction with the same name is only replaced after Enter" with scenarios {
  on_machine(() => {
    write_north_and_south()
    save_and_quit("north/main.json")

    south = open("south/main.json")
    expect named(south) == "Even"
    type_keys(south, "ss")
    expect seconds_in("plans/main-Even.csv") == 92
    expect screen(south).contains(question) and screen(south).contains("plans/main-Even.csv")

    press(south, escape, "The plan wasn't saved")
    expect seconds_in("plans/main-Even.csv") == 92
    press(south, "s\r", "Saved 102 s")
    expect seconds_in("plans/main-Even.csv") == 102 and named(south) == ""
  })
}

test "names that join up alike are asked about, and Ctrl-C isn't a yes" with scenarios {
  on_machine(() => {
    write_file("a-b.json", crossroads_with("Even", "c"))
    write_file("a.json", crossroads_with("Short", "b-c"))
    save_and_quit("a-b.json")

    second = open("a.json")
    press(second, "]s", question)
    expect screen(second).contains("a-b-c.csv")
    expect End.ctrl_c.apply(second) == 130
    expect seconds_in("plans/a-b-c.csv") == 92
  })
}

test "plans that an edit leaves out of date are named until they're saved" with scenarios {
  with_even_saved(first => {
    press(first, "]s[", "Plan Even")
    type_keys(first, "{down.repeat(5)}\r20\r")
    for key in ["1", "2", "3", "4", "5"] {
      type_keys(first, key)
      expect named(first) == "Even, Short"
    }

    type_keys(first, "u")
    expect named(first) == ""
    type_keys(first, "r")
    expect named(first) == "Even, Short"
    press(first, "s", "Saved 95 s")
    expect named(first) == "Short" and seconds_in("plans/j-Even.csv") == 95
    quit(first, "Short")

    second = open()
    expect named(second) == "Short"
    press(second, "]s", question)
    press(second, "\r", "Saved 74 s")
    expect seconds_in("plans/j-Short.csv") == 74
    quit(second)
  })
}

test "a file that was up to date at the start is replaced with no question" with scenarios {
  with_even_saved(first => {
    quit(first)
    second = open()
    expect named(second) == ""
    type_keys(second, "3+")
    expect named(second) == "Even"
    press(second, "s", "Saved 93 s")
    press(second, "+s", "Saved 94 s")
    expect seconds_in("plans/j-Even.csv") == 94
  })
}

test "only an edit that changes what's in a file puts its plan out of date" with scenarios {
  with_even_saved(program => {
    press(program, "{down.repeat(5)}\r16.5\r", "16.5")
    press(program, "{up.repeat(2)}{right.repeat(3)}\r500\r", "500")
    press(program, "]3+", "Plan Short, 72 s")
    expect named(program) == ""
    press(program, "1n{clear_line}East through\r", "East through")
    expect named(program) == "Even"
  })
}

test "a new conflict puts a plan out of date if it needs more all-red" with scenarios {
  on_machine(() => {
    write_file(
      "j.json",
      junction_file.to_json(junction_of([:vehicle, :vehicle], [], [(9, [1]), (9, [2])])),
    )
    program = open()
    press(program, "s", "Saved 24 s")
    press(program, "2{right} ", "Plan Main, 28 s")
    expect named(program) == "Main"
  })
}

test "s notices what another program has done to the file" with scenarios {
  with_even_saved(program => {
    changed = (read_file("plans/j-Even.csv") else "").replace("\n7,1,green", "\n7,1,amber")
    write_file("plans/j-Even.csv", changed)
    press(program, "s", question)
    press(program, escape, "The plan wasn't saved")
    expect read_file("plans/j-Even.csv") == changed and named(program) == "Even"

    remove_file("plans/j-Even.csv")
    press(program, "s", "Saved 92 s")
    expect named(program) == ""
  })
}

test "a renamed plan's old file stays, and isn't reported" with scenarios {
  with_even_saved(program => {
    saved = read_file("plans/j-Even.csv")
    type_keys(program, "3+")
    expect named(program) == "Even"
    press(program, "5n{clear_line}Day\r", "Plan Day")
    expect named(program) == "" and read_file("plans/j-Even.csv") == saved
    press(program, "u", "Plan Even")
    expect named(program) == "Even"
  })
}

// One run of the program, and what the designer knows of it.
type Sitting {
  program: HostProcess,
  opened: Junction,
  edits: Text = "",
  // What she last saved in each file.
  written: Map<Text, Text> = Map(),
}

fn Sitting.new(file: Str) -> Sitting {
  opened = json.decode<Junction>(read_file(file) else panic("the junction has a file"))
  Sitting { program: open(file), opened }
}

fn Sitting.app(self) -> App { after_keys(@opened, @edits).app }

fn file_of(plan: Str) -> Text { "plans/main-{plan}.csv" }

// What `s` would write for the plan of this name, or none if there's no such plan or it refuses.
fn csv_of(junction: Junction, name: Str) -> Text? {
  plan = try junction.plans.first_where(plan => plan.name == name)
  if junction.movements.any(movement => movement.name == "stage") { return none }
  to_csv(Schedule(junction, plan.stages))
}

// The plans whose file exists and doesn't contain what `s` would write now.
fn Sitting.names_due(self) -> Text {
  junction = @app().junction
  junction.plans
    .map(plan => copy plan.name[..])
    .filter(
      name => read_file(file_of(name)) is some(existing) and csv_of(junction, name) != existing
    )
    .join(", ")
}

// What another program does to a plan's file.
type Meddling = delete | change_a_light | put_back_opened | put_back_written

fn Sitting.meddle(self, meddling: Meddling) {
  name = copy @app().plan().name
  file = file_of(name)
  contents = match meddling {
    :delete => none
    :change_a_light => read_file(file).map(text => text.replace("\n0,1,green", "\n0,1,amber"))
    :put_back_opened => csv_of(@opened, name)
    :put_back_written => copy @written.get(file)
  }

  if contents is some(text) {
    write_file(file, text)
  } else if read_file(file) is not none {
    remove_file(file)
  }
}

// Presses `s`, and answers the question that's due if the file has other lights.
fn Sitting.save(edit self, says_yes: Bool) {
  app = @app()
  file = file_of(app.plan().name)
  existing = read_file(file)
  type_keys(@program, "s")
  due = csv_of(app.junction, app.plan().name) else {
    expect screen(@program).contains("wasn't saved: rename") and read_file(file) == existing
    return
  }

  harmless = [none, some(due), copy @written.get(file), csv_of(@opened, app.plan().name)]
  if not harmless.has(existing) {
    type_keys(@program, "sy 3+u5]q")
    expect read_file(file) == existing
    expect screen(@program).contains(question)
    if not says_yes {
      press(@program, escape, "The plan wasn't saved")
      expect read_file(file) == existing
      return
    }

    type_keys(@program, "\r")
  }

  expect screen(@program).contains("Saved") and read_file(file) == due
  @written[file] = due
}

// Each ends with no dialog open, even if it's refused.
table Edit        | keys: Str {
  lengthen        | "3+"
  shorten         | "3-"
  undo            | "u"
  redo            | "r"
  next_plan       | "5]"
  rename_to_day   | "5n{clear_line}Day\r{escape}"
  rename_to_even  | "5n{clear_line}Even\r{escape}"
  add_short       | "5aShort\r{escape}"
  delete_plan     | "5d"
  move_stage      | "3>"
  run_on          | "3O"
  start_early     | "3E"
  hold            | "3h"
  longer_distance | "1\r60\r"
  same_seconds    | "1\r25\r"
  repeat_a_column | "1n{clear_line}stage\r"
}

type Act =
  | change(Edit)
  | save(says_yes: Bool)
  | meddle_and_save(Meddling, says_yes: Bool)
  | reopen(is_north: Bool)

const plan_names: List<Text> = ["Even", "Short", "Day"]

test "whatever is done, other lights need a yes, and just the plans out of date are named" (
  acts: [Act; 12],
) with scenarios {
  set_time_limit(120s)
  on_machine(() => {
    write_north_and_south()
    var sitting = Sitting("north/main.json")
    for act in [Act.save(says_yes: false)] + acts[..] {
      may_change = if act is :save(_) | :meddle_and_save(_, _) {
        some(copy sitting.app().plan().name)
      } else {
        none
      }

      others = plan_names.filter(name => name != may_change)
      before = others.map(name => read_file(file_of(name)))
      match act {
        :change(edit_made) => {
          type_keys(sitting.program, edit_made.keys)
          sitting.edits.add(edit_made.keys)
        }
        :save(says_yes) => sitting.save(says_yes)
        :meddle_and_save(meddling, says_yes) => {
          sitting.meddle(meddling)
          sitting.save(says_yes)
        }
        :reopen(is_north) => {
          quit(sitting.program, sitting.names_due())
          sitting = Sitting(if is_north { "north/main.json" } else { "south/main.json" })
        }
      }

      expect others.map(name => read_file(file_of(name))) == before
      expect named(sitting.program) == sitting.names_due()
    }
  })
}

test "two copies that save different lights at once don't both say Saved" with scenarios {
  on_machine(() => {
    write_north_and_south()
    (north, south) = (open("north/main.json"), open("south/main.json"))
    operation = each(1..=40)
    (_, meanwhile) = sim.pause_at_file_operation(
      operation,
      1s,
      () => {
        north.type_text("s")
        wait(3s)
      },
      _ => south.type_text("s"),
    )

    if operation == 40 { expect meanwhile is none }  // So no operation was left out.
    if meanwhile is none { south.type_text("s") }
    wait(3s)

    (winner, loser) = if screen(north).contains("Saved") { (92, south) } else { (102, north) }
    expect seconds_in("plans/main-Even.csv") == winner and screen(loser).contains(question)
  })
}

test "a file that can't be read is asked about, but a refusal comes first" with scenarios {
  with_even_saved(first => {
    quit(first)
    main_host().edit_disk(disk => disk.denied.push("plans/j-Even.csv"))

    program = open()
    expect named(program) == "Even"
    press(program, "s", question)
    press(program, "\r", "The plan wasn't saved")
    expect named(program) == "Even"
    press(program, "n{clear_line}stage\rs", "rename the movement stage")
    press(program, "ddddddds", "no lights to save")
    expect not screen(program).contains(question)
  })
}

test "a plan that can't have a file isn't out of date, and fails with no question" with scenarios {
  (name, arguments) = each(("E".repeat(300), "j.json"), (Text("Even"), "j.json --out j.json"))
  on_machine(() => {
    write_file("j.json", crossroads_with("Even", name))
    program = open(arguments)
    press(program, "s", "The plan wasn't saved")
    quit(program)
  })
}

test "on a disk that ignores case, a save counts for each spelling of the name" with scenarios {
  with_even_saved(program => {
    main_host().edit_disk(disk => { disk.ignores_case = true })
    press(program, "5n{clear_line}EVEN\r3+s", question)
    press(program, "\r", "Saved 93 s")
    press(program, "uu", "Plan Even, 92 s")
    expect named(program) == "Even"
  })
}

test "a save that fails leaves the plan out of date, and can be tried again" with scenarios {
  with_even_saved(program => {
    press(program, "3+", "Plan Even, 93 s")
    wait(1s)
    set_disk_fault(:full)
    press(program, "s", "The plan wasn't saved")
    expect named(program) == "Even"
    set_disk_fault(:ok)
    press(program, "s", "Saved 93 s")
    quit(program)
  })
}

test "the plans that are out of date are printed however the program ends" with scenarios {
  with_even_saved(program => {
    (end, can_save) = (each(End.all), each(true, false))
    if not can_save { write_file("j.json", "mine") }
    press(program, "3+", "Plan Even, 93 s")
    expect end.apply(program) == if can_save { end.code } else { end.code_if_unsaved }
    expect last_words(program).lines().last() == "{warning}Even"
  })
}

// The seconds in which a column of Even's file contains this.
fn seconds_with(column: Int, cell: Str) -> List<Int> {
  rows = (read_file("plans/j-Even.csv") else "").lines()
    .map(row => row.split(',').map(each => Text(each)))
  rows.filter(row => row[column] == cell).filter_map(row => row[0].to_int())
}

fn seconds_from(first: Int, last: Int) -> List<Int> {
  List.filled_by(last - first + 1, at => first + at)
}

test "a green that runs on reaches the simulator, and is still marked the next time"
    with scenarios {
  with_even_saved(first => {
    press(first, "3{down.repeat(5)}{right.repeat(2)}o", "green+0")
    expect named(first) == "" and screen(first).contains("108%")
    press(first, "{up.repeat(2)}o", "green+9")
    press(first, "", "The queue at East ahead doesn't grow.")
    expect named(first) == "Even" and screen(first).contains("green+9    75%")

    press(first, "s", "Saved 92 s")
    (stage, east, west) = (1, 5, 6)
    expect seconds_with(east, "green") == seconds_from(57, 85)
    expect seconds_with(east, "amber") == seconds_from(86, 88)
    expect seconds_with(west, "green") == seconds_from(57, 76)
    expect seconds_with(west, "amber") == seconds_from(77, 79)
    expect seconds_with(stage, "3>1") == seconds_from(77, 91)
    press(first, "2{end_key}", "waits 6 s.")
    quit(first)

    second = open()
    press(second, "3", "green+9")
    expect screen(second).contains("green+0") and named(second) == ""
    press(second, "]", "Plan Short")
    expect not screen(second).contains("green+")
  })
}

test "a hold puts nothing out of date, and is still there the next time" with scenarios {
  with_even_saved(first => {
    saved = read_file("plans/j-Even.csv")
    press(first, "3{right}h", "[20]")
    expect named(first) == ""
    quit(first)

    second = open()
    press(second, "3", "20    [20]    20")
    press(second, "]", "Plan Short")
    expect screen(second).contains("18      6     15")

    press(second, "[s", "Saved 92 s")
    expect not screen(second).contains(question) and read_file("plans/j-Even.csv") == saved
    quit(second)
  })
}

// The seconds of the first stage in a junction's JSON.
fn first_stage_in(text: Str) -> Int { stages_of(json.decode<Junction>(text))[0].seconds }

const lost_file =
  "signals: can't save the junction, so it's printed above: another program has changed the file"

// The JSON that's printed before the message of a failed save.
fn printed_junction(program: HostProcess) -> Text {
  words = last_words(program)
  expect words.ends_with(lost_file)
  words.trim_suffix(lost_file)
}

// Runs the scene with the crossroads open, once these keys have given its first stage these seconds
// and that's been saved.
fn with_edit_saved(keys: Str, seconds: Int, scene: fn(HostProcess)) {
  with_crossroads(program => {
    program.type_text(keys)
    expect becomes_true(1s, () => first_stage_in(read_file("j.json") else "") == seconds)
    wait(1s)
    scene(program)
  })
}

test "work that another program has replaced is printed at the end" with scenarios {
  with_edit_saved("3\r25\r", 25, program => {
    write_file("j.json", crossroads_json)
    if each(true, false) {
      press(program, "+", "Not saved")
      program.type_text("u")
    }

    expect End.quit.apply(program) == 1
    expect first_stage_in(printed_junction(program)) == 25
    expect read_file("j.json") == crossroads_json.utf8_lossy()
  })
}

test "work that another program has deleted is written again at the end" with scenarios {
  with_edit_saved("3\r25\r", 25, program => {
    remove_file("j.json")
    quit(program)
    expect read_file("j.json").map(text => first_stage_in(text)) == 25
  })
}

test "with nothing edited, the end neither writes nor prints the junction" with scenarios {
  with_crossroads(program => {
    press(program, "2{down}3p{escape}45", "Load under")
    left: Text? = each(some("mine"), none)
    if left is some(text) { write_file("j.json", text) } else { remove_file("j.json") }
    quit(program)
    expect read_file("j.json") == left
  })
}

test "a key that changes nothing isn't an edit, so a deleted file stays deleted" with scenarios {
  on_machine(() => {
    write_file("j.json", junction_file.to_json(unused_road()))
    program = open()
    press(program, "3OEu", "There's nothing to undo.")
    press(program, "5", "No queue grows")
    remove_file("j.json")
    quit(program)
    expect read_file("j.json") is none
  })
}

test "a folder in place of the file is left empty, and the work is printed" with scenarios {
  with_edit_saved("3+", 21, program => {
    remove_file("j.json")
    main_host().edit_disk(disk => { disk.folders["j.json"] = true })

    expect End.quit.apply(program) == 1
    (printed, _) = last_words(program).cut_text("signals: can't save the junction")
    expect first_stage_in(printed) == 21
    expect main_host().edit_disk(disk => disk.folders.has("j.json") and disk.files.size == 0)
  })
}

// What the designer or another program does while the junction is open.
type Event = lengthen | undo | redo | pause | put_back_example | add_line_break | delete

test "whatever happens to the file, edits end up saved or printed, and no change is overwritten" (
  events: [Event; 6],
  end: End,
) with scenarios {
  set_time_limit(120s)
  with_crossroads(program => {
    // `own` is what the program last read or wrote, and `left` is what another program left there.
    var typed = "3", own = read_file("j.json"), left = read_file("j.json")
    type_keys(program, "3")
    for event in events {
      key = match event {
        :lengthen => "+"
        :undo => "u"
        :redo => "r"
        else => ""
      }

      typed.add(key)
      type_keys(program, key)
      if event is :pause { wait(1s) }
      if event is not :put_back_example | :add_line_break | :delete { continue }

      // A save that's under way may miss a change, so this one comes between saves.
      wait(1s)
      existing = read_file("j.json")
      if existing != left {
        expect left is none or left == own
        own = existing
      }

      left = match event {
        :put_back_example => some(crossroads_json.utf8_lossy())
        :add_line_break => some((existing else "") + "\n")
        else => none
      }

      if left is some(text) {
        write_file("j.json", text)
      } else if existing is not none {
        remove_file("j.json")
      }
    }

    code = end.apply(program)
    junction = after_keys(crossroads(), typed).app.junction
    if not typed.contains("+") {
      expect code == end.code and last_words(program) == "" and read_file("j.json") == left
    } else if left is none or left == own {
      expect code == end.code and last_words(program) == ""
      expect read_file("j.json").map(text => json.decode<Junction>(text)) == junction
    } else {
      expect code == end.code_if_unsaved
      expect json.decode<Junction>(printed_junction(program)) == junction
      expect read_file("j.json") == left
    }
  })
}
