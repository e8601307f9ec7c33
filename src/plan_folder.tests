// What `s` writes, when it asks first and when it refuses, with the real main.
import sim
import server/scenarios { main_host, read_file, remove_file, set_disk_fault, wait, write_file }
import ./machine {
  End, crossroads_with, named, on_machine, open, press, question, quit, screen, seconds_in,
  type_keys, with_crossroads, with_even_saved, write_north_and_south,
}
import /test/keys { clear_line, down, end_key, escape, right, up }
import /test/samples { crossroads, crossroads_json, schedule_of }

fn save_and_quit(arguments: Str) {
  program = open(arguments)
  press(program, "s", "Saved")
  quit(program)
}

// The seconds in which a column of Even's file contains this.
fn seconds_with(column: Int, cell: Str) -> List<Int> {
  rows = (read_file("plans/j-Even.csv") else "").lines()
    .map(row => row.split(',').map(each => Text(each)))
  rows.filter(row => row[column] == cell).filter_map(row => row[0].to_int())
}

fn seconds_from(first: Int, last: Int) -> List<Int> {
  List.filled_by(last - first + 1, at => first + at)
}

test "s saves the plan as it is now, for the simulator" with scenarios {
  (arguments, saved) =
    each(("j.json", "plans/j-Even.csv"), ("./j.json --out a/b", "a/b/j-Even.csv"))
  on_machine(() => {
    write_file("j.json", crossroads_json)
    press(open(arguments), "3+s", "Saved 93 s in {saved}.")

    var junction = crossroads()
    junction.set_seconds(0, 0, 21)
    expect read_file(saved) == to_csv(schedule_of(junction))
  })
}

test "a green that runs on reaches the simulator, and is still marked the next time"
    with scenarios {
  with_even_saved(first => {
    press(first, "3{down.repeat(5)}{right.repeat(2)}o", "green+0")
    expect named(first) == "" and screen(first).contains("108%")
    press(first, "{up.repeat(2)}o", "green+9")
    press(first, "", "The queue at East ahead doesn't grow.")
    expect named(first) == "Even" and screen(first).contains("green+9    75%")

    press(first, "s", "Saved 92 s")
    (stage, east, west) = (1, 5, 6)
    expect seconds_with(east, "green") == seconds_from(57, 85)
    expect seconds_with(east, "amber") == seconds_from(86, 88)
    expect seconds_with(west, "green") == seconds_from(57, 76)
    expect seconds_with(west, "amber") == seconds_from(77, 79)
    expect seconds_with(stage, "3>1") == seconds_from(77, 91)
    press(first, "2{end_key}", "waits 6 s.")
    quit(first)

    second = open()
    press(second, "3", "green+9")
    expect screen(second).contains("green+0") and named(second) == ""
    press(second, "]", "Plan Short")
    expect not screen(second).contains("green+")
  })
}

test "a plan that can't be saved is reported" with scenarios {
  with_crossroads(program => {
    set_disk_fault(:full)
    press(program, "s", "The plan wasn't saved")
    expect read_file("plans/j-Even.csv") is none
  })
}

test "an s that's typed in a dialog saves nothing, and nor does an empty junction" with scenarios {
  on_machine(() => {
    program = open()
    press(program, "s", "no lights to save")
    press(program, "vQuay\rvStairs\r", "Stairs")
    expect read_file("plans/j-Main.csv") is none
    press(program, "s", "Quay never has green.")
  })
}

test "a movement that's named like the column of seconds has to be renamed first" with scenarios {
  on_machine(() => {
    program = open()
    press(program, "vsecond\rs", "The plan wasn't saved: rename the movement second")
    expect read_file("plans/j-Main.csv") is none
    press(program, "n street\rs", "Saved 20 s")
  })
}

test "the plan of a junction with the same name is only replaced after Enter" with scenarios {
  on_machine(() => {
    write_north_and_south()
    save_and_quit("north/main.json")

    south = open("south/main.json")
    expect named(south) == "Even"
    type_keys(south, "ss")
    expect seconds_in("plans/main-Even.csv") == 92
    expect screen(south).contains(question) and screen(south).contains("plans/main-Even.csv")

    press(south, escape, "The plan wasn't saved")
    expect seconds_in("plans/main-Even.csv") == 92
    press(south, "s\r", "Saved 102 s")
    expect seconds_in("plans/main-Even.csv") == 102 and named(south) == ""
  })
}

test "names that join up alike are asked about, and Ctrl-C isn't a yes" with scenarios {
  on_machine(() => {
    write_file("a-b.json", crossroads_with("Even", "c"))
    write_file("a.json", crossroads_with("Short", "b-c"))
    save_and_quit("a-b.json")

    second = open("a.json")
    press(second, "]s", question)
    expect screen(second).contains("a-b-c.csv")
    expect End.ctrl_c.apply(second) == 130
    expect seconds_in("plans/a-b-c.csv") == 92
  })
}

test "a file that was up to date at the start is replaced with no question" with scenarios {
  with_even_saved(first => {
    quit(first)
    second = open()
    expect named(second) == ""
    type_keys(second, "3+")
    expect named(second) == "Even"
    press(second, "s", "Saved 93 s")
    press(second, "+s", "Saved 94 s")
    expect seconds_in("plans/j-Even.csv") == 94
  })
}

test "s notices what another program has done to the file" with scenarios {
  with_even_saved(program => {
    changed = (read_file("plans/j-Even.csv") else "").replace("\n7,1,green", "\n7,1,amber")
    write_file("plans/j-Even.csv", changed)
    press(program, "s", question)
    press(program, escape, "The plan wasn't saved")
    expect read_file("plans/j-Even.csv") == changed and named(program) == "Even"

    remove_file("plans/j-Even.csv")
    press(program, "s", "Saved 92 s")
    expect named(program) == ""
  })
}

test "a file that can't be read is asked about, but a refusal comes first" with scenarios {
  with_even_saved(first => {
    quit(first)
    main_host().edit_disk(disk => disk.denied.push("plans/j-Even.csv"))

    program = open()
    expect named(program) == "Even"
    press(program, "s", question)
    press(program, "\r", "The plan wasn't saved")
    expect named(program) == "Even"
    press(program, "n{clear_line}stage\rs", "rename the movement stage")
    press(program, "ddddddds", "no lights to save")
    expect not screen(program).contains(question)
  })
}

test "a plan that can't have a file isn't out of date, and fails with no question" with scenarios {
  (name, arguments) = each(("E".repeat(300), "j.json"), (Text("Even"), "j.json --out j.json"))
  on_machine(() => {
    write_file("j.json", crossroads_with("Even", name))
    program = open(arguments)
    press(program, "s", "The plan wasn't saved")
    quit(program)
  })
}

test "two copies that save different lights at once don't both say Saved" with scenarios {
  on_machine(() => {
    write_north_and_south()
    (north, south) = (open("north/main.json"), open("south/main.json"))
    operation = each(1..=40)
    (_, meanwhile) = sim.pause_at_file_operation(
      operation,
      1s,
      () => {
        north.type_text("s")
        wait(3s)
      },
      _ => south.type_text("s"),
    )

    if operation == 40 { expect meanwhile is none }  // So no operation was left out.
    if meanwhile is none { south.type_text("s") }
    wait(3s)

    (winner, loser) = if screen(north).contains("Saved") { (92, south) } else { (102, north) }
    expect seconds_in("plans/main-Even.csv") == winner and screen(loser).contains(question)
  })
}
