// Which plans the real main names as out of date.
import server/scenarios { main_host, read_file, set_disk_fault, wait, write_file }
import ./junction_file
import ./machine {
  named, on_machine, open, press, question, quit, screen, seconds_in, type_keys, with_even_saved,
}
import /test/keys { clear_line, down, right, up }
import /test/samples { junction_of }

test "plans that an edit leaves out of date are named until they're saved" with scenarios {
  with_even_saved(first => {
    press(first, "]s[", "Plan Even")
    type_keys(first, "{down.repeat(5)}\r20\r")
    for key in ["1", "2", "3", "4", "5"] {
      type_keys(first, key)
      expect named(first) == "Even, Short"
    }

    type_keys(first, "u")
    expect named(first) == ""
    type_keys(first, "r")
    expect named(first) == "Even, Short"
    press(first, "s", "Saved 95 s")
    expect named(first) == "Short" and seconds_in("plans/j-Even.csv") == 95
    quit(first, "Short")

    second = open()
    expect named(second) == "Short"
    press(second, "]s", question)
    press(second, "\r", "Saved 74 s")
    expect seconds_in("plans/j-Short.csv") == 74
    quit(second)
  })
}

test "only an edit that changes what's in a file puts its plan out of date" with scenarios {
  with_even_saved(program => {
    press(program, "{down.repeat(5)}\r16.5\r", "16.5")
    press(program, "{up.repeat(2)}{right.repeat(3)}\r500\r", "500")
    press(program, "]3+", "Plan Short, 72 s")
    expect named(program) == ""
    press(program, "1n{clear_line}East through\r", "East through")
    expect named(program) == "Even"
  })
}

test "a new conflict puts a plan out of date if it needs more all-red" with scenarios {
  on_machine(() => {
    write_file(
      "j.json",
      junction_file.to_json(junction_of([:vehicle, :vehicle], [], [(9, [1]), (9, [2])])),
    )
    program = open()
    press(program, "s", "Saved 24 s")
    press(program, "2{right} ", "Plan Main, 28 s")
    expect named(program) == "Main"
  })
}

test "a hold puts nothing out of date, and is still there the next time" with scenarios {
  with_even_saved(first => {
    saved = read_file("plans/j-Even.csv")
    press(first, "3{right}h", "[20]")
    expect named(first) == ""
    quit(first)

    second = open()
    press(second, "3", "20    [20]    20")
    press(second, "]", "Plan Short")
    expect screen(second).contains("18      6     15")

    press(second, "[s", "Saved 92 s")
    expect not screen(second).contains(question) and read_file("plans/j-Even.csv") == saved
    quit(second)
  })
}

test "a renamed plan's old file stays, and isn't reported" with scenarios {
  with_even_saved(program => {
    saved = read_file("plans/j-Even.csv")
    type_keys(program, "3+")
    expect named(program) == "Even"
    press(program, "5n{clear_line}Day\r", "Plan Day")
    expect named(program) == "" and read_file("plans/j-Even.csv") == saved
    press(program, "u", "Plan Even")
    expect named(program) == "Even"
  })
}

test "on a disk that ignores case, a save counts for each spelling of the name" with scenarios {
  with_even_saved(program => {
    main_host().edit_disk(disk => { disk.ignores_case = true })
    press(program, "5n{clear_line}EVEN\r3+s", question)
    press(program, "\r", "Saved 93 s")
    press(program, "uu", "Plan Even, 92 s")
    expect named(program) == "Even"
  })
}

test "a save that fails leaves the plan out of date, and can be tried again" with scenarios {
  with_even_saved(program => {
    press(program, "3+", "Plan Even, 93 s")
    wait(1s)
    set_disk_fault(:full)
    press(program, "s", "The plan wasn't saved")
    expect named(program) == "Even"
    set_disk_fault(:ok)
    press(program, "s", "Saved 93 s")
    quit(program)
  })
}
