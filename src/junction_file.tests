// How the real main reads the junction's file, and keeps it saved while the designer works.
import server/scenarios {
  becomes_true, power_loss, read_file, remove_file, run_command, set_disk_fault, wait, write_file,
}
import ./machine { on_machine, open, press, saved_names, screen, with_crossroads }
import /test/samples { crossroads, crossroads_json }

test "a file that isn't a sound junction is refused and left alone" with scenarios {
  (sound, damaged, reason) = each(
    (`"plans"`, "shopping list", "can't read a junction"),
    ("[1, 3]}", "[1, 4]}", "two movements that cross have green"),
    ("[1, 3]}", "[1, 9]}", "an id that no movement has"),
    ("[1, 3]}", `[1, 3], "runs_on": [2]}`, "a mark without its green"),
    ("[1, 3]}", `[1, 3], "starts_early": [1, 9]}`, "a mark without its green"),
    ("[5, 7]", "[5, 5]", "two different movements"),
    (`"id": 7`, `"id": 6`, "the same id"),
    (`"metres": 9`, `"metres": 0`, "metres"),
    (`"Short"`, `"../Short"`, "can't have a /"),
    (`"Short"`, `"even"`, "even is used twice"),
    ("West ahead", "East ahead", "is used twice"),
    (`"lanes"`, `"lines"`, "movements[0]"),
  )
  on_machine(() => {
    contents = crossroads_json.utf8_lossy().replace(sound, damaged)
    write_file("j.json", contents)
    outcome = run_command("j.json")
    expect outcome.exit_code == 1 and outcome.stderr.contains(reason)
    expect read_file("j.json") == contents
  })
}

test "a change survives a power cut a second later" with scenarios {
  on_machine(() => {
    press(open(), "vQuay\r", "Metres")
    wait(1s)
    power_loss()
    expect saved_names() == ["Quay"]
  })
}

test "a power cut during a save leaves the old junction or the new one" with scenarios {
  with_crossroads(program => {
    simulate(() => {
      program.type_text("1vQuay\r")
      wait(1s)
    })

    power_loss()
    before = crossroads().movements.map(movement => movement.name)
    expect saved_names() == before or saved_names() == before + ["Quay"]
  })
}

test "a full disk is reported, and the save is tried again" with scenarios {
  on_machine(() => {
    program = open()
    set_disk_fault(:full)
    press(program, "vQuay\r", "Not saved")
    set_disk_fault(:ok)
    expect becomes_true(1s, () => not screen(program).contains("Not saved"))
    expect saved_names() == ["Quay"]
  })
}

test "a file that was changed elsewhere is left alone until it's moved away" with scenarios {
  on_machine(() => {
    program = open()
    write_file("j.json", "mine")
    press(program, "vQuay\r", "Not saved: another program has changed the file")
    expect read_file("j.json") == "mine"

    remove_file("j.json")
    expect becomes_true(1s, () => saved_names() == ["Quay"])
  })
}

test "two copies don't overwrite each other" with scenarios {
  on_machine(() => {
    (first, second) = (open(), open())
    first.type_text("vQuay\rq")
    second.type_text("vMill\rq")
    codes = (first.wait_for_exit(5s), second.wait_for_exit(5s))

    (kept, loser, printed) = if codes.0 == 0 {
      ("Quay", second, "Mill")
    } else {
      ("Mill", first, "Quay")
    }

    expect saved_names() == [kept] and loser.exit_code() == 1
    expect loser.terminal_output().contains(`"name": "` + printed)
  })
}
