// How the real main starts and ends, and what becomes of the designer's work then.
import json
import server/scenarios {
  HostProcess, becomes_true, main_host, read_file, remove_file, run_command, wait, write_file,
}
import ./driver { after_keys }
import ./junction { Junction }
import ./machine {
  End, last_words, on_machine, open, press, quit, saved_names, type_keys, warning, with_crossroads,
  with_even_saved,
}
import /test/keys { down, escape }
import /test/samples { crossroads, crossroads_json, stages_of, unused_road }

// The seconds of the first stage in a junction's JSON.
fn first_stage_in(text: Str) -> Int { stages_of(json.decode<Junction>(text))[0].seconds }

const lost_file =
  "signals: can't save the junction, so it's printed above: another program has changed the file"

// The JSON that's printed before the message of a failed save.
fn printed_junction(program: HostProcess) -> Text {
  words = last_words(program)
  expect words.ends_with(lost_file)
  words.trim_suffix(lost_file)
}

// Runs the scene with the crossroads open, once these keys have given its first stage these seconds
// and that's been saved.
fn with_edit_saved(keys: Str, seconds: Int, scene: fn(HostProcess)) {
  with_crossroads(program => {
    program.type_text(keys)
    expect becomes_true(1s, () => first_stage_in(read_file("j.json") else "") == seconds)
    wait(1s)
    scene(program)
  })
}

test "it says so if there's no terminal" with scenarios {
  on_machine(() => {
    outcome = run_command("j.json")
    expect outcome.exit_code == 1 and outcome.stderr.contains("can't use the terminal")
  })
}

test "the work is saved however the program ends, and is there the next time" with scenarios {
  on_machine(() => {
    (program, end) = (open(), each(End.all))
    press(program, "vQuay\r", "Metres")
    expect end.apply(program) == end.code
    expect saved_names() == ["Quay"]
    press(open(), "1", "Quay")
  })
}

test "the plans that are out of date are printed however the program ends" with scenarios {
  with_even_saved(program => {
    (end, can_save) = (each(End.all), each(true, false))
    if not can_save { write_file("j.json", "mine") }
    press(program, "3+", "Plan Even, 93 s")
    expect end.apply(program) == if can_save { end.code } else { end.code_if_unsaved }
    expect last_words(program).lines().last() == "{warning}Even"
  })
}

test "work that another program has replaced is printed at the end" with scenarios {
  with_edit_saved("3\r25\r", 25, program => {
    write_file("j.json", crossroads_json)
    if each(true, false) {
      press(program, "+", "Not saved")
      program.type_text("u")
    }

    expect End.quit.apply(program) == 1
    expect first_stage_in(printed_junction(program)) == 25
    expect read_file("j.json") == crossroads_json.utf8_lossy()
  })
}

test "work that another program has deleted is written again at the end" with scenarios {
  with_edit_saved("3\r25\r", 25, program => {
    remove_file("j.json")
    quit(program)
    expect read_file("j.json").map(text => first_stage_in(text)) == 25
  })
}

test "a folder in place of the file is left empty, and the work is printed" with scenarios {
  with_edit_saved("3+", 21, program => {
    remove_file("j.json")
    main_host().edit_disk(disk => { disk.folders["j.json"] = true })

    expect End.quit.apply(program) == 1
    (printed, _) = last_words(program).cut_text("signals: can't save the junction")
    expect first_stage_in(printed) == 21
    expect main_host().edit_disk(disk => disk.folders.has("j.json") and disk.files.size == 0)
  })
}

test "with nothing edited, the end neither writes nor prints the junction" with scenarios {
  with_crossroads(program => {
    press(program, "2{down}3p{escape}45", "Load under")
    left: Text? = each(some("mine"), none)
    if left is some(text) { write_file("j.json", text) } else { remove_file("j.json") }
    quit(program)
    expect read_file("j.json") == left
  })
}

test "a key that changes nothing isn't an edit, so a deleted file stays deleted" with scenarios {
  on_machine(() => {
    write_file("j.json", junction_file.to_json(unused_road()))
    program = open()
    press(program, "3OEu", "There's nothing to undo.")
    press(program, "5", "No queue grows")
    remove_file("j.json")
    quit(program)
    expect read_file("j.json") is none
  })
}

// What the designer or another program does while the junction is open.
type Event = lengthen | undo | redo | pause | put_back_example | add_line_break | delete

test "whatever happens to the file, edits end up saved or printed, and no change is overwritten" (
  events: [Event; 6],
  end: End,
) with scenarios {
  set_time_limit(120s)
  with_crossroads(program => {
    // `own` is what the program last read or wrote, and `left` is what another program left there.
    var typed = "3", own = read_file("j.json"), left = read_file("j.json")
    type_keys(program, "3")
    for event in events {
      key = match event {
        :lengthen => "+"
        :undo => "u"
        :redo => "r"
        else => ""
      }

      typed.add(key)
      type_keys(program, key)
      if event is :pause { wait(1s) }
      if event is not :put_back_example | :add_line_break | :delete { continue }

      // A save that's under way may miss a change, so this one comes between saves.
      wait(1s)
      existing = read_file("j.json")
      if existing != left {
        expect left is none or left == own
        own = existing
      }

      left = match event {
        :put_back_example => some(crossroads_json.utf8_lossy())
        :add_line_break => some((existing else "") + "\n")
        else => none
      }

      if left is some(text) {
        write_file("j.json", text)
      } else if existing is not none {
        remove_file("j.json")
      }
    }

    code = end.apply(program)
    junction = after_keys(crossroads(), typed).app.junction
    if not typed.contains("+") {
      expect code == end.code and last_words(program) == "" and read_file("j.json") == left
    } else if left is none or left == own {
      expect code == end.code and last_words(program) == ""
      expect read_file("j.json").map(text => json.decode<Junction>(text)) == junction
    } else {
      expect code == end.code_if_unsaved
      expect json.decode<Junction>(printed_junction(program)) == junction
      expect read_file("j.json") == left
    }
  })
}
