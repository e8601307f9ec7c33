import ../driver { Outcome, after_keys }
import ../junction { Junction, Mark }
import ../movement { KmPerHour, Metres, Movement, Name }
import ../schedule { Light, Schedule }
import /test/keys { down, home_key, left, page_up, right, up }
import /test/samples { crossroads, equal_roads, junction_of, marked }

fn seconds_after(keys: Str) -> List<Int> {
  after_keys(crossroads(), "3{keys}").app.plan().stages.map(stage => stage.seconds)
}

test "the table shows the clearance, the cycle and whose queue grows" {
  outcome = after_keys(crossroads(), "3{down}")
  expect outcome.shows("Green 20 20 20 = 60 s then amber 3 3 3 = 9 s then all-red 6 5 12 = 23 s")
  expect outcome.shows("Whole cycle 29 28 35 = 92 s")
  expect outcome.shows("grows 368/h") and outcome.shows("South ahead grows by 368 an hour.")
  expect after_keys(crossroads(), "3").shows("The queue at North ahead doesn't grow.")
}

test "a plan is built from nothing" {
  outcome = after_keys(Junction(), "vRoad\rcZebra\r2 3a {up}{home_key} ")
  expect outcome.app.plan().stages.map(stage => stage.green) == [[1], [2]]
  expect outcome.shows("Whole cycle 25 29 = 54 s")
}

test "green is refused beside a movement that crosses" {
  outcome = after_keys(crossroads(), "3{down.repeat(3)} ")
  expect outcome.shows("It crosses North ahead, which has green in this stage.")
  expect outcome.app.junction == crossroads()
}

test "a stage's seconds are typed or stepped, within their range" {
  expect seconds_after("++{right}-") == [22, 19, 20]
  expect seconds_after("\r1\r-{right}\r3600\r+") == [1, 3600, 20]
  expect seconds_after("\r{each("0", "3601", "2.5")}\r") == [20, 20, 20]
}

test "= lengthens a stage as + does, up to the same limit" {
  expect seconds_after("=") == [21, 20, 20]
  refused = after_keys(crossroads(), "3=\r3600\r=")
  expect refused.shows("A stage lasts from 1 to 3600 seconds.")
  expect refused.shows("Green 3600 20 20 =")
}

test "a load above 90% is busy, until the queue grows" {
  (arrivals, load, warning) = each(
    (1620, "90%", ""),
    (1621, "91%", "busy"),
    (1800, "100%", "busy"),
    (1801, "101%", "grows 1/h"),
  )
  row = after_keys(equal_roads(arrivals, [20]), "3").screen.lines()[3]
  (figures, some(rest)) = row.cut_text(" s") else panic("the row has a wait")
  expect figures.contains(" {load} ") and rest.trim() == warning
}

test "stages are moved and deleted, apart from the last" {
  expect seconds_after("+>>>") == [20, 20, 21]
  expect seconds_after("+><<") == [21, 20, 20]
  expect seconds_after("+{right}{right}ddd") == [21]
}

test "it warns of a crossing that's too short, and of a movement with no green" {
  outcome = after_keys(crossroads(), "3{down.repeat(5)}{right}{right}\r14\r")
  expect outcome.shows("too short") and outcome.shows("a green of 14 s, but takes 15 s to walk")
  expect after_keys(crossroads(), "3{down} ").shows("South ahead never has green.")
}

// The keys that select a cell of the crossroads' table, from any other. Both count from 1.
fn cell(movement: Int, stage: Int) -> Text {
  "3{page_up}{home_key}{down.repeat(movement - 1)}{right.repeat(stage - 1)}"
}

// The seconds in which a movement has this light in the simulator's file, as in "0-19 83-91".
fn Outcome.seconds_of(self, name: Str, light: Light) -> Text {
  signals = Schedule(@app.junction, @app.plan().stages).signals
  signal = signals.first_where(each => each.movement.name == name) else panic("it has that name")
  var ranges = List<Text>(), second = 0
  for same in signal.lights.chunks_by(each => each) {
    if same[0] == light { ranges.push("{second}-{second + same.size - 1}") }
    second += same.size
  }

  ranges.join(" ")
}

test "an early start counts toward the walking time, until running on takes it" {
  early = "{cell(7, 1)}e"
  marked_early = after_keys(crossroads(), early)
  expect marked_early.shows("East crossing 9+green · ·")
  expect marked_early.seconds_of("East crossing", :green) == "0-19 83-91"

  shorter = after_keys(crossroads(), "{early}\r5\r")
  expect shorter.shows("= 77 s") and not shorter.shows("too short")
  expect shorter.seconds_of("East crossing", :green) == "0-4 68-76"

  running = "{early}\r5\r{cell(5, 3)}o"
  taken = after_keys(crossroads(), "{running}{cell(7, 1)}")
  expect taken.shows("West ahead · · green+9") and taken.shows("East crossing 0+green")
  expect taken.shows("too short") and taken.shows("a green of 5 s, but takes 9 s to walk")

  undone = after_keys(crossroads(), "{running}u")
  expect undone.shows("East crossing 9+green") and not undone.shows("too short")
}

test "O and E mark every green, and each is one step to undo" {
  all_run_on = after_keys(crossroads(), "3O")
  for row in [
    "North ahead green+0 green+3 ·",
    "South ahead green+4 · · 123%",
    "grows 211/h North turn · green+0 ·",
    "East ahead · · green+9",
    "West ahead · · green+9",
    "North crossing · · green+0",
    "East crossing green+0 · ·",
    "Green 20 20 20 = 60 s then amber 3 3 3 = 9 s then all-red 6 5 12 = 23 s Whole cycle 29 28 35 = 92 s",
  ] {
    expect all_run_on.shows(row)
  }

  both = after_keys(crossroads(), "3OE")
  expect both.shows("East ahead · · 0+green+9") and both.screen.count(" 0+green+") == 8

  only_early = after_keys(crossroads(), "3OEO")
  expect only_early.shows("East crossing 9+green") and not only_early.shows("green+")
  expect after_keys(crossroads(), "3OEOuuu").app.junction == crossroads()
  expect after_keys(crossroads(), "3OEOuuurrr").app.junction == only_early.app.junction
}

test "a green runs on only so far that it clears before a later stage of the next cycle" {
  var junction = junction_of(
    [:vehicle, :vehicle, :vehicle, :pedestrian],
    [(1, 3), (2, 4)],
    [(5, [2]), (20, [3]), (20, [1, 4])],
  )
  measurements: List<(Name, Metres, KmPerHour)> = [
    ("A", 100, 36),
    ("B", 20, 36),
    ("C", 20, 36),
    ("X", 12, 3.6),
  ]
  for at, (name, metres, km_per_hour) in measurements {
    junction.replace_movement(at, Movement { ..junction.movements[at], name, metres, km_per_hour })
  }

  early = after_keys(junction, "{cell(3, 2)}e")
  expect early.shows("= 65 s") and early.shows("C · 3+green ·")

  running = after_keys(early.app.junction, "{cell(1, 3)}o")
  expect running.shows("A · · green+7") and running.shows("C · 0+green ·")
  expect running.seconds_of("A", :green) == "33-59" and running.seconds_of("A", :amber) == "60-62"

  longer = after_keys(running.app.junction, "3\r9\r")
  expect longer.shows("= 69 s") and longer.shows("A · · green+9") and longer.shows("C · 2+green ·")
  expect longer.seconds_of("A", :amber) == "66-68" and longer.seconds_of("C", :green) == "10-31"
}

test "a mark's seconds follow every edit, and it moves with its stage" {
  running = "{cell(4, 3)}o"
  expect after_keys(crossroads(), running).shows("East ahead · · green+9")

  wider = "{running}1{down.repeat(2)}\r20\r3"
  expect after_keys(crossroads(), wider).shows("East ahead · · green+12")
  expect after_keys(crossroads(), wider).shows("= 95 s")

  further = "{wider}u{up.repeat(2)}\r60\r3"
  expect after_keys(crossroads(), further).shows("East ahead · · green+6")
  expect after_keys(crossroads(), further).shows("= 92 s")

  moved = after_keys(crossroads(), "{further}u3<")
  expect moved.shows("East ahead · green+9 ·")
  expect moved.seconds_of("East ahead", :green) == "29-57"
  expect moved.seconds_of("East ahead", :amber) == "58-60"
}

test "a cell without green can't be marked" {
  refused = after_keys(crossroads(), "{cell(4, 1)}{each("o", "e")}")
  expect refused.shows("Only a green can be marked") and refused.app.junction == crossroads()
}

test "a mark that gives nothing is kept, but goes with its green" {
  expect after_keys(crossroads(), "3o").shows("North ahead green+0 green ·")

  ending = after_keys(crossroads(), "3o{right} ")
  expect ending.shows("North ahead green+6 · ·")
  expect ending.seconds_of("North ahead", :amber) == "26-28"
  expect after_keys(crossroads(), "3o{right} {left}  ").shows("North ahead green · ·")
}

test "the longest marks are shown in full, and cut off none of the figures beside them" {
  var junction =
    junction_of([:pedestrian, :pedestrian, :pedestrian], [(1, 2)], [(1, [1, 3]), (1, [2])])
  for at in 0..2 {
    junction.replace_movement(at, Movement {
      ..junction.movements[at],
      name: "The long way over the river, part {at + 1}",
      metres: 1000,
      km_per_hour: 1,
      arrivals_per_hour: 100_000,
    })
  }

  outcome = after_keys(marked(junction, Mark.all), "3")
  expect outcome.shows("3600+green+3600")

  // With such names and loads, the row already ends at the screen's edge.
  (_, some(figures)) =
    after_keys(junction, "3").screen.lines()[3].cut_text("green") else panic("it has green")
  expect figures.contains("grows 100000/h")
    and outcome.shows("0+green+0 {figures.words().list().join(" ")}")
}

test "a held stage's seconds are in brackets, and can still be set" {
  expect after_keys(crossroads(), "3h").shows("Green [20] 20 20 = 60 s")
  expect after_keys(crossroads(), "3h++-").shows("Green [21] 20 20 = 61 s")
  expect after_keys(crossroads(), "3h\r3600\r{right}h").shows("Green [3600] [20] 20 = 3640 s")
  expect after_keys(crossroads(), "3hh").app.junction == crossroads()
}

test "a hold moves with its stage, follows undo and redo, and isn't given to a new stage" {
  moved = "3{right}h<"
  expect after_keys(crossroads(), moved).shows("Green [20] 20 20 =")
  expect after_keys(crossroads(), "{moved}a").shows("Green [20] 20 20 20 =")
  expect after_keys(crossroads(), "{moved}auuu").app.junction == crossroads()
  expect after_keys(crossroads(), "{moved}auuur").shows("Green 20 [20] 20 =")
}

test "a hold is only in its own plan, and in a copy of that" {
  expect after_keys(crossroads(), "3]h").shows("Green [18] 6 15 =")
  expect after_keys(crossroads(), "3]h[").shows("Green 20 20 20 =")
  expect after_keys(crossroads(), "3h5aCopy\r3").app.junction.plans
      .map(plan => plan.stages[0].is_held)
    == [true, false, true]
}

test "a crossing with a long name and huge figures shows both of its warnings whole" {
  crowded = "1{down.repeat(5)}n by the old station road\r{right.repeat(2)}\r1\r{right}\r100000\r"
  starved = "{cell(6, 1)}\r3600\r{cell(6, 3)}\r1\r"
  outcome = after_keys(crossroads(), "{crowded}{starved}{each("", "OE")}{cell(6, each(1..=3))}")
  row = outcome.screen.lines()[8]
  expect row.starts_with(" North cro") and row.trim_end().ends_with("  grows 100000/h, too short")
  expect outcome.shows("10147223% 50001 … grows")
}
