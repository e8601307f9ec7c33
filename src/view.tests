import json
import ./driver { Outcome, after_keys }
import ./junction { Junction, Stages }
import ./junction_file
import ./movement { Movement }
import ./queue { queues }
import ./schedule { Schedule }
import ./sketches { Sketch }
import ./timing { Timing }
import /test/keys { down, end_key, escape, left, page_down, right, up }
import /test/samples { crossroads, roads_in_stages, stages_of }

test "Tab goes round the screens, and each lists its keys on one line, or two with the marks" {
  presses = each(0..=5)
  outcome = after_keys(crossroads(), "\t".repeat(presses))
  screen = Screen.all[presses % 5]
  expect outcome.app.selection.screen == screen

  lines = outcome.screen.lines()
  first = if screen is :stages { 21 } else { 22 }
  expect lines[first - 1].contains("───") and lines[first].contains(key_lines_of(screen)[0][0].1)
  expect lines[22].contains("o run on  e start early  O E the same") == (screen is :stages)
  expect lines[22].contains("h hold") == (screen is :stages)
  expect lines[23].contains("q quit")
}

test "undo and redo return to the screen and the plan where the change was made" {
  changed = "3]{right}+"
  expect after_keys(crossroads(), changed).shows("Green 18 7 15 =")

  undone = after_keys(crossroads(), "{changed}[1u")
  expect undone.app.selection.screen is :stages
  expect undone.shows("Plan Short, 71 s") and undone.shows("Green 18 6 15 =")

  redone = after_keys(crossroads(), "{changed}[1u[4r")
  expect redone.app.selection.screen is :stages
  expect redone.shows("Plan Short, 72 s") and redone.shows("Green 18 7 15 =")
}

type RoadCount = Int where 2 <= it <= 40
type StageCount = Int where 2 <= it <= 12

test "with any number of rows, the keys stay in sight and the arrows reach the last" (
  roads: RoadCount,
  stages: StageCount,
) {
  set_time_limit(120s)
  junction = roads_in_stages(roads, stages)
  to_the_end = down.repeat(roads + stages)
  for at, screen in Screen.all {
    outcome = after_keys(junction, "{at + 1}{to_the_end}")
    expect outcome.shows(key_lines_of(screen)[0][0].1) and outcome.shows("q quit")
    expect outcome.shows("M{roads} ")
  }

  expect after_keys(junction, "3p").in_dialog().shows("enter use it")
  scrolled = after_keys(junction, "3p{to_the_end}").in_dialog()
  expect scrolled.shows("enter use it") and scrolled.shows("M{roads} ")
}

// The word that tells each warning apart: "no" green, how fast a queue grows, and too "short".
fn warnings_due(junction: Junction, stages: Stages) -> List<Text> {
  var due = List<Text>()
  for queue in queues(junction, stages, Timing(junction, stages)) {
    if queue.service is none { due.push("no") }
    if queue.grows() { due.push("{queue.growth_per_hour}/h") }
    if queue.too_short_to_cross is not none { due.push("short") }
  }

  due.sorted()
}

fn warnings_shown(outcome: Outcome) -> List<Text> {
  words = outcome.screen.words().map(word => Text(word.trim_suffix(",")))
  words.filter(word => word == "no" or word.ends_with("/h") or word == "short").sorted()
}

test "wherever queues are shown, each warning is there in full" (sketch: Sketch) {
  junction = sketch.junction()
  stages = stages_of(junction)
  tall = (80, 100)
  due = warnings_due(junction, stages)
  for keys in ["3", "5"] {
    expect warnings_shown(after_keys(junction, keys, tall)) == due
  }

  offered = after_keys(junction, "3p", tall)
  if offered.app.dialog is some(:offer(proposed)) {
    expect warnings_shown(offered.in_dialog()) == (due + warnings_due(junction, proposed)).sorted()
  }
}

type Columns = Int where 80 <= it <= 130
type StageTally = Int where 0 <= it <= 200

// A swamped movement has the most arrivals in a single lane, and long stages in which nothing has
// green make its figures larger still.
data Crowding { is_swamped: [Bool; 8], is_wide_script: Bool, empty_stages: StageTally }

// The test that calls this runs with short names and with long ones.
fn Crowding.put_on(self, take junction: Junction) -> Junction {
  filler = (if @is_wide_script { "道" } else { "x" }).repeat(each(0, 40))
  for at, movement in copy junction.movements {
    var changed = Movement { ..movement, name: "{movement.name}{filler}" }
    if @is_swamped[at] { (changed.lanes, changed.arrivals_per_hour) = (1, 100_000) }
    junction.replace_movement(at, changed)
  }

  for _ in 0..@empty_stages {
    junction.insert_stage(0, 1)
    junction.set_seconds(0, 1, 3600)
  }

  junction
}

// The three words after the last cell of a row that has figures.
fn figures_in(row: Str) -> List<Text> {
  words = row.words().map(word => Text(word))
  last_cell = words.find_last_where(word => word == "·" or word.contains("green"))
  copy words[(last_cell else panic("a row shows a cell")) + 1..][..3]
}

test "from 80 columns, each row has its whole warnings, and each figure is exact or left out" (
  sketch: Sketch,
  crowding: Crowding,
  columns: Columns,
) {
  set_time_limit(120s)
  junction = crowding.put_on(sketch.junction())
  stages = stages_of(junction)
  size = (each(80, columns), 100)
  expect warnings_shown(after_keys(junction, "5", size)) == warnings_due(junction, stages)

  outcome = after_keys(junction, each("3", "3{end_key}"), size)
  expect warnings_shown(outcome) == warnings_due(junction, stages)
  for at, queue in queues(junction, stages, Timing(junction, stages)) {
    service = queue.service else continue
    exact = [
      "{service.load_percent}%",
      service.length.to_fixed(0),
      service.wait_seconds.to_fixed(0),
    ]
    for which, word in figures_in(outcome.screen.lines()[3 + at]) {
      expect word == exact[which] or word == "…"
    }
  }
}

const strokes: List<Text> = [
  up,
  down,
  left,
  right,
  end_key,
  page_down,
  escape,
  "\r",
  "\t",
  " ",
  "1",
  "2",
  "3",
  "4",
  "5",
  "[",
  "]",
  "+",
  "-",
  "<",
  ">",
  "a",
  "d",
  "n",
  "u",
  "r",
  "p",
  "vÉté\r",
  "c道\r",
  "\r1\r",
  "\r300\r",
  "c70\r",
  "aNew\r",
  "3 ",
  "2 ",
  "1d",
  "3o",
  "3e",
  "3O",
  "3E",
  "3h",
]

type StrokeNumber = Int where 0 <= it < 41
type ScreenWidth = Int where 0 <= it <= 100
type ScreenHeight = Int where 0 <= it <= 30

test "whatever is typed, at any size, can be saved, read back and undone" (
  chosen: [StrokeNumber; 30],
  starts_empty: Bool,
  columns: ScreenWidth,
  rows: ScreenHeight,
) {
  set_time_limit(120s)
  start = if starts_empty { Junction() } else { crossroads() }
  var app = copy after_keys(start, chosen.map(at => strokes[at]).join(""), (columns, rows)).app

  expect json.decode_saved<Junction>(junction_file.to_json(app.junction)) == app.junction
  expect app.junction.marks_only_greens()
  for plan in app.junction.plans { expect Schedule(app.junction, plan.stages) succeeds }

  for _ in chosen { app.undo() }
  expect app.junction == start
}

test "plans that are out of date are named as far as they fit, and the rest are counted" {
  names: List<Text> = ["Morning peak", "Evening peak", "Night", "Sunday", "Fair"]
  start = "Out of date for the simulator: Morning peak"
  (columns, line) = each(
    (80, "{start}, Evening peak, Night, Sunday, Fair ─"),
    (79, "{start}, Evening peak, Night and 2 more ─"),
    (70, "{start}, Evening peak and 3 more ─"),
    (40, "{start} and 4 more ─"),
  )
  expect after_keys(crossroads(), "", (columns, 24), names).shows(line)
}

test "however many and long their names are, the count and the keys stay in sight" {
  (name, screen) = (each("P", "道".repeat(30), "x".repeat(250)), each(1..=5))
  names = List.filled_by(200, at => "{name}{at}")
  outcome = after_keys(crossroads(), "{screen}", out_of_date: names)
  shown = if name == "P" { 9 } else { 1 }
  expect outcome.shows("and {200 - shown} more") and outcome.shows("q quit")
}
