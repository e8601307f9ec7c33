import json
import ./junction { Junction }
import ./schedule { Schedule }
import ./storage
import ./driver { after_keys, down, escape, left, right, up }
import ./samples { crossroads }

test "Tab goes round the screens, and each lists its keys on one line" {
  presses = each(0..=5)
  outcome = after_keys(crossroads(), "\t".repeat(presses))
  screen = Screen.all[presses % 5]
  expect outcome.app.selection.screen == screen

  lines = outcome.screen.lines()
  expect lines[21].contains("───") and lines[22].contains(keys_of(screen)[0].1)
  expect lines[23].contains("q quit")
}

const strokes: List<Text> = [
  up,
  down,
  left,
  right,
  "\x1b[F",
  "\x1b[6~",
  escape,
  "\r",
  "\t",
  " ",
  "1",
  "2",
  "3",
  "4",
  "5",
  "[",
  "]",
  "+",
  "-",
  "<",
  ">",
  "a",
  "d",
  "n",
  "u",
  "r",
  "p",
  "vÉté\r",
  "c道\r",
  "\r1\r",
  "\r300\r",
  "c70\r",
  "aNew\r",
  "3 ",
  "2 ",
  "1d",
]

type StrokeNumber = Int where 0 <= it < 36
type ScreenWidth = Int where 0 <= it <= 100
type ScreenHeight = Int where 0 <= it <= 30

test "whatever is typed, at any size, can be saved, read back and undone" (
  chosen: [StrokeNumber; 30],
  starts_empty: Bool,
  columns: ScreenWidth,
  rows: ScreenHeight,
) {
  set_time_limit(120s)
  start = if starts_empty { Junction() } else { crossroads() }
  var app = copy after_keys(start, chosen.map(at => strokes[at]).join(""), (columns, rows)).app

  expect json.decode_saved<Junction>(storage.to_json(app.junction)) == app.junction
  for plan in app.junction.plans { expect Schedule(app.junction, plan.stages) succeeds }

  for _ in chosen { app.undo() }
  expect app.junction == start
}
