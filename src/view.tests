import ./driver { after_keys, down, escape, left, right, up }
import ./samples { crossroads }

test "Tab goes round the screens, and each lists its keys on one line" {
  presses = each(0..=5)
  outcome = after_keys(crossroads(), "\t".repeat(presses))
  screen = Screen.all[presses % 5]
  expect outcome.app.selection.screen == screen

  lines = outcome.screen.lines()
  expect lines[21].contains("───") and lines[22].contains(keys_of(screen)[0].1)
  expect lines[23].contains("q quit")
}
