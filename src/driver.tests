// Types into the view with no terminal, for the tests of the screens.
import extra/term_ui as ui
import ./app { App }
import ./junction { Junction }
import ./view

pub data Outcome { app: App, screen: Text }

pub fn after_keys(
  junction: Junction,
  keys: Str,
  size: (Int, Int) = (80, 24),
  out_of_date: [Text] = [],
) -> Outcome {
  var app = App(junction), session = ui.Session.new(size)
  session.send_keys(keys, uses_alt: false)
  frame = session.render((edit provider) => with ui.View = edit provider {
    view.show(edit app, out_of_date)
  })

  Outcome { app, screen: frame.text() }
}

// Whether the screen has this text, however it's spaced or wrapped.
pub fn Outcome.shows(self, text: Str) -> Bool { @screen.words().list().join(" ").contains(text) }

// Just what's inside the open dialog, without its border or the screen behind it.
pub fn Outcome.in_dialog(self) -> Outcome {
  rows = @screen.replace("┃", "│")
    .lines()
    .filter_map(line => line.split_text("│").get(1).map(row => Text(row)))
  Outcome { ..self, screen: rows.join("\n") }
}
