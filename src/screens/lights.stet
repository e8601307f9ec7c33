// The plan second by second, as the simulator will get it.
import extra/term_ui as ui
import extra/tui { Run }
import ../app { App }
import ../marks { extras_of }
import ../schedule { Light, light_at, stage_label }
import ../sheet { Line, Sheet, stepped }
import ../styles { colored, heading, movement_label, muted, plain }
import ../timing { Timing }

// The ruler has a tick this often.
const tick_seconds = 10

table glyph(light: Light) -> Run {
  :green => colored("█", :green)
  :amber => colored("▒", :yellow)
  :red   => colored("─", :red)
}

pub const key_lines: [[(Str, Str)]] = [
  [("← →", "one second"), ("< >", "ten seconds"), ("home end", "first and last")],
]

pub fn show(edit app: App) {
  movements = app.junction.movements
  if movements.is_empty() {
    ui.text("There are no lights yet. Press 1 to add movements.")
    return ui.spacer()
  }

  stages = app.plan().stages
  timing = app.timing()
  extras = extras_of(app.junction, stages, timing)
  now = timing.place(app.selection.second)
  table = Sheet {
    head: [Line { label: heading("Second") }, Line { label: heading("Stage") }],
    body: List.filled_by(movements.size, at => {
      light = light_at(movements[at], extras[at], stages, timing, now)
      Line {
        label: movement_label(movements[at]),
        remarks: [colored(light.name.pad_end(5), glyph(light).style.color)],
      }
    }),
    columns: timing.cycle,
    cell_width: 1,
  }

  sheet.show(table, edit app.selection.movement, edit app.selection.second, (row, second) => {
    match row {
      :body(at) => glyph(light_at(movements[at], extras[at], stages, timing, timing.place(second)))
      :head(0) => muted(letter_at("|{second - second % tick_seconds}", second % tick_seconds))
      else => stage_bar(timing, second)
    }
  })

  ui.text(
    "Second {app.selection.second} of a cycle of {timing.cycle}, in stage {stage_label(timing, now)}."
  )
  if ui.is_pressed(:char('<')) {
    app.selection.second = stepped(app.selection.second, -tick_seconds, timing.cycle)
  }

  if ui.is_pressed(:char('>')) {
    app.selection.second = stepped(app.selection.second, tick_seconds, timing.cycle)
  }
}

// A stage's number, and then a line for as long as its green lasts.
fn stage_bar(timing: Timing, second: Size) -> Run {
  place = timing.place(second)
  if place.offset >= timing.steps[place.stage].seconds { return plain(" ") }
  plain(letter_at("{place.stage + 1}", place.offset, past_end: "━"))
}

fn letter_at(digits: Str, at: Size, past_end: Str = " ") -> Text {
  if at < digits.size { digits[at..at + 1] } else { past_end }
}
