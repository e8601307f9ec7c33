// Asks before a simulator's file that contains other lights is replaced.
import extra/term_ui as ui
import ../app { App }

// Returns true at Enter.
pub fn confirm(edit app: App, file_name: Str, path: Str) -> Bool {
  claim app.junction == old app.junction and app.selection == old app.selection

  var is_confirmed = false
  ui.dialog("replace", "Replace {file_name}?", width: :fixed(78), () => {
    ui.text(path)
    ui.text("It holds other lights, perhaps another junction's.")
    ui.label("")
    ui.text("Enter replaces it, and Esc leaves it.", style: ui.theme().muted)
    if ui.is_pressed(:enter) { (app.dialog, is_confirmed) = (none, true) }
    if ui.is_pressed(:escape) {
      app.dialog = none
      app.refuse("The plan wasn't saved, and {path} was left as it is.")
    }
  })

  is_confirmed
}
