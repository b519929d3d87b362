// What the screen shows, and what each key does.
import extra/term_ui as ui
import extra/tui { Style }
import ./app { App }
import ./days

// This runs again after every key or timer, so change the state only inside a handler, such as
// `if ui.is_pressed(…)`.
pub fn show(edit app: App) {
  title_bar(app)
  ui.spacer()
  if ui.is_pressed(:char('q'), help: "quit") { ui.quit() }
  ui.key_help()
}

fn title_bar(app: App) {
  ui.row(padding: (1, 0), () => {
    ui.label("Duckling Order Planner", style: Style { color: :yellow, bold: true })
    ui.spacer()
    ui.label("Today is {days.text(app.today)}")
  })
}
