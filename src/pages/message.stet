// A dialog that's only there to be read, for what a notice has no room for.
import extra/term_ui as ui
import ./order_form { Waiting }
import /src/app { App }
import /src/hatchery { Hatchery }
import /src/sharing
import /src/widgets
import /src/wording

pub data Message {
  title: Text,
  lines: List<Text>,
  width: Size = 72,
  // An order that's answered once the clerk has read this.
  waiting: Waiting? = none,
}

pub fn show(edit app: App, message: Message) {
  ui.dialog("message", message.title, width: :fixed(message.width), () => {
    widgets.body(message.lines)
    if ui.is_pressed(:escape, help: "close") or ui.is_pressed(:enter) {
      app.dialog = none
      if message.waiting is some(waiting) { order_form.resume(edit app, waiting) }
    }

    ui.key_help()
  })
}

// Tells the clerk which tickets have gained eggs since `before`, if any have.
pub fn tell_gains(edit app: App, before: Hatchery, title: Str, waiting: Waiting? = none) {
  gained = sharing.changed_tickets(before.bookings, app.hatchery.bookings)
  if gained.is_empty() { return }
  app.dialog = :message(Message { title, lines: wording.gain_lines(gained), waiting })
}
