// The question before a ticket is canceled or closed as lost. It's confirmed by the ticket's
// number, since a name that's typed outside a form can press any letter.
import extra/term_ui as ui
import ./message
import ./order_form
import /src/app { App }
import /src/days { Day }
import /src/fields
import /src/tickets { Ticket }
import /src/widgets

pub type Closing = cancel | loss

pub data Question { ticket: Ticket, closing: Closing, typed: Text = "" }

fn Question.text(self, today: Day) -> Text {
  named = "ticket {@ticket.number} for {@ticket.order.farmer}"
  match @closing {
    :cancel if today == @ticket.schedule.set =>
      "Cancel {named}? Only do this if its eggs aren't in the setter yet."
    :cancel => "Cancel {named}?"
    :loss => "Close {named} as lost? Its eggs stay used for good."
  }
}

pub fn show(edit app: App, take question: Question) {
  ui.dialog("confirm", "Are you sure?", width: :fixed(72), () => {
    widgets.body([question.text(app.today)], takes_focus: false)
    ui.row(gap: 1, () => {
      ui.label("Type the ticket's number:")
      is_entered = ui.text_input("number", edit question.typed)
      app.dialog = :close(question)
      if is_entered { answer(edit app, question) }
    })

    widgets.notice(app.notice)
    ui.label("Enter confirm   Esc change nothing", style: fields.muted)
    if ui.is_pressed(:escape) { app.dialog = none }
  })
}

fn answer(edit app: App, question: Question) {
  if question.typed.trim() != "{question.ticket.number}" {
    app.dialog = :close(Question { ..question, typed: "" })
    app.notice = :problem("That isn't its number, so nothing has changed.")
    return
  }

  match question.closing {
    :cancel => cancel(edit app, question.ticket.number)
    :loss => record_loss(edit app, question.ticket)
  }
}

fn cancel(edit app: App, number: Size) {
  (before, today) = (copy app.hatchery, app.today)
  if not app.change((edit kept) => kept.cancel(number, today)) { return }
  app.say("Canceled ticket {number}. Its eggs and trays are free.")
  message.tell_gains(edit app, before.value, "Canceled ticket {number}")
}

fn record_loss(edit app: App, ticket: Ticket) {
  (number, today) = (ticket.number, app.today)
  if not app.change((edit kept) => kept.record_loss(number, today)) { return }
  app.say("Closed ticket {number} as lost. Order it again, or press Esc.")
  app.dialog = :order(order_form.Form.to_replace(ticket))
}
