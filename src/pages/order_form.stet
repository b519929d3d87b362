// The order form, and the answer that the clerk reads to the farmer.
import extra/term_ui as ui
import ./message
import /src/app { App }
import /src/breeds { Breed }
import /src/days
import /src/fields { Field }
import /src/hatchery { Quote }
import /src/sharing
import /src/tickets { Order, Ticket }
import /src/widgets
import /src/wording

pub data Form {
  farmer: Field = fields.blank,
  breed: Breed = :khaki_campbell,
  ducklings: Field = fields.blank,
  wanted: Field = fields.blank,
}

pub fn Form.to_replace(ticket: Ticket) -> Form {
  Form {
    farmer: fields.filled_in(ticket.order.farmer),
    breed: ticket.order.breed,
    ducklings: fields.filled_in("{ticket.order.ducklings}"),
    wanted: fields.filled_in(days.as_typed(ticket.schedule.delivery)),
  }
}

pub fn form_dialog(edit app: App, take form: Form) {
  widgets.form(edit app, "New order", "check", (edit current) => {
    if fields.text("Farmer", edit form.farmer) { ui.focus("Breed") }
    if fields.breed(edit form.breed) { ui.focus("Ducklings") }
    if fields.text("Ducklings", edit form.ducklings) { ui.focus("Day wanted") }
    is_submitted =
      fields.day("Day wanted", edit form.wanted, current.today, earliest: current.today)
    current.dialog = :order(form)
    if is_submitted {
      check(edit current, form) catch mistake { fields.report(edit current, mistake) }
    }
  })
}

// The form is kept, for when the farmer wants to try another number or day.
pub data Answer { form: Form, order: Order, quote: Quote }

fn check(edit app: App, form: Form) {
  order = Order {
    farmer: fields.read_name("Farmer", form.farmer.text),
    breed: form.breed,
    ducklings: fields.read_count("Ducklings", form.ducklings.text),
    wanted: fields.read_day("Day wanted", form.wanted.text, app.today, earliest: app.today),
  }

  answer_order(edit app, form, order)
}

fn answer_order(edit app: App, form: Form, order: Order) {
  if sharing.owes_eggs(app.hatchery.bookings, app.today) { return top_up(edit app, form, order) }
  quote = app.hatchery.quote(order, app.today) catch refusal { return app.refuse(refusal) }
  app.dialog = :answer(Answer { form, order, quote })
}

// An order that waits while the clerk reads which tickets got eggs ahead of it.
pub data Waiting { form: Form, order: Order }

fn top_up(edit app: App, form: Form, order: Order) {
  (before, today) = (copy app.hatchery, app.today)
  if not app.change((edit kept) => kept.top_up(today)) { return }
  title = "Short tickets come before this order"
  message.tell_gains(edit app, before.value, title, Waiting { form, order })
}

// The form comes back first, so that it stays open if the order is refused.
pub fn resume(edit app: App, waiting: Waiting) {
  app.dialog = :order(waiting.form)
  answer_order(edit app, waiting.form, waiting.order)
}

// Enter doesn't save, so that one Enter too many can't book a day that the farmer didn't ask for.
pub fn answer_dialog(edit app: App, answer: Answer) {
  ui.dialog("answer", "New order", width: :fixed(78), () => {
    verdict(answer)
    ui.key_help()
    if app.notice is not none { widgets.notice(app.notice) }

    if answer.quote.offer is some(ticket) {
      ui.separator()
      widgets.body(wording.ticket_lines(ticket))
      today = app.today
      if widgets.key('y', "save this ticket")
          and app.change((edit kept) => kept.book(ticket, today)) {
        app.say("Saved ticket {ticket.number}.")
        (app.page, app.selected) = (:tickets, 0)
      }
    }

    if ui.is_pressed(:escape, help: "change the order") { app.dialog = :order(answer.form) }
  })
}

fn verdict(answer: Answer) {
  Answer { order, quote, .. } = answer
  if quote.shortages.is_empty() {
    return ui.text("It fits on {days.text(order.wanted)}.", style: widgets.good)
  }

  ui.text("It doesn't fit on {days.text(order.wanted)}.", style: widgets.bad)
  for shortage in quote.shortages { ui.text("- {wording.shortage_line(shortage, order.breed)}") }

  offer = quote.offer else return ui.text(
    "No other day fits. Try fewer ducklings, or enter more eggs or machines.",
    style: widgets.bad,
  )

  delivery = offer.schedule.delivery
  ui.text(
    "The nearest day that fits is {days.text(delivery)}, {wording.shift(delivery - order.wanted)}.",
    style: widgets.good,
  )
}
