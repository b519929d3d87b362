// The question before a canceled ticket is reopened.
import ./tickets_page
import /src/app { App }
import /src/tickets { Ticket }
import /src/widgets

// The clerk is only asked if it would work.
pub fn offer(edit app: App, ticket: Ticket) {
  today = app.today
  if app.try_out((edit kept) => kept.reopen(ticket.number, today)) is not none {
    app.dialog = :reopen(ticket)
  }
}

pub fn show(edit app: App, ticket: Ticket) {
  if widgets.confirm(edit app, "Reopen ticket {ticket.number} for {ticket.order.farmer}?") {
    reopen(edit app, ticket)
  }
}

fn reopen(edit app: App, ticket: Ticket) {
  (number, today) = (ticket.number, app.today)
  if not app.change((edit kept) => kept.reopen(number, today)) { return }
  tickets_page.select_open(edit app, number)
  has_gained = app.hatchery.open_ticket(number).eggs != ticket.eggs
  advice = if has_gained { " It took free eggs that it lacked, so print it again." } else { "" }
  app.say("Reopened ticket {number}.{advice}")
}
