// The list of work tickets, and the keys that open a dialog for the chosen one.
import extra/term_ui as ui
import ./batches_page
import ./close_dialog { Question }
import ./reopen_dialog
import ./switch_dialog
import /src/app { App }
import /src/bookings { Bookings }
import /src/days { Day }
import /src/hatchery { Hatchery, Outcome }
import /src/refusals { Action, refusal_of }
import /src/tickets { Schedule, Ticket }
import /src/widgets
import /src/wording

const columns = [
  ui.TableColumn { title: "", width: :fit },
  ui.TableColumn { title: "No.", width: :fixed(5), align: :right },
  ui.TableColumn { title: "Farmer" },
  ui.TableColumn { title: "Breed", width: :fixed(14) },
  ui.TableColumn { title: "Ducklings", width: :fixed(9), align: :right },
  ui.TableColumn { title: "Delivery", width: :fixed(15) },
  ui.TableColumn { title: "Next", width: :fixed(15) },
]

// A ticket that's open has no outcome.
data Row { ticket: read Ticket, outcome: Outcome? }

// Open tickets come first, and the latest of each kind is at the top.
fn row_at(kept: Hatchery, row: Size) -> Row {
  open = kept.bookings.tickets.size
  if row < open {
    return Row { ticket: kept.bookings.tickets[open - 1 - row], outcome: none }
  }

  index = kept.closed.size - 1 - (row - open)
  Row { ticket: kept.closed[index].ticket, outcome: kept.closed[index].outcome }
}

pub fn select_open(edit app: App, number: Size) {
  app.selected = app.hatchery.bookings.tickets.size - 1 - app.hatchery.index_of(number)
}

pub fn show(edit app: App) {
  kept = copy app.hatchery
  count = kept.bookings.tickets.size + kept.closed.size
  app.selected = widgets.table(columns, count, app.selected, first_step(kept), row => {
    Row { ticket, outcome } = row_at(kept, row)
    [
      if outcome is none { marks(kept.bookings, ticket, app.today) } else { "" },
      "{ticket.number}",
      ticket.order.farmer,
      ticket.order.breed.title,
      ticket.order.ducklings.with_commas(),
      days.text(ticket.schedule.delivery),
      status(ticket.schedule, outcome, app.today),
    ]
  })

  if count == 0 { return }
  if kept.bookings.tickets.any(ticket => kept.bookings.is_affected_anywhere(ticket, app.today)) {
    ui.label("! has trays in a machine that's out of service", style: widgets.bad)
  }

  if kept.bookings.tickets.any(ticket => ticket.is_short()) {
    ui.label("* is short of eggs", style: widgets.bad)
  }

  Row { ticket, outcome } = row_at(kept, app.selected)
  if ui.is_pressed(:enter, help: "view") { app.dialog = :ticket(ticket, outcome) }

  if outcome == :canceled and widgets.key('u', "reopen") { reopen_dialog.offer(edit app, ticket) }
  if outcome is none { open_ticket_keys(edit app, ticket) }
}

fn open_ticket_keys(edit app: App, ticket: Ticket) {
  if widgets.key('x', "cancel") and allows(edit app, :cancel, ticket) {
    app.dialog = :close(Question { ticket, closing: :cancel })
  }

  if widgets.key('s', "switch") { switch_dialog.offer(edit app, ticket) }
  if widgets.key('l', "lost") and allows(edit app, :loss, ticket) {
    app.dialog = :close(Question { ticket, closing: :loss })
  }

  // This key is listed only when it would work, and does nothing while the hatch is still to come.
  refusal = refusal_of(:hatch, ticket, app.today)
  help = if refusal is none { "record hatch" } else { "" }
  if refusal != :not_hatched_yet and widgets.key('h', help) and allows(edit app, :hatch, ticket) {
    app.dialog = :batch(batches_page.Form.for_ticket(ticket))
  }
}

// If it's refused, the clerk is told why.
fn allows(edit app: App, action: Action, ticket: Ticket) -> Bool {
  refusal = refusal_of(action, ticket, app.today) else return true
  app.refuse(refusal)
  false
}

fn marks(booked: Bookings, ticket: Ticket, today: Day) -> Text {
  var shown = ""
  if booked.is_affected_anywhere(ticket, today) { shown.push('!') }
  if ticket.is_short() { shown.push('*') }
  shown
}

fn first_step(kept: Hatchery) -> Str {
  if kept.bookings.machines.is_empty() or kept.bookings.eggs.is_empty() {
    "To begin, enter the hatchery's setters and hatchers under Machines, and its eggs under Eggs."
  } else {
    "There are no tickets yet. Press n when a farmer calls."
  }
}

fn status(schedule: Schedule, outcome: Outcome?, today: Day) -> Text {
  if outcome is some(ended) { return wording.outcome_text(ended) }
  for (verb, day) in [
    ("set", schedule.set),
    ("move", schedule.move),
    ("deliver", schedule.delivery),
  ] {
    if day == today { return "{verb} TODAY" }
    if day > today { return "{verb} {days.short_text(day)}" }
  }

  "record hatch"
}
