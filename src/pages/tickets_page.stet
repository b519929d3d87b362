// The list of work tickets.
import extra/term_ui as ui
import ./batches_page
import ./close_dialog { Question }
import /src/app { App, Notice }
import /src/bookings { Bookings }
import /src/days { Day }
import /src/hatchery { Hatchery, Outcome }
import /src/planner { Shortage }
import /src/storage
import /src/tickets { Schedule, Ticket }
import /src/widgets
import /src/wording

const columns = [
  ui.TableColumn { title: "", width: :fit },
  ui.TableColumn { title: "No.", width: :fixed(5), align: :right },
  ui.TableColumn { title: "Farmer" },
  ui.TableColumn { title: "Breed", width: :fixed(14) },
  ui.TableColumn { title: "Ducklings", width: :fixed(9), align: :right },
  ui.TableColumn { title: "Delivery", width: :fixed(15) },
  ui.TableColumn { title: "Next", width: :fixed(15) },
]

// A ticket that's open has no outcome.
data Row { ticket: read Ticket, outcome: Outcome? }

// Open tickets come first, and the latest of each kind is at the top.
fn row_at(kept: Hatchery, row: Size) -> Row {
  open = kept.bookings.tickets.size
  if row < open {
    return Row { ticket: kept.bookings.tickets[open - 1 - row], outcome: none }
  }

  index = kept.closed.size - 1 - (row - open)
  Row { ticket: kept.closed[index].ticket, outcome: kept.closed[index].outcome }
}

fn row_of_open(kept: Hatchery, number: Size) -> Size {
  open = kept.bookings.tickets
  open.size - 1 - (open.find_where(ticket => ticket.number == number) else panic("it's open"))
}

pub fn show(edit app: App) {
  kept = copy app.hatchery
  count = kept.bookings.tickets.size + kept.closed.size
  app.selected = widgets.table(columns, count, app.selected, first_step(kept), row => {
    Row { ticket, outcome } = row_at(kept, row)
    [
      if outcome is none { marks(kept.bookings, ticket, app.today) } else { "" },
      "{ticket.number}",
      ticket.order.farmer,
      ticket.order.breed.title,
      ticket.order.ducklings.with_commas(),
      days.text(ticket.schedule.delivery),
      status(ticket.schedule, outcome, app.today),
    ]
  })

  if count == 0 { return }
  if kept.bookings.tickets.any(ticket => is_affected(kept.bookings, ticket, app.today)) {
    ui.label("! has trays in a machine that's out of service", style: widgets.bad)
  }

  if kept.bookings.tickets.any(ticket => ticket.is_short()) {
    ui.label("* is short of eggs", style: widgets.bad)
  }

  Row { ticket, outcome } = row_at(kept, app.selected)
  if ui.is_pressed(:enter, help: "view") { app.dialog = :ticket(ticket, outcome) }

  if outcome == :canceled and widgets.key('u', "reopen") { offer_reopening(edit app, ticket) }
  if outcome is not none { return }
  if widgets.key('x', "cancel") {
    match hatchery.cancel_refusal(ticket, app.today) {
      some(refusal) => app.refuse(refusal)
      none => app.dialog = :close(Question { ticket, closing: :cancel })
    }
  }

  if widgets.key('s', "switch") { offer_switch(edit app, ticket) }
  if widgets.key('l', "lost") {
    match hatchery.loss_refusal(ticket, app.today) {
      some(refusal) => app.refuse(refusal)
      none => app.dialog = :close(Question { ticket, closing: :loss })
    }
  }

  if ticket.is_set_with_no_eggs(app.today) {
    if widgets.key('h', "") { app.refuse(:set_with_no_eggs) }
  } else if app.today >= ticket.schedule.delivery and widgets.key('h', "record hatch") {
    app.dialog = :batch(batches_page.Form.for_ticket(ticket))
  }
}

fn marks(booked: Bookings, ticket: Ticket, today: Day) -> Text {
  var shown = ""
  if is_affected(booked, ticket, today) { shown.push('!') }
  if ticket.is_short() { shown.push('*') }
  shown
}

fn is_affected(booked: Bookings, ticket: Ticket, today: Day) -> Bool {
  booked.outages.any((name, _) => booked.is_affected(ticket, name, today))
}

fn outage_lines(booked: Bookings, ticket: Ticket, today: Day) -> List<Text> {
  var lines = List<Text>()
  for name, _ in ticket.loads {
    if booked.is_affected(ticket, name, today) {
      lines.push("OUT OF SERVICE: {name} is {wording.service(booked.outage_on(name, today))}")
    }
  }

  lines
}

pub fn ticket_dialog(edit app: App, ticket: Ticket, outcome: Outcome?) {
  var lines: List<Text> = match outcome {
    some(ended) => ["CLOSED: {outcome_text(ended)}"]
    none => outage_lines(app.hatchery.bookings, ticket, app.today)
  }

  lines.append(wording.ticket_lines(ticket))

  ui.dialog("ticket", "Work ticket", width: :fixed(78), () => {
    widgets.body(lines)
    widgets.notice(app.notice)
    if widgets.key('p', "write a file to print") {
      app.notice = write_file(app.records, ticket.number, lines)
    }

    if ui.is_pressed(:escape, help: "close") or ui.is_pressed(:enter) { app.dialog = none }
    ui.key_help()
  })
}

fn write_file(records: storage.Records, number: Size, lines: [Text]) -> Notice {
  name = "ticket-{number}.txt"
  wording.explain_failure(() => records.save_printout(name, lines)) catch failure {
    return :problem("Not written: {failure.reason}")
  }

  :done("Wrote {name} in the hatchery's folder.")
}

// The clerk is only asked if it would work.
fn offer_reopening(edit app: App, ticket: Ticket) {
  today = app.today
  if app.try_out((edit kept) => kept.reopen(ticket.number, today)) is not none {
    app.dialog = :reopen(ticket)
  }
}

pub fn reopen_dialog(edit app: App, ticket: Ticket) {
  if widgets.confirm(edit app, "Reopen ticket {ticket.number} for {ticket.order.farmer}?") {
    reopen(edit app, ticket)
  }
}

fn reopen(edit app: App, ticket: Ticket) {
  (number, today) = (ticket.number, app.today)
  if not app.change((edit kept) => kept.reopen(number, today)) { return }
  app.selected = row_of_open(app.hatchery.value, number)
  has_gained = row_at(app.hatchery.value, app.selected).ticket.eggs != ticket.eggs
  advice = if has_gained { " It took free eggs that it lacked, so print it again." } else { "" }
  app.say("Reopened ticket {number}.{advice}")
}

// What switching a ticket would do on one day.
pub type Switch {
  ticket: Ticket,
  today: Day,
  shortages: List<Shortage>,
  // The ticket as it would be, or none if no stage fits.
  lines: List<Text>?,
}

fn offer_switch(edit app: App, ticket: Ticket) {
  today = app.today
  var shortages = List<Shortage>()
  trial = app.try_out((edit kept) => shortages = kept.switch(ticket.number, today)) else return
  if not is_affected(app.hatchery.bookings, ticket, today) {
    app.notice = :problem("Ticket {ticket.number} has no trays in a machine that's out of service.")
    return
  }

  switched = trial.bookings.tickets.first_where(open => open.number == ticket.number)
    else panic("it's still open")
  lines = outage_lines(trial.bookings, switched, today) + wording.ticket_lines(switched)
  app.dialog = :switch(Switch {
    ticket,
    today,
    shortages,
    lines: if switched == ticket { none } else { lines },
  })
}

pub fn switch_dialog(edit app: App, offer: Switch) {
  ui.dialog("switch", "Switch ticket {offer.ticket.number}", width: :fixed(78), () => {
    for shortage in offer.shortages {
      ui.text(wording.shortage_line(shortage, offer.ticket.order.breed), style: widgets.bad)
    }

    if offer.lines is some(lines) {
      ui.text("After the switch, the ticket would be as follows.", style: widgets.good)
      widgets.body(lines)
      if widgets.key('y', "save this switch") { save_switch(edit app, offer) }
    } else {
      ui.text("The eggs don't fit anywhere else, so there's nothing to save.")
    }

    widgets.notice(app.notice)
    if ui.is_pressed(:escape, help: "change nothing") { app.dialog = none }
    ui.key_help()
  })
}

fn save_switch(edit app: App, offer: Switch) {
  (number, today) = (offer.ticket.number, app.today)
  if today == offer.today {
    if app.change((edit kept) => _ = kept.switch(number, today)) {
      app.say("Switched ticket {number}.")
    }
  } else {
    // Other trays may be free now, or the machine may be back.
    (app.dialog, app.notice) = (none, :problem(wording.date_changed))
    offer_switch(edit app, offer.ticket)
  }
}

fn first_step(kept: Hatchery) -> Str {
  if kept.bookings.machines.is_empty() or kept.bookings.eggs.is_empty() {
    "To begin, enter the hatchery's setters and hatchers under Machines, and its eggs under Eggs."
  } else {
    "There are no tickets yet. Press n when a farmer calls."
  }
}

fn status(schedule: Schedule, outcome: Outcome?, today: Day) -> Text {
  if outcome is some(ended) { return outcome_text(ended) }
  for (verb, day) in [
    ("set", schedule.set),
    ("move", schedule.move),
    ("deliver", schedule.delivery),
  ] {
    if day == today { return "{verb} TODAY" }
    if day > today { return "{verb} {days.short_text(day)}" }
  }

  "record hatch"
}

fn outcome_text(outcome: Outcome) -> Text {
  match outcome {
    :canceled => "canceled"
    :hatched(count) => "{count.with_commas()} hatched"
    :lost => "lost"
  }
}
