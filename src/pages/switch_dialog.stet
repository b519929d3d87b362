// What switching a ticket out of a broken machine would do, for the clerk to save or not.
import extra/term_ui as ui
import /src/app { App }
import /src/days { Day }
import /src/planner { Shortage }
import /src/tickets { Ticket }
import /src/widgets
import /src/wording

// What switching a ticket would do on one day.
pub type Switch {
  ticket: Ticket,
  today: Day,
  shortages: List<Shortage>,
  // The ticket as it would be, or none if no stage fits.
  lines: List<Text>?,
}

pub fn offer(edit app: App, ticket: Ticket) {
  today = app.today
  var shortages = List<Shortage>()
  trial = app.try_out((edit kept) => shortages = kept.switch(ticket.number, today)) else return
  if not app.hatchery.bookings.is_affected_anywhere(ticket, today) {
    app.notice = :problem("Ticket {ticket.number} has no trays in a machine that's out of service.")
    return
  }

  switched = trial.open_ticket(ticket.number)
  lines = wording.outage_lines(trial.bookings, switched, today) + wording.ticket_lines(switched)
  app.dialog = :switch(Switch {
    ticket,
    today,
    shortages,
    lines: if switched == ticket { none } else { lines },
  })
}

pub fn show(edit app: App, plan: Switch) {
  ui.dialog("switch", "Switch ticket {plan.ticket.number}", width: :fixed(78), () => {
    for shortage in plan.shortages {
      ui.text(wording.shortage_line(shortage, plan.ticket.order.breed), style: widgets.bad)
    }

    if plan.lines is some(lines) {
      ui.text("After the switch, the ticket would be as follows.", style: widgets.good)
      widgets.body(lines)
      if widgets.key('y', "save this switch") { save(edit app, plan) }
    } else {
      ui.text("The eggs don't fit anywhere else, so there's nothing to save.")
    }

    widgets.notice(app.notice)
    if ui.is_pressed(:escape, help: "change nothing") { app.dialog = none }
    ui.key_help()
  })
}

fn save(edit app: App, plan: Switch) {
  (number, today) = (plan.ticket.number, app.today)
  if today == plan.today {
    if app.change((edit kept) => _ = kept.switch(number, today)) {
      app.say("Switched ticket {number}.")
    }
  } else {
    // Other trays may be free now, or the machine may be back.
    (app.dialog, app.notice) = (none, :problem(wording.date_changed))
    offer(edit app, plan.ticket)
  }
}
