// The list of work tickets.
import extra/term_ui as ui
import /src/app { App }
import /src/days { Day }
import /src/hatchery { Hatchery, Outcome }
import /src/tickets { Schedule, Ticket }
import /src/widgets

const columns = [
  ui.TableColumn { title: "No.", width: :fixed(5), align: :right },
  ui.TableColumn { title: "Farmer" },
  ui.TableColumn { title: "Breed", width: :fixed(14) },
  ui.TableColumn { title: "Ducklings", width: :fixed(9), align: :right },
  ui.TableColumn { title: "Delivery", width: :fixed(15) },
  ui.TableColumn { title: "Next", width: :fixed(15) },
]

// A ticket that's open has no outcome.
data Row { ticket: read Ticket, outcome: Outcome? }

// Open tickets come first, and the latest of each kind is at the top.
fn row_at(kept: Hatchery, row: Size) -> Row {
  open = kept.bookings.tickets.size
  if row < open {
    return Row { ticket: kept.bookings.tickets[open - 1 - row], outcome: none }
  }

  index = kept.closed.size - 1 - (row - open)
  Row { ticket: kept.closed[index].ticket, outcome: kept.closed[index].outcome }
}

pub fn show(edit app: App) {
  kept = copy app.hatchery
  count = kept.bookings.tickets.size + kept.closed.size
  app.selected = widgets.table(columns, count, app.selected, first_step(kept), row => {
    Row { ticket, outcome } = row_at(kept, row)
    [
      "{ticket.number}",
      ticket.order.farmer,
      ticket.order.breed.title,
      ticket.order.ducklings.with_commas(),
      days.text(ticket.schedule.delivery),
      status(ticket.schedule, outcome, app.today),
    ]
  })
}

fn first_step(kept: Hatchery) -> Str {
  if kept.bookings.machines.is_empty() or kept.bookings.eggs.is_empty() {
    "To begin, enter the hatchery's setters and hatchers under Machines, and its eggs under Eggs."
  } else {
    "There are no tickets yet. Press n when a farmer calls."
  }
}

fn status(schedule: Schedule, outcome: Outcome?, today: Day) -> Text {
  match outcome {
    some(:canceled) => "canceled"
    some(:hatched(count)) => "{count.with_commas()} hatched"
    none => {
      for (verb, day) in [
        ("set", schedule.set),
        ("move", schedule.move),
        ("deliver", schedule.delivery),
      ] {
        if day == today { return "{verb} TODAY" }
        if day > today { return "{verb} {days.short_text(day)}" }
      }

      "record hatch"
    }
  }
}
