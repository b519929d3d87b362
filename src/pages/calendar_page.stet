// Each day's trays in use, and the work that's due on it.
import extra/term_ui as ui
import ./message { Message }
import /src/app { App }
import /src/bookings { Bookings }
import /src/days { Day }
import /src/tickets { Stage }
import /src/widgets

const columns = [
  ui.TableColumn { title: "Day", width: :fixed(15) },
  ui.TableColumn { title: "Setter trays", width: :fixed(18) },
  ui.TableColumn { title: "Hatcher trays", width: :fixed(18) },
  ui.TableColumn { title: "Work, by ticket" },
]

const least_days_ahead = 45
const bar_width = 8

pub fn show(edit app: App) {
  (kept, today) = (copy app.hatchery, app.today)
  var last: Int = today + least_days_ahead
  for ticket in kept.bookings.tickets { last = max(last, ticket.schedule.delivery) }

  app.selected = widgets.table(columns, last - today + 1, app.selected, "", row => {
    day = today + row
    [
      days.text(day),
      usage(kept.bookings, :setter, day),
      usage(kept.bookings, :hatcher, day),
      work(kept.bookings, day).join(", "),
    ]
  })

  selected_day = today + app.selected
  ui.column(height: :at_most(6), () => ui.text(by_machine(kept.bookings, selected_day).join(", ")))
  if ui.is_pressed(:enter, help: "view the whole day") {
    app.dialog = :message(whole_day(kept.bookings, selected_day))
  }
}

// The page only has room for a few jobs a day, and some twenty machines.
fn whole_day(booked: Bookings, day: Day) -> Message {
  var lines: List<Text> = ["Work, by ticket:"]
  for job in work(booked, day) { lines.push("  {job}") }
  lines.push("Trays in use:")
  for machine in by_machine(booked, day) { lines.push("  {machine}") }
  Message { title: days.text(day), lines, width: 50 }
}

fn by_machine(booked: Bookings, day: Day) -> List<Text> {
  booked.machines.map((name, _) => {
    (used, total) = trays_on(booked, name, day)
    note = if booked.outage_on(name, day) is none { "" } else { " (out of service)" }
    "{name} {used}/{total}{note}"
  })
}

// Returns the trays in use, and the total. A machine that's out has only those, so none is free.
fn trays_on(booked: Bookings, name: Str, day: Day) -> (Int, Int) {
  used = booked.trays_held(name, day)
  (used, if booked.outage_on(name, day) is none { booked.machines[name].trays } else { used })
}

// The bar is only empty when nothing is booked, and only full when no tray is free.
fn usage(booked: Bookings, stage: Stage, day: Day) -> Text {
  var used = 0, total = 0
  for name, machine in booked.machines {
    if machine.stage != stage { continue }
    (in_use, trays) = trays_on(booked, name, day)
    used += in_use
    total += trays
  }

  if not booked.machines.any((_, machine) => machine.stage == stage) { return "-" }
  if total == 0 { return "out of service" }
  filled = if used == total { bar_width } else { (used * (bar_width - 1)).ceil_div(total) }
  "{"█".repeat(filled)}{"·".repeat(bar_width - filled)} {used}/{total}"
}

fn work(booked: Bookings, day: Day) -> List<Text> {
  var jobs = List<Text>()
  for ticket in booked.tickets {
    if ticket.schedule.set == day { jobs.push("set {ticket.number}") }
    if ticket.schedule.move == day { jobs.push("move {ticket.number}") }
    if ticket.schedule.delivery == day { jobs.push("deliver {ticket.number}") }
  }

  jobs
}
