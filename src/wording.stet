// Puts plans, refusals and failures into words.
import io
import ./bookings { Bookings, Obstacle, Outage }
import ./breeds { Breed }
import ./days { Day }
import ./hatchery { Outcome }
import ./planner { Shortage }
import ./rates { Rates }
import ./refusals { Refusal }
import ./storage
import ./tickets { Stage, Ticket }

// This is only for showing. Egg counts are worked out from the whole numbers.
pub fn percent(part: Int, whole: Int) -> Text { "{(100.0 * F64(part) / F64(whole)).to_fixed(1)}%" }

pub fn rates_line(recent: Rates) -> Text {
  source = if recent.batches == 0 {
    "usual rates"
  } else {
    recent.batches.with_noun("batch", "batches")
  }

  "{percent(recent.fertile, recent.set)} fertile, and {percent(recent.hatched, recent.fertile)} of those hatch ({source})"
}

fn counted(number: Int, one: Str, many: Str) -> Text {
  "{number.with_commas()} {if number == 1 { one } else { many }}"
}

pub fn shift(day_count: Int) -> Text {
  "{counted(day_count.abs(), "day", "days")} {if day_count < 0 { "earlier" } else { "later" }}"
}

pub fn shortage_line(shortage: Shortage, breed: Breed) -> Text {
  match shortage {
    :time => "{breed.title} eggs take {breed.incubation_days} days, so it's too soon."
    :eggs(needed, free) => "Fresh eggs: {needed.with_commas()} needed, {free.with_commas()} free."
    :space(stage, needed, free) => "{stage.title} space: {counted(needed, "egg", "eggs")} to place, room for {free.with_commas()}."
  }
}

pub fn service(outage: Outage?) -> Text {
  match outage {
    none => "in service"
    some(:back_on(day)) => "out, back {days.text(day)}"
    some(:until_further_notice) => "out until further notice"
  }
}

pub fn outage_lines(booked: Bookings, ticket: Ticket, today: Day) -> List<Text> {
  var lines = List<Text>()
  for name, _ in ticket.loads {
    if booked.is_affected(ticket, name, today) {
      lines.push("OUT OF SERVICE: {name} is {service(booked.outage_on(name, today))}")
    }
  }

  lines
}

pub fn outcome_text(outcome: Outcome) -> Text {
  match outcome {
    :canceled => "canceled"
    :hatched(count) => "{count.with_commas()} hatched"
    :lost => "lost"
  }
}

// One line about a ticket whose eggs change.
pub fn lack_line(ticket: Ticket) -> Text {
  lacking = if ticket.is_short() { counted(ticket.eggs_lacking(), "egg", "eggs") } else { "none" }
  "Ticket {ticket.number} for {ticket.order.farmer}: lacks {lacking}"
}

pub fn gain_lines(gained: [Ticket]) -> List<Text> {
  var lines: List<Text> = ["These tickets gained eggs, and are now as follows."]
  for ticket in gained { lines.push(lack_line(ticket)) }
  lines
}

pub fn refusal_line(refusal: Refusal) -> Text {
  match refusal {
    :nothing_hatched => "Nothing hatched in this breed's recent batches, so no eggs are enough."
    :set_day_passed => "The day to set these eggs has passed. Check the order again."
    :eggs_owed => "The date has gone back, so short tickets get eggs. Check the order again."
    :already_set => "These eggs are already set. Record the hatch on delivery day."
    :set_with_no_eggs =>
      "This ticket was set with no eggs, so it can only be lost. Close it with l."
    :not_set_yet => "These eggs aren't set yet, so the batch can't be lost. It can be canceled."
    :not_hatched_yet => "That batch hasn't hatched yet."
    :hatched_too_soon(set) => "That's too soon for these eggs. They were set on {days.text(set)}."
    :name_taken => "There's already a machine with that name."
    :back_day_passed => "That day has passed. To put the machine back now, type +0."
    :promised_to(number) => "That would take away what's promised to ticket {number}."
    :not_canceled => "Only a canceled ticket can be reopened."
    :too_late_to_reopen(set) => "It can't be reopened. Its set day, {days.text(set)}, has passed."
    :cannot_reopen(obstacle) => "It can't be reopened. {obstacle_text(obstacle)}"
  }
}

fn obstacle_text(obstacle: Obstacle) -> Text {
  match obstacle {
    :wrong_plan => "Its days or its eggs don't match its order."
    :eggs_taken(laid, needed, free) =>
      "Eggs laid {days.short_text(laid)}: {needed.with_commas()} needed, {free.with_commas()} free."
    :machine_changed(name) => "{name} has been removed, or no longer suits it."
    :machine_out(name) => "{name} is out of service on its days."
    :trays_taken(name) => "{name} no longer has enough free trays on its days."
  }
}

// If it isn't from the disk, the program itself declined to write.
pub data WriteFailure { reason: Text, is_from_disk: Bool }

// Writes to the folder, and fails with words for the clerk.
pub fn explain_failure(write: fn() fails storage.Problem | io.Error) {
  write() catch e {
    fail match e {
      storage.Problem(problem) => WriteFailure { reason: "{problem}", is_from_disk: false }
      io.Error(failure) => WriteFailure { reason: "{failure.unquoted()}", is_from_disk: true }
    }
  }
}

pub const date_changed = "The date has changed, so nothing was saved. Check this again."

// The work ticket, as it's shown and printed.
pub fn ticket_lines(ticket: Ticket) -> List<Text> {
  Ticket { order, schedule, .. } = ticket
  ducklings = counted(order.ducklings, "duckling", "ducklings")
  var lines: List<Text> = [
    "Ticket {ticket.number} for {order.farmer}: {order.breed.title}, {ducklings}",
    "Allows for {rates_line(ticket.rates)}",
  ]
  var to_set = counted(ticket.eggs_for(:setter), "egg", "eggs")
  if ticket.is_short() {
    lines.push(shortfall_line(ticket))
    to_set = "{ticket.egg_count().with_commas()} of the {to_set} planned"
  }

  lines.push(step("Set", schedule.set, to_set))
  picks = ticket.eggs.keys()
    .sorted()
    .map(laid => "{ticket.eggs[laid].with_commas()} laid {days.short_text(laid)}")
  for group in picks.chunks(3) { lines.push("{indent}{group.join(", ")}") }
  lines.append(load_lines(ticket, :setter))

  lines.push(
    step("Move", schedule.move, counted(ticket.eggs_for(:hatcher), "fertile egg", "fertile eggs"))
  )
  lines.append(load_lines(ticket, :hatcher))

  lines.push(step("Deliver", schedule.delivery, ducklings))
  if schedule.delivery != order.wanted {
    lines.push("{indent}first asked for {days.text(order.wanted)}")
  }

  lines
}

fn shortfall_line(ticket: Ticket) -> Text {
  eggs = counted(ticket.egg_count(), "egg", "eggs")
  ducklings = counted(ticket.rates.ducklings_from(ticket.egg_count()), "duckling", "ducklings")
  "SHORT: has {eggs}, lacks {ticket.eggs_lacking().with_commas()}. Expect {ducklings}."
}

const indent = "           "

fn step(verb: Str, day: Day, what: Str) -> Text { "{verb.pad_end(9)}{days.text(day)}: {what}" }

fn load_lines(ticket: Ticket, stage: Stage) -> List<Text> {
  var lines = List<Text>()
  for name, load in ticket.loads {
    if load.stage != stage { continue }
    lines.push(
      "{indent}into {name}: {counted(load.trays, "tray", "trays")}, {counted(load.eggs, "egg", "eggs")}"
    )

    for part in load.late {
      lines.push(
        "{indent}  {counted(part.trays, "tray", "trays")} only from {days.text(part.from)}"
      )
    }
  }

  lines
}
