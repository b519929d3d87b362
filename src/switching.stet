// Moves a ticket's eggs out of the machines that are out of service.
import ./bookings { Bookings }
import ./days { Day }
import ./planner { Shortage }
import ./tickets { LateTrays, Load, Span, Stage }

// Switches one stage of the ticket at this position, whole or not at all. Returns the reason if
// it's affected and doesn't fit.
pub fn switch_stage(edit bookings: Bookings, index: Size, stage: Stage, today: Day) -> Shortage? {
  ticket = bookings.tickets[index]
  var loads = Map<Text, Load>(), leaving = 0
  for name, load in ticket.loads {
    if load.stage == stage and bookings.is_affected(ticket, name, today) {
      leaving += load.eggs
    } else {
      loads[name] = load
    }
  }

  if loads.size == ticket.loads.size { return none }
  whole = ticket.schedule.days_in(stage)
  rest = Span { first: max(today, whole.first), last: whole.last }
  free = planner.free_space(bookings, stage, rest)
  if free < leaving { return :space(stage, leaving, Int(free)) }

  var added = Map<Text, Load>()
  planner.load_machines(bookings, stage, rest, leaving, edit added)
  for name, load in added {
    loads[name] = joined(loads.get(name), load, if today > whole.first { today } else { none })
  }

  bookings.set_loads(index, loads)
  none
}

// Adds new trays to any that the batch already has in their machine. With no day, they're held for
// the whole stage.
fn joined(had: Load?, added: Load, from: Day?) -> Load {
  var late: List<LateTrays> = had?.late else []
  if from is some(day) { late.push(LateTrays { from: day, trays: added.trays }) }
  Load {
    stage: added.stage,
    trays: (had?.trays else 0) + added.trays,
    eggs: (had?.eggs else 0) + added.eggs,
    late,
  }
}
