// Moves a ticket's eggs out of the machines that are out of service.
part proofs/switching

import ./bookings { Bookings }
import ./days { Day }
import ./planner { Shortage }
import ./rules { places, trays_of, trays_to_come }
import ./tickets { LateTrays, Load, Span, Stage, Ticket }

// Whether nothing has changed but this ticket's trays, and it has gained none in a machine that's
// out.
pub spec fn has_switched(before: Bookings, after: Bookings, number: Size) -> Bool {
  after.tickets.size == before.tickets.size
    and identical(after.machines, before.machines)
    and identical(after.eggs, before.eggs)
    and identical(after.used_eggs, before.used_eggs)
    and identical(after.outages, before.outages)
    and every at, ticket in after.tickets {
      was = before.tickets[at]
      identical(ticket, Ticket { ..was, loads: ticket.loads })
        and (was.number == number or identical(ticket, was))
        and every name: Text {
          every day: Int {
            trays_of(ticket, name, day) <= trays_of(was, name, day)
              or rules.is_in_service(after, name, day)
          }
        }
    }
}

// Whether a stage has no trays in a machine on a day, from today on, when that's out.
pub spec fn is_clear(bookings: Bookings, ticket: Ticket, stage: Stage, today: Day) -> Bool {
  every name, load in ticket.loads {
    load.stage != stage or not bookings.is_affected(ticket, name, today)
  }
}

// Whether the eggs in any machine that doesn't affect this stage are still there, in as many trays.
spec fn leaves_the_rest(
  bookings: Bookings,
  before: Ticket,
  after: Ticket,
  stage: Stage,
  today: Day,
) -> Bool {
  every name, load in before.loads {
    (load.stage == stage and bookings.is_affected(before, name, today))
      or (after.loads.get(name) is some(kept)
        and kept.eggs >= load.eggs
        and kept.trays >= load.trays)
  }
}

// The eggs planned for the machines that affect this stage.
spec fn eggs_affected(bookings: Bookings, ticket: Ticket, stage: Stage, today: Day) -> Int {
  ticket.loads.entry_list().sum(entry => {
    is_leaving = entry.value.stage == stage and bookings.is_affected(ticket, entry.key, today)
    if is_leaving { Int(entry.value.eggs) } else { 0 }
  })
}

// A ticket that's set can gain no eggs, so it needs no room for those that it lacks.
spec fn eggs_to_place(bookings: Bookings, ticket: Ticket, stage: Stage, today: Day) -> Int {
  planned = eggs_affected(bookings, ticket, stage, today)
  eggs = ticket.eggs.values().sum()
  fertile = (eggs * ticket.rates.fertile).ceil_div(ticket.rates.set)
  if today <= ticket.schedule.set { return planned }
  min(planned, if stage is :setter { eggs } else { fertile })
}

// The free space in machines that are in service, for what's left of this stage.
spec fn room_for(bookings: Bookings, ticket: Ticket, stage: Stage, today: Day) -> Int {
  whole = ticket.schedule.days_in(stage)
  if today > whole.last { return 0 }
  planner.space_on_hand(bookings, stage, Span { first: max(today, whole.first), last: whole.last })
}

// Switches one stage of the ticket at this position, whole or not at all. Returns the reason if
// it's affected and doesn't fit.
pub fn switch_stage(edit bookings: Bookings, index: Size, stage: Stage, today: Day) -> Shortage? {
  proved require index < bookings.tickets.size

  claim has_switched(old bookings, bookings, (old bookings).tickets[index].number)
  claim result is none or identical(bookings, old bookings)
  claim result is not none or is_clear(old bookings, bookings.tickets[index], stage, today)
  claim leaves_the_rest(
    old bookings,
    (old bookings).tickets[index],
    bookings.tickets[index],
    stage,
    today,
  )

  // Eggs are left in a broken machine only if they don't fit, and the reason has the true numbers.
  spec was = (old bookings).tickets[index]
  spec needed = eggs_to_place(old bookings, was, stage, today)
  spec room = room_for(old bookings, was, stage, today)
  claim if needed <= room {
    result is none
  } else {
    result is some(:space(short_stage, to_place, free))
      and short_stage == stage
      and to_place == needed
      and free == room
  }

  // It places just that many, so a ticket that isn't set keeps a place for all that's planned.
  claim if result is none {
    every other: Stage {
      places(bookings.tickets[index].loads, other)
        == places(was.loads, other)
          + if other == stage { needed - eggs_affected(old bookings, was, stage, today) } else { 0 }
    }
  }

  ticket = bookings.tickets[index]
  if not ticket.loads.any(
    (name, load) => load.stage == stage and bookings.is_affected(ticket, name, today)
  ) {
    return none
  }

  (staying, planned) = split(bookings, ticket, stage, today)
  leaving = if ticket.is_set(today) { min(planned, ticket.eggs_at(stage)) } else { planned }
  prove leaving == needed
  whole = ticket.schedule.days_in(stage)
  rest = Span { first: max(today, whole.first), last: whole.last }
  free = planner.free_space(bookings, stage, rest)
  if free < leaving { return :space(stage, leaving, Int(free)) }

  var added = Map<Text, Load>()
  planner.load_machines(bookings, stage, rest, leaving, edit added)
  from: Day? = if today > whole.first { today } else { none }
  loads = merged(staying, added, from)
  proof switch_keeps_rules(bookings, ticket, stage, staying, added, loads, rest, from)
  proof switch_clears_stage(bookings, ticket, stage, staying, added, loads, rest, from, today)
  bookings.set_loads(index, loads)
  none
}

// Returns the loads that stay where they are, and the number of eggs planned for the others.
fn split(bookings: Bookings, ticket: Ticket, stage: Stage, today: Day) -> (Map<Text, Load>, Int) {
  claim is_split(result.0, bookings, ticket, stage, today)
  claim every other: Stage {
    places(result.0, other)
      == places(ticket.loads, other) - if other == stage { result.1 } else { 0 }
  }

  claim result.1 == eggs_affected(bookings, ticket, stage, today) and result.1 >= 0

  var staying = Map<Text, Load>(), leaving = 0
  for name, load in ticket.loads {
    if load.stage == stage and bookings.is_affected(ticket, name, today) {
      leaving += load.eggs
    } else {
      staying[name] = load
    }
  }

  (staying, leaving)
}

// Adds new trays to any that the batch already has in their machine. With no day, they're held for
// the whole stage.
fn merged(staying: Map<Text, Load>, added: Map<Text, Load>, from: Day?) -> Map<Text, Load> {
  proved require every name, load in added {
    (staying.get(name)?.stage else load.stage) == load.stage
  }

  claim is_merged(result, staying, added, from)
  claim every stage: Stage {
    places(result, stage) == places(staying, stage) + places(added, stage)
  }

  var loads = copy staying
  for name, load in added {
    invariant every other: Text {
      if added.get(other) is some(done) and not _rest.has(other) {
        loads.get(other) is some(both) and is_joined(both, staying.get(other), done, from)
      } else {
        loads.get(other) == staying.get(other)
      }
    }

    invariant every stage: Stage {
      places(loads, stage)
        == places(staying, stage)
          + places(added, stage)
          - _rest.entry_list()
            .sum(entry => if entry.value.stage == stage { entry.value.eggs } else { 0 })
    }

    loads[name] = joined(loads.get(name), load, from)
  }

  loads
}

spec fn is_split(
  staying: Map<Text, Load>,
  bookings: Bookings,
  ticket: Ticket,
  stage: Stage,
  today: Day,
) -> Bool {
  every name: Text {
    is_leaving =
      ticket.loads.get(name)?.stage == stage and bookings.is_affected(ticket, name, today)
    staying.get(name) == if is_leaving { none } else { ticket.loads.get(name) }
  }
}

spec fn is_merged(
  loads: Map<Text, Load>,
  staying: Map<Text, Load>,
  added: Map<Text, Load>,
  from: Day?,
) -> Bool {
  every name: Text {
    if added.get(name) is some(load) {
      loads.get(name) is some(both) and is_joined(both, staying.get(name), load, from)
    } else {
      loads.get(name) == staying.get(name)
    }
  }
}

spec fn is_joined(both: Load, had: Load?, added: Load, from: Day?) -> Bool {
  both.stage == added.stage
    and both.trays == (had?.trays else 0) + added.trays
    and both.eggs == (had?.eggs else 0) + added.eggs
    and (every part in both.late {
      part.from == from or (had is some(load) and load.late.has(part))
    })
    and every day: Int {
      trays_to_come(both, day)
        == (if had is some(load) { trays_to_come(load, day) } else { 0 })
          + if from is some(first) and day < first { Int(added.trays) } else { 0 }
    }
}

fn joined(had: Load?, added: Load, from: Day?) -> Load {
  claim is_joined(result, had, added, from)

  var late: List<LateTrays> = had?.late else []
  if from is some(day) { late.push(LateTrays { from: day, trays: added.trays }) }
  Load {
    stage: added.stage,
    trays: (had?.trays else 0) + added.trays,
    eggs: (had?.eggs else 0) + added.eggs,
    late,
  }
}
