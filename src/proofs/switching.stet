// Shows that the loads which a switch works out can take the place of the old ones.
part of switching

// Whether `loads` are some of the ticket's own, with free trays added for the rest of a stage.
spec fn is_rearranged(
  bookings: Bookings,
  ticket: Ticket,
  stage: Stage,
  staying: Map<Text, Load>,
  added: Map<Text, Load>,
  loads: Map<Text, Load>,
  rest: Span,
  from: Day?,
) -> Bool {
  rules.is_sound(ticket, bookings.machines)
    and rest.last == ticket.schedule.days_in(stage).last
    and rest.first == (from else ticket.schedule.days_in(stage).first)
    and (every name, load in staying { ticket.loads.get(name) == load })
    and (every name, load in added {
      load.stage == stage and planner.is_placed(bookings, name, load, rest)
    })
    and is_merged(loads, staying, added, from)
}

proof fn switch_keeps_rules(
  bookings: Bookings,
  ticket: Ticket,
  stage: Stage,
  staying: Map<Text, Load>,
  added: Map<Text, Load>,
  loads: Map<Text, Load>,
  rest: Span,
  from: Day?,
) {
  require is_rearranged(bookings, ticket, stage, staying, added, loads, rest, from)
  require every other: Stage {
    min(ticket.eggs_at(other), places(ticket.loads, other))
      <= places(loads, other)
      <= places(ticket.loads, other)
  }

  claim rules.can_replace(bookings, ticket, Ticket { ..ticket, loads })

  after = Ticket { ..ticket, loads }
  prove every name, load in loads {
    bookings.machines.get(name) is some(machine)
      and machine.stage == load.stage
      and load.eggs <= load.trays * machine.eggs_per_tray
  } by {
    if added.get(name) is some(new) and bookings.machines.get(name) is some(machine) {
      joined_fits(load, staying.get(name), new, from, machine.eggs_per_tray)
    }
  }

  prove every _, load in loads {
    every part in load.late { part.from <= ticket.schedule.days_in(load.stage).last }
  }

  prove rules.is_sound(after, bookings.machines)
  prove every name: Text {
    every day: Int {
      trays_of(after, name, day) <= trays_of(ticket, name, day)
        or (rest.first <= day <= rest.last
          and added.get(name) is some(new)
          and trays_of(after, name, day) <= trays_of(ticket, name, day) + new.trays)
    }
  }
}

proof fn switch_clears_stage(
  bookings: Bookings,
  ticket: Ticket,
  stage: Stage,
  staying: Map<Text, Load>,
  added: Map<Text, Load>,
  loads: Map<Text, Load>,
  rest: Span,
  from: Day?,
  today: Day,
) {
  require is_rearranged(bookings, ticket, stage, staying, added, loads, rest, from)
  require is_split(staying, bookings, ticket, stage, today)
  require rest.first == max(today, ticket.schedule.days_in(stage).first)

  claim is_clear(bookings, Ticket { ..ticket, loads }, stage, today)
  claim leaves_the_rest(bookings, ticket, Ticket { ..ticket, loads }, stage, today)

  prove every name, _ in added { rules.is_in_service(bookings, name, rest.first) }
}

proof fn joined_fits(both: Load, had: Load?, added: Load, from: Day?, eggs_per_tray: Int) {
  require is_joined(both, had, added, from) and added.eggs <= added.trays * eggs_per_tray
  require if had is some(load) { load.eggs <= load.trays * eggs_per_tray }

  claim both.eggs <= both.trays * eggs_per_tray
}
