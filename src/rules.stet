// What it means for tickets to keep the rules about machines and eggs. These are specs, so they're
// never run. They're kept apart from the code, so that one slip can't change both.
//
// Code that answers to a spec has the same name, as `Bookings.can_book` does for `can_book`. Where
// the clerk needs a reason, it's `obstacle_to_reopening` for `can_reopen`, and so on.
import ./bookings { Bookings, Lot, Machine }
import ./breeds { former_times }
import ./rates { Count }
import ./tickets { Load, Schedule, Span, Stage, Ticket }

// Whether these would keep all of the claims on `Bookings`.
pub spec fn keep_rules(
  machines: Map<Text, Machine>,
  eggs: Map<Lot, Count>,
  tickets: [Ticket],
) -> Bool {
  has_enough_trays(machines, tickets)
    and has_enough_eggs(eggs, tickets)
    and every ticket in tickets { is_sound(ticket, machines) }
}

pub spec fn has_enough_trays(machines: Map<Text, Machine>, tickets: [Ticket]) -> Bool {
  every name: Text {
    every day: Int {
      trays_held(tickets, name, day) <= (machines.get(name)?.trays else 0)
    }
  }
}

pub spec fn has_enough_eggs(eggs: Map<Lot, Count>, tickets: [Ticket]) -> Bool {
  every lot: Lot { eggs_held(tickets, lot) <= (eggs.get(lot) else 0) }
}

pub spec fn is_sound(ticket: Ticket, machines: Map<Text, Machine>) -> Bool {
  has_own_trays(ticket, machines)
    and is_fresh(ticket)
    and has_places(ticket)
    and wastes_no_place(ticket)
    and hatches_on_time(ticket)
}

pub spec fn has_own_trays(ticket: Ticket, machines: Map<Text, Machine>) -> Bool {
  every name, load in ticket.loads {
    machines.get(name) is some(machine)
      and machine.stage == load.stage
      and load.eggs <= load.trays * machine.eggs_per_tray
      and every part in load.late { part.from <= ticket.schedule.days_in(load.stage).last }
  }
}

pub spec fn is_fresh(ticket: Ticket) -> Bool {
  every laid, _ in ticket.eggs { is_fit_to_set(laid, ticket.schedule.set) }
}

pub spec fn is_fit_to_set(laid: Int, set: Int) -> Bool { oldest_fit(set) <= laid <= set }

// Eggs keep for a week. The code has its own `max_storage_days`, which the proofs check against
// this.
pub spec fn oldest_fit(set: Int) -> Int { set - 7 }

pub spec fn has_places(ticket: Ticket) -> Bool {
  eggs = ticket.eggs.values().sum()
  eggs <= places(ticket.loads, :setter)
    and places(ticket.loads, :hatcher) * ticket.rates.set >= eggs * ticket.rates.fertile
}

pub spec fn wastes_no_place(ticket: Ticket) -> Bool {
  places(ticket.loads, :setter) <= ticket.rates.eggs_to_set(ticket.order.ducklings)
    and places(ticket.loads, :hatcher) <= ticket.rates.eggs_to_move(ticket.order.ducklings)
}

pub spec fn hatches_on_time(ticket: Ticket) -> Bool {
  Schedule { set, move, delivery } = ticket.schedule
  breed = ticket.order.breed
  (set + breed.incubation_days == delivery and move + breed.hatcher_days == delivery)
    or former_times.has((breed, delivery - set, delivery - move))
}

spec fn is_filled(ticket: Ticket) -> Bool {
  eggs = ticket.eggs.values().sum()
  eggs * ticket.rates.hatched >= ticket.order.ducklings * ticket.rates.set
    and places(ticket.loads, :setter) == eggs
}

// Whether it has a place for all the eggs that its order needs, even if it's short of them.
pub spec fn has_all_places(ticket: Ticket) -> Bool {
  places(ticket.loads, :setter) >= ticket.rates.eggs_to_set(ticket.order.ducklings)
    and places(ticket.loads, :hatcher) >= ticket.rates.eggs_to_move(ticket.order.ducklings)
}

// Whether the rules would still hold with one more ticket.
pub spec fn can_hold(bookings: Bookings, ticket: Ticket) -> Bool {
  is_sound(ticket, bookings.machines) and can_take_eggs(bookings, ticket) and every name: Text {
    every day: Int {
      trays_held(bookings.tickets, name, day) + trays_of(ticket, name, day)
        <= (bookings.machines.get(name)?.trays else 0)
    }
  }
}

// A new order needs all of its eggs too, and its trays for whole stages, in machines in service.
pub spec fn can_book(bookings: Bookings, ticket: Ticket) -> Bool {
  is_sound(ticket, bookings.machines)
    and is_filled(ticket)
    and can_take_eggs(bookings, ticket)
    and can_take_trays(bookings, ticket)
}

// A ticket that's reopened may be short or switched, but its machines have to be in service too.
pub spec fn can_reopen(bookings: Bookings, ticket: Ticket) -> Bool {
  can_hold(bookings, ticket) and avoids_outages(ticket, bookings)
}

// Whether any trays that a ticket would gain are free, and in machines that are in service.
pub spec fn can_replace(bookings: Bookings, before: Ticket, after: Ticket) -> Bool {
  is_sound(after, bookings.machines) and every name: Text {
    every day: Int {
      gained = trays_of(after, name, day) - trays_of(before, name, day)
      gained <= 0
        or (is_in_service(bookings, name, day)
          and trays_held(bookings.tickets, name, day) + gained
            <= (bookings.machines.get(name)?.trays else 0))
    }
  }
}

pub spec fn can_take_eggs(bookings: Bookings, ticket: Ticket) -> Bool {
  every laid, count in ticket.eggs {
    count <= free_eggs(bookings, Lot { breed: ticket.order.breed, laid })
  }
}

pub spec fn can_take_trays(bookings: Bookings, ticket: Ticket) -> Bool {
  every name, load in ticket.loads {
    load.late.is_empty()
      and load.trays <= free_trays(bookings, name, ticket.schedule.days_in(load.stage))
  }
}

pub spec fn avoids_outages(ticket: Ticket, bookings: Bookings) -> Bool {
  every name, _ in ticket.loads {
    every day: Int {
      if trays_of(ticket, name, day) > 0 { is_in_service(bookings, name, day) }
    }
  }
}

pub spec fn is_in_service(bookings: Bookings, name: Str, day: Int) -> Bool {
  outage = bookings.outages.get(name) else return true
  outage is :back_on(back) and back <= day
}

pub spec fn free_eggs(bookings: Bookings, lot: Lot) -> Int {
  max(
    0,
    (bookings.eggs.get(lot) else 0) - eggs_held(bookings.tickets, lot) - bookings.eggs_used(lot),
  )
}

// The trays that a machine has free on every one of these days.
pub spec fn free_trays(bookings: Bookings, name: Str, span: Span) -> Int {
  if not is_in_service(bookings, name, span.first) { return 0 }
  (bookings.machines.get(name)?.trays else 0)
    - peak_trays(bookings.tickets, name, span.first, span.last)
}

pub spec fn peak_trays(tickets: [Ticket], name: Str, first: Int, last: Int) -> Int {
  decreases last - first
  claim every day in first..=last { trays_held(tickets, name, day) <= result }
  claim last < first or any day in first..=last { trays_held(tickets, name, day) == result }

  on_last = trays_held(tickets, name, last)
  if last <= first { on_last } else { max(peak_trays(tickets, name, first, last - 1), on_last) }
}

pub spec fn trays_held(tickets: [Ticket], name: Str, day: Int) -> Int {
  tickets.sum(ticket => trays_of(ticket, name, day))
}

pub spec fn trays_of(ticket: Ticket, name: Str, day: Int) -> Int {
  load = ticket.loads.get(name) else return 0
  is_inside = match load.stage {
    :setter => ticket.schedule.set <= day <= ticket.schedule.move
    :hatcher => ticket.schedule.move <= day <= ticket.schedule.delivery
  }

  if is_inside { load.trays - trays_to_come(load, day) } else { 0 }
}

pub spec fn trays_to_come(load: Load, day: Int) -> Int {
  claim 0 <= result <= load.trays

  load.late.sum(part => if part.from > day { Int(part.trays) } else { 0 })
}

pub spec fn eggs_held(tickets: [Ticket], lot: Lot) -> Int {
  tickets.sum(ticket => eggs_of(ticket, lot))
}

pub spec fn eggs_of(ticket: Ticket, lot: Lot) -> Int {
  if ticket.order.breed == lot.breed { ticket.eggs.get(lot.laid) else 0 } else { 0 }
}

pub spec fn places(loads: Map<Text, Load>, stage: Stage) -> Int {
  loads.values().sum(load => if load.stage == stage { load.eggs } else { 0 })
}
