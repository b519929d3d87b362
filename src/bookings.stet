// The machines, the eggs, and the open tickets that they're promised to. Nothing else can change
// them, so the claims here hold for the whole program.
import ./breeds { Breed, former_times }
import ./days { Day }
import ./rates { Count }
import ./tickets { Load, Schedule, Span, Stage, Ticket }

pub data Machine { stage: Stage, trays: Count, eggs_per_tray: Count }

// One breed's eggs from one day.
pub data Lot { breed: Breed, laid: Day }

pub type Bookings {
  // By name.
  pub readonly machines: Map<Text, Machine>,
  pub readonly eggs: Map<Lot, Count>,
  pub readonly tickets: List<Ticket>,
}
  // No machine is booked beyond its tray count on any day.
  claim every name: Text {
    every day: Int {
      trays_held(@tickets, name, day) <= (@machines.get(name)?.trays else 0)
    }
  }
  // No egg is promised twice.
  claim every lot: Lot { eggs_held(@tickets, lot) <= (@eggs.get(lot) else 0) }
  // Each batch fits in trays of its own, in machines of the right kind.
  claim every ticket in @tickets { has_own_trays(ticket, @machines) }
  // Each ticket has all the eggs that it needs, and a place for them.
  claim every ticket in @tickets { is_filled(ticket) }
  // Each ticket's eggs are set and moved in time to hatch on delivery day.
  claim every ticket in @tickets { hatches_on_time(ticket) }

spec fn trays_held(tickets: [Ticket], name: Str, day: Int) -> Int {
  tickets.sum(ticket => trays_of(ticket, name, day))
}

spec fn trays_of(ticket: Ticket, name: Str, day: Int) -> Int {
  load = ticket.loads.get(name) else return 0
  is_inside = match load.stage {
    :setter => ticket.schedule.set <= day <= ticket.schedule.move
    :hatcher => ticket.schedule.move <= day <= ticket.schedule.delivery
  }

  if is_inside { load.trays } else { 0 }
}

spec fn eggs_held(tickets: [Ticket], lot: Lot) -> Int {
  tickets.sum(ticket => eggs_of(ticket, lot))
}

spec fn eggs_of(ticket: Ticket, lot: Lot) -> Int {
  if ticket.order.breed == lot.breed { ticket.eggs.get(lot.laid) else 0 } else { 0 }
}

spec fn has_own_trays(ticket: Ticket, machines: Map<Text, Machine>) -> Bool {
  every name, load in ticket.loads {
    machines.get(name) is some(machine)
      and machine.stage == load.stage
      and load.eggs <= load.trays * machine.eggs_per_tray
  }
}

spec fn is_filled(ticket: Ticket) -> Bool {
  eggs = ticket.eggs.values().sum()
  eggs * ticket.rates.hatched >= ticket.order.ducklings * ticket.rates.set
    and (every laid, _ in ticket.eggs { ticket.schedule.set - 7 <= laid <= ticket.schedule.set })
    and places(ticket, :setter) == eggs
    and places(ticket, :hatcher) * ticket.rates.set >= eggs * ticket.rates.fertile
}

spec fn places(ticket: Ticket, stage: Stage) -> Int {
  ticket.loads.values().sum(load => if load.stage == stage { load.eggs } else { 0 })
}

spec fn hatches_on_time(ticket: Ticket) -> Bool {
  Schedule { set, move, delivery } = ticket.schedule
  breed = ticket.order.breed
  (set + breed.incubation_days == delivery and move + breed.hatcher_days == delivery)
    or former_times.has((breed, delivery - set, delivery - move))
}

pub data DoesNotFit { ticket: Size }

// Books the tickets one by one. This is also how machines and eggs are changed, so that a change
// can't take away what's promised.
pub fn Bookings.new(
  take machines: Map<Text, Machine>,
  take eggs: Map<Lot, Count>,
  tickets: [Ticket],
) -> Bookings {
  claim if succeeds {
    identical(result.machines, old machines)
      and identical(result.eggs, old eggs)
      and identical(result.tickets[..], tickets)
  }

  var bookings = Bookings { machines, eggs, tickets: [] }
  for ticket in tickets { bookings.add(ticket) }
  bookings
}

pub fn Bookings.add(edit self, take ticket: Ticket) {
  // A new order leaves the other tickets as they were, and makes no eggs or trays appear.
  claim identical(@tickets, if succeeds { old @tickets + [old ticket] } else { old @tickets })
  claim identical(@machines, old @machines) and identical(@eggs, old @eggs)

  if not (ticket.is_complete()
      and ticket.has_breeds_times()
      and @has_eggs_for(ticket)
      and @has_trays_for(ticket)) {
    fail DoesNotFit { ticket: ticket.number }
  }

  @tickets.push(ticket)
}

// Frees all that the ticket at this position holds.
pub fn Bookings.remove(edit self, index: Size) -> Ticket {
  require index < @tickets.size

  claim identical(@tickets[..], (old @tickets).without(index))

  @tickets.remove(index)
}

pub fn Bookings.trays_booked(self, name: Str, day: Int) -> Int {
  claim result == trays_held(@tickets, name, day)

  @tickets.sum(ticket => ticket.trays_in(name, day))
}

// Returns the most trays that are booked on any of these days.
pub fn Bookings.peak_trays(self, name: Str, span: Span) -> Int {
  claim every day in span.first..=span.last { trays_held(@tickets, name, day) <= result }
  claim any day in span.first..=span.last { trays_held(@tickets, name, day) == result }

  var peak = @trays_booked(name, span.last)
  for day in span.first..span.last { peak = max(peak, @trays_booked(name, day)) }
  peak
}

pub fn Bookings.free_eggs(self, lot: Lot) -> Int {
  claim result == (@eggs.get(lot) else 0) - eggs_held(@tickets, lot)

  (@eggs.get(lot) else 0) - @tickets.sum(ticket => ticket.eggs_from(lot.breed, lot.laid))
}

fn Bookings.has_eggs_for(self, ticket: Ticket) -> Bool {
  ticket.eggs.all((laid, count) => count <= @free_eggs(Lot { breed: ticket.order.breed, laid }))
}

fn Bookings.has_trays_for(self, ticket: Ticket) -> Bool {
  ticket.loads.all((name, load) => @can_take(name, load, ticket.schedule.days_in(load.stage)))
}

fn Bookings.can_take(self, name: Str, load: Load, span: Span) -> Bool {
  machine = @machines.get(name) else return false
  machine.stage == load.stage
    and load.eggs <= load.trays * machine.eggs_per_tray
    and @peak_trays(name, span) + load.trays <= machine.trays
}
