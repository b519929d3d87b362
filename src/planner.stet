// Decides whether an order fits on a day, and which eggs and machines it gets.
import ./bookings { Bookings, Lot, Machine }
import ./breeds { Breed }
import ./days { Day }
import ./rates { Count, Rates }
import ./tickets { Load, Order, Schedule, Stage, Ticket, max_storage_days }

pub data Request { order: Order, rates: Rates, today: Day }

// A reason that an order doesn't fit. The numbers count eggs.
pub type Shortage =
  | time
  | eggs(needed: Int, free: Int)
  | space(stage: Stage, needed: Int, free: Int)

// Returns every reason that the order can't be delivered on this day.
pub fn shortages(bookings: Bookings, request: Request, delivery: Day) -> List<Shortage> {
  Request { order, rates, today } = request
  schedule = Schedule.for_delivery(delivery, order.breed, today) else return [:time]
  var found = List<Shortage>()

  to_set = order.eggs_for(:setter, rates)
  fresh = fresh_eggs(bookings, order.breed, schedule.set)
  if fresh < to_set { found.push(:eggs(to_set, fresh)) }

  for stage in Stage.all {
    needed = order.eggs_for(stage, rates)
    free = rooms(bookings, stage, schedule).sum(room => room.eggs)
    if free < needed { found.push(:space(stage, needed, free)) }
  }

  found
}

pub fn fits(bookings: Bookings, request: Request, delivery: Day) -> Bool {
  claim if result { has_eggs_for(bookings, request.order.breed, delivery) }

  shortages(bookings, request, delivery).is_empty()
}

spec fn has_eggs_for(bookings: Bookings, breed: Breed, delivery: Int) -> Bool {
  any lot, _ in bookings.eggs { serves(lot, breed, delivery) }
}

spec fn serves(lot: Lot, breed: Breed, delivery: Int) -> Bool {
  lot.breed == breed and 0 <= delivery - breed.incubation_days - lot.laid <= max_storage_days
}

// Returns the day nearest to the one wanted on which the order fits, which may be that day itself.
pub fn nearest_day(bookings: Bookings, request: Request) -> Day? {
  claim if result is some(day) { fits(bookings, request, day) }
  claim every other: Day {
    if fits(bookings, request, other) returns does_fit {
      not does_fit or is_as_good(result, other, request.order.wanted)
    }
  }

  var best: Day? = none
  candidates = days_with_eggs(bookings, request.order.breed)
  for day in candidates {
    invariant every other in candidates {
      if fits(bookings, request, other) returns does_fit {
        _rest.has(other) or not does_fit or is_as_good(best, other, request.order.wanted)
      }
    }

    if best is some(found) and not is_nearer(day, found, request.order.wanted) { continue }
    if fits(bookings, request, day) { best = day }
  }

  best
}

spec fn is_as_good(offer: Day?, other: Day, wanted: Day) -> Bool {
  offer is some(day) and (day - wanted).abs() <= (other - wanted).abs()
}

// Of two days that are as near, the later wins, since a farmer's brooder may not be ready early.
fn is_nearer(day: Day, other: Day, wanted: Day) -> Bool {
  (distance, other_distance) = ((day - wanted).abs(), (other - wanted).abs())
  distance < other_distance or (distance == other_distance and day > other)
}

// Returns the delivery days that some lot of eggs could serve. No other day can fit, so the search
// needs no limit of its own.
fn days_with_eggs(bookings: Bookings, breed: Breed) -> Set<Day> {
  claim every day: Day {
    if has_eggs_for(bookings, breed, day) { result.has(day) }
  }

  var found = Set<Day>()
  for lot, _ in bookings.eggs {
    if lot.breed == breed { add_days_served(lot, edit found) }
  }

  found
}

fn add_days_served(lot: Lot, edit days: Set<Day>) {
  claim every day: Day {
    days.has(day) == ((old days).has(day) or serves(lot, lot.breed, day))
  }

  first = lot.laid + lot.breed.incubation_days
  for number in first..first + max_storage_days + 1 {
    if Day.of(number) is some(day) { days.add(day) }
  }
}

// Writes the ticket for a day that has no shortages.
pub fn write_ticket(bookings: Bookings, request: Request, delivery: Day, number: Size) -> Ticket {
  Request { order, rates, today } = request
  schedule = Schedule.for_delivery(delivery, order.breed, today) else panic("there's time")
  var ticket = Ticket { number, order, rates, schedule, eggs: Map(), loads: Map() }
  pick_eggs(bookings, edit ticket)
  for stage in Stage.all { load_machines(bookings, stage, edit ticket) }
  ticket
}

// Counts the eggs that nobody has been promised, and that are fit to set on this day.
fn fresh_eggs(bookings: Bookings, breed: Breed, set: Day) -> Int {
  claim if result > 0 { has_eggs_for(bookings, breed, set + breed.incubation_days) }

  var total = 0
  for laid in set - max_storage_days..=set { total += bookings.free_eggs(Lot { breed, laid }) }
  total
}

// Takes the oldest eggs first, since they're the next to spoil.
fn pick_eggs(bookings: Bookings, edit ticket: Ticket) {
  var left: Int = ticket.eggs_for(:setter)
  set = ticket.schedule.set
  for laid in set - max_storage_days..=set {
    count = min(left, bookings.free_eggs(Lot { breed: ticket.order.breed, laid }))
    if count > 0 { ticket.eggs[laid] = count }
    left -= count
  }
}

// How many eggs fit in the trays that a machine has free on every day of a stage.
data Room { name: Str, eggs_per_tray: Count, eggs: Int }

fn rooms(bookings: Bookings, stage: Stage, schedule: Schedule) -> List<Room> {
  var found = List<Room>()
  for name, machine in bookings.machines {
    if machine.stage != stage { continue }
    trays = machine.trays - bookings.peak_trays(name, schedule.days_in(stage))
    found.push(Room {
      name,
      eggs_per_tray: machine.eggs_per_tray,
      eggs: trays * machine.eggs_per_tray,
    })
  }

  found
}

// Keeps the batch together in the first machine that can hold it all. If none can, it fills the
// one with the most room, and places the rest in the same way.
fn load_machines(bookings: Bookings, stage: Stage, edit ticket: Ticket) {
  var left: Int = ticket.eggs_for(stage), unused = rooms(bookings, stage, ticket.schedule)
  while left > 0 {
    index = unused.find_where(room => room.eggs >= left)
      else unused.find_max_by(room => room.eggs)
      else panic("there's space")
    room = unused.remove(index)
    eggs = min(left, room.eggs)
    ticket.loads[room.name] = Load { stage, trays: eggs.ceil_div(room.eggs_per_tray), eggs }
    left -= eggs
  }
}
