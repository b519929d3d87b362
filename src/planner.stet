// Decides whether an order fits on a day, and which eggs and machines it gets.
import ./bookings { Bookings, Lot, Machine }
import ./breeds { Breed }
import ./days { Day }
import ./rates { Count, Rates }
import ./tickets { Load, Order, Schedule, Stage, Ticket, max_storage_days }

pub data Request { order: Order, rates: Rates, today: Day }

// A reason that an order doesn't fit. The numbers count eggs.
pub type Shortage =
  | time
  | eggs(needed: Int, free: Int)
  | space(stage: Stage, needed: Int, free: Int)

// Returns every reason that the order can't be delivered on this day.
pub fn shortages(bookings: Bookings, request: Request, delivery: Day) -> List<Shortage> {
  Request { order, rates, today } = request
  schedule = Schedule.for_delivery(delivery, order.breed, today) else return [:time]
  var found = List<Shortage>()

  to_set = order.eggs_for(:setter, rates)
  fresh = fresh_eggs(bookings, order.breed, schedule.set)
  if fresh < to_set { found.push(:eggs(to_set, fresh)) }

  for stage in Stage.all {
    needed = order.eggs_for(stage, rates)
    free = rooms(bookings, stage, schedule).sum(room => room.eggs)
    if free < needed { found.push(:space(stage, needed, free)) }
  }

  found
}

// Writes the ticket for a day that has no shortages.
pub fn write_ticket(bookings: Bookings, request: Request, delivery: Day, number: Size) -> Ticket {
  Request { order, rates, today } = request
  schedule = Schedule.for_delivery(delivery, order.breed, today) else panic("there's time")
  var ticket = Ticket { number, order, rates, schedule, eggs: Map(), loads: Map() }
  pick_eggs(bookings, edit ticket)
  for stage in Stage.all { load_machines(bookings, stage, edit ticket) }
  ticket
}

// Counts the eggs that nobody has been promised, and that are fit to set on this day.
fn fresh_eggs(bookings: Bookings, breed: Breed, set: Day) -> Int {
  var total = 0
  for laid in set - max_storage_days..=set { total += bookings.free_eggs(Lot { breed, laid }) }
  total
}

// Takes the oldest eggs first, since they're the next to spoil.
fn pick_eggs(bookings: Bookings, edit ticket: Ticket) {
  var left: Int = ticket.eggs_for(:setter)
  set = ticket.schedule.set
  for laid in set - max_storage_days..=set {
    count = min(left, bookings.free_eggs(Lot { breed: ticket.order.breed, laid }))
    if count > 0 { ticket.eggs[laid] = count }
    left -= count
  }
}

// How many eggs fit in the trays that a machine has free on every day of a stage.
data Room { name: Str, eggs_per_tray: Count, eggs: Int }

fn rooms(bookings: Bookings, stage: Stage, schedule: Schedule) -> List<Room> {
  var found = List<Room>()
  for name, machine in bookings.machines {
    if machine.stage != stage { continue }
    trays = machine.trays - bookings.peak_trays(name, schedule.days_in(stage))
    found.push(Room {
      name,
      eggs_per_tray: machine.eggs_per_tray,
      eggs: trays * machine.eggs_per_tray,
    })
  }

  found
}

// Keeps the batch together in the first machine that can hold it all. If none can, it fills the
// one with the most room, and places the rest in the same way.
fn load_machines(bookings: Bookings, stage: Stage, edit ticket: Ticket) {
  var left: Int = ticket.eggs_for(stage), unused = rooms(bookings, stage, ticket.schedule)
  while left > 0 {
    index = unused.find_where(room => room.eggs >= left)
      else unused.find_max_by(room => room.eggs)
      else panic("there's space")
    room = unused.remove(index)
    eggs = min(left, room.eggs)
    ticket.loads[room.name] = Load { stage, trays: eggs.ceil_div(room.eggs_per_tray), eggs }
    left -= eggs
  }
}
