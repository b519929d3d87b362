// Decides whether an order fits on a day, and which eggs and machines it gets.
part proofs/planner

import ./bookings { Bookings, Lot, Machine }
import ./breeds { Breed }
import ./days { Day }
import ./rates { Count, Rates }
import ./rules { is_fit_to_set, oldest_fit, places }
import ./tickets { Load, Order, Schedule, Span, Stage, Ticket, max_storage_days }

pub data Request { order: Order, rates: Rates, today: Day }

// A reason that an order doesn't fit. The numbers count eggs.
pub type Shortage =
  | time
  | eggs(needed: Int, free: Int)
  | space(stage: Stage, needed: Int, free: Int)

// What it means for an order to fit on a day: there's time to hatch it, and enough eggs and space
// that nobody has been promised.
pub spec fn can_deliver(bookings: Bookings, request: Request, delivery: Day) -> Bool {
  Request { order, rates, today } = request
  Schedule.for_delivery(delivery, order.breed, today) is some(schedule)
    and eggs_on_hand(bookings, order.breed, schedule.set) >= rates.eggs_to_set(order.ducklings)
    and space_on_hand(bookings, :setter, schedule.days_in(:setter))
      >= rates.eggs_to_set(order.ducklings)
    and space_on_hand(bookings, :hatcher, schedule.days_in(:hatcher))
      >= rates.eggs_to_move(order.ducklings)
}

spec fn eggs_on_hand(bookings: Bookings, breed: Breed, set: Day) -> Int {
  range_list(oldest_fit(set), set + 1).sum(laid => left_from(bookings, breed, laid))
}

spec fn left_from(bookings: Bookings, breed: Breed, laid: Int) -> Int {
  if Day.of(laid) is some(day) { rules.free_eggs(bookings, Lot { breed, laid: day }) } else { 0 }
}

pub spec fn space_on_hand(bookings: Bookings, stage: Stage, span: Span) -> Int {
  bookings.machines.entry_list().sum(entry => space_in(bookings, entry.key, stage, span))
}

spec fn space_in(bookings: Bookings, name: Str, stage: Stage, span: Span) -> Int {
  machine = bookings.machines.get(name) else return 0
  if machine.stage != stage { return 0 }
  rules.free_trays(bookings, name, span) * machine.eggs_per_tray
}

// Returns every reason that the order can't be delivered on this day.
pub fn shortages(bookings: Bookings, request: Request, delivery: Day) -> List<Shortage> {
  claim result.is_empty() == can_deliver(bookings, request, delivery)
  claim never panics

  Request { order, rates, today } = request
  schedule = Schedule.for_delivery(delivery, order.breed, today) else return [:time]
  var found = List<Shortage>()

  to_set = order.eggs_for(:setter, rates)
  fresh = fresh_eggs(bookings, order.breed, schedule.set)
  if fresh < to_set { found.push(:eggs(to_set, fresh)) }

  for stage in Stage.all {
    needed = order.eggs_for(stage, rates)
    free = free_space(bookings, stage, schedule.days_in(stage))
    if free < needed { found.push(:space(stage, needed, Int(free))) }
  }

  found
}

pub fn fits(bookings: Bookings, request: Request, delivery: Day) -> Bool {
  claim result == can_deliver(bookings, request, delivery)
  claim never panics

  shortages(bookings, request, delivery).is_empty()
}

spec fn has_a_lot_for(bookings: Bookings, breed: Breed, delivery: Int) -> Bool {
  any lot, _ in bookings.eggs { serves(lot, breed, delivery) }
}

spec fn serves(lot: Lot, breed: Breed, delivery: Int) -> Bool {
  lot.breed == breed and is_fit_to_set(lot.laid, delivery - breed.incubation_days)
}

// Returns the day nearest to the one wanted on which the order fits, which may be that day itself.
pub fn nearest_day(bookings: Bookings, request: Request) -> Day? {
  claim if result is some(day) { can_deliver(bookings, request, day) }
  claim every other: Day {
    if can_deliver(bookings, request, other) { is_as_good(result, other, request.order.wanted) }
  }

  claim never panics

  var best: Day? = none
  candidates = days_with_eggs(bookings, request.order.breed)
  prove every other: Day {
    if can_deliver(bookings, request, other) { candidates.has(other) }
  } by {
    delivery_needs_eggs(bookings, request, other)
  }

  for day in candidates {
    invariant every other in candidates {
      if can_deliver(bookings, request, other) {
        _rest.has(other) or is_as_good(best, other, request.order.wanted)
      }
    }

    if best is some(found) and not is_nearer(day, found, request.order.wanted) { continue }
    if fits(bookings, request, day) { best = day }
  }

  best
}

// Whether the offer is nearer than the other day, or is as near and no earlier.
pub spec fn is_as_good(offer: Day?, other: Day, wanted: Day) -> Bool {
  day = offer else return false
  (day - wanted).abs() <= (other - wanted).abs() and (day >= other or day + other != 2 * wanted)
}

proof fn delivery_needs_eggs(bookings: Bookings, request: Request, delivery: Day) {
  claim if can_deliver(bookings, request, delivery) {
    has_a_lot_for(bookings, request.order.breed, delivery)
  }

  breed = request.order.breed
  set = delivery - breed.incubation_days
  if not has_a_lot_for(bookings, breed, delivery) {
    prove every laid in range_list(oldest_fit(set), set + 1) {
      left_from(bookings, breed, laid) <= 0
    }
  }
}

// Of two days that are as near, the later wins, since a farmer's brooder may not be ready early.
fn is_nearer(day: Day, other: Day, wanted: Day) -> Bool {
  (distance, other_distance) = ((day - wanted).abs(), (other - wanted).abs())
  distance < other_distance or (distance == other_distance and day > other)
}

// Returns the delivery days that some lot of eggs could serve. No other day can fit, so the search
// needs no limit of its own.
fn days_with_eggs(bookings: Bookings, breed: Breed) -> Set<Day> {
  claim every day: Day {
    if has_a_lot_for(bookings, breed, day) { result.has(day) }
  }

  var found = Set<Day>()
  for lot, _ in bookings.eggs {
    if lot.breed == breed { add_days_served(lot, edit found) }
  }

  found
}

fn add_days_served(lot: Lot, edit days: Set<Day>) {
  claim every day: Day {
    days.has(day) == ((old days).has(day) or serves(lot, lot.breed, day))
  }

  first = lot.laid + lot.breed.incubation_days
  for number in first..first + max_storage_days + 1 {
    if Day.of(number) is some(day) { days.add(day) }
  }
}

// Writes the ticket for a day that has no shortages.
pub fn write_ticket(bookings: Bookings, request: Request, delivery: Day, number: Size) -> Ticket {
  proved require can_deliver(bookings, request, delivery)

  claim result.number == number and result.order == request.order and result.rates == request.rates
  claim result.schedule == Schedule.for_delivery(delivery, request.order.breed, request.today)
  claim rules.can_book(bookings, result) and wastes_no_tray(result, bookings)
  claim never panics

  Request { order, rates, today } = request
  schedule = Schedule.for_delivery(delivery, order.breed, today) else panic("there's time")
  eggs = pick_eggs(bookings, order.breed, schedule.set, order.eggs_for(:setter, rates))
  var loads = Map<Text, Load>()
  (in_setter, in_hatcher) = (schedule.days_in(:setter), schedule.days_in(:hatcher))
  load_machines(bookings, :setter, in_setter, order.eggs_for(:setter, rates), edit loads)
  load_machines(bookings, :hatcher, in_hatcher, order.eggs_for(:hatcher, rates), edit loads)
  Ticket { number, order, rates, schedule, eggs, loads }
}

// Whether the ticket needs every tray that it takes. Any more would turn other farmers away.
pub spec fn wastes_no_tray(ticket: Ticket, bookings: Bookings) -> Bool {
  every name, load in ticket.loads {
    bookings.machines.get(name) is some(machine)
      and (load.trays - 1) * machine.eggs_per_tray < load.eggs
  }
}

// Counts the eggs that nobody has been promised, and that are fit to set on this day.
fn fresh_eggs(bookings: Bookings, breed: Breed, set: Day) -> Int {
  claim result == eggs_on_hand(bookings, breed, set)

  var total = 0
  for laid in set - max_storage_days..set + 1 { total += free_from(bookings, breed, laid) }

  total
}

fn free_from(bookings: Bookings, breed: Breed, laid: Int) -> Int {
  claim result == left_from(bookings, breed, laid) and 0 <= result <= rates.max_count

  bookings.free_eggs(Lot { breed, laid: Day.of(laid) else return 0 })
}

// Takes the oldest eggs first, since they're the next to spoil.
fn pick_eggs(bookings: Bookings, breed: Breed, set: Day, needed: Size) -> Map<Day, Count> {
  claim result.values().sum() == min(needed, eggs_on_hand(bookings, breed, set))
  claim every laid, count in result {
    is_fit_to_set(laid, set) and count <= rules.free_eggs(bookings, Lot { breed, laid })
  }

  var picked = Map<Day, Count>(), left: Int = needed
  for laid in set - max_storage_days..set + 1 {
    invariant left == max(
      0,
      needed - range_list(oldest_fit(set), laid).sum(day => left_from(bookings, breed, day)),
    )
    invariant picked.values().sum() + left == needed
    invariant every day, count in picked {
      oldest_fit(set) <= day < laid and count <= rules.free_eggs(bookings, Lot { breed, laid: day })
    }

    count = min(left, free_from(bookings, breed, laid))
    if count > 0 { picked[laid] = count }
    left -= count
  }

  picked
}

// How many eggs fit in the trays that a machine has free on every day of a span.
data Room { name: Str, eggs_per_tray: Count, eggs: Size }

spec fn is_room(room: Room, bookings: Bookings, stage: Stage, span: Span) -> Bool {
  bookings.machines.get(room.name) is some(machine)
    and machine.stage == stage
    and machine.eggs_per_tray == room.eggs_per_tray
    and room.eggs == rules.free_trays(bookings, room.name, span) * room.eggs_per_tray
    and rules.free_trays(bookings, room.name, span) <= rates.max_count
}

spec fn are_apart(rooms: [Room]) -> Bool {
  every i in 0..rooms.size {
    every j in 0..i { rooms[i].name != rooms[j].name }
  }
}

// Nothing limits the number of machines, so an Int could overflow.
pub fn free_space(bookings: Bookings, stage: Stage, span: Span) -> i128 {
  claim result == space_on_hand(bookings, stage, span) and result >= 0

  rooms(bookings, stage, span).sum(room => i128(room.eggs))
}

fn rooms(bookings: Bookings, stage: Stage, span: Span) -> List<Room> {
  claim result.sum(room => room.eggs) == space_on_hand(bookings, stage, span)
  claim every room in result { is_room(room, bookings, stage, span) }
  claim are_apart(result)

  var found = List<Room>()
  for name, machine in bookings.machines {
    invariant every room in found {
      is_room(room, bookings, stage, span) and not _rest.has(room.name)
    }

    if machine.stage != stage { continue }
    trays = bookings.free_trays(name, span)
    found.push(Room {
      name,
      eggs_per_tray: machine.eggs_per_tray,
      eggs: trays * machine.eggs_per_tray,
    })
  }

  found
}

// Keeps the batch together in the first machine that can hold it all. If none can, it fills the
// one with the most room, and places the rest in the same way.
pub fn load_machines(
  bookings: Bookings,
  stage: Stage,
  span: Span,
  needed: Size,
  edit loads: Map<Text, Load>,
) {
  proved require needed <= space_on_hand(bookings, stage, span)
  proved require every name, load in loads {
    load.stage != stage and bookings.machines.get(name)?.stage == load.stage
  }

  claim every name, load in loads {
    if load.stage == stage {
      is_placed(bookings, name, load, span)
    } else {
      (old loads).get(name) == load
    }
  }

  claim every other: Stage {
    places(loads, other) == places(old loads, other) + if other == stage { Int(needed) } else { 0 }
  }

  claim never panics

  var left: Int = needed, unused = rooms(bookings, stage, span)
  while left > 0 {
    // There's always room for the rest, which is why this can't run out of machines.
    invariant 0 <= left <= unused.sum(room => room.eggs)
    invariant are_apart(unused)
    invariant every room in unused {
      is_room(room, bookings, stage, span) and not loads.has(room.name)
    }

    invariant every other: Stage {
      places(loads, other)
        == places(old loads, other) + if other == stage { needed - left } else { 0 }
    }

    index = best_room(unused, left)
    room = unused.remove(index)
    eggs = min(left, room.eggs)
    trays = eggs.ceil_div(room.eggs_per_tray)
    loads[room.name] = Load { stage, trays, eggs }
    left -= eggs
  }
}

fn best_room(rooms: [Room], eggs: Int) -> Size {
  proved require 0 < eggs <= rooms.sum(room => room.eggs)

  claim result < rooms.size and rooms[result].eggs > 0
  claim never panics

  rooms.find_where(room => room.eggs >= eggs)
    else rooms.find_max_by(room => room.eggs)
    else panic("there's space")
}

pub spec fn is_placed(bookings: Bookings, name: Str, load: Load, span: Span) -> Bool {
  bookings.machines.get(name) is some(machine)
    and machine.stage == load.stage
    and (load.trays - 1) * machine.eggs_per_tray < load.eggs <= load.trays * machine.eggs_per_tray
    and load.trays <= rules.free_trays(bookings, name, span)
    and load.late.is_empty()
}
