// A slow, plain hatchery, written from SPEC.md and NOTES.md. It keeps a wall chart with a line for
// each machine and lot, counts up where the program divides, and tries every day in turn.
import ./bookings { Machine }
import ./breeds { Breed }
import ./rates { Batch }
import ./tickets { Load, Stage, Ticket }

// No test's eggs can serve a delivery after this.
const last_day = 200

// Some of a ticket's eggs, in trays of one machine from the first day to the last.
pub data Stay {
  ticket: Size,
  machine: Text,
  stage: Stage,
  first: Int,
  last: Int,
  trays: Int,
  eggs: Int,
}

pub data Model {
  machines: List<(Text, Machine)> = [],
  open: List<Ticket> = [],
  tickets_written: Int = 0,
  stays: List<Stay> = [],
  // By number, with the trays that each had.
  canceled: Map<Size, (Ticket, List<Stay>)> = Map(),
  // The numbers of the tickets that were switched with fewer eggs than planned.
  reduced: Set<Size> = Set(),
  // By name and day.
  used_trays: Map<(Text, Int), Int> = Map(),
  // Each machine's first day back in service, by name.
  back_on: Map<Text, Int> = Map(),
  // By breed and day.
  laid: Map<(Breed, Int), Int> = Map(),
  promised: Map<(Breed, Int), Int> = Map(),
  // The eggs of hatched and lost tickets.
  used: Map<(Breed, Int), Int> = Map(),
  // In the order of their hatch days.
  batches: List<Batch> = [],
}

// The days in a setter, and then in a hatcher.
fn stage_lengths(breed: Breed) -> (Int, Int) {
  match breed {
    :muscovy => (31, 4)
    :mule => (29, 3)
    :khaki_campbell | :pak_nam | :pekin => (25, 3)
  }
}

// Returns the first and last days.
pub fn days_in(stage: Stage, breed: Breed, delivery: Int) -> (Int, Int) {
  (in_setter, in_hatcher) = stage_lengths(breed)
  move = delivery - in_hatcher
  if stage is :setter { (move - in_setter, move) } else { (move, delivery) }
}

pub fn Model.add_batch(edit self, batch: Batch) {
  earlier = @batches.filter(other => other.hatch_day <= batch.hatch_day)
  later = @batches.filter(other => other.hatch_day > batch.hatch_day)
  @batches = earlier + [batch] + later
}

// Returns how many eggs were set, were fertile and hatched.
pub fn Model.recent(self, breed: Breed) -> (Int, Int, Int) {
  var set = 0, fertile = 0, hatched = 0, counted = 0
  for _, batch in reverse @batches {
    if batch.breed != breed or counted == 5 { continue }
    (set, fertile, hatched) = (set + batch.set, fertile + batch.fertile, hatched + batch.hatched)
    counted += 1
  }

  if counted == 0 { return (100, breed.usual_fertile, breed.usual_hatched) }
  (set, fertile, hatched)
}

// Returns the eggs to set and to move.
pub fn Model.eggs_needed(self, breed: Breed, ducklings: Int) -> (Int, Int) {
  (set, fertile, hatched) = @recent(breed)
  var to_set = 0, to_move = 0
  while to_set * hatched < ducklings * set { to_set += 1 }
  while to_move * set < to_set * fertile { to_move += 1 }
  (to_set, to_move)
}

pub fn Model.is_out(self, name: Str, day: Int) -> Bool {
  @back_on.get(name) is some(back) and day < back
}

pub fn Model.affected(self, name: Str, today: Int) -> List<Size> {
  var numbers = List<Size>()
  for stay in @stays {
    if stay.machine != name { continue }
    for day in stay.first..=stay.last {
      if day >= today and @is_out(name, day) { numbers.push_unique(stay.ticket) }
    }
  }

  numbers.sorted()
}

fn Model.room(self, stage: Stage, breed: Breed, delivery: Int) -> Int {
  (first, last) = days_in(stage, breed, delivery)
  @rooms(stage, first, last).sum(((_, eggs)) => eggs)
}

// Returns how many more eggs each machine could take on all of these days.
fn Model.rooms(self, stage: Stage, first: Int, last: Int) -> List<(Text, Int)> {
  var found = List<(Text, Int)>()
  for (name, machine) in @machines {
    if machine.stage != stage { continue }
    var free: Int = machine.trays
    for day in first..=last {
      free = min(free, machine.trays - (@used_trays.get((name, day)) else 0))
      if @is_out(name, day) { free = 0 }
    }

    found.push((name, free * machine.eggs_per_tray))
  }

  found
}

// Returns the eggs to place and the room that there is, if the stage doesn't fit.
pub fn Model.switch(edit self, ticket: Ticket, stage: Stage, today: Int) -> (Int, Int)? {
  leaving = @stays.filter(
    stay => stay.ticket == ticket.number
      and stay.stage == stage
      and @affected(stay.machine, today).has(ticket.number)
  )
  (start, last) = days_in(stage, ticket.order.breed, ticket.schedule.delivery)
  first = max(start, today)
  planned = leaving.sum(stay => stay.eggs)
  var eggs = planned, rooms = @rooms(stage, first, last)
  if today > ticket.schedule.set { eggs = min(planned, real_eggs(ticket, stage)) }
  room = rooms.sum(((_, free)) => free)
  if room < eggs { return (eggs, room) }

  if eggs < planned { @reduced.add(ticket.number) }
  @free_stays(stay => leaving.has(stay))
  while eggs > 0 {
    enough = min(eggs, rooms.map(((_, free)) => free).max() else 0)
    (machine, _) =
      rooms.remove(rooms.find_where(((_, free)) => free >= enough) else panic("one is"))
    var trays = 0
    while trays * (@machine(machine)?.eggs_per_tray else panic("it's there")) < enough {
      trays += 1
    }

    @add_stay(Stay { ticket: ticket.number, machine, stage, first, last, trays, eggs: enough })
    eggs -= enough
  }

  none
}

// Returns the eggs that a ticket has, or for the hatcher, those of them that should be fertile.
pub fn real_eggs(ticket: Ticket, stage: Stage) -> Int {
  eggs = ticket.eggs.values().sum()
  if stage is :setter { return eggs }
  var fertile = 0
  while fertile * ticket.rates.set < eggs * ticket.rates.fertile { fertile += 1 }
  fertile
}

pub fn Model.free_eggs(self, breed: Breed, day: Int) -> Int {
  lot = (breed, day)
  max(0, (@laid.get(lot) else 0) - (@promised.get(lot) else 0) - (@used.get(lot) else 0))
}

fn Model.fits(self, breed: Breed, ducklings: Int, delivery: Int, today: Int) -> Bool {
  (set, _) = days_in(:setter, breed, delivery)
  (to_set, to_move) = @eggs_needed(breed, ducklings)
  var eggs = 0
  for day in set - 7..=set { eggs += @free_eggs(breed, day) }

  set >= today
    and eggs >= to_set
    and @room(:setter, breed, delivery) >= to_set
    and @room(:hatcher, breed, delivery) >= to_move
}

pub fn Model.nearest(self, breed: Breed, ducklings: Int, wanted: Int, today: Int) -> Int? {
  for distance in 0..=last_day {
    for day in [wanted + distance, wanted - distance] {
      if @fits(breed, ducklings, day, today) { return day }
    }
  }

  none
}

pub fn Model.book(edit self, ticket: Ticket) {
  @open.push(ticket)
  @tickets_written += 1
  @chart_eggs(ticket, 1)
  for machine, load in ticket.loads {
    Load { stage, trays, eggs, .. } = load
    (first, last) = days_in(stage, ticket.order.breed, ticket.schedule.delivery)
    @add_stay(Stay { ticket: ticket.number, machine, stage, first, last, trays, eggs })
  }
}

pub fn Model.close(edit self, ticket: Ticket) {
  @open.retain(other => other != ticket)
  @chart_eggs(ticket, -1)
  @free_stays(stay => stay.ticket == ticket.number)
}

pub fn Model.cancel(edit self, ticket: Ticket) {
  @canceled[ticket.number] = (ticket, @stays.filter(stay => stay.ticket == ticket.number))
  @close(ticket)
}

// Returns false if the ticket's eggs or trays can't be had, and the model is then of no more use.
pub fn Model.reopen(edit self, number: Size) -> Bool {
  (ticket, stays) = @canceled.swap_remove(number) else panic("it's canceled")
  for day, count in ticket.eggs {
    if count > @free_eggs(ticket.order.breed, day) { return false }
  }

  @open.push(ticket)
  @open.sort_by(other => other.number)
  @chart_eggs(ticket, 1)
  for stay in stays {
    for day in stay.first..=stay.last {
      if @is_out(stay.machine, day) { return false }
    }

    @add_stay(stay)
  }

  @fill(number)
  not @is_overbooked()
}

pub fn Model.use_up(edit self, ticket: Ticket) {
  @close(ticket)
  for day, count in ticket.eggs { @used.get_or_insert((ticket.order.breed, day), 0) += count }
}

// Writes a ticket's eggs on the chart if `sign` is 1, and rubs them out if it's -1.
fn Model.chart_eggs(edit self, ticket: Ticket, sign: Int) {
  breed = ticket.order.breed
  for day, count in ticket.eggs { @promised.get_or_insert((breed, day), 0) += sign * count }
}

fn Model.add_stay(edit self, stay: Stay) {
  @stays.push(stay)
  for day in stay.first..=stay.last {
    @used_trays.get_or_insert((stay.machine, day), 0) += stay.trays
  }
}

fn Model.free_stays(edit self, is_freed: fn(Stay) -> Bool) {
  for stay in @stays.filter(stay => is_freed(stay)) {
    for day in stay.first..=stay.last { @used_trays[(stay.machine, day)] -= stay.trays }
  }

  @stays.retain(stay => not is_freed(stay))
}

// Returns the lowest number first.
fn Model.not_set(self, today: Int) -> List<Size> {
  @open.filter(ticket => ticket.schedule.set >= today).map(ticket => ticket.number).sorted()
}

fn Model.position(self, number: Size) -> Size {
  @open.find_where(ticket => ticket.number == number) else panic("it's open")
}

// Gives a ticket one egg if `sign` is 1, and takes one away if it's -1.
fn Model.move_egg(edit self, at: Size, day: Int, sign: Int) {
  edit ticket = @open[at]
  count = (ticket.eggs.swap_remove(day) else 0) + sign
  if count > 0 { ticket.eggs[day] = count }
  @promised.get_or_insert((ticket.order.breed, day), 0) += sign
}

// If the set tickets hold more than this, the model is left overbooked.
pub fn Model.recount(edit self, breed: Breed, day: Int, count: Int, today: Int) {
  lot = (breed, day)
  is_cut = count < (@laid.get(lot) else 0)
  @laid[lot] = count
  if not is_cut { return }
  for number in @not_set(today).reversed() {
    at = @position(number)
    while @open[at].order.breed == breed
        and @open[at].eggs.has(day)
        and @promised[lot] + (@used.get(lot) else 0) > count {
      @move_egg(at, day, -1)
    }
  }
}

pub fn Model.top_up(edit self, today: Int) {
  for number in @not_set(today) { @fill(number) }
}

fn Model.fill(edit self, number: Size) {
  if @reduced.has(number) { return }
  at = @position(number)
  set = @open[at].schedule.set
  for day in set - 7..=set {
    while is_short(@open[at]) and @free_eggs(@open[at].order.breed, day) > 0 {
      @move_egg(at, day, 1)
    }
  }
}

pub fn is_short(ticket: Ticket) -> Bool {
  ticket.eggs.values().sum() * ticket.rates.hatched < ticket.order.ducklings * ticket.rates.set
}

pub fn Model.machine(self, name: Str) -> Machine? {
  @machines.first_where(((other, _)) => other == name)?.1
}

pub fn Model.is_overbooked(self) -> Bool {
  for ticket in @open {
    for name, load in ticket.loads {
      machine = @machine(name) else return true
      if machine.stage != load.stage or load.eggs > load.trays * machine.eggs_per_tray {
        return true
      }
    }
  }

  @used_trays.any(((name, _), used) => used > (@machine(name)?.trays else 0))
    or @promised.any((lot, count) => count > (@laid.get(lot) else 0))
}
