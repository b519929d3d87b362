// A slow, plain hatchery, written from SPEC.md and NOTES.md. It keeps a wall chart with a line for
// each machine and lot, counts up where the program divides, and tries every day in turn.
import ./bookings { Machine }
import ./breeds { Breed }
import ./rates { Batch }
import ./tickets { Stage, Ticket }

// No test's eggs can serve a delivery after this.
const last_day = 200

pub data Model {
  machines: List<(Text, Machine)> = [],
  open: List<Ticket> = [],
  tickets_written: Int = 0,
  // By name and day.
  used_trays: Map<(Text, Int), Int> = Map(),
  // Each machine's first day back in service, by name.
  back_on: Map<Text, Int> = Map(),
  // By breed and day.
  laid: Map<(Breed, Int), Int> = Map(),
  promised: Map<(Breed, Int), Int> = Map(),
  // The eggs of hatched and lost tickets.
  used: Map<(Breed, Int), Int> = Map(),
  // In the order of their hatch days.
  batches: List<Batch> = [],
}

// The days in a setter, and then in a hatcher.
fn stays(breed: Breed) -> (Int, Int) {
  match breed {
    :muscovy => (31, 4)
    :mule => (29, 3)
    :khaki_campbell | :pak_nam | :pekin => (25, 3)
  }
}

// Returns the first and last days.
pub fn days_in(stage: Stage, breed: Breed, delivery: Int) -> (Int, Int) {
  (in_setter, in_hatcher) = stays(breed)
  move = delivery - in_hatcher
  if stage is :setter { (move - in_setter, move) } else { (move, delivery) }
}

pub fn Model.add_batch(edit self, batch: Batch) {
  earlier = @batches.filter(other => other.hatch_day <= batch.hatch_day)
  later = @batches.filter(other => other.hatch_day > batch.hatch_day)
  @batches = earlier + [batch] + later
}

// Returns how many eggs were set, were fertile and hatched.
pub fn Model.recent(self, breed: Breed) -> (Int, Int, Int) {
  var set = 0, fertile = 0, hatched = 0, counted = 0
  for _, batch in reverse @batches {
    if batch.breed != breed or counted == 5 { continue }
    (set, fertile, hatched) = (set + batch.set, fertile + batch.fertile, hatched + batch.hatched)
    counted += 1
  }

  if counted == 0 { return (100, breed.usual_fertile, breed.usual_hatched) }
  (set, fertile, hatched)
}

// Returns the eggs to set and to move.
pub fn Model.eggs_needed(self, breed: Breed, ducklings: Int) -> (Int, Int) {
  (set, fertile, hatched) = @recent(breed)
  var to_set = 0, to_move = 0
  while to_set * hatched < ducklings * set { to_set += 1 }
  while to_move * set < to_set * fertile { to_move += 1 }
  (to_set, to_move)
}

pub fn Model.is_out(self, name: Str, day: Int) -> Bool {
  @back_on.get(name) is some(back) and day < back
}

pub fn Model.affected(self, name: Str, today: Int) -> List<Size> {
  var numbers = List<Size>()
  for ticket in @open {
    load = ticket.loads.get(name) else continue
    (first, last) = days_in(load.stage, ticket.order.breed, ticket.schedule.delivery)
    for day in first..=last {
      if day >= today and @is_out(name, day) { numbers.push_unique(ticket.number) }
    }
  }

  numbers
}

fn Model.room(self, stage: Stage, breed: Breed, delivery: Int) -> Int {
  (first, last) = days_in(stage, breed, delivery)
  var total = 0
  for (name, machine) in @machines {
    if machine.stage != stage { continue }
    var free: Int = machine.trays
    for day in first..=last {
      free = min(free, machine.trays - (@used_trays.get((name, day)) else 0))
      if @is_out(name, day) { free = 0 }
    }

    total += free * machine.eggs_per_tray
  }

  total
}

pub fn Model.free_eggs(self, breed: Breed, day: Int) -> Int {
  lot = (breed, day)
  max(0, (@laid.get(lot) else 0) - (@promised.get(lot) else 0) - (@used.get(lot) else 0))
}

fn Model.fits(self, breed: Breed, ducklings: Int, delivery: Int, today: Int) -> Bool {
  (set, _) = days_in(:setter, breed, delivery)
  (to_set, to_move) = @eggs_needed(breed, ducklings)
  var eggs = 0
  for day in set - 7..=set { eggs += @free_eggs(breed, day) }

  set >= today
    and eggs >= to_set
    and @room(:setter, breed, delivery) >= to_set
    and @room(:hatcher, breed, delivery) >= to_move
}

pub fn Model.nearest(self, breed: Breed, ducklings: Int, wanted: Int, today: Int) -> Int? {
  for distance in 0..=last_day {
    for day in [wanted + distance, wanted - distance] {
      if @fits(breed, ducklings, day, today) { return day }
    }
  }

  none
}

pub fn Model.book(edit self, ticket: Ticket) {
  @open.push(ticket)
  @tickets_written += 1
  @chart(ticket, 1)
}

pub fn Model.close(edit self, ticket: Ticket) {
  @open.retain(other => other != ticket)
  @chart(ticket, -1)
}

pub fn Model.use_up(edit self, ticket: Ticket) {
  @close(ticket)
  for day, count in ticket.eggs { @used.get_or_insert((ticket.order.breed, day), 0) += count }
}

// Writes a ticket on the chart if `sign` is 1, and rubs it out if it's -1.
fn Model.chart(edit self, ticket: Ticket, sign: Int) {
  breed = ticket.order.breed
  for day, count in ticket.eggs { @promised.get_or_insert((breed, day), 0) += sign * count }
  for name, load in ticket.loads {
    (first, last) = days_in(load.stage, breed, ticket.schedule.delivery)
    for day in first..=last {
      @used_trays.get_or_insert((name, day), 0) += sign * load.trays
    }
  }
}

// Returns the lowest number first.
fn Model.not_set(self, today: Int) -> List<Size> {
  @open.filter(ticket => ticket.schedule.set >= today).map(ticket => ticket.number).sorted()
}

fn Model.position(self, number: Size) -> Size {
  @open.find_where(ticket => ticket.number == number) else panic("it's open")
}

// Gives a ticket one egg if `sign` is 1, and takes one away if it's -1.
fn Model.move_egg(edit self, at: Size, day: Int, sign: Int) {
  edit ticket = @open[at]
  count = (ticket.eggs.swap_remove(day) else 0) + sign
  if count > 0 { ticket.eggs[day] = count }
  @promised.get_or_insert((ticket.order.breed, day), 0) += sign
}

// If the set tickets hold more than this, the model is left overbooked.
pub fn Model.recount(edit self, breed: Breed, day: Int, count: Int, today: Int) {
  lot = (breed, day)
  is_cut = count < (@laid.get(lot) else 0)
  @laid[lot] = count
  if not is_cut { return }
  for number in @not_set(today).reversed() {
    at = @position(number)
    while @open[at].order.breed == breed
        and @open[at].eggs.has(day)
        and @promised[lot] + (@used.get(lot) else 0) > count {
      @move_egg(at, day, -1)
    }
  }
}

pub fn Model.top_up(edit self, today: Int) {
  for number in @not_set(today) {
    at = @position(number)
    set = @open[at].schedule.set
    for day in set - 7..=set {
      while is_short(@open[at]) and @free_eggs(@open[at].order.breed, day) > 0 {
        @move_egg(at, day, 1)
      }
    }
  }
}

pub fn is_short(ticket: Ticket) -> Bool {
  ticket.eggs.values().sum() * ticket.rates.hatched < ticket.order.ducklings * ticket.rates.set
}

pub fn Model.machine(self, name: Str) -> Machine? {
  @machines.first_where(((other, _)) => other == name)?.1
}

pub fn Model.is_overbooked(self) -> Bool {
  for ticket in @open {
    for name, load in ticket.loads {
      machine = @machine(name) else return true
      if machine.stage != load.stage or load.eggs > load.trays * machine.eggs_per_tray {
        return true
      }
    }
  }

  @used_trays.any(((name, _), used) => used > (@machine(name)?.trays else 0))
    or @promised.any((lot, count) => count > (@laid.get(lot) else 0))
}
