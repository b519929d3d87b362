// Takes each step of work in both the real hatchery and the model, and expects the same of them.
import ./bookings { Machine, Outage }
import ./breeds { Breed }
import ./days { Day }
import ./hatchery { ClosedTicket, Hatchery }
import ./model { Model }
import ./planner { Shortage }
import ./rates { Batch, Count }
import ./refusals { Refusal }
import ./samples { save_here }
import ./sharing
import ./storage
import ./tickets { Order, Span, Stage, Ticket }

pub type Small = Int where 0 <= it <= 60
pub type Trays = Int where 1 <= it <= 12

// The first four are there from the start, and the last is one of them in another case.
const machine_names = ["S1", "S2", "H1", "H2", "Spare", "Old", "s1"]

pub type Step =
  | order(breed: Breed, ducklings: Small, days_ahead: Small)
  | cancel(which: Small)
  | reopen(which: Small)
  | record_hatch(which: Small, lost: Small)
  | record_loss(which: Small)
  | enter_eggs(breed: Breed, days_ahead: Small, count: Small)
  | add_machine(which: Small, stage: Stage, trays: Trays, eggs_per_tray: Trays)
  | change_machine(which: Small, Refit)
  | remove_machine(which: Small)
  | set_outage(which: Small, days_ahead: Small?)
  | switch(which: Small)
  | add_batch(breed: Breed, days_ago: Small, lost: Small)
  | remove_batch(which: Small)
  | restart
  | wait(days: Trays)
  | set_date_back(days: Small)

pub type Refit = trays(Trays) | eggs_per_tray(Trays) | stage(Stage)

// The real hatchery and the model, side by side.
pub data Trial { real: Hatchery, model: Model = Model {}, today: Int = 10, top_ups: Int = 0 }

pub fn Trial.new() -> Trial {
  var trial = Trial { real: Hatchery.new() }
  trial.add_machine("S1", Machine { stage: :setter, trays: 12, eggs_per_tray: 10 })
  trial.add_machine("S2", Machine { stage: :setter, trays: 9, eggs_per_tray: 7 })
  trial.add_machine("H1", Machine { stage: :hatcher, trays: 4, eggs_per_tray: 9 })
  trial.add_machine("H2", Machine { stage: :hatcher, trays: 6, eggs_per_tray: 8 })
  for breed in Breed.all { trial.enter_eggs(breed, Span { first: 5, last: 70 }, 12) }
  trial
}

pub fn pick<T: Copy>(items: [T], which: Small) -> T? {
  if items.is_empty() { none } else { items[which % items.size] }
}

pub fn Trial.run(edit self, step: Step) {
  match step {
    :order(breed, ducklings, days_ahead) => @order(breed, ducklings + 1, @today + 20 + days_ahead)
    :cancel(which) => if pick(@model.open, which) is some(ticket) { @cancel(ticket) }
    :reopen(which) => @reopen(which % (@model.tickets_written + 1) + 1)
    :record_hatch(which, lost) => if pick(@model.open, which) is some(ticket) {
      @record_hatch(ticket, lost)
    }
    :record_loss(which) => if pick(@model.open, which) is some(ticket) { @record_loss(ticket) }
    :enter_eggs(breed, days_ahead, count) =>
      @enter_eggs(breed, Span { first: @today + days_ahead, last: @today + days_ahead + 3 }, count)
    :add_machine(which, stage, trays, eggs_per_tray) => @add_machine(
      machine_names[which % machine_names.size],
      Machine { stage, trays, eggs_per_tray },
    )
    :change_machine(which, refit) => if pick(@model.machines, which) is some((name, machine)) {
      @refit(name, machine, refit)
    }
    :remove_machine(which) => if pick(@model.machines, which) is some((name, _)) {
      @remove_machine(name)
    }
    :set_outage(which, days_ahead) => if pick(@model.machines, which) is some((name, _)) {
      @set_outage(name, days_ahead.map(count => @today + count - 2))
    }
    :switch(which) => if not @model.open.is_empty() { @switch(which % @model.open.size) }
    :add_batch(breed, days_ago, lost) => @add_batch(breed, @today + 2 - days_ago / 4, lost)
    :remove_batch(which) => if not @model.batches.is_empty() {
      @remove_batch(which % @model.batches.size)
    }
    :restart => {
      save_here(@real)
      @real = storage.load(".") else panic("it was just saved")
    }
    :wait(days) => @today = min(@today + days, 90)
    :set_date_back(days) => @today = max(@today - days, 10)
  }

  @compare()
}

// A refusal leaves the model alone, so this also shows that it changes nothing.
fn Trial.compare(self) {
  booked = @real.bookings
  expect not @model.is_overbooked()
  expect booked.tickets == @model.open and @real.batches == @model.batches
  expect booked.tickets.all(ticket => ticket.is_short() == model.is_short(ticket))
  for ticket in booked.tickets {
    for stage in Stage.all {
      stays = @model.stays.filter(stay => stay.ticket == ticket.number and stay.stage == stage)
      room = stays.sum(stay => stay.trays * booked.machines[stay.machine].eggs_per_tray)
      expect model.real_eggs(ticket, stage) <= room
    }
  }

  expect @real.closed.size == @model.tickets_written - @model.open.size
  expect booked.machines.map((name, machine) => (name, machine)) == @model.machines
  for name in machine_names {
    expect (booked.outage_on(name, @today) is not none) == @model.is_out(name, @today)
    expect booked.affected_by(name, @today) == @model.affected(name, @today)
  }

  expect booked.eggs.size == @model.laid.count((_, count) => count > 0)
  expect booked.eggs.all((lot, count) => @model.laid.get((lot.breed, lot.laid)) == Int(count))
  expect booked.eggs.all((lot, _) => booked.free_eggs(lot) == @model.free_eggs(lot.breed, lot.laid))
}

fn Trial.order(edit self, breed: Breed, ducklings: Count, wanted: Day) {
  before = copy @model.open
  @model.top_up(@today)
  expect sharing.owes_eggs(@real.bookings, @today) == (@model.open != before)
  if @model.open != before {
    @real.top_up(@today)
    @top_ups += 1
  }

  order = Order { farmer: "Somchai", breed, ducklings, wanted }
  if @model.recent(breed).2 == 0 {
    expect @real.quote(order, @today) fails :nothing_hatched
    return
  }

  quote = @real.quote(order, @today)
  nearest = @model.nearest(breed, ducklings, wanted, @today)
  expect quote.offer.map(ticket => Int(ticket.schedule.delivery)) == nearest
  expect quote.shortages.is_empty() == (nearest == wanted)

  ticket = quote.offer else return
  expect ticket.order == order and ticket.number == @model.tickets_written + 1
  (set, move) = model.days_in(:setter, breed, ticket.schedule.delivery)
  expect ticket.schedule.set == set and ticket.schedule.move == move

  (to_set, to_move) = @model.eggs_needed(breed, ducklings)
  expect ticket.eggs.values().sum() == to_set
  expect ticket.eggs.all((laid, count) => count <= @model.free_eggs(breed, laid))
  expect ticket.loads.values().sum(load => load.eggs) == to_set + to_move
  for name, load in ticket.loads {
    size = @real.bookings.machines[name].eggs_per_tray
    expect (load.trays - 1) * size < load.eggs <= load.trays * size
    (first, last) = model.days_in(load.stage, breed, ticket.schedule.delivery)
    for day in first..=last { expect not @model.is_out(name, day) }
  }

  @real.book(ticket, @today)
  @model.book(ticket)
}

// Such a ticket can only be lost.
fn Trial.is_set_empty(self, ticket: Ticket) -> Bool {
  @today > ticket.schedule.set and model.real_eggs(ticket, :setter) == 0
}

fn Trial.cancel(edit self, ticket: Ticket) {
  if @is_set_empty(ticket) {
    expect @real.cancel(ticket.number, @today) fails :set_with_no_eggs
    return
  }

  if @today > ticket.schedule.set {
    expect @real.cancel(ticket.number, @today) fails :already_set
    return
  }

  @real.cancel(ticket.number, @today)
  @model.cancel(ticket)
  @model.top_up(@today)
  expect @real.closed.last() == ClosedTicket { ticket, outcome: :canceled }
}

fn Trial.reopen(edit self, number: Size) {
  var changed = copy @model
  set = @model.canceled.get(number)?.0.schedule.set
  if set is none {
    expect @real.reopen(number, @today) fails :not_canceled
  } else if set is some(day) and day < @today {
    expect @real.reopen(number, @today) fails :too_late_to_reopen(_)
  } else if changed.reopen(number) {
    @real.reopen(number, @today)
    @model = changed
  } else {
    expect @real.reopen(number, @today) fails :cannot_reopen(_)
  }
}

fn Trial.record_hatch(edit self, ticket: Ticket, lost: Small) {
  batch = Batch {
    breed: ticket.order.breed,
    hatch_day: @today,
    set: 99,
    fertile: 90 - lost / 2,
    hatched: 90 - lost,
  }

  if @is_set_empty(ticket) {
    expect @real.record_hatch(ticket.number, batch, @today) fails :set_with_no_eggs
    return
  }

  if @today < ticket.schedule.delivery {
    expect @real.record_hatch(ticket.number, batch, @today) fails :not_hatched_yet
    return
  }

  @real.record_hatch(ticket.number, batch, @today)
  @model.use_up(ticket)
  @model.add_batch(batch)
  expect @real.closed.last() == ClosedTicket { ticket, outcome: :hatched(batch.hatched) }
}

fn Trial.record_loss(edit self, ticket: Ticket) {
  if @today < ticket.schedule.set {
    expect @real.record_loss(ticket.number, @today) fails :not_set_yet
    return
  }

  @real.record_loss(ticket.number, @today)
  @model.use_up(ticket)
  expect @real.closed.last() == ClosedTicket { ticket, outcome: :lost }
}

// Nothing hatches if 50 or more are lost.
fn Trial.add_batch(edit self, breed: Breed, hatch_day: Day, lost: Small) {
  batch = Batch { breed, hatch_day, set: 53, fertile: 50 - lost / 3, hatched: max(50 - lost, 0) }
  if hatch_day > @today {
    expect @real.add_batch(batch, @today) fails :not_hatched_yet
    return
  }

  @real.add_batch(batch, @today)
  @model.add_batch(batch)
}

fn Trial.remove_batch(edit self, index: Size) {
  @real.remove_batch(index)
  _ = @model.batches.remove(index)
}

// Makes a change to the eggs or the machines, which is refused only if a ticket would lose out.
fn Trial.try_change(edit self, take changed: Model, apply: fn(edit Hatchery) fails Refusal) {
  if changed.is_overbooked() {
    expect apply(edit @real) fails :promised_to(_)
    return
  }

  apply(edit @real)
  @model = changed
}

pub fn Trial.enter_eggs(edit self, breed: Breed, span: Span, count: Small) {
  var changed = copy @model
  today = @today
  for day in span.first..=span.last { changed.recount(breed, day, count, today) }
  changed.top_up(today)
  @try_change(changed, (edit real) => real.enter_eggs(breed, span, Count.of(count), today))
}

pub fn Trial.add_machine(edit self, name: Str, machine: Machine) {
  if @model.machines.any(((other, _)) => other.equals_no_case_ascii(name)) {
    expect @real.add_machine(name, machine) fails :name_taken
    return
  }

  @real.add_machine(name, machine)
  @model.machines.push((name, machine))
}

fn Trial.refit(edit self, name: Str, before: Machine, refit: Refit) {
  machine = match refit {
    :trays(trays) => Machine { ..before, trays }
    :eggs_per_tray(eggs_per_tray) => Machine { ..before, eggs_per_tray }
    :stage(stage) => Machine { ..before, stage }
  }

  var changed = copy @model
  for edit entry in changed.machines {
    if entry.0 == name { entry.1 = machine }
  }

  @try_change(changed, (edit real) => real.change_machine(name, machine))
}

fn Trial.remove_machine(edit self, name: Str) {
  var changed = copy @model
  changed.machines.retain(((other, _)) => other != name)
  _ = changed.back_on.swap_remove(name)
  @try_change(changed, (edit real) => real.remove_machine(name))
}

// With no day, it's until further notice.
pub fn Trial.set_outage(edit self, name: Str, back_on: Int?) {
  outage = back_on.map(day => Outage.back_on(day)) else :until_further_notice
  day = back_on else Int.max_value()
  if day < @today {
    expect @real.set_outage(name, outage, @today) fails :back_day_passed
    return
  }

  @real.set_outage(name, outage, @today)
  if day == @today { _ = @model.back_on.swap_remove(name) } else { @model.back_on[name] = day }
}

fn Trial.switch(edit self, index: Size) {
  ticket = @model.open[index]
  if @is_set_empty(ticket) {
    expect @real.switch(ticket.number, @today) fails :set_with_no_eggs
    return
  }

  var shortages = List<Shortage>()
  for stage in Stage.all {
    if @model.switch(ticket, stage, @today) is some((needed, free)) {
      shortages.push(:space(stage, needed, free))
    }
  }

  expect @real.switch(ticket.number, @today) == shortages
  loads = @real.bookings.tickets[index].loads
  for name in machine_names {
    stays = @model.stays.filter(stay => stay.ticket == ticket.number and stay.machine == name)
    expect (loads.get(name)?.trays else 0) == stays.sum(stay => stay.trays)
    expect (loads.get(name)?.eggs else 0) == stays.sum(stay => stay.eggs)
    for day in ticket.schedule.set - 1..=ticket.schedule.delivery + 1 {
      expect @real.bookings.trays_held(name, day) == (@model.used_trays.get((name, day)) else 0)
    }
  }

  @model.open[index].loads = loads
}
