import random
import system { FakeDisk }
import ./bookings { Obstacle }
import ./model { Model }
import ./samples { save_here }
import ./storage
import ./tickets { Stage }

with Fs, Disk, FileInfo, FileControl = FakeDisk.new()

// It has room for 1,000 eggs at each stage, and 500 Pekin eggs on each of days 100 and 101.
fn small_hatchery() -> Hatchery {
  var hatchery = Hatchery.new()
  hatchery.add_machine("Big", Machine { stage: :setter, trays: 10, eggs_per_tray: 100 })
  hatchery.add_machine("H", Machine { stage: :hatcher, trays: 10, eggs_per_tray: 100 })
  hatchery.enter_eggs(:pekin, Span { first: 100, last: 101 }, 500, today: 100)
  hatchery
}

fn Hatchery.offer(self, ducklings: Count) -> Ticket? {
  @quote(Order { farmer: "Somchai", breed: :pekin, ducklings, wanted: 129 }, today: 100).offer
}

// Its one ticket takes all the eggs, which are set on day 101.
fn full_hatchery() -> Hatchery {
  var hatchery = small_hatchery()
  hatchery.book(hatchery.offer(700) else panic("it fits"), today: 100)
  hatchery
}

fn batch_of(hatch_day: Day, hatched: Int) -> Batch {
  Batch { breed: :pekin, hatch_day, set: 1000, fertile: 900, hatched }
}

test "canceling frees the eggs and space, but not the ticket's number" {
  var hatchery = full_hatchery()
  expect hatchery.offer(1) is none
  hatchery.cancel(1, today: 101)
  expect hatchery.offer(700)?.number == 2 and hatchery.closed[0].outcome == :canceled
}

test "a ticket can't be canceled once its eggs are in the setter" {
  var hatchery = full_hatchery()
  expect hatchery.cancel(1, today: 102) fails :already_set
  expect hatchery == full_hatchery()
}

test "an offer that's left until its set day has passed isn't booked" {
  var hatchery = small_hatchery()
  expect hatchery.book(hatchery.offer(1) else panic("it fits"), today: 102) fails :set_day_passed
}

test "a hatch is recorded from delivery day on" {
  var hatchery = full_hatchery()
  expect hatchery.record_hatch(1, batch_of(128, 650), today: 128) fails :not_hatched_yet
  hatchery.record_hatch(1, batch_of(129, 650), today: 129)
  expect hatchery.bookings.tickets.is_empty() and hatchery.batches == [batch_of(129, 650)]
  expect hatchery.closed[0].outcome == :hatched(650)
}

test "ducklings may have hatched early, but not by the day that their eggs were set" {
  var hatchery = full_hatchery()
  expect hatchery.record_hatch(1, batch_of(101, 650), today: 129) fails :hatched_too_soon(101)
  hatchery.record_hatch(1, batch_of(128, 650), today: 129)
  expect hatchery.batches == [batch_of(128, 650)]
}

test "a batch can be lost from its set day on, which frees its trays but never its eggs" {
  var hatchery = full_hatchery()
  expect hatchery.record_loss(1, today: 100) fails :not_set_yet
  hatchery.record_loss(1, today: each(101, 129, 500))
  expect hatchery.offer(1) is none and hatchery.batches.is_empty()
  hatchery.enter_eggs(:pekin, Span { first: 99, last: 99 }, 1000, today: 100)
  expect hatchery.offer(700)?.number == 2
}

test "a batch record changes later offers" {
  var hatchery = small_hatchery()
  expect hatchery.add_batch(batch_of(101, 500), today: 100) fails :not_hatched_yet
  hatchery.add_batch(batch_of(90, 0), today: 100)
  expect hatchery.offer(1) fails :nothing_hatched
  hatchery.add_batch(batch_of(80, 500), today: 100)
  expect hatchery.offer(100)?.eggs_for(:setter) == 400
  hatchery.remove_batch(1)
  expect hatchery.offer(100)?.eggs_for(:setter) == 200
}

test "eggs that are set, and machines that are promised, can't be taken away" {
  var hatchery = full_hatchery()
  smaller = Machine { stage: :setter, trays: 9, eggs_per_tray: 100 }
  expect hatchery.enter_eggs(
    :pekin,
    Span { first: 101, last: 105 },
    499,
    today: 102,
  ) fails :promised_to(1)
  expect hatchery.change_machine("Big", smaller) fails :promised_to(1)
  expect hatchery.remove_machine("H") fails :promised_to(1)
  expect hatchery.add_machine("BIG", smaller) fails :name_taken
  expect hatchery == full_hatchery()
}

// Three tickets of 300 eggs each, set on days 101, 102 and 102. The second has 200 eggs from
// day 100.
fn three_tickets() -> Hatchery {
  var hatchery = small_hatchery()
  for wanted in [129, 130, 130] {
    order = Order { farmer: "Somchai", breed: :pekin, ducklings: 210, wanted }
    hatchery.book(hatchery.quote(order, 100).offer else panic("it fits"), today: 100)
  }

  hatchery
}

fn Hatchery.enter(edit self, day: Day, count: Int, today: Day) {
  @enter_eggs(:pekin, Span { first: day, last: day }, Count.of(count), today)
}

// By ticket number.
fn Hatchery.lacking(self) -> List<Int> {
  @bookings.tickets.sorted_by(ticket => ticket.number).map(ticket => ticket.eggs_lacking())
}

test "the highest number gives up eggs first, and the lowest gets them first, in any file's order" {
  booked = three_tickets().bookings
  open = each(booked.tickets, booked.tickets.reversed())
  var hatchery = Hatchery.restore(Bookings.new(booked.machines, booked.eggs, open), [], [])
    else panic("the numbers are the same")
  hatchery.enter(101, 150, today: 100)
  expect hatchery.lacking() == [0, 0, 250]
  hatchery.enter(100, 0, today: 100)
  expect hatchery.lacking() == [300, 200, 250]
  hatchery.enter(99, 350, today: 100)
  expect hatchery.lacking() == [0, 150, 250]

  // These are too old for the last two.
  hatchery.enter(94, 900, today: 100)
  expect hatchery.lacking() == [0, 150, 250]
}

test "the eggs of a set or a lost ticket count first, whatever its number" {
  var hatchery = three_tickets()
  hatchery.record_loss(3, today: 102)
  hatchery.enter(101, 310, today: 102)
  expect hatchery.lacking() == [0, 90]
  expect hatchery.enter(100, 299, today: 102) fails :promised_to(1)
  hatchery.enter(100, 300, today: 102)
  expect hatchery.lacking() == [0, 290]
}

test "a canceled ticket's eggs go to the lowest short ticket that isn't set" {
  var hatchery = three_tickets()
  hatchery.enter(100, 200, today: 100)
  expect hatchery.lacking() == [0, 200, 0]
  hatchery.enter(101, 450, today: 100)
  hatchery.enter(100, 100, today: 100)
  expect hatchery.lacking() == [100, 200, 50]
  (today, lacking) = each((101, [0, 50]), (102, [100, 0]))
  hatchery.cancel(3, today)
  expect hatchery.lacking() == lacking
}

test "a run of egg counts is refused whole if one day's is too low" {
  var hatchery = three_tickets()
  expect hatchery.enter_eggs(
    :pekin,
    Span { first: 99, last: 101 },
    299,
    today: 102,
  ) fails :promised_to(1)
  expect hatchery == three_tickets()
}

test "a machine that's out stays out when it's edited, but not when it's removed and added again" {
  var hatchery = small_hatchery()
  machine = Machine { stage: :setter, trays: 20, eggs_per_tray: 100 }
  hatchery.set_outage("Big", :until_further_notice, today: 100)
  hatchery.change_machine("Big", machine)
  expect hatchery.offer(1) is none
  hatchery.remove_machine("Big")
  hatchery.add_machine("Big", machine)
  expect hatchery.offer(1) is not none
}

// Its one ticket, which had all the eggs and setter trays, is canceled.
fn after_a_cancel() -> Hatchery {
  var hatchery = full_hatchery()
  hatchery.cancel(1, today: 100)
  hatchery
}

fn Hatchery.refuses_to_reopen(edit self, obstacle: Obstacle) {
  before = copy self
  expect @reopen(1, today: 100) fails :cannot_reopen(found) and found == obstacle
  expect self == before
}

test "a canceled ticket comes back as it was, up to and including its set day" {
  var hatchery = after_a_cancel()
  expect hatchery.reopen(1, today: 102) fails :too_late_to_reopen(101)
  hatchery.reopen(1, today: each(50, 100, 101))
  expect hatchery == full_hatchery()
  expect hatchery.reopen(each(0..3), today: 100) fails :not_canceled
}

test "a short ticket that's reopened takes the free eggs before a new order can" {
  var hatchery = full_hatchery()
  hatchery.enter(101, 400, today: 100)
  hatchery.cancel(1, today: 100)
  (entered, lacking, free) = each((0, 100, 0), (60, 40, 0), (130, 0, 30))
  hatchery.enter(99, entered, today: 100)
  hatchery.reopen(1, today: 100)
  expect hatchery.lacking() == [lacking]
  expect hatchery.bookings.free_eggs(Lot { breed: :pekin, laid: 99 }) == free

  // It keeps its own, though the new ones are older.
  eggs = hatchery.bookings.tickets[0].eggs
  expect eggs[100] == 500 and eggs[101] == 400
}

test "a hatched or lost ticket isn't reopened, even if the date goes back and there's room" {
  var hatchery = full_hatchery()
  if each(true, false) {
    hatchery.record_hatch(1, batch_of(129, 650), today: 129)
  } else {
    hatchery.record_loss(1, today: 101)
  }

  hatchery.enter_eggs(:pekin, Span { first: 100, last: 101 }, 5000, today: 100)
  expect hatchery.reopen(1, today: 100) fails :not_canceled
}

test "a ticket isn't reopened if one of its eggs is on an open or a lost ticket" {
  var hatchery = after_a_cancel()
  hatchery.book(hatchery.offer(1) else panic("it fits"), today: 100)
  if each(true, false) { hatchery.record_loss(2, today: 101) }
  hatchery.refuses_to_reopen(:eggs_taken(100, 500, 498))
}

test "a ticket isn't reopened if its eggs' count was cut, though other eggs would do" {
  var hatchery = after_a_cancel()
  hatchery.enter(99, 5000, today: 100)
  hatchery.enter(101, 499, today: 100)
  hatchery.refuses_to_reopen(:eggs_taken(101, 500, 499))
}

test "a ticket isn't reopened if canceling it gave its eggs to a short ticket" {
  var hatchery = three_tickets()
  hatchery.enter(101, 390, today: 100)
  hatchery.cancel(1, today: 100)
  hatchery.refuses_to_reopen(:eggs_taken(100, 300, 290))
}

test "a ticket isn't reopened while another has one of its trays, if only for a day" {
  var hatchery = after_a_cancel()
  hatchery.enter(126, 10, today: 100)
  order = Order { farmer: "Malee", breed: :pekin, ducklings: 1, wanted: 154 }
  hatchery.book(hatchery.quote(order, 100).offer else panic("it fits"), today: 100)
  hatchery.refuses_to_reopen(:trays_taken("Big"))
  hatchery.cancel(2, today: 100)
  hatchery.reopen(1, today: 100)
}

test "a ticket isn't reopened if its machine is gone, or no longer holds it" {
  var hatchery = after_a_cancel()
  (machine, obstacle) = each<(Machine?, Obstacle)>(
    (none, :machine_changed("Big")),
    (Machine { stage: :hatcher, trays: 10, eggs_per_tray: 100 }, :machine_changed("Big")),
    (Machine { stage: :setter, trays: 99, eggs_per_tray: 99 }, :machine_changed("Big")),
    (Machine { stage: :setter, trays: 9, eggs_per_tray: 999 }, :trays_taken("Big")),
  )
  hatchery.remove_machine("Big")
  if machine is some(changed) { hatchery.add_machine("Big", changed) }
  hatchery.refuses_to_reopen(obstacle)
}

test "a ticket isn't reopened if its machine is still out on the day that the eggs go in" {
  var hatchery = after_a_cancel()
  (name, first_day) = each(("Big", 101), ("H", 126))
  hatchery.set_outage(name, each(Outage.until_further_notice, :back_on(first_day + 1)), today: 100)
  hatchery.refuses_to_reopen(:machine_out(name))
  hatchery.set_outage(name, :back_on(first_day), today: 100)
  hatchery.reopen(1, today: 100)
}

test "a ticket isn't reopened if a damaged file gave it the wrong days or too many eggs" {
  var entry = after_a_cancel().closed[0]
  if each(true, false) { entry.ticket.schedule.delivery += 1 } else { entry.ticket.eggs[99] = 1 }
  var hatchery =
    Hatchery.restore(small_hatchery().bookings, [], [entry]) else panic("it's number 1")
  hatchery.refuses_to_reopen(:wrong_plan)
}

type Small = Int where 0 <= it <= 60
type Trays = Int where 1 <= it <= 12

// The first four are there from the start, and the last is one of them in another case.
const machine_names = ["S1", "S2", "H1", "H2", "Spare", "Old", "s1"]

type Step =
  | order(breed: Breed, ducklings: Small, days_ahead: Small)
  | cancel(which: Small)
  | reopen(which: Small)
  | record_hatch(which: Small, lost: Small)
  | record_loss(which: Small)
  | enter_eggs(breed: Breed, days_ahead: Small, count: Small)
  | add_machine(which: Small, stage: Stage, trays: Trays, eggs_per_tray: Trays)
  | change_machine(which: Small, Refit)
  | remove_machine(which: Small)
  | set_outage(which: Small, days_ahead: Small?)
  | switch(which: Small)
  | add_batch(breed: Breed, days_ago: Small, lost: Small)
  | remove_batch(which: Small)
  | restart
  | wait(days: Trays)
  | set_date_back(days: Small)

type Refit = trays(Trays) | eggs_per_tray(Trays) | stage(Stage)

// The real hatchery and the model, side by side.
type Trial { real: Hatchery, model: Model = Model {}, today: Int = 10, top_ups: Int = 0 }

fn Trial.new() -> Trial {
  var trial = Trial { real: Hatchery.new() }
  trial.add_machine("S1", Machine { stage: :setter, trays: 12, eggs_per_tray: 10 })
  trial.add_machine("S2", Machine { stage: :setter, trays: 9, eggs_per_tray: 7 })
  trial.add_machine("H1", Machine { stage: :hatcher, trays: 4, eggs_per_tray: 9 })
  trial.add_machine("H2", Machine { stage: :hatcher, trays: 6, eggs_per_tray: 8 })
  for breed in Breed.all { trial.enter_eggs(breed, Span { first: 5, last: 70 }, 12) }
  trial
}

fn pick<T: Copy>(items: [T], which: Small) -> T? {
  if items.is_empty() { none } else { items[which % items.size] }
}

fn Trial.run(edit self, step: Step) {
  match step {
    :order(breed, ducklings, days_ahead) => @order(breed, ducklings + 1, @today + 20 + days_ahead)
    :cancel(which) => if pick(@model.open, which) is some(ticket) { @cancel(ticket) }
    :reopen(which) => @reopen(which % (@model.tickets_written + 1) + 1)
    :record_hatch(which, lost) => if pick(@model.open, which) is some(ticket) {
      @record_hatch(ticket, lost)
    }
    :record_loss(which) => if pick(@model.open, which) is some(ticket) { @record_loss(ticket) }
    :enter_eggs(breed, days_ahead, count) =>
      @enter_eggs(breed, Span { first: @today + days_ahead, last: @today + days_ahead + 3 }, count)
    :add_machine(which, stage, trays, eggs_per_tray) => @add_machine(
      machine_names[which % machine_names.size],
      Machine { stage, trays, eggs_per_tray },
    )
    :change_machine(which, refit) => if pick(@model.machines, which) is some((name, machine)) {
      @refit(name, machine, refit)
    }
    :remove_machine(which) => if pick(@model.machines, which) is some((name, _)) {
      @remove_machine(name)
    }
    :set_outage(which, days_ahead) => if pick(@model.machines, which) is some((name, _)) {
      @set_outage(name, days_ahead.map(count => @today + count - 2))
    }
    :switch(which) => if not @model.open.is_empty() { @switch(which % @model.open.size) }
    :add_batch(breed, days_ago, lost) => @add_batch(breed, @today + 2 - days_ago / 4, lost)
    :remove_batch(which) => if not @model.batches.is_empty() {
      @remove_batch(which % @model.batches.size)
    }
    :restart => {
      save_here(@real)
      @real = storage.load(".") else panic("it was just saved")
    }
    :wait(days) => @today = min(@today + days, 90)
    :set_date_back(days) => @today = max(@today - days, 10)
  }

  @compare()
}

// A refusal leaves the model alone, so this also shows that it changes nothing.
fn Trial.compare(self) {
  booked = @real.bookings
  expect not @model.is_overbooked()
  expect booked.tickets == @model.open and @real.batches == @model.batches
  expect booked.tickets.all(ticket => ticket.is_short() == model.is_short(ticket))
  for ticket in booked.tickets {
    for stage in Stage.all {
      stays = @model.stays.filter(stay => stay.ticket == ticket.number and stay.stage == stage)
      room = stays.sum(stay => stay.trays * booked.machines[stay.machine].eggs_per_tray)
      expect model.real_eggs(ticket, stage) <= room
    }
  }

  expect @real.closed.size == @model.tickets_written - @model.open.size
  expect booked.machines.map((name, machine) => (name, machine)) == @model.machines
  for name in machine_names {
    expect (booked.outage_on(name, @today) is not none) == @model.is_out(name, @today)
    expect booked.affected_by(name, @today) == @model.affected(name, @today)
  }

  expect booked.eggs.size == @model.laid.count((_, count) => count > 0)
  expect booked.eggs.all((lot, count) => @model.laid.get((lot.breed, lot.laid)) == Int(count))
  expect booked.eggs.all((lot, _) => booked.free_eggs(lot) == @model.free_eggs(lot.breed, lot.laid))
}

fn Trial.order(edit self, breed: Breed, ducklings: Count, wanted: Day) {
  before = copy @model.open
  @model.top_up(@today)
  expect sharing.owes_eggs(@real.bookings, @today) == (@model.open != before)
  if @model.open != before {
    @real.top_up(@today)
    @top_ups += 1
  }

  order = Order { farmer: "Somchai", breed, ducklings, wanted }
  if @model.recent(breed).2 == 0 {
    expect @real.quote(order, @today) fails :nothing_hatched
    return
  }

  quote = @real.quote(order, @today)
  nearest = @model.nearest(breed, ducklings, wanted, @today)
  expect quote.offer.map(ticket => Int(ticket.schedule.delivery)) == nearest
  expect quote.shortages.is_empty() == (nearest == wanted)

  ticket = quote.offer else return
  expect ticket.order == order and ticket.number == @model.tickets_written + 1
  (set, move) = model.days_in(:setter, breed, ticket.schedule.delivery)
  expect ticket.schedule.set == set and ticket.schedule.move == move

  (to_set, to_move) = @model.eggs_needed(breed, ducklings)
  expect ticket.eggs.values().sum() == to_set
  expect ticket.eggs.all((laid, count) => count <= @model.free_eggs(breed, laid))
  expect ticket.loads.values().sum(load => load.eggs) == to_set + to_move
  for name, load in ticket.loads {
    size = @real.bookings.machines[name].eggs_per_tray
    expect (load.trays - 1) * size < load.eggs <= load.trays * size
    (first, last) = model.days_in(load.stage, breed, ticket.schedule.delivery)
    for day in first..=last { expect not @model.is_out(name, day) }
  }

  @real.book(ticket, @today)
  @model.book(ticket)
}

// Such a ticket can only be lost.
fn Trial.is_set_empty(self, ticket: Ticket) -> Bool {
  @today > ticket.schedule.set and model.real_eggs(ticket, :setter) == 0
}

fn Trial.cancel(edit self, ticket: Ticket) {
  if @is_set_empty(ticket) {
    expect @real.cancel(ticket.number, @today) fails :set_with_no_eggs
    return
  }

  if @today > ticket.schedule.set {
    expect @real.cancel(ticket.number, @today) fails :already_set
    return
  }

  @real.cancel(ticket.number, @today)
  @model.cancel(ticket)
  @model.top_up(@today)
  expect @real.closed.last() == ClosedTicket { ticket, outcome: :canceled }
}

fn Trial.reopen(edit self, number: Size) {
  var changed = copy @model
  set = @model.canceled.get(number)?.0.schedule.set
  if set is none {
    expect @real.reopen(number, @today) fails :not_canceled
  } else if set is some(day) and day < @today {
    expect @real.reopen(number, @today) fails :too_late_to_reopen(_)
  } else if changed.reopen(number) {
    @real.reopen(number, @today)
    @model = changed
  } else {
    expect @real.reopen(number, @today) fails :cannot_reopen(_)
  }
}

fn Trial.record_hatch(edit self, ticket: Ticket, lost: Small) {
  batch = Batch {
    breed: ticket.order.breed,
    hatch_day: @today,
    set: 99,
    fertile: 90 - lost / 2,
    hatched: 90 - lost,
  }

  if @is_set_empty(ticket) {
    expect @real.record_hatch(ticket.number, batch, @today) fails :set_with_no_eggs
    return
  }

  if @today < ticket.schedule.delivery {
    expect @real.record_hatch(ticket.number, batch, @today) fails :not_hatched_yet
    return
  }

  @real.record_hatch(ticket.number, batch, @today)
  @model.use_up(ticket)
  @model.add_batch(batch)
  expect @real.closed.last() == ClosedTicket { ticket, outcome: :hatched(batch.hatched) }
}

fn Trial.record_loss(edit self, ticket: Ticket) {
  if @today < ticket.schedule.set {
    expect @real.record_loss(ticket.number, @today) fails :not_set_yet
    return
  }

  @real.record_loss(ticket.number, @today)
  @model.use_up(ticket)
  expect @real.closed.last() == ClosedTicket { ticket, outcome: :lost }
}

// Nothing hatches if 50 or more are lost.
fn Trial.add_batch(edit self, breed: Breed, hatch_day: Day, lost: Small) {
  batch = Batch { breed, hatch_day, set: 53, fertile: 50 - lost / 3, hatched: max(50 - lost, 0) }
  if hatch_day > @today {
    expect @real.add_batch(batch, @today) fails :not_hatched_yet
    return
  }

  @real.add_batch(batch, @today)
  @model.add_batch(batch)
}

fn Trial.remove_batch(edit self, index: Size) {
  @real.remove_batch(index)
  _ = @model.batches.remove(index)
}

// Makes a change to the eggs or the machines, which is refused only if a ticket would lose out.
fn Trial.try_change(edit self, take changed: Model, apply: fn(edit Hatchery) fails Refusal) {
  if changed.is_overbooked() {
    expect apply(edit @real) fails :promised_to(_)
    return
  }

  apply(edit @real)
  @model = changed
}

fn Trial.enter_eggs(edit self, breed: Breed, span: Span, count: Small) {
  var changed = copy @model
  today = @today
  for day in span.first..=span.last { changed.recount(breed, day, count, today) }
  changed.top_up(today)
  @try_change(changed, (edit real) => real.enter_eggs(breed, span, Count.of(count), today))
}

fn Trial.add_machine(edit self, name: Str, machine: Machine) {
  if @model.machines.any(((other, _)) => other.equals_no_case_ascii(name)) {
    expect @real.add_machine(name, machine) fails :name_taken
    return
  }

  @real.add_machine(name, machine)
  @model.machines.push((name, machine))
}

fn Trial.refit(edit self, name: Str, before: Machine, refit: Refit) {
  machine = match refit {
    :trays(trays) => Machine { ..before, trays }
    :eggs_per_tray(eggs_per_tray) => Machine { ..before, eggs_per_tray }
    :stage(stage) => Machine { ..before, stage }
  }

  var changed = copy @model
  for edit entry in changed.machines {
    if entry.0 == name { entry.1 = machine }
  }

  @try_change(changed, (edit real) => real.change_machine(name, machine))
}

fn Trial.remove_machine(edit self, name: Str) {
  var changed = copy @model
  changed.machines.retain(((other, _)) => other != name)
  _ = changed.back_on.swap_remove(name)
  @try_change(changed, (edit real) => real.remove_machine(name))
}

// With no day, it's until further notice.
fn Trial.set_outage(edit self, name: Str, back_on: Int?) {
  outage = back_on.map(day => Outage.back_on(day)) else :until_further_notice
  day = back_on else Int.max_value()
  if day < @today {
    expect @real.set_outage(name, outage, @today) fails :back_day_passed
    return
  }

  @real.set_outage(name, outage, @today)
  if day == @today { _ = @model.back_on.swap_remove(name) } else { @model.back_on[name] = day }
}

fn Trial.switch(edit self, index: Size) {
  ticket = @model.open[index]
  if @is_set_empty(ticket) {
    expect @real.switch(ticket.number, @today) fails :set_with_no_eggs
    return
  }

  var shortages = List<Shortage>()
  for stage in Stage.all {
    if @model.switch(ticket, stage, @today) is some((needed, free)) {
      shortages.push(:space(stage, needed, free))
    }
  }

  expect @real.switch(ticket.number, @today) == shortages
  loads = @real.bookings.tickets[index].loads
  for name in machine_names {
    stays = @model.stays.filter(stay => stay.ticket == ticket.number and stay.machine == name)
    expect (loads.get(name)?.trays else 0) == stays.sum(stay => stay.trays)
    expect (loads.get(name)?.eggs else 0) == stays.sum(stay => stay.eggs)
    for day in ticket.schedule.set - 1..=ticket.schedule.delivery + 1 {
      expect @real.bookings.trays_held(name, day) == (@model.used_trays.get((name, day)) else 0)
    }
  }

  @model.open[index].loads = loads
}

test "every offer and refusal matches a plain model" (steps: List<Step>) {
  var trial = Trial.new()
  for step in steps.first_items(60) { trial.run(step) }
}

// Orders are the commonest, so that they compete for eggs and trays.
fn busy_step(edit rng: random.Rng) -> Step {
  breed = Breed.all[rng.below(Breed.all.size)]
  stage = Stage.all[rng.below(2)]
  (first, second, trays) = (rng.below(61), rng.below(61), rng.below(12) + 1)
  match rng.below(24) {
    0..=1 => :cancel(first)
    2..=4 => :record_hatch(first, second)
    5 => :enter_eggs(breed, first, second)
    6 => :add_machine(first, stage, trays, second % 12 + 1)
    7 => :change_machine(
      first,
      [Refit.trays(trays), :eggs_per_tray(trays), :stage(stage)][second % 3],
    )
    8 => :remove_machine(first)
    9..=12 => :add_batch(breed, first, second)
    13 => :remove_batch(first)
    14 => :restart
    15 => :wait(trays)
    else => :order(breed, first / 2, second)
  }
}

// Generated lists are too short to fill the machines, see a ticket through to its hatch, or give a
// breed more than five records.
test "the model agrees through a long, busy season" {
  var trial = Trial.new(), rng = random.new(each(0..12))
  for _ in 0..300 { trial.run(busy_step(edit rng)) }
  expect trial.model.tickets_written >= 10
  expect Breed.all.any(breed => trial.model.batches.count(batch => batch.breed == breed) > 5)
}

test "the model agrees when the date is set back, and a season is gone through again" {
  var trial = Trial.new(), rng = random.new(each(0..6))
  for _ in 0..3 {
    for _ in 0..60 { trial.run(busy_step(edit rng)) }
    for _ in 0..5 { trial.run(:wait(12)) }
    for which in 0..9 { trial.run(:record_hatch(which, 20)) }
    trial.run(:set_date_back(60))
  }

  expect not trial.model.used.is_empty()
}

test "the model agrees when machines keep breaking down" {
  var trial = Trial.new(), rng = random.new(each(0..6))
  for _ in 0..60 {
    for _ in 0..4 { trial.run(busy_step(edit rng)) }
    trial.run(:set_outage(rng.below(61), if rng.below(6) == 0 { none } else { rng.below(40) }))
  }

  expect trial.model.tickets_written >= 10
}

test "the model agrees when batches keep being lost, and egg counts cut" {
  var trial = Trial.new(), rng = random.new(each(0..6)), was_short = false
  for _ in 0..60 {
    for _ in 0..3 { trial.run(busy_step(edit rng)) }
    trial.run(:record_loss(rng.below(61)))

    // These eggs are about when an open ticket is set.
    ticket = pick(trial.model.open, rng.below(61)) else continue
    days_ahead = (ticket.schedule.set - rng.below(9) - trial.today).clamp(0, 60)
    trial.run(:enter_eggs(ticket.order.breed, days_ahead, rng.below(14)))
    if trial.model.open.any(other => model.is_short(other)) { was_short = true }
  }

  expect was_short
  expect trial.real.closed.any(entry => entry.outcome is :lost)
}

test "the model agrees when batches keep leaving broken machines, and the date goes back" {
  var trial = Trial.new(), rng = random.new(each(0..8)), most_late = 0
  trial.add_machine("Spare", Machine { stage: :setter, trays: 5, eggs_per_tray: 6 })
  for _ in 0..40 {
    trial.run(busy_step(edit rng))
    trial.run(:order(Breed.all[rng.below(Breed.all.size)], rng.below(50), rng.below(16)))
    trial.run(if rng.below(8) == 0 { :set_date_back(rng.below(20)) } else { :wait(2) })
    trial.run(:set_outage(rng.below(61), rng.below(8) + 3))
    for which in 0..trial.model.open.size { trial.run(:switch(which)) }
    trial.run(:restart)
    for ticket in trial.model.open {
      for _, load in ticket.loads { most_late = max(most_late, load.late.size) }
    }
  }

  expect most_late >= 1
}

test "the model agrees when tickets keep being canceled and reopened" {
  var trial = Trial.new(), rng = random.new(each(0..8)), reopened = 0, refused = 0
  for _ in 0..40 {
    trial.run(:order(Breed.all[rng.below(Breed.all.size)], rng.below(40), rng.below(30)))
    trial.run(:cancel(rng.below(61)))
    trial.run(busy_step(edit rng))
    trial.run(match rng.below(5) {
      0 => :set_outage(rng.below(61), rng.below(20))
      1 => :switch(rng.below(61))
      2 => :record_loss(rng.below(61))
      3 => :set_date_back(rng.below(5))
      else => :enter_eggs(Breed.all[rng.below(Breed.all.size)], rng.below(12), rng.below(20))
    })

    for number in trial.model.canceled.keys() {
      if rng.below(2) == 0 { continue }
      trial.run(:reopen(number - 1))
      if trial.model.canceled.has(number) { refused += 1 } else { reopened += 1 }
    }

    trial.run(:reopen(rng.below(61)))
  }

  expect reopened >= 5 and refused >= 5
}

test "the model agrees when short batches leave broken machines, and then more eggs turn up" {
  var trial = Trial.new(), rng = random.new(each(0..8))
  trial.add_machine("Spare", Machine { stage: :setter, trays: 5, eggs_per_tray: 6 })
  for _ in 0..25 {
    trial.run(:order(Breed.all[rng.below(Breed.all.size)], rng.below(40), rng.below(16)))
    ticket = trial.model.open.last() else continue
    (breed, set) = (ticket.order.breed, ticket.schedule.set)
    trial.enter_eggs(breed, Span { first: set - 7, last: set }, rng.below(4))
    trial.today = set + rng.below(3)
    trial.set_outage(ticket.loads.keys()[rng.below(ticket.loads.size)], none)
    for which in 0..trial.model.open.size { trial.run(:switch(which)) }
    trial.run(:restart)
    trial.run(:set_date_back(rng.below(12)))
    trial.enter_eggs(breed, Span { first: set - 7, last: set }, 12)
    trial.run(busy_step(edit rng))
    trial.run(if rng.below(2) == 0 { :cancel(rng.below(61)) } else { :record_loss(rng.below(61)) })
    trial.run(:reopen(rng.below(61)))
    for name, _ in copy trial.model.back_on { trial.set_outage(name, trial.today) }
  }

  expect not trial.model.reduced.is_empty()
}

test "the model agrees when eggs are entered too late for short tickets, and the date goes back" {
  var trial = Trial.new(), rng = random.new(each(0..6))
  for _ in 0..20 {
    trial.run(:order(Breed.all[rng.below(Breed.all.size)], rng.below(30), rng.below(40)))
    ticket = pick(trial.model.open, rng.below(61)) else continue
    (breed, set) = (ticket.order.breed, ticket.schedule.set)
    trial.enter_eggs(breed, Span { first: set - 7, last: set }, rng.below(3))
    trial.today = set + 1
    trial.enter_eggs(breed, Span { first: set - rng.below(8), last: set + 1 }, 12)
    trial.run(:set_date_back(rng.below(60)))
    trial.run(busy_step(edit rng))
  }

  expect trial.top_ups >= 3
}
