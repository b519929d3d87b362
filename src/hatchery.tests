import ./model { Model }

// It has room for 1,000 eggs at each stage, and 500 Pekin eggs on each of days 100 and 101.
fn small_hatchery() -> Hatchery {
  var hatchery = Hatchery.new()
  hatchery.add_machine("Big", Machine { stage: :setter, trays: 10, eggs_per_tray: 100 })
  hatchery.add_machine("H", Machine { stage: :hatcher, trays: 10, eggs_per_tray: 100 })
  hatchery.enter_eggs(:pekin, Span { first: 100, last: 101 }, 500)
  hatchery
}

fn Hatchery.offer(self, ducklings: Count) -> Ticket? {
  @quote(Order { farmer: "Somchai", breed: :pekin, ducklings, wanted: 129 }, today: 100).offer
}

// Its one ticket takes all the eggs, which are set on day 101.
fn full_hatchery() -> Hatchery {
  var hatchery = small_hatchery()
  hatchery.book(hatchery.offer(700) else panic("it fits"), today: 100)
  hatchery
}

fn batch_of(hatch_day: Day, hatched: Int) -> Batch {
  Batch { breed: :pekin, hatch_day, set: 1000, fertile: 900, hatched }
}

test "canceling frees the eggs and space, but not the ticket's number" {
  var hatchery = full_hatchery()
  expect hatchery.offer(1) is none
  hatchery.cancel(1, today: 101)
  expect hatchery.offer(700)?.number == 2 and hatchery.closed[0].outcome == :canceled
}

test "a ticket can't be canceled once its eggs are in the setter" {
  var hatchery = full_hatchery()
  expect hatchery.cancel(1, today: 102) fails :already_set
  expect hatchery == full_hatchery()
}

test "an offer that's left until its set day has passed isn't booked" {
  var hatchery = small_hatchery()
  expect hatchery.book(hatchery.offer(1) else panic("it fits"), today: 102) fails :set_day_passed
}

test "a hatch is recorded from delivery day on" {
  var hatchery = full_hatchery()
  expect hatchery.record_hatch(1, batch_of(128, 650), today: 128) fails :not_hatched_yet
  hatchery.record_hatch(1, batch_of(129, 650), today: 129)
  expect hatchery.bookings.tickets.is_empty() and hatchery.batches == [batch_of(129, 650)]
  expect hatchery.closed[0].outcome == :hatched(650)
}

test "a batch record changes later offers" {
  var hatchery = small_hatchery()
  expect hatchery.add_batch(batch_of(101, 500), today: 100) fails :not_hatched_yet
  hatchery.add_batch(batch_of(90, 0), today: 100)
  expect hatchery.offer(1) fails :nothing_hatched
  hatchery.add_batch(batch_of(80, 500), today: 100)
  expect hatchery.offer(100)?.eggs_for(:setter) == 400
  hatchery.remove_batch(1)
  expect hatchery.offer(100)?.eggs_for(:setter) == 200
}

test "eggs and machines that are promised can't be taken away" {
  var hatchery = full_hatchery()
  smaller = Machine { stage: :setter, trays: 9, eggs_per_tray: 100 }
  expect hatchery.enter_eggs(:pekin, Span { first: 101, last: 105 }, 499) fails :promised_to(1)
  expect hatchery.change_machine("Big", smaller) fails :promised_to(1)
  expect hatchery.remove_machine("H") fails :promised_to(1)
  expect hatchery.add_machine("BIG", smaller) fails :name_taken
  expect hatchery == full_hatchery()
}

type Small = Int where 0 <= it <= 60
type Trays = Int where 1 <= it <= 12

type Step =
  | order(is_muscovy: Bool, ducklings: Small, days_ahead: Small)
  | cancel(which: Small)
  | record_hatch(which: Small, lost: Small)
  | enter_eggs(is_muscovy: Bool, days_ahead: Small, count: Small)
  | resize(which: Small, trays: Trays)
  | wait(days: Trays)

// The real hatchery and the model, side by side.
type Trial { real: Hatchery, model: Model = Model {}, today: Int = 10 }

fn Trial.new() -> Trial {
  var trial = Trial { real: Hatchery.new() }
  trial.model.machines = [
    ("S1", Machine { stage: :setter, trays: 12, eggs_per_tray: 10 }),
    ("S2", Machine { stage: :setter, trays: 9, eggs_per_tray: 7 }),
    ("H1", Machine { stage: :hatcher, trays: 4, eggs_per_tray: 9 }),
    ("H2", Machine { stage: :hatcher, trays: 6, eggs_per_tray: 8 }),
  ]
  for (name, machine) in trial.model.machines { trial.real.add_machine(name, machine) }
  for breed in [Breed.pekin, Breed.muscovy] {
    trial.enter_eggs(breed, Span { first: 5, last: 70 }, 12)
  }

  trial
}

fn Trial.run(edit self, step: Step) {
  match step {
    :order(is_muscovy, ducklings, days_ahead) =>
      @order(if is_muscovy { :muscovy } else { :pekin }, ducklings + 1, @today + 20 + days_ahead)
    :cancel(which) => if @pick(which) is some(ticket) { @cancel(ticket) }
    :record_hatch(which, lost) => if @pick(which) is some(ticket) { @record_hatch(ticket, lost) }
    :enter_eggs(is_muscovy, days_ahead, count) => {
      span = Span { first: @today + days_ahead, last: @today + days_ahead + 3 }
      @enter_eggs(if is_muscovy { :muscovy } else { :pekin }, span, count)
    }
    :resize(which, trays) => @resize(which % @model.machines.size, trays)
    :wait(days) => @today = min(@today + days, 90)
  }
}

fn Trial.pick(self, which: Small) -> Ticket? {
  open = @real.bookings.tickets
  if open.is_empty() { none } else { open[which % open.size] }
}

fn Trial.order(edit self, breed: Breed, ducklings: Count, wanted: Day) {
  quote = @real.quote(Order { farmer: "Somchai", breed, ducklings, wanted }, @today)
  nearest = @model.nearest(breed, ducklings, wanted, @today)
  expect quote.offer.map(ticket => Int(ticket.schedule.delivery)) == nearest
  expect quote.shortages.is_empty() == (nearest == wanted)

  ticket = quote.offer else return
  (to_set, to_move) = @model.eggs_needed(breed, ducklings)
  expect ticket.eggs.values().sum() == to_set
  expect ticket.loads.values().sum(load => load.eggs) == to_set + to_move
  for name, load in ticket.loads {
    size = @real.bookings.machines[name].eggs_per_tray
    expect (load.trays - 1) * size < load.eggs <= load.trays * size
  }

  @real.book(ticket, @today)
  @model.chart(ticket, 1)
}

fn Trial.cancel(edit self, ticket: Ticket) {
  if @today > ticket.schedule.set {
    expect @real.cancel(ticket.number, @today) fails :already_set
    return
  }

  @real.cancel(ticket.number, @today)
  @model.chart(ticket, -1)
}

fn Trial.record_hatch(edit self, ticket: Ticket, lost: Small) {
  batch = Batch {
    breed: ticket.order.breed,
    hatch_day: @today,
    set: 99,
    fertile: 90 - lost / 2,
    hatched: 90 - lost,
  }

  if @today < ticket.schedule.delivery {
    expect @real.record_hatch(ticket.number, batch, @today) fails :not_hatched_yet
    return
  }

  @real.record_hatch(ticket.number, batch, @today)
  @model.chart(ticket, -1)
  @model.batches.push(batch)
}

fn Trial.enter_eggs(edit self, breed: Breed, span: Span, count: Small) {
  var changed = copy @model
  for day in span.first..=span.last { changed.laid[(breed, day)] = count }
  if changed.is_overbooked() {
    expect @real.enter_eggs(breed, span, Count.of(count)) fails :promised_to(_)
    return
  }

  @real.enter_eggs(breed, span, Count.of(count))
  @model = changed
}

fn Trial.resize(edit self, index: Size, trays: Trays) {
  var changed = copy @model
  changed.machines[index].1.trays = trays
  (name, machine) = changed.machines[index]
  if changed.is_overbooked() {
    expect @real.change_machine(name, machine) fails :promised_to(_)
    return
  }

  @real.change_machine(name, machine)
  @model = changed
}

test "every offer and refusal matches a plain model" (steps: List<Step>) {
  var trial = Trial.new()
  for step in steps.first_items(60) {
    trial.run(step)
    expect not trial.model.is_overbooked()
  }
}
