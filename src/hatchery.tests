// It has room for 1,000 eggs at each stage, and 500 Pekin eggs on each of days 100 and 101.
fn small_hatchery() -> Hatchery {
  var hatchery = Hatchery.new()
  hatchery.add_machine("Big", Machine { stage: :setter, trays: 10, eggs_per_tray: 100 })
  hatchery.add_machine("H", Machine { stage: :hatcher, trays: 10, eggs_per_tray: 100 })
  hatchery.enter_eggs(:pekin, Span { first: 100, last: 101 }, 500)
  hatchery
}

fn Hatchery.offer(self, ducklings: Count) -> Ticket? {
  @quote(Order { farmer: "Somchai", breed: :pekin, ducklings, wanted: 129 }, today: 100).offer
}

// Its one ticket takes all the eggs, which are set on day 101.
fn full_hatchery() -> Hatchery {
  var hatchery = small_hatchery()
  hatchery.book(hatchery.offer(700) else panic("it fits"), today: 100)
  hatchery
}

fn batch_of(hatch_day: Day, hatched: Int) -> Batch {
  Batch { breed: :pekin, hatch_day, set: 1000, fertile: 900, hatched }
}

test "canceling frees the eggs and space, but not the ticket's number" {
  var hatchery = full_hatchery()
  expect hatchery.offer(1) is none
  hatchery.cancel(1, today: 101)
  expect hatchery.offer(700)?.number == 2 and hatchery.closed[0].outcome == :canceled
}

test "a ticket can't be canceled once its eggs are in the setter" {
  var hatchery = full_hatchery()
  expect hatchery.cancel(1, today: 102) fails :already_set
  expect hatchery == full_hatchery()
}

test "an offer that's left until its set day has passed isn't booked" {
  var hatchery = small_hatchery()
  expect hatchery.book(hatchery.offer(1) else panic("it fits"), today: 102) fails :set_day_passed
}

test "a hatch is recorded from delivery day on" {
  var hatchery = full_hatchery()
  expect hatchery.record_hatch(1, batch_of(128, 650), today: 128) fails :not_hatched_yet
  hatchery.record_hatch(1, batch_of(129, 650), today: 129)
  expect hatchery.bookings.tickets.is_empty() and hatchery.batches == [batch_of(129, 650)]
  expect hatchery.closed[0].outcome == :hatched(650)
}

test "a batch record changes later offers" {
  var hatchery = small_hatchery()
  expect hatchery.add_batch(batch_of(101, 500), today: 100) fails :not_hatched_yet
  hatchery.add_batch(batch_of(90, 0), today: 100)
  expect hatchery.offer(1) fails :nothing_hatched
  hatchery.add_batch(batch_of(80, 500), today: 100)
  expect hatchery.offer(100)?.eggs_for(:setter) == 400
  hatchery.remove_batch(1)
  expect hatchery.offer(100)?.eggs_for(:setter) == 200
}

test "eggs and machines that are promised can't be taken away" {
  var hatchery = full_hatchery()
  smaller = Machine { stage: :setter, trays: 9, eggs_per_tray: 100 }
  expect hatchery.enter_eggs(:pekin, Span { first: 101, last: 105 }, 499) fails :promised_to(1)
  expect hatchery.change_machine("Big", smaller) fails :promised_to(1)
  expect hatchery.remove_machine("H") fails :promised_to(1)
  expect hatchery.add_machine("BIG", smaller) fails :name_taken
  expect hatchery == full_hatchery()
}
